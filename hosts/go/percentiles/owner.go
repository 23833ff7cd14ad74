package percentiles

import (
	"errors"
	"runtime"
	"sync"
)

// An owner holds the memory of one of the library's values. Callers can't reach one to copy it, so
// that memory always has one lock, and is only freed once nothing can use it.
type owner[H any] struct {
	lock    sync.RWMutex
	handle  *H // This is nil once the value is closed.
	drop    func(*H)
	cleanup runtime.Cleanup
}

func newOwner[H any](made H, drop func(*H)) *owner[H] {
	o := &owner[H]{handle: &made, drop: drop}
	o.cleanup = runtime.AddCleanup(o, drop, o.handle)
	return o
}

func (o *owner[H]) close() {
	if o == nil {
		return
	}
	o.lock.Lock()
	defer o.lock.Unlock()
	if o.handle != nil {
		o.drop(o.release())
	}
}

func (o *owner[H]) release() *H {
	h := o.handle
	o.handle = nil
	o.cleanup.Stop()
	return h
}

// read does some work that leaves the value as it is. Any number of reads may run at once.
func (o *owner[H]) read(work func(*H) error) error {
	if o == nil {
		return ErrClosed
	}
	o.lock.RLock()
	defer o.lock.RUnlock()
	if o.handle == nil {
		return ErrClosed
	}
	return work(o.handle)
}

// edit changes the value in two steps, and no other call runs until both are done. The first,
// prepare, only reads the value, so it may need memory or fail. It's nil if there's nothing to
// prepare. The second, apply, makes the change, and mustn't need memory.
func (o *owner[H]) edit(prepare, apply func(*H) error) error {
	if o == nil {
		return ErrClosed
	}
	o.lock.Lock()
	defer o.lock.Unlock()
	if o.handle == nil {
		return ErrClosed
	}
	if prepare != nil {
		if err := prepare(o.handle); err != nil {
			return err
		}
	}
	err := apply(o.handle)
	if errors.Is(err, ErrAborted) {
		o.release() // What an aborted call was changing mustn't be used again, or even freed.
	}
	return err
}
