package percentiles

// #cgo LDFLAGS: ${SRCDIR}/lib/libpercentiles.a
// #include "lib/percentiles.h"
import "C"

import (
	_ "embed"
	"fmt"
	"runtime"
	"sync"
)

// Go's cache doesn't look at an archive in LDFLAGS, so this makes it notice a new build.
//
//go:embed lib/libpercentiles.a
var _ string

type (
	handle = C.percentiles_Summary
	status = C.percentiles_TryStatus
)

// A Summary counts response times in logarithmic buckets. Make one with New. Any number of
// goroutines may use it at once. A copy of a Summary is another name for the same one.
type Summary struct {
	*owner[handle] // This is nil if the package didn't make the summary, which then counts as closed.
}

func own(made handle) *Summary {
	return &Summary{newOwner(made, func(h *handle) { C.percentiles_drop_Summary(h) })}
}

// Close frees the summary's memory without waiting for the garbage collector. Later calls return
// ErrClosed, and closing it again does nothing.
func (s *Summary) Close() { s.close() }

// An owner holds the memory of one of the library's values. Callers can't reach one to copy it, so
// that memory always has one lock, and is only freed once nothing can use it.
type owner[H any] struct {
	lock    sync.RWMutex
	handle  *H // This is nil once the value is closed.
	drop    func(*H)
	cleanup runtime.Cleanup
}

func newOwner[H any](made H, drop func(*H)) *owner[H] {
	o := &owner[H]{handle: &made, drop: drop}
	o.cleanup = runtime.AddCleanup(o, drop, o.handle)
	return o
}

func (o *owner[H]) close() {
	if o == nil {
		return
	}
	o.lock.Lock()
	defer o.lock.Unlock()
	if o.handle != nil {
		o.drop(o.release())
	}
}

func (o *owner[H]) release() *H {
	h := o.handle
	o.handle = nil
	o.cleanup.Stop()
	return h
}

// read makes a call that leaves the value as it is.
func (o *owner[H]) read(call func(*H) status) error {
	return o.whileReading(func(h *H) error {
		return attempt(func() status { return call(h) })
	})
}

// whileReading keeps the value as it is during some work, which may make several calls.
func (o *owner[H]) whileReading(work func(*H) error) error {
	if o == nil {
		return ErrClosed
	}
	o.lock.RLock()
	defer o.lock.RUnlock()
	if o.handle == nil {
		return ErrClosed
	}
	return work(o.handle)
}

// edit makes a call that changes the value. That call mustn't need memory.
func (o *owner[H]) edit(call func(*H) status) error {
	return o.prepareAndEdit(func(*H) error { return nil }, call)
}

// prepareAndEdit is like edit, but first does some work that may need memory, in the same step.
// That work only reads the value, so if it fails, the value is as it was.
func (o *owner[H]) prepareAndEdit(prepare func(*H) error, call func(*H) status) error {
	if o == nil {
		return ErrClosed
	}
	o.lock.Lock()
	defer o.lock.Unlock()
	if o.handle == nil {
		return ErrClosed
	}
	if err := prepare(o.handle); err != nil {
		return err
	}
	err := attempt(func() status { return call(o.handle) })
	if err != nil {
		o.release() // What an aborted call was changing mustn't be used again, or even freed.
	}
	return err
}

// attempt makes a call, and turns an abort into an error.
func attempt(call func() status) error {
	// The reason for an abort belongs to the thread.
	runtime.LockOSThread()
	defer runtime.UnlockOSThread()
	if call() != C.percentiles_RETURNED {
		return fmt.Errorf("%w: %s", ErrAborted, C.GoString(C.percentiles_stopped()))
	}
	return nil
}
