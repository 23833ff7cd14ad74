// All of the package's locking is in this file.
//
// A call gets to a summary or a collector in one of two ways. It uses read if it leaves the value as
// it is, and edit if it changes it. A summary has only its owner's lock. A collector's read and edit
// go through its pace first, so it has three locks, which are always taken in this order:
//
//  1. pace.changing lets in one change at a time. Questions don't take it.
//  2. pace.gate shares the time between changes and questions.
//  3. owner.lock keeps the library's memory safe, which the other two play no part in.
//
// Close takes only the last. The pace is there to let a run of changes through, and no change can
// follow Close, so it has no reason to queue behind the others or to earn a pause.

package percentiles

import (
	"errors"
	"runtime"
	"sync"
	"time"
)

// An owner holds the memory of one of the library's values. Callers can't reach one to copy it, so
// that memory always has one lock, and is only freed once nothing can use it.
type owner[H any] struct {
	lock    sync.RWMutex
	handle  *H // This is nil once the value is closed.
	drop    func(*H)
	cleanup runtime.Cleanup
}

func newOwner[H any](made H, drop func(*H)) *owner[H] {
	o := &owner[H]{handle: &made, drop: drop}
	o.cleanup = runtime.AddCleanup(o, drop, o.handle)
	return o
}

// close frees the value, once the calls that are under way have ended.
func (o *owner[H]) close() {
	if o == nil {
		return
	}
	o.lock.Lock()
	defer o.lock.Unlock()
	if o.handle != nil {
		o.drop(o.release())
	}
}

// release marks the value as closed without freeing it. The caller holds the lock to write.
func (o *owner[H]) release() *H {
	h := o.handle
	o.handle = nil
	o.cleanup.Stop()
	return h
}

// read does some work that leaves the value as it is. Any number of reads may run at once.
func (o *owner[H]) read(work func(*H) error) error {
	if o == nil {
		return ErrClosed
	}
	o.lock.RLock()
	defer o.lock.RUnlock()
	if o.handle == nil {
		return ErrClosed
	}
	return work(o.handle)
}

// edit changes the value in two steps, and no other call runs until both are done. The first,
// prepare, only reads the value, so it may need memory or fail. It's nil if there's nothing to
// prepare. The second, apply, makes the change, and mustn't need memory.
func (o *owner[H]) edit(prepare, apply func(*H) error) error {
	if o == nil {
		return ErrClosed
	}
	o.lock.Lock()
	defer o.lock.Unlock()
	if o.handle == nil {
		return ErrClosed
	}
	if prepare != nil {
		if err := prepare(o.handle); err != nil {
			return err
		}
	}
	err := apply(o.handle)
	if errors.Is(err, ErrAborted) {
		o.release() // What an aborted call was changing mustn't be used again, or even freed.
	}
	return err
}

// read is one turn of a question. It's like an owner's read, but first waits for the gate to open.
func (c *Collector) read(work func(*collectorHandle) error) error {
	if c.owner == nil {
		return ErrClosed
	}
	c.pace.gate.RLock()
	defer c.pace.gate.RUnlock()
	return c.owner.read(work)
}

// edit is one change. It's like an owner's edit, but keeps pace with the questions.
func (c *Collector) edit(prepare, apply func(*collectorHandle) error) error {
	if c.owner == nil {
		return ErrClosed
	}
	c.pace.beginChange()
	defer c.pace.endChange()
	return c.owner.edit(prepare, apply)
}

// A pace shares a collector's time between its changes and its questions. The owner's lock alone
// would let every question take a turn between one change and the next, so a run of reports would get
// slower with each dashboard. So questions pause for a part of the time that they've made changes wait.
//
// The gate is shut exactly while there's a change or a pause. The change that finds it open shuts it,
// and it's opened by endChange, or by endPause if there's a pause. A pause takes over a gate that's
// already shut, since opening it even briefly would give every waiting question a turn.
type pace struct {
	gate sync.RWMutex // Each turn holds this to read, so holding it to write shuts the gate.

	changing sync.Mutex    // A change holds this throughout. It also guards the fields below.
	earned   time.Duration // This is how long the next pause will be.
	isPaused bool
}

const (
	waitPerPause  = 4                // Changes get a fifth of the time, if they want it.
	shortestPause = time.Millisecond // A shorter timer can take this long anyway.
)

// beginChange waits for any other change, and then for the turns that are under way. Only the second
// wait is the questions' fault, so only that earns a pause.
func (p *pace) beginChange() {
	p.changing.Lock()
	if p.isPaused {
		return
	}
	start := time.Now()
	p.gate.Lock()
	p.earned += time.Since(start) / waitPerPause
	if p.earned >= shortestPause {
		p.beginPause()
	}
}

func (p *pace) endChange() {
	if !p.isPaused {
		p.gate.Unlock()
	}
	p.changing.Unlock()
}

// beginPause spends what the changes have earned. It's called during one, so the gate is shut.
func (p *pace) beginPause() {
	time.AfterFunc(p.earned, p.endPause)
	p.isPaused, p.earned = true, 0
}

// endPause waits for any change that's under way. Every question that's waiting at the gate then has
// a turn before the next change.
func (p *pace) endPause() {
	p.changing.Lock()
	defer p.changing.Unlock()
	p.isPaused = false
	p.gate.Unlock()
}
