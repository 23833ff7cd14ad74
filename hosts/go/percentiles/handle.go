package percentiles

// #cgo LDFLAGS: ${SRCDIR}/lib/libpercentiles.a
// #include "lib/percentiles.h"
import "C"

import (
	_ "embed"
	"fmt"
	"runtime"
	"sync"
)

// Go's cache doesn't look at an archive in LDFLAGS, so this makes it notice a new build.
//
//go:embed lib/libpercentiles.a
var _ string

type (
	handle = C.percentiles_Summary
	status = C.percentiles_TryStatus
)

// A Summary counts response times in logarithmic buckets. Make one with New. Any number of
// goroutines may use it at once. A copy of a Summary is another name for the same one.
type Summary struct {
	*owner // This is nil if New didn't make the summary, which then counts as closed.
}

// An owner holds a summary's memory. Callers can't reach one to copy it, so that memory always has
// one lock, and is only freed once nothing can use it.
type owner struct {
	lock    sync.RWMutex
	handle  *handle // This is nil once the summary is closed.
	cleanup runtime.Cleanup
}

func own(made handle) *Summary {
	o := &owner{handle: &made}
	o.cleanup = runtime.AddCleanup(o, drop, o.handle)
	return &Summary{o}
}

func drop(h *handle) { C.percentiles_drop_Summary(h) }

// Close frees the summary's memory without waiting for the garbage collector. Later calls return
// ErrClosed, and closing it again does nothing.
func (s *Summary) Close() {
	if s.owner == nil {
		return
	}
	s.lock.Lock()
	defer s.lock.Unlock()
	if s.handle != nil {
		drop(s.release())
	}
}

func (o *owner) release() *handle {
	h := o.handle
	o.handle = nil
	o.cleanup.Stop()
	return h
}

// read makes a call that leaves the summary as it is.
func (s *Summary) read(call func(*handle) status) error {
	if s.owner == nil {
		return ErrClosed
	}
	s.lock.RLock()
	defer s.lock.RUnlock()
	if s.handle == nil {
		return ErrClosed
	}
	return attempt(func() status { return call(s.handle) })
}

// edit makes a call that changes the summary. That call mustn't need memory.
func (s *Summary) edit(call func(*handle) status) error {
	return s.prepareAndEdit(func(*handle) error { return nil }, call)
}

// prepareAndEdit is like edit, but first does some work that may need memory, in the same step.
// That work only reads the summary, so if it fails, the summary is as it was.
func (s *Summary) prepareAndEdit(prepare func(*handle) error, call func(*handle) status) error {
	if s.owner == nil {
		return ErrClosed
	}
	s.lock.Lock()
	defer s.lock.Unlock()
	if s.handle == nil {
		return ErrClosed
	}
	if err := prepare(s.handle); err != nil {
		return err
	}
	err := attempt(func() status { return call(s.handle) })
	if err != nil {
		s.release() // What an aborted call was changing mustn't be used again, or even freed.
	}
	return err
}

// attempt makes a call, and turns an abort into an error.
func attempt(call func() status) error {
	// The reason for an abort belongs to the thread.
	runtime.LockOSThread()
	defer runtime.UnlockOSThread()
	if call() != C.percentiles_RETURNED {
		return fmt.Errorf("%w: %s", ErrAborted, C.GoString(C.percentiles_stopped()))
	}
	return nil
}
