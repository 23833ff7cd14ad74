// The race detector can't see the library's memory, so it wouldn't notice a call that took the wrong
// lock. These tests hold a call open, and see which others wait for it.

package percentiles

import (
	"sync"
	"testing"
	"time"
)

// An access is one of the two ways for a call to hold a summary or a collector.
type access string

const (
	aRead  access = "a read"
	anEdit access = "an edit"
)

// finishesDuring starts a call in the middle of another, and says whether it finished in the time
// given. It has to succeed in the end.
func finishesDuring[H any](t *testing.T, o *owner[H], other access, call func() error, wait time.Duration) bool {
	hold := o.read
	if other == anEdit {
		hold = func(apply func(*H) error) error { return o.edit(nil, apply) }
	}
	done, isFinished := make(chan struct{}), false
	expectError(t, hold(func(*H) error {
		go func() {
			defer close(done)
			expectError(t, call(), nil)
		}()
		select {
		case <-done:
			isFinished = true
		case <-time.After(wait):
		}
		return nil
	}), nil)
	<-done
	return isFinished
}

func expectToWaitOnlyForAnEdit[H any](t *testing.T, name string, o *owner[H], read func() error) {
	if finishesDuring(t, o, anEdit, read, briefly) {
		t.Errorf("%s ran during an edit", name)
	}
	if !finishesDuring(t, o, aRead, read, time.Minute) {
		t.Errorf("%s waited for another read", name)
	}
}

func TestASummarysChangeWaitsForEveryOtherCall(t *testing.T) {
	message := sent(t, 1, 5)
	for name, change := range map[string]func(*Summary) error{
		"Record": func(s *Summary) error { return s.Record([]time.Duration{5}) },
		"Merge":  func(s *Summary) error { return s.Merge(message) },
		"Drain":  func(s *Summary) error { return errorIn(s.Drain()) },
		"Close":  func(s *Summary) error { s.Close(); return nil },
	} {
		for _, other := range []access{aRead, anEdit} {
			s := summaryOf(t, 1, 5)
			if finishesDuring(t, s.owner, other, func() error { return change(s) }, briefly) {
				t.Errorf("%s ran during %s", name, other)
			}
		}
	}
}

func TestASummarysReadOnlyWaitsForAChange(t *testing.T) {
	s := summaryOf(t, 1, 5)
	for name, read := range map[string]func() error{
		"Count":      func() error { return errorIn(s.Count()) },
		"Percentile": func() error { return errorIn(s.Percentile(99)) },
		"Check":      func() error { return errorIn(s.Check(Target{Percent: 99, Limit: 5})) },
		"Bytes":      func() error { return errorIn(s.Bytes()) },
	} {
		expectToWaitOnlyForAnEdit(t, name, s.owner, read)
	}
}

func TestACollectorsChangeWaitsForEveryOtherCall(t *testing.T) {
	message := sent(t, 1, ms)
	for name, change := range map[string]func(*Collector) error{
		"Open":   func(c *Collector) error { return c.Open(2, []string{"a"}) },
		"Report": func(c *Collector) error { return errorIn(c.Report("a", 1, message)) },
		"Retire": func(c *Collector) error { return errorIn(c.Retire("a", 1)) },
		"Close":  func(c *Collector) error { c.Close(); return nil },
	} {
		for _, other := range []access{aRead, anEdit} {
			c := collectorOf(t, 1, "a", "b")
			if finishesDuring(t, c.owner, other, func() error { return change(c) }, briefly) {
				t.Errorf("%s ran during %s", name, other)
			}
		}
	}
}

func TestAQuestionOnlyWaitsForAChange(t *testing.T) {
	c, asked := collectorOf(t, 1, "a", "b"), query{window: Window{1, 1}, name: "a"}
	for question, ask := range questions {
		expectToWaitOnlyForAnEdit(t, question, c.owner, func() error { return errorIn(ask(c, asked)) })
	}
}

// A gap in Drain would be too short for a race to hit reliably, so these queue a call up behind it.
func TestNoCallComesBetweenDrainsBytesAndItsClearing(t *testing.T) {
	var group sync.WaitGroup
	queue := func(call func()) {
		group.Add(1)
		go func() {
			defer group.Done()
			call()
		}()
		time.Sleep(briefly)
	}

	t.Run("a read", func(t *testing.T) {
		s := summaryOf(t, 1, 5)
		s.lock.RLock()
		queue(func() { must(s.Drain()) })
		// Once Drain is waiting for the lock, any new reader has to come after it.
		for deadline := time.Now().Add(time.Minute); time.Now().Before(deadline) && s.lock.TryRLock(); {
			s.lock.RUnlock()
		}
		queue(func() {
			if count := must(s.Count()); count != 0 {
				t.Errorf("the count was still %d", count)
			}
		})
		s.lock.RUnlock()
		group.Wait()
	})

	t.Run("a batch", func(t *testing.T) {
		s, fleet := summaryOf(t, 1, 5), summaryOf(t, 1)
		s.lock.Lock()
		queue(func() { expectError(t, fleet.Merge(must(s.Drain())), nil) })
		queue(func() { expectError(t, s.Record([]time.Duration{7}), nil) })
		s.lock.Unlock()
		group.Wait()
		expectError(t, fleet.Merge(must(s.Drain())), nil)
		expectSame(t, fleet, summaryOf(t, 1, 5, 7))
	})
}

// The library's edits need no memory and can't panic, so only a fault in it could abort one.
func TestAnAbortOnlyClosesASummaryThatWasChanging(t *testing.T) {
	abort := func(*summaryHandle) error { return attempt(func() status { return 1 }) }
	s := summaryOf(t, 1, 5)
	expectError(t, s.read(abort), ErrAborted)
	expectError(t, errorIn(s.Count()), nil)
	expectError(t, s.edit(nil, abort), ErrAborted)
	expectError(t, errorIn(s.Count()), ErrClosed)
}
