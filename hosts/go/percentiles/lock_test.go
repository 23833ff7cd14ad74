// The race detector can't see the library's memory, so it wouldn't notice a call that took the wrong
// lock. These tests hold a call open, and see which others wait for it.

package percentiles

import (
	"sync"
	"testing"
	"time"
)

var reads = map[string]func(*Summary) error{
	"Count":      func(s *Summary) error { return errorIn(s.Count()) },
	"Percentile": func(s *Summary) error { return errorIn(s.Percentile(99)) },
	"Check":      func(s *Summary) error { return errorIn(s.Check(Target{Percent: 99, Limit: 5})) },
	"Bytes":      func(s *Summary) error { return errorIn(s.Bytes()) },
}

func changes(t *testing.T) map[string]func(*Summary) error {
	message := must(summaryOf(t, 1, 5).Bytes())
	return map[string]func(*Summary) error{
		"Record": func(s *Summary) error { return s.Record([]time.Duration{5}) },
		"Merge":  func(s *Summary) error { return s.Merge(message) },
		"Drain":  func(s *Summary) error { return errorIn(s.Drain()) },
		"Close":  func(s *Summary) error { s.Close(); return nil },
	}
}

// An access is Summary.read or Summary.edit.
type access func(*Summary, func(*handle) status) error

// finishesDuring starts a call in the middle of another, and says whether it finished in the time
// given. It has to succeed in the end.
func finishesDuring(t *testing.T, other access, call func(*Summary) error, wait time.Duration) bool {
	s := summaryOf(t, 1, 5)
	done, isFinished := make(chan struct{}), false
	expectError(t, other(s, func(*handle) status {
		go func() {
			defer close(done)
			expectError(t, call(s), nil)
		}()
		select {
		case <-done:
			isFinished = true
		case <-time.After(wait):
		}
		return 0 // The call returned.
	}), nil)
	<-done
	return isFinished
}

func TestAChangeWaitsForEveryOtherCall(t *testing.T) {
	for name, change := range changes(t) {
		if finishesDuring(t, (*Summary).read, change, briefly) {
			t.Errorf("%s ran during a read", name)
		}
		if finishesDuring(t, (*Summary).edit, change, briefly) {
			t.Errorf("%s ran during another change", name)
		}
	}
}

func TestAReadOnlyWaitsForAChange(t *testing.T) {
	for name, read := range reads {
		if finishesDuring(t, (*Summary).edit, read, briefly) {
			t.Errorf("%s ran during a change", name)
		}
		if !finishesDuring(t, (*Summary).read, read, time.Minute) {
			t.Errorf("%s waited for another read", name)
		}
	}
}

// A gap in Drain would be too short for a race to hit reliably, so these queue a call up behind it.
func TestNoCallComesBetweenDrainsBytesAndItsClearing(t *testing.T) {
	var group sync.WaitGroup
	queue := func(call func()) {
		group.Add(1)
		go func() {
			defer group.Done()
			call()
		}()
		time.Sleep(briefly)
	}

	t.Run("a read", func(t *testing.T) {
		s := summaryOf(t, 1, 5)
		s.lock.RLock()
		queue(func() { must(s.Drain()) })
		// Once Drain is waiting for the lock, any new reader has to come after it.
		for deadline := time.Now().Add(time.Minute); time.Now().Before(deadline) && s.lock.TryRLock(); {
			s.lock.RUnlock()
		}
		queue(func() {
			if count := must(s.Count()); count != 0 {
				t.Errorf("the count was still %d", count)
			}
		})
		s.lock.RUnlock()
		group.Wait()
	})

	t.Run("a batch", func(t *testing.T) {
		s, fleet := summaryOf(t, 1, 5), summaryOf(t, 1)
		s.lock.Lock()
		queue(func() { expectError(t, fleet.Merge(must(s.Drain())), nil) })
		queue(func() { expectError(t, s.Record([]time.Duration{7}), nil) })
		s.lock.Unlock()
		group.Wait()
		expectError(t, fleet.Merge(must(s.Drain())), nil)
		expectSame(t, fleet, summaryOf(t, 1, 5, 7))
	})
}
