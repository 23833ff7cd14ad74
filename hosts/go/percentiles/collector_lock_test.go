package percentiles

import (
	"errors"
	"fmt"
	"sync"
	"sync/atomic"
	"testing"
	"time"
)

// finishesWhileLocked is like finishesDuring, for a collector whose lock is held in one of its two ways.
func finishesWhileLocked(t *testing.T, isChanging bool, call func(*Collector) error, wait time.Duration) bool {
	c := collectorOf(t, 1, "a")
	lock := c.lock.RLocker()
	if isChanging {
		lock = &c.lock
	}
	lock.Lock()
	done := make(chan struct{})
	go func() {
		defer close(done)
		expectError(t, call(c), nil)
	}()
	defer func() { lock.Unlock(); <-done }()
	select {
	case <-done:
		return true
	case <-time.After(wait):
		return false
	}
}

func TestACollectorsChangeWaitsForEveryOtherCall(t *testing.T) {
	message := sent(t, 1, ms)
	for name, change := range map[string]func(*Collector) error{
		"Open":   func(c *Collector) error { return c.Open(2, []string{"a"}) },
		"Report": func(c *Collector) error { return errorIn(c.Report("a", 1, message)) },
		"Close":  func(c *Collector) error { c.Close(); return nil },
	} {
		if finishesWhileLocked(t, false, change, briefly) || finishesWhileLocked(t, true, change, briefly) {
			t.Errorf("%s ran during another call", name)
		}
	}
}

func TestAQuestionOnlyWaitsForAChange(t *testing.T) {
	window := Window{1, 1}
	for name, question := range map[string]func(*Collector) error{
		"Missing":   func(c *Collector) error { return errorIn(c.Missing(window)) },
		"Heard":     func(c *Collector) error { return errorIn(c.Heard(window)) },
		"HeardFrom": func(c *Collector) error { return errorIn(c.HeardFrom(window, "a")) },
		"Check":     func(c *Collector) error { return errorIn(c.Check(window, usualTarget)) },
		"Slowest":   func(c *Collector) error { return errorIn(c.Slowest(window, 0)) },
	} {
		if finishesWhileLocked(t, true, question, briefly) {
			t.Errorf("%s ran during a change", name)
		}
		if !finishesWhileLocked(t, false, question, time.Minute) {
			t.Errorf("%s waited for another question", name)
		}
	}
}

// Four goroutines each open every period and hand in every report, while asking about it.
func TestRacingReportsAreEachAcceptedOnce(t *testing.T) {
	const periods, servers = 50, 8
	c := must(NewCollector(1, periods))
	defer c.Close()
	var roster []string
	for i := range servers {
		roster = append(roster, fmt.Sprint(i))
	}
	// Only the first server is slow, so without it a period would be met.
	messages := map[bool][]byte{true: sent(t, 100, time.Second), false: sent(t, 100, ms)}

	var opened, accepted atomic.Int64
	var group sync.WaitGroup
	for worker := range 4 {
		group.Add(1)
		go func() {
			defer group.Done()
			for period := range int64(periods) {
				if err := c.Open(period, roster); err == nil {
					opened.Add(1)
				} else {
					expectError(t, err, ErrBadPeriod)
				}
				for i := range servers {
					server := (i + worker + 1) % servers
					if !must(c.Report(roster[server], period, messages[server == 0])) {
						accepted.Add(1)
					}
					if got := must(c.Check(Window{period, period}, usualTarget)); got != Incomplete && got != Missed {
						t.Errorf("period %d was %v", period, got)
					}
				}
				expectJudged(t, c, Window{0, period}, Missed)
			}
		}()
	}
	group.Wait()
	if opened.Load() != periods || accepted.Load() != periods*servers {
		t.Errorf("%d periods were opened, and %d reports accepted", opened.Load(), accepted.Load())
	}
	expectCount(t, must(c.Heard(Window{0, periods - 1})), periods*servers*100)
}

func TestClosingACollectorWhileOthersAreCalling(t *testing.T) {
	c, message := collectorOf(t, 1, "a"), sent(t, 1, ms)
	var started, group sync.WaitGroup
	for range 4 {
		started.Add(1)
		group.Add(1)
		go func() {
			defer group.Done()
			_, err := c.Report("a", 1, message)
			started.Done()
			for err == nil {
				err = errors.Join(errorIn(c.Report("a", 1, message)), errorIn(c.Slowest(Window{1, 1}, 0)))
			}
			expectError(t, err, ErrClosed)
		}()
	}
	started.Wait()
	c.Close()
	group.Wait()
}
