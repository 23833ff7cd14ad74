// Several goroutines that use one summary or collector at the same time.

package percentiles

import (
	"errors"
	"fmt"
	"slices"
	"sync"
	"sync/atomic"
	"testing"
	"time"
)

func TestNothingIsLostOrRepeatedBetweenGoroutines(t *testing.T) {
	server, fleet, want := summaryOf(t, 1), summaryOf(t, 1), summaryOf(t, 1)
	var group sync.WaitGroup
	repeat := func(step func()) {
		group.Add(1)
		go func() {
			defer group.Done()
			for range 200 {
				step()
			}
		}()
	}
	for worker := range 4 {
		batch := traffic(uint64(worker), 100)
		for range 200 {
			expectError(t, want.Record(batch), nil)
		}
		repeat(func() { expectError(t, server.Record(batch), nil) })
		repeat(func() { expectError(t, fleet.Merge(must(server.Drain())), nil) })
		repeat(func() {
			if count := must(fleet.Count()); count%100 != 0 {
				t.Errorf("a count of %d has part of a batch", count)
			}
			must(fleet.Bytes())
		})
	}
	group.Wait()
	expectError(t, fleet.Merge(must(server.Drain())), nil)
	expectSame(t, fleet, want)
}

func TestClosingASummaryWhileOthersAreCalling(t *testing.T) {
	s, batch := summaryOf(t, 1), traffic(5, 1000)
	var started, group sync.WaitGroup
	for range 4 {
		started.Add(1)
		group.Add(1)
		go func() {
			defer group.Done()
			err := s.Record(batch)
			started.Done()
			for err == nil {
				err = errors.Join(s.Record(batch), errorIn(s.Percentile(99)))
			}
			expectError(t, err, ErrClosed)
		}()
	}
	started.Wait()
	s.Close()
	group.Wait()
}

// Four goroutines each open every period and hand in every report, while asking about it.
func TestRacingReportsAreEachAcceptedOnce(t *testing.T) {
	const periods, servers = 50, 8
	c := must(NewCollector(1, periods))
	defer c.Close()
	var roster []string
	for i := range servers {
		roster = append(roster, fmt.Sprint(i))
	}
	// Only the first server is slow, so without it a period would be met.
	messages := map[bool][]byte{true: sent(t, 100, time.Second), false: sent(t, 100, ms)}

	var opened, accepted atomic.Int64
	var group sync.WaitGroup
	for worker := range 4 {
		group.Add(1)
		go func() {
			defer group.Done()
			for period := range int64(periods) {
				if err := c.Open(period, roster); err == nil {
					opened.Add(1)
				} else {
					expectError(t, err, ErrBadPeriod)
				}
				for i := range servers {
					server := (i + worker + 1) % servers
					if !must(c.Report(roster[server], period, messages[server == 0])) {
						accepted.Add(1)
					}
					if got := must(c.Check(Window{period, period}, usualTarget)); got != Incomplete && got != Missed {
						t.Errorf("period %d was %v", period, got)
					}
				}
				expectJudged(t, c, Window{0, period}, Missed)
			}
		}()
	}
	group.Wait()
	if opened.Load() != periods || accepted.Load() != periods*servers {
		t.Errorf("%d periods were opened, and %d reports accepted", opened.Load(), accepted.Load())
	}
	expectCount(t, must(c.Heard(Window{0, periods - 1})), periods*servers*100)
}

// Two goroutines retire a server while a third hands in its reports, and a fourth asks what's missing.
func TestARacingReportIsEitherCountedOrWrittenOff(t *testing.T) {
	const periods = 20
	message, window := sent(t, 1, ms), Window{0, periods - 1}
	for range 100 {
		c := must(NewCollector(1, periods))
		for period := range int64(periods) {
			expectError(t, c.Open(period, []string{"a", "b"}), nil)
		}

		var accepted, writtenOff atomic.Int64
		report := func() {
			for period := range int64(periods) {
				if _, err := c.Report("a", period, message); err == nil {
					accepted.Add(1)
				} else {
					expectError(t, err, ErrNotOnRoster)
				}
			}
		}
		retire := func() {
			count, err := c.Retire("a", 0)
			if err != nil {
				expectError(t, err, ErrNotOnRoster)
			}
			writtenOff.Add(int64(count))
		}
		ask := func() {
			missing := must(c.Missing(window))
			for period := range int64(periods) {
				if !slices.Contains(missing, Owed{period, "b"}) {
					t.Errorf("only %v were missing", missing)
				}
			}
		}
		var group sync.WaitGroup
		for _, work := range []func(){report, retire, ask, retire} {
			group.Add(1)
			go func() { defer group.Done(); work() }()
		}
		group.Wait()

		if accepted.Load()+writtenOff.Load() != periods {
			t.Errorf("%d reports were accepted, and %d written off", accepted.Load(), writtenOff.Load())
		}
		expectCount(t, must(c.Heard(window)), accepted.Load())
		missing := must(c.Missing(window))
		if len(missing) != periods || slices.ContainsFunc(missing, func(owed Owed) bool { return owed.Name != "b" }) {
			t.Errorf("in the end, %v were missing", missing)
		}
		c.Close()
	}
}

func TestClosingACollectorWhileOthersAreCalling(t *testing.T) {
	c, message := collectorOf(t, 1, "a"), sent(t, 1, ms)
	var started, group sync.WaitGroup
	for range 4 {
		started.Add(1)
		group.Add(1)
		go func() {
			defer group.Done()
			_, err := c.Report("a", 1, message)
			started.Done()
			for err == nil {
				err = errors.Join(errorIn(c.Report("a", 1, message)), errorIn(c.Slowest(Window{1, 1}, 0)))
			}
			expectError(t, err, ErrClosed)
		}()
	}
	started.Wait()
	c.Close()
	group.Wait()
}
