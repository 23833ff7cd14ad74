// What a collector holds, and what its calls need and leave behind.

package memorytest

import (
	"errors"
	"fmt"
	"math"
	"math/rand/v2"
	"reflect"
	"slices"
	"strings"
	"sync"
	"testing"
	"time"

	"fleetwide/percentiles"
)

var bothPeriods = percentiles.Window{First: 1, Last: 2}

// questions has every question that a collector answers, for the tests that try them all.
var questions = map[string]func(*percentiles.Collector, percentiles.Window) error{
	"Missing":   func(c *percentiles.Collector, w percentiles.Window) error { return errorIn(c.Missing(w)) },
	"Heard":     func(c *percentiles.Collector, w percentiles.Window) error { return closing(c.Heard(w)) },
	"HeardFrom": func(c *percentiles.Collector, w percentiles.Window) error { return closing(c.HeardFrom(w, "a")) },
	"Check":     func(c *percentiles.Collector, w percentiles.Window) error { return errorIn(c.Check(w, usualTarget)) },
	"Slowest":   func(c *percentiles.Collector, w percentiles.Window) error { return errorIn(c.Slowest(w, 5)) },
}

// collectorWith returns a full collector, whose next period needs more room. It has periods 1 and 2,
// and is only owed b's report for 2.
func collectorWith(t *testing.T, message []byte) *percentiles.Collector {
	c := must(percentiles.NewCollector(1, 2))
	t.Cleanup(c.Close)
	for period := range int64(2) {
		expectError(t, c.Open(period+1, []string{"b", "a"}), nil)
		must(c.Report("a", period+1, message))
	}
	must(c.Report("b", 1, message))
	return c
}

// answersOf returns all that a caller can find out about each of a collector's periods.
func answersOf(c *percentiles.Collector) (answers string) {
	for period := range int64(5) {
		window := percentiles.Window{First: period, Last: period}
		answers += fmt.Sprint(c.Missing(window))
		for _, name := range []string{"a", "b", "c"} {
			if heard, err := c.HeardFrom(window, name); err == nil {
				answers += stateOf(heard)
				heard.Close()
			}
		}
	}
	return answers
}

type collectorCall struct {
	name     string
	call     func(*percentiles.Collector) error
	want     error
	isAnEdit bool
}

// everyCollectorCall returns calls for collectorWith's collector. Each method has one that's valid.
func everyCollectorCall(t *testing.T, message []byte) []collectorCall {
	type collector = *percentiles.Collector
	open := func(period int64, roster ...string) func(collector) error {
		return func(c collector) error { return c.Open(period, roster) }
	}
	report := func(name string, period int64, data []byte) func(collector) error {
		return func(c collector) error { return errorIn(c.Report(name, period, data)) }
	}
	retire := func(name string, first int64) func(collector) error {
		return func(c collector) error { return errorIn(c.Retire(name, first)) }
	}
	cutShort := forged(message, func(b []byte) []byte { return b[:len(b)-1] })
	calls := []collectorCall{
		{"Open", open(3, "c", "a", "b"), nil, true},
		{"Report", report("b", 2, message), nil, true},
		{"Retire", retire("b", 1), nil, true},
		{"Close", func(c collector) error { c.Close(); return nil }, nil, true},
		{"a repeat", report("a", 2, message), nil, false},
		{"an old period", open(2, "a"), percentiles.ErrBadPeriod, false},
		{"a name twice", open(3, "a", "b", "a"), percentiles.ErrBadRoster, false},
		{"an empty name", open(3, "a", ""), percentiles.ErrBadRoster, false},
		{"an early report", report("a", 3, message), percentiles.ErrNotOpenYet, false},
		{"a report that's too late", report("a", 0, message), percentiles.ErrNotKept, false},
		{"a stranger's report", report("c", 2, message), percentiles.ErrNotOnRoster, false},
		{"a damaged report", report("b", 2, cutShort), percentiles.ErrDamaged, false},
		{"another accuracy", report("b", 2, must(summaryOf(t, 5, spread(10)).Bytes())), percentiles.ErrDifferentAccuracy, false},
		{"a conflict", report("a", 2, must(summaryOf(t, 1, spread(5)).Bytes())), percentiles.ErrConflict, false},
		{"an early retirement", retire("b", 3), percentiles.ErrNotKept, false},
		{"a stranger's retirement", retire("c", 1), percentiles.ErrNotOnRoster, false},
	}
	for name, ask := range questions {
		valid, unknown := bothPeriods, percentiles.Window{First: 1, Last: 3}
		if name == "Check" {
			valid.Last-- // It would read no reports in a window that's incomplete.
		}
		calls = append(calls,
			collectorCall{name, func(c collector) error { return ask(c, valid) }, nil, false},
			collectorCall{"a refused " + name, func(c collector) error { return ask(c, unknown) }, percentiles.ErrNotKept, false})
	}
	methods := reflect.TypeFor[collector]()
	for i := range methods.NumMethod() {
		name := methods.Method(i).Name
		if !slices.ContainsFunc(calls, func(c collectorCall) bool { return c.name == name }) {
			t.Fatalf("everyCollectorCall needs a call of %s", name)
		}
	}
	return calls
}

// Each call runs out of memory at its first allocation, then at its second, and so on until it has enough.
func TestACollectorsCallLeaksNothingAndChangesNothingUnlessItIsAccepted(t *testing.T) {
	message := must(summaryOf(t, 1, spread(10)).Bytes())
	for _, each := range everyCollectorCall(t, message) {
		t.Run(each.name, func(t *testing.T) {
			atFirst := held()
			c, undisturbed := collectorWith(t, message), collectorWith(t, message)
			before, answers := held(), answersOf(undisturbed)
			for allowed := 0; ; allowed++ {
				err := withAllocations(allowed, func() error { return each.call(c) })
				isAborted := errors.Is(err, percentiles.ErrAborted)
				if isAborted || !each.isAnEdit {
					expectHeld(t, fmt.Sprintf("with %d allocations", allowed), before)
					if answersOf(c) != answers {
						t.Fatalf("with %d allocations, the collector changed", allowed)
					}
				}
				if !isAborted {
					expectError(t, err, each.want)
					break
				}
			}
			expectError(t, each.call(undisturbed), each.want)
			if answersOf(c) != answersOf(undisturbed) {
				t.Error("the failed attempts made a difference")
			}
			c.Close()
			undisturbed.Close()
			expectHeld(t, "after Close", atFirst)
		})
	}
}

func TestANewCollectorTakesNoMemoryHoweverManyPeriodsItMayKeep(t *testing.T) {
	expectError(t, withAllocations(0, func() error {
		c, err := percentiles.NewCollector(0.01, math.MaxInt)
		if err == nil {
			c.Close()
		}
		return err
	}), nil)
}

func TestANameOnARosterTakes72BytesMore(t *testing.T) {
	sizeWith := func(roster ...string) int64 {
		before, c := held(), must(percentiles.NewCollector(1, 1))
		defer c.Close()
		expectError(t, c.Open(1, roster), nil)
		return held() - before
	}
	if more := sizeWith("a", "b") - sizeWith("a") - 1; more > 72 {
		t.Errorf("it took %d", more)
	}
}

func TestRetiringNeedsNoMemoryAndFreesTheName(t *testing.T) {
	long := strings.Repeat("n", 100_000)
	atFirst := held()
	c := must(percentiles.NewCollector(1, 2))
	for period := range int64(2) {
		expectError(t, c.Open(period, []string{"a", long}), nil)
	}
	before := held()
	expectError(t, withAllocations(0, func() error { return errorIn(c.Retire(long, 0)) }), nil)
	after := before - int64(2*len(long))
	expectHeld(t, "after retiring", after)
	expectError(t, withAllocations(0, func() error { return errorIn(c.Retire("a", 0)) }), percentiles.ErrBadRoster)
	expectHeld(t, "after a refusal", after)
	c.Close()
	expectHeld(t, "after Close", atFirst)
}

func TestALongQuestionTakesNoMoreMemoryAndLeaksNoneIfItIsCutShort(t *testing.T) {
	const periods = 5000
	message, all := must(summaryOf(t, 1, spread(10)).Bytes()), percentiles.Window{First: 0, Last: periods - 1}
	for name, ask := range questions {
		before, c := held(), must(percentiles.NewCollector(1, periods))
		for period := range int64(periods) {
			expectError(t, c.Open(period, []string{"a"}), nil)
			must(c.Report("a", period, message))
		}
		short := peakDuring(func() { expectError(t, ask(c, bothPeriods), nil) })
		if long := peakDuring(func() { expectError(t, ask(c, all), nil) }); long > short {
			t.Errorf("%s took %d bytes for two periods, and %d for them all", name, short, long)
		}

		var group sync.WaitGroup
		for range 4 {
			group.Add(1)
			go func() {
				defer group.Done()
				var err error
				for err == nil {
					err = ask(c, all)
				}
				if !errors.Is(err, percentiles.ErrClosed) {
					t.Errorf("%s gave %v", name, err)
				}
			}()
		}
		time.Sleep(5 * time.Millisecond)
		c.Close()
		group.Wait()
		expectHeld(t, "after closing during "+name, before)
	}
}

func TestALongRunHoldsOnlyItsReports(t *testing.T) {
	for errorPercent, responses := range map[float64]int{1: 25_000, 0.01: 1} {
		random := rand.New(rand.NewPCG(1, 0))
		var roster []string
		var messages [][]byte
		server := summaryOf(t, errorPercent, nil)
		for i := range 40 {
			for range responses {
				expectError(t, server.Record([]time.Duration{time.Duration(20e6 * math.Exp(random.NormFloat64()))}), nil)
			}
			roster, messages = append(roster, fmt.Sprint("server-", i)), append(messages, must(server.Drain()))
		}

		before := held()
		c := must(percentiles.NewCollector(errorPercent, 60))
		var after200 int64
		for period := int64(1); period <= 1000; period++ {
			expectError(t, c.Open(period, roster), nil)
			for i, name := range roster {
				must(c.Report(name, period, messages[i]))
			}
			if period == 200 {
				after200 = held() - before
			}
		}
		size, reports := held()-before, int64(60*len(slices.Concat(messages...)))
		if size >= 30e6 || size > after200 || size > reports+60*40*100 {
			t.Errorf("at %v%%, it held %d bytes and then %d, for reports of %d", errorPercent, after200, size, reports)
		}

		start := time.Now()
		peak := peakDuring(func() { must(c.Check(percentiles.Window{First: 941, Last: 1000}, usualTarget)) })
		took := time.Since(start)
		t.Logf("at %v%%, reports of %d bytes held %d, and a verdict took %v and %d more", errorPercent, len(messages[0]), size, took, peak)
		if took > time.Second || peak > 4e6 {
			t.Errorf("at %v%%, a verdict took %v and %d bytes", errorPercent, took, peak)
		}
		c.Close()
		expectHeld(t, "after Close", before)
	}
}
