// How much memory a summary's calls need, and what they do when it runs out.

package memorytest

import (
	"bytes"
	"errors"
	"fmt"
	"reflect"
	"slices"
	"testing"
	"time"

	"fleetwide/percentiles"
)

func TestAMomentWithoutMemoryDoesNotHideAnOutage(t *testing.T) {
	slow := []time.Duration{time.Minute}
	server, fleet := summaryOf(t, 1, slow), summaryOf(t, 1, slow)
	healthy := must(summaryOf(t, 1, []time.Duration{time.Millisecond}).Bytes())

	expectError(t, withAllocations(0, func() error { return errorIn(server.Drain()) }), percentiles.ErrAborted)
	expectError(t, withAllocations(0, func() error { return fleet.Merge(healthy) }), percentiles.ErrAborted)

	for name, s := range map[string]*percentiles.Summary{"server": server, "fleet": fleet} {
		verdict, err := s.Check(percentiles.Target{Percent: 99, Limit: time.Second})
		if verdict != percentiles.Missed {
			t.Errorf("the %s's target was %v, with the error %v", name, verdict, err)
		}
	}
}

func TestRetryingDoesNotMakeAShortageWorse(t *testing.T) {
	fleet := summaryOf(t, 0.01, spread(20_000))
	message := must(fleet.Bytes())
	before := held()
	for range 10 {
		expectError(t, withAllocations(12, func() error { return fleet.Merge(message) }), percentiles.ErrAborted)
	}
	expectHeld(t, "after ten attempts", before)
}

type call func(*percentiles.Summary) error

// everyCall returns a valid call of New and of each method, for a summary at 1% with some times in it.
func everyCall(t *testing.T) map[string]call {
	times := spread(10)
	message := must(summaryOf(t, 1, times).Bytes())
	target := percentiles.Target{Percent: 99, Limit: time.Second}
	calls := map[string]call{
		"New": func(*percentiles.Summary) error {
			made, err := percentiles.New(1)
			if err == nil {
				made.Close()
			}
			return err
		},
		"Record":     func(s *percentiles.Summary) error { return s.Record(times) },
		"Merge":      func(s *percentiles.Summary) error { return s.Merge(message) },
		"Bytes":      func(s *percentiles.Summary) error { return errorIn(s.Bytes()) },
		"Drain":      func(s *percentiles.Summary) error { return errorIn(s.Drain()) },
		"Count":      func(s *percentiles.Summary) error { return errorIn(s.Count()) },
		"Percentile": func(s *percentiles.Summary) error { return errorIn(s.Percentile(99)) },
		"Check":      func(s *percentiles.Summary) error { return errorIn(s.Check(target)) },
		"Close":      func(s *percentiles.Summary) error { s.Close(); return nil },
	}
	methods := reflect.TypeFor[*percentiles.Summary]()
	for i := range methods.NumMethod() {
		if name := methods.Method(i).Name; calls[name] == nil {
			t.Fatalf("everyCall needs a call of %s", name)
		}
	}
	return calls
}

// Each call runs out of memory at its first allocation, then at its second, and so on until it has enough.
func TestACallThatRunsOutOfMemoryChangesNothingAndCanBeRepeated(t *testing.T) {
	needsMemory := []string{"New", "Merge", "Bytes", "Drain"}
	for name, call := range everyCall(t) {
		t.Run(name, func(t *testing.T) {
			s, undisturbed := summaryOf(t, 1, spread(10)), summaryOf(t, 1, spread(10))
			for allowed := 0; ; allowed++ {
				before := held()
				err := withAllocations(allowed, func() error { return call(s) })
				if err == nil {
					if (allowed > 0) != slices.Contains(needsMemory, name) {
						t.Errorf("it took %d allocations", allowed)
					}
					break
				}
				expectError(t, err, percentiles.ErrAborted)
				expectHeld(t, fmt.Sprintf("after running out at allocation %d", allowed+1), before)
				if stateOf(s) != stateOf(undisturbed) {
					t.Fatalf("with %d allocations, the summary became %.80s", allowed, stateOf(s))
				}
			}
			expectError(t, call(undisturbed), nil)
			if stateOf(s) != stateOf(undisturbed) {
				t.Error("the failed attempts made a difference")
			}
		})
	}
}

func TestRecordingAndJudgingNeedNoMemory(t *testing.T) {
	s := summaryOf(t, 1, nil)
	expectError(t, withAllocations(0, func() error {
		return errors.Join(
			s.Record(spread(10)),
			errorIn(s.Count()),
			errorIn(s.Percentile(99)),
			errorIn(s.Check(percentiles.Target{Percent: 99, Limit: time.Second})),
		)
	}), nil)
}

// withEntries forges a message whose list claims one number of entries, and has another.
func withEntries(t *testing.T, claimed, actual int) []byte {
	const listAt, listWithThreeByteLength = 10, 0xba
	return forged(must(summaryOf(t, 1, []time.Duration{5}).Bytes()), func(b []byte) []byte {
		length := []byte{listWithThreeByteLength, byte(claimed), byte(claimed >> 8), byte(claimed >> 16)}
		layout, entry := b[listAt+1:len(b)-2], b[len(b)-2:]
		return slices.Concat(b[:listAt], length, layout, bytes.Repeat(entry, actual))
	})
}

func TestNoMessageTakesMoreMemoryThanTheLargestSummary(t *testing.T) {
	largest := summaryOf(t, 0.01, spread(20_000))
	genuine := must(largest.Bytes())
	limit := peakDuring(func() { expectError(t, largest.Merge(genuine), nil) })
	// Its list of entries doubles from 4 MiB to 8, and for a moment has both. Its heap takes 3 KiB.
	if limit > 12<<20+4<<10 {
		t.Errorf("merging the largest summary took %d bytes", limit)
	}

	const mostEntries = 417_792
	for _, message := range []struct {
		claimed, actual int
		want            error
	}{
		{mostEntries, mostEntries, nil}, // This shows that only their lengths get the others refused.
		{mostEntries + 1, mostEntries + 1, percentiles.ErrDamaged},
		{10_000_000, 10_000_000, percentiles.ErrDamaged},
		{10_000_000, 1, percentiles.ErrDamaged},
	} {
		s, data := summaryOf(t, 1, nil), withEntries(t, message.claimed, message.actual)
		peak := peakDuring(func() { expectError(t, s.Merge(data), message.want) })
		if peak > limit {
			t.Errorf("%d entries that claimed to be %d took %d bytes", message.actual, message.claimed, peak)
		}
	}
}
