// What a summary holds, and that its calls leave nothing behind.

package memorytest

import (
	"testing"
	"time"

	"fleetwide/percentiles"
)

// This also shows that the allocator is in use, without which no test here could see a leak.
func TestASummaryHasAFixedSizeUntilItIsClosed(t *testing.T) {
	for errorPercent, size := range map[float64]int64{1: 29_696, 0.01: 3_342_336} {
		before := held()
		s := summaryOf(t, errorPercent, nil)
		expectHeld(t, "with a new summary", before+size)
		expectError(t, s.Record(spread(20_000)), nil)
		expectHeld(t, "with every bucket in use", before+size)
		s.Close()
		expectHeld(t, "after Close", before)
		s.Close()
		expectHeld(t, "after a second Close", before)
	}
}

// If the record came from anywhere but the library's allocator, no test here could see it leak.
func TestTheScratchRecordIsCountedAndFreed(t *testing.T) {
	s := summaryOf(t, 1, spread(10))
	message := must(s.Bytes())
	for name, call := range map[string]func() error{
		"Merge": func() error { return s.Merge(message) },
		"Drain": func() error { return errorIn(s.Drain()) },
		"Bytes": func() error { return errorIn(s.Bytes()) },
	} {
		before := held()
		first := peakDuring(func() { expectError(t, withAllocations(1, call), percentiles.ErrAborted) })
		if first != scratchRecordSize {
			t.Errorf("%s first allocated %d bytes, but its record has %d", name, first, scratchRecordSize)
		}
		expectHeld(t, "after "+name, before)
	}
}

func TestACallLeavesNothingBehind(t *testing.T) {
	times := spread(10)
	s := summaryOf(t, 1, times)
	message := must(s.Bytes())
	target := percentiles.Target{Percent: 99, Limit: time.Second}

	before := held()
	after := func(call string, got, want error) {
		t.Helper()
		expectError(t, got, want)
		expectHeld(t, "after "+call, before)
		before = held()
	}
	after("Record", s.Record(times), nil)
	after("Merge", s.Merge(message), nil)
	after("Count", errorIn(s.Count()), nil)
	after("Percentile", errorIn(s.Percentile(99)), nil)
	after("Check", errorIn(s.Check(target)), nil)
	after("Bytes", errorIn(s.Bytes()), nil)
	after("Drain", errorIn(s.Drain()), nil)
	after("an empty Drain", errorIn(s.Drain()), nil)
	after("an empty Check", errorIn(s.Check(target)), percentiles.ErrEmpty)
	after("a refused New", errorIn(percentiles.New(0)), percentiles.ErrBadError)
	after("a refused Record", s.Record([]time.Duration{-1}), percentiles.ErrNegativeTime)
}

// A faulty server may send such a message every minute. Most of these are refused only after the
// decoder has built some or all of their entries.
func TestARefusedMessageLeavesNothingBehind(t *testing.T) {
	full := summaryOf(t, 1, []time.Duration{5})
	for range 62 {
		expectError(t, full.Merge(must(full.Bytes())), nil)
	}
	message := must(summaryOf(t, 1, spread(10)).Bytes())
	const precisionAt = 9

	for _, refused := range []struct {
		name string
		data []byte
		want error
	}{
		{"a bad checksum", message[:len(message)-1], percentiles.ErrDamaged},
		{"a missing byte", forged(message, func(b []byte) []byte { return b[:len(b)-1] }), percentiles.ErrDamaged},
		{"an extra byte", forged(message, func(b []byte) []byte { return append(b, 0) }), percentiles.ErrDamaged},
		{"a count of zero", forged(message, func(b []byte) []byte { b[len(b)-1] = 0; return b }), percentiles.ErrDamaged},
		{"a bucket out of range", forged(message, func(b []byte) []byte { b[precisionAt] = 0; return b }), percentiles.ErrDamaged},
		{"another format", forged(message, func(b []byte) []byte { b[3]++; return b }), percentiles.ErrUnknownFormat},
		{"another accuracy", must(summaryOf(t, 5, spread(10)).Bytes()), percentiles.ErrDifferentAccuracy},
		{"too many times", must(full.Bytes()), percentiles.ErrTooMany},
	} {
		before := held()
		expectError(t, full.Merge(refused.data), refused.want)
		expectHeld(t, "after "+refused.name, before)
	}
}
