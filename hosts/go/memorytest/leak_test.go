package memorytest

import (
	"encoding/binary"
	"errors"
	"hash/crc32"
	"runtime"
	"slices"
	"testing"
	"time"

	"fleetwide/percentiles"
)

func must[T any](value T, err error) T {
	if err != nil {
		panic(err)
	}
	return value
}

func errorIn[T any](_ T, err error) error { return err }

func expectError(t *testing.T, got, want error) {
	t.Helper()
	if !errors.Is(got, want) {
		t.Fatalf("got the error %v, want %v", got, want)
	}
}

func expectHeld(t *testing.T, when string, want int64) {
	t.Helper()
	if got := held(); got != want {
		t.Errorf("%s, the library held %d bytes, want %d", when, got, want)
	}
}

// collectDownTo collects garbage until the library holds no more than size, or it's plain that it won't.
func collectDownTo(size int64) {
	// Cleanups run in the background, some time after a collection.
	for deadline := time.Now().Add(20 * time.Second); held() > size && time.Now().Before(deadline); {
		runtime.GC()
		time.Sleep(time.Millisecond)
	}
}

// spread returns times from zero to the longest, each a step of 1/divisor above the last.
func spread(divisor time.Duration) (times []time.Duration) {
	for next := time.Duration(0); next >= 0; next += next/divisor + 1 {
		times = append(times, next)
	}
	return times
}

func summaryOf(t *testing.T, errorPercent float64, times []time.Duration) *percentiles.Summary {
	s := must(percentiles.New(errorPercent))
	t.Cleanup(s.Close)
	expectError(t, s.Record(times), nil)
	return s
}

// forged changes a message's contents and mends its checksum, so that it reaches the decoder.
func forged(message []byte, change func(contents []byte) []byte) []byte {
	contents := change(slices.Clone(message[:len(message)-4]))
	sum := crc32.Checksum(contents, crc32.MakeTable(crc32.Castagnoli))
	return binary.LittleEndian.AppendUint32(contents, sum)
}

// This also shows that the allocator is in use, without which no test here could see a leak.
func TestASummaryHasAFixedSizeUntilItIsClosed(t *testing.T) {
	for errorPercent, size := range map[float64]int64{1: 29_696, 0.01: 3_342_336} {
		before := held()
		s := summaryOf(t, errorPercent, nil)
		expectHeld(t, "with a new summary", before+size)
		expectError(t, s.Record(spread(20_000)), nil)
		expectHeld(t, "with every bucket in use", before+size)
		s.Close()
		expectHeld(t, "after Close", before)
		s.Close()
		expectHeld(t, "after a second Close", before)
	}
}

// If the record came from anywhere but the library's allocator, no test here could see it leak.
func TestTheScratchRecordIsCountedAndFreed(t *testing.T) {
	s := summaryOf(t, 1, spread(10))
	message := must(s.Bytes())
	for name, call := range map[string]func() error{
		"Merge": func() error { return s.Merge(message) },
		"Drain": func() error { return errorIn(s.Drain()) },
		"Bytes": func() error { return errorIn(s.Bytes()) },
	} {
		before := held()
		first := peakDuring(func() { expectError(t, withAllocations(1, call), percentiles.ErrAborted) })
		if first != scratchRecordSize {
			t.Errorf("%s first allocated %d bytes, but its record has %d", name, first, scratchRecordSize)
		}
		expectHeld(t, "after "+name, before)
	}
}

func TestACallLeavesNothingBehind(t *testing.T) {
	times := spread(10)
	s := summaryOf(t, 1, times)
	message := must(s.Bytes())
	target := percentiles.Target{Percent: 99, Limit: time.Second}

	before := held()
	after := func(call string, got, want error) {
		t.Helper()
		expectError(t, got, want)
		expectHeld(t, "after "+call, before)
		before = held()
	}
	after("Record", s.Record(times), nil)
	after("Merge", s.Merge(message), nil)
	after("Count", errorIn(s.Count()), nil)
	after("Percentile", errorIn(s.Percentile(99)), nil)
	after("Check", errorIn(s.Check(target)), nil)
	after("Bytes", errorIn(s.Bytes()), nil)
	after("Drain", errorIn(s.Drain()), nil)
	after("an empty Drain", errorIn(s.Drain()), nil)
	after("an empty Check", errorIn(s.Check(target)), percentiles.ErrEmpty)
	after("a refused New", errorIn(percentiles.New(0)), percentiles.ErrBadError)
	after("a refused Record", s.Record([]time.Duration{-1}), percentiles.ErrNegativeTime)
}

// A faulty server may send such a message every minute. Most of these are refused only after the
// decoder has built some or all of their entries.
func TestARefusedMessageLeavesNothingBehind(t *testing.T) {
	full := summaryOf(t, 1, []time.Duration{5})
	for range 62 {
		expectError(t, full.Merge(must(full.Bytes())), nil)
	}
	message := must(summaryOf(t, 1, spread(10)).Bytes())
	const precisionAt = 9

	for _, refused := range []struct {
		name string
		data []byte
		want error
	}{
		{"a bad checksum", message[:len(message)-1], percentiles.ErrDamaged},
		{"a missing byte", forged(message, func(b []byte) []byte { return b[:len(b)-1] }), percentiles.ErrDamaged},
		{"an extra byte", forged(message, func(b []byte) []byte { return append(b, 0) }), percentiles.ErrDamaged},
		{"a count of zero", forged(message, func(b []byte) []byte { b[len(b)-1] = 0; return b }), percentiles.ErrDamaged},
		{"a bucket out of range", forged(message, func(b []byte) []byte { b[precisionAt] = 0; return b }), percentiles.ErrDamaged},
		{"another format", forged(message, func(b []byte) []byte { b[3]++; return b }), percentiles.ErrUnknownFormat},
		{"another accuracy", must(summaryOf(t, 5, spread(10)).Bytes()), percentiles.ErrDifferentAccuracy},
		{"too many times", must(full.Bytes()), percentiles.ErrTooMany},
	} {
		before := held()
		expectError(t, full.Merge(refused.data), refused.want)
		expectHeld(t, "after "+refused.name, before)
	}
}

func TestTheCollectorOnlyFreesSummariesThatWereDroppedUnclosed(t *testing.T) {
	kept := summaryOf(t, 1, []time.Duration{5})
	before := held()
	for range 50 {
		must(percentiles.New(1)).Close()
		must(percentiles.New(1))
	}

	collectDownTo(before)
	// This gives any cleanup that shouldn't run a chance to.
	runtime.GC()
	time.Sleep(50 * time.Millisecond)

	expectHeld(t, "after collecting", before)
	if got := must(kept.Percentile(50)).Time; got != 5 {
		t.Errorf("a summary that's still in use gave %v", got)
	}
}
