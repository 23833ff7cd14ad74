package memorytest

import (
	"bytes"
	"errors"
	"slices"
	"testing"
	"time"

	"fleetwide/percentiles"
)

func TestAMomentWithoutMemoryDoesNotHideAnOutage(t *testing.T) {
	slow := []time.Duration{time.Minute}
	server, fleet := summaryOf(t, 1, slow), summaryOf(t, 1, slow)
	healthy := must(summaryOf(t, 1, []time.Duration{time.Millisecond}).Bytes())

	expectError(t, withAllocations(0, func() error { return errorIn(server.Drain()) }), percentiles.ErrAborted)
	expectError(t, withAllocations(0, func() error { return fleet.Merge(healthy) }), percentiles.ErrAborted)

	for name, s := range map[string]*percentiles.Summary{"server": server, "fleet": fleet} {
		verdict, err := s.Check(percentiles.Target{Percent: 99, Limit: time.Second})
		if verdict != percentiles.Missed {
			t.Errorf("the %s's target was %v, with the error %v", name, verdict, err)
		}
	}
}

// Each call runs out of memory at its first allocation, then at its second, and so on until it has enough.
func TestRunningOutOfMemoryOnlyClosesASummaryThatWasChanging(t *testing.T) {
	times := spread(10)
	bystander := summaryOf(t, 1, times)
	message := must(bystander.Bytes())

	for _, call := range []struct {
		name   string
		make   func(*percentiles.Summary) error
		closes bool
	}{
		{"New", func(*percentiles.Summary) error {
			made, err := percentiles.New(1)
			if err == nil {
				made.Close()
			}
			return err
		}, false},
		{"Bytes", func(s *percentiles.Summary) error { return errorIn(s.Bytes()) }, false},
		{"Drain", func(s *percentiles.Summary) error { return errorIn(s.Drain()) }, true},
		{"Merge", func(s *percentiles.Summary) error { return s.Merge(message) }, true},
	} {
		t.Run(call.name, func(t *testing.T) {
			for allowed := 0; ; allowed++ {
				s := summaryOf(t, 1, times)
				err := withAllocations(allowed, func() error { return call.make(s) })
				if err == nil && allowed > 0 {
					break
				}
				expectError(t, err, percentiles.ErrAborted)
				if call.closes {
					expectError(t, errorIn(s.Count()), percentiles.ErrClosed)
				} else if !bytes.Equal(must(s.Bytes()), message) {
					t.Fatalf("the summary changed, with %d allocations", allowed)
				}
				if !bytes.Equal(must(bystander.Bytes()), message) {
					t.Fatalf("another summary changed, with %d allocations", allowed)
				}
			}
		})
	}
}

func TestRecordingAndJudgingNeedNoMemory(t *testing.T) {
	s := summaryOf(t, 1, nil)
	expectError(t, withAllocations(0, func() error {
		return errors.Join(
			s.Record(spread(10)),
			errorIn(s.Count()),
			errorIn(s.Percentile(99)),
			errorIn(s.Check(percentiles.Target{Percent: 99, Limit: time.Second})),
		)
	}), nil)
}

// withEntries forges a message whose list claims one number of entries, and has another.
func withEntries(t *testing.T, claimed, actual int) []byte {
	const listAt, listWithThreeByteLength = 10, 0xba
	return forged(must(summaryOf(t, 1, []time.Duration{5}).Bytes()), func(b []byte) []byte {
		length := []byte{listWithThreeByteLength, byte(claimed), byte(claimed >> 8), byte(claimed >> 16)}
		layout, entry := b[listAt+1:len(b)-2], b[len(b)-2:]
		return slices.Concat(b[:listAt], length, layout, bytes.Repeat(entry, actual))
	})
}

func TestNoMessageTakesMoreMemoryThanTheLargestSummary(t *testing.T) {
	largest := summaryOf(t, 0.01, spread(20_000))
	genuine := must(largest.Bytes())
	limit := peakDuring(func() { expectError(t, largest.Merge(genuine), nil) })
	if limit > 12<<20 { // Its list of entries doubles from 4 MiB to 8, and for a moment has both.
		t.Errorf("merging the largest summary took %d bytes", limit)
	}

	const mostEntries = 417_792
	for _, message := range []struct {
		claimed, actual int
		want            error
	}{
		{mostEntries, mostEntries, nil}, // This shows that only their lengths get the others refused.
		{mostEntries + 1, mostEntries + 1, percentiles.ErrDamaged},
		{10_000_000, 10_000_000, percentiles.ErrDamaged},
		{10_000_000, 1, percentiles.ErrDamaged},
	} {
		s, data := summaryOf(t, 1, nil), withEntries(t, message.claimed, message.actual)
		peak := peakDuring(func() { expectError(t, s.Merge(data), message.want) })
		if peak > limit {
			t.Errorf("%d entries that claimed to be %d took %d bytes", message.actual, message.claimed, peak)
		}
	}
}
