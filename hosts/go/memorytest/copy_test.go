package memorytest

import (
	"testing"
	"time"

	"fleetwide/percentiles"
)

// copyOf copies a value in one of the ways that `go vet` doesn't notice.
func copyOf[T any](value *T) *T {
	copied := *value
	return &copied
}

func TestACopyOfAClosedSummaryDoesNotJudgeAnotherOnesTimes(t *testing.T) {
	original := summaryOf(t, 1, []time.Duration{time.Minute})
	copied := copyOf(original)
	original.Close()
	summaryOf(t, 1, []time.Duration{time.Millisecond}) // This may get the memory that was freed.

	verdict, err := copied.Check(percentiles.Target{Percent: 99, Limit: time.Second})
	if verdict == percentiles.Met {
		t.Error("a response that took a minute met a target of a second")
	}
	expectError(t, err, percentiles.ErrClosed)
}
