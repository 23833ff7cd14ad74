// The proofs stop at the library's C interface. These tests check that each number crosses it
// exactly, by asking questions whose answers change with one nanosecond or one millionth of a percent.

package percentiles

import (
	"math"
	"testing"
	"time"
)

func expectVerdict(t *testing.T, s *Summary, target Target, want Verdict) {
	t.Helper()
	if got, err := s.Check(target); got != want || err != nil {
		t.Errorf("%v%% within %d ns gave %v, %v, want %v", target.Percent, target.Limit, got, err, want)
	}
}

// Some buckets at an error of 1%. The last two have edges that a float64 can't hold.
var someBuckets = []Estimate{
	{AtLeast: 128, Time: 128, AtMost: 129},
	{AtLeast: 1000, Time: 1003, AtMost: 1007},
	{AtLeast: 249_561_088, Time: 250_609_663, AtMost: 251_658_239},
	{AtLeast: 3_573_412_790_272, Time: 3_590_592_659_455, AtMost: 3_607_772_528_639},
	{AtLeast: 64 << 54, Time: 129<<53 - 1, AtMost: 65<<54 - 1},
	{AtLeast: 127 << 56, Time: 255<<55 - 1, AtMost: math.MaxInt64},
}

func TestATimeAtEitherEdgeOfABucketStaysInIt(t *testing.T) {
	for _, bucket := range someBuckets {
		s := summaryOf(t, 1, bucket.AtLeast, bucket.AtMost)
		for _, percent := range []float64{0, 100} {
			if got := must(s.Percentile(percent)); got != bucket {
				t.Errorf("percentile %v is %d, want %d", percent, got, bucket)
			}
		}
	}
}

func TestOneNanosecondOfTheLimitChangesTheVerdict(t *testing.T) {
	for _, bucket := range someBuckets {
		// This response is within the limit that equals it, so Missed would be wrong there.
		fastest := summaryOf(t, 1, bucket.AtLeast)
		expectVerdict(t, fastest, Target{Percent: 99, Limit: bucket.AtLeast - 1}, Missed)
		expectVerdict(t, fastest, Target{Percent: 99, Limit: bucket.AtLeast}, TooClose)

		// This one is a nanosecond over the first limit, so Met would be wrong there.
		slowest := summaryOf(t, 1, bucket.AtMost)
		expectVerdict(t, slowest, Target{Percent: 99, Limit: bucket.AtMost - 1}, TooClose)
		expectVerdict(t, slowest, Target{Percent: 99, Limit: bucket.AtMost}, Met)
	}
	expectVerdict(t, summaryOf(t, 1, 0), Target{Percent: 100, Limit: 0}, Met)
	expectVerdict(t, summaryOf(t, 1, 1), Target{Percent: 100, Limit: 0}, Missed)
}

func TestOneResponseInAHundredMillionChangesTheVerdict(t *testing.T) {
	const total, fast, slow = 100_000_000, 10, 100
	// Each response is a millionth of a percent of the total.
	for percent, needed := range map[float64]int64{
		0.000001: 1, 0.99: 990_000, 1: 1_000_000, 1.000001: 1_000_001, 33.333333: 33_333_333, 50: 50_000_000,
		66.666667: 66_666_667, 99: 99_000_000, 99.9: 99_900_000, 99.99: 99_990_000,
		99.999999: 99_999_999, 100: total,
	} {
		for _, want := range []struct {
			fastCount  int64
			verdict    Verdict
			percentile time.Duration
		}{{needed, Met, fast}, {needed - 1, Missed, slow}} {
			s := repeated(t, fast, want.fastCount)
			expectError(t, s.Merge(must(repeated(t, slow, total-want.fastCount).Bytes())), nil)
			if target := (Target{Percent: percent, Limit: fast}); percent > 1 {
				expectVerdict(t, s, target, want.verdict)
			} else {
				expectError(t, errorIn(s.Check(target)), ErrBadPercent)
			}
			if got := must(s.Percentile(percent)).Time; got != want.percentile {
				t.Errorf("with %d fast responses, percentile %v is %v", want.fastCount, percent, got)
			}
		}
	}
}

func TestOneMillionthOfTheErrorChangesTheBuckets(t *testing.T) {
	// The second error of each pair is just too small for the first one's buckets.
	for errorPercent, want := range map[float64]time.Duration{
		50: 1 << 20, 49.999999: 1 << 19,
		0.78125: 1 << 14, 0.781249: 1 << 13,
		0.012208: 1 << 8, 0.012207: 1 << 7,
	} {
		got := must(summaryOf(t, errorPercent, 1<<20).Percentile(50))
		if width := got.AtMost - got.AtLeast + 1; width != want {
			t.Errorf("at %v%%, the bucket is %d ns wide, want %d", errorPercent, width, want)
		}
	}
	expectError(t, errorIn(New(0.009999)), ErrBadError)
}

func TestARefusedTargetIsNeitherMetNorMissed(t *testing.T) {
	open, closed := summaryOf(t, 1, 5), summaryOf(t, 1, 5)
	closed.Close()
	for _, refused := range []struct {
		summary *Summary
		target  Target
		want    error
	}{
		{open, Target{Percent: math.NaN(), Limit: 5}, ErrBadPercent},
		{open, Target{Percent: 99.9000001, Limit: 5}, ErrBadPercent},
		{open, Target{Percent: 0, Limit: 5}, ErrBadPercent},
		{open, Target{Percent: 99, Limit: -1}, ErrNegativeLimit},
		{closed, Target{Percent: 99, Limit: 5}, ErrClosed},
	} {
		verdict, err := refused.summary.Check(refused.target)
		expectError(t, err, refused.want)
		if verdict != TooClose {
			t.Errorf("%+v was refused, but also called %v", refused.target, verdict)
		}
	}
}
