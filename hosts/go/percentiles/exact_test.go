// The proofs stop at the library's C interface. These tests check that each number crosses it
// exactly, by asking questions whose answers change with one nanosecond or one millionth of a percent.

package percentiles

import (
	"math"
	"strings"
	"testing"
	"time"
)

func expectVerdict(t *testing.T, s *Summary, target Target, want Verdict) {
	t.Helper()
	if got, err := s.Check(target); got != want || err != nil {
		t.Errorf("%v%% within %d ns gave %v, %v, want %v", target.Percent, target.Limit, got, err, want)
	}
}

// Some buckets at an error of 1%. The last two have edges that a float64 can't hold.
var someBuckets = []Estimate{
	{AtLeast: 128, Time: 128, AtMost: 129},
	{AtLeast: 1000, Time: 1003, AtMost: 1007},
	{AtLeast: 249_561_088, Time: 250_609_663, AtMost: 251_658_239},
	{AtLeast: 3_573_412_790_272, Time: 3_590_592_659_455, AtMost: 3_607_772_528_639},
	{AtLeast: 64 << 54, Time: 129<<53 - 1, AtMost: 65<<54 - 1},
	{AtLeast: 127 << 56, Time: 255<<55 - 1, AtMost: math.MaxInt64},
}

func TestATimeAtEitherEdgeOfABucketStaysInIt(t *testing.T) {
	for _, bucket := range someBuckets {
		s := summaryOf(t, 1, bucket.AtLeast, bucket.AtMost)
		for _, percent := range []float64{0, 100} {
			if got := must(s.Percentile(percent)); got != bucket {
				t.Errorf("percentile %v is %d, want %d", percent, got, bucket)
			}
		}
	}
}

func TestOneNanosecondOfTheLimitChangesTheVerdict(t *testing.T) {
	for _, bucket := range someBuckets {
		// This response is within the limit that equals it, so Missed would be wrong there.
		fastest := summaryOf(t, 1, bucket.AtLeast)
		expectVerdict(t, fastest, Target{Percent: 99, Limit: bucket.AtLeast - 1}, Missed)
		expectVerdict(t, fastest, Target{Percent: 99, Limit: bucket.AtLeast}, TooClose)

		// This one is a nanosecond over the first limit, so Met would be wrong there.
		slowest := summaryOf(t, 1, bucket.AtMost)
		expectVerdict(t, slowest, Target{Percent: 99, Limit: bucket.AtMost - 1}, TooClose)
		expectVerdict(t, slowest, Target{Percent: 99, Limit: bucket.AtMost}, Met)
	}
	expectVerdict(t, summaryOf(t, 1, 0), Target{Percent: 100, Limit: 0}, Met)
	expectVerdict(t, summaryOf(t, 1, 1), Target{Percent: 100, Limit: 0}, Missed)
}

func TestOneResponseInAHundredMillionChangesTheVerdict(t *testing.T) {
	const total, fast, slow = 100_000_000, 10, 100
	// Each response is a millionth of a percent of the total.
	for percent, needed := range map[float64]int64{
		0.000001: 1, 0.99: 990_000, 1: 1_000_000, 1.000001: 1_000_001, 33.333333: 33_333_333, 50: 50_000_000,
		66.666667: 66_666_667, 99: 99_000_000, 99.9: 99_900_000, 99.99: 99_990_000,
		99.999999: 99_999_999, 100: total,
	} {
		for _, want := range []struct {
			fastCount  int64
			verdict    Verdict
			percentile time.Duration
		}{{needed, Met, fast}, {needed - 1, Missed, slow}} {
			s := repeated(t, fast, want.fastCount)
			expectError(t, s.Merge(must(repeated(t, slow, total-want.fastCount).Bytes())), nil)
			if target := (Target{Percent: percent, Limit: fast}); percent > 1 {
				expectVerdict(t, s, target, want.verdict)
			} else {
				expectError(t, errorIn(s.Check(target)), ErrBadPercent)
			}
			if got := must(s.Percentile(percent)).Time; got != want.percentile {
				t.Errorf("with %d fast responses, percentile %v is %v", want.fastCount, percent, got)
			}
		}
	}
}

func TestOneMillionthOfTheErrorChangesTheBuckets(t *testing.T) {
	// The second error of each pair is just too small for the first one's buckets.
	for errorPercent, want := range map[float64]time.Duration{
		50: 1 << 20, 49.999999: 1 << 19,
		0.78125: 1 << 14, 0.781249: 1 << 13,
		0.012208: 1 << 8, 0.012207: 1 << 7,
	} {
		got := must(summaryOf(t, errorPercent, 1<<20).Percentile(50))
		if width := got.AtMost - got.AtLeast + 1; width != want {
			t.Errorf("at %v%%, the bucket is %d ns wide, want %d", errorPercent, width, want)
		}
	}
	expectError(t, errorIn(New(0.009999)), ErrBadError)
}

func TestEveryPercentageOfSixPlacesIsExact(t *testing.T) {
	const parts = 4 // The race detector makes this slow on one core.
	for part := range int64(parts) {
		t.Run("part", func(t *testing.T) {
			t.Parallel()
			for millionths := part; millionths <= 100e6; millionths += parts {
				if got, ok := decimalOf(float64(millionths) / 1e6); !ok || int64(got) != millionths {
					t.Fatalf("%d millionths became %d, %v", millionths, got, ok)
				}
			}
		})
	}
	share := 0.07
	if got, ok := decimalOf(share * 100); !ok || got != 7e6 {
		t.Errorf("%v became %d, %v", share*100, got, ok)
	}
}

func TestASeventhDecimalPlaceIsRefused(t *testing.T) {
	for tenMillionths := int64(1); tenMillionths < 1000e6; tenMillionths += 997 {
		if _, ok := decimalOf(float64(tenMillionths) / 1e7); ok != (tenMillionths%10 == 0) {
			t.Fatalf("%d ten-millionths were accepted: %v", tenMillionths, ok)
		}
	}
	expectError(t, errorIn(summaryOf(t, 1, 5).Percentile(99.900000000001)), ErrBadPercent)
}

func TestPeriodNumbersArePassedOnExactly(t *testing.T) {
	c := must(NewCollector(1, math.MaxInt))
	defer c.Close()
	expectError(t, c.Open(-1, []string{"a"}), ErrBadPeriod)
	for _, period := range []int64{0, math.MaxInt64 - 1, math.MaxInt64} {
		expectError(t, c.Open(period, []string{"a"}), nil)
	}
	expectAccepted(t, c, "a", math.MaxInt64-1, sent(t, 0, 0))
	expectMissing(t, c, Window{0, 0}, Owed{0, "a"})
	expectMissing(t, c, Window{math.MaxInt64 - 1, math.MaxInt64}, Owed{math.MaxInt64, "a"})
	expectError(t, errorIn(c.Missing(Window{0, math.MaxInt64})), ErrNotKept)
	expectError(t, errorIn(c.Missing(Window{math.MinInt64, 0})), ErrNotKept)
}

func TestTheLastPeriodNumberIsLikeAnyOther(t *testing.T) {
	const last = math.MaxInt64
	c, window := collectorOf(t, last, "a"), Window{last, last}
	expectError(t, errorIn(c.Report("a", 0, fastReport(t))), ErrNotKept)
	expectError(t, errorIn(c.Report("a", last-1, fastReport(t))), ErrNotKept)
	expectAccepted(t, c, "a", last, fastReport(t))
	expectJudged(t, c, window, Met)
	expectCount(t, must(c.Heard(window)), 100)
	expectCount(t, must(c.HeardFrom(window, "a")), 100)
	expectSlowest(t, c, window, 250*ms, Tally{"a", 100, 0, 0})
}

func TestAWindowsTargetIsPassedOnExactly(t *testing.T) {
	c := collectorOf(t, 1, "a")
	expectAccepted(t, c, "a", 1, must(summaryOf(t, 1, 1003, 5000).Bytes())) // The first is in 1000 to 1007.
	for target, want := range map[Target]Verdict{
		{50, 999}: Missed, {50, 1000}: TooClose, {50, 1006}: TooClose, {50, 1007}: Met, {50.000001, 1007}: Missed,
	} {
		if got := must(c.Check(Window{1, 1}, target)); got != want {
			t.Errorf("%v was %v, want %v", target, got, want)
		}
	}
}

func TestARetirementsNameAndPeriodArePassedOnExactly(t *testing.T) {
	first, second := strings.Repeat("n", 299)+"1", strings.Repeat("n", 299)+"2"
	c := collectorOf(t, math.MaxInt64, first, second)
	expectRetired(t, c, first, math.MaxInt64, 1)
	expectMissing(t, c, Window{math.MaxInt64, math.MaxInt64}, Owed{math.MaxInt64, second})
}
