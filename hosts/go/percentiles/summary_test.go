// Recording times in a summary, and asking about them.

package percentiles

import (
	"math"
	"slices"
	"testing"
	"time"
)

func TestPercentilesAreWithinTheError(t *testing.T) {
	times := traffic(1, 100_003)
	sorted := slices.Sorted(slices.Values(times))
	for _, errorPercent := range []float64{100, 5, 1, 0.78125, 0.1, 0.01} {
		s := summaryOf(t, errorPercent, times...)
		for tenths := 0; tenths <= 1000; tenths += 8 {
			truth := sorted[max((len(sorted)*tenths+999)/1000, 1)-1]
			got := must(s.Percentile(float64(tenths) / 10))
			off := float64((got.Time - truth).Abs())
			if off*100 > errorPercent*float64(truth) || truth < got.AtLeast || truth > got.AtMost {
				t.Errorf("at %v%%, per mille %d is %v, but got %+v", errorPercent, tenths, truth, got)
			}
		}
	}
}

func TestVerdictsAgreeWithTheTimes(t *testing.T) {
	times := traffic(2, 10_000)
	truth := slices.Sorted(slices.Values(times))[9_899]
	s := summaryOf(t, 1, times...)
	seen := map[Verdict]bool{}
	for limit := truth * 9 / 10; limit < truth*11/10; limit += truth / 2000 {
		verdict := must(s.Check(Target{Percent: 99, Limit: limit}))
		seen[verdict] = true
		isRight := map[Verdict]bool{
			Met:      truth <= limit,
			Missed:   truth > limit,
			TooClose: (truth - limit).Abs() <= truth/50,
		}
		if !isRight[verdict] {
			t.Errorf("the percentile is %v, but a limit of %v was %v", truth, limit, verdict)
		}
	}
	if len(seen) != 3 {
		t.Errorf("only saw %v", seen)
	}
}

func TestZeroAndTheLongestTime(t *testing.T) {
	s := summaryOf(t, 1, 0, math.MaxInt64)
	if got := must(s.Percentile(50)); got != (Estimate{}) {
		t.Errorf("zero came back as %+v", got)
	}
	if got := must(s.Percentile(100)); got.AtMost != math.MaxInt64 {
		t.Errorf("the longest time came back as %+v", got)
	}
}

func TestBadArgumentsAreRefused(t *testing.T) {
	s := summaryOf(t, 1, 5)
	for _, bad := range []float64{-1, 100.000001, 99.9999999, 1e-30, 1e300, math.NaN(), math.Inf(1)} {
		expectError(t, errorIn(New(bad)), ErrBadError)
		expectError(t, errorIn(s.Percentile(bad)), ErrBadPercent)
		expectError(t, errorIn(s.Check(Target{Percent: bad, Limit: 5})), ErrBadPercent)
	}
	expectError(t, errorIn(s.Check(Target{})), ErrBadPercent)
	expectError(t, errorIn(s.Check(Target{Percent: 99, Limit: -1})), ErrNegativeLimit)
	expectError(t, s.Record([]time.Duration{1, math.MinInt64}), ErrNegativeTime)
	if count := must(s.Count()); count != 1 {
		t.Errorf("the count became %d", count)
	}
}

func TestARefusedTargetIsNeitherMetNorMissed(t *testing.T) {
	open, closed := summaryOf(t, 1, 5), summaryOf(t, 1, 5)
	closed.Close()
	for _, refused := range []struct {
		summary *Summary
		target  Target
		want    error
	}{
		{open, Target{Percent: math.NaN(), Limit: 5}, ErrBadPercent},
		{open, Target{Percent: 99.9000001, Limit: 5}, ErrBadPercent},
		{open, Target{Percent: 0, Limit: 5}, ErrBadPercent},
		{open, Target{Percent: 99, Limit: -1}, ErrNegativeLimit},
		{closed, Target{Percent: 99, Limit: 5}, ErrClosed},
	} {
		verdict, err := refused.summary.Check(refused.target)
		expectError(t, err, refused.want)
		if verdict != TooClose {
			t.Errorf("%+v was refused, but also called %v", refused.target, verdict)
		}
	}
}

func TestSilenceHasNoVerdict(t *testing.T) {
	s := summaryOf(t, 1)
	expectError(t, errorIn(s.Percentile(50)), ErrEmpty)
	verdict, err := s.Check(Target{Percent: 99, Limit: time.Hour})
	expectError(t, err, ErrEmpty)
	if verdict != TooClose {
		t.Errorf("the target was %v", verdict)
	}
}

func TestAClosedSummaryRefusesCalls(t *testing.T) {
	s := summaryOf(t, 1, 5)
	s.Close()
	s.Close()
	expectError(t, s.Record(nil), ErrClosed)
	expectError(t, errorIn(s.Count()), ErrClosed)
	expectError(t, errorIn(s.Percentile(50)), ErrClosed)
	expectError(t, errorIn(s.Bytes()), ErrClosed)
	expectError(t, errorIn(s.Drain()), ErrClosed)
	expectError(t, s.Merge(must(summaryOf(t, 1, 5).Bytes())), ErrClosed)
}

func TestASummaryThatNewDidNotMakeIsClosed(t *testing.T) {
	var s Summary
	expectError(t, s.Record(nil), ErrClosed)
	expectError(t, errorIn(s.Count()), ErrClosed)
	s.Close()
}

func BenchmarkRecord(b *testing.B) {
	s, batch := summaryOf(b, 1), traffic(1, 1000)
	for b.Loop() {
		if err := s.Record(batch); err != nil {
			b.Fatal(err)
		}
	}
}
