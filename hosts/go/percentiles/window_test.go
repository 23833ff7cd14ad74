// The questions about a window.

package percentiles

import (
	"math"
	"slices"
	"testing"
	"time"
)

func TestALateReportCompletesItsWindow(t *testing.T) {
	c := collectorOf(t, 7, "c", "a", "b")
	expectAccepted(t, c, "a", 7, fastReport(t))
	expectAccepted(t, c, "b", 7, fastReport(t))
	expectJudged(t, c, Window{7, 7}, Incomplete)
	expectMissing(t, c, Window{7, 7}, Owed{7, "c"})
	earlier := must(c.Heard(Window{7, 7}))
	expectCount(t, earlier, 200)
	if got := must(earlier.Percentile(99)).Time; got != 10_027_007 {
		t.Errorf("the percentile was %d", got)
	}

	expectError(t, c.Open(8, []string{"c", "a", "b"}), nil)
	expectAccepted(t, c, "c", 7, sent(t, 100, 900*ms))
	expectJudged(t, c, Window{7, 7}, Missed)
	expectMissing(t, c, Window{7, 7})
	expectJudged(t, c, Window{7, 8}, Incomplete)
	expectMissing(t, c, Window{7, 8}, Owed{8, "a"}, Owed{8, "b"}, Owed{8, "c"})

	c.Close()
	expectCount(t, earlier, 200)
}

func TestTheRosterMayChange(t *testing.T) {
	c := collectorOf(t, 1, "a", "b")
	expectError(t, c.Open(2, []string{"b", "c"}), nil)
	expectAccepted(t, c, "a", 1, sent(t, 1, 10*ms))
	expectAccepted(t, c, "b", 1, sent(t, 1, 20*ms))
	expectAccepted(t, c, "b", 2, sent(t, 1, 30*ms))
	expectAccepted(t, c, "c", 2, sent(t, 1, 40*ms))
	expectError(t, errorIn(c.Report("c", 1, sent(t, 1, 40*ms))), ErrNotOnRoster)

	expectJudged(t, c, Window{1, 2}, Met)
	expectSame(t, must(c.Heard(Window{1, 2})), summaryOf(t, 1, 10*ms, 20*ms, 30*ms, 40*ms))
	expectSame(t, must(c.HeardFrom(Window{1, 2}, "b")), summaryOf(t, 1, 20*ms, 30*ms))
	expectError(t, errorIn(c.HeardFrom(Window{1, 1}, "c")), ErrNotOnRoster)
	expectError(t, errorIn(c.HeardFrom(Window{1, 2}, "")), ErrNotOnRoster)
}

func TestWhoIsSlow(t *testing.T) {
	c := collectorOf(t, 1, "a", "b", "c", "d", "e")
	expectAccepted(t, c, "a", 1, fastReport(t))
	expectAccepted(t, c, "b", 1, slowReport(t))
	expectAccepted(t, c, "c", 1, must(summaryOf(t, 1, 900*ms, 900*ms, 900*ms, 250*ms).Bytes()))
	expectAccepted(t, c, "d", 1, sent(t, 5, 251*ms))

	for _, limit := range []time.Duration{250 * ms, 251_658_238} {
		expectSlowest(t, c, Window{1, 1}, limit,
			Tally{"c", 4, 3, 4}, Tally{"b", 3, 3, 3}, Tally{"d", 5, 0, 5}, Tally{"a", 100, 0, 0}, Tally{"e", 0, 0, 0})
	}
	expectSlowest(t, c, Window{1, 1}, 251_658_239,
		Tally{"b", 3, 3, 3}, Tally{"c", 4, 3, 3}, Tally{"a", 100, 0, 0}, Tally{"d", 5, 0, 0}, Tally{"e", 0, 0, 0})
	expectError(t, errorIn(c.Slowest(Window{1, 1}, -1)), ErrNegativeLimit)
}

func TestSilenceAndDamageInAWindow(t *testing.T) {
	c, window := collectorOf(t, 1, "a", "b"), Window{1, 1}
	expectAccepted(t, c, "a", 1, sent(t, 0, 0))
	damaged := sent(t, 1, 10*ms)
	damaged[10] ^= 1
	expectError(t, errorIn(c.Report("b", 1, damaged)), ErrDamaged)
	expectError(t, errorIn(c.Report("b", 1, must(summaryOf(t, 5, 10*ms).Bytes()))), ErrDifferentAccuracy)
	expectMissing(t, c, window, Owed{1, "b"})
	expectJudged(t, c, window, Incomplete)
	for _, bad := range []float64{0, 100.000001, math.NaN()} {
		expectError(t, errorIn(c.Check(window, Target{Percent: bad, Limit: 250 * ms})), ErrBadPercent)
	}
	expectError(t, errorIn(c.Check(window, Target{Percent: 99, Limit: -1})), ErrNegativeLimit)
	expectError(t, errorIn(c.Report("a", 1, damaged)), ErrDamaged)

	expectAccepted(t, c, "b", 1, sent(t, 0, 0))
	expectMissing(t, c, window)
	verdict, err := c.Check(window, usualTarget)
	expectError(t, err, ErrEmpty)
	if verdict != TooClose {
		t.Errorf("the target was %v", verdict)
	}
}

func TestAWindowWithTooManyResponses(t *testing.T) {
	c, window := collectorOf(t, 1, "a", "b"), Window{1, 1}
	half := must(repeated(t, 10*ms, 1<<62).Bytes())
	expectAccepted(t, c, "a", 1, half)
	expectAccepted(t, c, "b", 1, half)
	expectMissing(t, c, window)
	expectError(t, errorIn(c.Check(window, usualTarget)), ErrTooMany)
	expectError(t, errorIn(c.Heard(window)), ErrTooMany)
	expectCount(t, must(c.HeardFrom(window, "a")), 1<<62)
	expectSlowest(t, c, window, 0, Tally{"a", 1 << 62, 1 << 62, 1 << 62}, Tally{"b", 1 << 62, 1 << 62, 1 << 62})
}

func TestChangingWhatWasHeardLeavesTheCollectorAlone(t *testing.T) {
	c := collectorOf(t, 1, "a")
	expectAccepted(t, c, "a", 1, sent(t, 1, ms))
	heard := must(c.Heard(Window{1, 1}))
	expectError(t, heard.Record([]time.Duration{time.Hour}), nil)
	expectCount(t, heard, 2)
	heard.Close()
	expectCount(t, must(c.Heard(Window{1, 1})), 1)
}

func TestWhatARegionHeardIsAReportForAnotherCollector(t *testing.T) {
	region, window := collectorOf(t, 1, "a", "b"), Window{1, 1}
	expectAccepted(t, region, "a", 1, fastReport(t))
	expectAccepted(t, region, "b", 1, slowReport(t))
	heard := must(region.Heard(window))
	defer heard.Close()
	east := must(heard.Drain())
	expectCount(t, must(region.Heard(window)), 103)

	fastAt := func(errorPercent float64) []byte {
		return must(summaryOf(t, errorPercent, slices.Repeat([]time.Duration{10 * ms}, 100)...).Bytes())
	}
	c := collectorOf(t, 1, "east", "west")
	expectAccepted(t, c, "east", 1, east)
	expectError(t, errorIn(c.Report("west", 1, fastAt(1.5625))), ErrDifferentAccuracy)
	expectAccepted(t, c, "west", 1, fastAt(1.5))
	expectRepeat(t, c, "west", 1, fastAt(1))
	expectCount(t, must(c.Heard(window)), 203)
	expectJudged(t, c, window, Missed)
	expectSlowest(t, c, window, 250*ms, Tally{"east", 103, 3, 3}, Tally{"west", 100, 0, 0})
}

func TestAQuestionsFaultsAreCheckedInOrder(t *testing.T) {
	c, backward, empty := collectorOf(t, 1, "a"), Window{5, 4}, summaryOf(t, 1)
	for target, want := range map[Target]error{
		{1, -1}: ErrBadPercent, {101, 250 * ms}: ErrBadPercent,
		{99, -1}: ErrNegativeLimit, {101, -1}: ErrNegativeLimit,
	} {
		verdict, err := c.Check(backward, target)
		expectError(t, err, want)
		if verdict != TooClose {
			t.Errorf("%v was refused, but also called %v", target, verdict)
		}
		expectError(t, errorIn(empty.Check(target)), want)
	}
	expectError(t, errorIn(c.Slowest(backward, -1)), ErrNegativeLimit)
	expectError(t, errorIn(c.HeardFrom(backward, "z")), ErrBackwardWindow)
	expectError(t, errorIn(c.HeardFrom(Window{1, 2}, "z")), ErrNotKept)
}
