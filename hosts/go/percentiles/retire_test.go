// Retiring a server.

package percentiles

import (
	"math"
	"testing"
)

func TestAServerThatWasSwitchedOff(t *testing.T) {
	c, fast := collectorOf(t, 1, "a", "b", "c"), fastReport(t)
	expectError(t, c.Open(2, []string{"a", "b", "c"}), nil)
	expectError(t, c.Open(3, []string{"a", "b", "c"}), nil)
	for _, period := range []int64{1, 2, 3} {
		expectAccepted(t, c, "a", period, fast)
		expectAccepted(t, c, "b", period, fast)
	}
	expectAccepted(t, c, "c", 1, fast)
	expectJudged(t, c, Window{1, 3}, Incomplete)
	expectMissing(t, c, Window{1, 3}, Owed{2, "c"}, Owed{3, "c"})

	expectRetired(t, c, "c", 2, 2)
	expectJudged(t, c, Window{1, 3}, Met)
	expectCount(t, must(c.Heard(Window{1, 3})), 700)
	expectMissing(t, c, Window{1, 3})
	expectSlowest(t, c, Window{1, 3}, 250*ms, Tally{"a", 300, 0, 0}, Tally{"b", 300, 0, 0}, Tally{"c", 100, 0, 0})
	expectSlowest(t, c, Window{2, 3}, 250*ms, Tally{"a", 200, 0, 0}, Tally{"b", 200, 0, 0})
	expectError(t, errorIn(c.HeardFrom(Window{2, 3}, "c")), ErrNotOnRoster)
	expectError(t, errorIn(c.Report("c", 3, fast)), ErrNotOnRoster)
}

func TestARetiredServerStillOwesItsEarlierReports(t *testing.T) {
	c := collectorOf(t, 1, "a", "b")
	expectError(t, c.Open(2, []string{"a", "b"}), nil)
	expectAccepted(t, c, "a", 1, fastReport(t))
	expectAccepted(t, c, "a", 2, fastReport(t))
	expectRetired(t, c, "b", 2, 1)
	expectJudged(t, c, Window{2, 2}, Met)
	expectJudged(t, c, Window{1, 2}, Incomplete)
	expectMissing(t, c, Window{1, 2}, Owed{1, "b"})

	expectAccepted(t, c, "b", 1, slowReport(t))
	expectCount(t, must(c.Heard(Window{1, 2})), 203)
	expectJudged(t, c, Window{1, 2}, Missed)
}

func TestTheOthersStillOweTheirReports(t *testing.T) {
	c, window := collectorOf(t, 1, "a", "b", "c"), Window{1, 1}
	expectAccepted(t, c, "c", 1, fastReport(t))
	expectRetired(t, c, "a", 1, 1)
	expectJudged(t, c, window, Incomplete)
	expectMissing(t, c, window, Owed{1, "b"})
	expectRepeat(t, c, "c", 1, fastReport(t))
	expectAccepted(t, c, "b", 1, sent(t, 0, 0))
	expectJudged(t, c, window, Met)
	expectCount(t, must(c.Heard(window)), 100)
}

func TestARetirementPassesOverGapsAndTheServerMayComeBack(t *testing.T) {
	c := collectorOf(t, 1, "a", "b")
	expectError(t, c.Open(2, []string{"a"}), nil)
	expectError(t, c.Open(4, []string{"a", "b"}), nil)
	expectRetired(t, c, "b", 1, 2)
	expectError(t, c.Open(5, []string{"a", "b"}), nil)
	expectMissing(t, c, Window{4, 5}, Owed{4, "a"}, Owed{5, "a"}, Owed{5, "b"})
	expectError(t, errorIn(c.Report("b", 4, sent(t, 1, ms))), ErrNotOnRoster)
	expectAccepted(t, c, "b", 5, sent(t, 1, ms))
}

func TestARetirementsFaultsAreCheckedInOrder(t *testing.T) {
	c := must(NewCollector(1, 3))
	for _, period := range []int64{1, 2, 4} {
		expectError(t, c.Open(period, []string{"a", "b"}), nil)
	}
	expectError(t, c.Open(5, []string{"a"}), nil)
	for _, first := range []int64{1, 3, 6, math.MinInt64} {
		expectError(t, errorIn(c.Retire("b", first)), ErrNotKept)
	}
	expectError(t, errorIn(c.Retire("z", 1)), ErrNotKept)
	expectError(t, errorIn(c.Retire("z", 2)), ErrNotOnRoster)
	expectError(t, errorIn(c.Retire("", 2)), ErrNotOnRoster)
	expectError(t, errorIn(c.Retire("b", 5)), ErrNotOnRoster)
	expectError(t, errorIn(c.Retire("a", 2)), ErrBadRoster)
	expectMissing(t, c, Window{2, 2}, Owed{2, "a"}, Owed{2, "b"})

	expectRetired(t, c, "b", 2, 2)
	expectError(t, errorIn(c.Retire("b", 2)), ErrNotOnRoster)
	c.Close()
	expectError(t, errorIn(c.Retire("a", 2)), ErrClosed)
}

func TestRetiringASlowServerDoesNotHideWhatItReported(t *testing.T) {
	c := collectorOf(t, 1, "a", "b")
	expectError(t, c.Open(2, []string{"a", "b"}), nil)
	expectAccepted(t, c, "a", 1, fastReport(t))
	expectAccepted(t, c, "a", 2, fastReport(t))
	expectAccepted(t, c, "b", 1, sent(t, 100, 900*ms))
	expectRetired(t, c, "b", 1, 1)
	expectJudged(t, c, Window{1, 2}, Missed)
	expectSlowest(t, c, Window{1, 2}, 250*ms, Tally{"b", 100, 100, 100}, Tally{"a", 200, 0, 0})
	expectError(t, errorIn(c.Retire("b", 1)), ErrNotOnRoster)
	expectRetired(t, c, "a", 1, 0)
}

func TestARetirementIsSentAgainOnceItsPeriodIsForgotten(t *testing.T) {
	c, roster := must(NewCollector(1, 2)), []string{"a", "b"}
	defer c.Close()
	expectError(t, c.Open(1, roster), nil)
	expectError(t, c.Open(2, roster), nil)
	expectRetired(t, c, "b", 1, 2)
	expectError(t, c.Open(3, roster), nil)
	expectError(t, errorIn(c.Retire("b", 1)), ErrNotKept)
	expectError(t, errorIn(c.Retire("b", 2)), ErrNotOnRoster)
	expectMissing(t, c, Window{2, 3}, Owed{2, "a"}, Owed{3, "a"}, Owed{3, "b"})
}

func TestOnlyARetiredServerIsLeft(t *testing.T) {
	c := collectorOf(t, 1, "a", "b")
	expectAccepted(t, c, "b", 1, slowReport(t))
	expectRetired(t, c, "b", 1, 0)
	expectError(t, errorIn(c.Report("b", 1, fastReport(t))), ErrConflict)
	expectRetired(t, c, "a", 1, 1)
	expectCount(t, must(c.Heard(Window{1, 1})), 3)
	expectJudged(t, c, Window{1, 1}, Missed)
	expectError(t, errorIn(c.Retire("b", 1)), ErrNotOnRoster)
}
