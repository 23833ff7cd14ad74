// Making a collector, opening its periods and handing in their reports.

package percentiles

import (
	"math"
	"testing"
)

func TestACollectorNeedsAValidErrorAndAPeriodToKeep(t *testing.T) {
	for _, bad := range []float64{0, 100.000001, math.NaN()} {
		expectError(t, errorIn(NewCollector(bad, 5)), ErrBadError)
	}
	expectError(t, errorIn(NewCollector(1, 0)), ErrBadKeep)
	expectError(t, errorIn(NewCollector(1, -1)), ErrBadKeep)
}

func TestOnlyTheNewestPeriodsAreKept(t *testing.T) {
	c, one := must(NewCollector(1, 3)), sent(t, 1, 10*ms)
	defer c.Close()
	for _, period := range []int64{1, 2, 4, 5} {
		expectError(t, c.Open(period, []string{"a"}), nil)
		expectAccepted(t, c, "a", period, one)
	}
	expectCount(t, must(c.Heard(Window{4, 5})), 2)
	expectJudged(t, c, Window{4, 5}, Met)
	expectCount(t, must(c.Heard(Window{2, 2})), 1)

	for window, want := range map[Window]error{
		{1, 2}: ErrNotKept, {2, 4}: ErrNotKept, {5, 6}: ErrNotKept, {0, math.MaxInt64}: ErrNotKept,
		{5, 4}: ErrBackwardWindow,
	} {
		expectEveryQuestionRefused(t, c, window, want)
	}
	for period, want := range map[int64]error{
		-1: ErrNotKept, 1: ErrNotKept, 3: ErrNotKept, 6: ErrNotOpenYet, math.MaxInt64: ErrNotOpenYet,
	} {
		expectError(t, errorIn(c.Report("a", period, one)), want)
	}
	expectError(t, c.Open(5, []string{"a"}), ErrBadPeriod)
	expectError(t, c.Open(3, []string{"a"}), ErrBadPeriod)
	for _, roster := range [][]string{nil, {""}, {"a", ""}, {"a", "a"}} {
		expectError(t, c.Open(6, roster), ErrBadRoster)
	}
	expectCount(t, must(c.Heard(Window{2, 2})), 1)
}

func TestAPeriodsNumberIsCheckedBeforeItsRoster(t *testing.T) {
	expectError(t, collectorOf(t, 1, "a").Open(1, nil), ErrBadPeriod)
}

func TestNamesAreComparedByTheirBytes(t *testing.T) {
	c := collectorOf(t, 1, "\xff", "a\x00b", "\xfe", "a", "A", "a\x00", "\u00e9", "e\u0301")
	expectAccepted(t, c, "a\x00", 1, sent(t, 0, 0))
	expectAccepted(t, c, "\u00e9", 1, sent(t, 0, 0))
	expectError(t, errorIn(c.Report("", 1, sent(t, 0, 0))), ErrNotOnRoster)
	expectMissing(t, c, Window{1, 1},
		Owed{1, "A"}, Owed{1, "a"}, Owed{1, "a\x00b"}, Owed{1, "e\u0301"}, Owed{1, "\xfe"}, Owed{1, "\xff"})
}

func TestAReportsFaultsAreCheckedInOrder(t *testing.T) {
	c, first := collectorOf(t, 1, "a"), sent(t, 1, ms)
	expectAccepted(t, c, "a", 1, first)
	expectError(t, errorIn(c.Report("b", 2, nil)), ErrNotOpenYet)
	expectError(t, errorIn(c.Report("b", 0, nil)), ErrNotKept)
	expectError(t, errorIn(c.Report("b", 1, nil)), ErrNotOnRoster)
	expectError(t, errorIn(c.Report("a", 1, nil)), ErrDamaged)
	expectError(t, errorIn(c.Report("a", 1, withChecksum([]byte("RTP2")))), ErrUnknownFormat)
	expectError(t, errorIn(c.Report("a", 1, must(summaryOf(t, 5).Bytes()))), ErrDifferentAccuracy)
	expectError(t, errorIn(c.Report("a", 1, sent(t, 2, ms))), ErrConflict)
	expectRepeat(t, c, "a", 1, first)
}

func TestARetriedReportCountsOnce(t *testing.T) {
	c := collectorOf(t, 1, "a", "b")
	expectAccepted(t, c, "a", 1, sent(t, 99, 10*ms))
	expectAccepted(t, c, "b", 1, sent(t, 2, 900*ms))
	expectRepeat(t, c, "a", 1, sent(t, 99, 10*ms))
	expectCount(t, must(c.Heard(Window{1, 1})), 101)
	expectJudged(t, c, Window{1, 1}, Missed)
	expectError(t, errorIn(c.Report("a", 1, sent(t, 1, 10*ms))), ErrConflict)
	expectCount(t, must(c.Heard(Window{1, 1})), 101)
}

func TestTheDaemonMayReuseAReportsBuffer(t *testing.T) {
	c, buffer := collectorOf(t, 1, "a"), sent(t, 1, ms)
	expectAccepted(t, c, "a", 1, buffer)
	copy(buffer, sent(t, 2, ms))
	expectError(t, errorIn(c.Report("a", 1, buffer)), ErrConflict)
}

func TestACopyIsTheSameCollector(t *testing.T) {
	original := must(NewCollector(1, 5))
	copied := *original
	expectError(t, original.Open(1, []string{"a", "b"}), nil)
	expectAccepted(t, &copied, "a", 1, fastReport(t))
	expectRepeat(t, original, "a", 1, fastReport(t))
	expectRetired(t, &copied, "b", 1, 1)
	expectError(t, errorIn(original.Retire("b", 1)), ErrNotOnRoster)
	expectJudged(t, original, Window{1, 1}, Met)
	expectJudged(t, &copied, Window{1, 1}, Met)
	copied.Close()
	expectEveryQuestionRefused(t, original, Window{1, 1}, ErrClosed)
}

func TestAClosedCollectorRefusesCalls(t *testing.T) {
	original := collectorOf(t, 1, "a")
	copied := *original
	original.Close()
	for _, c := range []*Collector{original, &copied, {}} {
		expectError(t, c.Open(2, []string{"a"}), ErrClosed)
		expectError(t, errorIn(c.Report("a", 1, sent(t, 1, ms))), ErrClosed)
		expectError(t, errorIn(c.Retire("a", 1)), ErrClosed)
		expectEveryQuestionRefused(t, c, Window{1, 1}, ErrClosed)
		c.Close()
	}
}
