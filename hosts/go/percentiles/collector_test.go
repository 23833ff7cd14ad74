package percentiles

import (
	"math"
	"testing"
)

func TestACollectorNeedsAValidErrorAndAPeriodToKeep(t *testing.T) {
	for _, bad := range []float64{0, 100.000001, math.NaN()} {
		expectError(t, errorIn(NewCollector(bad, 5)), ErrBadError)
	}
	expectError(t, errorIn(NewCollector(1, 0)), ErrBadKeep)
	expectError(t, errorIn(NewCollector(1, -1)), ErrBadKeep)
}

func TestPeriodNumbersArePassedOnExactly(t *testing.T) {
	c := must(NewCollector(1, math.MaxInt))
	defer c.Close()
	expectError(t, c.Open(-1, []string{"a"}), ErrBadPeriod)
	for _, period := range []int64{0, math.MaxInt64 - 1, math.MaxInt64} {
		expectError(t, c.Open(period, []string{"a"}), nil)
	}
	expectAccepted(t, c, "a", math.MaxInt64-1, sent(t, 0, 0))
	expectMissing(t, c, Window{0, 0}, Owed{0, "a"})
	expectMissing(t, c, Window{math.MaxInt64 - 1, math.MaxInt64}, Owed{math.MaxInt64, "a"})
	expectError(t, errorIn(c.Missing(Window{0, math.MaxInt64})), ErrNotKept)
	expectError(t, errorIn(c.Missing(Window{math.MinInt64, 0})), ErrNotKept)
}

func TestNamesAreComparedByTheirBytes(t *testing.T) {
	c := collectorOf(t, 1, "\xff", "a\x00b", "\xfe", "a", "A", "a\x00", "\u00e9", "e\u0301")
	expectAccepted(t, c, "a\x00", 1, sent(t, 0, 0))
	expectAccepted(t, c, "\u00e9", 1, sent(t, 0, 0))
	expectError(t, errorIn(c.Report("", 1, sent(t, 0, 0))), ErrNotOnRoster)
	expectMissing(t, c, Window{1, 1},
		Owed{1, "A"}, Owed{1, "a"}, Owed{1, "a\x00b"}, Owed{1, "e\u0301"}, Owed{1, "\xfe"}, Owed{1, "\xff"})
}

func TestAReportsFaultsAreCheckedInOrder(t *testing.T) {
	c, first := collectorOf(t, 1, "a"), sent(t, 1, ms)
	expectAccepted(t, c, "a", 1, first)
	expectError(t, errorIn(c.Report("b", 2, nil)), ErrNotOpenYet)
	expectError(t, errorIn(c.Report("b", 0, nil)), ErrNotKept)
	expectError(t, errorIn(c.Report("b", 1, nil)), ErrNotOnRoster)
	expectError(t, errorIn(c.Report("a", 1, nil)), ErrDamaged)
	expectError(t, errorIn(c.Report("a", 1, withChecksum([]byte("RTP2")))), ErrUnknownFormat)
	expectError(t, errorIn(c.Report("a", 1, must(summaryOf(t, 5).Bytes()))), ErrDifferentAccuracy)
	expectError(t, errorIn(c.Report("a", 1, sent(t, 2, ms))), ErrConflict)
	if isRepeat, err := c.Report("a", 1, first); !isRepeat || err != nil {
		t.Errorf("the first report's bytes gave %v, %v", isRepeat, err)
	}
}

func TestTheDaemonMayReuseAReportsBuffer(t *testing.T) {
	c, buffer := collectorOf(t, 1, "a"), sent(t, 1, ms)
	expectAccepted(t, c, "a", 1, buffer)
	copy(buffer, sent(t, 2, ms))
	expectError(t, errorIn(c.Report("a", 1, buffer)), ErrConflict)
}
