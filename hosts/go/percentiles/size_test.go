// The largest summaries and collectors.

package percentiles

import (
	"fmt"
	"math"
	"testing"
	"time"
)

func TestTenMillionTimesMakeASmallSummary(t *testing.T) {
	s := summaryOf(t, 1, traffic(7, 10_000_000)...)
	if size := len(must(s.Bytes())); size > 8000 {
		t.Errorf("it took %d bytes", size)
	}
}

func TestTheLargestSummaryTravels(t *testing.T) {
	// Steps of a 20,000th are narrower than any bucket, so this fills them all. It ends by overflowing.
	var times []time.Duration
	for next := time.Duration(0); next >= 0; next += next/20_000 + 1 {
		times = append(times, next)
	}
	server, fleet := summaryOf(t, 0.01, times...), summaryOf(t, 0.01)
	data := must(server.Bytes())
	t.Logf("%d bytes", len(data))
	expectError(t, fleet.Merge(data), nil)
	expectSame(t, fleet, server)

	c := must(NewCollector(0.01, 1))
	defer c.Close()
	expectError(t, c.Open(1, []string{"a"}), nil)
	expectAccepted(t, c, "a", 1, data)
	expectSame(t, must(c.Heard(Window{1, 1})), server)
	expectSlowest(t, c, Window{1, 1}, 0, Tally{"a", int64(len(times)), int64(len(times) - 1), int64(len(times) - 1)})
}

// No call's time may grow with the square of the periods or the names, or this would take minutes.
func TestALargeCollector(t *testing.T) {
	message := sent(t, 1, time.Second)
	for periods, servers := range map[int64]int{1: 200_000, 200_000: 1} {
		c := must(NewCollector(1, math.MaxInt))
		for period := range periods {
			roster := make([]string, servers)
			for i := range roster {
				roster[i] = fmt.Sprint(period, "-", servers-i)
			}
			expectError(t, c.Open(period, roster), nil)
			for _, name := range roster {
				expectAccepted(t, c, name, period, message)
			}
		}
		window := Window{0, periods - 1}
		expectMissing(t, c, window)
		expectJudged(t, c, window, Missed)
		expectCount(t, must(c.HeardFrom(window, "0-1")), 1)
		if tallies := must(c.Slowest(window, ms)); len(tallies) != 200_000 || tallies[0] != (Tally{"0-1", 1, 1, 1}) {
			t.Errorf("%d servers were listed, starting with %v", len(tallies), tallies[0])
		}
		c.Close()
	}
}

func TestRetiringFromALargeCollector(t *testing.T) {
	for periods, servers := range map[int]int{1: 200_000, 200_000: 2} {
		c, roster := must(NewCollector(1, periods)), make([]string, servers)
		for i := range roster {
			roster[i] = fmt.Sprint(i)
		}
		for period := range int64(periods) {
			expectError(t, c.Open(period, roster), nil)
		}
		start := time.Now()
		expectRetired(t, c, "0", 0, periods)
		t.Logf("%d periods of %d servers took %v", periods, servers, time.Since(start))
		if missing := must(c.Missing(Window{0, int64(periods - 1)})); len(missing) != periods*(servers-1) {
			t.Errorf("%d reports were missing", len(missing))
		}
		c.Close()
	}
}
