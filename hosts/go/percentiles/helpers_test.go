// The values and builders that the tests share. Their shared checks are in expect_test.go.

package percentiles

import (
	"encoding/binary"
	"fmt"
	"hash/crc32"
	"math"
	"math/rand/v2"
	"slices"
	"sync"
	"sync/atomic"
	"testing"
	"time"
)

const ms = time.Millisecond

// A slow machine can't make correct code fail by this wait. It could only hide a fault.
const briefly = 50 * time.Millisecond

var usualTarget = Target{Percent: 99, Limit: 250 * ms}

// hour is the window that anHourOf opens.
var hour = Window{0, 59}

func must[T any](value T, err error) T {
	if err != nil {
		panic(err)
	}
	return value
}

func errorIn[T any](_ T, err error) error { return err }

// countOf returns how many responses a question heard, and closes its summary.
func countOf(heard *Summary, err error) (int64, error) {
	if err != nil {
		return 0, err
	}
	defer heard.Close()
	return heard.Count()
}

// traffic invents response times around 20 ms, with a long tail and some zeros.
func traffic(seed uint64, count int) []time.Duration {
	random := rand.New(rand.NewPCG(seed, 0))
	times := make([]time.Duration, count)
	for i := range times {
		if random.IntN(100) > 0 {
			times[i] = time.Duration(20e6 * math.Exp(1.5*random.NormFloat64()))
		}
	}
	return times
}

func summaryOf(t testing.TB, errorPercent float64, times ...time.Duration) *Summary {
	t.Helper()
	s := must(New(errorPercent))
	t.Cleanup(s.Close)
	if err := s.Record(times); err != nil {
		t.Fatal(err)
	}
	return s
}

// repeated returns a summary of count copies of one time. It builds that by doubling.
func repeated(t *testing.T, each time.Duration, count int64) *Summary {
	s := summaryOf(t, 1)
	for bit := 62; bit >= 0; bit-- {
		expectError(t, s.Merge(must(s.Bytes())), nil)
		if count>>bit&1 == 1 {
			expectError(t, s.Record([]time.Duration{each}), nil)
		}
	}
	return s
}

// sent returns a server's bytes, for count responses that each took the same time.
func sent(t testing.TB, count int, each time.Duration) []byte {
	return must(summaryOf(t, 1, slices.Repeat([]time.Duration{each}, count)...).Bytes())
}

func fastReport(t *testing.T) []byte { return sent(t, 100, 10*ms) }

func slowReport(t *testing.T) []byte { return sent(t, 3, 900*ms) }

// calmReport returns the bytes of 25,000 responses like those of fleetwatch's calm fleet.
func calmReport(t *testing.T) []byte {
	random := rand.New(rand.NewPCG(1, 2))
	times := make([]time.Duration, 25_000)
	for i := range times {
		times[i] = time.Duration(40e6 * math.Exp(0.6*random.NormFloat64()))
	}
	return must(summaryOf(t, 1, times...).Bytes())
}

func withChecksum(contents []byte) []byte {
	sum := crc32.Checksum(contents, crc32.MakeTable(crc32.Castagnoli))
	return binary.LittleEndian.AppendUint32(slices.Clone(contents), sum)
}

func rosterOf(servers int) []string {
	roster := make([]string, servers)
	for i := range roster {
		roster[i] = fmt.Sprint("web", i)
	}
	return roster
}

// collectorOf returns a collector at 1% that keeps five periods, and has opened one.
func collectorOf(t testing.TB, period int64, roster ...string) *Collector {
	t.Helper()
	c := must(NewCollector(1, 5))
	t.Cleanup(c.Close)
	if err := c.Open(period, roster); err != nil {
		t.Fatal(err)
	}
	return c
}

// anHourOf opens an hour's periods, and hands in a calm report for each name unless isOwed says not to.
func anHourOf(t *testing.T, keep int, roster []string, isOwed func(Owed) bool) *Collector {
	c, calm := must(NewCollector(1, keep)), calmReport(t)
	t.Cleanup(c.Close)
	for period := range hour.Last + 1 {
		expectError(t, c.Open(period, roster), nil)
		for _, name := range roster {
			if !isOwed(Owed{period, name}) {
				expectAccepted(t, c, name, period, calm)
			}
		}
	}
	return c
}

// keepCalling has some goroutines each make a call over and over, until the test ends.
func keepCalling(t *testing.T, callers int, call func()) {
	var isOver atomic.Bool
	var started, group sync.WaitGroup
	for range callers {
		started.Add(1)
		group.Add(1)
		go func() {
			defer group.Done()
			started.Done()
			for !isOver.Load() {
				call()
			}
		}()
	}
	t.Cleanup(func() { isOver.Store(true); group.Wait() })
	started.Wait()
}

// A query has the arguments for any question about a window. Each question takes those that it needs.
type query struct {
	window Window
	name   string
	limit  time.Duration
}

// questions has every question that a collector answers, for the tests that try them all.
var questions = map[string]func(*Collector, query) (answer any, err error){
	"Missing":   func(c *Collector, q query) (any, error) { return c.Missing(q.window) },
	"Heard":     func(c *Collector, q query) (any, error) { return countOf(c.Heard(q.window)) },
	"HeardFrom": func(c *Collector, q query) (any, error) { return countOf(c.HeardFrom(q.window, q.name)) },
	"Check":     func(c *Collector, q query) (any, error) { return c.Check(q.window, usualTarget) },
	"Slowest":   func(c *Collector, q query) (any, error) { return c.Slowest(q.window, q.limit) },
}
