// A summary or collector keeps its memory while any copy of it can be used, and no longer.

package memorytest

import (
	"math/rand/v2"
	"runtime"
	"slices"
	"testing"
	"time"

	"fleetwide/percentiles"
)

func TestACopyOfAClosedSummaryDoesNotJudgeAnotherOnesTimes(t *testing.T) {
	original := summaryOf(t, 1, []time.Duration{time.Minute})
	copied := copyOf(original)
	original.Close()
	summaryOf(t, 1, []time.Duration{time.Millisecond}) // This may get the memory that was freed.

	verdict, err := copied.Check(percentiles.Target{Percent: 99, Limit: time.Second})
	if verdict == percentiles.Met {
		t.Error("a response that took a minute met a target of a second")
	}
	expectError(t, err, percentiles.ErrClosed)
}

// A model is what a summary should hold. Its times are short enough to come back exactly.
type model struct {
	times    []time.Duration
	isClosed bool
}

// A name is one way to reach a summary. Copies have the same model.
type name struct {
	summary *percentiles.Summary
	model   *model
}

func (n name) expectedError() error {
	if n.model.isClosed {
		return percentiles.ErrClosed
	}
	return nil
}

func (n name) expectItsModel(t *testing.T) {
	t.Helper()
	count, err := n.summary.Count()
	expectError(t, err, n.expectedError())
	if count != int64(len(n.model.times)) {
		t.Fatalf("the count is %d, but the times are %d", count, n.model.times)
	}
	if count > 0 {
		median := slices.Sorted(slices.Values(n.model.times))[(count-1)/2]
		if got := must(n.summary.Percentile(50)).Time; got != median {
			t.Fatalf("the median is %d, but the times are %d", got, n.model.times)
		}
	}
}

// takeStep does something to one of the names, and returns those that there are afterward.
func takeStep(t *testing.T, random *rand.Rand, names []name) []name {
	if len(names) == 0 || random.IntN(8) == 0 {
		return append(names, name{must(percentiles.New(1)), &model{}})
	}
	at := random.IntN(len(names))
	n := names[at]
	switch random.IntN(8) {
	case 0:
		return append(names, name{copyOf(n.summary), n.model})
	case 1:
		return slices.Delete(names, at, at+1)
	case 2:
		n.summary.Close()
		*n.model = model{isClosed: true}
	case 3:
		data, err := n.summary.Drain()
		expectError(t, err, n.expectedError())
		times := n.model.times
		n.model.times = nil
		if to := names[random.IntN(len(names))]; err == nil {
			expectError(t, to.summary.Merge(data), to.expectedError())
			to.model.add(times...)
		}
	default:
		each := time.Duration(random.IntN(128))
		expectError(t, n.summary.Record([]time.Duration{each}), n.expectedError())
		n.model.add(each)
	}
	return names
}

func (m *model) add(times ...time.Duration) {
	if !m.isClosed {
		m.times = append(m.times, times...)
	}
}

// However summaries are copied, closed and forgotten, each has its own times, and has its memory for
// exactly as long as it's open and can be reached.
func TestASummaryLastsWhileAnyCopyCanUseIt(t *testing.T) {
	const summarySize = 29_696
	before := held()
	for seed := range uint64(20) {
		random := rand.New(rand.NewPCG(seed, 0))
		var names []name
		for range 60 {
			names = takeStep(t, random, names)
			open := map[*model]bool{}
			for _, n := range names {
				n.expectItsModel(t)
				if !n.model.isClosed {
					open[n.model] = true
				}
			}
			want := before + int64(len(open))*summarySize
			runtime.GC()
			collectDownTo(want)
			if got := held(); got != want {
				t.Fatalf("with seed %d, %d open summaries held %d bytes", seed, len(open), got-before)
			}
			runtime.KeepAlive(names)
		}
	}
	collectDownTo(before)
	expectHeld(t, "after forgetting them all", before)
}

func TestACollectorLastsWhileAnyCopyCanUseIt(t *testing.T) {
	before := held()
	copied := func() *percentiles.Collector {
		c := must(percentiles.NewCollector(1, 5))
		expectError(t, c.Open(1, []string{"a"}), nil)
		return copyOf(c)
	}()
	whileOpen := held()
	runtime.GC()
	time.Sleep(50 * time.Millisecond) // This gives any cleanup that shouldn't run a chance to.
	expectHeld(t, "with only a copy left", whileOpen)
	must(copied.Missing(percentiles.Window{First: 1, Last: 1}))

	collectDownTo(before)
	expectHeld(t, "after forgetting the copy", before)
}

func TestGarbageCollectionOnlyFreesSummariesThatWereDroppedUnclosed(t *testing.T) {
	kept := summaryOf(t, 1, []time.Duration{5})
	before := held()
	for range 50 {
		must(percentiles.New(1)).Close()
		must(percentiles.New(1))
	}

	collectDownTo(before)
	// This gives any cleanup that shouldn't run a chance to.
	runtime.GC()
	time.Sleep(50 * time.Millisecond)

	expectHeld(t, "after a garbage collection", before)
	if got := must(kept.Percentile(50)).Time; got != 5 {
		t.Errorf("a summary that's still in use gave %v", got)
	}
}
