// An answer has to be true of one moment, whatever changes while its question runs.

package percentiles

import (
	"errors"
	"fmt"
	"slices"
	"sync"
	"sync/atomic"
	"testing"
	"time"
)

func TestALaterReportIsNeverHeardWithoutAnEarlierOne(t *testing.T) {
	const atFirst = 59_950_000
	roster := append(rosterOf(39), "a")
	c := anHourOf(t, 60, roster, func(o Owed) bool { return o == Owed{0, "a"} || o == Owed{59, "a"} })

	var isEnding atomic.Bool
	var sawBoth, sawClosed sync.WaitGroup
	for range 4 {
		sawBoth.Add(1)
		sawClosed.Add(1)
		seeBoth, seeClosed := sync.OnceFunc(sawBoth.Done), sync.OnceFunc(sawClosed.Done)
		possible := []int64{atFirst, atFirst + 1, atFirst + 3}
		keepCalling(t, 1, func() {
			count, err := countOf(c.Heard(hour))
			if at := slices.Index(possible, count); at >= 0 {
				possible = possible[at:]
			} else if !isEnding.Load() || !(errors.Is(err, ErrNotKept) || errors.Is(err, ErrClosed)) {
				t.Errorf("got %d, %v, want one of %d", count, err, possible)
			}
			if count == atFirst+3 || t.Failed() {
				seeBoth()
			}
			if errors.Is(err, ErrClosed) {
				seeClosed()
			}
		})
	}

	time.Sleep(5 * ms) // By now, the callers are between the two periods.
	expectAccepted(t, c, "a", 0, sent(t, 1, ms))
	expectAccepted(t, c, "a", 59, sent(t, 2, ms))
	sawBoth.Wait()
	isEnding.Store(true)
	expectError(t, c.Open(60, roster), nil)
	c.Close()
	sawClosed.Wait()
}

// A quiet collector gives the answers after each change. A busy one has to give one of those that
// held during the call.
func TestEveryAnswerIsTrueAtOneMomentOfItsCall(t *testing.T) {
	roster, slow := append(rosterOf(40), "a", "b", "c"), must(repeated(t, 900*ms, 400_000).Bytes())
	isOwed := func(o Owed) bool { return o.Name == "b" || o.Name == "c" || o.Name == "a" && o.Period%29 == 0 }
	changes := []func(*Collector){
		func(c *Collector) { expectAccepted(t, c, "a", 0, slow) },
		func(c *Collector) { expectAccepted(t, c, "b", 59, slow) },
		func(c *Collector) { expectRetired(t, c, "c", 0, 60) },
		func(c *Collector) { expectAccepted(t, c, "a", 58, slow) },
		func(c *Collector) { expectRetired(t, c, "b", 0, 59) },
		func(c *Collector) { expectAccepted(t, c, "a", 29, slow) },
		func(c *Collector) { expectError(t, c.Open(60, roster), nil) },
		(*Collector).Close,
	}
	type asking struct{ question, name string }
	askings := []asking{{"HeardFrom", "c"}}
	for question := range questions {
		askings = append(askings, asking{question, "a"})
	}
	ask := func(c *Collector, asked asking) string {
		return fmt.Sprint(questions[asked.question](c, query{hour, asked.name, 250 * ms}))
	}

	quiet, busy := anHourOf(t, 60, roster, isOwed), anHourOf(t, 60, roster, isOwed)
	answers := map[asking][]string{}
	for made := range len(changes) + 1 {
		if made > 0 {
			changes[made-1](quiet)
		}
		for _, asked := range askings {
			answers[asked] = append(answers[asked], ask(quiet, asked))
		}
	}

	var begun, made atomic.Int64
	for _, asked := range askings {
		keepCalling(t, 1, func() {
			earliest := made.Load()
			got := ask(busy, asked)
			if latest := begun.Load(); !slices.Contains(answers[asked][earliest:latest+1], got) {
				t.Errorf("between changes %d and %d, %v gave %.200s", earliest, latest, asked, got)
			}
		})
	}
	// They come in pairs, since an answer that mixes two moments needs two changes to show it.
	for pair := range slices.Chunk(changes, 2) {
		time.Sleep(briefly)
		for _, change := range pair {
			begun.Add(1)
			change(busy)
			made.Add(1)
		}
	}
}
