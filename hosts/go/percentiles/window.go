package percentiles

// #include "lib/percentiles.h"
import "C"

import (
	"time"
	"unsafe"
)

// A Window is the periods from First to Last, inclusive. A question about one is refused if it runs
// backwards (ErrBackwardWindow), or if any number in it isn't kept (ErrNotKept).
type Window struct {
	First, Last int64
}

func (w Window) toC() *C.percentiles_Window {
	return &C.percentiles_Window{first: C.int64_t(w.First), last: C.int64_t(w.Last)}
}

// An Owed is a report that hasn't come.
type Owed struct {
	Period int64
	Name   string
}

// Missing returns each report that a window is still owed, by period and then name.
func (c *Collector) Missing(window Window) ([]Owed, error) {
	scratch, err := newScratch()
	if err != nil {
		return nil, err
	}
	defer scratch.free()

	var list *C.percentiles_OwedList
	err = c.read(func(h *collectorHandle) (err error) {
		list, err = request[C.percentiles_OwedList](func(result *C.percentiles_OwedListOrProblem) status {
			return C.percentiles_try_Collector_missing(scratch.heap, h, window.toC(), result)
		})
		return err
	})
	if err != nil {
		return nil, err
	}
	var missing []Owed
	for _, owed := range unsafe.Slice(list.data, list.size) {
		missing = append(missing, Owed{Period: int64(owed.period), Name: string(copyOf(owed.name))})
	}
	return missing, nil
}

// Heard returns a new summary of the responses that everyone reported in a window, even if some
// reports are missing. It's independent of the collector, and has to be closed.
func (c *Collector) Heard(window Window) (*Summary, error) {
	begin := func(scratch *heap, h *collectorHandle) (*sum, error) {
		return request[sum](func(result *C.percentiles_SumOrProblem) status {
			return C.percentiles_try_begin_heard(scratch, h, window.toC(), result)
		})
	}
	return askInTurns(c, longQuestion[sum, *Summary]{begin, stepSum, summaryOfSum})
}

// HeardFrom is like Heard, for one name on any of the window's rosters. Other names give
// ErrNotOnRoster.
func (c *Collector) HeardFrom(window Window, name string) (*Summary, error) {
	begin := func(scratch *heap, h *collectorHandle) (*sum, error) {
		return request[sum](func(result *C.percentiles_SumOrProblem) status {
			return C.percentiles_try_begin_heard_from(scratch, h, window.toC(), nameOf(name), result)
		})
	}
	return askInTurns(c, longQuestion[sum, *Summary]{begin, stepSum, summaryOfSum})
}

// Check says Incomplete if any report that the window is owed is missing. Otherwise it says what
// the summary from Heard would. It says TooClose with any error, such as a bad target.
func (c *Collector) Check(window Window, target Target) (Verdict, error) {
	share, ok := decimalOf(target.Percent)
	if !ok {
		return TooClose, ErrBadPercent
	}
	limit := C.int64_t(target.Limit)
	begin := func(scratch *heap, h *collectorHandle) (*sum, error) {
		begun, err := request[C.percentiles_SumOrNone](func(result *C.percentiles_SumOrNoneOrProblem) status {
			return C.percentiles_try_begin_check(scratch, h, window.toC(), share, limit, result)
		})
		if err != nil || !begun.is_some {
			return nil, err
		}
		return &begun.value, nil
	}
	finish := func(_ *heap, state *sum) (Verdict, error) {
		if state == nil { // The library begins no sum while a report is missing.
			return Incomplete, nil
		}
		return requestVerdict(func(result *C.percentiles_VerdictOrProblem) status {
			return C.percentiles_try_Sum_check(nil, state, share, limit, result)
		})
	}
	return askInTurns(c, longQuestion[sum, Verdict]{begin, stepSum, finish})
}

// A sum is the state of a question that merges reports.
type sum = C.percentiles_Sum

func stepSum(scratch *heap, state *sum, h *collectorHandle, result *stepResult) status {
	return C.percentiles_try_Sum_step(scratch, state, h, result)
}

// summaryOfSum copies the merged reports out of the scratch heap.
func summaryOfSum(_ *heap, state *sum) (*Summary, error) {
	var made summaryHandle
	if err := attempt(func() status { return C.percentiles_try_Sum_heard(nil, state, &made) }); err != nil {
		return nil, err
	}
	return newSummary(made), nil
}

// A Tally counts the responses that were heard from one server. The number that were really over
// the limit is certain to be from SurelyOver to PossiblyOver.
type Tally struct {
	Name                            string
	Heard, SurelyOver, PossiblyOver int64
}

// Slowest returns a Tally for each name on any of the window's rosters, heard or not. They're sorted
// by SurelyOver and then PossiblyOver, both highest first, and then by name.
func (c *Collector) Slowest(window Window, limit time.Duration) ([]Tally, error) {
	begin := func(scratch *heap, h *collectorHandle) (*ranking, error) {
		return request[ranking](func(result *C.percentiles_RankingOrProblem) status {
			return C.percentiles_try_begin_slowest(scratch, h, window.toC(), C.int64_t(limit), result)
		})
	}
	return askInTurns(c, longQuestion[ranking, []Tally]{begin, stepRanking, talliesOfRanking})
}

// A ranking is the state of a question that counts each server's slow responses.
type ranking = C.percentiles_Ranking

func stepRanking(scratch *heap, state *ranking, h *collectorHandle, result *stepResult) status {
	return C.percentiles_try_Ranking_step(scratch, state, h, result)
}

func talliesOfRanking(scratch *heap, state *ranking) ([]Tally, error) {
	var list C.percentiles_TallyList
	if err := attempt(func() status { return C.percentiles_try_Ranking_slowest(scratch, state, &list) }); err != nil {
		return nil, err
	}
	var tallies []Tally
	for _, tally := range unsafe.Slice(list.data, list.size) {
		tallies = append(tallies, Tally{
			Name:         string(copyOf(tally.name)),
			Heard:        int64(tally.heard),
			SurelyOver:   int64(tally.surely_over),
			PossiblyOver: int64(tally.possibly_over),
		})
	}
	return tallies, nil
}
