package percentiles

// #include "lib/percentiles.h"
import "C"

import (
	"errors"
	"time"
	"unsafe"
)

// A Window is the periods from First to Last, inclusive. A question about one is refused if it runs
// backwards (ErrBackwardWindow), or if any number in it isn't kept (ErrNotKept).
type Window struct {
	First, Last int64
}

func (w Window) toC() *C.percentiles_Window {
	return &C.percentiles_Window{first: C.int64_t(w.First), last: C.int64_t(w.Last)}
}

// An Owed is a report that hasn't come.
type Owed struct {
	Period int64
	Name   string
}

// Missing returns each report that a window is still owed, by period and then name.
func (c *Collector) Missing(window Window) ([]Owed, error) {
	scratch, err := newScratch()
	if err != nil {
		return nil, err
	}
	defer scratch.free()

	var result C.percentiles_OwedListOrProblem
	err = c.takeTurn(func(h *collectorHandle) error {
		return attempt(func() status { return C.percentiles_try_Collector_missing(scratch.heap, h, window.toC(), &result) })
	})
	if err != nil {
		return nil, err
	}
	if result.kind != C.percentiles_OwedListOrProblem_ok {
		return nil, errorOf(C.percentiles_Problem(result.anon0[0]))
	}
	list := (*C.percentiles_OwedList)(unsafe.Pointer(&result.anon0))
	var missing []Owed
	for _, owed := range unsafe.Slice(list.data, list.size) {
		missing = append(missing, Owed{Period: int64(owed.period), Name: string(copyOf(owed.name))})
	}
	return missing, nil
}

// Heard returns a new summary of the responses that everyone reported in a window, even if some
// reports are missing. It's independent of the collector, and has to be closed.
func (c *Collector) Heard(window Window) (*Summary, error) {
	return c.askForSummary(func(scratch *heap, h *collectorHandle, result *C.percentiles_SumOrProblem) status {
		return C.percentiles_try_begin_heard(scratch, h, window.toC(), result)
	})
}

// HeardFrom is like Heard, for one name on any of the window's rosters. Other names give
// ErrNotOnRoster.
func (c *Collector) HeardFrom(window Window, name string) (*Summary, error) {
	return c.askForSummary(func(scratch *heap, h *collectorHandle, result *C.percentiles_SumOrProblem) status {
		return C.percentiles_try_begin_heard_from(scratch, h, window.toC(), nameOf(name), result)
	})
}

func (c *Collector) askForSummary(begin func(*heap, *collectorHandle, *C.percentiles_SumOrProblem) status) (*Summary, error) {
	scratch, err := newScratch()
	if err != nil {
		return nil, err
	}
	defer scratch.free()

	var begun C.percentiles_SumOrProblem
	sum := (*C.percentiles_Sum)(unsafe.Pointer(&begun.anon0))
	err = c.askInTurns(func(h *collectorHandle) error {
		err := attempt(func() status { return begin(scratch.heap, h, &begun) })
		if err == nil && begun.kind != C.percentiles_SumOrProblem_ok {
			return errorOf(C.percentiles_Problem(begun.anon0[0]))
		}
		return err
	}, func(h *collectorHandle, result *stepResult) status {
		return C.percentiles_try_Sum_step(scratch.heap, sum, h, result)
	})
	if err != nil {
		return nil, err
	}
	var made handle
	if err := attempt(func() status { return C.percentiles_try_Sum_heard(nil, sum, &made) }); err != nil {
		return nil, err
	}
	return own(made), nil
}

// errIncomplete stops Check before it reads any reports.
var errIncomplete = errors.New("incomplete")

// Check says Incomplete if any report that the window is owed is missing. Otherwise it says what
// the summary from Heard would. It says TooClose with any error, such as a bad target.
func (c *Collector) Check(window Window, target Target) (Verdict, error) {
	share, ok := decimalOf(target.Percent)
	if !ok {
		return TooClose, ErrBadPercent
	}
	scratch, err := newScratch()
	if err != nil {
		return TooClose, err
	}
	defer scratch.free()

	limit := C.int64_t(target.Limit)
	var begun C.percentiles_SumOrNoneOrProblem
	sum := (*C.percentiles_SumOrNone)(unsafe.Pointer(&begun.anon0))
	err = c.askInTurns(func(h *collectorHandle) error {
		err := attempt(func() status {
			return C.percentiles_try_begin_check(scratch.heap, h, window.toC(), share, limit, &begun)
		})
		if err != nil {
			return err
		}
		if begun.kind != C.percentiles_SumOrNoneOrProblem_ok {
			return errorOf(C.percentiles_Problem(begun.anon0[0]))
		}
		if !sum.is_some {
			return errIncomplete
		}
		return nil
	}, func(h *collectorHandle, result *stepResult) status {
		return C.percentiles_try_Sum_step(scratch.heap, &sum.value, h, result)
	})
	if err == errIncomplete {
		return Incomplete, nil
	}
	if err != nil {
		return TooClose, err
	}
	var result C.percentiles_VerdictOrProblem
	err = attempt(func() status { return C.percentiles_try_Sum_check(nil, &sum.value, share, limit, &result) })
	if err != nil {
		return TooClose, err
	}
	if result.kind != C.percentiles_VerdictOrProblem_ok {
		return TooClose, errorOf(C.percentiles_Problem(result.anon0[0]))
	}
	return Verdict(result.anon0[0]), nil
}

// A Tally counts the responses that were heard from one server. The number that were really over
// the limit is certain to be from SurelyOver to PossiblyOver.
type Tally struct {
	Name                            string
	Heard, SurelyOver, PossiblyOver int64
}

// Slowest returns a Tally for each name on any of the window's rosters, heard or not. They're sorted
// by SurelyOver and then PossiblyOver, both highest first, and then by name.
func (c *Collector) Slowest(window Window, limit time.Duration) ([]Tally, error) {
	scratch, err := newScratch()
	if err != nil {
		return nil, err
	}
	defer scratch.free()

	var begun C.percentiles_RankingOrProblem
	ranking := (*C.percentiles_Ranking)(unsafe.Pointer(&begun.anon0))
	err = c.askInTurns(func(h *collectorHandle) error {
		err := attempt(func() status {
			return C.percentiles_try_begin_slowest(scratch.heap, h, window.toC(), C.int64_t(limit), &begun)
		})
		if err == nil && begun.kind != C.percentiles_RankingOrProblem_ok {
			return errorOf(C.percentiles_Problem(begun.anon0[0]))
		}
		return err
	}, func(h *collectorHandle, result *stepResult) status {
		return C.percentiles_try_Ranking_step(scratch.heap, ranking, h, result)
	})
	if err != nil {
		return nil, err
	}
	var list C.percentiles_TallyList
	if err := attempt(func() status { return C.percentiles_try_Ranking_slowest(scratch.heap, ranking, &list) }); err != nil {
		return nil, err
	}
	var tallies []Tally
	for _, tally := range unsafe.Slice(list.data, list.size) {
		tallies = append(tallies, Tally{
			Name:         string(copyOf(tally.name)),
			Heard:        int64(tally.heard),
			SurelyOver:   int64(tally.surely_over),
			PossiblyOver: int64(tally.possibly_over),
		})
	}
	return tallies, nil
}
