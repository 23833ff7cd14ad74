package percentiles

// #include "lib/percentiles.h"
import "C"

import (
	"time"
	"unsafe"
)

// A Window is the periods from First to Last, inclusive. A question about one is refused if it runs
// backwards (ErrBackwardWindow), or if any number in it isn't kept (ErrNotKept).
type Window struct {
	First, Last int64
}

func (w Window) toC() *C.percentiles_Window {
	return &C.percentiles_Window{first: C.int64_t(w.First), last: C.int64_t(w.Last)}
}

// An Owed is a report that hasn't come.
type Owed struct {
	Period int64
	Name   string
}

// Missing returns each report that a window is still owed, by period and then name.
func (c *Collector) Missing(window Window) ([]Owed, error) {
	var result C.percentiles_OwedListOrProblem
	scratch, err := c.ask(func(scratch *heap, h *collectorHandle) status {
		return C.percentiles_try_Collector_missing(scratch, h, window.toC(), &result)
	})
	if err != nil {
		return nil, err
	}
	defer scratch.free()
	if result.kind != C.percentiles_OwedListOrProblem_ok {
		return nil, errorOf(C.percentiles_Problem(result.anon0[0]))
	}
	list := (*C.percentiles_OwedList)(unsafe.Pointer(&result.anon0))
	var missing []Owed
	for _, owed := range unsafe.Slice(list.data, list.size) {
		missing = append(missing, Owed{Period: int64(owed.period), Name: string(copyOf(owed.name))})
	}
	return missing, nil
}

// Heard returns a new summary of the responses that everyone reported in a window, even if some
// reports are missing. It's independent of the collector, and has to be closed.
func (c *Collector) Heard(window Window) (*Summary, error) {
	return c.askForSummary(func(scratch *heap, h *collectorHandle, result *C.percentiles_SummaryOrProblem) status {
		return C.percentiles_try_Collector_heard(scratch, h, window.toC(), result)
	})
}

// HeardFrom is like Heard, for one name on any of the window's rosters. Other names give
// ErrNotOnRoster.
func (c *Collector) HeardFrom(window Window, name string) (*Summary, error) {
	return c.askForSummary(func(scratch *heap, h *collectorHandle, result *C.percentiles_SummaryOrProblem) status {
		return C.percentiles_try_Collector_heard_from(scratch, h, window.toC(), nameOf(name), result)
	})
}

func (c *Collector) askForSummary(call func(*heap, *collectorHandle, *C.percentiles_SummaryOrProblem) status) (*Summary, error) {
	var result C.percentiles_SummaryOrProblem
	scratch, err := c.ask(func(scratch *heap, h *collectorHandle) status { return call(scratch, h, &result) })
	if err != nil {
		return nil, err
	}
	defer scratch.free()
	if result.kind != C.percentiles_SummaryOrProblem_ok {
		return nil, errorOf(C.percentiles_Problem(result.anon0[0]))
	}
	var made handle
	err = attempt(func() status {
		return C.percentiles_try_Summary_duplicate(nil, (*handle)(unsafe.Pointer(&result.anon0)), &made)
	})
	if err != nil {
		return nil, err
	}
	return own(made), nil
}

// Check says Incomplete if any report that the window is owed is missing. Otherwise it says what
// the summary from Heard would. It says TooClose with any error, such as a bad target.
func (c *Collector) Check(window Window, target Target) (Verdict, error) {
	share, ok := decimalOf(target.Percent)
	if !ok {
		return TooClose, ErrBadPercent
	}
	var result C.percentiles_VerdictOrProblem
	scratch, err := c.ask(func(scratch *heap, h *collectorHandle) status {
		return C.percentiles_try_Collector_check(scratch, h, window.toC(), share, C.int64_t(target.Limit), &result)
	})
	if err != nil {
		return TooClose, err
	}
	defer scratch.free()
	if result.kind != C.percentiles_VerdictOrProblem_ok {
		return TooClose, errorOf(C.percentiles_Problem(result.anon0[0]))
	}
	return Verdict(result.anon0[0]), nil
}

// A Tally counts the responses that were heard from one server. The number that were really over
// the limit is certain to be from SurelyOver to PossiblyOver.
type Tally struct {
	Name                            string
	Heard, SurelyOver, PossiblyOver int64
}

// Slowest returns a Tally for each name on any of the window's rosters, heard or not. They're sorted
// by SurelyOver and then PossiblyOver, both highest first, and then by name.
func (c *Collector) Slowest(window Window, limit time.Duration) ([]Tally, error) {
	var result C.percentiles_TallyListOrProblem
	scratch, err := c.ask(func(scratch *heap, h *collectorHandle) status {
		return C.percentiles_try_Collector_slowest(scratch, h, window.toC(), C.int64_t(limit), &result)
	})
	if err != nil {
		return nil, err
	}
	defer scratch.free()
	if result.kind != C.percentiles_TallyListOrProblem_ok {
		return nil, errorOf(C.percentiles_Problem(result.anon0[0]))
	}
	list := (*C.percentiles_TallyList)(unsafe.Pointer(&result.anon0))
	var tallies []Tally
	for _, tally := range unsafe.Slice(list.data, list.size) {
		tallies = append(tallies, Tally{
			Name:         string(copyOf(tally.name)),
			Heard:        int64(tally.heard),
			SurelyOver:   int64(tally.surely_over),
			PossiblyOver: int64(tally.possibly_over),
		})
	}
	return tallies, nil
}

// ask makes a call that reads the collector, and puts its answer in a scratch heap. The caller frees
// that heap, unless there's an error.
func (c *Collector) ask(call func(*heap, *collectorHandle) status) (*scratchHeap, error) {
	scratch, err := newScratch()
	if err != nil {
		return nil, err
	}
	if err := c.read(func(h *collectorHandle) status { return call(scratch.heap, h) }); err != nil {
		scratch.free()
		return nil, err
	}
	return scratch, nil
}
