package percentiles

// #include "lib/percentiles.h"
import "C"

import "unsafe"

// A Window is the periods from First to Last, inclusive. A question about one is refused if it runs
// backwards (ErrBackwardWindow), or if any number in it isn't kept (ErrNotKept).
type Window struct {
	First, Last int64
}

func (w Window) toC() *C.percentiles_Window {
	return &C.percentiles_Window{first: C.int64_t(w.First), last: C.int64_t(w.Last)}
}

// An Owed is a report that hasn't come.
type Owed struct {
	Period int64
	Name   string
}

// Missing returns each report that a window is still owed, by period and then name.
func (c *Collector) Missing(window Window) ([]Owed, error) {
	var result C.percentiles_OwedListOrProblem
	scratch, err := c.ask(func(scratch *heap, h *collectorHandle) status {
		return C.percentiles_try_Collector_missing(scratch, h, window.toC(), &result)
	})
	if err != nil {
		return nil, err
	}
	defer scratch.free()
	if result.kind != C.percentiles_OwedListOrProblem_ok {
		return nil, errorOf(C.percentiles_Problem(result.anon0[0]))
	}
	list := (*C.percentiles_OwedList)(unsafe.Pointer(&result.anon0))
	var missing []Owed
	for _, owed := range unsafe.Slice(list.data, list.size) {
		missing = append(missing, Owed{Period: int64(owed.period), Name: string(copyOf(owed.name))})
	}
	return missing, nil
}

// ask makes a call that reads the collector, and puts its answer in a scratch heap. The caller frees
// that heap, unless there's an error.
func (c *Collector) ask(call func(*heap, *collectorHandle) status) (*scratchHeap, error) {
	scratch, err := newScratch()
	if err != nil {
		return nil, err
	}
	if err := c.read(func(h *collectorHandle) status { return call(scratch.heap, h) }); err != nil {
		scratch.free()
		return nil, err
	}
	return scratch, nil
}
