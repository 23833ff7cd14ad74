package percentiles

// #include "lib/percentiles.h"
import "C"

import "time"

// turnLength is how long a question goes on reading periods before it lets a change in.
const turnLength = time.Millisecond

// A stepResult says whether a question has read its last period.
type stepResult = C.percentiles_BoolOrProblem

// askInTurns begins a question, and takes its steps until it's done. The collector may change
// between turns, but the library answers as of the beginning. The first step is in the first turn, so
// that opening one period can't forget any that the question still needs.
func (c *Collector) askInTurns(begin func(*collectorHandle) error, step func(*collectorHandle, *stepResult) status) error {
	var result stepResult
	isDone := false
	takeSteps := func(h *collectorHandle) error {
		start := time.Now()
		for {
			if err := attempt(func() status { return step(h, &result) }); err != nil {
				return err
			}
			if result.kind != C.percentiles_BoolOrProblem_ok {
				return errorOf(C.percentiles_Problem(result.anon0[0]))
			}
			if isDone = result.anon0[0] != 0; isDone || time.Since(start) >= turnLength {
				return nil
			}
		}
	}
	err := c.whileReading(func(h *collectorHandle) error {
		if err := begin(h); err != nil {
			return err
		}
		return takeSteps(h)
	})
	for err == nil && !isDone {
		err = c.whileReading(takeSteps)
	}
	return err
}
