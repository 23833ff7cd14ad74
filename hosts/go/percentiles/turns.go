package percentiles

// #include "lib/percentiles.h"
import "C"

import "time"

// turnLength is how long a question goes on reading periods before it lets a change in.
const turnLength = time.Millisecond

// A stepResult says whether a question has read its last period.
type stepResult = C.percentiles_BoolOrProblem

// A longQuestion is one that reads a window's reports, which can take seconds. S is the state that
// the library keeps for it, which lives in the scratch heap, and A is its answer.
type longQuestion[S, A any] struct {
	// begin returns the state, or nil if there's no need to read any reports.
	begin func(scratch *heap, h *collectorHandle) (*S, error)
	// step reads the next period's reports.
	step func(scratch *heap, state *S, h *collectorHandle, result *stepResult) status
	// finish makes the answer from the state. It doesn't use the collector, so no change waits for it.
	finish func(scratch *heap, state *S) (A, error)
}

// askInTurns begins a question, takes its steps, and finishes it. A turn is one read of the collector,
// which may change between turns, but the library answers as of the beginning. The first step is in
// the first turn, so that opening one period can't forget any that the question still needs.
//
// With an error, the answer is A's zero value, which for a Verdict is TooClose.
func askInTurns[S, A any](c *Collector, question longQuestion[S, A]) (answer A, err error) {
	scratch, err := newScratch()
	if err != nil {
		return answer, err
	}
	defer scratch.free()

	var state *S
	var result stepResult
	isDone := false
	takeSteps := func(h *collectorHandle) error {
		start := time.Now()
		for {
			wasLast, err := requestInto[bool](&result, func(result *stepResult) status {
				return question.step(scratch.heap, state, h, result)
			})
			if err != nil {
				return err
			}
			isDone = *wasLast
			if isDone || time.Since(start) >= turnLength {
				return nil
			}
		}
	}
	err = c.read(func(h *collectorHandle) (err error) {
		if state, err = question.begin(scratch.heap, h); err != nil {
			return err
		}
		if state == nil {
			isDone = true
			return nil
		}
		return takeSteps(h)
	})
	for err == nil && !isDone {
		err = c.read(takeSteps)
	}
	if err != nil {
		return answer, err
	}
	return question.finish(scratch.heap, state)
}
