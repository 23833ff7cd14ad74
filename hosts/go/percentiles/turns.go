package percentiles

// #include "lib/percentiles.h"
import "C"

import (
	"sync"
	"time"
)

// turnLength is how long a question goes on reading periods before it lets a change in.
const turnLength = time.Millisecond

// A stepResult says whether a question has read its last period.
type stepResult = C.percentiles_BoolOrProblem

// A longQuestion is one that reads a window's reports, which can take seconds. S is the state that
// the library keeps for it, which lives in the scratch heap, and A is its answer.
type longQuestion[S, A any] struct {
	// begin returns the state, or nil if there's no need to read any reports.
	begin func(scratch *heap, h *collectorHandle) (*S, error)
	// step reads the next period's reports.
	step func(scratch *heap, state *S, h *collectorHandle, result *stepResult) status
	// finish makes the answer from the state. It doesn't use the collector, so no change waits for it.
	finish func(scratch *heap, state *S) (A, error)
}

// askInTurns begins a question, takes its steps, and finishes it. The collector may change between
// turns, but the library answers as of the beginning. The first step is in the first turn, so that
// opening one period can't forget any that the question still needs. With an error, the answer is
// A's zero value, which for a Verdict is TooClose.
func askInTurns[S, A any](c *Collector, question longQuestion[S, A]) (answer A, err error) {
	scratch, err := newScratch()
	if err != nil {
		return answer, err
	}
	defer scratch.free()

	var state *S
	var result stepResult
	isDone := false
	takeSteps := func(h *collectorHandle) error {
		start := time.Now()
		for {
			wasLast, err := requestInto[bool](&result, func(result *stepResult) status {
				return question.step(scratch.heap, state, h, result)
			})
			if err != nil {
				return err
			}
			isDone = *wasLast
			if isDone || time.Since(start) >= turnLength {
				return nil
			}
		}
	}
	err = c.takeTurn(func(h *collectorHandle) (err error) {
		if state, err = question.begin(scratch.heap, h); err != nil {
			return err
		}
		if state == nil {
			isDone = true
			return nil
		}
		return takeSteps(h)
	})
	for err == nil && !isDone {
		err = c.takeTurn(takeSteps)
	}
	if err != nil {
		return answer, err
	}
	return question.finish(scratch.heap, state)
}

// A pace shares a collector's time between its changes and its questions. The lock alone would let
// every question take a turn between one change and the next, so a run of reports would get slower
// with each dashboard. So questions pause for a part of the time that they've made changes wait.
type pace struct {
	turns    sync.RWMutex // A turn holds this to read, and a change or a pause holds it to write.
	changing sync.Mutex   // This guards the rest. Waiting here for another change earns no pause.
	earned   time.Duration
	isPaused bool
}

const (
	waitPerPause  = 4                // Changes get a fifth of the time, if they want it.
	shortestPause = time.Millisecond // A shorter timer can take this long anyway.
)

// change is like edit, but may leave the questions paused for the changes that follow.
func (c *Collector) change(prepare, apply func(*collectorHandle) error) error {
	if c.owner == nil {
		return ErrClosed
	}
	p := c.pace
	p.changing.Lock()
	defer p.changing.Unlock()
	if !p.isPaused {
		start := time.Now()
		p.turns.Lock()
		if p.earned += time.Since(start) / waitPerPause; p.earned >= shortestPause {
			time.AfterFunc(p.earned, p.resume)
			p.isPaused, p.earned = true, 0
		} else {
			defer p.turns.Unlock()
		}
	}
	return c.edit(prepare, apply)
}

// resume ends a pause. Every question that's waiting then has a turn before the next change.
func (p *pace) resume() {
	p.changing.Lock()
	defer p.changing.Unlock()
	p.isPaused = false
	p.turns.Unlock()
}

// takeTurn is like read, but sits out any pause.
func (c *Collector) takeTurn(work func(*collectorHandle) error) error {
	if c.owner == nil {
		return ErrClosed
	}
	c.pace.turns.RLock()
	defer c.pace.turns.RUnlock()
	return c.read(work)
}
