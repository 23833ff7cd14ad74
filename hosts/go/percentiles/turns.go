package percentiles

// #include "lib/percentiles.h"
import "C"

import (
	"sync"
	"time"
)

// turnLength is how long a question goes on reading periods before it lets a change in.
const turnLength = time.Millisecond

// A stepResult says whether a question has read its last period.
type stepResult = C.percentiles_BoolOrProblem

// askInTurns begins a question, and takes its steps until it's done. The collector may change
// between turns, but the library answers as of the beginning. The first step is in the first turn, so
// that opening one period can't forget any that the question still needs.
func (c *Collector) askInTurns(begin func(*collectorHandle) error, step func(*collectorHandle, *stepResult) status) error {
	var result stepResult
	isDone := false
	takeSteps := func(h *collectorHandle) error {
		start := time.Now()
		for {
			if err := attempt(func() status { return step(h, &result) }); err != nil {
				return err
			}
			if result.kind != C.percentiles_BoolOrProblem_ok {
				return errorOf(C.percentiles_Problem(result.anon0[0]))
			}
			if isDone = result.anon0[0] != 0; isDone || time.Since(start) >= turnLength {
				return nil
			}
		}
	}
	err := c.takeTurn(func(h *collectorHandle) error {
		if err := begin(h); err != nil {
			return err
		}
		return takeSteps(h)
	})
	for err == nil && !isDone {
		err = c.takeTurn(takeSteps)
	}
	return err
}

// A pace shares a collector's time between its changes and its questions. The lock alone would let
// every question take a turn between one change and the next, so a run of reports would get slower
// with each dashboard. So questions pause for a part of the time that they've made changes wait.
type pace struct {
	changing    sync.Mutex // Changes queue here, so that waiting for each other earns no pause.
	earned      time.Duration
	pausedUntil time.Time // The collector's lock guards this and earned.
}

const (
	waitPerPause  = 4                // Changes get at least a fifth of the time, if they want it.
	shortestPause = time.Millisecond // A shorter sleep can take this long anyway.
)

func (p *pace) noteWait(wait time.Duration) {
	if p.earned += wait / waitPerPause; p.earned >= shortestPause {
		p.pausedUntil, p.earned = time.Now().Add(p.earned), 0
	}
}

// change is like prepareAndEdit, and notes how long it waited for questions.
func (c *Collector) change(prepare func(*collectorHandle) error, call func(*collectorHandle) status) error {
	if c.owner == nil {
		return ErrClosed
	}
	c.pace.changing.Lock()
	defer c.pace.changing.Unlock()
	start := time.Now()
	return c.prepareAndEdit(func(h *collectorHandle) error {
		c.pace.noteWait(time.Since(start))
		return prepare(h)
	}, call)
}

// takeTurn is like whileReading, but sits out any pause. It only sits out one, so changes can't keep
// a question waiting for ever.
func (c *Collector) takeTurn(work func(*collectorHandle) error) error {
	var pause time.Duration
	err := c.whileReading(func(h *collectorHandle) error {
		if pause = time.Until(c.pace.pausedUntil); pause > 0 {
			return nil
		}
		return work(h)
	})
	if pause <= 0 {
		return err
	}
	time.Sleep(pause)
	return c.whileReading(work)
}
