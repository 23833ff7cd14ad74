package percentiles

// #include "lib/percentiles.h"
import "C"

import (
	"sync"
	"time"
)

// turnLength is how long a question goes on reading periods before it lets a change in.
const turnLength = time.Millisecond

// A stepResult says whether a question has read its last period.
type stepResult = C.percentiles_BoolOrProblem

// askInTurns begins a question, and takes its steps until it's done. The collector may change
// between turns, but the library answers as of the beginning. The first step is in the first turn, so
// that opening one period can't forget any that the question still needs.
func (c *Collector) askInTurns(begin func(*collectorHandle) error, step func(*collectorHandle, *stepResult) status) error {
	var result stepResult
	isDone := false
	takeSteps := func(h *collectorHandle) error {
		start := time.Now()
		for {
			if err := attempt(func() status { return step(h, &result) }); err != nil {
				return err
			}
			if result.kind != C.percentiles_BoolOrProblem_ok {
				return errorOf(C.percentiles_Problem(result.anon0[0]))
			}
			if isDone = result.anon0[0] != 0; isDone || time.Since(start) >= turnLength {
				return nil
			}
		}
	}
	err := c.takeTurn(func(h *collectorHandle) error {
		if err := begin(h); err != nil {
			return err
		}
		return takeSteps(h)
	})
	for err == nil && !isDone {
		err = c.takeTurn(takeSteps)
	}
	return err
}

// A pace shares a collector's time between its changes and its questions. The lock alone would let
// every question take a turn between one change and the next, so a run of reports would get slower
// with each dashboard. So questions pause for a part of the time that they've made changes wait.
type pace struct {
	turns    sync.RWMutex // A turn holds this to read, and a change or a pause holds it to write.
	changing sync.Mutex   // This guards the rest. Waiting here for another change earns no pause.
	earned   time.Duration
	isPaused bool
}

const (
	waitPerPause  = 4                // Changes get a fifth of the time, if they want it.
	shortestPause = time.Millisecond // A shorter timer can take this long anyway.
)

// change is like edit, but may leave the questions paused for the changes that follow.
func (c *Collector) change(prepare, apply func(*collectorHandle) error) error {
	if c.owner == nil {
		return ErrClosed
	}
	p := c.pace
	p.changing.Lock()
	defer p.changing.Unlock()
	if !p.isPaused {
		start := time.Now()
		p.turns.Lock()
		if p.earned += time.Since(start) / waitPerPause; p.earned >= shortestPause {
			time.AfterFunc(p.earned, p.resume)
			p.isPaused, p.earned = true, 0
		} else {
			defer p.turns.Unlock()
		}
	}
	return c.edit(prepare, apply)
}

// resume ends a pause. Every question that's waiting then has a turn before the next change.
func (p *pace) resume() {
	p.changing.Lock()
	defer p.changing.Unlock()
	p.isPaused = false
	p.turns.Unlock()
}

// takeTurn is like read, but sits out any pause.
func (c *Collector) takeTurn(work func(*collectorHandle) error) error {
	if c.owner == nil {
		return ErrClosed
	}
	c.pace.turns.RLock()
	defer c.pace.turns.RUnlock()
	return c.read(work)
}
