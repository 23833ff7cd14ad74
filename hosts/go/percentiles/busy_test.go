// Questions and changes mustn't hold each other up.

package percentiles

import (
	"runtime"
	"testing"
	"time"
)

// expectPrompt opens a period, and then makes a change for each name in turn, all within 5 s.
func expectPrompt(t *testing.T, c *Collector, period int64, roster, names []string, change func(name string)) {
	t.Helper()
	start := time.Now()
	expectError(t, c.Open(period, roster), nil)
	for done, name := range names {
		change(name)
		if took := time.Since(start); took > 5*time.Second {
			t.Fatalf("%d of %d changes took %v", done+1, len(names), took)
		}
	}
	t.Logf("%d changes took %v", len(names), time.Since(start))
}

func TestABusyDashboardHoldsNothingUp(t *testing.T) {
	roster, calm := rosterOf(400), calmReport(t)
	c := anHourOf(t, 120, roster, func(Owed) bool { return false })
	keepCalling(t, 1, func() { expectJudged(t, c, hour, Met) })

	expectPrompt(t, c, 60, roster, roster, func(name string) { expectAccepted(t, c, name, 60, calm) })
	expectJudged(t, c, Window{60, 60}, Met)
	expectPrompt(t, c, 61, roster, roster[:200], func(name string) { expectRetired(t, c, name, 61, 1) })
}

// The reports and retirements are for the very window that's being asked about. In the silent fleet,
// a question's work is all in reading rosters.
func TestNoQuestionLetsChangesPileUp(t *testing.T) {
	calm := calmReport(t)
	for fleet, servers := range map[string]int{"calm": 400, "silent": 2000} {
		for question, ask := range questions {
			asked := query{window: hour, name: "web0"}
			if question == "Check" {
				asked.window.Last-- // It would read no reports in a window that's incomplete.
			}
			t.Run(fleet+" "+question, func(t *testing.T) {
				roster := rosterOf(servers)
				c := anHourOf(t, 120, roster, func(o Owed) bool { return fleet == "silent" || o.Period == 59 })
				keepCalling(t, 16, func() { expectError(t, errorIn(ask(c, asked)), nil) })

				late, gone := roster[:servers/2], roster[servers/2:][:200]
				expectPrompt(t, c, 60, roster, late, func(name string) { expectAccepted(t, c, name, 59, calm) })
				expectPrompt(t, c, 61, roster, gone, func(name string) { expectRetired(t, c, name, 59, 3) })
			})
		}
	}
}

// The same question takes about 0.15 s alone.
func TestAFloodOfReportsDoesNotStarveAQuestion(t *testing.T) {
	c, calm := anHourOf(t, 60, rosterOf(400), func(Owed) bool { return false }), calmReport(t)
	keepCalling(t, 16, func() { must(c.Report("web0", 59, calm)) })
	start := time.Now()
	expectJudged(t, c, hour, Met)
	if took := time.Since(start); took > 5*time.Second {
		t.Errorf("it took %v", took)
	}
}

// The question takes about 0.15 s, and the new period forgets the first one that it reads.
func TestAPeriodOpensDuringAQuestion(t *testing.T) {
	roster := rosterOf(400)
	c := anHourOf(t, 60, roster, func(Owed) bool { return false })

	// Stalling the question's first turn shows that it has begun, and so comes before the opening.
	c.owner.lock.Lock()
	judged := make(chan struct{})
	go func() {
		defer close(judged)
		expectJudged(t, c, hour, Met)
	}()
	for c.pace.gate.TryLock() {
		c.pace.gate.Unlock()
		runtime.Gosched()
	}
	c.owner.lock.Unlock()
	expectError(t, c.Open(60, roster), nil)

	// If the question has turns left, it can't finish while those are stalled too.
	c.owner.lock.Lock()
	select {
	case <-judged:
		t.Error("the opening waited for the verdict")
	case <-time.After(briefly):
	}
	c.owner.lock.Unlock()

	<-judged
	expectError(t, errorIn(c.Check(hour, usualTarget)), ErrNotKept)
}
