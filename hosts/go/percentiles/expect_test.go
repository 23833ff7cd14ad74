// The checks that the tests share.

package percentiles

import (
	"bytes"
	"errors"
	"slices"
	"testing"
	"time"
)

func expectError(t *testing.T, got, want error) {
	t.Helper()
	if !errors.Is(got, want) {
		t.Errorf("got the error %v, want %v", got, want)
	}
}

func expectSame(t *testing.T, got, want *Summary) {
	t.Helper()
	if !bytes.Equal(must(got.Bytes()), must(want.Bytes())) {
		t.Errorf("the summaries differ, with %d and %d times", must(got.Count()), must(want.Count()))
	}
}

func expectCount(t *testing.T, s *Summary, want int64) {
	t.Helper()
	t.Cleanup(s.Close)
	if got := must(s.Count()); got != want {
		t.Errorf("%d responses were heard, want %d", got, want)
	}
}

func expectAccepted(t *testing.T, c *Collector, name string, period int64, data []byte) {
	t.Helper()
	if isRepeat, err := c.Report(name, period, data); isRepeat || err != nil {
		t.Errorf("%q's report for %d gave %v, %v", name, period, isRepeat, err)
	}
}

func expectRepeat(t *testing.T, c *Collector, name string, period int64, data []byte) {
	t.Helper()
	if isRepeat, err := c.Report(name, period, data); !isRepeat || err != nil {
		t.Errorf("%q's repeat for %d gave %v, %v", name, period, isRepeat, err)
	}
}

func expectRetired(t *testing.T, c *Collector, name string, first int64, want int) {
	t.Helper()
	if got, err := c.Retire(name, first); got != want || err != nil {
		t.Errorf("retiring %q from %d gave %d, %v, want %d", name, first, got, err, want)
	}
}

func expectMissing(t *testing.T, c *Collector, window Window, want ...Owed) {
	t.Helper()
	if got := must(c.Missing(window)); !slices.Equal(got, want) {
		t.Errorf("%v is missing %v, want %v", window, got, want)
	}
}

func expectJudged(t *testing.T, c *Collector, window Window, want Verdict) {
	t.Helper()
	if got, err := c.Check(window, usualTarget); got != want || err != nil {
		t.Errorf("%v was %v, with the error %v, want %v", window, got, err, want)
	}
}

func expectSlowest(t *testing.T, c *Collector, window Window, limit time.Duration, want ...Tally) {
	t.Helper()
	if got := must(c.Slowest(window, limit)); !slices.Equal(got, want) {
		t.Errorf("against %v, the slowest were %v, want %v", limit, got, want)
	}
}

func expectEveryQuestionRefused(t *testing.T, c *Collector, window Window, want error) {
	t.Helper()
	for question, ask := range questions {
		if _, err := ask(c, query{window: window, name: "a"}); !errors.Is(err, want) {
			t.Errorf("%s about %v gave the error %v, want %v", question, window, err, want)
		}
	}
}
