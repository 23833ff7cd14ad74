package main

import (
	"slices"
	"strings"
	"testing"
	"time"

	"fleetwide/percentiles"
)

// sent returns a server's message, for count responses that each took the same time.
func sent(t *testing.T, count int, each time.Duration) []byte {
	server, err := percentiles.New(errorPercent)
	if err != nil {
		t.Fatal(err)
	}
	defer server.Close()
	if err := server.Record(slices.Repeat([]time.Duration{each}, count)); err != nil {
		t.Fatal(err)
	}
	message, err := server.Drain()
	if err != nil {
		t.Fatal(err)
	}
	return message
}

func reportOf(t *testing.T, messages [][]byte) string {
	var out strings.Builder
	if err := report(&out, messages); err != nil {
		t.Fatal(err)
	}
	return out.String()
}

func TestAServerThatIsSlowAndGarbledDoesNotHideAnOutage(t *testing.T) {
	messages := slices.Repeat([][]byte{sent(t, 100, 40*time.Millisecond)}, 40)
	messages[0] = sent(t, 100, time.Minute) // That's 2.5% of the fleet's responses.
	messages[0][10] ^= 1

	if got := reportOf(t, messages); strings.Contains(got, "  met") || !strings.Contains(got, "PAGE") {
		t.Errorf("the target was missed, but the report is:\n%s", got)
	}
}
