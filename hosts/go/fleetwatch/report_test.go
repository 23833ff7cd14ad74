package main

import (
	"fmt"
	"math/rand/v2"
	"slices"
	"strings"
	"testing"
	"time"

	"fleetwide/percentiles"
)

// sent returns a server's message, for count responses that each took the same time.
func sent(t *testing.T, count int, each time.Duration) []byte {
	server, err := percentiles.New(errorPercent)
	if err != nil {
		t.Fatal(err)
	}
	defer server.Close()
	if err := server.Record(slices.Repeat([]time.Duration{each}, count)); err != nil {
		t.Fatal(err)
	}
	message, err := server.Drain()
	if err != nil {
		t.Fatal(err)
	}
	return message
}

// reportOf judges a minute in which each server sent one of the messages, or nothing if that's nil.
// The first server always sends its message twice.
func reportOf(t *testing.T, messages [][]byte) string {
	collector, err := percentiles.NewCollector(errorPercent, 1)
	if err != nil {
		t.Fatal(err)
	}
	defer collector.Close()
	var roster []string
	for i := range messages {
		roster = append(roster, fmt.Sprint("s", i))
	}
	if err := collector.Open(1, roster); err != nil {
		t.Fatal(err)
	}

	var out strings.Builder
	for i, data := range slices.Concat(messages, messages[:1]) {
		if data != nil {
			receive(&out, collector, message{roster[i%len(roster)], 1, data})
		}
	}
	if err := judge(&out, collector, percentiles.Window{First: 1, Last: 1}); err != nil {
		t.Fatal(err)
	}
	return out.String()
}

func TestAServerThatIsSlowAndGarbledDoesNotHideAnOutage(t *testing.T) {
	messages := slices.Repeat([][]byte{sent(t, 100, 40*time.Millisecond)}, 40)
	messages[0] = sent(t, 100, time.Minute) // That's 2.5% of the fleet's responses.
	messages[0][10] ^= 1

	if got := reportOf(t, messages); strings.Contains(got, "  met") || !strings.Contains(got, "PAGE") {
		t.Errorf("the target was missed, but the report is:\n%s", got)
	}
}

func TestAPageNamesEveryMissingServer(t *testing.T) {
	got := reportOf(t, [][]byte{nil, sent(t, 1, time.Minute), nil})
	if want := "  PAGE: incomplete, with no report from s0 in minute 1, s2 in minute 1\n"; got != want {
		t.Errorf("the report is:\n%s", got)
	}
}

// Whichever messages go wrong, what's said of the fleet is true of all of its responses, and a
// missed target always pages someone.
func TestAReportIsTrueOfTheWholeFleet(t *testing.T) {
	random := rand.New(rand.NewPCG(1, 0))
	for range 2000 {
		var messages [][]byte
		total, slow, isAllHeard := 0, 0, true
		for range 1 + random.IntN(4) {
			count, each := random.IntN(3)*500, target.Limit/2
			if random.IntN(2) == 0 {
				count, each = random.IntN(12), target.Limit*2
				slow += count
			}
			total += count
			message := sent(t, count, each)
			switch random.IntN(8) {
			case 0:
				message[random.IntN(len(message))] ^= 1
				isAllHeard = false
			case 1:
				message = nil // It never came.
				isAllHeard = false
			}
			messages = append(messages, message)
		}

		got := reportOf(t, messages)
		isMet := total > 0 && slow*100 <= total
		isMissed := slow*100 > total
		saysMet, saysMissed := strings.Contains(got, "  met"), strings.Contains(got, "  missed")
		isPaged := strings.Contains(got, "PAGE")
		isWrong := saysMet && !isMet || saysMissed && !isMissed || !isMet && !isPaged
		// No time is near the limit, so a fleet that was all heard has a plain answer.
		isEvasive := isAllHeard && (saysMet != isMet || saysMissed != isMissed || isPaged == isMet)
		if isWrong || isEvasive {
			t.Fatalf("%d of %d responses were slow, but the report is:\n%s", slow, total, got)
		}
	}
}
