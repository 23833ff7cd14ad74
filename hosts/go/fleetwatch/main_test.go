package main

import (
	"fmt"
	"io"
	"slices"
	"testing"

	"fleetwide/percentiles"
)

func Example() {
	main()
	// Output:
	// Target: 99% of responses within 250ms
	//
	// minute 1: a calm fleet, and a retry
	//   web00's report came again, and counts once
	//   met: p99 is 160.4ms (159.4ms to 161.5ms)
	//
	// minute 2: load creeps up
	//   too close to call: p99 is 250.6ms (249.6ms to 251.7ms)
	//
	// minute 3: two slow servers, one of them late
	//   PAGE: incomplete, with no report from web00 in minute 3
	//
	// minute 3 again: web00's report came late
	//   missed: p99 is 666.9ms (662.7ms to 671.1ms)
	//   PAGE: the fleet is too slow
	//     web00: 19593 to 19702 of 25000 responses took over 250ms
	//     web01: 19469 to 19557 of 25000 responses took over 250ms
	//     web11: 46 to 48 of 25000 responses took over 250ms
	//
	// minute 4: a bad link
	//   refused web00's report: percentiles: the bytes aren't an intact summary
	//   PAGE: incomplete, with no report from web00 in minute 4
	//
	// minute 5: no traffic
	//   PAGE: no server reported a response
	//
	// minute 6: a server is switched off
	//   PAGE: incomplete, with no report from web39 in minute 6
	//
	// minute 6 again: web39 is retired (reports written off: 1)
	//   met: p99 is 162.5ms (161.5ms to 163.6ms)
	//
	// minute 7: a smaller fleet
	//   met: p99 is 162.5ms (161.5ms to 163.6ms)
	//
	// the last 5 minutes
	//   PAGE: incomplete, with no report from web00 in minute 4
}

// What fleetwatch prints would be the same if web39 came back and reported.
func TestTheServerThatWasSwitchedOffIsLeftOffTheNextRoster(t *testing.T) {
	collector, err := percentiles.NewCollector(errorPercent, minutesKept)
	if err != nil {
		t.Fatal(err)
	}
	defer collector.Close()
	if err := run(io.Discard, collector); err != nil {
		t.Fatal(err)
	}

	// This lists each name on the minute's roster, heard or not.
	tallies, err := collector.Slowest(percentiles.Window{First: 7, Last: 7}, target.Limit)
	if err != nil {
		t.Fatal(err)
	}
	var roster, want []string
	var heard int64
	for _, tally := range tallies {
		roster = append(roster, tally.Name)
		heard += tally.Heard
	}
	slices.Sort(roster)
	for i := range 39 {
		want = append(want, fmt.Sprintf("web%02d", i))
	}
	if !slices.Equal(roster, want) || heard != 975_000 {
		t.Errorf("minute 7 heard %d responses from %v", heard, roster)
	}
}
