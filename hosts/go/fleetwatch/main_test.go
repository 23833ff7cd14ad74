package main

func Example() {
	main()
	// Output:
	// Target: 99% of responses within 250ms
	//
	// minute 1: a calm fleet, and a retry
	//   web00's report came again, and counts once
	//   met: p99 is 160.4ms (159.4ms to 161.5ms)
	//
	// minute 2: load creeps up
	//   too close to call: p99 is 250.6ms (249.6ms to 251.7ms)
	//
	// minute 3: two slow servers, one of them late
	//   PAGE: incomplete, with no report from web00 in minute 3
	//
	// minute 3 again: web00's report came late
	//   missed: p99 is 666.9ms (662.7ms to 671.1ms)
	//   PAGE: the fleet is too slow
	//     web00: 19593 to 19702 of 25000 responses took over 250ms
	//     web01: 19469 to 19557 of 25000 responses took over 250ms
	//     web11: 46 to 48 of 25000 responses took over 250ms
	//
	// minute 4: a bad link
	//   refused web00's report: percentiles: the bytes aren't an intact summary
	//   PAGE: incomplete, with no report from web00 in minute 4
	//
	// minute 5: no traffic
	//   PAGE: no server reported a response
	//
	// minute 6: a server is switched off
	//   PAGE: incomplete, with no report from web39 in minute 6
	//
	// minute 6 again: web39 is retired (reports written off: 1)
	//   met: p99 is 162.5ms (161.5ms to 163.6ms)
	//
	// minute 7: a smaller fleet
	//   met: p99 is 162.5ms (161.5ms to 163.6ms)
	//
	// the last 5 minutes
	//   PAGE: incomplete, with no report from web00 in minute 4
}
