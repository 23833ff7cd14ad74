package main

func Example() {
	main()
	// Output:
	// Target: 99% of responses within 250ms
	//
	// a calm fleet
	//   met: p99 is 160.4ms (159.4ms to 161.5ms)
	//
	// load creeps up
	//   too close to call: p99 is 250.6ms (249.6ms to 251.7ms)
	//
	// two slow servers
	//   missed: p99 is 666.9ms (662.7ms to 671.1ms)
	//   PAGE: the fleet is too slow
	//
	// a bad link
	//   left out server 0: percentiles: the bytes aren't an intact summary
	//   PAGE: can't judge the fleet from 39 of 40 servers
	//
	// no traffic
	//   PAGE: no server reported a response
}
