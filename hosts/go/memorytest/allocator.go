// Package memorytest tests how the library uses memory, which Go's own statistics can't see. It gives
// the library an allocator that counts. That needs cgo, which a _test.go file can't use, and it
// lasts for the whole process, so these tests have a package to themselves.
package memorytest

// #include "allocator.h"
// #include "../percentiles/lib/percentiles.h"
import "C"

import (
	"math"

	_ "fleetwide/percentiles"
)

// scratchRecordSize is the size of the record that a call makes to keep track of its scratch memory.
const scratchRecordSize = C.sizeof_percentiles_Heap

func init() { C.install_allocator() }

// held returns how many bytes the library has allocated and not freed.
func held() int64 { return int64(C.bytes_held()) }

// peakDuring returns the most bytes that the library held during a call, beyond what it had before.
func peakDuring(call func()) int64 {
	before := held()
	C.take_peak()
	call()
	return int64(C.take_peak()) - before
}

// withAllocations makes a call in which the library runs out of memory after count allocations.
func withAllocations(count int, call func() error) error {
	C.allow_allocations(C.int64_t(count))
	defer C.allow_allocations(math.MaxInt64)
	return call()
}
