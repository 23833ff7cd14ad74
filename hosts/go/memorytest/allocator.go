// Package memorytest tests how the library uses memory, which Go's own statistics can't see. It gives
// the library an allocator that counts. That needs cgo, which a _test.go file can't use, and it
// lasts for the whole process, so these tests have a package to themselves.
package memorytest

// #include "allocator.h"
import "C"

import _ "fleetwide/percentiles"

func init() { C.install_allocator() }

// held returns how many bytes the library has allocated and not freed.
func held() int64 { return int64(C.bytes_held()) }
