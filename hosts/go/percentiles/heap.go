package percentiles

// #include <stdlib.h>
// #include "lib/percentiles.h"
import "C"

import (
	"fmt"
	"unsafe"
)

// A heap keeps track of what a call allocates, so that it can all be freed even if the call is
// aborted. An abort frees everything in the heap, so a summary is never in one: the calls that make
// and edit it pass nil.
type heap = C.percentiles_Heap

func newHeap() (*heap, error) {
	// The library keeps pointers to a heap, so it has to be in C's memory.
	made := (*heap)(C.calloc(1, C.sizeof_percentiles_Heap))
	if made == nil {
		return nil, fmt.Errorf("%w: Memory", ErrAborted)
	}
	return made, nil
}

// freeHeap frees a heap, and every value that was made with it.
func freeHeap(h *heap) {
	C.percentiles_free_heap(h)
	C.free(unsafe.Pointer(h))
}
