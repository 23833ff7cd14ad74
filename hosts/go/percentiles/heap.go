package percentiles

// #include "lib/percentiles.h"
import "C"

import "unsafe"

// A heap keeps track of what a call allocates, so that it can all be freed even if the call is
// aborted. An abort frees everything in the heap, so a summary or collector that the daemon holds
// is never in one: the calls that make and edit it pass nil.
type heap = C.percentiles_Heap

// A scratchHeap is a heap that lasts for one call of the package.
type scratchHeap struct {
	heap   *heap
	record C.percentiles_IntList // the memory that heap points to
}

func newScratch() (*scratchHeap, error) {
	// The library keeps pointers to a heap, so it can't be in Go's memory. It comes from the library
	// and not from calloc, so that the memory tests see it.
	var s scratchHeap
	const words = (C.sizeof_percentiles_Heap + 7) / 8
	err := attempt(func() status { return C.percentiles_try_zeroed_words(nil, words, &s.record) })
	if err != nil {
		return nil, err
	}
	// The words are large enough and aligned for a heap, and one that's all zeros is empty.
	s.heap = (*heap)(unsafe.Pointer(s.record.data))
	return &s, nil
}

// free frees the heap, and every value that was made with it.
func (s *scratchHeap) free() {
	C.percentiles_free_heap(s.heap)
	C.percentiles_drop_IntList(&s.record)
}
