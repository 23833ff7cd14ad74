package percentiles

// The header also defines two of its types as macros, which cgo finds inconsistent with files that
// only reach them through a function. So this file undefines them, and no other names them.

// #include "lib/percentiles.h"
// #undef percentiles_Bytes
// #undef percentiles_U8List
import "C"

import (
	"bytes"
	"unsafe"
)

// Bytes returns the summary in the form that Merge accepts. Equal summaries give equal bytes.
func (s *Summary) Bytes() ([]byte, error) {
	scratch, err := newScratch()
	if err != nil {
		return nil, err
	}
	defer scratch.free()

	var list C.percentiles_U8List
	err = s.read(func(h *summaryHandle) error {
		return attempt(func() status { return C.percentiles_try_Summary_to_bytes(scratch.heap, h, &list) })
	})
	if err != nil {
		return nil, err
	}
	return copyOf(list), nil
}

// Drain returns the summary's Bytes and empties it, to start a new period. It does both in one
// step, so a batch that's recorded meanwhile is in exactly one of the two periods.
func (s *Summary) Drain() ([]byte, error) {
	scratch, err := newScratch()
	if err != nil {
		return nil, err
	}
	defer scratch.free()

	var list C.percentiles_U8List
	err = s.edit(func(h *summaryHandle) error {
		return attempt(func() status { return C.percentiles_try_Summary_to_bytes(scratch.heap, h, &list) })
	}, func(h *summaryHandle) error {
		return attempt(func() status { return C.percentiles_try_Summary_clear(nil, h) })
	})
	if err != nil {
		return nil, err
	}
	return copyOf(list), nil
}

// Merge adds the response times of another summary, which is given as its bytes and was made for
// the same error. If it refuses them, it adds nothing. Bytes that are merged twice count twice.
func (s *Summary) Merge(data []byte) error {
	scratch, err := newScratch()
	if err != nil {
		return err
	}
	defer scratch.free()

	var message *C.percentiles_Message
	return s.edit(func(*summaryHandle) (err error) {
		message, err = request[C.percentiles_Message](func(result *C.percentiles_MessageOrProblem) status {
			return C.percentiles_try_Message_read(scratch.heap, bytesOf(data), result)
		})
		return err
	}, func(h *summaryHandle) error {
		return command(func(result *C.percentiles_NothingOrProblem) status {
			return C.percentiles_try_Summary_merge(nil, h, message, result)
		})
	})
}

// bytesOf lends a slice to the library for one call.
func bytesOf(data []byte) C.percentiles_Bytes {
	return C.percentiles_Bytes{data: (*C.uint8_t)(unsafe.SliceData(data)), size: C.size_t(len(data))}
}

// nameOf lends a string's bytes to the library, which only reads them.
func nameOf(name string) C.percentiles_Bytes {
	return bytesOf(unsafe.Slice(unsafe.StringData(name), len(name)))
}

// copyOf copies a list from the library's memory to Go's.
func copyOf(list C.percentiles_U8List) []byte {
	return bytes.Clone(unsafe.Slice((*byte)(list.data), list.size))
}
