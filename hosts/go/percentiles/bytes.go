package percentiles

// #include "lib/percentiles.h"
import "C"

import (
	"bytes"
	"unsafe"
)

// Bytes returns the summary in the form that Merge accepts. Equal summaries give equal bytes.
func (s *Summary) Bytes() ([]byte, error) {
	var list C.percentiles_U8List
	err := s.read(func(h *handle) status { return C.percentiles_try_Summary_to_bytes(nil, h, &list) })
	if err != nil {
		return nil, err
	}
	return takeBytes(&list), nil
}

// Drain returns the summary's Bytes and empties it, to start a new period. It does both in one
// step, so a batch that's recorded meanwhile is in exactly one of the two periods.
func (s *Summary) Drain() ([]byte, error) {
	var data []byte
	err := s.prepareAndEdit(func(h *handle) error {
		var list C.percentiles_U8List
		err := attempt(func() status { return C.percentiles_try_Summary_to_bytes(nil, h, &list) })
		if err == nil {
			data = takeBytes(&list)
		}
		return err
	}, func(h *handle) status { return C.percentiles_try_Summary_clear(nil, h) })
	return data, err
}

// Merge adds the response times of another summary, which is given as its bytes and was made for
// the same error. If it refuses them, it adds nothing. Bytes that are merged twice count twice.
func (s *Summary) Merge(data []byte) error {
	var message *C.percentiles_Message
	var result C.percentiles_NothingOrProblem
	err := s.prepareAndEdit(func(*handle) (err error) {
		message, err = readMessage(data)
		return err
	}, func(h *handle) status {
		defer C.percentiles_drop_Message(message)
		return C.percentiles_try_Summary_merge(nil, h, message, &result)
	})
	if err == nil && result.kind != C.percentiles_NothingOrProblem_ok {
		return errorOf(C.percentiles_Problem(result.anon0[0]))
	}
	return err
}

func readMessage(data []byte) (*C.percentiles_Message, error) {
	input := C.percentiles_Bytes{data: (*C.uint8_t)(unsafe.SliceData(data)), size: C.size_t(len(data))}
	var result C.percentiles_MessageOrProblem
	err := attempt(func() status { return C.percentiles_try_Message_read(nil, input, &result) })
	if err != nil {
		return nil, err
	}
	if result.kind != C.percentiles_MessageOrProblem_ok {
		return nil, errorOf(C.percentiles_Problem(result.anon0[0]))
	}
	return (*C.percentiles_Message)(unsafe.Pointer(&result.anon0)), nil
}

// takeBytes moves a list from the library's memory to Go's.
func takeBytes(list *C.percentiles_U8List) []byte {
	defer C.percentiles_drop_U8List(list)
	return bytes.Clone(unsafe.Slice((*byte)(list.data), list.size))
}
