package percentiles

// #include "lib/percentiles.h"
import "C"

import (
	"time"
	"unsafe"
)

type summaryHandle = C.percentiles_Summary

// A Summary counts response times in logarithmic buckets. Make one with New. Any number of
// goroutines may use it at once. A copy of a Summary is another name for the same one.
type Summary struct {
	*owner[summaryHandle] // This is nil if the package didn't make it, so it counts as closed.
}

// New returns an empty summary, whose percentiles will be off by at most errorPercent of their
// true value. That may be from 0.01 to 100.
func New(errorPercent float64) (*Summary, error) {
	allowed, ok := decimalOf(errorPercent)
	if !ok {
		return nil, ErrBadError
	}
	made, err := request[summaryHandle](func(result *C.percentiles_SummaryOrProblem) status {
		return C.percentiles_try_Summary_new(nil, allowed, result)
	})
	if err != nil {
		return nil, err
	}
	return newSummary(*made), nil
}

// newSummary takes charge of a summary that the library made.
func newSummary(made summaryHandle) *Summary {
	return &Summary{newOwner(made, func(h *summaryHandle) { C.percentiles_drop_Summary(h) })}
}

// Close frees the summary's memory without waiting for the garbage collector. Later calls return
// ErrClosed, and closing it again does nothing.
func (s *Summary) Close() { s.close() }

// Record adds a batch of response times. If any is negative, it adds none of them.
func (s *Summary) Record(times []time.Duration) error {
	// A time.Duration is an int64 of nanoseconds, so the library can read the batch in place.
	batch := C.percentiles_IntSlice{
		data: (*C.int64_t)(unsafe.Pointer(unsafe.SliceData(times))),
		size: C.size_t(len(times)),
	}
	return s.edit(nil, func(h *summaryHandle) error {
		return command(func(result *C.percentiles_NothingOrProblem) status {
			return C.percentiles_try_Summary_record(nil, h, batch, result)
		})
	})
}

// Count returns how many response times the summary holds.
func (s *Summary) Count() (int64, error) {
	var count C.int64_t
	err := s.read(func(h *summaryHandle) error {
		return attempt(func() status { return C.percentiles_try_Summary_count(nil, h, &count) })
	})
	return int64(count), err
}

// Percentile estimates the shortest recorded time that at least percent of the times don't
// exceed. So 0 asks for the fastest response, and 100 for the slowest.
func (s *Summary) Percentile(percent float64) (Estimate, error) {
	share, ok := decimalOf(percent)
	if !ok {
		return Estimate{}, ErrBadPercent
	}
	var found *C.percentiles_Estimate
	err := s.read(func(h *summaryHandle) (err error) {
		found, err = request[C.percentiles_Estimate](func(result *C.percentiles_EstimateOrProblem) status {
			return C.percentiles_try_Summary_percentile(nil, h, share, result)
		})
		return err
	})
	if err != nil {
		return Estimate{}, err
	}
	return Estimate{
		Time:    time.Duration(found.time),
		AtLeast: time.Duration(found.at_least),
		AtMost:  time.Duration(found.at_most),
	}, nil
}

// Check says Met or Missed if the buckets prove it, and otherwise TooClose. It also says TooClose
// with any error, such as ErrEmpty when there was no traffic.
func (s *Summary) Check(target Target) (Verdict, error) {
	share, ok := decimalOf(target.Percent)
	if !ok {
		return TooClose, ErrBadPercent
	}
	verdict := TooClose
	err := s.read(func(h *summaryHandle) (err error) {
		verdict, err = requestVerdict(func(result *C.percentiles_VerdictOrProblem) status {
			return C.percentiles_try_Summary_check(nil, h, share, C.int64_t(target.Limit), result)
		})
		return err
	})
	return verdict, err
}
