// Package percentiles folds response times into small, mergeable summaries, and says whether a
// service is meeting its latency target.
//
// Every percentage is out of 100, so the 99th percentile is 99 and not 0.99.
package percentiles

// #include "lib/percentiles.h"
import "C"

import (
	"fmt"
	"math"
	"time"
	"unsafe"
)

// An Estimate is a percentile. Time is within the summary's relative error of the true
// percentile, which is certain to be from AtLeast to AtMost.
type Estimate struct {
	Time, AtLeast, AtMost time.Duration
}

// A Target says that at least Percent of responses should take no longer than Limit. Percent has to
// be above 1, so that a fraction such as 0.99 is refused.
type Target struct {
	Percent float64
	Limit   time.Duration
}

// A Verdict says whether a Target was met.
type Verdict int

const (
	TooClose Verdict = C.percentiles_Verdict_too_close // The buckets prove neither.
	Met      Verdict = C.percentiles_Verdict_met
	Missed   Verdict = C.percentiles_Verdict_missed

	// Incomplete means that a report which a Window is owed hasn't come. A Summary never says it.
	Incomplete Verdict = C.percentiles_Verdict_incomplete
)

func (v Verdict) String() string {
	switch v {
	case TooClose:
		return "too close to call"
	case Met:
		return "met"
	case Missed:
		return "missed"
	case Incomplete:
		return "incomplete"
	}
	return fmt.Sprintf("Verdict(%d)", int(v))
}

// New returns an empty summary, whose percentiles will be off by at most errorPercent of their
// true value. That may be from 0.01 to 100.
func New(errorPercent float64) (*Summary, error) {
	allowed, ok := decimalOf(errorPercent)
	if !ok {
		return nil, ErrBadError
	}
	made, err := request[handle](func(result *C.percentiles_SummaryOrProblem) status {
		return C.percentiles_try_Summary_new(nil, allowed, result)
	})
	if err != nil {
		return nil, err
	}
	return own(*made), nil
}

// Record adds a batch of response times. If any is negative, it adds none of them.
func (s *Summary) Record(times []time.Duration) error {
	batch := C.percentiles_IntSlice{
		data: (*C.int64_t)(unsafe.Pointer(unsafe.SliceData(times))),
		size: C.size_t(len(times)),
	}
	return s.edit(nil, func(h *handle) error {
		return command(func(result *C.percentiles_NothingOrProblem) status {
			return C.percentiles_try_Summary_record(nil, h, batch, result)
		})
	})
}

// Count returns how many response times the summary holds.
func (s *Summary) Count() (int64, error) {
	var count C.int64_t
	err := s.read(func(h *handle) error {
		return attempt(func() status { return C.percentiles_try_Summary_count(nil, h, &count) })
	})
	return int64(count), err
}

// Percentile estimates the shortest recorded time that at least percent of the times don't
// exceed. So 0 asks for the fastest response, and 100 for the slowest.
func (s *Summary) Percentile(percent float64) (Estimate, error) {
	share, ok := decimalOf(percent)
	if !ok {
		return Estimate{}, ErrBadPercent
	}
	var found *C.percentiles_Estimate
	err := s.read(func(h *handle) (err error) {
		found, err = request[C.percentiles_Estimate](func(result *C.percentiles_EstimateOrProblem) status {
			return C.percentiles_try_Summary_percentile(nil, h, share, result)
		})
		return err
	})
	if err != nil {
		return Estimate{}, err
	}
	return Estimate{
		Time:    time.Duration(found.time),
		AtLeast: time.Duration(found.at_least),
		AtMost:  time.Duration(found.at_most),
	}, nil
}

// Check says Met or Missed if the buckets prove it, and otherwise TooClose. It also says TooClose
// with any error, such as ErrEmpty when there was no traffic.
func (s *Summary) Check(target Target) (Verdict, error) {
	share, ok := decimalOf(target.Percent)
	if !ok {
		return TooClose, ErrBadPercent
	}
	verdict := TooClose
	err := s.read(func(h *handle) (err error) {
		verdict, err = requestVerdict(func(result *C.percentiles_VerdictOrProblem) status {
			return C.percentiles_try_Summary_check(nil, h, share, C.int64_t(target.Limit), result)
		})
		return err
	})
	return verdict, err
}

// requestVerdict makes a call that judges a target. It says TooClose with any error.
func requestVerdict(call func(*C.percentiles_VerdictOrProblem) status) (Verdict, error) {
	verdict, err := request[C.percentiles_Verdict](call)
	if err != nil {
		return TooClose, err
	}
	return Verdict(*verdict), nil
}

// decimalOf returns the decimal that a float stands for, so that 99.9 means exactly that. It
// forgives a float's own rounding, but refuses a seventh decimal place, since dropping one could
// change a verdict.
func decimalOf(percent float64) (C.percentiles_Decimal6, bool) {
	millionths := percent * 1e6
	nearest := math.Round(millionths)
	if math.Abs(nearest) < 1<<53 && math.Abs(millionths-nearest) <= math.Abs(nearest)*1e-15 {
		return C.percentiles_Decimal6(nearest), true
	}
	return 0, false
}
