// Package percentiles folds response times into small, mergeable summaries, and says whether a
// service is meeting its latency target.
//
// Every percentage is out of 100, so the 99th percentile is 99 and not 0.99.
package percentiles

// #include "lib/percentiles.h"
import "C"

import (
	"fmt"
	"math"
	"time"
)

// An Estimate is a percentile. Time is within the summary's relative error of the true
// percentile, which is certain to be from AtLeast to AtMost.
type Estimate struct {
	Time, AtLeast, AtMost time.Duration
}

// A Target says that at least Percent of responses should take no longer than Limit. Percent has to
// be above 1, so that a fraction such as 0.99 is refused.
type Target struct {
	Percent float64
	Limit   time.Duration
}

// A Verdict says whether a Target was met.
type Verdict int

const (
	TooClose Verdict = C.percentiles_Verdict_too_close // The buckets prove neither.
	Met      Verdict = C.percentiles_Verdict_met
	Missed   Verdict = C.percentiles_Verdict_missed

	// Incomplete means that a report which a Window is owed hasn't come. A Summary never says it.
	Incomplete Verdict = C.percentiles_Verdict_incomplete
)

func (v Verdict) String() string {
	switch v {
	case TooClose:
		return "too close to call"
	case Met:
		return "met"
	case Missed:
		return "missed"
	case Incomplete:
		return "incomplete"
	}
	return fmt.Sprintf("Verdict(%d)", int(v))
}

// requestVerdict makes a call that judges a target. It says TooClose with any error.
func requestVerdict(call func(*C.percentiles_VerdictOrProblem) status) (Verdict, error) {
	verdict, err := request[C.percentiles_Verdict](call)
	if err != nil {
		return TooClose, err
	}
	return Verdict(*verdict), nil
}

// decimalOf returns the decimal that a float stands for, so that 99.9 means exactly that. It
// forgives a float's own rounding, but refuses a seventh decimal place, since dropping one could
// change a verdict.
func decimalOf(percent float64) (C.percentiles_Decimal6, bool) {
	millionths := percent * 1e6
	nearest := math.Round(millionths)
	if math.Abs(nearest) < 1<<53 && math.Abs(millionths-nearest) <= math.Abs(nearest)*1e-15 {
		return C.percentiles_Decimal6(nearest), true
	}
	return 0, false
}
