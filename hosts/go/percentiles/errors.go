package percentiles

// #include "lib/percentiles.h"
import "C"

import (
	"errors"
	"fmt"
)

// A call that returns one of these errors has changed nothing.
var (
	ErrBadError          = errors.New("percentiles: the relative error must be from 0.01% to 100%, with at most 6 decimal places")
	ErrBadPercent        = errors.New("percentiles: the percentage must be from 0 to 100 (above 0 in a target), with at most 6 decimal places")
	ErrNegativeTime      = errors.New("percentiles: the batch has a negative time")
	ErrNegativeLimit     = errors.New("percentiles: the target's limit is negative")
	ErrEmpty             = errors.New("percentiles: the summary has no response times")
	ErrTooMany           = errors.New("percentiles: the summary would hold more than 2^63 - 1 times")
	ErrDamaged           = errors.New("percentiles: the bytes aren't an intact summary")
	ErrUnknownFormat     = errors.New("percentiles: the bytes are in a format that this build doesn't know")
	ErrDifferentAccuracy = errors.New("percentiles: the summaries were made for different errors")
	ErrClosed            = errors.New("percentiles: the summary is closed")
)

// ErrAborted means that memory ran out. The call has changed nothing, and may be made again.
var ErrAborted = errors.New("percentiles: the call was aborted")

func errorOf(problem C.percentiles_Problem) error {
	switch problem {
	case C.percentiles_Problem_bad_error:
		return ErrBadError
	case C.percentiles_Problem_bad_percent:
		return ErrBadPercent
	case C.percentiles_Problem_negative_time:
		return ErrNegativeTime
	case C.percentiles_Problem_negative_limit:
		return ErrNegativeLimit
	case C.percentiles_Problem_empty:
		return ErrEmpty
	case C.percentiles_Problem_too_many:
		return ErrTooMany
	case C.percentiles_Problem_damaged:
		return ErrDamaged
	case C.percentiles_Problem_unknown_format:
		return ErrUnknownFormat
	case C.percentiles_Problem_different_accuracy:
		return ErrDifferentAccuracy
	}
	panic(fmt.Sprintf("percentiles: the library's problem %d has no Go error", problem))
}
