package percentiles

// #include "lib/percentiles.h"
import "C"

import (
	"errors"
	"fmt"
)

// A call that returns one of these errors has changed nothing.
var (
	ErrBadError          = errors.New("percentiles: the relative error must be from 0.01% to 100%, with at most 6 decimal places")
	ErrBadPercent        = errors.New("percentiles: the percentage must be from 0 to 100 (above 1 in a target), with at most 6 decimal places")
	ErrNegativeTime      = errors.New("percentiles: the batch has a negative time")
	ErrNegativeLimit     = errors.New("percentiles: the target's limit is negative")
	ErrEmpty             = errors.New("percentiles: the summary has no response times")
	ErrTooMany           = errors.New("percentiles: the summary would hold more than 2^63 - 1 times")
	ErrDamaged           = errors.New("percentiles: the bytes aren't an intact summary")
	ErrUnknownFormat     = errors.New("percentiles: the bytes are in a format that this build doesn't know")
	ErrDifferentAccuracy = errors.New("percentiles: the summaries were made for different errors")
	ErrClosed            = errors.New("percentiles: the summary or collector is closed")

	ErrBadKeep        = errors.New("percentiles: a collector must keep at least one period")
	ErrBadPeriod      = errors.New("percentiles: a period's number must be 0 or more, and above any opened before")
	ErrBadRoster      = errors.New("percentiles: a roster must have one or more distinct, nonempty names")
	ErrNotKept        = errors.New("percentiles: the period was never opened, or has been forgotten")
	ErrNotOpenYet     = errors.New("percentiles: the report's period is not open yet")
	ErrBackwardWindow = errors.New("percentiles: the window runs backwards")
	ErrNotOnRoster    = errors.New("percentiles: the name isn't on the roster")
	ErrConflict       = errors.New("percentiles: the server already sent a different report for the period")
)

// ErrAborted means that memory ran out. The call has changed nothing, and may be made again.
var ErrAborted = errors.New("percentiles: the call was aborted")

func errorOf(problem C.percentiles_Problem) error {
	switch problem {
	case C.percentiles_Problem_bad_error:
		return ErrBadError
	case C.percentiles_Problem_bad_percent:
		return ErrBadPercent
	case C.percentiles_Problem_negative_time:
		return ErrNegativeTime
	case C.percentiles_Problem_negative_limit:
		return ErrNegativeLimit
	case C.percentiles_Problem_empty:
		return ErrEmpty
	case C.percentiles_Problem_too_many:
		return ErrTooMany
	case C.percentiles_Problem_damaged:
		return ErrDamaged
	case C.percentiles_Problem_unknown_format:
		return ErrUnknownFormat
	case C.percentiles_Problem_different_accuracy:
		return ErrDifferentAccuracy
	case C.percentiles_Problem_bad_keep:
		return ErrBadKeep
	case C.percentiles_Problem_bad_period:
		return ErrBadPeriod
	case C.percentiles_Problem_bad_roster:
		return ErrBadRoster
	case C.percentiles_Problem_not_kept:
		return ErrNotKept
	case C.percentiles_Problem_not_open_yet:
		return ErrNotOpenYet
	case C.percentiles_Problem_backward_window:
		return ErrBackwardWindow
	case C.percentiles_Problem_not_on_roster:
		return ErrNotOnRoster
	case C.percentiles_Problem_conflict:
		return ErrConflict
	}
	panic(fmt.Sprintf("percentiles: the library's problem %d has no Go error", problem))
}
