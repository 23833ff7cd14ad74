package percentiles

// #include "lib/percentiles.h"
import "C"

type collectorHandle = C.percentiles_Collector

// A Collector keeps each server's report for the last few periods. Make one with NewCollector. Any
// number of goroutines may use it at once. A copy of a Collector is another name for the same one.
//
// Changes go on while questions run, and each answer is true of one moment during its call.
type Collector struct {
	owner *owner[collectorHandle] // This is nil if NewCollector didn't make it, so it counts as closed.
	pace  *pace
}

// NewCollector returns a collector for summaries that were made for errorPercent. It keeps the
// newest periods, up to keep of them, which has to be at least 1.
func NewCollector(errorPercent float64, keep int) (*Collector, error) {
	allowed, ok := decimalOf(errorPercent)
	if !ok {
		return nil, ErrBadError
	}
	made, err := request[collectorHandle](func(result *C.percentiles_CollectorOrProblem) status {
		return C.percentiles_try_Collector_new(nil, allowed, C.int64_t(keep), result)
	})
	if err != nil {
		return nil, err
	}
	return &Collector{newOwner(*made, func(h *collectorHandle) { C.percentiles_drop_Collector(h) }), &pace{}}, nil
}

// Close frees the collector's memory without waiting for the garbage collector. Later calls return
// ErrClosed, as may a question that's still running, and closing it again does nothing. Summaries
// that it returned stay open.
func (c *Collector) Close() { c.owner.close() }

// Open starts a period, whose number can't be negative and has to be above any opened before. The
// roster has the distinct, nonempty names of the servers that owe a report for it, and needs at
// least one. Opening one period too many forgets the oldest.
func (c *Collector) Open(period int64, roster []string) error {
	var seats C.percentiles_Roster
	var room C.percentiles_Room
	return c.edit(func(h *collectorHandle) error {
		if err := makeRoster(roster, &seats); err != nil {
			return err
		}
		err := attempt(func() status { return C.percentiles_try_Collector_room(nil, h, &room) })
		if err != nil {
			C.percentiles_drop_Roster(&seats)
		}
		return err
	}, func(h *collectorHandle) error {
		return command(func(result *C.percentiles_NothingOrProblem) status {
			// This takes the roster and the room, even if it refuses the period.
			return C.percentiles_try_Collector_open(nil, h, C.int64_t(period),
				C.percentiles_RosterTaken{value: &seats}, C.percentiles_RoomTaken{value: &room}, result)
		})
	})
}

// makeRoster builds a roster outside any heap, where an aborted call would leak what it had
// allocated. So each call allocates only once.
func makeRoster(names []string, roster *C.percentiles_Roster) error {
	err := attempt(func() status { return C.percentiles_try_Roster_new(nil, C.int64_t(len(names)), roster) })
	if err != nil {
		return err
	}
	for at, name := range names {
		var copied C.percentiles_CopiedName
		err := attempt(func() status { return C.percentiles_try_copy_name(nil, nameOf(name), &copied) })
		if err != nil {
			C.percentiles_drop_Roster(roster)
			return err
		}
		err = attempt(func() status {
			return C.percentiles_try_Roster_set(nil, roster, C.int64_t(at), C.percentiles_CopiedNameTaken{value: &copied})
		})
		if err != nil {
			return err // This needs no memory, so only a fault in the library could abort it.
		}
	}
	return nil
}

// Report hands in a server's summary for a period, as its bytes. Reports may come late and in any
// order. The same bytes again are a repeat, which succeeds and changes nothing.
//
// It refuses these, in this order: a period that could still be opened (ErrNotOpenYet), any other
// that isn't kept (ErrNotKept), a name that's not on its roster (ErrNotOnRoster), bytes that an empty
// summary's Merge would refuse, and different bytes from a server that was already heard for the
// period (ErrConflict). After ErrNotOpenYet, hand the report in again once its period is open.
func (c *Collector) Report(name string, period int64, data []byte) (isRepeat bool, err error) {
	var report C.percentiles_Report
	err = c.edit(func(h *collectorHandle) (err error) {
		isRepeat, err = makeReport(h, name, period, data, &report)
		return err
	}, func(h *collectorHandle) error {
		if isRepeat {
			return nil
		}
		return command(func(result *C.percentiles_NothingOrProblem) status {
			return C.percentiles_try_Collector_file(nil, h, nameOf(name), C.int64_t(period),
				C.percentiles_ReportTaken{value: &report}, result)
		})
	})
	return isRepeat, err
}

// makeReport checks a server's bytes in a scratch heap. Unless they're a repeat, it copies the
// report out of that heap.
func makeReport(h *collectorHandle, name string, period int64, data []byte, report *C.percentiles_Report) (isRepeat bool, err error) {
	scratch, err := newScratch()
	if err != nil {
		return false, err
	}
	defer scratch.free()

	vetted, err := request[C.percentiles_ReportOrNone](func(result *C.percentiles_ReportOrNoneOrProblem) status {
		return C.percentiles_try_Collector_vet(scratch.heap, h, nameOf(name), C.int64_t(period), bytesOf(data), result)
	})
	if err != nil {
		return false, err
	}
	if !vetted.is_some {
		return true, nil
	}
	return false, attempt(func() status { return C.percentiles_try_Report_duplicate(nil, &vetted.value, report) })
}

// Retire takes a server that has been switched off out of the roster of period first, and of each
// later one that's kept. It returns how many missing reports that wrote off. The server still owes
// any earlier ones, and may be on the roster of a period that's opened afterwards. It stays on the
// roster of a period that it has already reported for, and that report still counts.
//
// It refuses these, in this order: a period that isn't kept (ErrNotKept), a name that's not on that
// period's roster or was already retired from it (ErrNotOnRoster), and leaving a period with no names
// (ErrBadRoster). So sending a successful retirement again never changes anything.
func (c *Collector) Retire(name string, first int64) (writtenOff int, err error) {
	var count *C.int64_t
	err = c.edit(nil, func(h *collectorHandle) (err error) {
		count, err = request[C.int64_t](func(result *C.percentiles_IntOrProblem) status {
			return C.percentiles_try_Collector_retire(nil, h, nameOf(name), C.int64_t(first), result)
		})
		return err
	})
	if err != nil {
		return 0, err
	}
	return int(*count), nil
}
