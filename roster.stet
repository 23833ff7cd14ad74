// How a host builds the roster for a new period. Each call allocates at most one block, for the
// reason that collector.stet gives.

import sorted
import ./outcomes { Problem }
import ./periods { Name, Seat, is_roster }

must not panic

// The names for a period that's about to be opened. Each is empty until it's set.
pub type Roster { pub readonly seats: List<Seat> }
  claim every seat in @seats { seat.standing is :owed }

export fn Roster.new(size: Size) -> Roster {
  claim terminates
  claim result.seats.size == size

  Roster { seats: List.filled_by(size, _ => Seat { name: [] }) }
}

// A name in the library's memory, for `Roster.set`. It's a handle, since the C header may allocate
// to pass on a plain list.
pub type CopiedName { pub readonly bytes: Name }

export fn copy_name(name: [u8]) -> CopiedName {
  claim terminates
  claim result.bytes == name

  CopiedName { bytes: name }
}

export fn Roster.set(edit self, at: Size, take name: CopiedName) {
  require at < @seats.size
  claim terminates
  claim never allocates
  claim identical(@seats, (old @seats).with_item_at(at, Seat { name: old name.bytes }))

  @seats[at].name = take name.bytes
}

// Returns the seats in order of name, if there are one or more distinct, nonempty names.
pub fn Roster.into_seats(take self) -> List<Seat> fails Problem {
  claim if succeeds { is_roster(result) and is_permutation(result, old @seats) }
  claim if succeeds {
    every seat in result { seat.standing is :owed }
  }

  var seats = take @seats
  sorted.sort_unstable(edit seats, (a, b) => a.name < b.name)
  if seats.is_empty() or seats.any(seat => seat.name.is_empty()) { fail :bad_roster }
  for at in 1..seats.size {
    if not (seats[at - 1].name < seats[at].name) { fail :bad_roster }
  }

  seats
}
