// One period of a collector: who is on its roster, and what each of them has reported.

import ./outcomes { Problem }
import ./report { Report }
import ./summary { Count }
import ./wire { Entry }

must not panic

// A server's name, which needn't be text.
pub type Name = List<u8>

// A server's place on one period's roster.
pub data Seat { name: Name, standing: Standing = :owed }

pub type Standing =
  // The server's report hasn't come.
  | owed
  | heard(Filing)
  // It was heard, and then retired with this period as the first. Its seat stays, since its report
  // has to count, so only this case shows that the same retirement would be a repeat.
  | heard_and_retired(Filing)

// A report that was accepted, and the collector's moment just before it was.
pub data Filing { report: Report, moment: Count }

pub fn Seat.filing(self) -> read Filing? {
  // The code and its spec functions both call this, so a slip here would change them alike.
  claim (result is none) == (@standing is :owed)
  claim if result is some(found) {
    identical(@standing, :heard(found)) or identical(@standing, :heard_and_retired(found))
  }

  match @standing {
    :owed => none
    :heard(filing) | :heard_and_retired(filing) => filing
  }
}

// Whether the seat is this name's. No name stands for everyone.
pub fn Seat.is_for(self, only: [u8]?) -> Bool {
  name = only else return true
  @name == name
}

// The buckets that a seat adds to a question about one name, or about everyone.
pub spec fn Seat.entries(self, only: [u8]?) -> [Entry] {
  if (only is none or only == @name) and @filing() is some(filing) {
    filing.report.packet.entries
  } else {
    []
  }
}

pub spec fn Seat.was_heard_at(self, moment: Int) -> Bool {
  @filing() is some(filing) and filing.moment < moment
}

pub spec fn Seat.entries_at(self, moment: Int, only: [u8]?) -> [Entry] {
  if @was_heard_at(moment) { @entries(only) } else { [] }
}

// Its seats are in order of name.
pub data Period { number: Number, seats: List<Seat> }

pub type Number = Int where 0 <= it

// Whether there are one or more nonempty names, in order and with none twice.
pub spec fn is_roster(seats: [Seat]) -> Bool {
  seats.size > 0 and (every seat in seats { seat.name.size > 0 }) and every later in 0..seats.size {
    every earlier in 0..later { seats[earlier].name < seats[later].name }
  }
}

pub spec fn Period.lists(self, name: [u8]) -> Bool {
  any seat in @seats { seat.name == name }
}

pub spec fn Period.is_owed(self, name: [u8]) -> Bool {
  any seat in @seats { seat.name == name and seat.standing is :owed }
}

// The seats that are left once this name's missing report is written off.
pub spec fn Period.seats_without(self, name: [u8]) -> [Seat] {
  @seats.filter(seat => seat.name != name or seat.standing is not :owed)
}

// The seats that are left once this name is retired from period `first` on.
pub spec fn Period.seats_after(self, name: [u8], first: Int) -> [Seat] {
  if @number < first {
    @seats
  } else if @number == first and not @is_owed(name) {
    @seats.map(seat => seat.marked_if(name))
  } else {
    @seats_without(name)
  }
}

pub spec fn Seat.marked_if(self, name: [u8]) -> Seat {
  if @name == name and @standing is :heard(filing) {
    Seat { ..self, standing: :heard_and_retired(filing) }
  } else {
    self
  }
}

pub spec fn Period.entries(self, only: [u8]?) -> [Entry] {
  @seats.flat_map(seat => seat.entries(only))
}

pub spec fn Period.entries_at(self, moment: Int, only: [u8]?) -> [Entry] {
  @seats.flat_map(seat => seat.entries_at(moment, only))
}

pub spec fn Period.is_at_precision(self, precision: Int) -> Bool {
  every seat in @seats {
    if seat.filing() is some(filing) { filing.report.precision == precision }
  }
}

// Returns a name's position on the roster.
pub fn Period.find(self, name: [u8]) -> Size fails Problem {
  proved require is_roster(@seats)
  claim if @lists(name) { succeeds } else { fails :not_on_roster }
  claim if succeeds { result < @seats.size and @seats[result].name == name }

  at = @seats.partition_point(seat => seat.name[..] < name)
  if at == @seats.size or @seats[at].name != name { fail :not_on_roster }
  at
}

// Whether the name is on the roster, and hasn't already been retired from this period.
pub spec fn Period.lists_unretired(self, name: [u8]) -> Bool {
  any seat in @seats {
    seat.name == name and seat.standing is not :heard_and_retired(_)
  }
}

// Refuses a retirement from this period on if the name isn't on the roster, or if it's a repeat.
// The two look alike, since `retire` either takes the name's seat away or marks it.
pub fn Period.vet_retirement(self, name: [u8]) fails Problem {
  proved require is_roster(@seats)
  claim if @lists_unretired(name) { succeeds } else { fails :not_on_roster }

  if @seats[@find(name)].standing is :heard_and_retired(_) { fail :not_on_roster }
}

// Whether this is the roster's only name, and its report is missing.
pub fn Period.would_be_emptied(self, name: [u8]) -> Bool {
  proved require is_roster(@seats)
  claim result == (@seats_without(name).size == 0)

  @seats.size == 1 and @seats[0].name == name and @seats[0].standing is :owed
}

// Takes a name off the roster if its report is missing, and returns whether it did.
pub fn Period.retire(edit self, name: [u8], first: Int) -> Bool {
  proved require is_roster(@seats), @number >= first, @seats_without(name).size > 0
  claim result == (old self).is_owed(name)
  claim @number == old @number and identical(@seats, (old self).seats_after(name, first))
  claim is_roster(@seats)

  at = @find(name) catch _ { return false }
  if @seats[at].standing is :owed {
    @seats.remove(at)
    return true
  }

  if @number == first { @seats[at].mark_retired() }
  false
}

fn Seat.mark_retired(edit self) {
  // The filing is moved to its new case, since a copy would allocate.
  @standing = match replace(edit @standing, :owed) {
    :owed => :owed
    :heard(filing) | :heard_and_retired(filing) => :heard_and_retired(filing)
  }
}
