// Lemmas for questions.stet, about the seats that a step has read so far.

part of questions

// The entries that the seats before this one had at a moment.
pub spec fn entries_before(period: Period, moment: Int, only: [u8]?, place: Int) -> [Entry] {
  require 0 <= place <= period.seats.size

  period.seats[..place].flat_map(seat => seat.entries_at(moment, only))
}

// So if part of a period is too many to add up, then so is all of it.
proof fn a_part_is_no_larger(period: Period, moment: Int, only: [u8]?, place: Int) {
  require 0 <= place < period.seats.size
  claim total_of(entries_before(period, moment, only, place))
      + total_of(period.seats[place].entries_at(moment, only))
    <= total_of(period.entries_at(moment, only))
}
