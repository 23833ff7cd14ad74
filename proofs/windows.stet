// Lemmas about the run of periods that a window picks out.

part of collector

proof fn numbers_rise(kept: [Period], from: Int, to: Int) {
  require is_in_order(kept), 0 <= from <= to < kept.size
  claim kept[to].number - kept[from].number >= to - from

  if from < to { numbers_rise(kept, from, to - 1) }
}

spec fn has_number(kept: [Period], number: Int) -> Bool {
  any period in kept { period.number == number }
}

proof fn a_short_run_skips_nothing(kept: [Period], from: Int, to: Int, number: Int) {
  require is_in_order(kept), 0 <= from <= to < kept.size
  require kept[to].number - kept[from].number == to - from
  require kept[from].number <= number <= kept[to].number
  claim has_number(kept, number)

  at = from + number - kept[from].number
  numbers_rise(kept, from, at)
}

// Returns a number that a longer run skips.
spec fn skipped(kept: [Period], from: Int, to: Int) -> Int {
  require is_in_order(kept), 0 <= from <= to < kept.size
  require kept[to].number - kept[from].number > to - from
  decreases to - from
  claim kept[from].number < result < kept[to].number and not has_number(kept, result)

  next = kept[from].number + 1
  if kept[from + 1].number > next { next } else { skipped(kept, from + 1, to) }
}

// A window is covered exactly if its ends are as far apart as their positions are.
proof fn covers_if_none_is_skipped(collector: Collector, window: Window, from: Int, to: Int) {
  require 0 <= from <= to < collector.periods().size
  require collector.periods()[from].number == window.first
  require collector.periods()[to].number == window.last
  claim collector.covers(window) == (to - from == window.last - window.first)

  kept = collector.periods()
  numbers_rise(kept, from, to)
  if to - from == window.last - window.first {
    prove every number in window.first..=window.last { collector.keeps(number) } by {
      a_short_run_skips_nothing(kept, from, to, number)
    }
  } else {
    prove not collector.keeps(skipped(kept, from, to))
  }
}

proof fn a_window_is_a_run(kept: [Period], window: Window, from: Int, to: Int) {
  require is_in_order(kept), 0 <= from <= to < kept.size
  require kept[from].number == window.first, kept[to].number == window.last
  claim identical(kept.filter(period => window.has(period.number)), kept[from..to + 1])

  prove kept[..from].filter(period => window.has(period.number)).size == 0
  prove kept[to + 1..].filter(period => window.has(period.number)).size == 0
}

// The entries of the seats that come before this one, in these periods.
spec fn entries_before(kept: [Period], only: [u8]?, at: Int, place: Int) -> [Entry] {
  require 0 <= at < kept.size, 0 <= place <= kept[at].seats.size

  entries_in(kept[..at], only) + kept[at].seats[..place].flat_map(seat => seat.entries(only))
}

// So if part of a window is too many to add up, then so is all of it.
proof fn a_part_is_no_larger(kept: [Period], only: [u8]?, at: Int, place: Int) {
  require 0 <= at < kept.size, 0 <= place < kept[at].seats.size
  claim total_of(entries_before(kept, only, at, place))
      + total_of(kept[at].seats[place].entries(only))
    <= total_of(entries_in(kept, only))

  seats = kept[at].seats
  rest = seats[place + 1..].flat_map(seat => seat.entries(only))
  prove kept[at].entries(only)
    == seats[..place].flat_map(seat => seat.entries(only)) + seats[place].entries(only) + rest
  prove entries_in(kept, only)
    == entries_in(kept[..at], only) + kept[at].entries(only) + entries_in(kept[at + 1..], only)
  prove total_of(rest) >= 0 and total_of(entries_in(kept[at + 1..], only)) >= 0
}

spec fn has_every_name(tallies: Map<Name, Tally>, kept: [Period]) -> Bool {
  every period in kept {
    every seat in period.seats { tallies.has(seat.name) }
  }
}

// A name that has no tally yet has no entries either.
spec fn is_tallied(found: Tally?, precision: Precision, limit: Int, entries: [Entry]) -> Bool {
  if found is some(tally) { tally.counts(precision, limit, entries) } else { entries.size == 0 }
}
