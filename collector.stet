// Keeps each server's report for the last few periods, and says which are missing.
//
// A call that runs out of memory loses what it was editing, and leaks what it had allocated. So
// whatever a collector keeps is made beforehand, by calls that allocate one block each, and is then
// moved in by a call that allocates nothing.

part proofs/collector

import ./buckets { Precision }
import ./outcomes { Problem }
import ./periods { Filing, Name, Period, Seat, is_roster }
import ./queue { Queue, Room }
import ./report { Report, is_report }
import ./roster { Roster }
import ./summary { Count, Percent, Summary, precision_for }

must not panic

// As with a Summary, no method that edits one may allocate.
pub type Collector {
  pub readonly precision: Precision,
  pub readonly keep: Int,
  // A collector's only clock, which is how many reports it has ever accepted. Each report and each
  // question notes it, so that a question can leave out the reports that came after it began.
  pub readonly moment: Count = 0,
  queue: Queue,
} where keep >= 1
  claim @queue.items().size <= @keep and is_in_order(@queue.items())
  claim every period in @queue.items() { is_roster(period.seats) }
  claim every period in @queue.items() { period.is_at_precision(@precision) }
  claim all_came_before(@queue.items(), @moment)

pub spec fn is_in_order(kept: [Period]) -> Bool {
  every later in 0..kept.size {
    every earlier in 0..later { kept[earlier].number < kept[later].number }
  }
}

pub spec fn all_came_before(kept: [Period], moment: Int) -> Bool {
  every period in kept {
    every seat in period.seats {
      if seat.filing() is some(filing) { filing.moment < moment }
    }
  }
}

// The periods from `first` to `last`, inclusive.
pub data Window { first: Int, last: Int }

pub spec fn Window.has(self, number: Int) -> Bool { @first <= number <= @last }

// A report that hasn't come.
pub data Owed { period: Int, name: Name }

// Returns a collector for summaries that were made for `error`, which keeps `keep` periods.
export fn Collector.new(error: Percent, keep: Int) -> Collector fails Problem {
  claim terminates
  claim succeeds == (0.01 <= error <= 100 and keep >= 1)
  claim if succeeds { result.precision == Summary(error).precision }
  claim if succeeds {
    result.keep == keep and result.moment == 0 and result.periods().is_empty()
  }

  precision = precision_for(error)
  if keep < 1 { fail :bad_keep }
  Collector { precision, keep, queue: Queue() }
}

// Returns the periods that are kept, in order of number.
pub fn Collector.periods(self) -> [Period] { @queue.items() }

pub spec fn Collector.keeps(self, number: Int) -> Bool {
  any period in @periods() { period.number == number }
}

pub spec fn Collector.could_open(self, number: Int) -> Bool {
  number >= 0 and every period in @periods() { period.number < number }
}

fn Collector.is_to_come(self, number: Int) -> Bool {
  claim result == @could_open(number)

  newest = @periods().last() else return number >= 0
  number > newest.number
}

// Returns the memory that the next `open` needs.
export fn Collector.room(self) -> Room {
  claim terminates
  claim @queue.can_push(result)

  @queue.room()
}

// Opens a period, and forgets the oldest if that's one too many.
export fn Collector.open(edit self, number: Int, take roster: Roster, take room: Room)
    fails Problem {
  require @queue.can_push(room)
  claim terminates
  claim never allocates
  claim if fails { identical(self, old self) }
  claim @precision == old @precision and @keep == old @keep and @moment == old @moment

  spec before = (old self).periods()

  claim (fails :bad_period) == not (old self).could_open(number)
  claim if succeeds {
    @periods().size == min(before.size + 1, @keep)
      and identical(@periods()[..@periods().size - 1], before[before.size + 1 - @periods().size..])
  }

  // The new period has the roster's names, and none of them has been heard.
  claim if succeeds {
    @periods().last() is some(opened)
      and opened.number == number
      and is_permutation(opened.seats, old roster.seats)
      and every seat in opened.seats { seat.standing is :owed }
  }

  if not @is_to_come(number) { fail :bad_period }
  @queue.push(Period { number, seats: roster.into_seats() }, room)
  if @queue.items().size > @keep { @queue.forget_oldest() }
}

// Returns a period's position among those that are kept.
fn Collector.find(self, number: Int) -> Size fails Problem {
  claim if @keeps(number) { succeeds } else { fails :not_kept }
  claim if succeeds {
    result < @periods().size and @periods()[result].number == number
  }

  kept = @periods()
  at = kept.partition_point(period => period.number < number)
  if at == kept.size or kept[at].number != number { fail :not_kept }
  at
}

pub fn Collector.period(self, number: Int) -> read Period fails Problem {
  claim if @keeps(number) { succeeds } else { fails :not_kept }
  claim if succeeds {
    result.number == number and result.is_at_precision(@precision)
  }

  claim if succeeds {
    any period in @periods() { identical(period, result) }
  }

  @periods()[@find(number)]
}

// Checks a server's bytes for a period. It returns the report for `file`, or none for a repeat.
// That takes memory, so it's a separate call, which edits nothing.
export fn Collector.vet(self, name: [u8], number: Int, data: [u8]) -> Report? fails Problem {
  claim terminates

  // A host is told to try again exactly if `open` would take the number.
  claim (fails :not_open_yet) == @could_open(number)
  claim if not @keeps(number) and not @could_open(number) { fails :not_kept }
  claim every period in @periods() {
    if period.number == number and not period.lists(name) { fails :not_on_roster }
  }

  claim every period in @periods() {
    every seat in period.seats {
      if period.number == number and seat.name == name {
        if not is_report(data, @precision) {
          fails and not (fails :conflict)
        } else if seat.filing() is some(earlier) {
          if earlier.report.bytes == data { succeeds and result is none } else { fails :conflict }
        } else {
          succeeds
            and result is some(fresh)
            and fresh.bytes == data
            and fresh.precision == @precision
        }
      }
    }
  }

  if @is_to_come(number) { fail :not_open_yet }
  period = @period(number)
  seat = period.seats[period.find(name)]
  report = Report.read(data, @precision)
  first = seat.filing() else return report
  if first.report.bytes != data { fail :conflict }
  none
}

// Keeps a report that `vet` returned. A server's first report stands.
export fn Collector.file(edit self, name: [u8], number: Int, take report: Report) fails Problem {
  claim terminates
  claim never allocates
  claim if fails { identical(self, old self) }
  claim @precision == old @precision and @keep == old @keep
  claim succeeds
    == (old report.precision == @precision
      and (old self).is_owed(number, name)
      and old @moment < Int.max_value())
  claim if succeeds { @moment == old @moment + 1 }
  claim if succeeds {
    differs_by_filing((old self).periods(), @periods(), number, name, Filing {
      report: old report,
      moment: old @moment,
    })
  }

  at = @find(number)
  place = @periods()[at].find(name)
  if report.precision != @precision { fail :different_accuracy }
  if @periods()[at].seats[place].standing is not :owed { fail :conflict }
  filing = Filing { report, moment: @moment }
  @moment = @moment.checked_add(1) else fail :too_many
  @queue.item(at).seats[place].standing = :heard(filing)
}

pub spec fn Collector.is_owed(self, number: Int, name: [u8]) -> Bool {
  any period in @periods() {
    period.number == number
      and any seat in period.seats { seat.name == name and seat.standing is :owed }
  }
}

// Whether the only difference is that this name's seat in this period has this filing.
pub spec fn differs_by_filing(
  before: [Period],
  after: [Period],
  number: Int,
  name: [u8],
  filing: Filing,
) -> Bool {
  after.size == before.size and every at, period in before {
    after[at].number == period.number
      and after[at].seats.size == period.seats.size
      and every place, seat in period.seats {
        if period.number == number and seat.name == name {
          identical(after[at].seats[place], Seat { name: seat.name, standing: :heard(filing) })
        } else {
          identical(after[at].seats[place], seat)
        }
      }
  }
}

// Takes a name off the roster of period `first`, and of each later one, and returns how many
// missing reports that wrote off. It stays wherever it has reported, since an accepted report has
// to count. The same retirement is refused if it comes again.
export fn Collector.retire(edit self, name: [u8], first: Int) -> Size fails Problem {
  claim terminates
  claim never allocates
  claim if fails { identical(self, old self) }
  claim @precision == old @precision and @keep == old @keep and @moment == old @moment

  spec before = (old self).periods()

  claim if not (old self).keeps(first) {
    fails :not_kept
  } else if not any period in before { period.number == first and period.lists_unretired(name) } {
    fails :not_on_roster
  } else if any period in before {
    period.number >= first and period.seats_without(name).size == 0
  } {
    fails :bad_roster
  } else {
    succeeds
  }

  claim if succeeds { differs_by_retirement(before, @periods(), name, first) }
  claim if succeeds {
    result == before.count(period => period.number >= first and period.is_owed(name))
  }

  from = @find(first)
  later = @periods()[from..]
  later[0].vet_retirement(name)
  if later.any(period => period.would_be_emptied(name)) { fail :bad_roster }

  var written_off = 0
  for at in from..@periods().size {
    if @queue.item(at).retire(name, first) { written_off += 1 }
  }

  written_off
}

// Whether the only difference is this name's retirement from period `first` on.
pub spec fn differs_by_retirement(
  before: [Period],
  after: [Period],
  name: [u8],
  first: Int,
) -> Bool {
  after.size == before.size and every at, period in before {
    after[at].number == period.number
      and identical(after[at].seats, period.seats_after(name, first))
  }
}

// Whether the window runs forwards, and every number in it is kept.
pub spec fn Collector.covers(self, window: Window) -> Bool {
  window.first <= window.last and every number in window.first..=window.last { @keeps(number) }
}

pub spec fn Collector.within(self, window: Window) -> [Period] {
  @periods().filter(period => window.has(period.number))
}

// Returns a window's periods, if every number in it is kept.
pub fn Collector.periods_in(self, window: Window) -> [Period] fails Problem {
  claim succeeds == @covers(window)
  claim if succeeds { identical(result, @within(window)) }
  claim if succeeds {
    result.size == window.last - window.first + 1 and result.size > 0
  }

  claim if succeeds {
    every at, period in result { period.number == window.first + at }
  }

  if window.first > window.last { fail :backward_window }
  from = @find(window.first)
  to = @find(window.last)
  proof covers_if_none_is_skipped(self, window, from, to)
  proof a_window_is_a_run(@periods(), window, from, to)

  // The numbers only rise, so none is skipped if there are this many.
  if to - from != window.last - window.first { fail :not_kept }
  @periods()[from..to + 1]
}

// Returns each report that a window is still owed, by period and then name.
export fn Collector.missing(self, window: Window) -> List<Owed> fails Problem {
  claim terminates
  claim succeeds == @covers(window)
  claim if succeeds { result.is_empty() == @is_complete(window) }
  claim if succeeds {
    result == @within(window).flat_map(period => {
      period.seats
        .filter(seat => seat.standing is :owed)
        .map(seat => Owed { period: period.number, name: seat.name })
    })
  }

  @periods_in(window).flat_map(period => {
    period.seats.filter_map(seat => {
      if seat.standing is :owed { Owed { period: period.number, name: seat.name } } else { none }
    })
  })
}

// Whether every report that the window is owed has come.
pub spec fn Collector.is_complete(self, window: Window) -> Bool {
  every period in @periods() {
    if window.has(period.number) {
      every seat in period.seats { seat.standing is not :owed }
    }
  }
}
