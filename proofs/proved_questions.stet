// Lemmas for proved_questions.stet, which connect a question's steps to the collector as it was
// when the question began.

part of proved

// Whether each of the first `steps` steps finds its period.
spec fn is_kept_for(later: [Collector], window: Window, steps: Int) -> Bool {
  every at, now in later { at >= steps or now.keeps(window.first + at) }
}

proof fn a_window_has_each_number(asked: Collector, window: Window) {
  require asked.covers(window)
  claim asked.within(window).size == window.last - window.first + 1
  claim asked.within(window).size <= asked.periods().size
  claim every at, period in asked.within(window) { period.number == window.first + at }

  prove identical(asked.periods_in(window), asked.within(window))
}

proof fn a_step_recalls_its_period(now: Collector, asked: Collector, window: Window, at: Int) {
  require follows(now, asked), asked.covers(window), 0 <= at < asked.within(window).size
  claim every period in now.periods() {
    if period.number == window.first + at {
      recalls(period, asked.within(window)[at], asked.moment)
    }
  }

  a_window_has_each_number(asked, window)
  prove any period in asked.periods() { identical(period, asked.within(window)[at]) }
}

proof fn one_more_period(kept: [Period], at: Int, only: [u8]?) {
  require 0 <= at < kept.size
  claim entries_in(kept[..at + 1], only) == entries_in(kept[..at], only) + kept[at].entries(only)
  claim total_of(entries_in(kept[..at], only)) + total_of(kept[at].entries(only))
    <= total_of(entries_in(kept, only))

  prove entries_in(kept, only)
    == entries_in(kept[..at], only) + kept[at].entries(only) + entries_in(kept[at + 1..], only)
  prove total_of(entries_in(kept[at + 1..], only)) >= 0
}

proof fn all_is_heard_by_now(period: Period, moment: Int, only: [u8]?) {
  require every seat in period.seats { seat.standing is :owed or seat.was_heard_at(moment) }
  claim period.entries_at(moment, only) == period.entries(only)

  flat_map_same(
    period.seats,
    seat => seat.entries_at(moment, only),
    period.seats,
    seat => seat.entries(only),
  )
}

// Whether a change to a period added no name, and left what it had heard at that moment alone.
spec fn keeps_the_past(before: Period, after: Period, moment: Int) -> Bool {
  after.number == before.number
    and (every seat in after.seats { before.lists(seat.name) })
    and after.entries_at(moment, none) == before.entries_at(moment, none)
    and every name: Name {
      after.entries_at(moment, name) == before.entries_at(moment, name)
    }
}

proof fn still_follows(before: Collector, after: Collector, asked: Collector) {
  require follows(before, asked), after.precision == before.precision, after.moment >= before.moment
  require after.periods().size == before.periods().size
  require every at, period in before.periods() {
    keeps_the_past(period, after.periods()[at], asked.moment)
  }

  claim follows(after, asked)
}

proof fn filing_keeps_the_past(
  before: [Period],
  after: [Period],
  number: Int,
  name: [u8],
  filing: Filing,
  at: Int,
  moment: Int,
  only: [u8]?,
) {
  require differs_by_filing(before, after, number, name, filing),
    0 <= at < before.size,
    filing.moment >= moment
  require every seat in before[at].seats {
    before[at].number != number or seat.name != name or seat.standing is :owed
  }

  claim after[at].entries_at(moment, only) == before[at].entries_at(moment, only)
  claim every seat in after[at].seats { before[at].lists(seat.name) }

  flat_map_same(
    after[at].seats,
    seat => seat.entries_at(moment, only),
    before[at].seats,
    seat => seat.entries_at(moment, only),
  )
}

proof fn retiring_keeps_a_periods_entries(
  before: Period,
  after: Period,
  name: [u8],
  first: Int,
  moment: Int,
  only: [u8]?,
) {
  require identical(after.seats, before.seats_after(name, first))
  claim after.entries(only) == before.entries(only)
  claim after.entries_at(moment, only) == before.entries_at(moment, only)
  claim every seat in after.seats { before.lists(seat.name) }

  if before.number == first and not before.is_owed(name) {
    flat_map_same(after.seats, seat => seat.entries(only), before.seats, seat => seat.entries(only))
    flat_map_same(
      after.seats,
      seat => seat.entries_at(moment, only),
      before.seats,
      seat => seat.entries_at(moment, only),
    )
  } else {
    filter_flat_map(
      before.seats,
      seat => seat.name != name or seat.standing is not :owed,
      seat => seat.entries(only),
    )
    filter_flat_map(
      before.seats,
      seat => seat.name != name or seat.standing is not :owed,
      seat => seat.entries_at(moment, only),
    )
  }
}
