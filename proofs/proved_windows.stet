// Lemmas for proved_windows.stet, which connect a collector's reports to the times in them.

part of proved

spec fn entries_within(kept: [Period], window: Window, only: [u8]?) -> [Entry] {
  entries_in(kept.filter(period => window.has(period.number)), only)
}

proof fn entries_join(a: [Period], b: [Period], window: Window, only: [u8]?) {
  claim entries_within(a + b, window, only)
    == entries_within(a, window, only) + entries_within(b, window, only)
}

proof fn opening_keeps_entries(before: [Period], after: [Period], window: Window, only: [u8]?) {
  require is_in_order(before), is_in_order(after), 1 <= after.size <= before.size + 1
  require identical(after[..after.size - 1], before[before.size + 1 - after.size..])
  require every period in before { period.number < after[after.size - 1].number }
  require every seat in after[after.size - 1].seats { seat.standing is :owed }
  claim if after[0].number <= window.first {
    entries_within(after, window, only) == entries_within(before, window, only)
  }

  if after[0].number <= window.first {
    forgotten = before.size + 1 - after.size
    opened = after[after.size - 1]
    prove opened.entries(only).size == 0
    prove entries_within(before[..forgotten], window, only).size == 0
    entries_join(before[forgotten..], [opened], window, only)
  }
}

// Whether `after` counts what `before` and `added` do together.
spec fn adds(before: [Entry], added: [Entry], after: [Entry]) -> Bool {
  total_of(after) == total_of(before) + total_of(added) and every bucket: Int {
    total_in(bucket, after) == total_in(bucket, before) + total_in(bucket, added)
  }
}

proof fn filling_a_seat_adds_entries(before: Period, after: Period, place: Int, only: [u8]?) {
  require 0 <= place < before.seats.size == after.seats.size, before.seats[place].standing is :owed
  require every other, seat in before.seats {
    other == place or identical(after.seats[other], seat)
  }

  claim adds(before.entries(only), after.seats[place].entries(only), after.entries(only))

  left = before.seats[..place]
  right = before.seats[place + 1..]
  prove identical(after.seats, left + [after.seats[place]] + right)
  prove before.entries(only)
    == left.flat_map(seat => seat.entries(only)) + right.flat_map(seat => seat.entries(only))
  prove after.entries(only)
    == left.flat_map(seat => seat.entries(only))
      + after.seats[place].entries(only)
      + right.flat_map(seat => seat.entries(only))
}

proof fn entries_around(kept: [Period], at: Int, window: Window, only: [u8]?) {
  require 0 <= at < kept.size
  claim entries_within(kept, window, only)
    == entries_within(kept[..at], window, only)
      + (if window.has(kept[at].number) { kept[at].entries(only) } else { [] })
      + entries_within(kept[at + 1..], window, only)

  prove identical(kept, kept[..at] + [kept[at]] + kept[at + 1..])
}

proof fn filing_adds_entries(
  before: [Period],
  after: [Period],
  number: Int,
  name: [u8],
  filing: Filing,
  window: Window,
  only: [u8]?,
) {
  require is_in_order(before), every period in before { is_roster(period.seats) }
  require differs_by_filing(before, after, number, name, filing)
  require any period in before {
    period.number == number
      and any seat in period.seats { seat.name == name and seat.standing is :owed }
  }

  claim adds(
    entries_within(before, window, only),
    if window.has(number) and (only is none or only == name) {
      filing.report.packet.entries
    } else {
      []
    },
    entries_within(after, window, only),
  )

  at = before.find_where(period => period.number == number) else never
  place = before[at].seats.find_where(seat => seat.name == name) else never
  prove every other, period in before { other == at or identical(after[other].seats, period.seats) }
  prove identical(after[..at], before[..at]) and identical(after[at + 1..], before[at + 1..])
  filling_a_seat_adds_entries(before[at], after[at], place, only)
  entries_around(before, at, window, only)
  entries_around(after, at, window, only)
}

proof fn retiring_keeps_entries(
  before: [Period],
  after: [Period],
  name: [u8],
  first: Int,
  window: Window,
  only: [u8]?,
) {
  require differs_by_retirement(before, after, name, first)
  claim entries_within(after, window, only) == entries_within(before, window, only)

  if before.size > 0 {
    last = before.size - 1
    retiring_keeps_entries(before[..last], after[..last], name, first, window, only)
    retiring_keeps_a_periods_entries(before[last], after[last], name, first, 0, only)
    entries_around(before, last, window, only)
  }
}

// These two count the responses in the chosen buckets that come before `end`.
spec fn chosen_entries(entries: [Entry], end: Int, is_chosen: fn(Int) -> Bool) -> Int {
  entries.sum(entry => if entry.bucket < end and is_chosen(entry.bucket) { entry.count } else { 0 })
}

spec fn chosen_times(
  precision: Precision,
  times: [Int],
  end: Int,
  is_chosen: fn(Int) -> Bool,
) -> Int {
  times.count(time => {
    0 <= time <= Int.max_value()
      and buckets.holding(precision, time) < end
      and is_chosen(buckets.holding(precision, time))
  })
}

proof fn chosen_buckets_agree(
  entries: [Entry],
  precision: Precision,
  times: [Int],
  end: Int,
  is_chosen: fn(Int) -> Bool,
) {
  require stands_for(entries, precision, times), 0 <= end <= buckets.count(precision)
  claim chosen_entries(entries, end, is_chosen) == chosen_times(precision, times, end, is_chosen)

  if end > 0 {
    last = end - 1
    chosen_buckets_agree(entries, precision, times, last, is_chosen)

    // One more bucket adds as many responses to the entries as it has times.
    added = if is_chosen(last) { total_in(last, entries) } else { 0 }
    prove chosen_entries(entries, end, is_chosen)
      == chosen_entries(entries, last, is_chosen) + added
  }
}

proof fn counts_over(entries: [Entry], precision: Precision, times: [Int], limit: Int) {
  require stands_for(entries, precision, times)
  claim wholly_over(precision, limit, entries)
    == times.count(time => start_of(precision, time) > limit)
  claim partly_over(precision, limit, entries)
    == times.count(time => end_of(precision, time) > limit)

  end = buckets.count(precision)
  chosen_buckets_agree(
    entries,
    precision,
    times,
    end,
    bucket => 0 <= bucket < buckets.count(precision) and buckets.lowest(precision, bucket) > limit,
  )
  chosen_buckets_agree(
    entries,
    precision,
    times,
    end,
    bucket => 0 <= bucket < buckets.count(precision) and buckets.highest(precision, bucket) > limit,
  )
}
