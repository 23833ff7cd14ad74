// The rules in NOTES.md about a collector, stated about the response times themselves.
//
// A new collector has heard no times, opening a period adds none, a report adds its own once, and
// retiring a server loses none. So those laws say what a window has heard after any run of calls,
// and the rest say how it's answered.

part of proved

// Whether these are the times that a window has heard, from one name or from everyone.
pub spec fn has_heard(collector: Collector, window: Window, only: [u8]?, times: [Int]) -> Bool {
  stands_for(entries_in(collector.within(window), only), collector.precision, times)
}

// Whether the entries count the times in each bucket.
pub spec fn stands_for(entries: [Entry], precision: Precision, times: [Int]) -> Bool {
  total_of(entries) == times.size
    and (every time in times { 0 <= time <= Int.max_value() })
    and every bucket in 0..buckets.count(precision) {
      total_in(bucket, entries) == count_in(precision, bucket, times)
    }
}

pub proof fn a_window_that_has_no_periods_yet_has_heard_nothing(
  collector: Collector,
  window: Window,
  only: [u8]?,
) {
  require every period in collector.periods() { period.number < window.first }
  claim has_heard(collector, window, only, [])
}

pub fn opening_a_period_changes_no_windows_times(
  take collector: Collector,
  window: Window,
  only: [u8]?,
  times: [Int],
  number: Int,
  take roster: Roster,
) -> ProofOnly<Bool> {
  proved require has_heard(collector, window, only, times)
  claim result

  spec before = collector.periods()
  collector.open(number, roster, collector.room()) catch _ {
    return proof_only(has_heard(collector, window, only, times))
  }

  // A window that has lost its first period is refused from then on.
  proof opening_keeps_entries(before, collector.periods(), window, only)
  proof_only(
    has_heard(collector, window, only, times)
      or every period in collector.periods() { period.number > window.first },
  )
}

// Makes the calls that a host does to hand in a report, and returns whether it was a repeat.
pub fn hand_in(edit collector: Collector, name: [u8], number: Int, data: [u8]) -> Bool
    fails Problem {
  spec is_new = is_report(data, old collector.precision)
    and (old collector).is_owed(number, name)
    and old collector.moment < Int.max_value()

  // A report that's owed is always accepted, and nothing else changes anything.
  claim (succeeds and not result) == is_new
  claim if not is_new { identical(collector, old collector) }
  claim collector.precision == old collector.precision

  // Its server can't be heard again for that period.
  claim if succeeds { not collector.is_owed(number, name) }

  report = collector.vet(name, number, data) else return true
  collector.file(name, number, report.duplicate())
  false
}

pub fn a_report_counts_once_in_each_window_that_has_it(
  take collector: Collector,
  window: Window,
  only: [u8]?,
  earlier: [Int],
  name: [u8],
  number: Int,
  server: Summary,
  times: [Int],
) -> ProofOnly<Bool> {
  proved require has_heard(collector, window, only, earlier), summarizes(server, times)
  claim result

  spec before = collector.periods()
  spec is_counted = collector.is_owed(number, name)
    and collector.moment < Int.max_value()
    and server.precision == collector.precision
    and window.has(number)
    and (only is none or only == name)

  vetted = collector.vet(name, number, server.to_bytes()) catch _ {
    return proof_only(not is_counted)
  }

  report = vetted else return proof_only(not is_counted)
  spec filed = Filing { report, moment: collector.moment }
  collector.file(name, number, report.duplicate()) catch _ { return proof_only(not is_counted) }
  proof filing_adds_entries(before, collector.periods(), number, name, filed, window, only)
  proof_only(has_heard(collector, window, only, if is_counted { earlier + times } else { earlier }))
}

pub fn retiring_a_server_changes_no_windows_times(
  take collector: Collector,
  window: Window,
  only: [u8]?,
  times: [Int],
  name: [u8],
  first: Int,
) -> ProofOnly<Bool> {
  proved require has_heard(collector, window, only, times)
  claim result

  spec before = collector.periods()
  _ = collector.retire(name, first) catch _ {
    return proof_only(has_heard(collector, window, only, times))
  }

  proof retiring_keeps_entries(before, collector.periods(), name, first, window, only)
  proof_only(has_heard(collector, window, only, times))
}

// So whatever order the reports came in, the laws about a summary of those times hold of these.
pub proof fn what_was_heard_summarizes_the_times(
  collector: Collector,
  later: [Collector],
  window: Window,
  name: [u8],
  times: [Int],
) {
  require all_follow(later, collector)
  require stays_kept(collector, later, window), times.size <= Int.max_value()
  claim if has_heard(collector, window, none, times) {
    summarizes(heard(collector, later, window), times)
  }

  claim if has_heard(collector, window, name, times) and is_listed(collector.within(window), name) {
    summarizes(heard_from(collector, later, window, name), times)
  }
}

// Nobody is told about a part of the fleet as if it were the whole.
pub proof fn a_windows_verdict_can_be_trusted(
  collector: Collector,
  later: [Collector],
  window: Window,
  times: [Int],
  percent: Percent,
  limit: Int,
) {
  require all_follow(later, collector)
  require has_heard(collector, window, none, times)
  claim if check(collector, later, window, percent, limit) returns verdict {
    (verdict == :incomplete) == not collector.missing(window).is_empty()
  }

  claim if check(collector, later, window, percent, limit) returns verdict
      and verdict != :incomplete {
    every number in window.first..=window.last {
      collector.keeps(number) and every name: Name { not collector.is_owed(number, name) }
    }
  }

  claim if check(collector, later, window, percent, limit) returns verdict {
    (if verdict == :met { meets(times, percent, limit) })
      and (if verdict == :missed { not meets(times, percent, limit) })
  }

  if check(collector, later, window, percent, limit) returns verdict and verdict != :incomplete {
    a_verdict_is_never_wrong(heard(collector, later, window), times, percent, limit)
  }
}

pub proof fn the_slow_responses_are_between_a_servers_counts(
  collector: Collector,
  later: [Collector],
  window: Window,
  limit: Int,
  tally: Tally,
  times: [Int],
) {
  require all_follow(later, collector)
  require slowest(collector, later, window, limit) returns tallies and tallies.has(tally)
  require has_heard(collector, window, tally.name, times)

  spec precision = collector.precision

  claim tally.heard == times.size
  claim tally.surely_over <= times.count(time => time > limit) <= tally.possibly_over

  // The counts are as close as the buckets allow.
  claim tally.surely_over == times.count(time => start_of(precision, time) > limit)
  claim tally.possibly_over == times.count(time => end_of(precision, time) > limit)

  entries = entries_in(collector.within(window), tally.name)
  counts_over(entries, precision, times, limit)
}

// The shortest and the longest time in the same bucket as this one.
pub spec fn start_of(precision: Precision, time: Int) -> Int {
  if 0 <= time <= Int.max_value() {
    buckets.lowest(precision, buckets.holding(precision, time))
  } else {
    time
  }
}

pub spec fn end_of(precision: Precision, time: Int) -> Int {
  if 0 <= time <= Int.max_value() {
    buckets.highest(precision, buckets.holding(precision, time))
  } else {
    time
  }
}
