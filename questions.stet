// The questions that read a window's reports, which can take seconds.
//
// A host begins one, and then calls `step` for each period, and may change the collector between
// those calls. The answer is about the moment when it began: a report that came since was filed at
// that moment or a later one, and one that was there stays until its period is forgotten.

part proofs/questions

import ./buckets { Precision }
import ./collector { Collector, Window }
import ./outcomes { Problem, Verdict }
import ./periods { Name, Period }
import ./summary { Count, Percent, Summary, total_in, total_of, vet_target }
import ./tally { Tally }
import ./wire { Entry }

must not panic

// How far a question has got. It reads the oldest period first, since that's the next to be
// forgotten.
pub data Progress { moment: Count, read_up_to: Int, last: Int }

fn Progress.new(collector: Collector, window: Window) -> Progress fails Problem {
  claim succeeds == collector.covers(window)
  claim if succeeds { result.is_at(collector, window, 0) }

  oldest = collector.periods_in(window)[0]
  Progress { moment: collector.moment, read_up_to: oldest.number - 1, last: window.last }
}

pub fn Progress.is_done(self) -> Bool { @read_up_to >= @last }

// Whether it's a question about this collector's window, and has read this many periods.
pub spec fn Progress.is_at(self, asked: Collector, window: Window, done: Int) -> Bool {
  @moment == asked.moment and @last == window.last and @read_up_to == window.first + done - 1
}

// The buckets of each report in these periods, from one name or from everyone.
pub spec fn entries_in(kept: [Period], only: [u8]?) -> [Entry] {
  kept.flat_map(period => period.entries(only))
}

// Whether the summary holds exactly these buckets.
pub spec fn is_sum_of(summary: Summary, entries: [Entry]) -> Bool {
  summary.total == total_of(entries)
    and every bucket, count in summary.counts { count == total_in(bucket, entries) }
}

// Whether `after` holds what `before` did, and these buckets.
pub spec fn has_gained(before: Summary, added: [Entry], after: Summary) -> Bool {
  after.precision == before.precision
    and after.counts.size == before.counts.size
    and after.total == before.total + total_of(added)
    and every bucket, count in after.counts {
      count == before.counts[bucket] + total_in(bucket, added)
    }
}

// Whether the name is on any of these periods' rosters.
pub spec fn is_listed(kept: [Period], name: [u8]) -> Bool {
  any period in kept { period.lists(name) }
}

// A question that merges the reports of one name, or of everyone.
pub type Sum {
  pub readonly progress: Progress,
  pub readonly only: Name?,
  pub readonly summary: Summary,
}

pub spec fn Sum.is_new(self, asked: Collector, window: Window) -> Bool {
  @progress.is_at(asked, window, 0)
    and @summary.precision == asked.precision
    and is_sum_of(@summary, [])
}

// Begins to add up what was heard in a window from everyone, even if reports are missing.
export fn begin_heard(collector: Collector, window: Window) -> Sum fails Problem {
  claim terminates
  claim succeeds == collector.covers(window)
  claim if succeeds { result.is_new(collector, window) and result.only is none }

  Sum {
    progress: Progress(collector, window),
    only: none,
    summary: Summary.empty(collector.precision),
  }
}

// Begins to add up what was heard in a window from one name on any of its rosters.
export fn begin_heard_from(collector: Collector, window: Window, name: [u8]) -> Sum fails Problem {
  claim terminates
  claim succeeds == (collector.covers(window) and is_listed(collector.within(window), name))
  claim if succeeds {
    result.is_new(collector, window) and result.only is some(only) and only == name
  }

  kept = collector.periods_in(window)
  if not kept.any(period => period.seats.any(seat => seat.name == name)) { fail :not_on_roster }
  var sum = begin_heard(collector, window)
  sum.only = name
  sum
}

// Begins to judge a target. It returns none if a report is missing, so the window is incomplete.
export fn begin_check(collector: Collector, window: Window, percent: Percent, limit: Int) -> Sum?
    fails Problem {
  claim terminates
  claim succeeds == (1 < percent <= 100 and limit >= 0 and collector.covers(window))
  claim if percent <= 1 { fails :bad_percent }
  claim if succeeds { (result is not none) == collector.is_complete(window) }
  claim if succeeds and result is some(sum) { sum.is_new(collector, window) and sum.only is none }

  vet_target(percent, limit)
  kept = collector.periods_in(window)
  if kept.any(period => period.seats.any(seat => seat.standing is :owed)) { return none }
  begin_heard(collector, window)
}

// Merges the next period's reports, and returns whether that was the last.
export fn Sum.step(edit self, collector: Collector) -> Bool fails Problem {
  require not @progress.is_done()

  spec number = old @progress.read_up_to + 1

  claim terminates
  claim if not collector.keeps(number) { fails :not_kept }
  claim @only == old @only
  claim if succeeds {
    @progress.is_one_past(old @progress) and result == @progress.is_done()
  }

  claim if collector.period(number) returns period
      and old @summary.precision == collector.precision {
    added = period.entries_at(old @progress.moment, old @only)
    if old @summary.total + total_of(added) <= Int.max_value() {
      succeeds and has_gained(old @summary, added, @summary)
    } else {
      fails :too_many
    }
  }

  @progress.read_up_to += 1
  merge_period(edit @summary, collector.period(@progress.read_up_to), @progress.moment, @only)
  @progress.is_done()
}

pub spec fn Progress.is_one_past(self, before: Progress) -> Bool {
  @moment == before.moment and @last == before.last and @read_up_to == before.read_up_to + 1
}

fn merge_period(edit summary: Summary, period: Period, moment: Int, only: [u8]?) fails Problem {
  spec added = period.entries_at(moment, only)

  claim if period.is_at_precision(old summary.precision) {
    if old summary.total + total_of(added) <= Int.max_value() { succeeds } else { fails :too_many }
  }

  claim if succeeds { has_gained(old summary, added, summary) }

  for place, seat in period.seats {
    invariant has_gained(old summary, entries_before(period, moment, only, place), summary)

    proof a_part_is_no_larger(period, moment, only, place)
    if seat.is_for(only) and seat.filing() is some(filing) and filing.moment < moment {
      summary.merge(filing.report.message())
    }
  }
}

// Copies the summary out of the memory that it was made in. That's a single allocation.
export fn Sum.heard(self) -> Summary {
  claim terminates
  claim identical(result, @summary)

  @summary
}

export fn Sum.check(self, percent: Percent, limit: Int) -> Verdict fails Problem {
  claim terminates

  @summary.check(percent, limit)
}

// A question that counts each name's responses over a limit.
pub type Ranking {
  pub readonly progress: Progress,
  pub readonly limit: Int,
  pub readonly tallies: Map<Name, Tally>,
}

// Begins to rank each name on any of a window's rosters.
export fn begin_slowest(collector: Collector, window: Window, limit: Int) -> Ranking fails Problem {
  claim terminates
  claim succeeds == (limit >= 0 and collector.covers(window))
  claim if succeeds {
    result.progress.is_at(collector, window, 0) and result.limit == limit
  }

  claim if succeeds { has_just_the_names(result.tallies, collector.within(window)) }
  claim if succeeds {
    every _, tally in result.tallies { tally.heard == 0 }
  }

  if limit < 0 { fail :negative_limit }

  // The names are all copied now, since a retirement may take one away.
  tallies = empty_tallies(collector.periods_in(window))
  Ranking { progress: Progress(collector, window), limit, tallies }
}

pub spec fn has_just_the_names(tallies: Map<Name, Tally>, kept: [Period]) -> Bool {
  has_every_name(tallies, kept)
    and every name, tally in tallies { tally.name == name and is_listed(kept, name) }
}

pub spec fn has_every_name(tallies: Map<Name, Tally>, kept: [Period]) -> Bool {
  every period in kept {
    every seat in period.seats { tallies.has(seat.name) }
  }
}

fn empty_tallies(kept: [Period]) -> Map<Name, Tally> {
  claim has_just_the_names(result, kept)
  claim every _, tally in result { tally.heard == 0 }

  var tallies = Map<Name, Tally>()
  for at, period in kept {
    // In both loops, each name so far has an empty tally, and no stranger has one.
    invariant has_every_name(tallies, kept[..at])
    invariant every name, tally in tallies {
      tally.name == name and tally.heard == 0 and is_listed(kept, name)
    }

    for place, seat in period.seats {
      invariant has_every_name(tallies, kept[..at])
        and every done in period.seats[..place] { tallies.has(done.name) }
      invariant every name, tally in tallies {
        tally.name == name and tally.heard == 0 and is_listed(kept, name)
      }

      if not tallies.has(seat.name) { tallies[seat.name] = Tally { name: seat.name } }
    }
  }

  tallies
}

// Counts the next period's reports, and returns whether that was the last.
export fn Ranking.step(edit self, collector: Collector) -> Bool fails Problem {
  require not @progress.is_done()

  spec number = old @progress.read_up_to + 1

  claim terminates
  claim if not collector.keeps(number) { fails :not_kept }
  claim @limit == old @limit
  claim if succeeds {
    @progress.is_one_past(old @progress) and result == @progress.is_done()
  }

  claim if collector.period(number) returns period {
    succeeds == can_tally(old @tallies, period, old @progress.moment)
  }

  claim if succeeds and collector.period(number) returns period {
    has_tallied(
      old @tallies,
      @tallies,
      collector.precision,
      @limit,
      period,
      old @progress.moment,
      period.seats.size,
    )
  }

  @progress.read_up_to += 1
  period = collector.period(@progress.read_up_to)
  tally_period(edit @tallies, proof_only(collector.precision), @limit, period, @progress.moment)
  @progress.is_done()
}

// Whether each name that had been heard at that moment has a tally, with room for its report.
pub spec fn can_tally(tallies: Map<Name, Tally>, period: Period, moment: Int) -> Bool {
  (every seat in period.seats { not seat.was_heard_at(moment) or tallies.has(seat.name) })
    and every name, tally in tallies {
      tally.heard + total_of(period.entries_at(moment, name)) <= Int.max_value()
    }
}

// Whether the names are the same, and each has gained its entries in the seats before `place`.
pub spec fn has_tallied(
  before: Map<Name, Tally>,
  after: Map<Name, Tally>,
  precision: Precision,
  limit: Int,
  period: Period,
  moment: Int,
  place: Int,
) -> Bool {
  require 0 <= place <= period.seats.size

  every name: Name {
    if before.get(name) is some(earlier) {
      after.get(name) is some(tally)
        and tally.has_gained(earlier, precision, limit, entries_before(period, moment, name, place))
    } else {
      not after.has(name)
    }
  }
}

fn tally_period(
  edit tallies: Map<Name, Tally>,
  precision: ProofOnly<Precision>,
  limit: Int,
  period: Period,
  moment: Int,
) fails Problem {
  proved require period.is_at_precision(precision)
  claim succeeds == can_tally(old tallies, period, moment)
  claim if succeeds {
    has_tallied(old tallies, tallies, precision, limit, period, moment, period.seats.size)
  }

  for place, seat in period.seats {
    invariant has_tallied(old tallies, tallies, precision, limit, period, moment, place)
    invariant every done in period.seats[..place] {
      not done.was_heard_at(moment) or (old tallies).has(done.name)
    }

    proof a_part_is_no_larger(period, moment, seat.name, place)
    if seat.filing() is some(filing) and filing.moment < moment {
      // Only a host that passed another collector could have a name with no tally.
      edit tally = tallies.get(seat.name) else fail :not_on_roster
      tally.add(filing.report.message().packet, limit)
    }
  }
}

// Returns the tallies, slowest first.
export fn Ranking.slowest(self) -> List<Tally> {
  claim terminates

  var tallies = @tallies.values()
  tallies.sort_with((a, b) => a.is_slower_than(b))
  tallies
}
