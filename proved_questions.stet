// The calls that a host makes to ask a question, and the rule that its answer is true of one
// moment.
//
// `asked` is the collector as the question began. `later` is the collector as each step finds it,
// after any changes, and is `asked` for any steps past its end. Every answer is in terms of
// `asked`.

part of proved

// Whether `now` still has what `asked` had heard, for each of those periods that it keeps.
pub spec fn follows(now: Collector, asked: Collector) -> Bool {
  now.precision == asked.precision
    and now.moment >= asked.moment
    and (every before in asked.periods() { not now.could_open(before.number) })
    and every before in asked.periods() {
      every after in now.periods() {
        if after.number == before.number { recalls(after, before, asked.moment) }
      }
    }
}

// Whether `after` has no new names, and had heard at that moment just what `before` has.
pub spec fn recalls(after: Period, before: Period, moment: Int) -> Bool {
  (every seat in after.seats { before.lists(seat.name) })
    and after.entries_at(moment, none) == before.entries(none)
    and every name: Name { after.entries_at(moment, name) == before.entries(name) }
}

pub proof fn a_collector_follows_itself(asked: Collector) {
  claim follows(asked, asked)

  prove every period in asked.periods() { recalls(period, period, asked.moment) } by {
    all_is_heard_by_now(period, asked.moment, none)
    prove every name: Name {
      period.entries_at(asked.moment, name) == period.entries(name)
    } by {
      all_is_heard_by_now(period, asked.moment, name)
    }
  }
}

// It goes on following through each of the three calls that edit a collector.
pub fn a_new_period_disturbs_no_question(
  take now: Collector,
  asked: Collector,
  number: Int,
  take roster: Roster,
) -> ProofOnly<Bool> {
  proved require follows(now, asked)
  claim result

  now.open(number, roster, now.room()) catch _ {}
  proof_only(follows(now, asked))
}

pub fn a_report_disturbs_no_question(
  take now: Collector,
  asked: Collector,
  name: [u8],
  number: Int,
  report: Report,
) -> ProofOnly<Bool> {
  proved require follows(now, asked)
  claim result

  spec before = now
  spec filed = Filing { report, moment: now.moment }
  spec moment = asked.moment
  now.file(name, number, report) catch _ { return proof_only(follows(now, asked)) }
  prove every at, period in before.periods() {
    keeps_the_past(period, now.periods()[at], moment)
  } by {
    filing_keeps_the_past(before.periods(), now.periods(), number, name, filed, at, moment, none)
    prove every only: Name {
      now.periods()[at].entries_at(moment, only) == period.entries_at(moment, only)
    } by {
      filing_keeps_the_past(before.periods(), now.periods(), number, name, filed, at, moment, only)
    }
  }

  proof still_follows(before, now, asked)
  proof_only(follows(now, asked))
}

pub fn a_retirement_disturbs_no_question(
  take now: Collector,
  asked: Collector,
  name: [u8],
  first: Int,
) -> ProofOnly<Bool> {
  proved require follows(now, asked)
  claim result

  spec before = now
  spec moment = asked.moment
  _ = now.retire(name, first) catch _ { return proof_only(follows(now, asked)) }
  prove every at, period in before.periods() {
    keeps_the_past(period, now.periods()[at], moment)
  } by {
    retiring_keeps_a_periods_entries(period, now.periods()[at], name, first, moment, none)
    prove every only: Name {
      now.periods()[at].entries_at(moment, only) == period.entries_at(moment, only)
    } by {
      retiring_keeps_a_periods_entries(period, now.periods()[at], name, first, moment, only)
    }
  }

  proof still_follows(before, now, asked)
  proof_only(follows(now, asked))
}

pub spec fn all_follow(later: [Collector], asked: Collector) -> Bool {
  every now in later { follows(now, asked) }
}

// Whether the window is kept, and none of its periods is forgotten before the step that reads it.
pub spec fn stays_kept(asked: Collector, later: [Collector], window: Window) -> Bool {
  asked.covers(window) and every at, now in later {
    window.first + at > window.last or now.keeps(window.first + at)
  }
}

fn as_found(asked: Collector, later: [Collector], at: Int) -> read Collector {
  proved require all_follow(later, asked), at >= 0
  claim follows(result, asked)
  claim identical(result, if at < later.size { later[at] } else { asked })

  proof a_collector_follows_itself(asked)
  if at < later.size { later[at] } else { asked }
}

// Takes a sum's steps, as a host does, with the collector as each step finds it.
fn take_every_step(edit sum: Sum, asked: Collector, later: [Collector], window: Window)
    fails Problem {
  proved require all_follow(later, asked), asked.covers(window), sum.is_new(asked, window)

  spec kept = asked.within(window)
  spec entries = entries_in(kept, old sum.only)

  claim terminates
  claim succeeds == (stays_kept(asked, later, window) and total_of(entries) <= Int.max_value())
  claim if succeeds {
    sum.summary.precision == asked.precision and is_sum_of(sum.summary, entries)
  }

  proof a_window_has_each_number(asked, window)
  var at = 0, is_done = false
  while not is_done {
    invariant 0 <= at <= kept.size and is_done == (at == kept.size)
    invariant sum.progress.is_at(asked, window, at) and is_kept_for(later, window, at)
    invariant sum.only == old sum.only and sum.summary.precision == asked.precision
    invariant is_sum_of(sum.summary, entries_in(kept[..at], old sum.only))
    decreases kept.size - at

    now = as_found(asked, later, at)
    proof a_step_recalls_its_period(now, asked, window, at)
    proof one_more_period(kept, at, old sum.only)
    is_done = sum.step(now)
    at += 1
  }
}

pub fn heard(asked: Collector, later: [Collector], window: Window) -> Summary fails Problem {
  proved require all_follow(later, asked)

  spec entries = entries_in(asked.within(window), none)

  claim terminates
  claim succeeds == (stays_kept(asked, later, window) and total_of(entries) <= Int.max_value())
  claim if succeeds {
    result.precision == asked.precision and is_sum_of(result, entries)
  }

  var sum = questions.begin_heard(asked, window)
  take_every_step(edit sum, asked, later, window)
  sum.heard()
}

pub fn heard_from(asked: Collector, later: [Collector], window: Window, name: [u8]) -> Summary
    fails Problem {
  proved require all_follow(later, asked)

  spec entries = entries_in(asked.within(window), name)

  claim terminates
  claim succeeds
    == (stays_kept(asked, later, window)
      and is_listed(asked.within(window), name)
      and total_of(entries) <= Int.max_value())
  claim if succeeds {
    result.precision == asked.precision and is_sum_of(result, entries)
  }

  var sum = questions.begin_heard_from(asked, window, name)
  take_every_step(edit sum, asked, later, window)
  sum.heard()
}

pub fn check(
  asked: Collector,
  later: [Collector],
  window: Window,
  percent: Percent,
  limit: Int,
) -> Verdict fails Problem {
  proved require all_follow(later, asked)

  spec is_fair = 1 < percent <= 100 and limit >= 0 and asked.covers(window)

  claim terminates
  claim if not is_fair { fails }
  claim if percent <= 1 { fails :bad_percent }
  claim if is_fair and not asked.is_complete(window) { succeeds and result == :incomplete }
  claim if is_fair and asked.is_complete(window) {
    succeeds
      == (stays_kept(asked, later, window)
        and 0 < total_of(entries_in(asked.within(window), none)) <= Int.max_value())
  }

  claim if succeeds and asked.is_complete(window) {
    result == heard(asked, later, window).check(percent, limit)
  }

  var sum = questions.begin_check(asked, window, percent, limit) else return :incomplete
  take_every_step(edit sum, asked, later, window)
  sum.check(percent, limit)
}

// Whether each server's own responses are few enough to add up.
pub spec fn has_room_for_each(kept: [Period]) -> Bool {
  every period in kept {
    every seat in period.seats { total_of(entries_in(kept, seat.name)) <= Int.max_value() }
  }
}

// Whether each name on these rosters has the tally of the first `done` periods.
spec fn is_tallied(
  tallies: Map<Name, Tally>,
  precision: Precision,
  limit: Int,
  kept: [Period],
  done: Int,
) -> Bool {
  require 0 <= done <= kept.size

  has_just_the_names(tallies, kept) and every name, tally in tallies {
    tally.counts(precision, limit, entries_in(kept[..done], name))
  }
}

fn rank_one_more(
  edit ranking: Ranking,
  now: Collector,
  asked: Collector,
  window: Window,
  at: Int,
) -> Bool fails Problem {
  spec kept = asked.within(window)

  proved require follows(now, asked), asked.covers(window), 0 <= at < asked.within(window).size
  proved require ranking.progress.is_at(asked, window, at)
  proved require is_tallied(
    ranking.tallies,
    asked.precision,
    ranking.limit,
    asked.within(window),
    at,
  )
  claim if now.keeps(window.first + at) { succeeds or not has_room_for_each(kept) } else { fails }
  claim if succeeds {
    ranking.progress.is_at(asked, window, at + 1) and result == (at + 1 == kept.size)
  }

  claim ranking.limit == old ranking.limit
  claim if succeeds {
    is_tallied(ranking.tallies, asked.precision, ranking.limit, kept, at + 1)
  }

  proof a_window_has_each_number(asked, window)
  proof a_step_recalls_its_period(now, asked, window, at)
  prove every name: Name {
    entries_in(kept[..at + 1], name) == entries_in(kept[..at], name) + kept[at].entries(name)
      and total_of(entries_in(kept[..at], name)) + total_of(kept[at].entries(name))
        <= total_of(entries_in(kept, name))
  } by {
    one_more_period(kept, at, name)
  }

  ranking.step(now)
}

fn ranked(asked: Collector, later: [Collector], window: Window, limit: Int) -> Ranking
    fails Problem {
  proved require all_follow(later, asked)

  spec kept = asked.within(window)

  claim terminates
  claim succeeds == (limit >= 0 and stays_kept(asked, later, window) and has_room_for_each(kept))
  claim if succeeds { has_just_the_names(result.tallies, kept) }
  claim if succeeds {
    every name, tally in result.tallies {
      tally.counts(asked.precision, limit, entries_in(kept, name))
    }
  }

  var ranking = questions.begin_slowest(asked, window, limit)
  proof a_window_has_each_number(asked, window)
  var at = 0, is_done = false
  while not is_done {
    invariant 0 <= at <= kept.size and is_done == (at == kept.size)
    invariant ranking.progress.is_at(asked, window, at) and is_kept_for(later, window, at)
    invariant ranking.limit == limit
      and is_tallied(ranking.tallies, asked.precision, limit, kept, at)
    decreases kept.size - at

    is_done = rank_one_more(edit ranking, as_found(asked, later, at), asked, window, at)
    at += 1
  }

  ranking
}

pub fn slowest(asked: Collector, later: [Collector], window: Window, limit: Int) -> List<Tally>
    fails Problem {
  proved require all_follow(later, asked)

  spec kept = asked.within(window)

  claim terminates
  claim succeeds == (limit >= 0 and stays_kept(asked, later, window) and has_room_for_each(kept))
  claim if succeeds {
    every tally in result {
      is_listed(kept, tally.name)
        and tally.counts(asked.precision, limit, entries_in(kept, tally.name))
    }
  }

  claim if succeeds {
    every period in kept {
      every seat in period.seats {
        any tally in result { tally.name == seat.name }
      }
    }
  }

  claim if succeeds {
    every second, b in result {
      every a in result[..second] {
        a.name != b.name
          and (-a.surely_over, -a.possibly_over, a.name)
            < (-b.surely_over, -b.possibly_over, b.name)
      }
    }
  }

  ranked(asked, later, window, limit).slowest()
}
