// The calls that a host makes to ask a question, and the rule that its answer is true of one
// moment.
//
// `asked` is the collector as the question began. `later` is the collector as each step finds it,
// after any changes, and is `asked` for any steps past its end. Every answer is in terms of
// `asked`.

part of proved

// Whether `now` still has what `asked` had heard, for each of those periods that it keeps.
pub spec fn follows(now: Collector, asked: Collector) -> Bool {
  now.precision == asked.precision
    and now.accepted >= asked.accepted
    and (every before in asked.periods() { not now.could_open(before.number) })
    and every before in asked.periods() {
      every after in now.periods() {
        if after.number == before.number { recalls(after, before, asked.accepted) }
      }
    }
}

// Whether `after` has no new names, and had heard at that moment just what `before` has.
pub spec fn recalls(after: Period, before: Period, moment: Int) -> Bool {
  (every seat in after.seats { before.lists(seat.name) })
    and after.entries_at(moment, none) == before.entries(none)
    and every name: Name { after.entries_at(moment, name) == before.entries(name) }
}

pub spec fn all_follow(later: [Collector], asked: Collector) -> Bool {
  every now in later { follows(now, asked) }
}

// Whether the window is kept, and none of its periods is forgotten before the step that reads it.
pub spec fn stays_kept(asked: Collector, later: [Collector], window: Window) -> Bool {
  asked.covers(window) and every at, now in later {
    window.first + at > window.last or now.keeps(window.first + at)
  }
}

fn add_up(edit sum: Sum, asked: Collector, later: [Collector], window: Window) fails Problem {
  proved require all_follow(later, asked), asked.covers(window), sum.is_new(asked, window)

  spec kept = asked.within(window)
  spec entries = entries_in(kept, old sum.only)

  claim terminates
  claim succeeds == (stays_kept(asked, later, window) and total_of(entries) <= Int.max_value())
  claim if succeeds {
    sum.summary.precision == asked.precision and is_sum_of(sum.summary, entries)
  }

  var at = 0, is_done = false
  while not is_done {
    is_done = sum.step(later.get(at) else asked)
    at += 1
  }
}

pub fn heard(asked: Collector, later: [Collector], window: Window) -> Summary fails Problem {
  proved require all_follow(later, asked)

  spec entries = entries_in(asked.within(window), none)

  claim terminates
  claim succeeds == (stays_kept(asked, later, window) and total_of(entries) <= Int.max_value())
  claim if succeeds {
    result.precision == asked.precision and is_sum_of(result, entries)
  }

  var sum = questions.begin_heard(asked, window)
  add_up(edit sum, asked, later, window)
  sum.heard()
}

pub fn heard_from(asked: Collector, later: [Collector], window: Window, name: [u8]) -> Summary
    fails Problem {
  proved require all_follow(later, asked)

  spec entries = entries_in(asked.within(window), name)

  claim terminates
  claim succeeds
    == (stays_kept(asked, later, window)
      and is_listed(asked.within(window), name)
      and total_of(entries) <= Int.max_value())
  claim if succeeds {
    result.precision == asked.precision and is_sum_of(result, entries)
  }

  var sum = questions.begin_heard_from(asked, window, name)
  add_up(edit sum, asked, later, window)
  sum.heard()
}

pub fn check(
  asked: Collector,
  later: [Collector],
  window: Window,
  percent: Percent,
  limit: Int,
) -> Verdict fails Problem {
  proved require all_follow(later, asked)

  spec is_fair = 1 < percent <= 100 and limit >= 0 and asked.covers(window)

  claim terminates
  claim if not is_fair { fails }
  claim if percent <= 1 { fails :bad_percent }
  claim if is_fair and not asked.is_complete(window) { succeeds and result == :incomplete }
  claim if is_fair and asked.is_complete(window) {
    succeeds
      == (stays_kept(asked, later, window)
        and 0 < total_of(entries_in(asked.within(window), none)) <= Int.max_value())
  }

  claim if succeeds and asked.is_complete(window) {
    result == heard(asked, later, window).check(percent, limit)
  }

  var sum = questions.begin_check(asked, window, percent, limit) else return :incomplete
  add_up(edit sum, asked, later, window)
  sum.check(percent, limit)
}

// Whether each server's own responses are few enough to add up.
pub spec fn has_room_for_each(kept: [Period]) -> Bool {
  every period in kept {
    every seat in period.seats { total_of(entries_in(kept, seat.name)) <= Int.max_value() }
  }
}

fn ranked(asked: Collector, later: [Collector], window: Window, limit: Int) -> Ranking
    fails Problem {
  proved require all_follow(later, asked)

  spec kept = asked.within(window)

  claim terminates
  claim succeeds == (limit >= 0 and stays_kept(asked, later, window) and has_room_for_each(kept))
  claim if succeeds { has_just_the_names(result.tallies, kept) }
  claim if succeeds {
    every name, tally in result.tallies {
      tally.counts(asked.precision, limit, entries_in(kept, name))
    }
  }

  var ranking = questions.begin_slowest(asked, window, limit)
  var at = 0, is_done = false
  while not is_done {
    is_done = ranking.step(later.get(at) else asked)
    at += 1
  }

  ranking
}

pub fn slowest(asked: Collector, later: [Collector], window: Window, limit: Int) -> List<Tally>
    fails Problem {
  proved require all_follow(later, asked)

  spec kept = asked.within(window)

  claim terminates
  claim succeeds == (limit >= 0 and stays_kept(asked, later, window) and has_room_for_each(kept))
  claim if succeeds {
    every tally in result {
      is_listed(kept, tally.name)
        and tally.counts(asked.precision, limit, entries_in(kept, tally.name))
    }
  }

  claim if succeeds {
    every period in kept {
      every seat in period.seats {
        any tally in result { tally.name == seat.name }
      }
    }
  }

  claim if succeeds {
    every second, b in result {
      every a in result[..second] {
        a.name != b.name
          and (-a.surely_over, -a.possibly_over, a.name)
            < (-b.surely_over, -b.possibly_over, b.name)
      }
    }
  }

  ranked(asked, later, window, limit).slowest()
}
