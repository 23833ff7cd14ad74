// Lemmas for collector.stet, about the run of periods that a window picks out.

part of collector

proof fn numbers_rise(kept: [Period], from: Int, to: Int) {
  require is_in_order(kept), 0 <= from <= to < kept.size
  claim kept[to].number - kept[from].number >= to - from

  if from < to { numbers_rise(kept, from, to - 1) }
}

spec fn has_number(kept: [Period], number: Int) -> Bool {
  any period in kept { period.number == number }
}

proof fn a_short_run_skips_nothing(kept: [Period], from: Int, to: Int, number: Int) {
  require is_in_order(kept), 0 <= from <= to < kept.size
  require kept[to].number - kept[from].number == to - from
  require kept[from].number <= number <= kept[to].number
  claim has_number(kept, number)

  at = from + number - kept[from].number
  numbers_rise(kept, from, at)
}

// Returns a number that a longer run skips.
spec fn skipped(kept: [Period], from: Int, to: Int) -> Int {
  require is_in_order(kept), 0 <= from <= to < kept.size
  require kept[to].number - kept[from].number > to - from
  decreases to - from
  claim kept[from].number < result < kept[to].number and not has_number(kept, result)

  next = kept[from].number + 1
  if kept[from + 1].number > next { next } else { skipped(kept, from + 1, to) }
}

// A window is covered exactly if its ends are as far apart as their positions are.
proof fn covers_if_none_is_skipped(collector: Collector, window: Window, from: Int, to: Int) {
  require 0 <= from <= to < collector.periods().size
  require collector.periods()[from].number == window.first
  require collector.periods()[to].number == window.last
  claim collector.covers(window) == (to - from == window.last - window.first)

  kept = collector.periods()
  numbers_rise(kept, from, to)
  if to - from == window.last - window.first {
    prove every number in window.first..=window.last { collector.keeps(number) } by {
      a_short_run_skips_nothing(kept, from, to, number)
    }
  } else {
    prove not collector.keeps(skipped(kept, from, to))
  }
}

proof fn a_window_is_a_run(kept: [Period], window: Window, from: Int, to: Int) {
  require is_in_order(kept), 0 <= from <= to < kept.size
  require kept[from].number == window.first, kept[to].number == window.last
  claim identical(kept.filter(period => window.has(period.number)), kept[from..to + 1])

  prove kept[..from].filter(period => window.has(period.number)).size == 0
  prove kept[to + 1..].filter(period => window.has(period.number)).size == 0
}
