// The questions about a window.

import ../collector { Collector }
import ../proved
import ../summary { Percent, Summary }
import ./helpers {
  check, forged, hand_in, heard, heard_from, ms, open_with, ranking, sent, slowest, span,
  summary_of, verdict,
}

test "a window is incomplete until its late report comes" {
  var collector = Collector(1, 5)
  open_with(edit collector, 7, ["c", "a", "b"])
  for name in ["a", "b"] { hand_in(edit collector, name, 7, sent(100, 10 * ms)) }
  expect verdict(collector, 7, 7) == :incomplete
  summary = heard(collector, span(7, 7))
  expect summary.count() == 200 and summary.percentile(99).time == 10_027_007

  open_with(edit collector, 8, ["c", "a", "b"])
  hand_in(edit collector, "c", 7, sent(100, 900 * ms))
  expect verdict(collector, 7, 7) == :missed and verdict(collector, 7, 8) == :incomplete
}

test "one name is heard across rosters that change" {
  var collector = Collector(1, 5)
  open_with(edit collector, 1, ["a", "b"])
  open_with(edit collector, 2, ["b", "c"])
  for (name, number, time) in [("a", 1, 10), ("b", 1, 20), ("b", 2, 30), ("c", 2, 40)] {
    hand_in(edit collector, name, number, sent(1, time * ms))
  }

  expect verdict(collector, 1, 2) == :met
  expect heard(collector, span(1, 2)) == summary_of([10 * ms, 20 * ms, 30 * ms, 40 * ms])
  expect heard_from(collector, span(1, 2), "b") == summary_of([20 * ms, 30 * ms])
  expect heard_from(collector, span(1, 2), "c") == summary_of([40 * ms])
  expect heard_from(collector, span(1, 1), each("c", "")) fails :not_on_roster
}

test "a bad target is refused before a window is called incomplete, and silence has no verdict" {
  var collector = Collector(1, 5)
  open_with(edit collector, 1, ["a"])
  expect check(collector, span(1, 1), 0, 5) fails :bad_percent
  expect check(collector, span(1, 1), 100.000001, 5) fails :bad_percent
  expect check(collector, span(1, 1), 99, -1) fails :negative_limit
  expect verdict(collector, 1, 1) == :incomplete
  expect heard_from(collector, span(1, 1), "a") == Summary(1)
  hand_in(edit collector, "a", 1, sent(0, 0))
  expect verdict(collector, 1, 1) fails :empty
}

test "a target that was written as a fraction is refused, for a summary and for a window" {
  summary = summary_of(List.filled(99, 900 * ms) + [10 * ms])
  fraction: Percent = each(0.99, 0.999, 1)
  target: Percent = each(1.000001, 99)
  expect summary.check(fraction, 250 * ms) fails :bad_percent
  expect summary.check(target, 250 * ms) == :missed
  expect summary.percentile(0.99).time == 10_027_007

  var collector = Collector(1, 5)
  open_with(edit collector, 1, ["a"])
  expect check(collector, span(1, 1), fraction, 250 * ms) fails :bad_percent
  expect check(collector, span(1, 1), target, 250 * ms) == :incomplete
  hand_in(edit collector, "a", 1, summary.to_bytes())
  expect check(collector, span(1, 1), fraction, 250 * ms) fails :bad_percent
  expect check(collector, span(1, 1), target, 250 * ms) == :missed
}

test "a window can be added up to the last count, and no further" {
  var collector = Collector(1, 5)
  open_with(edit collector, 1, ["a", "b", "c", "d"])
  hand_in(edit collector, "a", 1, forged([1 << 62]))
  hand_in(edit collector, "b", 1, forged([(1 << 62) - 1]))
  expect heard(collector, span(1, 1)).count() == Int.max_value()

  hand_in(edit collector, "c", 1, forged([1]))
  expect heard(collector, span(1, 1)) fails :too_many
  expect verdict(collector, 1, 1) == :incomplete
  hand_in(edit collector, "d", 1, forged([]))
  expect verdict(collector, 1, 1) fails :too_many
  expect heard_from(collector, span(1, 1), "a").count() == 1 << 62
}

test "the slowest servers come first, and the counts change at the edges of a bucket" {
  var collector = Collector(1, 5)
  open_with(edit collector, 1, ["a", "b", "c", "d", "e"])
  hand_in(edit collector, "a", 1, sent(100, 10 * ms))
  hand_in(edit collector, "b", 1, sent(3, 900 * ms))
  hand_in(edit collector, "c", 1, summary_of([900 * ms, 900 * ms, 900 * ms, 250 * ms]).to_bytes())
  hand_in(edit collector, "d", 1, sent(5, 251 * ms))

  // The bucket of 250 ms is from 249,561,088 to 251,658,239 ns.
  window = span(1, 1)
  inside = each(249_561_088, 250 * ms, 251_658_238)
  expect ranking(collector, window, 249_561_087) == "d 5 5 5, c 4 4 4, b 3 3 3, a 100 0 0, e 0 0 0"
  expect ranking(collector, window, inside) == "c 4 3 4, b 3 3 3, d 5 0 5, a 100 0 0, e 0 0 0"
  expect ranking(collector, window, 251_658_239) == "b 3 3 3, c 4 3 3, a 100 0 0, d 5 0 0, e 0 0 0"
  expect ranking(collector, window, -1) fails :negative_limit
}

test "who is slow is only too many if one server's responses are" {
  var collector = Collector(1, 5)
  for number in [1, 2] { open_with(edit collector, number, ["a", "b"]) }
  for name in ["a", "b"] { hand_in(edit collector, name, 1, forged([1 << 62])) }
  expect slowest(collector, span(1, 2), 0).map(tally => tally.surely_over) == [1 << 62, 1 << 62]
  hand_in(edit collector, "b", 2, forged([1 << 62]))
  expect slowest(collector, span(1, 2), 5) fails :too_many
}

test "a question is only cut short if a period is forgotten before it has been read" {
  var collector = Collector(1, 2)
  for number in [1, 2] {
    open_with(edit collector, number, ["a"])
    hand_in(edit collector, "a", number, sent(1, 10 * ms))
  }

  asked = collector
  open_with(edit collector, 3, ["a"])
  expect proved.heard(asked, [asked, collector], span(1, 2)).count() == 2
  expect proved.slowest(asked, [asked, collector], span(1, 2), 0)[0].heard == 2
  open_with(edit collector, 4, ["a"])
  expect proved.heard(asked, [asked, collector], span(1, 2)) fails :not_kept
  expect proved.slowest(asked, [asked, collector], span(1, 2), 0) fails :not_kept
}
