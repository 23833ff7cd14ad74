// Handing in reports.

import ../collector { Collector }
import ../report { Report }
import ./helpers {
  contents, damaged, forged, hand_in, heard, ms, open_with, owed, sent, span, summary_of, verdict,
}

test "a report settles just its own server and period, however late it is" {
  var collector = Collector(1, 5)
  for number in [7, 8] { open_with(edit collector, number, ["c", "a", "b"]) }
  expect not hand_in(edit collector, "b", 8, sent(1, 10 * ms))
  expect not hand_in(edit collector, "c", 7, sent(0, 0))
  expect owed(collector, 7, 8) == "7a 7b 8a 8c"
}

test "a report's faults are checked in order, and change nothing" {
  var collector = Collector(1, 5)
  open_with(edit collector, 1, ["a", "b"])
  first = sent(99, 10 * ms)
  hand_in(edit collector, "a", 1, first)
  before = contents(collector)

  expect hand_in(edit collector, "c", 2, damaged(first)) fails :not_open_yet
  expect hand_in(edit collector, "c", 0, damaged(first)) fails :not_kept
  expect hand_in(edit collector, each("", "aa", "c"), 1, damaged(first)) fails :not_on_roster
  name = each("a", "b")
  expect hand_in(edit collector, name, 1, damaged(first)) fails :damaged
  expect hand_in(edit collector, name, 1, summary_of([5], 5).to_bytes()) fails :different_accuracy
  expect hand_in(edit collector, name, 1, forged([Int.max_value(), 1])) fails :too_many
  expect hand_in(edit collector, "a", 1, sent(1, 10 * ms)) fails :conflict
  expect hand_in(edit collector, "a", 1, first)
  expect contents(collector) == before
}

test "an early report is told apart from one that's too late, and can be handed in again" {
  var collector = Collector(1, 3)
  fast = sent(100, 10 * ms)
  expect hand_in(edit collector, "a", 0, fast) fails :not_open_yet
  expect hand_in(edit collector, "a", -1, fast) fails :not_kept

  for number in [1, 2, 4, 5] { open_with(edit collector, number, ["a"]) }
  expect hand_in(edit collector, "a", each(1, 3), fast) fails :not_kept
  expect hand_in(edit collector, "a", each(6, Int.max_value()), fast) fails :not_open_yet
  expect hand_in(edit collector, "z", 6, damaged(fast)) fails :not_open_yet
  expect owed(collector, 5, 6) fails :not_kept
  expect collector.retire("a", 6) fails :not_kept

  open_with(edit collector, 6, ["a"])
  expect not hand_in(edit collector, "a", 6, fast)
}

test "a retried report counts once" {
  var collector = Collector(1, 5)
  open_with(edit collector, 1, ["a", "b"])
  hand_in(edit collector, "a", 1, sent(99, 10 * ms))
  hand_in(edit collector, "b", 1, sent(2, 900 * ms))
  expect hand_in(edit collector, "a", 1, sent(99, 10 * ms))
  expect heard(collector, span(1, 1)).count() == 101 and verdict(collector, 1, 1) == :missed
}

test "other bytes for the same counts aren't a repeat" {
  var collector = Collector(1, 5)
  open_with(edit collector, 1, ["a"])
  hand_in(edit collector, "a", 1, forged([2]))
  expect hand_in(edit collector, "a", 1, forged([1, 1])) fails :conflict
}

test "filing can't replace a report, or add one of another accuracy" {
  var collector = Collector(1, 5)
  open_with(edit collector, 1, ["a"])
  coarse = Report.read(summary_of([5], 100).to_bytes(), 0)
  expect collector.file("a", 1, coarse) fails :different_accuracy
  hand_in(edit collector, "a", 1, sent(1, 5))
  expect collector.file("a", 1, Report.read(sent(2, 5), 6)) fails :conflict
}
