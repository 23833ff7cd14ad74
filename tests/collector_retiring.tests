// Retiring a server.

import ../collector { Collector }
import ./helpers {
  contents, hand_in, heard, heard_from, ms, open_with, owed, ranking, sent, span, verdict,
}

test "a server that was switched off stops holding up a verdict once it's retired" {
  var collector = Collector(1, 5)
  for number in 1..=3 {
    open_with(edit collector, number, ["a", "b", "c"])
    for name in ["a", "b"] { hand_in(edit collector, name, number, sent(100, 10 * ms)) }
  }

  hand_in(edit collector, "c", 1, sent(100, 10 * ms))
  expect verdict(collector, 1, 3) == :incomplete and owed(collector, 1, 3) == "2c 3c"

  expect collector.retire("c", 2) == 2
  expect verdict(collector, 1, 3) == :met and owed(collector, 1, 3) == ""
  expect heard(collector, span(1, 3)).count() == 700
  expect ranking(collector, span(1, 3), 250 * ms) == "a 300 0 0, b 300 0 0, c 100 0 0"
  expect ranking(collector, span(2, 3), 250 * ms) == "a 200 0 0, b 200 0 0"
  expect heard_from(collector, span(2, 3), "c") fails :not_on_roster
  expect hand_in(edit collector, "c", 3, sent(100, 10 * ms)) fails :not_on_roster
}

test "a retired server still owes its earlier reports" {
  var collector = Collector(1, 5)
  for number in [1, 2] {
    open_with(edit collector, number, ["a", "b"])
    hand_in(edit collector, "a", number, sent(100, 10 * ms))
  }

  expect collector.retire("b", 2) == 1
  expect verdict(collector, 2, 2) == :met
  expect verdict(collector, 1, 2) == :incomplete and owed(collector, 1, 2) == "1b"
  hand_in(edit collector, "b", 1, sent(3, 900 * ms))
  expect heard(collector, span(1, 2)).count() == 203 and verdict(collector, 1, 2) == :missed
}

test "retiring a server leaves the others as they were" {
  var collector = Collector(1, 5)
  open_with(edit collector, 1, ["a", "b", "c"])
  hand_in(edit collector, "c", 1, sent(100, 10 * ms))
  expect collector.retire("a", 1) == 1
  expect verdict(collector, 1, 1) == :incomplete and owed(collector, 1, 1) == "1b"
  expect hand_in(edit collector, "c", 1, sent(100, 10 * ms))
  expect not hand_in(edit collector, "b", 1, sent(0, 0))
  expect verdict(collector, 1, 1) == :met and heard(collector, span(1, 1)).count() == 100
}

test "a retirement passes over gaps, and the server may come back" {
  var collector = Collector(1, 5)
  open_with(edit collector, 1, ["a", "b"])
  open_with(edit collector, 2, ["a"])
  open_with(edit collector, 4, ["a", "b"])
  expect collector.retire("b", 1) == 2
  open_with(edit collector, 5, ["a", "b"])
  expect owed(collector, 4, 5) == "4a 5a 5b"
  expect hand_in(edit collector, "b", 4, sent(1, 10 * ms)) fails :not_on_roster
  expect not hand_in(edit collector, "b", 5, sent(1, 10 * ms))
}

test "a retirement's faults are checked in order, and change nothing" {
  var collector = Collector(1, 3)
  for number in [1, 2, 4] { open_with(edit collector, number, ["a", "b"]) }
  open_with(edit collector, 5, ["a"])
  before = contents(collector)

  expect collector.retire(each("b", "z"), each(1, 3, 6, Int.min_value())) fails :not_kept
  expect collector.retire(each("z", ""), 2) fails :not_on_roster
  expect collector.retire("b", 5) fails :not_on_roster
  expect collector.retire("a", 2) fails :bad_roster
  expect contents(collector) == before and owed(collector, 2, 2) == "2a 2b"
  expect collector.retire("b", 2) == 2
  expect collector.retire("b", 2) fails :not_on_roster
}

test "retiring a server can't hide the slow responses that it has already reported" {
  var collector = Collector(1, 5)
  for number in 1..=3 {
    open_with(edit collector, number, ["a", "b"])
    hand_in(edit collector, "a", number, sent(100, 10 * ms))
  }

  hand_in(edit collector, "b", 2, sent(100, 900 * ms))
  expect collector.retire("b", 1) == 2
  expect verdict(collector, 2, 2) == :missed and verdict(collector, 1, 3) == :missed
  expect ranking(collector, span(1, 3), 250 * ms) == "b 100 100 100, a 300 0 0"
  expect hand_in(edit collector, "b", 2, sent(100, 900 * ms))
  expect hand_in(edit collector, "b", each(1, 3), sent(1, 10 * ms)) fails :not_on_roster
  expect collector.retire("b", 1) fails :not_on_roster
  expect collector.retire("b", 2) == 0
  expect collector.retire("b", 2) fails :not_on_roster
}

test "a roster's only name can be retired once it has reported" {
  var collector = Collector(1, 5)
  open_with(edit collector, 1, ["a", "b"])
  open_with(edit collector, 2, ["b"])
  hand_in(edit collector, "a", 1, sent(100, 10 * ms))
  expect collector.retire("b", 1) fails :bad_roster

  hand_in(edit collector, "b", 2, sent(3, 900 * ms))
  expect collector.retire("b", 1) == 1
  expect verdict(collector, 1, 1) == :met and heard(collector, span(1, 1)).count() == 100
  expect verdict(collector, 1, 2) == :missed and heard(collector, span(1, 2)).count() == 103
}

test "a server can be retired from a period in which it reported alone" {
  var collector = Collector(1, 5)
  open_with(edit collector, 1, ["a"])
  hand_in(edit collector, "a", 1, sent(1, 10 * ms))
  open_with(edit collector, 2, ["a", "b"])
  expect collector.retire("a", each(1, 2)) == 1
}

test "a retirement that's sent again doesn't retire a server that has come back" {
  var collector = Collector(1, 5)
  open_with(edit collector, 1, ["a", "b"])
  expect collector.retire("b", 1) == 1
  open_with(edit collector, 2, ["a", "b"])
  expect collector.retire("b", 1) fails :not_on_roster

  hand_in(edit collector, "a", 2, sent(100, 10 * ms))
  expect verdict(collector, 2, 2) == :incomplete and owed(collector, 2, 2) == "2b"
  hand_in(edit collector, "b", 2, sent(3, 900 * ms))
  expect heard(collector, span(2, 2)).count() == 103 and verdict(collector, 2, 2) == :missed

  open_with(edit collector, 3, ["a", "b", "c"])
  expect collector.retire("c", 2) fails :not_on_roster
  expect collector.retire("c", 3) == 1
}

test "a retirement that's sent again is refused, even if the server stayed by having reported" {
  var collector = Collector(1, 5)
  for number in [1, 2] { open_with(edit collector, number, ["a", "b"]) }
  hand_in(edit collector, "b", 1, sent(100, 10 * ms))
  expect collector.retire("b", 1) == 1
  open_with(edit collector, 3, ["a", "b"])
  expect collector.retire("b", 1) fails :not_on_roster
  expect owed(collector, 3, 3) == "3a 3b"
  expect hand_in(edit collector, "b", 1, sent(100, 10 * ms))
  expect collector.retire("b", 3) == 1
}
