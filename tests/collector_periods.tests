// Making a collector, and opening its periods.

import ../collector { Collector }
import ./helpers { open_with, owed }

test "a collector needs a valid error, and at least one period" {
  expect Collector(0.009999, 5) fails :bad_error
  expect Collector(1, each(0, -1, Int.min_value())) fails :bad_keep
  expect Collector(1, each(1, Int.max_value())) succeeds
}

test "what's missing is listed by period and then by the bytes of the name" {
  var collector = Collector(1, 5)
  open_with(edit collector, 7, ["c", "a", "b"])
  open_with(edit collector, 8, ["é", "ab", "a", "Z"])
  expect owed(collector, 7, 8) == "7a 7b 7c 8Z 8a 8ab 8é"
  expect owed(collector, 7, 7) == "7a 7b 7c"
}

test "a window is refused unless it runs forwards over periods that are kept" {
  var collector = Collector(1, 3)
  expect owed(collector, 0, 0) fails :not_kept
  for number in [1, 2, 4, 5] { open_with(edit collector, number, ["a"]) }
  expect owed(collector, 4, 5) == "4a 5a" and owed(collector, 2, 2) == "2a"
  expect owed(collector, 5, 4) fails :backward_window
  (first, last) = each((1, 2), (2, 4), (5, 6), (0, Int.max_value()), (Int.min_value(), 5))
  expect owed(collector, first, last) fails :not_kept
}

test "a period that's refused forgets nothing" {
  var collector = Collector(1, 1)
  expect open_with(edit collector, -1, ["a"]) fails :bad_period
  open_with(edit collector, 5, ["a"])
  expect open_with(edit collector, each(5, 3), ["a"]) fails :bad_period
  expect open_with(edit collector, 6, []) fails :bad_roster
  expect open_with(edit collector, 6, ["a", ""]) fails :bad_roster
  expect open_with(edit collector, 6, ["a", "b", "a"]) fails :bad_roster
  expect owed(collector, 5, 5) == "5a"
}

test "the first and the last number can be opened" {
  var collector = Collector(1, 2)
  open_with(edit collector, 0, ["a"])
  open_with(edit collector, Int.max_value(), ["b"])
  expect owed(collector, 0, 0) == "0a"
  expect owed(collector, Int.max_value(), Int.max_value()) == "9223372036854775807b"
  expect owed(collector, 0, Int.max_value()) fails :not_kept
}

test "the newest periods are kept, however often their queue moves" {
  keep = each(1, 2, 7, 1000)
  var collector = Collector(1, keep)
  for number in 0..100 {
    open_with(edit collector, number, ["s{number}"])
    oldest = max(number + 1 - keep, 0)
    expected = List.filled_by(number + 1 - oldest, at => "{oldest + at}s{oldest + at}")
    expect owed(collector, oldest, number) == expected.join(" ")
    expect owed(collector, oldest - 1, number) fails :not_kept
  }
}
