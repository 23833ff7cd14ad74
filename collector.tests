// This test sets a private field. The rest of a collector's tests are in tests/.

import ./tests/helpers { hand_in, open_with, sent }

test "each report is filed at its own moment, up to the last one" {
  var collector = Collector(1, 5)
  open_with(edit collector, 1, ["a", "b", "c", "d"])
  for name in ["b", "b", "a"] { hand_in(edit collector, name, 1, sent(1, 5)) }
  collector.moment = Int.max_value() - 1
  hand_in(edit collector, "c", 1, sent(1, 5))
  expect hand_in(edit collector, "d", 1, sent(1, 5)) fails :too_many
  expect collector.periods()[0].seats.filter_map(seat => seat.filing()?.moment)
    == [1, 0, Int.max_value() - 1]
}
