import ./percentiles { Verdict }
import ./periods { copy_name }
import ./proved
import ./tally { Tally }
import ./wire { Entry, Packet }

const ms = 1_000_000

// Makes the calls that a host does to open a period.
fn Collector.open_with(edit self, number: Int, names: [Str]) {
  var roster = Roster(names.size)
  for at, name in names { roster.set(at, copy_name(name)) }
  @open(number, roster, @room())
}

fn span(first: Int, last: Int) -> Window { Window { first, last } }

fn Collector.owed(self, first: Int, last: Int) -> Text {
  @missing(span(first, last)).map(owed => "{owed.period}{owed.name.utf8_lossy()}").join(" ")
}

test "a collector needs a valid error, and at least one period" {
  expect Collector(0.009999, 5) fails :bad_error
  expect Collector(1, each(0, -1, Int.min_value())) fails :bad_keep
  expect Collector(1, each(1, Int.max_value())) succeeds
}

test "what's missing is listed by period and then by the bytes of the name" {
  var collector = Collector(1, 5)
  collector.open_with(7, ["c", "a", "b"])
  collector.open_with(8, ["é", "ab", "a", "Z"])
  expect collector.owed(7, 8) == "7a 7b 7c 8Z 8a 8ab 8é"
  expect collector.owed(7, 7) == "7a 7b 7c"
}

test "a window is refused unless it runs forwards over periods that are kept" {
  var collector = Collector(1, 3)
  expect collector.owed(0, 0) fails :not_kept
  for number in [1, 2, 4, 5] { collector.open_with(number, ["a"]) }
  expect collector.owed(4, 5) == "4a 5a" and collector.owed(2, 2) == "2a"
  expect collector.owed(5, 4) fails :backward_window
  (first, last) = each((1, 2), (2, 4), (5, 6), (0, Int.max_value()), (Int.min_value(), 5))
  expect collector.owed(first, last) fails :not_kept
}

test "a period that's refused forgets nothing" {
  var collector = Collector(1, 1)
  expect collector.open_with(-1, ["a"]) fails :bad_period
  collector.open_with(5, ["a"])
  expect collector.open_with(each(5, 3), ["a"]) fails :bad_period
  expect collector.open_with(6, []) fails :bad_roster
  expect collector.open_with(6, ["a", ""]) fails :bad_roster
  expect collector.open_with(6, ["a", "b", "a"]) fails :bad_roster
  expect collector.owed(5, 5) == "5a"
}

test "the first and the last number can be opened" {
  var collector = Collector(1, 2)
  collector.open_with(0, ["a"])
  collector.open_with(Int.max_value(), ["b"])
  expect collector.owed(0, 0) == "0a"
  expect collector.owed(Int.max_value(), Int.max_value()) == "9223372036854775807b"
  expect collector.owed(0, Int.max_value()) fails :not_kept
}

test "the newest periods are kept, however often their queue moves" {
  keep = each(1, 2, 7, 1000)
  var collector = Collector(1, keep)
  for number in 0..100 {
    collector.open_with(number, ["s{number}"])
    oldest = max(number + 1 - keep, 0)
    expected = List.filled_by(number + 1 - oldest, at => "{oldest + at}s{oldest + at}")
    expect collector.owed(oldest, number) == expected.join(" ")
    expect collector.owed(oldest - 1, number) fails :not_kept
  }
}

// Makes the calls that a host does to hand in a report, and returns whether it was a repeat.
fn Collector.hand_in(edit self, name: Str, number: Int, data: [u8]) -> ignorable Bool {
  report = @vet(name, number, data) else return true
  @file(name, number, report.duplicate())
  false
}

fn summary_of(times: [Int], error: Percent = 1) -> Summary {
  var summary = Summary(error)
  summary.record(times)
  summary
}

fn sent(count: Size, time: Int) -> List<u8> { summary_of(List.filled(count, time)).to_bytes() }

fn damaged(data: [u8]) -> List<u8> {
  var changed = copy data
  changed[6] ^= 1
  changed
}

// Returns the bytes of a summary at 1% that has these counts of 5 ns.
fn forged(counts: [Int]) -> List<u8> {
  wire.encode(Packet { precision: 6, entries: counts.map(count => Entry { bucket: 5, count }) })
}

test "a report settles just its own server and period, however late it is" {
  var collector = Collector(1, 5)
  for number in [7, 8] { collector.open_with(number, ["c", "a", "b"]) }
  expect not collector.hand_in("b", 8, sent(1, 10 * ms))
  expect not collector.hand_in("c", 7, sent(0, 0))
  expect collector.owed(7, 8) == "7a 7b 8a 8c"
}

fn Collector.contents(self) -> List<(Int, Name, List<u8>?)> {
  @periods().flat_map(period => {
    period.seats.map(seat => (period.number, seat.name, seat.report?.bytes))
  })
}

test "a report's faults are checked in order, and change nothing" {
  var collector = Collector(1, 5)
  collector.open_with(1, ["a", "b"])
  first = sent(99, 10 * ms)
  collector.hand_in("a", 1, first)
  before = collector.contents()

  expect collector.hand_in("c", 2, damaged(first)) fails :not_open_yet
  expect collector.hand_in("c", 0, damaged(first)) fails :not_kept
  expect collector.hand_in(each("", "aa", "c"), 1, damaged(first)) fails :not_on_roster
  name = each("a", "b")
  expect collector.hand_in(name, 1, damaged(first)) fails :damaged
  expect collector.hand_in(name, 1, summary_of([5], 5).to_bytes()) fails :different_accuracy
  expect collector.hand_in(name, 1, forged([Int.max_value(), 1])) fails :too_many
  expect collector.hand_in("a", 1, sent(1, 10 * ms)) fails :conflict
  expect collector.hand_in("a", 1, first)
  expect collector.contents() == before
}

test "an early report is told apart from one that's too late, and can be handed in again" {
  var collector = Collector(1, 3)
  fast = sent(100, 10 * ms)
  expect collector.hand_in("a", 0, fast) fails :not_open_yet
  expect collector.hand_in("a", -1, fast) fails :not_kept

  for number in [1, 2, 4, 5] { collector.open_with(number, ["a"]) }
  expect collector.hand_in("a", each(1, 3), fast) fails :not_kept
  expect collector.hand_in("a", each(6, Int.max_value()), fast) fails :not_open_yet
  expect collector.hand_in("z", 6, damaged(fast)) fails :not_open_yet
  expect collector.owed(5, 6) fails :not_kept
  expect collector.retire("a", 6) fails :not_kept

  collector.open_with(6, ["a"])
  expect not collector.hand_in("a", 6, fast)
}

test "other bytes for the same counts aren't a repeat" {
  var collector = Collector(1, 5)
  collector.open_with(1, ["a"])
  collector.hand_in("a", 1, forged([2]))
  expect collector.hand_in("a", 1, forged([1, 1])) fails :conflict
}

test "filing can't replace a report, or add one of another accuracy" {
  var collector = Collector(1, 5)
  collector.open_with(1, ["a"])
  coarse = Report.read(summary_of([5], 100).to_bytes(), 0)
  expect collector.file("a", 1, coarse) fails :different_accuracy
  collector.hand_in("a", 1, sent(1, 5))
  expect collector.file("a", 1, Report.read(sent(2, 5), 6)) fails :conflict
}

test "reports are numbered as they're accepted, up to the last number" {
  var collector = Collector(1, 5)
  collector.open_with(1, ["a", "b", "c", "d"])
  for name in ["b", "b", "a"] { collector.hand_in(name, 1, sent(1, 5)) }
  collector.accepted = Int.max_value() - 1
  collector.hand_in("c", 1, sent(1, 5))
  expect collector.hand_in("d", 1, sent(1, 5)) fails :too_many
  expect collector.periods()[0].seats.filter_map(seat => seat.report?.arrival)
    == [1, 0, Int.max_value() - 1]
}

// These four ask a question with no change between its steps.
fn Collector.heard(self, window: Window) -> Summary { proved.heard(self, [], window) }

fn Collector.heard_from(self, window: Window, name: Str) -> Summary {
  proved.heard_from(self, [], window, name)
}

fn Collector.check(self, window: Window, percent: Percent, limit: Int) -> Verdict {
  proved.check(self, [], window, percent, limit)
}

fn Collector.slowest(self, window: Window, limit: Int) -> List<Tally> {
  proved.slowest(self, [], window, limit)
}

fn Collector.verdict(self, first: Int, last: Int) -> Verdict {
  @check(span(first, last), 99, 250 * ms)
}

test "a window is incomplete until its late report comes" {
  var collector = Collector(1, 5)
  collector.open_with(7, ["c", "a", "b"])
  for name in ["a", "b"] { collector.hand_in(name, 7, sent(100, 10 * ms)) }
  expect collector.verdict(7, 7) == :incomplete
  heard = collector.heard(span(7, 7))
  expect heard.count() == 200 and heard.percentile(99).time == 10_027_007

  collector.open_with(8, ["c", "a", "b"])
  collector.hand_in("c", 7, sent(100, 900 * ms))
  expect collector.verdict(7, 7) == :missed and collector.verdict(7, 8) == :incomplete
}

test "a retried report counts once" {
  var collector = Collector(1, 5)
  collector.open_with(1, ["a", "b"])
  collector.hand_in("a", 1, sent(99, 10 * ms))
  collector.hand_in("b", 1, sent(2, 900 * ms))
  expect collector.hand_in("a", 1, sent(99, 10 * ms))
  expect collector.heard(span(1, 1)).count() == 101 and collector.verdict(1, 1) == :missed
}

test "one name is heard across rosters that change" {
  var collector = Collector(1, 5)
  collector.open_with(1, ["a", "b"])
  collector.open_with(2, ["b", "c"])
  for (name, number, time) in [("a", 1, 10), ("b", 1, 20), ("b", 2, 30), ("c", 2, 40)] {
    collector.hand_in(name, number, sent(1, time * ms))
  }

  expect collector.verdict(1, 2) == :met
  expect collector.heard(span(1, 2)) == summary_of([10 * ms, 20 * ms, 30 * ms, 40 * ms])
  expect collector.heard_from(span(1, 2), "b") == summary_of([20 * ms, 30 * ms])
  expect collector.heard_from(span(1, 2), "c") == summary_of([40 * ms])
  expect collector.heard_from(span(1, 1), each("c", "")) fails :not_on_roster
}

test "a bad target is refused before a window is called incomplete, and silence has no verdict" {
  var collector = Collector(1, 5)
  collector.open_with(1, ["a"])
  expect collector.check(span(1, 1), 0, 5) fails :bad_percent
  expect collector.check(span(1, 1), 100.000001, 5) fails :bad_percent
  expect collector.check(span(1, 1), 99, -1) fails :negative_limit
  expect collector.verdict(1, 1) == :incomplete
  expect collector.heard_from(span(1, 1), "a") == Summary(1)
  collector.hand_in("a", 1, sent(0, 0))
  expect collector.verdict(1, 1) fails :empty
}

test "a target that was written as a fraction is refused, for a summary and for a window" {
  summary = summary_of(List.filled(99, 900 * ms) + [10 * ms])
  fraction: Percent = each(0.99, 0.999, 1)
  target: Percent = each(1.000001, 99)
  expect summary.check(fraction, 250 * ms) fails :bad_percent
  expect summary.check(target, 250 * ms) == :missed
  expect summary.percentile(0.99).time == 10_027_007

  var collector = Collector(1, 5)
  collector.open_with(1, ["a"])
  expect collector.check(span(1, 1), fraction, 250 * ms) fails :bad_percent
  expect collector.check(span(1, 1), target, 250 * ms) == :incomplete
  collector.hand_in("a", 1, summary.to_bytes())
  expect collector.check(span(1, 1), fraction, 250 * ms) fails :bad_percent
  expect collector.check(span(1, 1), target, 250 * ms) == :missed
}

test "a window can be added up to the last count, and no further" {
  var collector = Collector(1, 5)
  collector.open_with(1, ["a", "b", "c", "d"])
  collector.hand_in("a", 1, forged([1 << 62]))
  collector.hand_in("b", 1, forged([(1 << 62) - 1]))
  expect collector.heard(span(1, 1)).count() == Int.max_value()

  collector.hand_in("c", 1, forged([1]))
  expect collector.heard(span(1, 1)) fails :too_many
  expect collector.verdict(1, 1) == :incomplete
  collector.hand_in("d", 1, forged([]))
  expect collector.verdict(1, 1) fails :too_many
  expect collector.heard_from(span(1, 1), "a").count() == 1 << 62
}

fn Collector.ranking(self, window: Window, limit: Int) -> Text {
  @slowest(window, limit)
    .map(it => "{it.name.utf8_lossy()} {it.heard} {it.surely_over} {it.possibly_over}")
    .join(", ")
}

test "the slowest servers come first, and the counts change at the edges of a bucket" {
  var collector = Collector(1, 5)
  collector.open_with(1, ["a", "b", "c", "d", "e"])
  collector.hand_in("a", 1, sent(100, 10 * ms))
  collector.hand_in("b", 1, sent(3, 900 * ms))
  collector.hand_in("c", 1, summary_of([900 * ms, 900 * ms, 900 * ms, 250 * ms]).to_bytes())
  collector.hand_in("d", 1, sent(5, 251 * ms))

  // The bucket of 250 ms is from 249,561,088 to 251,658,239 ns.
  window = span(1, 1)
  inside = each(249_561_088, 250 * ms, 251_658_238)
  expect collector.ranking(window, 249_561_087) == "d 5 5 5, c 4 4 4, b 3 3 3, a 100 0 0, e 0 0 0"
  expect collector.ranking(window, inside) == "c 4 3 4, b 3 3 3, d 5 0 5, a 100 0 0, e 0 0 0"
  expect collector.ranking(window, 251_658_239) == "b 3 3 3, c 4 3 3, a 100 0 0, d 5 0 0, e 0 0 0"
  expect collector.ranking(window, -1) fails :negative_limit
}

test "who is slow is only too many if one server's responses are" {
  var collector = Collector(1, 5)
  for number in [1, 2] { collector.open_with(number, ["a", "b"]) }
  for name in ["a", "b"] { collector.hand_in(name, 1, forged([1 << 62])) }
  expect collector.slowest(span(1, 2), 0).map(tally => tally.surely_over) == [1 << 62, 1 << 62]
  collector.hand_in("b", 2, forged([1 << 62]))
  expect collector.slowest(span(1, 2), 5) fails :too_many
}

test "a server that was switched off stops holding up a verdict once it's retired" {
  var collector = Collector(1, 5)
  for number in 1..=3 {
    collector.open_with(number, ["a", "b", "c"])
    for name in ["a", "b"] { collector.hand_in(name, number, sent(100, 10 * ms)) }
  }

  collector.hand_in("c", 1, sent(100, 10 * ms))
  expect collector.verdict(1, 3) == :incomplete and collector.owed(1, 3) == "2c 3c"

  expect collector.retire("c", 2) == 2
  expect collector.verdict(1, 3) == :met and collector.owed(1, 3) == ""
  expect collector.heard(span(1, 3)).count() == 700
  expect collector.ranking(span(1, 3), 250 * ms) == "a 300 0 0, b 300 0 0, c 100 0 0"
  expect collector.ranking(span(2, 3), 250 * ms) == "a 200 0 0, b 200 0 0"
  expect collector.heard_from(span(2, 3), "c") fails :not_on_roster
  expect collector.hand_in("c", 3, sent(100, 10 * ms)) fails :not_on_roster
}

test "a retired server still owes its earlier reports" {
  var collector = Collector(1, 5)
  for number in [1, 2] {
    collector.open_with(number, ["a", "b"])
    collector.hand_in("a", number, sent(100, 10 * ms))
  }

  expect collector.retire("b", 2) == 1
  expect collector.verdict(2, 2) == :met
  expect collector.verdict(1, 2) == :incomplete and collector.owed(1, 2) == "1b"
  collector.hand_in("b", 1, sent(3, 900 * ms))
  expect collector.heard(span(1, 2)).count() == 203 and collector.verdict(1, 2) == :missed
}

test "retiring a server leaves the others as they were" {
  var collector = Collector(1, 5)
  collector.open_with(1, ["a", "b", "c"])
  collector.hand_in("c", 1, sent(100, 10 * ms))
  expect collector.retire("a", 1) == 1
  expect collector.verdict(1, 1) == :incomplete and collector.owed(1, 1) == "1b"
  expect collector.hand_in("c", 1, sent(100, 10 * ms))
  expect not collector.hand_in("b", 1, sent(0, 0))
  expect collector.verdict(1, 1) == :met and collector.heard(span(1, 1)).count() == 100
}

test "a retirement passes over gaps, and the server may come back" {
  var collector = Collector(1, 5)
  collector.open_with(1, ["a", "b"])
  collector.open_with(2, ["a"])
  collector.open_with(4, ["a", "b"])
  expect collector.retire("b", 1) == 2
  collector.open_with(5, ["a", "b"])
  expect collector.owed(4, 5) == "4a 5a 5b"
  expect collector.hand_in("b", 4, sent(1, 10 * ms)) fails :not_on_roster
  expect not collector.hand_in("b", 5, sent(1, 10 * ms))
}

test "a retirement's faults are checked in order, and change nothing" {
  var collector = Collector(1, 3)
  for number in [1, 2, 4] { collector.open_with(number, ["a", "b"]) }
  collector.open_with(5, ["a"])
  before = collector.contents()

  expect collector.retire(each("b", "z"), each(1, 3, 6, Int.min_value())) fails :not_kept
  expect collector.retire(each("z", ""), 2) fails :not_on_roster
  expect collector.retire("b", 5) fails :not_on_roster
  expect collector.retire("a", 2) fails :bad_roster
  expect collector.contents() == before and collector.owed(2, 2) == "2a 2b"
  expect collector.retire("b", 2) == 2
  expect collector.retire("b", 2) fails :not_on_roster
}

test "retiring a server can't hide the slow responses that it has already reported" {
  var collector = Collector(1, 5)
  for number in 1..=3 {
    collector.open_with(number, ["a", "b"])
    collector.hand_in("a", number, sent(100, 10 * ms))
  }

  collector.hand_in("b", 2, sent(100, 900 * ms))
  expect collector.retire("b", 1) == 2
  expect collector.verdict(2, 2) == :missed and collector.verdict(1, 3) == :missed
  expect collector.ranking(span(1, 3), 250 * ms) == "b 100 100 100, a 300 0 0"
  expect collector.hand_in("b", 2, sent(100, 900 * ms))
  expect collector.hand_in("b", each(1, 3), sent(1, 10 * ms)) fails :not_on_roster
  expect collector.retire("b", 1) fails :not_on_roster
  expect collector.retire("b", 2) == 0
  expect collector.retire("b", 2) fails :not_on_roster
}

test "a roster's only name can be retired once it has reported" {
  var collector = Collector(1, 5)
  collector.open_with(1, ["a", "b"])
  collector.open_with(2, ["b"])
  collector.hand_in("a", 1, sent(100, 10 * ms))
  expect collector.retire("b", 1) fails :bad_roster

  collector.hand_in("b", 2, sent(3, 900 * ms))
  expect collector.retire("b", 1) == 1
  expect collector.verdict(1, 1) == :met and collector.heard(span(1, 1)).count() == 100
  expect collector.verdict(1, 2) == :missed and collector.heard(span(1, 2)).count() == 103
}

test "a server can be retired from a period in which it reported alone" {
  var collector = Collector(1, 5)
  collector.open_with(1, ["a"])
  collector.hand_in("a", 1, sent(1, 10 * ms))
  collector.open_with(2, ["a", "b"])
  expect collector.retire("a", each(1, 2)) == 1
}

test "a retirement that's sent again doesn't retire a server that has come back" {
  var collector = Collector(1, 5)
  collector.open_with(1, ["a", "b"])
  expect collector.retire("b", 1) == 1
  collector.open_with(2, ["a", "b"])
  expect collector.retire("b", 1) fails :not_on_roster

  collector.hand_in("a", 2, sent(100, 10 * ms))
  expect collector.verdict(2, 2) == :incomplete and collector.owed(2, 2) == "2b"
  collector.hand_in("b", 2, sent(3, 900 * ms))
  expect collector.heard(span(2, 2)).count() == 103 and collector.verdict(2, 2) == :missed

  collector.open_with(3, ["a", "b", "c"])
  expect collector.retire("c", 2) fails :not_on_roster
  expect collector.retire("c", 3) == 1
}

test "a retirement that's sent again is refused, even if the server stayed by having reported" {
  var collector = Collector(1, 5)
  for number in [1, 2] { collector.open_with(number, ["a", "b"]) }
  collector.hand_in("b", 1, sent(100, 10 * ms))
  expect collector.retire("b", 1) == 1
  collector.open_with(3, ["a", "b"])
  expect collector.retire("b", 1) fails :not_on_roster
  expect collector.owed(3, 3) == "3a 3b"
  expect collector.hand_in("b", 1, sent(100, 10 * ms))
  expect collector.retire("b", 3) == 1
}

test "a question is only cut short if a period is forgotten before it has been read" {
  var collector = Collector(1, 2)
  for number in [1, 2] {
    collector.open_with(number, ["a"])
    collector.hand_in("a", number, sent(1, 10 * ms))
  }

  asked = collector
  collector.open_with(3, ["a"])
  expect proved.heard(asked, [asked, collector], span(1, 2)).count() == 2
  expect proved.slowest(asked, [asked, collector], span(1, 2), 0)[0].heard == 2
  collector.open_with(4, ["a"])
  expect proved.heard(asked, [asked, collector], span(1, 2)) fails :not_kept
  expect proved.slowest(asked, [asked, collector], span(1, 2), 0) fails :not_kept
}
