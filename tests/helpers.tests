// What the tests of a collector share.

import ../collector { Collector, Window }
import ../outcomes { Verdict }
import ../periods { Name }
import ../proved
import ../roster { Roster, copy_name }
import ../summary { Percent, Summary }
import ../tally { Tally }
import ../wire { Entry, Packet }

pub const ms = 1_000_000

pub fn span(first: Int, last: Int) -> Window { Window { first, last } }

pub fn summary_of(times: [Int], error: Percent = 1) -> Summary {
  var summary = Summary(error)
  summary.record(times)
  summary
}

// Returns a server's bytes, for `count` responses that each took the same time.
pub fn sent(count: Size, time: Int) -> List<u8> { summary_of(List.filled(count, time)).to_bytes() }

pub fn damaged(data: [u8]) -> List<u8> {
  var changed = copy data
  changed[6] ^= 1
  changed
}

// Returns the bytes of a summary at 1% that has these counts of 5 ns.
pub fn forged(counts: [Int]) -> List<u8> {
  wire.encode(Packet { precision: 6, entries: counts.map(count => Entry { bucket: 5, count }) })
}

// Makes the calls that a host does to open a period.
pub fn open_with(edit collector: Collector, number: Int, names: [Str]) {
  var roster = Roster(names.size)
  for at, name in names { roster.set(at, copy_name(name)) }
  collector.open(number, roster, collector.room())
}

// Makes the calls that a host does to hand in a report, and returns whether it was a repeat.
pub fn hand_in(edit collector: Collector, name: Str, number: Int, data: [u8]) -> ignorable Bool {
  report = collector.vet(name, number, data) else return true
  collector.file(name, number, report.duplicate())
  false
}

// Returns each period's names, with the bytes of any report.
pub fn contents(collector: Collector) -> List<(Int, Name, List<u8>?)> {
  collector.periods().flat_map(period => {
    period.seats.map(seat => (period.number, seat.name, seat.filing()?.report.bytes))
  })
}

// Returns what a window is missing, as in "7a 7b 8a".
pub fn owed(collector: Collector, first: Int, last: Int) -> Text {
  collector.missing(span(first, last))
    .map(owed => "{owed.period}{owed.name.utf8_lossy()}")
    .join(" ")
}

// These four ask a question with no change between its steps.
pub fn heard(collector: Collector, window: Window) -> Summary {
  proved.heard(collector, [], window)
}

pub fn heard_from(collector: Collector, window: Window, name: Str) -> Summary {
  proved.heard_from(collector, [], window, name)
}

pub fn check(collector: Collector, window: Window, percent: Percent, limit: Int) -> Verdict {
  proved.check(collector, [], window, percent, limit)
}

pub fn slowest(collector: Collector, window: Window, limit: Int) -> List<Tally> {
  proved.slowest(collector, [], window, limit)
}

// Judges the target of 99% within 250 ms.
pub fn verdict(collector: Collector, first: Int, last: Int) -> Verdict {
  check(collector, span(first, last), 99, 250 * ms)
}

// Returns the slowest servers, each as its name and its three counts.
pub fn ranking(collector: Collector, window: Window, limit: Int) -> Text {
  slowest(collector, window, limit)
    .map(it => "{it.name.utf8_lossy()} {it.heard} {it.surely_over} {it.possibly_over}")
    .join(", ")
}
