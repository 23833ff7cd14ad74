// The rules in NOTES.md about who is missing once a server is retired, and about retiring it twice.

part of proved

// Whether the server owes no report for period `first`, or for any later one.
pub spec fn owes_nothing_from(collector: Collector, name: [u8], first: Int) -> Bool {
  every number: Int { number < first or not collector.is_owed(number, name) }
}

// A retired server owes nothing from that period on, and nothing else that's owed changes.
pub fn retire(edit collector: Collector, name: [u8], first: Int) -> Size fails Problem {
  claim if succeeds { owes_nothing_from(collector, name, first) }
  claim if succeeds { always_refuses_retirement(collector, name, first) }
  claim every number: Int {
    every other: Name {
      if other != name or number < first {
        collector.is_owed(number, other) == (old collector).is_owed(number, other)
      }
    }
  }

  collector.retire(name, first)
}

pub proof fn a_server_that_owes_nothing_is_never_missing(
  collector: Collector,
  name: [u8],
  first: Int,
  window: Window,
) {
  require owes_nothing_from(collector, name, first)
  claim if collector.missing(window) returns missing {
    every owed in missing { owed.name != name or owed.period < first }
  }

  prove every period in collector.periods() {
    period.number < first or not period.is_owed(name)
  } by {
    prove period.number < first or not collector.is_owed(period.number, name)
  }

  only_what_is_owed_is_listed(collector.within(window), name, first)
}

// It goes on owing nothing through each of the three calls that edit a collector.
pub fn only_a_new_roster_brings_a_server_back(
  take collector: Collector,
  name: [u8],
  first: Int,
  number: Int,
  take roster: Roster,
) -> ProofOnly<Bool> {
  proved require owes_nothing_from(collector, name, first)
  proved require every seat in roster.seats { seat.name != name }
  claim result

  collector.open(number, roster, collector.room()) catch _ {}
  proof_only(owes_nothing_from(collector, name, first))
}

pub fn no_report_brings_a_server_back(
  take collector: Collector,
  name: [u8],
  first: Int,
  sender: [u8],
  number: Int,
  take report: Report,
) -> ProofOnly<Bool> {
  proved require owes_nothing_from(collector, name, first)
  claim result

  collector.file(sender, number, report) catch _ {}
  proof_only(owes_nothing_from(collector, name, first))
}

pub fn no_retirement_brings_a_server_back(
  take collector: Collector,
  name: [u8],
  first: Int,
  other: [u8],
  number: Int,
) -> ProofOnly<Bool> {
  proved require owes_nothing_from(collector, name, first)
  claim result

  _ = collector.retire(other, number) catch _ {}
  proof_only(owes_nothing_from(collector, name, first))
}

// Whether a retirement can never succeed from now on. `retire` claims that of each that has.
pub spec fn always_refuses_retirement(collector: Collector, name: [u8], first: Int) -> Bool {
  not collector.could_open(first) and every period in collector.periods() {
    period.number != first or not period.lists_unretired(name)
  }
}

pub fn a_repeated_retirement_changes_nothing(
  edit collector: Collector,
  name: [u8],
  first: Int,
) -> Size fails Problem {
  proved require always_refuses_retirement(collector, name, first)
  claim fails and identical(collector, old collector)

  collector.retire(name, first)
}

// It goes on being refused through each of the three calls, even if the server is on the new
// roster.
pub fn no_new_period_renews_a_retirement(
  take collector: Collector,
  name: [u8],
  first: Int,
  number: Int,
  take roster: Roster,
) -> ProofOnly<Bool> {
  proved require always_refuses_retirement(collector, name, first)
  claim result

  collector.open(number, roster, collector.room()) catch _ {}
  proof_only(always_refuses_retirement(collector, name, first))
}

pub fn no_report_renews_a_retirement(
  take collector: Collector,
  name: [u8],
  first: Int,
  sender: [u8],
  number: Int,
  take report: Report,
) -> ProofOnly<Bool> {
  proved require always_refuses_retirement(collector, name, first)
  claim result

  collector.file(sender, number, report) catch _ {}
  proof_only(always_refuses_retirement(collector, name, first))
}

pub fn no_retirement_renews_another(
  take collector: Collector,
  name: [u8],
  first: Int,
  other: [u8],
  number: Int,
) -> ProofOnly<Bool> {
  proved require always_refuses_retirement(collector, name, first)
  claim result

  _ = collector.retire(other, number) catch _ {}
  proof_only(always_refuses_retirement(collector, name, first))
}
