// The rules in NOTES.md about who is missing once a server is retired.

part of proved

// Whether the server owes no report for period `first`, or for any later one.
pub spec fn is_excused(collector: Collector, name: [u8], first: Int) -> Bool {
  every number: Int { number < first or not collector.is_owed(number, name) }
}

// A retirement excuses its own server from that period on, and changes nothing else that's owed.
pub fn retire(edit collector: Collector, name: [u8], first: Int) -> Size fails Problem {
  claim if succeeds { is_excused(collector, name, first) }
  claim every number: Int {
    every other: Name {
      if other != name or number < first {
        collector.is_owed(number, other) == (old collector).is_owed(number, other)
      }
    }
  }

  collector.retire(name, first)
}

pub proof fn an_excused_server_is_never_missing(
  collector: Collector,
  name: [u8],
  first: Int,
  window: Window,
) {
  require is_excused(collector, name, first)
  claim if collector.missing(window) returns missing {
    every owed in missing { owed.name != name or owed.period < first }
  }

  prove every period in collector.periods() {
    period.number < first or not period.is_owed(name)
  } by {
    prove period.number < first or not collector.is_owed(period.number, name)
  }

  only_what_is_owed_is_listed(collector.within(window), name, first)
}

// It stays excused through each of the three calls that edit a collector.
pub fn only_a_new_roster_brings_a_server_back(
  take collector: Collector,
  name: [u8],
  first: Int,
  number: Int,
  take roster: Roster,
) -> ProofOnly<Bool> {
  proved require is_excused(collector, name, first)
  proved require every seat in roster.seats { seat.name != name }
  claim result

  collector.open(number, roster, collector.room()) catch _ {}
  proof_only(is_excused(collector, name, first))
}

pub fn no_report_brings_a_server_back(
  take collector: Collector,
  name: [u8],
  first: Int,
  sender: [u8],
  number: Int,
  take report: Report,
) -> ProofOnly<Bool> {
  proved require is_excused(collector, name, first)
  claim result

  collector.file(sender, number, report) catch _ {}
  proof_only(is_excused(collector, name, first))
}

pub fn no_retirement_brings_a_server_back(
  take collector: Collector,
  name: [u8],
  first: Int,
  other: [u8],
  number: Int,
) -> ProofOnly<Bool> {
  proved require is_excused(collector, name, first)
  claim result

  _ = collector.retire(other, number) catch _ {}
  proof_only(is_excused(collector, name, first))
}
