// Lemmas for proved_retiring.stet, about the list of what's missing.

part of proved

// The claim of `Collector.missing` has this list.
spec fn owed_in(kept: [Period]) -> [Owed] {
  kept.flat_map(period => {
    period.seats
      .filter(seat => seat.standing is :owed)
      .map(seat => Owed { period: period.number, name: seat.name })
  })
}

proof fn only_what_is_owed_is_listed(kept: [Period], name: [u8], first: Int) {
  require every period in kept { period.number < first or not period.is_owed(name) }
  claim every owed in owed_in(kept) { owed.name != name or owed.period < first }

  if kept.size > 0 {
    only_what_is_owed_is_listed(kept[..kept.size - 1], name, first)
  }
}
