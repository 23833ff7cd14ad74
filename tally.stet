// Counts how many of a server's responses were over a limit.

import ./buckets { Precision }
import ./outcomes { Problem }
import ./periods { Name }
import ./summary { Count, total_of }
import ./wire { Entry, Packet }

must not panic

// A response is surely over the limit if its whole bucket is, and possibly over if any of it is.
pub data Tally { name: Name, heard: Count = 0, surely_over: Count = 0, possibly_over: Count = 0 }
  where surely_over <= possibly_over <= heard

// Adds a report's responses.
pub fn Tally.add(edit self, packet: Packet, limit: Int) fails Problem {
  claim @name == old @name
  claim if old @heard + total_of(packet.entries) <= Int.max_value() {
    succeeds
  } else {
    fails :too_many
  }

  claim if succeeds {
    @heard == old @heard + total_of(packet.entries)
      and @surely_over == old @surely_over + wholly_over(packet.precision, limit, packet.entries)
      and @possibly_over
        == old @possibly_over + partly_over(packet.precision, limit, packet.entries)
  }

  for at, entry in packet.entries {
    // Each of the three counts has the entries so far.
    invariant @heard == old @heard + total_of(packet.entries[..at])
    invariant @surely_over
      == old @surely_over + wholly_over(packet.precision, limit, packet.entries[..at])

    // The prover can find this one, but the reader needs both counts.
    invariant @possibly_over
      == old @possibly_over + partly_over(packet.precision, limit, packet.entries[..at])

    @heard = @heard.checked_add(entry.count) else fail :too_many
    if buckets.highest(packet.precision, entry.bucket) > limit { @possibly_over += entry.count }
    if buckets.lowest(packet.precision, entry.bucket) > limit { @surely_over += entry.count }
  }
}

// How many responses are in buckets whose every time is over the limit.
pub spec fn wholly_over(precision: Precision, limit: Int, entries: [Entry]) -> Int {
  entries.sum(entry => {
    if entry.bucket < buckets.count(precision) and buckets.lowest(precision, entry.bucket) > limit {
      entry.count
    } else {
      0
    }
  })
}

// How many responses are in buckets that have any time over the limit.
pub spec fn partly_over(precision: Precision, limit: Int, entries: [Entry]) -> Int {
  entries.sum(entry => {
    if entry.bucket < buckets.count(precision)
        and buckets.highest(precision, entry.bucket) > limit {
      entry.count
    } else {
      0
    }
  })
}

// Whether the tally is that of exactly these buckets.
pub spec fn Tally.counts(self, precision: Precision, limit: Int, entries: [Entry]) -> Bool {
  @heard == total_of(entries)
    and @surely_over == wholly_over(precision, limit, entries)
    and @possibly_over == partly_over(precision, limit, entries)
}

// Whether the tally is an earlier one with these buckets added.
pub spec fn Tally.has_gained(
  self,
  earlier: Tally,
  precision: Precision,
  limit: Int,
  added: [Entry],
) -> Bool {
  @name == earlier.name
    and @heard == earlier.heard + total_of(added)
    and @surely_over == earlier.surely_over + wholly_over(precision, limit, added)
    and @possibly_over == earlier.possibly_over + partly_over(precision, limit, added)
}

// Whether this server is listed before the other.
pub fn Tally.is_slower_than(self, other: Tally) -> Bool {
  if @surely_over != other.surely_over { return @surely_over > other.surely_over }
  if @possibly_over != other.possibly_over { return @possibly_over > other.possibly_over }
  @name < other.name
}
