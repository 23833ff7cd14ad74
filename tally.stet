// Counts how many of a server's responses were over a limit.

import ./buckets
import ./percentiles { Count, Problem }
import ./periods { Name }
import ./wire { Packet }

must not panic

// A response is surely over the limit if its whole bucket is, and possibly over if any of it is.
pub data Tally { name: Name, heard: Count = 0, surely_over: Count = 0, possibly_over: Count = 0 }
  where surely_over <= possibly_over <= heard

// Adds a report's responses.
pub fn Tally.add(edit self, packet: Packet, limit: Int) fails Problem {
  for entry in packet.entries {
    @heard = @heard.checked_add(entry.count) else fail :too_many
    if buckets.highest(packet.precision, entry.bucket) > limit { @possibly_over += entry.count }
    if buckets.lowest(packet.precision, entry.bucket) > limit { @surely_over += entry.count }
  }
}

// Whether this server is listed before the other.
pub fn Tally.is_slower_than(self, other: Tally) -> Bool {
  if @surely_over != other.surely_over { return @surely_over > other.surely_over }
  if @possibly_over != other.possibly_over { return @possibly_over > other.possibly_over }
  @name < other.name
}
