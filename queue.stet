// The queue that holds a collector's periods. It grows without allocating, by moving into slots
// that were made beforehand, for the reason that collector.stet gives.

import ./periods { Period }

must not panic

// A queue of periods, with the oldest first. It moves along its slots, and when it reaches their
// end, it moves to a Room.
pub type Queue { slots: List<Period>, start: Size, end: Size } where start <= end <= slots.size

// Vacant slots for a queue to move to.
pub type Room { slots: List<Period> }

fn vacant() -> Period { Period { number: 0, seats: [] } }

pub fn Queue.new() -> Queue { Queue { slots: [], start: 0, end: 0 } }

pub fn Queue.items(self) -> [Period] { @slots[@start..@end] }

// Returns one of `items`, for the caller to read or edit in place.
pub fn Queue.item(self, at: Size) -> edit Period {
  require at < @items().size

  @slots[@start + at]
}

// Returns what the next `push` needs, which is usually nothing. Otherwise it's twice what's in use,
// so that the periods seldom move.
pub fn Queue.room(self) -> Room {
  claim @can_push(result)

  size = if @end < @slots.size { 0 } else { 2 * (@items().size + 1) }
  Room { slots: List.filled_by(size, _ => vacant()) }
}

pub fn Queue.can_push(self, room: Room) -> Bool {
  @end < @slots.size or @items().size < room.slots.size
}

pub fn Queue.push(edit self, take period: Period, take room: Room) {
  require @can_push(room)
  claim identical(@items(), (old self).items() + [period])

  if @end == @slots.size {
    var slots = take room.slots
    size = @end - @start
    for at in 0..size { swap(edit slots[at], edit @slots[@start + at]) }
    self = Queue { slots, start: 0, end: size }
  }

  @slots[@end] = period
  @end += 1
}

pub fn Queue.forget_oldest(edit self) {
  require not @items().is_empty()
  claim identical(@items(), (old self).items()[1..])

  @slots[@start] = vacant()
  @start += 1
}
