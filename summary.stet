// Folds response times into small summaries that can be merged across a fleet.

import ./buckets { Precision }
import ./outcomes { Problem, Verdict }
import ./wire { Entry, Packet }

// A panic would cost the daemon its summary.
must not panic

// A percentage, such as 99.9.
pub type Percent = Decimal(6)

const whole: Percent = 100

// The finest relative error that a summary can be asked for. It needs buckets.max_precision.
const min_error: Percent = 0.01

pub type Count = Int where 0 <= it

// A percentile, in nanoseconds. `time` is within the summary's error of the true percentile, which
// is certain to be from `at_least` to `at_most`.
pub data Estimate { time: Int, at_least: Int, at_most: Int }

// Counts how many response times fell in each bucket. Its size depends only on its accuracy.
//
// A call that runs out of memory loses what it was editing, so no method that edits one may
// allocate.
pub type Summary {
  pub readonly precision: Precision,
  pub readonly counts: List<Count>,
  pub readonly total: Count,
} where counts.size == buckets.count(precision)
  claim @total == @counts.sum()

// Returns an empty summary, whose percentiles will be off by at most `error` of their true value.
export fn Summary.new(error: Percent) -> Summary fails Problem {
  claim terminates
  claim succeeds == (min_error <= error <= whole)
  claim if succeeds {
    result.total == 0 and every count in result.counts { count == 0 }
  }

  claim if succeeds { is_fine_enough(result.precision, error) }

  // Coarser buckets wouldn't do. Builds have to agree on this choice, or their summaries won't
  // merge.
  claim if succeeds and result.precision > 0 { error.units * (1 << result.precision) < 100_000_000 }

  Summary.empty(precision_for(error))
}

pub fn Summary.empty(precision: Precision) -> Summary {
  claim result.precision == precision
  claim result.total == 0 and every count in result.counts { count == 0 }

  Summary { precision, counts: List.filled(buckets.count(precision), 0), total: 0 }
}

pub fn precision_for(error: Percent) -> Precision fails Problem {
  if not (min_error <= error <= whole) { fail :bad_error }
  coarsest_precision(error)
}

fn coarsest_precision(error: Percent) -> Precision {
  require min_error <= error <= whole
  claim is_fine_enough(result, error)
  claim result == 0 or not is_fine_enough(result - 1, error)

  for precision in 0..buckets.max_precision {
    if is_fine_enough(precision, error) { return precision }
  }

  buckets.max_precision
}

fn is_fine_enough(precision: Precision, error: Percent) -> Bool {
  require min_error <= error <= whole

  error.units * (2 << precision) >= whole.units
}

// Adds a batch of response times, in nanoseconds. It records all of them or none.
export fn Summary.record(edit self, times: [Int]) fails Problem {
  claim terminates
  claim never allocates
  claim fails == (times.any(time => time < 0) or old @total + times.size > Int.max_value())
  claim if fails { identical(self, old self) }
  claim @precision == old @precision
  claim if succeeds { @total == old @total + times.size }
  claim if succeeds {
    every bucket, count in @counts {
      count == (old @counts)[bucket] + count_in(@precision, bucket, times)
    }
  }

  if times.any(time => time < 0) { fail :negative_time }
  total = @total.checked_add(times.size) else fail :too_many
  for at, time in times {
    invariant @counts.sum() == @total + at
    invariant every bucket, count in @counts {
      count == (old @counts)[bucket] + count_in(@precision, bucket, times[..at])
    }

    @counts[buckets.holding(@precision, time)] += 1
  }

  @total = total
}

// How many of the times belong in a bucket.
pub spec fn count_in(precision: Precision, bucket: Int, times: [Int]) -> Int {
  times.count(time => 0 <= time <= Int.max_value() and buckets.holding(precision, time) == bucket)
}

// Returns how many response times the summary holds.
export fn Summary.count(self) -> Int {
  claim terminates
  claim result == @counts.sum()

  @total
}

// Forgets every response time, to start a new period at the same accuracy.
export fn Summary.clear(edit self) {
  claim terminates
  claim never allocates
  claim @precision == old @precision
  claim @total == 0 and every count in @counts { count == 0 }

  @counts.fill(0)
  @total = 0
}

// Estimates the shortest recorded time that at least `percent` of the times don't exceed. So 0 asks
// for the fastest response, and 100 for the slowest.
export fn Summary.percentile(self, percent: Percent) -> Estimate fails Problem {
  claim terminates
  claim succeeds == (0 <= percent <= whole and @total > 0)

  if not (0 <= percent <= whole) { fail :bad_percent }
  if @total == 0 { fail :empty }
  bucket = @percentile_bucket(percent)
  Estimate {
    time: buckets.middle(@precision, bucket),
    at_least: buckets.lowest(@precision, bucket),
    at_most: buckets.highest(@precision, bucket),
  }
}

// Returns a percentile's position among `total` sorted times, counting from 1.
fn rank_of(percent: Percent, total: Count) -> Int {
  require 0 <= percent <= whole, total > 0
  claim 1 <= result <= total

  max(total.mul_div(percent.units, whole.units, :ceiling) else never, 1)
}

// Returns the bucket that holds a percentile.
pub fn Summary.percentile_bucket(self, percent: Percent) -> Size {
  require 0 <= percent <= whole, @total > 0
  claim result < @counts.size
  claim @counts[..result].sum() < rank_of(percent, @total) <= @counts[..result + 1].sum()

  rank = rank_of(percent, @total)
  var remaining = rank
  for bucket, count in @counts {
    invariant remaining >= 1 and remaining == rank - @counts[..bucket].sum()

    if remaining <= count { return bucket }
    remaining -= count
  }

  never
}

// Judges the target that at least `percent` of responses take no longer than `limit` nanoseconds.
export fn Summary.check(self, percent: Percent, limit: Int) -> Verdict fails Problem {
  claim terminates
  claim succeeds == (1 < percent <= whole and limit >= 0 and @total > 0)
  claim if percent <= 1 { fails :bad_percent }
  claim if succeeds { result != :incomplete }

  vet_target(percent, limit)

  // The estimated time may be on the wrong side of the limit, so only the bounds can decide.
  estimate = @percentile(percent)
  if estimate.at_most <= limit {
    :met
  } else if estimate.at_least > limit {
    :missed
  } else {
    :too_close
  }
}

// A target of 1% or less is refused. It's surely a fraction, such as 0.99 for 99%, and even an
// outage would meet it.
//
// The percentage is tested on both sides of the limit, since the order decides which problem a
// target with two faults gets, and callers can see that. A negative limit gives `bad_percent`
// with 1%, but `negative_limit` with 101%, so joining the two tests would change one of those.
pub fn vet_target(percent: Percent, limit: Int) fails Problem {
  if percent <= 1 { fail :bad_percent }
  if limit < 0 { fail :negative_limit }
  if percent > whole { fail :bad_percent }
}

// Returns the summary as bytes that `Message.read` accepts. Equal summaries give equal bytes.
export fn Summary.to_bytes(self) -> List<u8> {
  claim terminates

  wire.encode(@to_packet())
}

pub fn Summary.to_packet(self) -> Packet {
  claim result.precision == @precision and total_of(result.entries) == @total
  claim every bucket, count in @counts { total_in(bucket, result.entries) == count }

  var entries = List<Entry>()
  for bucket, count in @counts {
    invariant total_of(entries) == @counts[..bucket].sum()
    invariant every other in 0..@counts.size {
      total_in(other, entries) == if other < bucket { @counts[other] } else { 0 }
    }

    if count > 0 { entries.push(Entry { bucket, count }) }
  }

  Packet { precision: @precision, entries }
}

// Another summary's bytes, which have been checked and are ready to merge. Reading them takes
// memory, so it's a separate call, which edits nothing.
pub type Message { pub readonly packet: Packet }

export fn Message.read(data: [u8]) -> Message fails Problem {
  claim terminates
  claim succeeds == (wire.decode(data) returns _)
  claim if succeeds { result.packet == wire.decode(data) }

  packet = wire.decode(data) catch e {
    fail match e {
      :damaged => Problem.damaged
      :unknown_format => Problem.unknown_format
    }
  }

  Message { packet }
}

// Adds the response times of another summary. It adds all or none.
export fn Summary.merge(edit self, message: Message) fails Problem {
  claim terminates
  claim never allocates
  claim if fails { identical(self, old self) }
  claim @precision == old @precision
  claim succeeds
    == (message.packet.precision == @precision
      and old @total + total_of(message.packet.entries) <= Int.max_value())

  claim if succeeds {
    @total == old @total + total_of(message.packet.entries) and every bucket, count in @counts {
      count == (old @counts)[bucket] + total_in(bucket, message.packet.entries)
    }
  }

  packet = message.packet
  if packet.precision != @precision { fail :different_accuracy }
  total = total_after(@total, packet.entries) else fail :too_many
  for at, entry in packet.entries {
    invariant @counts.sum() == @total + total_of(packet.entries[..at])
    invariant every bucket, count in @counts {
      count == (old @counts)[bucket] + total_in(bucket, packet.entries[..at])
    }

    @counts[entry.bucket] += entry.count
  }

  @total = total
}

// Returns none if the new total wouldn't fit.
pub fn total_after(start: Count, entries: [Entry]) -> Count? {
  claim (result is none) == (start + total_of(entries) > Int.max_value())
  claim if result is some(sum) { sum == start + total_of(entries) }

  var total = start
  for entry in entries { total = try total.checked_add(entry.count) }

  total
}

pub spec fn total_of(entries: [Entry]) -> Int { entries.sum(entry => entry.count) }

pub spec fn total_in(bucket: Int, entries: [Entry]) -> Int {
  entries.sum(entry => if entry.bucket == bucket { entry.count } else { 0 })
}
