// Lemmas for proved.stet, which connect a summary's running totals to the ranks of its times.

part of proved

// A time's bucket is on the same side of another bucket as the time is.
proof fn side_of_bucket(precision: Precision, bucket: Size, time: Time) {
  require bucket < buckets.count(precision)
  claim (buckets.holding(precision, time) < bucket) == (time < buckets.lowest(precision, bucket))
  claim (buckets.holding(precision, time) > bucket) == (time > buckets.highest(precision, bucket))

  own = buckets.holding(precision, time)
  if own < bucket { buckets.are_in_order(precision, own, bucket) }
  if own > bucket { buckets.are_in_order(precision, bucket, own) }
}

spec fn count_before(precision: Precision, bucket: Int, times: [Int]) -> Int {
  times.count(time => 0 <= time <= Int.max_value() and buckets.holding(precision, time) < bucket)
}

proof fn running_total(summary: Summary, times: [Int], end: Size) {
  require summarizes(summary, times), end <= summary.counts.size
  claim summary.counts[..end].sum() == count_before(summary.precision, end, times)

  if end > 0 { running_total(summary, times, end - 1) }
}

// At each edge of a bucket, the summary knows exactly how many times came before.
proof fn counts_at_edges(summary: Summary, times: [Int], bucket: Size) {
  require summarizes(summary, times), bucket < summary.counts.size
  claim summary.counts[..bucket].sum()
    == count_up_to(times, buckets.lowest(summary.precision, bucket) - 1)
  claim summary.counts[..bucket + 1].sum()
    == count_up_to(times, buckets.highest(summary.precision, bucket))

  precision = summary.precision

  // The running totals on either side of the bucket are its two edges.
  running_total(summary, times, bucket)      // below it
  running_total(summary, times, bucket + 1)  // up to its end
  prove every time in times {
    (buckets.holding(precision, time) < bucket) == (time < buckets.lowest(precision, bucket))
      and (buckets.holding(precision, time) > bucket) == (time > buckets.highest(precision, bucket))
  } by {
    side_of_bucket(precision, bucket, time)
  }
}

proof fn count_grows(times: [Int], a: Int, b: Int) {
  claim if a <= b { count_up_to(times, a) <= count_up_to(times, b) }
}

proof fn percentile_is_in_its_bucket(summary: Summary, times: [Int], percent: Percent, truth: Int) {
  require summarizes(summary, times), 0 <= percent <= whole, is_percentile(times, percent, truth)
  claim summary.percentile(percent).at_least <= truth <= summary.percentile(percent).at_most

  bucket = summary.percentile_bucket(percent)
  counts_at_edges(summary, times, bucket)
  count_grows(times, buckets.highest(summary.precision, bucket), truth - 1)
  count_grows(times, truth, buckets.lowest(summary.precision, bucket) - 1)
}

proof fn scale_error(off: Int, truth: Int, steps: Int, error_units: Int) {
  require truth >= 0, steps > 0, off * steps <= truth, error_units * steps >= whole.units
  claim off * whole.units <= truth * error_units
}

// A sorted time is within a limit exactly if more times are within it than come before that one.
proof fn position_in_sorted(times: [Int], at: Int, limit: Int) {
  require 0 <= at < times.size
  claim (times.sorted()[at] <= limit) == (count_up_to(times, limit) > at)

  sorted = times.sorted()
  if sorted[at] <= limit {
    prove count_up_to(sorted[..at + 1], limit) == at + 1
  } else {
    prove count_up_to(sorted[at..], limit) == 0
  }
}
