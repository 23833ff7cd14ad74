// Divides response times into logarithmic buckets.
//
// Each doubling of time is split into 2^precision buckets of equal width, so a bucket's width is
// at most 1 / 2^precision of any time in it. Times below 2^(precision + 1), including zero, have a
// bucket each. There are no floats here, so every machine puts a time in the same bucket.

must not panic

// A response time in nanoseconds. This covers every Go time.Duration that isn't negative.
pub type Time = Int where 0 <= it

// A summary at the finest precision takes 3.3 MB of memory, and each further step would double it.
pub const max_precision = 13

pub type Precision = Int where 0 <= it <= max_precision

// Returns how many buckets it takes to cover every Time.
pub fn count(precision: Precision) -> Size { (64 - precision) << precision }

// Returns the bucket that a time belongs in.
pub inline fn holding(precision: Precision, time: Time) -> Size {
  claim result < count(precision)
  claim lowest(precision, result) <= time <= highest(precision, result)

  dropped_bits = max(time.bit_width() - 1 - precision, 0)
  kept = time >> dropped_bits
  bucket = (dropped_bits << precision) + kept

  // What's kept has precision + 1 bits, so the bucket's number shows how many were dropped.
  prove kept < 2 << precision
  prove dropped_bits == 0 or kept >= 1 << precision

  // That's how `lowest` and `highest` find the bucket's width again.
  prove width_in_bits(precision, bucket) == dropped_bits
  bucket
}

// Returns the shortest time that belongs in a bucket.
pub fn lowest(precision: Precision, bucket: Size) -> Time {
  require bucket < count(precision)

  dropped_bits = width_in_bits(precision, bucket)
  (bucket - (dropped_bits << precision)) << dropped_bits
}

// Returns the longest time that belongs in a bucket.
pub fn highest(precision: Precision, bucket: Size) -> Time {
  require bucket < count(precision)

  lowest(precision, bucket) + ((1 << width_in_bits(precision, bucket)) - 1)
}

// Returns the time that stands for all those in a bucket.
pub fn middle(precision: Precision, bucket: Size) -> Time {
  require bucket < count(precision)
  claim lowest(precision, bucket) <= result <= highest(precision, bucket)

  low = lowest(precision, bucket)
  low + (highest(precision, bucket) - low) / 2
}

fn width_in_bits(precision: Precision, bucket: Size) -> Int { max((bucket >> precision) - 1, 0) }

// Buckets are in order of time, and don't overlap.
pub proof fn are_in_order(precision: Precision, earlier: Size, later: Size) {
  require earlier < later < count(precision)
  claim highest(precision, earlier) < lowest(precision, later)
}

// A bucket's middle is off from any time in it by at most 1 / 2^(precision + 1) of that time.
pub proof fn middle_is_close(precision: Precision, bucket: Size, time: Time) {
  require bucket < count(precision)
  require lowest(precision, bucket) <= time <= highest(precision, bucket)
  claim (middle(precision, bucket) - time) * (2 << precision) <= time
  claim (time - middle(precision, bucket)) * (2 << precision) <= time
}

// A bucket's ends differ by at most 1 / 2^precision of its shortest time.
pub proof fn is_narrow(precision: Precision, bucket: Size) {
  require bucket < count(precision)
  claim (highest(precision, bucket) - lowest(precision, bucket)) * (1 << precision)
    <= lowest(precision, bucket)
}
