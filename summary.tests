import random

fn summary_of(times: [Int], error: Percent = 1) -> Summary {
  var summary = Summary(error)
  summary.record(times)
  summary
}

test "a summary has the fewest buckets that keep it within the error" {
  expect Summary(100).counts.size == 64
  expect Summary(50).precision == 0
  expect Summary(49.999999).precision == 1
  expect Summary(1).counts.size == 3712
  expect Summary(0.01).precision == buckets.max_precision
}

test "an error outside its range is refused" {
  error: Percent = each(-1, 0, 0.009999, 100.000001)
  expect Summary(error) fails :bad_error
}

test "zero and the longest time are counted like any other" {
  summary = summary_of([0, 0, Int.max_value()])
  expect summary.count() == 3
  expect summary.counts.first() == 2 and summary.counts.last() == 1
}

test "a batch with a negative time changes nothing" {
  var summary = summary_of([5])
  expect summary.record([7, -1, 9]) fails :negative_time
  expect summary == summary_of([5])
}

test "a cleared summary is like a new one" {
  var summary = summary_of([5, 5000])
  summary.clear()
  expect summary == Summary(1)
}

test "a percentile is the nearest rank, with no interpolation" {
  summary = summary_of([40, 10, 30, 20])
  percents: List<Percent> = [0, 25, 25.000001, 50, 75, 99.9, 100]
  expect percents.map(percent => summary.percentile(percent).time) == [10, 10, 20, 20, 30, 40, 40]
}

test "the 99.9th percentile of a thousand times leaves out just the slowest" {
  summary = summary_of(List.filled(999, 0) + [100])
  expect summary.percentile(99.9).time == 0
  expect summary.percentile(99.900001).time == 100
}

test "the longest time has a percentile" {
  expect summary_of([Int.max_value()]).percentile(50).at_most == Int.max_value()
}

test "a percentile needs some times, and a percentage from 0 to 100" {
  expect Summary(1).percentile(50) fails :empty
  expect summary_of([1]).percentile(-0.000001) fails :bad_percent
  expect summary_of([1]).percentile(100.000001) fails :bad_percent
}

// Generated numbers tend to be small, so a Sample spreads them over every magnitude.
data Sample { digits: u16, scale: Scale }
type Scale = Int where 0 <= it <= 47
type Samples = List<Sample> where it.size > 0
type Hundredths = Int where 1 <= it <= 10_000

fn times_of(samples: [Sample]) -> List<Int> {
  samples.map(sample => Int(sample.digits) << sample.scale)
}

fn percent_of(hundredths: Hundredths) -> Percent { Percent.units(hundredths * 10_000) }

// The plain way to find a percentile, which keeps every time.
fn true_percentile(times: [Int], hundredths: Hundredths) -> Int {
  for at, time in times.sorted() {
    if (at + 1) * 10_000 >= hundredths * times.size { return time }
  }

  panic("there are no times")
}

test "a percentile is within the error of the true one" (samples: Samples, asked: Hundredths) {
  error = each(10_000, 500, 100, 10)
  times = times_of(samples)
  estimate = summary_of(times, percent_of(error)).percentile(percent_of(asked))
  truth = true_percentile(times, asked)
  expect estimate.at_least <= truth <= estimate.at_most
  expect i128((estimate.time - truth).abs()) * 10_000 <= i128(truth) * error
}

test "a verdict changes at the edges of the percentile's bucket" {
  summary = summary_of([1003])  // At 1%, its bucket is from 1000 to 1007.
  expect summary.check(99, 999) == :missed
  expect summary.check(99, 1000) == :too_close
  expect summary.check(99, 1006) == :too_close
  expect summary.check(99, 1007) == :met
}

test "a target is met by exactly its share, and missed by one response less" {
  summary = summary_of(List.filled(99, 10) + [5000])
  expect summary.check(99, 10) == :met
  expect summary.check(99.000001, 10) == :missed
}

test "silence isn't called a met target" {
  expect Summary(1).check(99, Int.max_value()) fails :empty
}

test "a target that makes no sense is refused" {
  summary = summary_of([0])
  expect summary.check(0, 10) fails :bad_percent
  expect summary.check(100.000001, 10) fails :bad_percent
  expect summary.check(99, -1) fails :negative_limit
  expect summary.check(100, 0) == :met
}

test "a target with two faults is refused for the first" {
  expect Summary(1).check(1, -1) fails :bad_percent
  expect Summary(1).check(101, -1) fails :negative_limit
}

test "a verdict agrees with the times themselves" (samples: Samples, asked: Hundredths) {
  times = times_of(samples)
  truth = true_percentile(times, asked)
  limit = truth.saturating_add(each(-truth / 40, -truth / 200, -min(truth, 1), 0, truth / 40))
  if asked <= 100 {
    expect summary_of(times).check(percent_of(asked), limit) fails :bad_percent
    return
  }

  is_met = times.count(time => time <= limit) * 10_000 >= asked * times.size
  match summary_of(times).check(percent_of(asked), limit) {
    :met => expect is_met
    :missed => expect not is_met
    :too_close => expect (limit - truth).abs() <= truth / 50
    :incomplete => panic("a summary is owed nothing")
  }
}

fn Summary.merge_bytes(edit self, data: [u8]) { @merge(Message.read(data)) }

fn merged(parts: [List<u8>]) -> Summary {
  var fleet = Summary(1)
  for part in parts { fleet.merge_bytes(part) }
  fleet
}

test "merging in any order is like recording in one place" (
  servers: List<List<Sample>>,
  seed: u64,
) {
  var parts = servers.map(samples => summary_of(times_of(samples)).to_bytes())
  var rng = random.new(seed)
  rng.shuffle(edit parts)
  half = parts.size / 2
  by_region = merged([merged(parts[half..]).to_bytes(), merged(parts[..half]).to_bytes()])

  in_one_place = summary_of(servers.flat_map(samples => times_of(samples)))
  expect merged(parts) == in_one_place
  expect by_region == in_one_place
}

test "a refused summary changes nothing" {
  var fleet = summary_of([5, 5000])
  var damaged = summary_of([7]).to_bytes()
  damaged[12] ^= 1
  expect fleet.merge_bytes(damaged) fails :damaged
  expect fleet.merge_bytes([]) fails :damaged
  expect fleet.merge_bytes(summary_of([7], 5).to_bytes()) fails :different_accuracy
  expect fleet.merge_bytes(summary_of([7], 0.1).to_bytes()) fails :different_accuracy
  expect fleet == summary_of([5, 5000])
}

fn bytes_of(entries: [Entry]) -> List<u8> { wire.encode(Packet { precision: 6, entries }) }

test "a summary can be filled to the last count, and no further" {
  most = Entry { bucket: 1, count: Int.max_value() - 1 }
  var fleet = summary_of([100])
  expect fleet.merge_bytes(bytes_of([most, Entry { bucket: 2, count: 1 }])) fails :too_many
  expect fleet == summary_of([100])

  fleet.merge_bytes(bytes_of([most]))
  expect fleet.record([1]) fails :too_many
  expect fleet.count() == Int.max_value()
  expect fleet.percentile(99.999999).time == 1 and fleet.percentile(100).time == 100
  expect merged([fleet.to_bytes()]) == fleet
}
