// The rules in NOTES.md, stated about the response times themselves, which a summary doesn't keep.

part proved_questions, proved_windows, proved_retiring
part proofs/proved, proofs/proved_questions, proofs/proved_windows, proofs/proved_retiring

import ./buckets { Precision, Time }
import ./collector {
  Collector, Owed, Window, differs_by_filing, is_in_order, differs_by_retirement,
}
import ./outcomes { Problem, Verdict }
import ./periods { Filing, Name, Period, is_roster }
import ./questions { Ranking, Sum, entries_in, has_just_the_names, is_listed, is_sum_of }
import ./report { Report, is_report }
import ./roster { Roster }
import ./summary { Message, Percent, Summary, count_in, total_in, total_of }
import ./tally { Tally, partly_over, wholly_over }
import ./wire { Entry }

const whole: Percent = 100

// Whether the summary is the one that recording these times would give.
pub spec fn summarizes(summary: Summary, times: [Int]) -> Bool {
  summary.total == times.size
    and (every time in times { 0 <= time <= Int.max_value() })
    and every bucket, count in summary.counts {
      count == count_in(summary.precision, bucket, times)
    }
}

// Whether at least `percent` of the times are no longer than the limit.
pub spec fn meets(times: [Int], percent: Percent, limit: Int) -> Bool {
  count_up_to(times, limit) * whole.units >= percent.units * times.size
}

pub spec fn count_up_to(times: [Int], limit: Int) -> Int { times.count(time => time <= limit) }

// Whether `time` is the shortest of the times that at least `percent` of them don't exceed.
pub spec fn is_percentile(times: [Int], percent: Percent, time: Int) -> Bool {
  times.has(time)
    and meets(times, percent, time)
    and (count_up_to(times, time - 1) == 0 or not meets(times, percent, time - 1))
}

// A percentile as a textbook finds it: sort the times, and take the one whose position is that
// share of their number, rounded up. This shares nothing with is_percentile or the code, so it
// checks both.
pub spec fn nearest_rank(times: [Int], percent: Percent) -> Int {
  require times.size > 0, 0 <= percent <= 100

  position = (times.size * percent.units).ceil_div(100_000_000)
  times.sorted()[max(position, 1) - 1]
}

// Whether the summary has the accuracy of a new one that was asked for this error.
pub fn was_made_for(summary: Summary, error: Percent) -> Bool {
  fresh = Summary(error) catch _ { return false }
  summary.precision == fresh.precision
}

// The laws below would say nothing about times that had no percentile. Any times have exactly one.
pub proof fn the_percentile_is_the_nearest_rank(times: [Int], percent: Percent, other: Int) {
  require times.size > 0, 0 <= percent <= whole
  claim is_percentile(times, percent, nearest_rank(times, percent))
  claim if is_percentile(times, percent, other) { other == nearest_rank(times, percent) }
  claim if percent > 0 {
    meets(times, percent, other) == (nearest_rank(times, percent) <= other)
  }

  position = max((times.size * percent.units).ceil_div(100_000_000), 1)
  truth = nearest_rank(times, percent)
  position_in_sorted(times, position - 1, truth)
  position_in_sorted(times, position - 1, truth - 1)
}

// Nor would they say anything if no summary was made for its error.
pub proof fn a_new_summary_was_made_for_its_error(error: Percent) {
  require 0.01 <= error <= 100
  claim was_made_for(Summary(error), error)
}

pub proof fn a_new_summary_has_no_times(error: Percent) {
  claim if Summary(error) returns summary { summarizes(summary, []) }
}

pub fn recording_counts_each_time_once(
  take summary: Summary,
  earlier: [Int],
  batch: [Int],
) -> ProofOnly<Bool> {
  proved require summarizes(summary, earlier)
  claim result

  summary.record(batch) catch _ { return proof_only(summarizes(summary, earlier)) }
  proof_only(summarizes(summary, earlier + batch))
}

// Bytes from a summary of the same accuracy are always accepted, if there's room to count them.
pub fn merging_counts_each_time_once(
  take fleet: Summary,
  fleet_times: [Int],
  server: Summary,
  server_times: [Int],
) -> ProofOnly<Bool> {
  proved require summarizes(fleet, fleet_times), summarizes(server, server_times)
  proved require fleet.precision == server.precision
  claim result

  fleet.merge(Message.read(server.to_bytes())) catch _ {
    return proof_only(fleet.total + server.total > Int.max_value())
  }

  proof_only(summarizes(fleet, fleet_times + server_times))
}

pub fn clearing_forgets_every_time(take summary: Summary) -> ProofOnly<Bool> {
  claim result

  summary.clear()
  proof_only(summarizes(summary, []))
}

pub proof fn the_count_is_the_number_of_times(summary: Summary, times: [Int]) {
  require summarizes(summary, times)
  claim summary.count() == times.size
}

// Two summaries of the same times are equal, and so give the same answers, whatever order of
// records and merges made them.
pub proof fn order_makes_no_difference(a: Summary, a_times: [Int], b: Summary, b_times: [Int]) {
  require summarizes(a, a_times), summarizes(b, b_times)
  require a.precision == b.precision, is_permutation(a_times, b_times)
  claim identical(a, b)
}

pub proof fn a_percentile_is_within_the_error(
  summary: Summary,
  error: Percent,
  times: [Int],
  percent: Percent,
  truth: Int,
) {
  require was_made_for(summary, error), summarizes(summary, times)
  require 0 <= percent <= whole, is_percentile(times, percent, truth)
  claim summary.percentile(percent).at_least <= truth <= summary.percentile(percent).at_most
  claim (summary.percentile(percent).time - truth) * whole.units <= truth * error.units
  claim (truth - summary.percentile(percent).time) * whole.units <= truth * error.units

  percentile_is_in_its_bucket(summary, times, percent, truth)
  bucket = summary.percentile_bucket(percent)
  buckets.middle_is_close(summary.precision, bucket, truth)
  scale_error(summary.percentile(percent).time - truth, truth, 2 << summary.precision, error.units)
  scale_error(truth - summary.percentile(percent).time, truth, 2 << summary.precision, error.units)
}

pub proof fn a_verdict_is_never_wrong(
  summary: Summary,
  times: [Int],
  percent: Percent,
  limit: Int,
) {
  require summarizes(summary, times), times.size > 0, 1 < percent <= whole, limit >= 0
  claim if summary.check(percent, limit) == :met { meets(times, percent, limit) }
  claim if summary.check(percent, limit) == :missed { not meets(times, percent, limit) }

  bucket = summary.percentile_bucket(percent)
  counts_at_edges(summary, times, bucket)
  count_grows(times, buckets.highest(summary.precision, bucket), limit)
  count_grows(times, limit, buckets.lowest(summary.precision, bucket) - 1)
}

// However a target is written, it's never met if 99 responses in 100 were over its limit.
pub proof fn no_target_hides_an_outage(
  summary: Summary,
  times: [Int],
  percent: Percent,
  limit: Int,
) {
  require summarizes(summary, times), count_up_to(times, limit) * 100 <= times.size
  claim if summary.check(percent, limit) returns verdict { verdict != :met }

  if summary.check(percent, limit) returns _ {
    a_verdict_is_never_wrong(summary, times, percent, limit)
  }
}

// A target is only too close to call if the true percentile is in the same bucket as both the limit
// and the first time that's over it.
pub proof fn a_verdict_is_given_if_it_can_be(
  summary: Summary,
  times: [Int],
  percent: Percent,
  limit: Int,
  truth: Int,
) {
  require summarizes(summary, times), 1 < percent <= whole, limit >= 0
  require is_percentile(times, percent, truth)
  claim if summary.check(percent, limit) == :too_close {
    limit < Int.max_value()
      and buckets.holding(summary.precision, limit) == buckets.holding(summary.precision, truth)
      and buckets.holding(summary.precision, limit + 1) == buckets.holding(summary.precision, truth)
  }

  percentile_is_in_its_bucket(summary, times, percent, truth)
  bucket = summary.percentile_bucket(percent)
  side_of_bucket(summary.precision, bucket, truth)
  side_of_bucket(summary.precision, bucket, limit)
  if limit < Int.max_value() { side_of_bucket(summary.precision, bucket, limit + 1) }
}

// The rest follows a fleet's times from `new` to its answers, through the calls that a daemon
// makes. It assumes nothing about any summary, so it holds even if a definition above says too
// little.

// Each server records its times and sends them as bytes, and one summary merges those in turn.
pub fn fleet_summary(error: Percent, servers: [List<Int>]) -> Summary fails Problem {
  claim succeeds == is_acceptable(error, all_of(servers))
  claim if succeeds {
    was_made_for(result, error) and summarizes(result, all_of(servers))
  }

  var fleet = Summary(error), server = Summary(error)
  for at, times in servers {
    invariant was_made_for(fleet, error) and summarizes(fleet, all_of(servers[..at]))
    invariant server.precision == fleet.precision and summarizes(server, [])

    prove all_of(servers[..at + 1]) == all_of(servers[..at]) + times
    prove all_of(servers) == all_of(servers[..at]) + times + all_of(servers[at + 1..])
    server.record(times)
    fleet.merge(Message.read(server.to_bytes()))
    server.clear()
  }

  fleet
}

pub spec fn all_of(servers: [List<Int>]) -> [Int] { servers.flat_map(times => times) }

pub spec fn is_acceptable(error: Percent, times: [Int]) -> Bool {
  0.01 <= error <= 100 and times.size <= Int.max_value() and every time in times { time >= 0 }
}

pub proof fn a_fleets_percentile_is_within_the_error(
  error: Percent,
  servers: [List<Int>],
  percent: Percent,
) {
  require is_acceptable(error, all_of(servers)), 0 < all_of(servers).size <= Size.max_items()
  require 0 <= percent <= 100

  spec truth = nearest_rank(all_of(servers), percent)
  spec estimate = fleet_summary(error, servers).percentile(percent)

  claim fleet_summary(error, servers).count() == all_of(servers).size
  claim estimate.at_least <= truth <= estimate.at_most
  claim (estimate.time - truth).abs() * 100_000_000 <= truth * error.units

  // The bounds are close enough to be of use.
  claim estimate.at_least <= estimate.time <= estimate.at_most
  claim (estimate.at_most - estimate.at_least) * 100_000_000 <= 2 * truth * error.units

  the_percentile_is_the_nearest_rank(all_of(servers), percent, truth)
  a_percentile_is_within_the_error(
    fleet_summary(error, servers),
    error,
    all_of(servers),
    percent,
    truth,
  )

  fleet = fleet_summary(error, servers)
  bucket = fleet.percentile_bucket(percent)
  width = buckets.highest(fleet.precision, bucket) - buckets.lowest(fleet.precision, bucket)
  buckets.is_narrow(fleet.precision, bucket)
  scale_error(width, 2 * truth, 2 << fleet.precision, error.units)
}

// Nobody is woken up for nothing, no outage is hidden, and a limit that's far from the true
// percentile always gets a verdict.
pub proof fn a_fleets_verdict_can_be_trusted(
  error: Percent,
  servers: [List<Int>],
  percent: Percent,
  limit: Int,
) {
  require is_acceptable(error, all_of(servers)), 0 < all_of(servers).size <= Size.max_items()
  require 1 < percent <= 100, limit >= 0

  spec truth = nearest_rank(all_of(servers), percent)

  claim match fleet_summary(error, servers).check(percent, limit) {
    :met => truth <= limit
    :missed => truth > limit
    :too_close => (limit - truth).abs() * 100_000_000 <= 2 * truth * error.units
    :incomplete => false
  }

  a_fleets_percentile_is_within_the_error(error, servers, percent)
}

// However the times were shared among the servers, and whichever order those were merged in, the
// fleet's summary is the one that recording them all in one place would give.
pub fn merging_is_like_recording_in_one_place(
  error: Percent,
  servers: [List<Int>],
  times: [Int],
) -> ProofOnly<Bool> fails Problem {
  proved require is_acceptable(error, times), is_permutation(times, all_of(servers))
  claim succeeds and result

  var in_one_place = Summary(error)
  in_one_place.record(times)
  fleet = fleet_summary(error, servers)

  // Both are summaries of the same times.
  proof order_makes_no_difference(in_one_place, times, fleet, all_of(servers))
  proof_only(identical(fleet, in_one_place))
}
