fn summary_of(times: [Int], error: Percent = 1) -> Summary {
  var summary = Summary(error)
  summary.record(times)
  summary
}

test "a summary has the fewest buckets that keep it within the error" {
  expect Summary(100).counts.size == 64
  expect Summary(50).precision == 0
  expect Summary(49.999999).precision == 1
  expect Summary(1).counts.size == 3712
  expect Summary(0.01).precision == buckets.max_precision
}

test "an error outside its range is refused" {
  error: Percent = each(-1, 0, 0.009999, 100.000001)
  expect Summary(error) fails :bad_error
}

test "zero and the longest time are counted like any other" {
  summary = summary_of([0, 0, Int.max_value()])
  expect summary.count() == 3
  expect summary.counts.first() == 2 and summary.counts.last() == 1
}

test "a batch with a negative time changes nothing" {
  var summary = summary_of([5])
  expect summary.record([7, -1, 9]) fails :negative_time
  expect summary == summary_of([5])
}

test "a cleared summary is like a new one" {
  var summary = summary_of([5, 5000])
  summary.clear()
  expect summary == Summary(1)
}
