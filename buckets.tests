test holding {
  2, 0               => 0
  2, 7               => 7
  2, 8               => 8
  2, 9               => 8
  2, 10              => 9
  2, 16              => 12
  0, Int.max_value() => 63
}

expect (lowest(2, 12), middle(2, 12), highest(2, 12)) == (16, 17, 19)

test "the buckets cover every time, with no gap or overlap" {
  precision = each(0..=max_precision)
  last = count(precision) - 1
  expect lowest(precision, 0) == 0
  expect highest(precision, last) == Int.max_value()
  for bucket in 0..last {
    expect highest(precision, bucket) + 1 == lowest(precision, bucket + 1)
  }
}

test "a time is in its bucket, and close to the middle" (precision: Precision, time: Time) {
  bucket = holding(precision, time)
  expect lowest(precision, bucket) <= time <= highest(precision, bucket)
  expect (middle(precision, bucket) - time).abs() <= time / (2 << precision)
}
