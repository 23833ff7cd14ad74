// Servers and their collector may run different builds. These are the bytes that the first build of
// format RTP1 sent for real response times, and the answers that it gave.
//
// Never edit one of these messages to make a test pass. If the bytes have to change, or which times
// go in which bucket, that's a new format with a new tag (wire.stet).

import codec
import ../summary { Message, Percent, Summary }

const millisecond = 1_000_000

const times: List<Int> = [
  12 * millisecond,
  0,
  180 * millisecond,
  850_000,
  12 * millisecond,
  47_300_000,
  12_050_000,
  2500 * millisecond,
  97,
  Int.max_value(),
]

// What a server sent for those times, and what the summary that merged it answered.
table Sent | error: Percent | p50: Int   | p80: Int    | p90: Int      | hex: Str {
  coarsest | 100            | 12_582_911 | 201_326_591 | 3_221_225_471 | "5254503182e096abed00a8024f7c45e4000107011401181803181a01181c01182001183f0172f68770"
  coarse   | 5              | 11_796_479 | 180_355_071 | 2_483_027_967 | "5254503182e096abed04a8024f7c45e400011838011909010119460103196601011985010119c2010119bf03016c1b04c8"
  usual    | 1              | 11_993_087 | 179_306_495 | 2_499_805_183 | "5254503182e096abed06a8024f7c45e4000118610119a70301199b0403191a050119950501198a0601197f0e01b9a56c39"
  finest   | 0.01           | 11_999_743 | 180_002_815 | 2_499_936_255 | "5254503182e096abed0da9024f7c45e4000118610119e1f3011ac66d01021af76d01011a1bad01011aeaea01011a406502011aff5f0601f574b65c"
}

fn recorded(error: Percent, batch: [Int]) -> Summary {
  var summary = Summary(error)
  summary.record(batch)
  summary
}

fn received(error: Percent, hex: Str) -> Summary {
  var summary = Summary(error)
  summary.merge(Message.read(codec.from_hex(hex) else panic("that isn't hex")))
  summary
}

test "this build sends what the first one did" {
  sent = each(Sent.all)
  expect codec.hex(recorded(sent.error, times).to_bytes()) == sent.hex
}

test "the first build's bytes give the same percentiles in this one" {
  sent = each(Sent.all)
  fleet = received(sent.error, sent.hex)
  expect fleet.count() == 10
  expect fleet.percentile(0).time == 0
  expect fleet.percentile(50).time == sent.p50
  expect fleet.percentile(80).time == sent.p80
  expect fleet.percentile(90).time == sent.p90
  expect fleet.percentile(100).at_most == Int.max_value()
}

test "the first build's bytes give the same verdicts in this one" {
  fleet = received(1, Sent.usual.hex)
  expect fleet.check(80, 178 * millisecond) == :missed
  expect fleet.check(80, 180 * millisecond) == :too_close
  expect fleet.check(80, 181 * millisecond) == :met
}

test "a server with no traffic sends what it did in the first build" {
  hex = "5254503182e096abed06604135e12c"
  expect codec.hex(Summary(1).to_bytes()) == hex
  expect received(1, hex) == Summary(1)
}

test "a count of any width is sent as it was in the first build" {
  (doublings, hex) = each(
    (8, "5254503182e096abed06a1024f7c45e4199b04190001763baf8f"),
    (16, "5254503182e096abed06a1024f7c45e4199b041a000001c2dd2086"),
    (24, "5254503182e096abed06a1024f7c45e4199b041b00000001675195a9"),
    (32, "5254503182e096abed06a1024f7c45e4199b041c000000000150d65880"),
    (40, "5254503182e096abed06a1024f7c45e4199b041d000000000001e8e6128a"),
    (48, "5254503182e096abed06a1024f7c45e4199b041e000000000000017f2d9301"),
    (56, "5254503182e096abed06a1024f7c45e4199b041f000000000000000169650068"),
  )

  var fleet = recorded(1, [12 * millisecond])
  for _ in 0..doublings { fleet.merge(Message.read(fleet.to_bytes())) }
  expect codec.hex(fleet.to_bytes()) == hex
  expect received(1, hex).count() == 1 << doublings
  expect received(1, hex).percentile(50).time == Sent.usual.p50
}

// Returns the size and the checksum of what's sent for 3,983 times, from zero up in steps of 1%.
fn fingerprint(error: Percent) -> (Int, Text) {
  var spread: List<Int> = [], time = 0
  loop {
    spread.push(time)
    time = time.checked_add(time / 100 + 1) else break
  }

  data = recorded(error, spread).to_bytes()
  (data.size, codec.hex(data.last_items(4)))
}

// There's a row for each accuracy, with the smallest error that leads to it.
test fingerprint {
  50       => (247, "b3a7333d")
  25       => (487, "30f86122")
  12.5     => (741, "7cc3c64e")
  6.25     => (1694, "01b6f54b")
  3.125    => (3582, "1767ed8e")
  1.5625   => (7294, "8ad1db2b")
  0.78125  => (13_799, "5e230431")
  0.390625 => (15_761, "0b78fe26")
  0.195313 => (15_761, "822e0b8a")
  0.097657 => (15_761, "98015951")
  0.048829 => (15_761, "b1cc4273")
  0.024415 => (17_224, "1f16ddaf")
  0.012208 => (18_268, "98e3c5c4")
  0.01     => (18_756, "d2b81481")
}
