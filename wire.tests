import codec

fn sample() -> Packet {
  Packet {
    precision: 6,
    entries: [Entry { bucket: 0, count: 2 }, Entry { bucket: 900, count: 300 }],
  }
}

// Gives the contents a correct checksum, as a faulty or hostile sender might.
fn with_checksum(contents: [u8]) -> List<u8> {
  concat([contents, crc.crc32c(0, contents).le_bytes()])
}

// These have the same bytes as a Packet and an Entry, but none of their rules.
data LoosePacket is Bytes { precision: Int, entries: List<LooseEntry> }
data LooseEntry { bucket: Int, count: Int }

fn forged(precision: Int, bucket: Int, count: Int) -> List<u8> {
  packet = LoosePacket { precision, entries: [LooseEntry { bucket, count }] }
  with_checksum(concat([tag, bytes.encode(packet)]))
}

test "the format stays as other builds expect it" {
  expect codec.hex(encode(sample())) == "5254503182e096abed06a2024f7c45e40002198403192c0156272dc7"
  expect decode(encode(sample())) == sample()
}

test "a flipped bit is refused" {
  var data = encode(sample())
  data[each(0..data.size)] ^= u8(1) << each(0..8)
  expect decode(data) fails :damaged
}

test "a summary that was cut short or added to is refused, even with a new checksum" {
  data = encode(sample())
  contents = data[..data.size - checksum_size]
  for size in 0..data.size { expect decode(data[..size]) fails :damaged }
  for size in 0..contents.size {
    expect decode(with_checksum(contents[..size])) fails :damaged
  }

  expect decode(data + data) fails :damaged
  expect decode(with_checksum(concat([contents, [0]]))) fails :damaged
}

// The checksum would catch nearly all of these, so it's mended, to leave them to the reader.
test "no summary is the start of another" (counts: List<(u16, u32)>, extra: List<u8>) {
  entries = counts.map(((bucket, count)) => Entry { bucket, count: Int(count) + 1 })
  data = encode(Packet { precision: buckets.max_precision, entries })
  contents = data[..data.size - checksum_size]
  expect decode(with_checksum(contents)) succeeds
  for size in 0..contents.size {
    expect decode(with_checksum(contents[..size])) fails :damaged
  }

  if not extra.is_empty() {
    expect decode(with_checksum(concat([contents, extra]))) fails :damaged
  }
}

test "a later format isn't mistaken for this one" {
  expect decode(with_checksum(concat(["RTP2", bytes.encode(sample())]))) fails :unknown_format
}

test "a good checksum doesn't excuse impossible contents" {
  expect decode(forged(6, 3711, 1)) succeeds
  (precision, bucket, count) = each((-1, 0, 1), (14, 0, 1), (6, -1, 1), (6, 3712, 1), (6, 0, -1))
  expect decode(forged(precision, bucket, count)) fails :damaged
}

expect max_entries == buckets.count(buckets.max_precision)

test "more entries than any summary has are refused" {
  entries = List.filled(max_entries + 1, LooseEntry { bucket: 5, count: 1 })
  data = with_checksum(concat([tag, bytes.encode(LoosePacket { precision: 6, entries })]))
  expect decode(data) fails :damaged
}
