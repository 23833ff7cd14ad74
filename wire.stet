// The bytes that a summary travels as: a tag, a Packet in Stet's binary format, and then the
// CRC-32C of both, with its lowest byte first.

import bytes { Bytes }
import crc
import ./buckets { Precision }

must not panic

// No summary has more buckets than this. Without the limit, forged bytes could take eight times
// their size in memory, however long they were. It's written out because the reader only tests a
// computed limit after it has read the whole list.
const max_entries = 417_792

pub type Entries = List<Entry> where it.size <= max_entries

// A summary's buckets, without the empty ones.
pub data Packet { precision: Precision, entries: Entries }
  where every entry in entries { entry.bucket < buckets.count(precision) }

pub data Entry { bucket: Size, count: Int } where count > 0

Packet is Bytes

// Servers and their collector may run different builds. So change the tag's number with any change
// to Packet, or to which times go in which bucket.
const tag: [u8] = "RTP1"

const checksum_size = 4

pub type Unreadable = damaged | unknown_format

pub fn encode(packet: Packet) -> List<u8> {
  claim decode(result) == packet

  var out = copy tag
  bytes.encode_to(packet, edit out)
  out.put_le32(crc.crc32c(0, out))
  out
}

pub fn decode(data: [u8]) -> Packet fails Unreadable {
  // Another format's buckets may stand for other times, even if its bytes would read as a Packet.
  claim if succeeds { data.starts_with(tag) }

  if data.size < tag.size + checksum_size { fail :damaged }
  checked = data[..data.size - checksum_size]
  if data.le32(checked.size) != crc.crc32c(0, checked) { fail :damaged }
  if checked[..tag.size] != tag { fail :unknown_format }
  bytes.try_decode<Packet>(checked[tag.size..]) else fail :damaged
}

// Changing any one byte of a summary gets it refused.
pub fn a_changed_byte_is_caught(data: [u8], at: Size, byte: u8) -> Bool {
  require at < data.size, byte != data[at]
  claim result

  _ = decode(data) catch _ { return true }
  var changed = copy data
  changed[at] = byte
  if at < data.size - checksum_size {
    proof crc.crc32c_shows_change(0, data[..data.size - checksum_size], at, byte)
  }

  _ = decode(changed) catch _ { return true }
  false
}
