// A server's report, once its bytes have been checked.

import ./buckets { Precision }
import ./outcomes { Problem }
import ./summary { Message, total_after, total_of }
import ./wire { Packet }

must not panic

// The bytes of an intact summary. They're read again for each question, since they take a quarter
// of the memory of their Message, and a repeat can only be recognized by them.
pub type Report {
  pub readonly bytes: List<u8>,
  pub readonly precision: u8,
  pub readonly packet: ProofOnly<Packet>,
}
  claim wire.decode(@bytes) == @packet and @packet.precision == @precision

// Refuses the bytes that an empty summary of this precision would refuse to merge.
pub fn Report.read(data: [u8], precision: Precision) -> Report fails Problem {
  claim succeeds == is_report(data, precision)
  claim if succeeds { result.bytes == data and result.precision == precision }

  message = Message.read(data)
  if message.packet.precision != precision { fail :different_accuracy }
  if total_after(0, message.packet.entries) is none { fail :too_many }
  Report { bytes: data, precision: u8(precision), packet: proof_only(message.packet) }
}

pub spec fn is_report(data: [u8], precision: Precision) -> Bool {
  wire.decode(data) returns packet
    and packet.precision == precision
    and total_of(packet.entries) <= Int.max_value()
}

pub fn Report.message(self) -> Message {
  claim result.packet == @packet

  Message.read(@bytes) catch _ { never }
}

// Copies a report out of the memory that it was read in. That's a single allocation.
export fn Report.duplicate(self) -> Report {
  claim terminates
  claim identical(result, self)

  self
}
