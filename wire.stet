// Reads and writes the packets of an invented transport. Numbers are big-endian.
//
//     at  size  field
//      0     1  type: 0 for data, 1 for an acknowledgment
//      1     1  flags: 1 if the sender heeds marks, 2 if it's been marked. The rest are the hosts'.
//      2     2  flow
//      4     4  connection
//      8     4  a data packet's number, or an acknowledgment's first_missing
//
// Data follows from byte 12. An acknowledgment goes on:
//
//     12     8  arrived_after
//     20     4  send_limit
//     24     4  marks_seen

pub module

must not panic

import ./acks

pub type Ack = acks.Ack

pub const header_size = 12
pub const ack_size = 28

const data_type: u8 = 0
const ack_type: u8 = 1
const heeds_marks_flag: u8 = 1
const marked_flag: u8 = 2

// An opaque_ack has extra bytes, or a flag other than that its sender heeds marks. Those may say
// something that no other packet repeats.
pub type Kind = droppable_data | markable_data | ack(Ack) | opaque_ack

// In bytes, with the header.
pub type PacketSize = Size where it >= header_size

// What a queue needs to know about a packet. A simulation can make one without any bytes.
pub data Header { flow: u16, size: PacketSize, kind: Kind }

pub type Malformed = truncated | unknown_type(u8)

Malformed is Shown {
  fn text(self) -> Text {
    match self {
      :truncated => "the packet ends inside its header"
      :unknown_type(number) => "the packet has the unknown type {number}"
    }
  }
}

pub fn read_header(packet: [u8]) -> Header fails Malformed {
  claim succeeds == (packet.size >= 12 and packet[0] == 0 or packet.size >= 28 and packet[0] == 1)
  claim if succeeds {
    result.size == packet.size and result.flow == packet.load_be16(2)
  }

  claim if succeeds { (result.kind is :ack(_) | :opaque_ack) == (packet[0] == 1) }
  claim if succeeds {
    (result.kind is :markable_data) == (packet[0] == 0 and packet[1] % 2 == 1)
  }

  // Only an acknowledgment that has been read whole can be judged redundant.
  claim if succeeds {
    (result.kind is :ack(_)) == (packet[0] == 1 and packet[1] <= 1 and packet.size == 28)
  }

  claim if succeeds {
    if result.kind is :ack(ack) { Int(ack.heeds_marks) == packet[1] }
  }

  claim never allocates

  // Most packets on an uplink are such acknowledgments. One load tests the type and the flags.
  if packet.size == ack_size and (packet.load_le16(0) & ~(u16(heeds_marks_flag) << 8)) == ack_type {
    return Header { flow: packet.load_be16(2), size: ack_size, kind: :ack(read_ack(packet)) }
  }

  if packet.size < header_size { fail :truncated }
  if packet[0] == data_type {
    kind: Kind = if (packet[1] & heeds_marks_flag) != 0 { :markable_data } else { :droppable_data }
    return Header { flow: packet.load_be16(2), size: packet.size, kind }
  }

  if packet[0] != ack_type { fail :unknown_type(packet[0]) }
  if packet.size < ack_size { fail :truncated }
  Header { flow: packet.load_be16(2), size: packet.size, kind: :opaque_ack }
}

fn read_ack(packet: [u8]) -> Ack {
  require packet.size == ack_size

  Ack {
    connection: packet.load_be32(4),
    first_missing: packet.load_be32(8),
    arrived_after: packet.load_be64(12),
    send_limit: packet.load_be32(20),
    marks_seen: packet.load_be32(24),
    heeds_marks: (packet[1] & heeds_marks_flag) != 0,
  }
}

// Sets the congestion mark, which asks the packet's sender to slow down.
pub fn mark(edit packet: [u8]) {
  require packet.size >= header_size

  claim is_marked(packet) and (packet[1] | 2) == (old packet[1] | 2)
  claim every at in 0..packet.size { at == 1 or packet[at] == (old packet)[at] }

  packet[1] |= marked_flag
}

pub fn is_marked(packet: [u8]) -> Bool {
  require packet.size >= header_size

  (packet[1] & marked_flag) != 0
}

pub fn data_number(packet: [u8]) -> u32 {
  require packet.size >= header_size

  packet.load_be32(8)
}

// Returns the header of a data packet. Its payload goes after it.
pub fn data_header(
  flow: u16,
  connection: u32,
  number: u32,
  heeds_marks: Bool,
) -> [u8; header_size] {
  var header = [u8(0); header_size]
  header[0] = data_type
  header[1] = if heeds_marks { heeds_marks_flag } else { 0 }
  header.store_be16(2, flow)
  header.store_be32(4, connection)
  header.store_be32(8, number)
  header
}

pub fn ack_packet(flow: u16, ack: Ack) -> [u8; ack_size] {
  var packet = [u8(0); ack_size]
  packet[0] = ack_type
  packet[1] = if ack.heeds_marks { heeds_marks_flag } else { 0 }
  packet.store_be16(2, flow)
  packet.store_be32(4, ack.connection)
  packet.store_be32(8, ack.first_missing)
  packet.store_be64(12, ack.arrived_after)
  packet.store_be32(20, ack.send_limit)
  packet.store_be32(24, ack.marks_seen)
  packet
}

pub proof fn an_ack_reads_back(flow: u16, ack: Ack) {
  claim read_header(ack_packet(flow, ack)) == Header { flow, size: ack_size, kind: :ack(ack) }
}
