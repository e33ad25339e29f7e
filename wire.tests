import codec

const sample = Ack {
  connection: 0x0a0b_0c0d,
  first_missing: 0x100,
  arrived_after: 0x8000_0000_0000_0005,
  send_limit: 0x200,
  marks_seen: 3,
}

test "packets have the documented layout" {
  expect codec.hex(data_header(0x1234, 0x0a0b_0c0d, 9, true)) == "000112340a0b0c0d00000009"
  expect codec.hex(ack_packet(0x1234, sample))
    == "010012340a0b0c0d0000010080000000000000050000020000000003"
  expect codec.hex(ack_packet(0x1234, Ack { ..sample, heeds_marks: true })[..4]) == "01011234"
}

test "an acknowledgment reads back" (flow: u16, ack: Ack) {
  expect read_header(ack_packet(flow, ack)) == Header { flow, size: 28, kind: :ack(ack) }
}

test "data reads back, with or without a mark" (flow: u16, heeds_marks: Bool, payload: List<u8>) {
  var packet = concat([data_header(flow, 1, 2, heeds_marks)[..], payload[..]])
  kind: Kind = if heeds_marks { :markable_data } else { :droppable_data }
  expect read_header(packet) == Header { flow, size: 12 + payload.size, kind }
  expect not is_marked(packet) and data_number(packet) == 2

  mark(edit packet)
  expect is_marked(packet) and packet[12..] == payload
  expect read_header(packet) == Header { flow, size: 12 + payload.size, kind }
}

test "an acknowledgment with any flag but the one for heeding marks is opaque" {
  var packet = ack_packet(1, sample)
  packet[1] = u8(1 << each(1..8)) | each(0, 1)
  expect read_header(packet).kind == :opaque_ack
}

test "an acknowledgment with extra bytes is opaque" {
  expect read_header(concat([ack_packet(1, sample)[..], "?"])).kind == :opaque_ack
}

test "a short packet is rejected" {
  expect read_header(ack_packet(1, sample)[..each(0..28)]) fails :truncated
  expect read_header(data_header(1, 2, 3, false)[..11]) fails :truncated
}

test "an unknown type is rejected" { expect read_header([u8(2); 28]) fails :unknown_type(2) }

test "a rejection says what's wrong" {
  expect "{Malformed.truncated}" == "the packet ends inside its header"
  expect "{Malformed.unknown_type(9)}" == "the packet has the unknown type 9"
}
