fn ack(first_missing: u32, arrived_after: u64 = 0) -> Ack {
  Ack { connection: 7, first_missing, arrived_after, send_limit: 1000 }
}

test "an acknowledgment covers one that's behind it or the same" {
  expect ack(11).covers(ack(10)) and ack(10).covers(ack(10))
  expect not ack(9).covers(ack(10))
  expect not ack(0).covers(ack(u32.max_value()))
}

test "arrivals after a gap have to be reported again" {
  older = ack(10, 0b110)  // Packets 12 and 13 have arrived.
  expect ack(10, 0b1110).covers(older) and ack(11, 0b11).covers(older) and ack(14).covers(older)
  expect not ack(10, 0b100).covers(older)
  expect not ack(11, 0b10).covers(older)
  expect not ack(13, 0b1).covers(older)
}

test "the bitmap's last bit counts" {
  older = ack(10, 1 << 63)  // Packet 74 has arrived.
  expect ack(73, 1).covers(older) and ack(75).covers(older)
  expect not ack(73).covers(older) and not ack(74).covers(older)
}

test "a lower limit, fewer marks or another connection doesn't cover" {
  expect not Ack { ..ack(11), send_limit: 999 }.covers(ack(10))
  expect not ack(11).covers(Ack { ..ack(10), marks_seen: 1 })
  expect not Ack { ..ack(11), connection: 8 }.covers(ack(10))
}
