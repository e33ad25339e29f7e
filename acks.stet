// What an acknowledgment says, and when one makes another redundant.

must not panic

// Everything that a receiver reports. The numbers never wrap around, so a connection has to end
// before its 2^32nd packet. Repeating an acknowledgment adds nothing to it.
pub data Ack {
  // Tells apart the connections that use one flow number in turn.
  connection: u32,
  // Every packet before this one has arrived, and this one hasn't.
  first_missing: u32,
  // Bit i is set if packet first_missing + 1 + i has arrived.
  arrived_after: u64 = 0,
  // The sender may send the packets before this one.
  send_limit: u32,
  // How many packets have arrived with a congestion mark since the connection began.
  marks_seen: u32 = 0,
  // Whether the packet has the flag which says that its sender heeds marks.
  heeds_marks: Bool = false,
}

// Whether this acknowledgment carries all the information of an older one.
pub fn Ack.covers(self, older: Ack) -> Bool {
  claim result == tells_all_of(self, older)

  @connection == older.connection
    and @heeds_marks == older.heeds_marks
    and @send_limit >= older.send_limit
    and @marks_seen >= older.marks_seen
    and @reports_arrivals_of(older)
}

fn Ack.reports_arrivals_of(self, older: Ack) -> Bool {
  claim result == every number: Int {
    if has_arrived(older, number) { has_arrived(self, number) }
  }

  prove not has_arrived(self, @first_missing)
  prove if @first_missing < older.first_missing { has_arrived(older, @first_missing) }
  if @first_missing < older.first_missing { return false }
  if older.arrived_after == 0 { return true }  // Few acknowledgments report a gap.

  advance = Int(@first_missing) - Int(older.first_missing)
  if advance > 64 { return true }

  // The newer one's bitmap, lined up with the older one's.
  reported: u64 = if advance == 0 {
    @arrived_after
  } else {
    ((@arrived_after <<% 1) <<% (advance - 1)) | ((u64(1) << (advance - 1)) - 1)
  }

  lost = older.arrived_after & ~reported
  spec first_lost = older.first_missing + 1 + lost.trailing_zeros()
  prove if lost != 0 {
    has_arrived(older, first_lost) and not has_arrived(self, first_lost)
  }

  lost == 0
}

// Whether a sender would learn from this acknowledgment that a packet has arrived.
pub spec fn has_arrived(ack: Ack, number: Int) -> Bool {
  bit = number - ack.first_missing - 1
  number < ack.first_missing or (0 <= bit < 64 and ((ack.arrived_after >> bit) & 1) == 1)
}

// A sender that only gets `newer` misses no arrival, no permission to send, no mark and no flag.
pub spec fn tells_all_of(newer: Ack, older: Ack) -> Bool {
  newer.connection == older.connection
    and newer.heeds_marks == older.heeds_marks
    and newer.send_limit >= older.send_limit
    and newer.marks_seen >= older.marks_seen
    and every number: Int {
      if has_arrived(older, number) { has_arrived(newer, number) }
    }
}

// An acknowledgment that replaced another may be replaced in turn, and still nothing is lost.
pub proof fn nothing_is_lost_along_a_chain(first: Ack, second: Ack, third: Ack) {
  require second.covers(first), third.covers(second)

  claim tells_all_of(third, first)
}
