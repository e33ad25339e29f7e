// Chooses the flow that sends next. It's a deficit round robin: each flow may send one quantum of
// bytes in a round. A sparse flow, which had nothing queued and hasn't been using up its quantum,
// spends it ahead of the others.
//
// RFC 8290 leaves an emptied flow in line, so that it can't jump ahead again in the same round.
// Here it remembers the round instead. So a game can go first with every packet until its quantum
// is spent, and every flow in line has a packet and some credit, so that no call needs a loop.

// What a flow may still send. The caller keeps it with the rest of the flow's state.
pub type Share {
  // The bytes that are left of its quantum. A flow's last packet in a turn may overdraw it.
  credit: Int = 0,
  // If the flow isn't in line, the last round in which that credit, or that debt, still counts.
  until: Int = 0,
}

pub fn Share.new() -> Share { Share {} }

// A ring of flows. Its two positions only count up, and wrap around.
type Line { flows: List<u16>, mask: u32, head: u32 = 0, tail: u32 = 0 } where mask < flows.size

fn Line.new(most_flows: FlowCount) -> Line {
  size = 1 << (most_flows - 1).bit_width()
  Line { flows: List.filled(size, u16(0)), mask: u32(size - 1) }
}

fn Line.is_empty(self) -> Bool { @head == @tail }
fn Line.first(self) -> u16 { @flows[@head & @mask] }
fn Line.pop(edit self) { @head +%= 1 }

fn Line.push(edit self, flow: u16) {
  at = @tail & @mask
  @tail +%= 1
  @flows[at] = flow
}

pub type FlowCount = Size where 1 <= it <= 1 << 16

pub type Scheduler {
  quantum: Size,
  round: Int = 0,
  sparse: Line,
  this_round: Line,
  next_round: Line,
}

// No more than `most_flows` may be in line at once, and no packet may be larger than the quantum.
pub fn Scheduler.new(most_flows: FlowCount, quantum: Size) -> Scheduler {
  Scheduler {
    quantum,
    sparse: Line(most_flows),
    this_round: Line(most_flows),
    next_round: Line(most_flows),
  }
}

// Puts a flow in line. Call it when a packet arrives for a flow that had none, and say whether all
// the others have none either.
pub inline fn Scheduler.wake(edit self, flow: u16, edit share: Share, is_alone: Bool) {
  // Otherwise a game on a quiet line would wear down one quantum, and be caught without credit.
  if is_alone { @round += 1 }

  credit = if @has_lapsed(share) { @quantum } else { share.credit }
  if credit > 0 {
    share.credit = credit
    @sparse.push(flow)
  } else {
    // It gets its next quantum, and a place in the round that it's for.
    share.credit = credit + @quantum
    if share.until > @round { @next_round.push(flow) } else { @this_round.push(flow) }
  }
}

// Whether a flow that isn't in line would be treated as one that has never sent anything.
pub fn Scheduler.has_lapsed(self, share: Share) -> Bool { share.until < @round }

pub spec fn Scheduler.next(self) -> u16? {
  if not @sparse.is_empty() { return @sparse.first() }
  if not @this_round.is_empty() { return @this_round.first() }
  if @next_round.is_empty() { none } else { @next_round.first() }
}

// Returns the flow whose turn it is, or none if no flow has a packet.
pub inline fn Scheduler.choose(edit self) -> u16? {
  if not @sparse.is_empty() { return @sparse.first() }
  if @this_round.is_empty() {
    if @next_round.is_empty() { return none }
    swap(edit @this_round, edit @next_round)
    @round += 1
  }

  @this_round.first()
}

// Records that the flow which was just chosen has sent a packet.
pub inline fn Scheduler.charge(
  edit self,
  flow: u16,
  edit share: Share,
  size: Size,
  has_more: Bool,
) {
  credit = share.credit - size
  share.credit = credit
  if has_more and credit > 0 { return }

  if @sparse.is_empty() { @this_round.pop() } else { @sparse.pop() }
  if has_more {
    share.credit = credit + @quantum
    @next_round.push(flow)
  } else {
    share.until = @round + Int(credit <= 0)
  }
}
