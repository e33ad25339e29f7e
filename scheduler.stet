// Chooses the flow that sends next. It's a deficit round robin: each flow may send one quantum of
// bytes in a round. A sparse flow, which had nothing queued and hasn't been using up its quantum,
// spends it ahead of the others.
//
// RFC 8290 leaves an emptied flow in line, so that it can't jump ahead again in the same round.
// Here it remembers the round instead. So a game can go first with every packet until its quantum
// is spent, and every flow in line has a packet and some credit, so that no call needs a loop.

type Share {
  // The last round that the flow has been given a quantum for.
  round: Int = 0,
  // The bytes that are left of that quantum. A flow's last packet in a turn may overdraw it.
  credit: Int = 1,
  // The flow behind this one in its line.
  next: u16 = 0,
}

// A linked list of flows. Its ends mean nothing while it's empty.
type Line { first: u16 = 0, last: u16 = 0, is_empty: Bool = true }

pub type Scheduler {
  quantum: Size,
  shares: List<Share>,
  round: Int = 0,
  sparse: Line = Line {},
  this_round: Line = Line {},
  next_round: Line = Line {},
}

// No packet may be larger than the quantum.
pub fn Scheduler.new(flows: Size, quantum: Size) -> Scheduler {
  Scheduler { quantum, shares: List.filled(flows, Share {}) }
}

// Puts a flow in line. Call it when a packet arrives for a flow that had none.
pub fn Scheduler.wake(edit self, flow: u16) {
  // Otherwise a game on a quiet line would wear down one quantum, and be caught without credit.
  if @sparse.is_empty and @this_round.is_empty and @next_round.is_empty { @round += 1 }

  edit share = @shares[flow]
  if share.credit > 0 or share.round < @round - 1 {
    if share.round < @round {
      share.round = @round
      share.credit = @quantum
    }

    @sparse.push(edit @shares, flow)
  } else {
    @defer(flow)
  }
}

// Returns the flow whose turn it is, or none if no flow has a packet.
pub fn Scheduler.choose(edit self) -> u16? {
  if not @sparse.is_empty { return @sparse.first }
  if @this_round.is_empty {
    if @next_round.is_empty { return none }
    swap(edit @this_round, edit @next_round)
    @round += 1
  }

  @this_round.first
}

// Records that the flow which was just chosen has sent a packet.
pub fn Scheduler.charge(edit self, size: Size, has_more: Bool) {
  edit line = if @sparse.is_empty { @this_round } else { @sparse }
  flow = line.first
  edit share = @shares[flow]
  share.credit -= size
  if has_more and share.credit > 0 { return }

  line.is_empty = flow == line.last
  line.first = share.next
  if has_more { @defer(flow) }
}

// Gives a flow that has spent its quantum the next one, and a place in the round that it's for.
fn Scheduler.defer(edit self, flow: u16) {
  edit share = @shares[flow]
  share.round += 1
  share.credit += @quantum
  edit line = if share.round > @round { @next_round } else { @this_round }
  line.push(edit @shares, flow)
}

fn Line.push(edit self, edit shares: [Share], flow: u16) {
  if @is_empty { @first = flow } else { shares[@last].next = flow }
  @last = flow
  @is_empty = false
}
