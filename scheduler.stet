// Chooses the flow that sends next. It's a deficit round robin: each flow may send one quantum of
// bytes in a round. A sparse flow, which had nothing queued and hasn't been using up its quantum,
// spends it ahead of the others. Packets count by their cost, which includes the line's framing.
//
// RFC 8290 leaves an emptied flow in line, so that it can't jump ahead again in the same round.
// Here it remembers the round instead. So a game can go first with every packet until its quantum
// is spent, and every flow in line has a packet and some credit, so that no call needs a loop.
//
// Flows that keep joining a round could stop it from ending, and then nobody else would get another
// quantum. So there's an allowance for new flows, and one for those that come back in debt. Once
// it's used, they wait for the next round.
//
// Each device has a Scheduler for its flows. In devices.stet, the devices are the flows of another.
//
// The favorite's goes by size. There a sparse flow whose next packet is large waits in a line
// behind the other sparse ones, and counts as a late turn, so that it can't fill a round against a
// game. And since a round of many uploads would outlast a game's quantum, a flow that comes back
// with a small packet gets a new one, as long as the sparse line has sent no more than the others.

must not panic

// What a flow may still send. The caller keeps it with the rest of the flow's state.
pub type Share {
  // The bytes that are left of its quantum. A flow's last packet in a turn may overdraw it.
  credit: Int = 0,
  // If the flow isn't in line, the last round in which that credit, or that debt, still counts.
  until: Int = 0,
}

pub fn Share.new() -> Share { Share {} }

// A flow that's in line has some credit, and any other owes less than a quantum.
pub spec fn Share.is_valid(self, quantum: Int, is_in_line: Bool) -> Bool {
  (if is_in_line { 0 } else { -quantum }) < @credit <= quantum
}

// A ring of flows. Its two positions only count up, and wrap around.
type Line {
  flows: List<u16>,
  mask: u32,
  head: u32 = 0,
  tail: u32 = 0,
  // The flows from the head to the tail.
  order: ProofOnly<List<u16>> = proof_only([]),
} where mask < flows.size
  claim @mask < 1 << 16 and (@mask & (@mask +% 1)) == 0
  claim @order.size == @tail -% @head and @order.size <= @mask + 1
  claim every i, flow in @order { @flows[ring_place(@head, i, @mask)] == flow }

spec fn ring_place(head: u32, offset: Int, mask: u32) -> u32 {
  opaque

  claim result <= mask

  (head +% u32.wrap(offset)) & mask
}

fn Line.new(most_flows: FlowCount) -> Line {
  claim result.order.size == 0 and result.mask + 1 >= most_flows

  size = 1 << (most_flows - 1).bit_width()
  Line { flows: List.filled(size, u16(0)), mask: u32(size - 1) }
}

fn Line.is_empty(self) -> Bool {
  claim result == (@order.size == 0)

  @head == @tail
}

fn Line.size(self) -> u32 { @tail -% @head }

fn Line.first(self) -> u16 {
  claim if @order.size > 0 { result == @order[0] }

  @flows[@head & @mask]
}

fn Line.pop(edit self) {
  proved require @order.size > 0

  claim @order == (old @order)[1..] and @mask == old @mask

  @head +%= 1
  @order = proof_only(@order[1..])
}

fn Line.push(edit self, flow: u16) {
  proved require @order.size <= @mask

  claim @order == old @order + [flow] and @mask == old @mask

  at = @tail & @mask
  @tail +%= 1
  @flows[at] = flow
  @order = proof_only(@order + [flow])
}

pub type FlowCount = Size where 1 <= it <= 1 << 16

// This has room for the cost of the largest packet.
pub type Quantum = Size where it <= 1 << 32

// Reaching this would take centuries. From then on flows still take turns, but shares don't lapse.
const last_round = Int.max_value() - 1

type Round = Int where 1 <= it <= last_round

// An allowance is a quantum for each flow that has been in line at once, and this many more. With
// fewer, a game is put off when the queue is short. With more, the rounds on a slow line outlast a
// game's quantum.
const spare_quanta = 3

pub type Scheduler {
  pub readonly quantum: Quantum,
  pub readonly goes_by_size: Bool,
  // It starts at 1 so that a new Share has lapsed.
  round: Round = 1,
  // In this round: the most flows that have been in line at once, what the sparse line and the
  // others have sent, and how many flows have come for a turn with a debt or a large packet.
  most_in_line: u32 = 0,
  sparse_bytes: Int = 0,
  other_bytes: Int = 0,
  late_turns: Size = 0,
  // Whether a new flow has been kept out of the sparse line in this round, and in the last.
  pub readonly has_put_off: Bool = false,
  had_put_off: Bool = false,
  sparse: Line,
  large: Line,
  this_round: Line,
  next_round: Line,
}
  claim @this_round.mask == @sparse.mask and @next_round.mask == @sparse.mask
  claim if @goes_by_size { @large.mask == @sparse.mask } else { @large.order.size == 0 }
  claim @sparse.order.size + @large.order.size + @this_round.order.size + @next_round.order.size
    <= @sparse.mask + 1
  claim @most_in_line <= @sparse.mask + 1
  // A share that has lapsed stays so.
  claim every method {
    every idle: Share {
      if (old self).has_lapsed(idle) { @has_lapsed(idle) }
    }
  }

// The flows that are in line, in the order of their turns.
pub spec fn Scheduler.order(self) -> [u16] {
  @sparse.order + @large.order + @this_round.order + @next_round.order
}

// How many flows can be in line at once.
pub spec fn Scheduler.room(self) -> Int { @sparse.mask + 1 }

// How many of them have a turn in this round.
pub spec fn Scheduler.turns_left(self) -> Int {
  @sparse.order.size + @large.order.size + @this_round.order.size
}

pub spec fn Scheduler.has_chosen(self, flow: u16) -> Bool {
  @turns_left() > 0 and @order()[0] == flow
}

// How much a flow has spent or let go of its quanta for this round and the next. Sending adds to
// this, and a new round takes the same from every flow in line, so none can get far ahead of those.
pub spec fn Scheduler.used(self, flow: u16, share: Share) -> Int {
  opaque

  claim if share.is_valid(@quantum, is_in_line: @order().count_of(flow) > 0) {
    0 <= result < 2 * @quantum
  }

  if @next_round.order.count_of(flow) > 0 { return 2 * @quantum - share.credit }
  if @order().count_of(flow) > 0 { return @quantum - share.credit }
  if @has_lapsed(share) { return 0 }
  if share.credit > 0 or share.until > @round { @quantum - share.credit } else { -share.credit }
}

// No more than `most_flows` may be in line at once, and no packet may cost more than the quantum.
pub fn Scheduler.new(
  most_flows: FlowCount,
  quantum: Quantum,
  goes_by_size: Bool = false,
) -> Scheduler {
  claim result.order().size == 0 and result.room() >= most_flows and result.quantum == quantum
  claim result.goes_by_size == goes_by_size

  Scheduler {
    quantum,
    goes_by_size,
    sparse: Line(most_flows),
    large: Line(if goes_by_size { most_flows } else { 1 }),
    this_round: Line(most_flows),
    next_round: Line(most_flows),
  }
}

// Puts a flow in line. Call it when a packet arrives for a flow that had none, and say whether all
// the others have none either. The packet's cost only matters if this goes by size. Unless
// `may_put_off`, a new flow joins even a round that's full.
pub inline fn Scheduler.wake(
  edit self,
  flow: u16,
  edit share: Share,
  is_alone: Bool,
  cost: Quantum = 0,
  may_put_off: Bool = true,
) {
  proved require @order().size < @room()
  proved require @quantum > 0 and share.is_valid(@quantum, is_in_line: false)

  claim share.is_valid(@quantum, is_in_line: true)
  claim @order().size == old @order().size + 1 and @room() == old @room()
  claim every other: u16 {
    @order().count_of(other) == (old @order()).count_of(other) + Int(other == flow)
  }

  // Whatever a lapsed share holds, its flow gets a whole quantum. It goes ahead of all but the
  // sparse flows, or last of all if the round is full.
  claim if (old self).has_lapsed(old share) {
    share.credit == @quantum
      and @this_round.order == old @this_round.order
      and if @goes_by_size and @is_large(cost) {
        @sparse.order == old @sparse.order
          and if is_alone or old @late_turns < @allowance() {
            @large.order == old @large.order + [flow] and @next_round.order == old @next_round.order
          } else {
            @large.order == old @large.order and @next_round.order == old @next_round.order + [flow]
          }
      } else if may_put_off and @is_round_full() {
        @sparse.order == old @sparse.order
          and @large.order == old @large.order
          and @next_round.order == old @next_round.order + [flow]
      } else {
        @sparse.order == old @sparse.order + [flow]
          and @large.order == old @large.order
          and @next_round.order == old @next_round.order
      }
  }

  claim may_put_off or is_alone or @has_put_off == old @has_put_off

  // A flow gains nothing on the others by leaving the line and coming back.
  claim if not is_alone and not @goes_by_size and (old @order()).count_of(flow) == 0 {
    @used(flow, share) >= (old self).used(flow, old share)
  }

  claim every other: u16 {
    every its: Share {
      is_alone or other == flow or @used(other, its) == (old self).used(other, its)
    }
  }

  // Otherwise a game on a quiet line would wear down one quantum, and be caught without credit.
  if is_alone { @start_round() }

  @most_in_line = if is_alone { 1 } else { max(@most_in_line, @flows_in_line() + 1) }

  var is_new = @has_lapsed(share)
  if @goes_by_size {
    if not @is_large(cost) {
      is_new = is_new or @sparse_bytes <= @other_bytes
    } else if is_new or share.credit > 0 {
      if is_new { share.credit = @quantum }
      if @take_late_turn() { @large.push(flow) } else { @next_round.push(flow) }
      return
    }
  }

  if is_new {
    share.credit = @quantum
    if may_put_off and @is_round_full() {
      @has_put_off = true
      @next_round.push(flow)
    } else {
      @sparse.push(flow)
    }
  } else if share.credit > 0 {
    @sparse.push(flow)
  } else {
    // It gets its next quantum, and a place in the round that it's for, if that has one left.
    share.credit += @quantum
    if share.until <= @round and @take_late_turn() {
      @this_round.push(flow)
    } else {
      @next_round.push(flow)
    }
  }
}

// Returns false if the round has none left.
inline fn Scheduler.take_late_turn(edit self) -> Bool {
  if @late_turns >= @allowance() { return false }
  @late_turns += 1
  true
}

// Whether a flow is at the front of a sparse line that's only for small packets.
pub inline fn Scheduler.expects_small_from(self, flow: u16) -> Bool {
  claim result == (@goes_by_size and @leads_sparse_line(flow))

  @goes_by_size and not @sparse.is_empty() and @sparse.first() == flow
}

pub spec fn Scheduler.leads_sparse_line(self, flow: u16) -> Bool {
  @sparse.order.size > 0 and @sparse.order[0] == flow
}

// Call it when such a flow's next packet turns out to be large.
pub inline fn Scheduler.step_aside(edit self, flow: u16) {
  proved require @goes_by_size and @leads_sparse_line(flow)

  claim @order().size == old @order().size and @room() == old @room()
  claim every other: u16 { @order().count_of(other) == (old @order()).count_of(other) }

  @sparse.pop()
  if @take_late_turn() { @large.push(flow) } else { @next_round.push(flow) }
}

inline fn Scheduler.start_round(edit self) {
  if @round < last_round { @round += 1 }
  @most_in_line = @this_round.size()
  @sparse_bytes = 0
  @other_bytes = 0
  @late_turns = 0
  @had_put_off = replace(edit @has_put_off, false)
}

// In quanta.
inline fn Scheduler.allowance(self) -> Int { Int(@most_in_line) + spare_quanta }

// Whether sparse flows have used their allowance.
inline fn Scheduler.is_round_full(self) -> Bool { @sparse_bytes >= @allowance() * @quantum }

// Whether a flow that isn't in line would be treated as one that has never sent anything.
pub fn Scheduler.has_lapsed(self, share: Share) -> Bool { share.until < @round }

// How many flows are in line.
pub inline fn Scheduler.flows_in_line(self) -> u32 {
  claim result == @order().size

  @sparse.size() + @large.size() + @this_round.size() + @next_round.size()
}

// Whether a packet costs more than half of a quantum.
pub inline fn Scheduler.is_large(self, cost: Quantum) -> Bool { 2 * cost > @quantum }

// Whether the flow that's first in line is sparse, and a packet like its next one from each sparse
// flow would come to less than a quantum. A flood's flows are sparse too, but it has many of them
// waiting, and once they've been put off they may be in any line.
pub inline fn Scheduler.is_light(self, cost: Quantum) -> Bool {
  if @sparse.is_empty() and @large.is_empty() { return false }
  flows = if @has_put_off or @had_put_off { @flows_in_line() } else { @sparse.size() }
  Int(flows) * cost < @quantum
}

// Whether every flow in line is waiting for the next round.
pub inline fn Scheduler.is_round_over(self) -> Bool {
  claim result == (@turns_left() == 0)

  @sparse.is_empty() and @large.is_empty() and @this_round.is_empty()
}

// `choose` does this by itself, if any flow is in line.
pub inline fn Scheduler.end_round(edit self) {
  proved require @turns_left() == 0

  claim @order() == old @order() and @room() == old @room()
  claim @turns_left() == @order().size and not @has_put_off

  // It gives a quantum to every flow that's in line, and no more to any other.
  claim every flow: u16 {
    every share: Share {
      regained = (old self).used(flow, share) - @used(flow, share)
      if @order().count_of(flow) > 0 {
        regained == @quantum
      } else if share.is_valid(@quantum, is_in_line: false) {
        regained <= @quantum
      }
    }
  }

  swap(edit @this_round, edit @next_round)
  @start_round()
}

// The flow that `choose` would return. Unlike that, this never starts a round.
pub inline fn Scheduler.peek(self) -> u16? {
  claim result == @order().first()

  if not @sparse.is_empty() { return @sparse.first() }
  if not @large.is_empty() { return @large.first() }
  if not @this_round.is_empty() { return @this_round.first() }
  if @next_round.is_empty() { none } else { @next_round.first() }
}

// Returns the flow whose turn it is, or none if no flow has a packet.
pub inline fn Scheduler.choose(edit self) -> u16? {
  spec granted = if (old self).turns_left() == 0 and old @order().size > 0 {
    old @quantum
  } else {
    0
  }

  claim @order() == old @order() and @room() == old @room()
  claim if result is some(flow) { @has_chosen(flow) } else { @order().size == 0 }

  // A new round gives a quantum to every flow that's in line, and no more to any other.
  claim every flow: u16 {
    every share: Share {
      regained = (old self).used(flow, share) - @used(flow, share)
      if @order().count_of(flow) > 0 {
        regained == granted
      } else if share.is_valid(@quantum, is_in_line: false) {
        regained <= granted
      }
    }
  }

  if not @sparse.is_empty() { return @sparse.first() }
  if not @large.is_empty() { return @large.first() }
  if @this_round.is_empty() {
    if @next_round.is_empty() { return none }
    @end_round()
  }

  @this_round.first()
}

// Records that the flow which was just chosen has sent a packet.
pub inline fn Scheduler.charge(
  edit self,
  flow: u16,
  edit share: Share,
  cost: Size,
  has_more: Bool,
) {
  proved require @has_chosen(flow)
  proved require cost <= @quantum and share.is_valid(@quantum, is_in_line: true)

  claim share.is_valid(@quantum, is_in_line: has_more)
  claim if not has_more { share.until == @round + Int(share.credit <= 0) }
  claim @order().size == old @order().size - Int(not has_more) and @room() == old @room()
  claim every other: u16 {
    @order().count_of(other) == (old @order()).count_of(other) - Int(other == flow and not has_more)
  }

  claim if (old @order()).count_of(flow) == 1 {
    @used(flow, share) == (old self).used(flow, old share) + cost
  }

  claim every other: u16 {
    every its: Share {
      other == flow or @used(other, its) == (old self).used(other, its)
    }
  }

  // A round is full long before these counts would reach their limit.
  if not @sparse.is_empty() {
    @sparse_bytes = @sparse_bytes.saturating_add(cost)
  } else if @goes_by_size {
    @other_bytes = @other_bytes.saturating_add(cost)
  }

  credit = share.credit - cost
  share.credit = credit
  if has_more and credit > 0 { return }

  if not @sparse.is_empty() {
    @sparse.pop()
  } else if not @large.is_empty() {
    @large.pop()
  } else {
    @this_round.pop()
  }

  if has_more {
    share.credit = credit + @quantum
    @next_round.push(flow)
  } else {
    share.until = @round + Int(credit <= 0)
  }
}
