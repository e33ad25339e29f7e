// Chooses the flow that sends next. It's a deficit round robin: each flow may send one quantum of
// bytes in a round. A sparse flow, which had nothing queued and hasn't been using up its quantum,
// spends it ahead of the others. Packets count by their cost, which includes the line's framing.
//
// RFC 8290 leaves an emptied flow in line, so that it can't jump ahead again in the same round.
// Here it remembers the round instead. So a game can go first with every packet until its quantum
// is spent, and every flow in line has a packet and some credit, so that no call needs a loop.
//
// Flows that keep joining a round could stop it from ending, and then nobody else would get another
// quantum. So there's an allowance for new flows, and one for those that come back in debt. Once
// it's used, they wait for the next round.
//
// Each device has a Scheduler for its flows. In devices.stet, the devices are the flows of another.
//
// The favorite's flows have rules of their own, which are at the end of this file.

must not panic

// What a flow may still send. The caller keeps it with the rest of the flow's state.
pub type Share {
  // The bytes that are left of its quantum. A flow's last packet in a turn may overdraw it.
  credit: Int = 0,
  // If the flow isn't in line, the last round in which that credit, or that debt, still counts.
  until: Int = 0,
}

pub fn Share.new() -> Share { Share {} }

// A flow that's in line has some credit, and any other owes less than a quantum.
pub spec fn Share.is_valid(self, quantum: Int, is_in_line: Bool) -> Bool {
  (if is_in_line { 0 } else { -quantum }) < @credit <= quantum
}

// A ring of flows. Its two positions only count up, and wrap around.
type Line {
  flows: List<u16>,
  mask: u32,
  head: u32 = 0,
  tail: u32 = 0,
  // The flows from the head to the tail.
  order: ProofOnly<List<u16>> = proof_only([]),
} where mask < flows.size
  claim @mask < 1 << 16 and (@mask & (@mask +% 1)) == 0
  claim @order.size == @tail -% @head and @order.size <= @mask + 1
  claim every i, flow in @order { @flows[ring_place(@head, i, @mask)] == flow }

spec fn ring_place(head: u32, offset: Int, mask: u32) -> u32 {
  opaque

  claim result <= mask

  (head +% u32.wrap(offset)) & mask
}

fn Line.new(most_flows: FlowCount) -> Line {
  claim result.order.size == 0 and result.mask + 1 >= most_flows

  size = 1 << (most_flows - 1).bit_width()
  Line { flows: List.filled(size, u16(0)), mask: u32(size - 1) }
}

fn Line.is_empty(self) -> Bool {
  claim result == (@order.size == 0)

  @head == @tail
}

fn Line.size(self) -> u32 { @tail -% @head }

fn Line.first(self) -> u16 {
  claim if @order.size > 0 { result == @order[0] }

  @flows[@head & @mask]
}

fn Line.pop(edit self) {
  proved require @order.size > 0

  claim @order == (old @order)[1..] and @mask == old @mask

  @head +%= 1
  @order = proof_only(@order[1..])
}

fn Line.push(edit self, flow: u16) {
  proved require @order.size <= @mask

  claim @order == old @order + [flow] and @mask == old @mask

  at = @tail & @mask
  @tail +%= 1
  @flows[at] = flow
  @order = proof_only(@order + [flow])
}

pub type FlowCount = Size where 1 <= it <= 1 << 16

// This has room for the cost of the largest packet.
pub type Quantum = Size where it <= 1 << 32

// What claims mean by a large packet: one that costs more than half of a quantum.
pub spec fn counts_as_large(cost: Int, quantum: Int) -> Bool { 2 * cost > quantum }

// Reaching this would take centuries. From then on flows still take turns, but shares don't lapse.
const last_round = Int.max_value() - 1

type Round = Int where 1 <= it <= last_round

// An allowance is a quantum for each flow that has been in line at once, and this many more. With
// fewer, a game is put off when the queue is short. With more, the rounds on a slow line outlast a
// game's quantum.
const spare_quanta = 3

// A Scheduler's lines, in the order of their turns.
type Place = sparse | large | this_round | next_round

pub type Scheduler {
  pub readonly quantum: Quantum,
  pub readonly is_for_favorite: Bool,
  // It starts at 1 so that a new Share has lapsed.
  round: Round = 1,
  pub readonly flows_in_line: u32 = 0,
  // In this round: the most flows that have been in line at once, what the sparse line and the
  // others have sent, and how many flows have come for a turn with a debt or a large packet.
  most_in_line: u32 = 0,
  sparse_bytes: Int = 0,
  other_bytes: Int = 0,
  late_turns: Size = 0,
  // Whether `wake` has told a new flow to wait for the next round.
  pub readonly has_put_off: Bool = false,
  // For how many rounds, counting this one, the favorite's flows are taken to be a flood.
  flooded_rounds: u8 = 0,
  sparse: Line,
  // Only the favorite's flows use this.
  large: Line,
  this_round: Line,
  next_round: Line,
}
  claim @this_round.mask == @sparse.mask and @next_round.mask == @sparse.mask
  claim if @is_for_favorite { @large.mask == @sparse.mask } else { @large.order.size == 0 }
  claim @flows_in_line
    == @sparse.order.size + @large.order.size + @this_round.order.size + @next_round.order.size
  claim @flows_in_line <= @sparse.mask + 1 and @most_in_line <= @sparse.mask + 1
  // A share that has lapsed stays so.
  claim every method {
    every idle: Share {
      if (old self).has_lapsed(idle) { @has_lapsed(idle) }
    }
  }

// The flows that are in line, in the order of their turns.
pub spec fn Scheduler.order(self) -> [u16] {
  @sparse.order + @large.order + @this_round.order + @next_round.order
}

// How many flows can be in line at once.
pub spec fn Scheduler.room(self) -> Int { @sparse.mask + 1 }

// How many of them have a turn in this round.
pub spec fn Scheduler.turns_left(self) -> Int {
  @sparse.order.size + @large.order.size + @this_round.order.size
}

pub spec fn Scheduler.has_chosen(self, flow: u16) -> Bool {
  @turns_left() > 0 and @order()[0] == flow
}

// How much a flow has spent or let go of its quanta for this round and the next. Sending adds to
// this, and a new round takes the same from every flow in line, so none can get far ahead of those.
pub spec fn Scheduler.used(self, flow: u16, share: Share) -> Int {
  opaque

  claim if share.is_valid(@quantum, is_in_line: @order().count_of(flow) > 0) {
    0 <= result < 2 * @quantum
  }

  if @next_round.order.count_of(flow) > 0 { return 2 * @quantum - share.credit }
  if @order().count_of(flow) > 0 { return @quantum - share.credit }
  if @has_lapsed(share) { return 0 }
  if share.credit > 0 or share.until > @round { @quantum - share.credit } else { -share.credit }
}

spec fn Scheduler.can_wake(self, share: Share) -> Bool {
  @order().size < @room() and @quantum > 0 and share.is_valid(@quantum, is_in_line: false)
}

// Whether a flow has joined the line since, and the others are still in it with the same shares.
spec fn Scheduler.has_only_added(self, before: Scheduler, flow: u16) -> Bool {
  @order().size == before.order().size + 1
    and @room() == before.room()
    and every other: u16 {
      @order().count_of(other) == before.order().count_of(other) + Int(other == flow)
    }
    and every other: u16 {
      every its: Share {
        other == flow or @used(other, its) == before.used(other, its)
      }
    }
}

// Whether a flow has gained nothing on the others by leaving the line and coming back.
spec fn Scheduler.has_kept_count(
  self,
  before: Scheduler,
  flow: u16,
  share: Share,
  had: Share,
) -> Bool {
  if before.order().count_of(flow) == 0 { @used(flow, share) >= before.used(flow, had) }
}

// Whether a flow has joined the back of one line since, and nothing else has moved.
spec fn Scheduler.has_joined(self, before: Scheduler, flow: u16, place: Place) -> Bool {
  @sparse.order == before.sparse.order + (if place is :sparse { [flow] } else { [] })
    and @large.order == before.large.order + (if place is :large { [flow] } else { [] })
    and @this_round.order
      == before.this_round.order + (if place is :this_round { [flow] } else { [] })
    and @next_round.order
      == before.next_round.order + (if place is :next_round { [flow] } else { [] })
}

// No more than `most_flows` may be in line at once, and no packet may cost more than the quantum.
pub fn Scheduler.new(
  most_flows: FlowCount,
  quantum: Quantum,
  is_for_favorite: Bool = false,
) -> Scheduler {
  claim result.order().size == 0 and result.room() >= most_flows and result.quantum == quantum
  claim result.is_for_favorite == is_for_favorite

  Scheduler {
    quantum,
    is_for_favorite,
    sparse: Line(most_flows),
    large: Line(if is_for_favorite { most_flows } else { 1 }),
    this_round: Line(most_flows),
    next_round: Line(most_flows),
  }
}

// Starts a round after an idle spell. Call it before waking a flow, if no other has a packet.
// Otherwise a game on a quiet line would wear down one quantum, and be caught without credit.
pub inline fn Scheduler.restart(edit self) {
  proved require @order().size == 0

  claim @order().size == 0 and @room() == old @room()
  claim @late_turns == 0 and not @has_put_off

  @start_round()
}

// Puts a flow in line. Call it when a packet arrives for a flow that had none.
pub inline fn Scheduler.wake(edit self, flow: u16, edit share: Share) {
  proved require @can_wake(share)

  claim share.is_valid(@quantum, is_in_line: true) and @has_only_added(old self, flow)
  claim @has_kept_count(old self, flow, share, old share)

  // Whatever a lapsed share holds, its flow gets a whole quantum. It goes ahead of all but the
  // sparse flows, or last of all if the round is full.
  claim if (old self).has_lapsed(old share) {
    share.credit == @quantum
      and @has_joined(old self, flow, if @is_round_full() { :next_round } else { :sparse })
  }

  @note_arrival()
  if not @has_lapsed(share) { return @rejoin(flow, edit share) }
  share.credit = @quantum
  if @is_round_full() {
    @has_put_off = true
    @join(flow, :next_round)
  } else {
    @join(flow, :sparse)
  }
}

// This is like `wake`, but a new flow joins even a round that's full.
pub inline fn Scheduler.wake_into_round(edit self, flow: u16, edit share: Share) {
  proved require @can_wake(share)

  claim share.is_valid(@quantum, is_in_line: true) and @has_only_added(old self, flow)
  claim @has_kept_count(old self, flow, share, old share)
  claim @has_put_off == old @has_put_off
  claim if (old self).has_lapsed(old share) {
    share.credit == @quantum and @has_joined(old self, flow, :sparse)
  }

  @note_arrival()
  if @has_lapsed(share) { share.credit = @quantum }
  @rejoin(flow, edit share)
}

// Counts a flow that's about to join the line.
inline fn Scheduler.note_arrival(edit self) {
  proved require @order().size < @room()

  @most_in_line = max(@most_in_line, @flows_in_line + 1)
}

inline fn Scheduler.join(edit self, flow: u16, place: Place) {
  proved require @order().size < @room() and (@is_for_favorite or place is not :large)

  @flows_in_line += 1
  match place {
    :sparse => @sparse.push(flow)
    :large => @large.push(flow)
    :this_round => @this_round.push(flow)
    :next_round => @next_round.push(flow)
  }
}

// Puts a flow in line with the share that it has. With credit it's sparse. With a debt it gets its
// next quantum, and a place in the round that it's for, if that has one left.
inline fn Scheduler.rejoin(edit self, flow: u16, edit share: Share) {
  proved require @order().size < @room()

  if share.credit > 0 { return @join(flow, :sparse) }
  share.credit += @quantum
  if share.until <= @round and @take_late_turn() {
    @join(flow, :this_round)
  } else {
    @join(flow, :next_round)
  }
}

// Returns false if the round has none left.
inline fn Scheduler.take_late_turn(edit self) -> Bool {
  if @late_turns >= @allowance() { return false }
  @late_turns += 1
  true
}

inline fn Scheduler.start_round(edit self) {
  if @round < last_round { @round += 1 }
  @most_in_line = @flows_in_line
  @sparse_bytes = 0
  @other_bytes = 0
  @late_turns = 0
  @has_put_off = false
  if @flooded_rounds > 0 { @flooded_rounds -= 1 }
}

// In quanta.
inline fn Scheduler.allowance(self) -> Int { Int(@most_in_line) + spare_quanta }

// Whether sparse flows have used their allowance.
inline fn Scheduler.is_round_full(self) -> Bool { @sparse_bytes >= @allowance() * @quantum }

// Whether a flow that isn't in line would be treated as one that has never sent anything.
pub fn Scheduler.has_lapsed(self, share: Share) -> Bool { share.until < @round }

// Whether every flow in line is waiting for the next round.
pub inline fn Scheduler.is_round_over(self) -> Bool {
  claim result == (@turns_left() == 0)

  @this_round.is_empty() and @sparse.is_empty() and @large.is_empty()
}

// `choose` does this by itself, if any flow is in line.
pub inline fn Scheduler.end_round(edit self) {
  proved require @turns_left() == 0

  claim @order() == old @order() and @room() == old @room()
  claim @turns_left() == @order().size and not @has_put_off

  // It gives a quantum to every flow that's in line, and no more to any other.
  claim every flow: u16 {
    every share: Share {
      regained = (old self).used(flow, share) - @used(flow, share)
      if @order().count_of(flow) > 0 {
        regained == @quantum
      } else if share.is_valid(@quantum, is_in_line: false) {
        regained <= @quantum
      }
    }
  }

  swap(edit @this_round, edit @next_round)
  @start_round()
}

// The flow that `choose` would return. Unlike that, this never starts a round.
pub inline fn Scheduler.peek(self) -> u16? {
  claim result == @order().first()

  if not @sparse.is_empty() { return @sparse.first() }
  if not @large.is_empty() { return @large.first() }
  if not @this_round.is_empty() { return @this_round.first() }
  if @next_round.is_empty() { none } else { @next_round.first() }
}

// Returns the flow whose turn it is, or none if no flow has a packet.
pub inline fn Scheduler.choose(edit self) -> u16? {
  spec granted = if (old self).turns_left() == 0 and old @order().size > 0 {
    old @quantum
  } else {
    0
  }

  claim @order() == old @order() and @room() == old @room()
  claim if result is some(flow) { @has_chosen(flow) } else { @order().size == 0 }

  // A new round gives a quantum to every flow that's in line, and no more to any other.
  claim every flow: u16 {
    every share: Share {
      regained = (old self).used(flow, share) - @used(flow, share)
      if @order().count_of(flow) > 0 {
        regained == granted
      } else if share.is_valid(@quantum, is_in_line: false) {
        regained <= granted
      }
    }
  }

  if not @sparse.is_empty() { return @sparse.first() }
  if not @large.is_empty() { return @large.first() }
  if @this_round.is_empty() {
    if @next_round.is_empty() { return none }
    @end_round()
  }

  @this_round.first()
}

// Records that the flow which was just chosen has sent a packet.
pub inline fn Scheduler.charge(
  edit self,
  flow: u16,
  edit share: Share,
  cost: Size,
  has_more: Bool,
) {
  proved require @has_chosen(flow)
  proved require cost <= @quantum and share.is_valid(@quantum, is_in_line: true)

  claim share.is_valid(@quantum, is_in_line: has_more)
  claim if not has_more { share.until == @round + Int(share.credit <= 0) }
  claim @order().size == old @order().size - Int(not has_more) and @room() == old @room()
  claim every other: u16 {
    @order().count_of(other) == (old @order()).count_of(other) - Int(other == flow and not has_more)
  }

  claim if (old @order()).count_of(flow) == 1 {
    @used(flow, share) == (old self).used(flow, old share) + cost
  }

  claim every other: u16 {
    every its: Share {
      other == flow or @used(other, its) == (old self).used(other, its)
    }
  }

  // A round is full long before these counts would reach their limit.
  if not @sparse.is_empty() {
    @sparse_bytes = @sparse_bytes.saturating_add(cost)
  } else if @is_for_favorite {
    @other_bytes = @other_bytes.saturating_add(cost)
  }

  credit = share.credit - cost
  share.credit = credit
  if has_more and credit > 0 { return }

  if not @sparse.is_empty() {
    @sparse.pop()
  } else if not @large.is_empty() {
    @large.pop()
  } else {
    @this_round.pop()
  }

  if has_more {
    share.credit = credit + @quantum
    @next_round.push(flow)
  } else {
    @flows_in_line -= 1
    share.until = @round + Int(credit <= 0)
  }
}

// The rest is for the favorite's flows. A sparse one whose next packet is large waits in a line
// behind the other sparse ones, and counts as a late turn, so that it can't fill a round against a
// game. And since a round of many uploads would outlast a game's quantum, a flow that comes back
// with a small packet gets a new one, as long as the sparse line has sent no more than the others.

pub inline fn Scheduler.is_large(self, cost: Quantum) -> Bool {
  claim result == counts_as_large(cost, @quantum)

  2 * cost > @quantum
}

// Whether the next packet isn't large, its flow is sparse, and one like it from each sparse flow
// would come to less than a quantum. A flood's flows are sparse too, but it has many of them
// waiting, and once they've been put off they may be in any line.
pub inline fn Scheduler.is_light(self, cost: Quantum) -> Bool {
  if @is_large(cost) or (@sparse.is_empty() and @large.is_empty()) { return false }
  flows = if @flooded_rounds > 0 { @flows_in_line } else { @sparse.size() }
  Int(flows) * cost < @quantum
}

// This takes the place of `wake`. The cost is that of the packet that has arrived.
pub inline fn Scheduler.wake_on_favorite(edit self, flow: u16, edit share: Share, cost: Quantum) {
  proved require @is_for_favorite and @can_wake(share)

  claim share.is_valid(@quantum, is_in_line: true) and @has_only_added(old self, flow)

  // Whatever a lapsed share holds, its flow gets a whole quantum. It goes in the line for its
  // packet, or last of all if the round has no room for that kind.
  claim if (old self).has_lapsed(old share) {
    place: Place = if @is_large(cost) {
      if old @late_turns < @allowance() { :large } else { :next_round }
    } else {
      if @is_round_full() { :next_round } else { :sparse }
    }

    share.credit == @quantum and @has_joined(old self, flow, place)
  }

  @note_arrival()
  if @is_large(cost) {
    if @has_lapsed(share) { share.credit = @quantum }
    if share.credit > 0 { @join_large_line(flow) } else { @rejoin(flow, edit share) }
  } else if @has_lapsed(share) or @sparse_bytes <= @other_bytes {
    share.credit = @quantum
    if @is_round_full() {
      @flooded_rounds = 2
      @join(flow, :next_round)
    } else {
      @join(flow, :sparse)
    }
  } else {
    @rejoin(flow, edit share)
  }
}

// Whether a flow is at the front of a sparse line that's only for small packets.
pub inline fn Scheduler.expects_small_from(self, flow: u16) -> Bool {
  claim result == (@is_for_favorite and @leads_sparse_line(flow))

  @is_for_favorite and not @sparse.is_empty() and @sparse.first() == flow
}

pub spec fn Scheduler.leads_sparse_line(self, flow: u16) -> Bool {
  @sparse.order.size > 0 and @sparse.order[0] == flow
}

// Call it when such a flow's next packet turns out to be large.
pub inline fn Scheduler.step_aside(edit self, flow: u16) {
  proved require @is_for_favorite and @leads_sparse_line(flow)

  claim @order().size == old @order().size and @room() == old @room()
  claim every other: u16 { @order().count_of(other) == (old @order()).count_of(other) }

  @sparse.pop()
  @flows_in_line -= 1
  @join_large_line(flow)
}

inline fn Scheduler.join_large_line(edit self, flow: u16) {
  proved require @is_for_favorite and @order().size < @room()

  if @take_late_turn() { @join(flow, :large) } else { @join(flow, :next_round) }
}
