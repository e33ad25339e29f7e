// A queue for a home gateway's uplink, which keeps games prompt while others fill the line.
//
// Call enqueue for each packet that arrives, and dequeue whenever the line is free. The queue holds
// an item of your choice for each packet, such as its bytes or a buffer's number, and gives each
// item back exactly once.

pub module

import ./acks
import ./codel { Codel }
import ./scheduler { Scheduler, Share }
import ./wire { Header }

// A time, counted from a start of your choice.
pub type Time = codel.Time

pub type Period = codel.Period
pub type Capacity = u32 where it >= 1
pub type FlowCount = scheduler.FlowCount

pub data Settings {
  // The wait that a flow's packets should get back under.
  target: Period = 5ms,
  // How long waits may stay above the target before a packet is dropped or marked. It should be
  // about the longest usual round trip.
  interval: Period = 100ms,
  // The most packets that can wait at once.
  capacity: Capacity = 1024,
  // Flows are numbered from 0 up to this, and each has its own queue.
  flows: FlowCount = 1 << 16,
  // The largest packet. It's also how many bytes each flow may send in a round.
  mtu: wire.PacketSize = 1500,
}

pub type Refusal = no_room | over_mtu | unknown_flow

// What became of a packet that arrived. With `replaced` it was queued too, and the item is that of
// an older acknowledgment that it made redundant.
pub type Arrival<T: Owned> = queued | replaced(T) | refused(T, Refusal)

// What to do with the next packet, and how long it waited. For `mark`, pass its bytes to wire.mark
// and then send it. After a `drop` the line is still free, so call dequeue again.
pub type Departure<T: Owned> = empty | send(T, Duration) | mark(T, Duration) | drop(T, Duration)

// Each slot is in one linked list, which is either a flow's queue or the free list.
type Slot<T: Owned> {
  item: T?,
  next: u32,
  size: Size = 0,
  arrived: Time = 0s,
  kind: wire.Kind = :droppable_data,
}

fn Slot.of(now: Time, header: Header, take item: T) -> Slot<T> {
  Slot { item, next: 0, size: header.size, arrived: now, kind: header.kind }
}

// Its first and last slots mean nothing while it has no packets.
type Flow {
  first: u32 = 0,
  last: u32 = 0,
  packets: u32 = 0,
  bytes: Size = 0,
  share: Share = Share(),
  codel: Codel = Codel(),
}

pub type Uplink<T: Owned> {
  pub readonly settings: Settings,
  // How many packets are waiting.
  pub readonly size: u32 = 0,
  // The time of the latest call. The next one can't be earlier.
  pub readonly time: Time = 0s,
  slots: List<Slot<T>>,
  first_free: u32 = 0,
  flows: List<Flow>,
  scheduler: Scheduler,
}

// This is the only call that allocates.
pub fn Uplink.new(settings: Settings = Settings {}) -> Uplink<T> {
  Uplink {
    settings,
    slots: List.filled_by(settings.capacity, at => Slot<T> { item: none, next: u32(at + 1) }),
    flows: List.filled(settings.flows, Flow {}),
    scheduler: Scheduler.new(min(settings.flows, settings.capacity), settings.mtu),
  }
}

pub fn Uplink.enqueue(edit self, now: Time, header: Header, take item: T) -> Arrival<T> {
  require now >= @time

  // What's given back is an acknowledgment, and the one that takes its place says all that it said.
  claim if result is :replaced(removed) {
    (old self).newest_slot(header.flow) is some(before)
      and @newest_slot(header.flow) is some(after)
      and identical(before.item, some(removed))
      and identical(after.item, some(old item))
      and after.kind == header.kind
      and before.kind is :ack(older)
      and header.kind is :ack(newer)
      and acks.tells_all_of(newer, older)
  }

  claim never allocates
  claim terminates

  @time = now
  if header.flow >= @flows.size { return :refused(item, :unknown_flow) }
  if header.size > @settings.mtu { return :refused(item, :over_mtu) }

  edit flow = @flows[header.flow]

  // Only the flow's last packet is replaced. To replace one that has data behind it would either
  // reorder the flow, or send its news to the back again and again, so that it never left.
  if flow.packets > 0 and makes_redundant(header.kind, @slots[flow.last].kind) {
    older = replace(edit @slots[flow.last], Slot.of(now, header, item))
    flow.bytes += header.size - older.size
    return :replaced(take older.item else panic("a flow's last slot has a packet"))
  }

  if not has_room(flow.packets, @size, @settings.capacity) { return :refused(item, :no_room) }

  at = @first_free
  @first_free = @slots[at].next
  @slots[at] = Slot.of(now, header, item)
  if flow.packets == 0 {
    flow.first = at
    @scheduler.wake(header.flow, edit flow.share, is_alone: @size == 0)
  } else {
    @slots[flow.last].next = at
  }

  flow.last = at
  flow.packets += 1
  flow.bytes += header.size
  @size += 1
  :queued
}

fn makes_redundant(arriving: wire.Kind, queued: wire.Kind) -> Bool {
  arriving is :ack(newer) and queued is :ack(older) and newer.covers(older)
}

spec fn Uplink.newest_slot(self, number: u16) -> Slot<T>? {
  flow = try @flows.get(number)
  if flow.packets > 0 { @slots.get(flow.last) } else { none }
}

spec fn Uplink.holds(self, item: T, kind: wire.Kind) -> Bool {
  any slot in @slots { identical(slot.item, some(item)) and slot.kind == kind }
}

// A flow with fewer packets than this may use the last eighth of the slots.
const short_queue = 4

// Nothing that's queued is ever pushed out, so long queues have to leave room for short ones. A
// flow may grow only while it holds fewer slots than are still free for it.
fn has_room(flow_packets: u32, all_packets: u32, capacity: Capacity) -> Bool {
  // The queue never overflows, and a flow with nothing queued gets in unless it's completely full.
  claim if result { all_packets < capacity }
  claim if flow_packets == 0 and all_packets < capacity { result }

  // However much one flow sends, it leaves half of the slots to the others.
  claim if result and flow_packets <= all_packets { flow_packets + 1 <= (capacity + 1) / 2 }

  reserved = if flow_packets < short_queue { 0 } else { Int(capacity) / 8 }
  flow_packets < Int(capacity) - Int(all_packets) - reserved
}

pub fn Uplink.dequeue(edit self, now: Time) -> Departure<T> {
  require now >= @time

  claim if result is :drop(_, waited) | :mark(_, waited) { waited > @settings.target }

  // An acknowledgment is never dropped or marked, and nor is a mark wasted on a sender that ignores
  // it.
  claim if result is :drop(item, _) { (old self).holds(item, :droppable_data) }
  claim if result is :mark(item, _) { (old self).holds(item, :markable_data) }

  claim never allocates
  claim terminates

  @time = now
  id = @scheduler.choose() else return :empty
  edit flow = @flows[id]
  at = flow.first
  edit slot = @slots[at]
  item = slot.item.take() else panic("a flow that's in line has a packet")
  flow.first = slot.next
  flow.packets -= 1
  flow.bytes -= slot.size
  slot.next = @first_free
  @first_free = at
  @size -= 1

  waited = now - slot.arrived
  is_signaled = flow.codel.should_signal(
    codel.Limits { target: @settings.target, interval: @settings.interval },
    codel.Sample {
      now,
      waited,
      has_backlog: flow.bytes > @settings.mtu,
      can_signal: slot.kind is :droppable_data | :markable_data,
    },
  )

  // A drop doesn't use the flow's turn. There's a backlog behind it, so the flow stays in line.
  if is_signaled and slot.kind is :droppable_data { return :drop(item, waited) }

  @scheduler.charge(id, edit flow.share, slot.size, has_more: flow.packets > 0)
  if is_signaled { :mark(item, waited) } else { :send(item, waited) }
}
