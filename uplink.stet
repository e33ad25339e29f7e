// A queue for a home gateway's uplink, which keeps games prompt while others fill the line.
//
// Call enqueue for each packet that arrives, and dequeue whenever the line is free. The queue holds
// an item of your choice for each packet, such as its bytes or a buffer's number, and gives each
// item back exactly once.

pub module

import cost
import ./codel
import ./scheduler { Scheduler }
import ./wire { Header }

// A time, counted from a start of your choice.
pub type Time = codel.Time

pub type Capacity = u32 where it >= 1
pub type FlowCount = Size where 1 <= it <= 1 << 16

pub data Settings {
  // The most packets that can wait at once.
  capacity: Capacity = 1024,
  // Flows are numbered from 0 up to this, and each has its own queue.
  flows: FlowCount = 1 << 16,
  // The largest packet. It's also how many bytes each flow may send in a round.
  mtu: wire.PacketSize = 1500,
}

pub type Refusal = no_room | over_mtu | unknown_flow

// What became of a packet that arrived.
pub type Arrival<T: Owned> = queued | refused(T, Refusal)

// What to do with the next packet, and how long it waited.
pub type Departure<T: Owned> = empty | send(T, Duration)

// Each slot is in one linked list, which is either a flow's queue or the free list.
type Slot<T: Owned> { item: T?, next: u32, size: Size = 0, arrived: Time = 0s }

// Its first and last slots mean nothing while it has no packets.
type Flow { first: u32 = 0, last: u32 = 0, packets: u32 = 0 }

pub type Uplink<T: Owned> {
  pub readonly settings: Settings,
  // How many packets are waiting.
  pub readonly size: u32 = 0,
  // The time of the latest call. The next one can't be earlier.
  pub readonly time: Time = 0s,
  slots: List<Slot<T>>,
  first_free: u32 = 0,
  flows: List<Flow>,
  scheduler: Scheduler,
}

// This is the only call that allocates.
pub fn Uplink.new(settings: Settings = Settings {}) -> Uplink<T> {
  Uplink {
    settings,
    slots: List.filled_by(settings.capacity, at => Slot<T> { item: none, next: u32(at + 1) }),
    flows: List.filled(settings.flows, Flow {}),
    scheduler: Scheduler.new(settings.flows, settings.mtu),
  }
}

pub fn Uplink.enqueue(edit self, now: Time, header: Header, take item: T) -> Arrival<T> {
  require now >= @time

  claim never allocates
  claim cost.steps() <= 16

  @time = now
  if header.flow >= @flows.size { return :refused(item, :unknown_flow) }
  if header.size > @settings.mtu { return :refused(item, :over_mtu) }

  edit flow = @flows[header.flow]
  if not has_room(flow.packets, @size, @settings.capacity) { return :refused(item, :no_room) }

  at = @first_free
  @first_free = @slots[at].next
  @slots[at] = Slot { item, next: 0, size: header.size, arrived: now }
  if flow.packets == 0 {
    flow.first = at
    @scheduler.wake(header.flow)
  } else {
    @slots[flow.last].next = at
  }

  flow.last = at
  flow.packets += 1
  @size += 1
  :queued
}

// A flow with fewer packets than this may use the last eighth of the slots.
const short_queue = 4

// Nothing that's queued is ever pushed out, so long queues have to leave room for short ones. A
// flow may grow only while it holds fewer slots than are still free for it.
fn has_room(flow_packets: u32, all_packets: u32, capacity: Capacity) -> Bool {
  // The queue never overflows, and a flow with nothing queued gets in unless it's completely full.
  claim if result { all_packets < capacity }
  claim if flow_packets == 0 and all_packets < capacity { result }

  // However much one flow sends, it leaves half of the slots to the others.
  claim if result and flow_packets <= all_packets { flow_packets + 1 <= (capacity + 1) / 2 }

  reserved = if flow_packets < short_queue { 0 } else { Int(capacity) / 8 }
  flow_packets < Int(capacity) - Int(all_packets) - reserved
}

pub fn Uplink.dequeue(edit self, now: Time) -> Departure<T> {
  require now >= @time

  claim never allocates
  claim cost.steps() <= 16

  @time = now
  edit flow = @flows[@scheduler.choose() else return :empty]
  at = flow.first
  edit slot = @slots[at]
  item = slot.item.take() else panic("a flow that's in line has a packet")
  flow.first = slot.next
  flow.packets -= 1
  slot.next = @first_free
  @first_free = at
  @size -= 1

  @scheduler.charge(slot.size, flow.packets > 0)
  :send(item, now - slot.arrived)
}
