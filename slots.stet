// The places where packets wait.

must not panic

import ./acks { Ack }
import ./codel { Time }
import ./wire { Header }

// A wire.Kind without its contents. Keeping those apart lets a header stay in registers.
pub type Class = droppable_data | markable_data | ack | opaque_ack

// No flow has this number.
const no_flow: u32 = 1 << 16

// Each slot is in one linked list, which is either a flow's queue or the free list.
type Slot<T: Owned> {
  item: T? = none,
  next: u32,
  size: Size = 0,
  arrived: Time = 0s,
  class: Class = :droppable_data,
  ack: Ack = Ack { connection: 0, first_missing: 0, send_limit: 0 },
  // The flow that may replace this packet, which is then an acknowledgment with nothing behind it.
  // To replace one that has data behind it would either reorder the flow, or send its news to the
  // back again and again, so that it never left.
  open_to: u32 = no_flow,
}

// A packet as it was handed in. Only claims use this.
pub data Packet<T: Owned> { item: T, header: Header, arrived: Time }

pub spec fn bytes_of<T: Owned>(queue: [Packet<T>]) -> Int {
  queue.sum(packet => packet.header.size)
}

pub spec fn class_of(kind: wire.Kind) -> Class {
  match kind {
    :droppable_data => :droppable_data
    :markable_data => :markable_data
    :ack(_) => :ack
    :opaque_ack => :opaque_ack
  }
}

spec fn Slot.holds(self, packet: Packet<T>) -> Bool {
  identical(@item, some(packet.item))
    and @size == packet.header.size
    and @arrived == packet.arrived
    and @class == class_of(packet.header.kind)
    and if packet.header.kind is :ack(ack) { @ack == ack }
}

// Puts a packet in a free slot.
inline fn Slot.fill(edit self, now: Time, header: Header, take item: T) {
  @item = item
  @size = header.size
  @arrived = now
  if header.kind is :ack(ack) {
    @class = :ack
    @ack = ack
    @open_to = header.flow
  } else {
    @open_to = no_flow
    @class = if header.kind is :markable_data {
      :markable_data
    } else if header.kind is :opaque_ack {
      :opaque_ack
    } else {
      :droppable_data
    }
  }
}

// Puts another slot behind this one.
fn Slot.link(edit self, next: u32) {
  @next = next
  @open_to = no_flow
}

pub type Slots<T: Owned> {
  slots: List<Slot<T>>,
  first_free: u32 = 0,
  // By flow number, the packets that are waiting, oldest first, and the slots that they're in.
  pub readonly queues: ProofOnly<List<List<Packet<T>>>>,
  pub readonly chains: ProofOnly<List<List<u32>>>,
  // The free list's slots, in order.
  pub readonly free: ProofOnly<List<Int>>,
  // By slot, the flow whose chain it's in, or no_flow.
  holders: ProofOnly<List<u32>>,
}
  claim @queues.size == @chains.size and @chains.size <= no_flow
  claim @holders.size == @slots.size and @slots.size < 1 << 32
  claim every flow, chain in @chains { @queues[flow].size == chain.size }
  // No slot is in two lists, or twice in one.
  claim every at in @free { 0 <= at < @slots.size and @holders[at] == no_flow }
  claim every flow, chain in @chains {
    every at in chain { at < @slots.size and @holders[at] == flow }
  }
  claim every j in 0..@free.size {
    every i in 0..j { @free[i] != @free[j] }
  }
  claim every chain in @chains {
    every j in 0..chain.size {
      every i in 0..j { chain[i] != chain[j] }
    }
  }
  // The links follow those lists, and the slots hold those packets.
  claim @free.size == 0 or @free[0] == @first_free
  claim every i in 1..@free.size { @slots[@free[i - 1]].next == @free[i] }
  claim every chain in @chains {
    every i in 1..chain.size { @slots[chain[i - 1]].next == chain[i] }
  }
  claim every flow, chain in @chains {
    every i, at in chain { @slots[at].holds(@queues[flow][i]) }
  }
  // A slot is open to a flow exactly when it has that flow's last packet, which is an
  // acknowledgment.
  claim every at, slot in @slots {
    if slot.open_to < no_flow {
      slot.class is :ack and slot.open_to < @chains.size and ends_with(@chains[slot.open_to], at)
    }
  }
  claim every flow, chain in @chains {
    if chain.size > 0 and @slots[chain[chain.size - 1]].class is :ack {
      @slots[chain[chain.size - 1]].open_to == flow
    }
  }

pub spec fn ends_with(chain: [u32], at: Int) -> Bool {
  chain.size > 0 and chain[chain.size - 1] == at
}

pub spec fn Slots.capacity(self) -> Int { @slots.size }

pub fn Slots.new(capacity: u32, flows: Size) -> Slots<T> {
  require flows <= no_flow

  claim result.capacity() == capacity and result.free.size == capacity
  claim result.queues.size == flows and every queue in result.queues { queue.size == 0 }

  Slots {
    slots: List.filled_by(capacity, at => Slot<T> { next: u32(at + 1) }),
    queues: proof_only(range_list(0, flows).map(_ => List<Packet<T>>())),
    chains: proof_only(range_list(0, flows).map(_ => List<u32>())),
    free: proof_only(range_list(0, capacity)),
    holders: proof_only(List.filled(capacity, no_flow)),
  }
}

// Puts a packet at the back of its flow's queue, which ends at `last`, and returns its slot.
pub inline fn Slots.push(edit self, last: u32?, now: Time, header: Header, take item: T) -> u32 {
  spec chain = (old @chains)[header.flow]
  spec queue = (old @queues)[header.flow]

  proved require @free.size > 0
  proved require if last is some(at) { ends_with(chain, at) } else { chain.size == 0 }

  claim @capacity() == old @capacity() and @free.size == old @free.size - 1 and result < @capacity()
  claim @chains == (old @chains).with_item_at(header.flow, chain + [result])
  claim identical(
    @queues,
    (old @queues).with_item_at(
      header.flow,
      queue + [Packet { item: old item, header, arrived: now }],
    ),
  )

  at = @first_free
  @queues =
    proof_only(@queues.with_item_at(header.flow, queue + [Packet { item, header, arrived: now }]))
  @chains = proof_only(@chains.with_item_at(header.flow, chain + [at]))
  @holders = proof_only(@holders.with_item_at(at, header.flow))
  @free = proof_only(@free[1..])

  edit slot = @slots[at]
  @first_free = slot.next
  slot.fill(now, header, item)
  if last is some(before) { @slots[before].link(at) }
  at
}

// A packet that has left its slot, and the slot that was behind it, if there was one.
pub data Left<T: Owned> { item: T, size: Size, class: Class, arrived: Time, next: u32 }

// Takes the packet at the front of a flow's queue, which starts at `first`.
pub inline fn Slots.pop(edit self, first: u32, flow: ProofOnly<u16>) -> Left<T> {
  spec chain = (old @chains)[flow]
  spec queue = (old @queues)[flow]

  proved require chain.size > 0 and chain[0] == first

  claim @capacity() == old @capacity() and @free.size == old @free.size + 1
  claim @chains == (old @chains).with_item_at(flow, chain[1..])
  claim identical(@queues, (old @queues).with_item_at(flow, queue[1..]))
  claim identical(result.item, queue[0].item) and result.arrived == queue[0].arrived
  claim result.size == queue[0].header.size and result.class == class_of(queue[0].header.kind)
  claim chain.size == 1 or result.next == chain[1]

  @queues = proof_only(@queues.with_item_at(flow, queue[1..]))
  @chains = proof_only(@chains.with_item_at(flow, chain[1..]))
  @holders = proof_only(@holders.with_item_at(first, no_flow))
  @free = proof_only([Int(first)] + @free)

  edit slot = @slots[first]
  next = slot.next
  slot.link(replace(edit @first_free, first))
  Left {
    item: slot.item.take() else never,
    size: slot.size,
    class: slot.class,
    arrived: slot.arrived,
    next,
  }
}

// Whether a queue ends with an acknowledgment that says nothing which a newer one doesn't.
pub spec fn ends_redundantly<T: Owned>(queue: [Packet<T>], newer: Ack) -> Bool {
  queue.size > 0
    and queue[queue.size - 1].header.kind is :ack(older)
    and acks.tells_all_of(newer, older)
}

// Whether a slot has a flow's last packet, and a newer acknowledgment can take its place.
pub inline fn Slots.is_made_redundant(self, at: u32, flow: u16, newer: Ack) -> Bool {
  proved require at < @capacity()

  claim result
    == (flow < @chains.size
      and ends_with(@chains[flow], at)
      and ends_redundantly(@queues[flow], newer))

  slot = @slots[at]
  slot.open_to == flow and newer.covers(slot.ack)
}

pub inline fn Slots.packet_size(self, at: u32) -> Size {
  proved require at < @capacity()

  claim every flow, chain in @chains {
    if ends_with(chain, at) { result == @queues[flow][chain.size - 1].header.size }
  }

  @slots[at].size
}

// Puts a newer acknowledgment in the place of its flow's last one, and returns that one's item.
pub inline fn Slots.renew(
  edit self,
  last: u32,
  now: Time,
  header: Header,
  newer: Ack,
  take item: T,
) -> T {
  spec queue = (old @queues)[header.flow]

  proved require header.kind == :ack(newer) and ends_with(@chains[header.flow], last)
  proved require ends_redundantly(queue, newer)

  claim @capacity() == old @capacity() and @free == old @free and @chains == old @chains
  claim identical(
    @queues,
    (old @queues).with_item_at(header.flow, queue.with_item_at(queue.size - 1, Packet {
      item: old item,
      header,
      arrived: now,
    })),
  )
  claim identical(result, queue[queue.size - 1].item)
  claim bytes_of(@queues[header.flow])
    == bytes_of(queue) + header.size - queue[queue.size - 1].header.size

  @queues = proof_only(
    @queues.with_item_at(header.flow, queue.with_item_at(queue.size - 1, Packet {
      item,
      header,
      arrived: now,
    }))
  )

  edit slot = @slots[last]
  if slot.size != header.size { slot.size = header.size }  // enqueue's fast path compiles this out.
  slot.ack = newer
  slot.arrived = now
  replace(edit slot.item, item) else never
}
