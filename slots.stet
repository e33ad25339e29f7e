// The places where packets wait.

import ./acks { Ack }
import ./codel { Time }
import ./wire { Header }

// A wire.Kind without its contents. Keeping those apart lets a header stay in registers.
pub type Class = droppable_data | markable_data | ack | opaque_ack

// No flow has this number.
const no_flow: u32 = 1 << 16

// Each slot is in one linked list, which is either a flow's queue or the free list.
pub type Slot<T: Owned> {
  pub readonly item: T? = none,
  pub readonly next: u32,
  pub readonly size: Size = 0,
  pub readonly arrived: Time = 0s,
  pub readonly class: Class = :droppable_data,
  ack: Ack = Ack { connection: 0, first_missing: 0, send_limit: 0 },
  // The flow that may replace this packet, which is then an acknowledgment with nothing behind it.
  // To replace one that has data behind it would either reorder the flow, or send its news to the
  // back again and again, so that it never left.
  open_to: u32 = no_flow,
}
  claim @open_to == no_flow or @class is :ack

pub fn Slot.new(next: u32) -> Slot<T> { Slot { next } }

pub spec fn Slot.holds(self, item: T, kind: wire.Kind) -> Bool {
  identical(@item, some(item)) and @kind() == kind
}

pub spec fn Slot.kind(self) -> wire.Kind {
  match @class {
    :droppable_data => :droppable_data
    :markable_data => :markable_data
    :ack => :ack(@ack)
    :opaque_ack => :opaque_ack
  }
}

// Puts a packet in a free slot.
pub inline fn Slot.fill(edit self, now: Time, header: Header, take item: T) {
  @item = item
  @size = header.size
  @arrived = now
  if header.kind is :ack(ack) {
    @class = :ack
    @ack = ack
    @open_to = header.flow
  } else {
    @open_to = no_flow
    @class = if header.kind is :markable_data {
      :markable_data
    } else if header.kind is :opaque_ack {
      :opaque_ack
    } else {
      :droppable_data
    }
  }
}

// Puts another slot behind this one.
pub fn Slot.link(edit self, next: u32) {
  @next = next
  @open_to = no_flow
}

// Takes the packet out, and puts this slot ahead of the first free one.
pub inline fn Slot.free(edit self, first_free: u32) -> T {
  @link(first_free)
  @item.take() else panic("a slot in a flow's queue has a packet")
}

pub inline fn Slot.is_made_redundant(self, flow: u16, newer: Ack) -> Bool {
  @open_to == flow and newer.covers(@ack)
}

// Puts a newer acknowledgment in this one's place, and returns this one's item.
pub inline fn Slot.renew(edit self, now: Time, newer: Ack, take item: T) -> T {
  @ack = newer
  @arrived = now
  replace(edit @item, item) else panic("an open slot has a packet")
}

pub fn Slot.resize(edit self, size: Size) { @size = size }
