// The terms that the queue's claims use. None of this is built.

part of uplink

// ---- What has waited, and what's waiting

pub type Packet<T> = slots.Packet<T>
pub type Wait = codel.Wait

// A flow's packets that are waiting, oldest first.
pub spec fn Uplink.waiting(self, flow: u16) -> [Packet<T>] {
  if flow < @slots.queues.size { @slots.queues[flow] } else { [] }
}

// The waits of all of a flow's packets that have left, in order.
pub spec fn Uplink.waits(self, flow: u16) -> [Wait] {
  if flow < @history.size { @history[flow] } else { [] }
}

// ---- The line

// The first whole microsecond at which the line is free.
pub spec fn Uplink.free_at(self) -> Time { @pacer.free_at }

// Exactly when that is, in microseconds times the rate.
pub spec fn Uplink.line_end(self) -> Int { @pacer.end() }

// ---- Devices and their shares

// The device that a flow's waiting packets count for, if it has any.
pub spec fn Uplink.device_of(self, flow: u16) -> Int { @state(flow).device }

// The device that an arriving packet counts for.
pub spec fn Uplink.counts_for(self, flow: u16, named: Int) -> Int {
  if @waiting(flow).size > 0 { @device_of(flow) } else { named }
}

// How many of the waiting packets count for a device.
pub spec fn Uplink.held_by(self, device: Int) -> u32 {
  if @settings.devices > 1 {
    @devices.held.get(device) else 0
  } else if device == 0 {
    @size
  } else {
    0
  }
}

// What a device has used of its share of this round and the next.
pub spec fn Uplink.used_by(self, device: u8) -> Int { @devices.used(device) }

// How many more bytes of its share one device has used than another. proved.gain builds on this.
pub spec fn Uplink.lead(self, other: u8, mine: u8) -> Int {
  claim -2 * @settings.quantum() < result < 2 * @settings.quantum()

  @devices.lead(other, mine)
}

pub spec fn Uplink.is_favorite_busy(self) -> Bool { @devices.is_busy() }

// ---- Who sends next

// The flow that sends next, if any has a packet.
pub spec fn Uplink.next_flow(self) -> u16 {
  @next_flow_of(if @settings.devices > 1 { @devices.next(@next_favored()) } else { 0 })
}

// The flow that a device would send next, if it has a packet.
pub spec fn Uplink.next_flow_of(self, device: Int) -> u16 {
  scheduler = @schedulers.get(device) else return 0
  @directory.owner(scheduler.order().first() else 0) else 0
}

spec fn Uplink.next_favored(self) -> Favored? {
  favorite = try @devices.favorite?.device
  scheduler = try @schedulers.get(favorite)
  if scheduler.order().size == 0 { return none }
  cost = @settings.cost((try @waiting(@next_flow_of(favorite)).first()).header.size)
  Favored { cost, is_light: scheduler.is_light(cost) }
}

// ---- A flow's own state

// A flow that has no id is taken to be new.
spec fn Uplink.state(self, flow: u16) -> Flow {
  if flow < @flows.size and @directory.ids[flow] is some(id) { @flows[id] } else { Flow {} }
}

spec fn Flow.describes<T: Owned>(self, chain: [u32], queue: [Packet<T>]) -> Bool {
  @packets == chain.size
    and if @packets > 0 {
      chain[0] == @first and slots.ends_with(chain, @last) and @bytes == bytes_of(queue)
    }
}

spec fn Flow.packets_on(self, device: Int) -> Int {
  if @device == device { @packets } else { 0 }
}

// Whether one flow's state can stand in for another's, now and at any later time. See
// codel.only_the_essence_matters, and the claims on Scheduler and its wake.
spec fn Flow.acts_like(
  self,
  other: Flow,
  schedulers: [Scheduler],
  interval: Period,
  now: Time,
) -> Bool {
  self == other
    or (@packets == 0
      and other.packets == 0
      and @has_lapsed(schedulers)
      and other.has_lapsed(schedulers)
      and @codel.essence(interval, now) == other.codel.essence(interval, now))
}

spec fn Flow.has_lapsed(self, schedulers: [Scheduler]) -> Bool {
  @device < schedulers.size and schedulers[@device].has_lapsed(@share)
}

// ---- What an arrival does

// The packet goes to the back of its own flow, takes the place of the last one there, or comes
// straight back. No other flow's packets change.
spec fn Uplink.has_placed(self, before: Uplink<T>, packet: Packet<T>, answer: Arrival<T>) -> Bool {
  flow = packet.header.flow
  earlier = before.waiting(flow)
  is_placed = match answer {
    :queued => identical(@waiting(flow), earlier + [packet])
    :replaced(removed) => earlier.size > 0
      and identical(removed, earlier[earlier.size - 1].item)
      and identical(@waiting(flow), earlier.with_item_at(earlier.size - 1, packet))
    :refused(given_back, _) =>
      identical(given_back, packet.item) and identical(@waiting(flow), earlier)
  }

  is_placed and every other: u16 {
    other == flow or identical(@waiting(other), before.waiting(other))
  }
}

// A packet replaces one exactly when both are acknowledgments, and it says all that the other said.
// It's only refused for a true reason, and only queued if there's none.
spec fn Uplink.is_right_answer(self, header: Header, named: Int, answer: Arrival<T>) -> Bool {
  earlier = @waiting(header.flow)
  is_known = 0 <= named < @settings.devices
  replaces = is_known
    and header.size <= @settings.mtu
    and header.kind is :ack(newer)
    and slots.ends_redundantly(earlier, newer)
  is_room = has_room(u32(earlier.size), @held_by(@counts_for(header.flow, named)), @size, @settings)

  (answer is :replaced(_)) == replaces
    and (answer is :refused(_, :unknown_device)) == not is_known
    and match answer {
      :refused(_, :unknown_flow) => header.flow >= @settings.flows
      :refused(_, :over_mtu) => header.size > @settings.mtu
      :refused(_, :no_room) => not is_room
      :queued => header.flow < @settings.flows and header.size <= @settings.mtu and is_room
      :replaced(_) | :refused(_, :unknown_device) => true
    }
}

// A packet counts for the device that it names, unless its flow has packets that count for another.
// No arrival, on any flow, wipes out a device's lead over one that's waiting.
spec fn Uplink.has_counted(
  self,
  before: Uplink<T>,
  flow: u16,
  named: Int,
  answer: Arrival<T>,
) -> Bool {
  device = before.counts_for(flow, named)
  (@waiting(flow).size == 0 or @device_of(flow) == device)
    and every other: u8 {
      @held_by(other) == before.held_by(other) + Int(other == device and answer is :queued)
    }
    and (@settings.devices == 1 or @devices.is_fair_since(before.devices))
    and @keeps_favor_on_arrival(before)
}

// No arrival counts against the favorite, and one that finds the queue empty clears its record.
spec fn Uplink.keeps_favor_on_arrival(self, before: Uplink<T>) -> Bool {
  @devices.keeps_favor_since(before.devices)
    and (before.is_favorite_busy() or not @is_favorite_busy())
    and if @settings.devices > 1
        and before.size == 0
        and @size > 0
        and @devices.favorite?.device is some(favorite) {
          @used_by(favorite) == 0 and not @is_favorite_busy()
        }
}

// Whichever ids change hands, no flow gains or loses a pace, and no other flow a share.
spec fn Uplink.has_kept_records(self, before: Uplink<T>, flow: u16) -> Bool {
  interval = @settings.interval
  @state(flow).codel.essence(interval, @time) == before.state(flow).codel.essence(interval, @time)
    and every other: u16 {
      other == flow or @state(other).acts_like(before.state(other), @schedulers, interval, @time)
    }
}

// An idle line saves up nothing, and no other arrival changes when it's free.
spec fn Uplink.has_kept_line(self, before: Uplink<T>, answer: Arrival<T>) -> Bool {
  ends_idle_spell = answer is :queued and before.size == 0
  @pacer == if ends_idle_spell { before.pacer.skipped_to(@time) } else { before.pacer }
}
