// The terms that the queue's claims use. None of this is built.

part of uplink

// ---- What has waited, and what's waiting

pub type Packet<T> = slots.Packet<T>
pub type Wait = codel.Wait

// A flow's packets that are waiting, oldest first.
pub spec fn Uplink.waiting(self, flow: u16) -> [Packet<T>] {
  if flow < @slots.queues.size { @slots.queues[flow] } else { [] }
}

// The waits of all of a flow's packets that have left, in order.
pub spec fn Uplink.waits(self, flow: u16) -> [Wait] {
  if flow < @history.size { @history[flow] } else { [] }
}

// ---- The line

// The first whole microsecond at which the line is free.
pub spec fn Uplink.free_at(self) -> Time { @pacer.free_at }

// Exactly when that is, in microseconds times the rate.
pub spec fn Uplink.line_end(self) -> Int { @pacer.end() }

// ---- Devices and their shares

// The device that a flow's waiting packets count for, if it has any.
pub spec fn Uplink.device_of(self, flow: u16) -> Int { @state(flow).device }

// The device that an arriving packet counts for.
pub spec fn Uplink.counts_for(self, flow: u16, named: Int) -> Int {
  if @waiting(flow).size > 0 { @device_of(flow) } else { named }
}

// How many of the waiting packets count for a device.
pub spec fn Uplink.held_by(self, device: Int) -> u32 {
  if @settings.devices > 1 {
    @devices.held.get(device) else 0
  } else if device == 0 {
    @size
  } else {
    0
  }
}

// What a device has used of its share of this round and the next.
pub spec fn Uplink.used_by(self, device: u8) -> Int { @devices.used(device) }

// How many more bytes of its share one device has used than another. proved.gain builds on this.
pub spec fn Uplink.lead(self, other: u8, mine: u8) -> Int {
  claim -2 * @settings.quantum() < result < 2 * @settings.quantum()

  @devices.lead(other, mine)
}

pub spec fn Uplink.is_favorite_busy(self) -> Bool { @devices.is_busy() }

// ---- Who sends next

// The flow that sends next, if any has a packet.
pub spec fn Uplink.next_flow(self) -> u16 {
  @next_flow_of(if @settings.devices > 1 { @devices.next(@next_favored()) } else { 0 })
}

// The flow that a device would send next, if it has a packet.
pub spec fn Uplink.next_flow_of(self, device: Int) -> u16 {
  scheduler = @schedulers.get(device) else return 0
  @directory.owner(scheduler.order().first() else 0) else 0
}

spec fn Uplink.next_favored(self) -> Favored? {
  favorite = try @devices.favorite?.device
  scheduler = try @schedulers.get(favorite)
  if scheduler.order().size == 0 { return none }
  cost = @settings.cost((try @waiting(@next_flow_of(favorite)).first()).header.size)
  Favored { cost, is_light: scheduler.is_light(cost) }
}

// ---- A flow's own state

// A flow that has no id is taken to be new.
spec fn Uplink.state(self, flow: u16) -> Flow {
  if flow < @flows.size and @directory.ids[flow] is some(id) { @flows[id] } else { Flow {} }
}

spec fn Flow.describes<T: Owned>(self, chain: [u32], queue: [Packet<T>]) -> Bool {
  @packets == chain.size
    and if @packets > 0 {
      chain[0] == @first and slots.ends_with(chain, @last) and @bytes == bytes_of(queue)
    }
}

spec fn Flow.packets_on(self, device: Int) -> Int {
  if @device == device { @packets } else { 0 }
}

// Whether one flow's state can stand in for another's, now and at any later time. See
// codel.only_the_essence_matters, and the claims on Scheduler and its wake.
spec fn Flow.acts_like(
  self,
  other: Flow,
  schedulers: [Scheduler],
  interval: Period,
  now: Time,
) -> Bool {
  self == other
    or (@packets == 0
      and other.packets == 0
      and @has_lapsed(schedulers)
      and other.has_lapsed(schedulers)
      and @codel.essence(interval, now) == other.codel.essence(interval, now))
}

spec fn Flow.has_lapsed(self, schedulers: [Scheduler]) -> Bool {
  @device < schedulers.size and schedulers[@device].has_lapsed(@share)
}

// ---- What an arrival does

spec fn Uplink.keeps_favor_on_arrival(self, before: Uplink<T>) -> Bool {
  @devices.keeps_favor_since(before.devices)
    and (before.is_favorite_busy() or not @is_favorite_busy())
    and if @settings.devices > 1
        and before.size == 0
        and @size > 0
        and @devices.favorite?.device is some(favorite) {
          @used_by(favorite) == 0 and not @is_favorite_busy()
        }
}
