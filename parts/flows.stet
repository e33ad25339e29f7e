// What the queue keeps for each flow, and the steps of `dequeue` that go by it.

part of uplink

// Its slots and bytes mean nothing while it has no packets. Every default has to be zero, here and
// in Share and Codel, or the flows that are never used would take memory too.
type Flow {
  first: u32 = 0,
  last: u32 = 0,
  packets: u32 = 0,
  // The device that its packets count for, and in whose rounds its share is counted.
  device: u8 = 0,
  bytes: Int = 0,
  share: Share = Share(),
  codel: Codel = Codel(),
}

// Whether a new Flow would do just the same as this one, now and at any later time.
fn Flow.is_stale(self, schedulers: [Scheduler], interval: Period, now: Time) -> Bool {
  @packets == 0
    and schedulers.get(@device) is some(scheduler)
    and scheduler.has_lapsed(@share)
    and not @codel.would_relapse(interval, now)
}

// Counts a packet that the flow has just sent against it, its device and the line. It takes the
// queue's parts one by one, since they only agree again once it's done.
inline fn Flow.charge(
  edit self,
  id: u16,
  device: u8,
  edit scheduler: Scheduler,
  edit devices: Devices,
  edit pacer: Pacer,
  settings: Settings,
  now: Time,
  size: Mtu,
) {
  cost = settings.cost(size)
  scheduler.charge(id, edit @share, cost, has_more: @packets > 0)
  if settings.is_shared() { devices.charge(device, cost) }
  pacer.charge(now, settings.catch_up, cost)
}

// The packet that the favorite would send next, if it has one.
inline fn Uplink.favored(self) -> Favored? {
  claim result == @next_favored()
  claim if @settings.devices > 1 { (result is not none) == @devices.is_favorite_waiting() }
  claim if result is some(packet) { packet.is_valid(@settings.quantum()) }

  scheduler = @schedulers[try @devices.favorite?.device]
  id = try scheduler.peek()

  // An importer has no saved proofs, and needs these steps to rule out a panic.
  proof {
    prove scheduler.order().count_of(id) > 0
    prove id < @flows.size and @flows[id].packets > 0
    prove @directory.owner(id) is some(number) and @directory.ids[number] == id
  }

  cost = @settings.cost(@slots.packet_size(@flows[id].first))
  Favored { cost, is_light: scheduler.is_light(cost) }
}
