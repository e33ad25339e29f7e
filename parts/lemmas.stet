// Laws about the favorite, and then the smaller lemmas that the queue's proofs use.

part of uplink

// Until it's busy, the favorite is next with any small packet that leaves it under two quanta.
pub proof fn favorite_is_next<T: Owned>(queue: Uplink<T>, favorite: u8) {
  spec packets = queue.waiting(queue.next_flow_of(favorite))

  require queue.settings.devices > 1 and queue.settings.favorite == favorite

  claim if queue.held_by(favorite) > 0 {
    packets.size > 0
      and queue.device_of(queue.next_flow_of(favorite)) == favorite
      and queue.next_favored()?.cost == queue.settings.cost(packets[0].header.size)
  } else {
    queue.next_favored() is none
  }

  claim if queue.held_by(favorite) > 0
      and not queue.is_favorite_busy()
      and not counts_as_large(queue.settings.cost(packets[0].header.size), queue.settings.quantum())
      and queue.used_by(favorite) + queue.settings.cost(packets[0].header.size)
        < 2 * queue.settings.quantum() {
    queue.next_flow() == queue.next_flow_of(favorite)
  }

  next_flow_is_its_own(queue, favorite)
}

// A large packet of the favorite's only leaves when another device that's waiting has no turn left
// in this round.
pub proof fn large_packets_go_last<T: Owned>(queue: Uplink<T>, favorite: u8, other: u8) {
  spec packets = queue.waiting(queue.next_flow())

  require queue.settings.devices > 1 and queue.settings.favorite == favorite
  require other != favorite and queue.held_by(other) > 0

  claim if packets.size > 0
      and queue.device_of(queue.next_flow()) == favorite
      and counts_as_large(queue.settings.cost(packets[0].header.size), queue.settings.quantum()) {
    queue.used_by(other) >= queue.settings.quantum()
  }

  spec sender = queue.devices.next(queue.next_favored())
  favorite_is_next(queue, favorite)
  devices.large_is_last(queue.devices, queue.next_favored(), other)
  next_flow_is_its_own(queue, sender)
}

proof fn next_flow_is_its_own<T: Owned>(queue: Uplink<T>, device: Int) {
  require queue.settings.devices > 1

  claim if queue.held_by(device) > 0 {
    queue.waiting(queue.next_flow_of(device)).size > 0
      and queue.device_of(queue.next_flow_of(device)) == device
  }

  claim if 0 <= device < queue.schedulers.size {
    (queue.schedulers[device].order().size > 0) == (queue.held_by(device) > 0)
  }

  counts_agree(queue)
  if 0 <= device < queue.schedulers.size and queue.schedulers[device].order().first() is some(id) {
    prove queue.schedulers[device].order().count_of(id) > 0
    prove id < queue.flows.size and queue.flows[id].packets_on(device) > 0
  }
}

proof fn counts_agree<T: Owned>(queue: Uplink<T>) {
  claim every flow in queue.flows { flow.packets <= queue.held_by(flow.device) <= queue.size }
  claim every device, scheduler in queue.schedulers {
    scheduler.order().size > 0 or queue.held_by(device) == 0
  }

  claim every flow: u16 { queue.waiting(flow).size <= queue.size }
}

proof fn bytes_fit<T: Owned>(queue: [Packet<T>]) {
  require every packet in queue { packet.header.size <= 1 << 31 }

  claim 0 <= bytes_of(queue) <= queue.size * (1 << 31)
}
