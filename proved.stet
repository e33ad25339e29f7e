// What users rely on over a whole run of calls, where uplink.stet's claims are about one call each.

import ./uplink { Settings, Uplink }
import ./wire { Header }

// After a pause, either a packet arrives from a device, or the line is free.
pub data Event { pause: uplink.Time, arrival: Header?, device: Int = 0 }

// The items that came back, in that order.
pub data Outcome { departed: List<Int> = [], given_back: List<Int> = [], queue: Uplink<Int> }

// How many times an item has come back, or is still waiting in its flow.
spec fn Outcome.places_of(self, item: Int, flow: u16) -> Int {
  @departed.count_of(item)
    + @given_back.count_of(item)
    + @queue.waiting(flow).count(packet => packet.item == item)
}

// A packet's item is the position of its event.
pub fn play(settings: Settings, events: [Event]) -> Outcome {
  // No packet is lost, or comes back twice.
  claim every item, event in events {
    if event.arrival is some(header) { result.places_of(item, header.flow) == 1 }
  }

  // No packet overtakes an earlier one of its flow.
  claim is_in_order(events, result.departed)

  var outcome = Outcome { queue: Uplink<Int>.new(settings) }
  for item in 0..events.size {
    invariant outcome.is_right_after(events, item)

    outcome.play_one(events, item)
  }

  outcome
}

spec fn flow_of(events: [Event], item: Int) -> u16? { (try events.get(item)).arrival?.flow }

spec fn is_in_order(events: [Event], items: [Int]) -> Bool {
  every j in 0..items.size {
    every i in 0..j {
      if flow_of(events, items[i]) == flow_of(events, items[j]) { items[i] < items[j] }
    }
  }
}

spec fn Outcome.is_right_after(self, events: [Event], done: Int) -> Bool {
  is_in_order(events, @departed)
    and every item in @departed { item < done }
    and every item in @given_back { item < done }
    and every item in 0..done {
      if flow_of(events, item) is some(flow) { @places_of(item, flow) == 1 }
    }
    and every flow: u16 {
      waiting = @queue.waiting(flow)
      every j, packet in waiting {
        packet.item < done
          and flow_of(events, packet.item) == flow
          and every i in 0..j { waiting[i].item < packet.item }
          and every item in @departed {
            if flow_of(events, item) == flow { item < packet.item }
          }
      }
    }
}

fn Outcome.play_one(edit self, events: [Event], item: Size) {
  require item < events.size
  proved require @is_right_after(events, item)

  claim @is_right_after(events, item + 1)

  now = @queue.time + events[item].pause
  if events[item].arrival is some(header) {
    if @queue.enqueue(now, header, item, events[item].device) is :replaced(back)
        | :refused(back, _) {
      @given_back.push(back)
    }
  } else if @queue.dequeue(now) is :send(left, _) | :mark(left, _) | :drop(left, _) {
    @departed.push(left)
  }
}

// The cost of the packet that leaves next, if any is waiting.
spec fn next_cost(queue: Uplink<Int>) -> Int {
  packet = queue.waiting(queue.next_flow()).first() else return 0
  queue.settings.cost(packet.header.size)
}

pub spec data Gain { bytes: Int }

// Plays events on a queue that's in any state. The result is how much more `other` gets sent
// than `mine` does, by cost, up to the first time that `mine` has nothing waiting.
pub fn gain(edit queue: Uplink<Int>, events: [Event], other: u8, mine: u8) -> ProofOnly<Gain> {
  require queue.settings.devices > 1

  // Whatever another device sends, on however many flows, mine gets its turn and its equal share.
  claim result.bytes < 4 * queue.settings.cost(queue.settings.mtu)

  spec var gained = 0
  spec var is_waiting = true
  for item, event in events {
    invariant if is_waiting {
      gained <= queue.lead(other, mine) - (old queue).lead(other, mine)
    }

    spec is_waiting = is_waiting and queue.held_by(mine) > 0
    spec sender = queue.device_of(queue.next_flow())
    spec cost = next_cost(queue)
    now = queue.time + event.pause
    if event.arrival is some(header) {
      _ = queue.enqueue(now, header, item, event.device)
    } else if queue.dequeue(now) is :send(_, _) | :mark(_, _) {
      spec gained += if is_waiting and sender == other { cost } else { 0 }
      spec gained -= if is_waiting and sender == mine { cost } else { 0 }
    }
  }

  proof_only(Gain { bytes: gained })
}
