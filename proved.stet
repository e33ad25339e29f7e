// What users rely on over a whole run of calls, where uplink.stet's claims are about one call each.

import ./pacer { latest_time }
import ./uplink { Departure, Rate, Settings, Uplink }
import ./wire { Header }

// A packet arrives from a device, the caller asks for one, or it sets the rate.
pub type Call = arrive(Header, Int) | ask | set_rate(Rate?)

// Setting the rate takes no time as an argument, so its pause doesn't count.
pub data Event { pause: uplink.Time, call: Call }

// The items that came back, in that order.
pub data Outcome { departed: List<Int> = [], given_back: List<Int> = [], queue: Uplink<Int> }

// How many times an item has come back, or is still waiting in its flow.
spec fn Outcome.places_of(self, item: Int, flow: u16) -> Int {
  @departed.count_of(item)
    + @given_back.count_of(item)
    + @queue.waiting(flow).count(packet => packet.item == item)
}

// A packet's item is the position of its event.
pub fn play(settings: Settings, events: [Event]) -> Outcome {
  // No packet is lost, or comes back twice.
  claim every item, event in events {
    if event.call is :arrive(header, _) { result.places_of(item, header.flow) == 1 }
  }

  // No packet overtakes an earlier one of its flow.
  claim is_in_order(events, result.departed)

  var outcome = Outcome { queue: Uplink<Int>.new(settings) }
  for item in 0..events.size {
    invariant outcome.is_right_after(events, item)

    outcome.play_one(events, item)
  }

  outcome
}

spec fn flow_of(events: [Event], item: Int) -> u16? {
  if (try events.get(item)).call is :arrive(header, _) { header.flow } else { none }
}

spec fn is_in_order(events: [Event], items: [Int]) -> Bool {
  every j in 0..items.size {
    every i in 0..j {
      if flow_of(events, items[i]) == flow_of(events, items[j]) { items[i] < items[j] }
    }
  }
}

spec fn Outcome.is_right_after(self, events: [Event], done: Int) -> Bool {
  is_in_order(events, @departed)
    and every item in @departed { item < done }
    and every item in @given_back { item < done }
    and every item in 0..done {
      if flow_of(events, item) is some(flow) { @places_of(item, flow) == 1 }
    }
    and every flow: u16 {
      waiting = @queue.waiting(flow)
      every j, packet in waiting {
        packet.item < done
          and flow_of(events, packet.item) == flow
          and every i in 0..j { waiting[i].item < packet.item }
          and every item in @departed {
            if flow_of(events, item) == flow { item < packet.item }
          }
      }
    }
}

fn Outcome.play_one(edit self, events: [Event], item: Size) {
  require item < events.size
  proved require @is_right_after(events, item)

  claim @is_right_after(events, item + 1)

  now = @queue.time + events[item].pause
  match events[item].call {
    :arrive(header, device) => if @queue.enqueue(now, header, item, device) is :replaced(back)
        | :refused(back, _) {
      @given_back.push(back)
    }
    :ask => if @queue.dequeue(now) is :send(left, _) | :mark(left, _) | :drop(left, _) {
      @departed.push(left)
    }
    :set_rate(rate) => @queue.set_rate(rate)
  }
}

// Returns the answer, if the call was to ask for a packet.
fn make_call(edit queue: Uplink<Int>, now: Duration, call: Call, item: Int) -> Departure<Int>? {
  match call {
    :arrive(header, device) => _ = queue.enqueue(now, header, item, device)
    :ask => return queue.dequeue(now)
    :set_rate(rate) => queue.set_rate(rate)
  }

  none
}

// The cost of the packet that leaves next, if any is waiting.
spec fn next_cost(queue: Uplink<Int>) -> Int {
  packet = queue.waiting(queue.next_flow()).first() else return 0
  queue.settings.cost(packet.header.size)
}

pub spec data Gain { bytes: Int }

// Plays events on a queue that's in any state. The result is how much more `other` gets sent
// than `mine` does, by cost, up to the first time that `mine` has nothing waiting.
pub fn gain(edit queue: Uplink<Int>, events: [Event], other: u8, mine: u8) -> ProofOnly<Gain> {
  require queue.settings.devices > 1

  // Whatever another device sends, on however many flows, mine gets its turn and its equal share.
  claim result.bytes < 4 * queue.settings.cost(queue.settings.mtu)

  spec var gained = 0
  spec var is_waiting = true
  for item, event in events {
    invariant if is_waiting {
      gained <= queue.lead(other, mine) - (old queue).lead(other, mine)
    }

    spec is_waiting = is_waiting and queue.held_by(mine) > 0
    spec sender = queue.device_of(queue.next_flow())
    spec cost = next_cost(queue)
    if make_call(edit queue, queue.time + event.pause, event.call, item)
        is some(:send(_, _) | :mark(_, _)) {
      spec gained += if is_waiting and sender == other { cost } else { 0 }
      spec gained -= if is_waiting and sender == mine { cost } else { 0 }
    }
  }

  proof_only(Gain { bytes: gained })
}

pub spec data Spent { bytes: Int }

// Plays events on a queue that's in any state, from `start` until the rate changes. The result is
// the cost of the packets that were sent or marked, apart from the last.
pub fn spend(
  edit queue: Uplink<Int>,
  start: Duration,
  events: [Event],
  rate: Rate,
) -> ProofOnly<Spent> {
  spec catch_up = (old queue).settings.catch_up.micros()

  require queue.settings.rate == rate and start >= queue.time

  // They cost no more than the rate allows in that stretch plus catch_up.
  claim if start <= queue.time < latest_time {
    result.bytes * 8_000_000 <= rate * (queue.time.micros() - start.micros() + catch_up)
  }

  spec var all = 0
  spec var all_but_last = 0
  for item, event in events {
    invariant queue.settings == old queue.settings
    invariant all == 0
      or queue.free_at() == latest_time
      or queue.line_end() >= rate * (start.micros() - catch_up) + all * 8_000_000
    invariant all_but_last == 0
      or queue.time == latest_time
      or all_but_last * 8_000_000 <= rate * (queue.time.micros() - start.micros() + catch_up)

    if event.call is :set_rate(other) and other != rate { break }
    spec cost = next_cost(queue)
    spec (free_at, line_end) = (queue.free_at(), queue.line_end())
    now = max(start, queue.time) + event.pause
    if make_call(edit queue, now, event.call, item) is some(:send(_, _) | :mark(_, _)) {
      // The line was free, so its time for the earlier packets is over. This one's comes after
      // that, and starts no more than catch_up before the stretch.
      prove free_at <= now and cost >= 0
      prove line_end <= rate * now.micros()
      prove queue.free_at() == latest_time
        or queue.line_end()
          == max(line_end, rate * (now - queue.settings.catch_up).micros()) + cost * 8_000_000
      prove (now - queue.settings.catch_up).micros() == now.micros() - catch_up
      prove rate * (now.micros() - catch_up) >= rate * (start.micros() - catch_up)
      spec all_but_last = all
      spec all += cost
    }
  }

  proof_only(Spent { bytes: all_but_last })
}

// Whatever calls are made until then, asking at the time given gets a packet.
pub fn keeps_its_word(edit queue: Uplink<Int>, now: Duration, meanwhile: [Event]) -> Bool {
  require now >= queue.time

  claim result

  :not_until(given) = queue.dequeue(now) else return true
  for item, event in meanwhile {
    invariant queue.time < given and queue.free_at() == given and queue.size > 0

    if queue.time + event.pause >= given { break }
    _ = make_call(edit queue, queue.time + event.pause, event.call, item)
  }

  queue.dequeue(given) is :send(_, _) | :mark(_, _) | :drop(_, _)
}
