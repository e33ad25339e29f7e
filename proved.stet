// What users rely on over a whole run of calls, where uplink.stet's claims are about one call each.

import ./pacer { latest_time }
import ./scheduler { counts_as_large }
import ./uplink { Departure, Rate, Settings, Uplink }
import ./wire { Header }

// A packet arrives from a device, the caller asks for one, or it sets the rate.
pub type Call = arrive(Header, Int) | ask | set_rate(Rate?)

// Setting the rate takes no time as an argument, so its pause doesn't count.
pub data Event { pause: uplink.Time, call: Call }

// The items that came back, in that order.
pub data Outcome { departed: List<Int> = [], given_back: List<Int> = [], queue: Uplink<Int> }

// How many times an item has come back, or is still waiting in its flow.
spec fn Outcome.places_of(self, item: Int, flow: u16) -> Int {
  @departed.count_of(item)
    + @given_back.count_of(item)
    + @queue.waiting(flow).count(packet => packet.item == item)
}

// A packet's item is the position of its event.
pub fn play(settings: Settings, events: [Event]) -> Outcome {
  // No packet is lost, or comes back twice.
  claim every item, event in events {
    if event.call is :arrive(header, _) { result.places_of(item, header.flow) == 1 }
  }

  // No packet overtakes an earlier one of its flow.
  claim is_in_order(events, result.departed)

  var outcome = Outcome { queue: Uplink<Int>.new(settings) }
  for item in 0..events.size {
    invariant outcome.is_right_after(events, item)

    outcome.play_one(events, item)
  }

  outcome
}

spec fn flow_of(events: [Event], item: Int) -> u16? {
  if (try events.get(item)).call is :arrive(header, _) { header.flow } else { none }
}

spec fn is_in_order(events: [Event], items: [Int]) -> Bool {
  every j in 0..items.size {
    every i in 0..j {
      if flow_of(events, items[i]) == flow_of(events, items[j]) { items[i] < items[j] }
    }
  }
}

spec fn Outcome.is_right_after(self, events: [Event], done: Int) -> Bool {
  is_in_order(events, @departed)
    and every item in @departed { item < done }
    and every item in @given_back { item < done }
    and every item in 0..done {
      if flow_of(events, item) is some(flow) { @places_of(item, flow) == 1 }
    }
    and every flow: u16 {
      waiting = @queue.waiting(flow)
      every j, packet in waiting {
        packet.item < done
          and flow_of(events, packet.item) == flow
          and every i in 0..j { waiting[i].item < packet.item }
          and every item in @departed {
            if flow_of(events, item) == flow { item < packet.item }
          }
      }
    }
}

fn Outcome.play_one(edit self, events: [Event], item: Size) {
  require item < events.size
  proved require @is_right_after(events, item)

  claim @is_right_after(events, item + 1)

  now = @queue.time + events[item].pause
  match events[item].call {
    :arrive(header, device) => if @queue.enqueue(now, header, item, device) is :replaced(back)
        | :refused(back, _) {
      @given_back.push(back)
    }
    :ask => if @queue.dequeue(now) is :send(left, _) | :mark(left, _) | :drop(left, _) {
      @departed.push(left)
    }
    :set_rate(rate) => @queue.set_rate(rate)
  }
}

// Returns the answer, if the call was to ask for a packet.
fn make_call(edit queue: Uplink<Int>, now: Duration, call: Call, item: Int) -> Departure<Int>? {
  match call {
    :arrive(header, device) => _ = queue.enqueue(now, header, item, device)
    :ask => return queue.dequeue(now)
    :set_rate(rate) => queue.set_rate(rate)
  }

  none
}

// The cost of the packet that leaves next, if any is waiting.
spec fn next_cost(queue: Uplink<Int>) -> Int { first_cost(queue, queue.next_flow()) }

spec fn first_cost(queue: Uplink<Int>, flow: u16) -> Int {
  packet = queue.waiting(flow).first() else return 0
  queue.settings.cost(packet.header.size)
}

pub spec data Gain { bytes: Int }

// Plays events on a queue that's in any state. The result is how much more `other` gets sent
// than `mine` does, by cost, up to the first time that `mine` has nothing waiting.
pub fn gain(edit queue: Uplink<Int>, events: [Event], other: u8, mine: u8) -> ProofOnly<Gain> {
  require queue.settings.devices > 1

  // Whatever another device sends, on however many flows, mine gets its turn and its equal share.
  claim result.bytes < 4 * queue.settings.cost(queue.settings.mtu)

  spec var gained = 0
  spec var is_waiting = true
  for item, event in events {
    invariant if is_waiting {
      gained <= queue.lead(other, mine) - (old queue).lead(other, mine)
    }

    spec is_waiting = is_waiting and queue.held_by(mine) > 0
    spec sender = queue.device_of(queue.next_flow())
    spec cost = next_cost(queue)
    if make_call(edit queue, queue.time + event.pause, event.call, item)
        is some(:send(_, _) | :mark(_, _)) {
      spec gained += if is_waiting and sender == other { cost } else { 0 }
      spec gained -= if is_waiting and sender == mine { cost } else { 0 }
    }
  }

  proof_only(Gain { bytes: gained })
}

pub spec data Passed { times: Int }

// Plays events on an empty queue. They're cut into stretches, each of which ends when the queue is
// empty, or when any one device has been sent the cost of two mtus in it. The result is how often
// another device's packet left while the favorite had one waiting, up to the first packet that
// is large, or would bring the favorite to the cost of one mtu in a stretch.
pub fn passed_over(edit queue: Uplink<Int>, events: [Event], favorite: u8) -> ProofOnly<Passed> {
  spec quantum = (old queue).settings.cost((old queue).settings.mtu)
  spec nothing = range_list(0, 256).map(_ => 0)

  require queue.settings.devices > 1 and queue.settings.favorite == favorite and queue.size == 0
  require favorite < queue.settings.devices

  // A favorite that sends that little waits for no other device, whatever they send.
  claim result.times == 0

  spec var times = 0
  spec var is_light = true
  spec var sent = nothing
  for item, event in events {
    invariant if is_light { 0 <= sent[favorite] < quantum }
    invariant if is_light and queue.size > 0 { is_in_favor(queue, favorite, sent, quantum) }

    spec is_waiting = queue.held_by(favorite) > 0
    spec is_light = is_light and sends_little(queue, favorite, sent, quantum)
    spec sender = queue.device_of(queue.next_flow())
    spec cost = next_cost(queue)
    answer = play_in_favor(edit queue, event, item, favorite, proof_only(Stretch { sent }))
    if answer is some(:send(_, _) | :mark(_, _) | :drop(_, _)) {
      spec times += Int(is_light and is_waiting and sender != favorite)
    }

    if answer is some(:send(_, _) | :mark(_, _)) {
      spec sent = sent.with_item_at(sender, sent[sender] + cost)
      spec sent = if queue.size == 0 or sent[sender] >= 2 * quantum { nothing } else { sent }
    }
  }

  proof_only(Passed { times })
}

spec data Stretch { sent: [Int] }

// Whether the favorite's next packet, if it has one, isn't large, and leaves it under a quantum in
// this stretch.
spec fn sends_little(queue: Uplink<Int>, favorite: u8, sent: [Int], quantum: Int) -> Bool {
  cost = first_cost(queue, queue.next_flow_of(favorite))
  queue.held_by(favorite) == 0
    or (not counts_as_large(cost, quantum) and (sent.get(favorite) else 0) + cost < quantum)
}

// This is one step of passed_over, whose proof is too long to find in one piece.
fn play_in_favor(
  edit queue: Uplink<Int>,
  event: Event,
  item: Int,
  favorite: u8,
  stretch: ProofOnly<Stretch>,
) -> Departure<Int>? {
  spec quantum = (old queue).settings.cost((old queue).settings.mtu)
  spec sender = (old queue).device_of((old queue).next_flow())
  spec sent = stretch.sent
  spec is_light = 0 <= sent[favorite] < quantum
    and sends_little(old queue, favorite, sent, quantum)
    and (old queue.size == 0 or is_in_favor(old queue, favorite, sent, quantum))

  proved require queue.settings.devices > 1 and queue.settings.favorite == favorite
  proved require favorite < queue.settings.devices and stretch.sent.size == 256

  claim queue.settings == Settings { ..old queue.settings, rate: queue.settings.rate }
  claim if is_light and result is some(:send(_, _) | :mark(_, _) | :drop(_, _)) {
    (sender == favorite) == ((old queue).held_by(favorite) > 0)
      and if sender == favorite { sent[favorite] + next_cost(old queue) < quantum }
  }

  claim if is_light and queue.size > 0 {
    cost = if result is some(:send(_, _) | :mark(_, _)) { next_cost(old queue) } else { 0 }
    is_in_favor(queue, favorite, sent.with_item_at(sender, sent[sender] + cost), quantum)
  }

  proof uplink.favorite_is_next(queue, favorite)
  make_call(edit queue, queue.time + event.pause, event.call, item)
}

// No device is sent two quanta in one round, so a round ends in every stretch. Until it does, the
// favorite may owe something for the stretch before.
spec fn is_in_favor(queue: Uplink<Int>, favorite: u8, sent: [Int], quantum: Int) -> Bool {
  sent.size == 256
    and not queue.is_favorite_busy()
    and (queue.used_by(favorite) <= sent[favorite]
      or (queue.used_by(favorite) < quantum + sent[favorite]
        and every other: u8 { other == favorite or sent[other] <= queue.used_by(other) }))
}

pub spec data Spent { bytes: Int }

// Plays events on a queue that's in any state, from `start` until the rate changes. The result is
// the cost of the packets that were sent or marked, apart from the last.
pub fn spend(
  edit queue: Uplink<Int>,
  start: Duration,
  events: [Event],
  rate: Rate,
) -> ProofOnly<Spent> {
  spec catch_up = (old queue).settings.catch_up.micros()

  require queue.settings.rate == rate and start >= queue.time

  // They cost no more than the rate allows in that stretch plus catch_up.
  claim if start <= queue.time < latest_time {
    result.bytes * 8_000_000 <= rate * (queue.time.micros() - start.micros() + catch_up)
  }

  spec var all = 0
  spec var all_but_last = 0
  for item, event in events {
    invariant queue.settings == old queue.settings
    invariant all == 0
      or queue.free_at() == latest_time
      or queue.line_end() >= rate * (start.micros() - catch_up) + all * 8_000_000
    invariant all_but_last == 0
      or queue.time == latest_time
      or all_but_last * 8_000_000 <= rate * (queue.time.micros() - start.micros() + catch_up)

    if event.call is :set_rate(other) and other != rate { break }
    spec cost = next_cost(queue)
    spec (free_at, line_end) = (queue.free_at(), queue.line_end())
    now = max(start, queue.time) + event.pause
    if make_call(edit queue, now, event.call, item) is some(:send(_, _) | :mark(_, _)) {
      // The line was free, so its time for the earlier packets is over. This one's comes after
      // that, and starts no more than catch_up before the stretch.
      prove free_at <= now and cost >= 0
      prove line_end <= rate * now.micros()
      prove queue.free_at() == latest_time
        or queue.line_end()
          == max(line_end, rate * (now - queue.settings.catch_up).micros()) + cost * 8_000_000
      prove (now - queue.settings.catch_up).micros() == now.micros() - catch_up
      prove rate * (now.micros() - catch_up) >= rate * (start.micros() - catch_up)
      spec all_but_last = all
      spec all += cost
    }
  }

  proof_only(Spent { bytes: all_but_last })
}

// Whatever calls are made until then, asking at the time given gets a packet.
pub fn keeps_its_word(edit queue: Uplink<Int>, now: Duration, meanwhile: [Event]) -> Bool {
  require now >= queue.time

  claim result

  :not_until(given) = queue.dequeue(now) else return true
  for item, event in meanwhile {
    invariant queue.time < given and queue.free_at() == given and queue.size > 0

    if queue.time + event.pause >= given { break }
    _ = make_call(edit queue, queue.time + event.pause, event.call, item)
  }

  queue.dequeue(given) is :send(_, _) | :mark(_, _) | :drop(_, _)
}
