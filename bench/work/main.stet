// Fills and drains a large queue, for test/work.py to count each call's instructions. The arguments
// are the number of devices, the favorite or "none", and any rate. It prints how many calls it
// made.
import random
import uplink { Settings, Uplink }
import uplink/wire { Ack, Header, Kind }

type Answer = queued | replaced | refused | empty | send | mark | drop | not_until

// Enqueues the packet, or dequeues if there's none.
fn call(edit queue: Uplink<u32>, now: Duration, packet: Header?, device: Int) -> Answer {
  if packet is some(header) {
    match queue.enqueue(now, header, 0, device) {
      :queued => :queued
      :replaced(_) => :replaced
      :refused(_, _) => :refused
    }
  } else {
    match queue.dequeue(now) {
      :empty => :empty
      :not_until(_) => :not_until
      :send(_, _) => :send
      :mark(_, _) => :mark
      :drop(_, _) => :drop
    }
  }
}

// Two flows build long queues, while thousands of others come and go.
fn draw_packet(edit rng: random.Rng, step: Int, load: F64, crowd_share: F64) -> Header? {
  if not rng.chance(load) { return none }

  ack = Ack {
    connection: 1,
    first_missing: u32(step),
    arrived_after: rng.next() >> 62,
    send_limit: 0,
  }

  kinds: [Kind; 4] = [:droppable_data, :markable_data, :opaque_ack, :ack(ack)]
  Header {
    flow: u16(rng.below(if rng.chance(crowd_share) { 1 << 16 } else { 2 })),
    size: [28, 1500][rng.below(2)],
    kind: kinds[rng.below(4)],
  }
}

// It comes after the pause, and asks for a packet if it has none.
data Call { pause: Duration, packet: Header?, device: Int }

// Short bursts, mostly from device 0, with over an interval between calls. So a mark often falls
// in the same call as the ends of several rounds.
fn draw_stalled(edit rng: random.Rng, step: Int) -> Call {
  header = Header {
    flow: u16(rng.below(if rng.chance(0.1) { 1 << 16 } else { 2 })),
    size: if rng.chance(0.25) { 28 } else { 1500 },
    kind: if rng.chance(0.2) { :droppable_data } else { :markable_data },
  }

  Call {
    pause: 110ms,
    packet: if step % 30 < 12 { header } else { none },
    device: Int(step % 7 == 0),
  }
}

// Bursts of large and small packets on a few flows of four devices, in spells that each have their
// own mix. So a mark can also fall where the favorite's flows change places.
fn draw_mixed_spell(edit rng: random.Rng) -> List<Call> {
  pause = [30ms, 60ms, 110ms, 400ms][rng.below(4)]
  (flows, burst) = ([1, 2, 3, 8][rng.below(4)], rng.between(3, 25))
  (small_share, favorite_share) = (rng.float(), rng.float())
  List.filled_by(200, step => {
    device = if rng.chance(favorite_share) { 0 } else { rng.between(1, 3) }
    header = Header {
      flow: u16(8 * device + rng.below(flows)),
      size: (if rng.chance(small_share) { [28, 700] } else { [800, 1500] })[rng.below(2)],
      kind: if rng.chance(0.2) { :droppable_data } else { :markable_data },
    }

    Call { pause, packet: if step % (2 * burst + 2) < burst { header } else { none }, device }
  })
}

fn main() {
  devices = Env.args()[0].to_int() else panic("the first argument is a number of devices")
  var rng = random.new(1), calls = List<Call>()
  for crowd_share in [0.0, 0.9, 0.5] {
    for load in [0.9, 0.1] {
      for step in 0..7000 {
        packet = draw_packet(edit rng, step, load, crowd_share)
        calls.push(Call { pause: 1ms, packet, device: calls.size })
      }
    }
  }

  for step in 0..6000 { calls.push(draw_stalled(edit rng, step)) }
  for _ in 0..100 { calls.append(draw_mixed_spell(edit rng)) }
  for edit each_call in calls { each_call.device %= devices }

  var settings = Settings { capacity: 4096, devices }
  if Env.args()[1].to_int() is some(favorite) { settings = Settings { ..settings, favorite } }
  if Env.args() is [_, _, text] {
    rate = text.to_int() else panic("the third argument is a rate")
    settings = Settings { ..settings, rate, overhead: 10, min_frame: 64, cells: true }
  }

  var queue = Uplink<u32>.new(settings)
  var counts = List.filled(Answer.all.size, 0), now = 0s

  // The script counts from each reading of the clock to the next. The first one sets the clock up,
  // and the second shows what a reading costs.
  for _ in 0..2 { _ = Clock.monotonic() }
  for Call { pause, packet, device } in calls {
    _ = Clock.monotonic()
    now += pause
    counts[Int(call(edit queue, now, packet, device))] += 1
  }

  _ = Clock.monotonic()

  // This also keeps the queue from being freed as part of the last call.
  if queue.dequeue(queue.time) is :empty and queue.size > 0 { panic("a packet went missing") }
  for answer in Answer.all {
    is_possible = answer != :not_until or settings.rate is not none
    if is_possible and counts[Int(answer)] < 50 { panic("every answer is given many times") }
  }

  Console.print("{calls.size}")
}
