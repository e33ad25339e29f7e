// Fills and drains a large queue, for test/work.py to count each call's instructions. The arguments
// are the number of devices, the favorite or "none", and any rate. It prints how many calls it
// made.
import random
import uplink { Settings, Uplink }
import uplink/wire { Ack, Header, Kind }

type Answer = queued | replaced | refused | empty | send | mark | drop | not_until

// Enqueues the packet, or dequeues if there's none.
fn call(edit queue: Uplink<u32>, now: Duration, packet: Header?, device: Int) -> Answer {
  if packet is some(header) {
    match queue.enqueue(now, header, 0, device) {
      :queued => :queued
      :replaced(_) => :replaced
      :refused(_, _) => :refused
    }
  } else {
    match queue.dequeue(now) {
      :empty => :empty
      :not_until(_) => :not_until
      :send(_, _) => :send
      :mark(_, _) => :mark
      :drop(_, _) => :drop
    }
  }
}

// Two flows build long queues, while thousands of others come and go.
fn draw_packet(edit rng: random.Rng, step: Int, load: F64, crowd_share: F64) -> Header? {
  if not rng.chance(load) { return none }

  ack = Ack {
    connection: 1,
    first_missing: u32(step),
    arrived_after: rng.next() >> 62,
    send_limit: 0,
  }

  kinds: [Kind; 4] = [:droppable_data, :markable_data, :opaque_ack, :ack(ack)]
  Header {
    flow: u16(rng.below(if rng.chance(crowd_share) { 1 << 16 } else { 2 })),
    size: [28, 1500][rng.below(2)],
    kind: kinds[rng.below(4)],
  }
}

fn main() {
  var rng = random.new(1), packets = List<Header?>()
  for crowd_share in [0.0, 0.9, 0.5] {
    for load in [0.9, 0.1] {
      for step in 0..7000 { packets.push(draw_packet(edit rng, step, load, crowd_share)) }
    }
  }

  devices = Env.args()[0].to_int() else panic("the first argument is a number of devices")
  var settings = Settings { capacity: 4096, devices }
  if Env.args()[1].to_int() is some(favorite) { settings = Settings { ..settings, favorite } }
  if Env.args() is [_, _, text] {
    rate = text.to_int() else panic("the third argument is a rate")
    settings = Settings { ..settings, rate, overhead: 10, min_frame: 64, cells: true }
  }

  var queue = Uplink<u32>.new(settings)
  var counts = List.filled(Answer.all.size, 0)

  // The script counts from each reading of the clock to the next. The first one sets the clock up,
  // and the second shows what a reading costs.
  for _ in 0..2 { _ = Clock.monotonic() }
  for step, packet in packets {
    _ = Clock.monotonic()
    counts[Int(call(edit queue, step * 1ms, packet, step % devices))] += 1
  }

  _ = Clock.monotonic()

  // This also keeps the queue from being freed as part of the last call.
  if queue.dequeue(queue.time) is :empty and queue.size > 0 { panic("a packet went missing") }
  for answer in Answer.all {
    is_possible = answer != :not_until or settings.rate is not none
    if is_possible and counts[Int(answer)] < 50 { panic("every answer is given many times") }
  }

  Console.print("{packets.size}")
}
