// The room that a device has beside others that hold many slots.
import random
import uplink { Settings, Uplink }
import ./helpers { full_size }
import ./senders { Sender, play }

fn is_queued(edit queue: Uplink<Int>, flow: Int, device: Int) -> Bool {
  queue.enqueue(0s, full_size(flow), flow, device) is :queued
}

test "beside three floods, a flow gets a fair part of the slots that are left" {
  var queue = Uplink<Int>.new(Settings { devices: 4 })
  for (device, expected) in [(1, 512), (2, 256), (3, 128)] {
    var queued = 0
    for n in 0..1000 {
      queued += Int(is_queued(edit queue, 1000 * device + n, device))
    }

    expect queued == expected
  }

  var queued = 0
  for _ in 0..1000 { queued += Int(is_queued(edit queue, 0, device: 0)) }
  expect queued == 38 and is_queued(edit queue, 1, device: 0)
}

test "beside seven floods, a device that sends bursts within its share has none refused" {
  bursts = Sender { device: 0, size: 1500, period: 400ms, burst: 20 }
  floods = List.filled_by(7, n => Sender { device: n + 1, size: 1500, period: 4ms, flows: 7500 })
  (senders, at) = each(([bursts] + floods, 0), (floods + [bursts], 7))
  report = play(Settings { devices: 8, rate: 5_000_000 }, senders, start: 10s, end: 30s)[at]
  expect report.refused == 0 and report.bytes >= 850 * 1500
}

type Capacity = u32 where 1 <= it <= 300

test "the slots that other devices hold cost a device no more than if they weren't there" (
  seed: Int,
  capacity: Capacity,
) {
  settings = Settings { devices: 4, capacity, flows: 400 }
  var queue = Uplink<Int>.new(settings), rng = random.new(seed)
  for device in 1..4 {
    flows = rng.between(1, 100)
    for _ in 0..rng.below(capacity) {
      _ = is_queued(edit queue, 100 * device + rng.below(flows), device)
    }
  }

  if queue.size == capacity { return }
  var alone = Uplink<Int>.new(Settings { ..settings, capacity: capacity - queue.size })
  flows = rng.between(1, 8)
  for _ in 0..capacity {
    flow = rng.below(flows)
    expect is_queued(edit queue, flow, device: 0) == is_queued(edit alone, flow, device: 0)
  }
}
