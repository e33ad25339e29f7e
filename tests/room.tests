// The room that a flow and a device have, beside others that hold many slots.
import random
import uplink { Settings, Uplink }
import ./habits { DeviceCount, draw_habits, flows_each, mtu }
import ./helpers { drain, four_devices, full_size, game_packet, offer, small }
import ./senders { Sender, play }

test "floods that start one after another leave room for a game" {
  var queue = small(1024)
  expect offer(edit queue, full_size(0), 0, 1024) == 448
  for flow in 1..30 { _ = offer(edit queue, full_size(flow), 0, 1024) }
  expect queue.enqueue(0s, full_size(0), 7) == :refused(7, :no_room)
  expect offer(edit queue, game_packet(63), 0, 4) == 4
}

test "every slot can be used, again and again" {
  capacity = each(1, 2, 9)
  var queue = small(u32(capacity))
  for _ in 0..3 {
    for flow in 0..capacity { expect queue.enqueue(0s, game_packet(flow), flow) == :queued }
    expect queue.enqueue(0s, game_packet(63), 63) == :refused(63, :no_room)
    expect drain(edit queue) == List.filled_by(capacity, flow => flow)
  }
}

test "a flow leaves room for its own device's other flows" {
  (count, expected) = each((4, 299), (1, 448))
  var queue = Uplink<Int>.new(Settings { devices: count })
  expect offer(edit queue, full_size(1), 0, 1000) == expected
  expect queue.enqueue(0s, game_packet(2), 1000) == :queued
}

// Offers 20 packets, each on a flow of its own from `first` on, and returns how many were queued.
fn offer_flows(edit queue: Uplink<Int>, first: Int, device: Int) -> Int {
  var queued = 0
  for flow in first..first + 20 {
    queued += offer(edit queue, game_packet(flow), flow, flow + 1, device)
  }

  queued
}

test "each device in turn may take half of the slots that are left" {
  var queue = four_devices(16)
  for device, expected in [8, 4, 2, 1] {
    expect offer_flows(edit queue, 20 * device, device) == expected
    expect queue.enqueue(0s, game_packet(99), 99, device) == :refused(99, :no_room)
  }
}

test "a flow's packets count for one device until it's empty" {
  var queue = four_devices(16)
  expect offer(edit queue, game_packet(7), 0, 2, device: 1) == 2
  expect offer(edit queue, game_packet(7), 2, 3, device: 2) == 1
  expect offer_flows(edit queue, 100, device: 1) == 5
  expect drain(edit queue).filter(item => item < 100) == [0, 1, 2]
  expect offer(edit queue, game_packet(7), 3, 4, device: 2) == 1
  expect offer_flows(edit queue, 200, device: 2) == 7
}

fn is_queued(edit queue: Uplink<Int>, flow: Int, device: Int) -> Bool {
  queue.enqueue(0s, full_size(flow), flow, device) is :queued
}

test "beside three floods, a flow gets a fair part of the slots that are left" {
  var queue = Uplink<Int>.new(Settings { devices: 4 })
  for (device, expected) in [(1, 512), (2, 256), (3, 128)] {
    var queued = 0
    for n in 0..1000 {
      queued += Int(is_queued(edit queue, 1000 * device + n, device))
    }

    expect queued == expected
  }

  var queued = 0
  for _ in 0..1000 { queued += Int(is_queued(edit queue, 0, device: 0)) }
  expect queued == 38 and is_queued(edit queue, 1, device: 0)
}

test "the favorite gets no more room, so its game can be refused while slots are free" {
  var queue = Uplink<Int>.new(Settings { devices: 4, favorite: 0 })
  expect offer(edit queue, full_size(0), 0, 1000) == 299
  for (device, expected) in [(1, 363), (2, 181)] {
    var queued = 0
    for n in 0..1000 {
      queued += Int(is_queued(edit queue, 1000 * device + n, device))
    }

    expect queued == expected
  }

  expect queue.enqueue(0s, game_packet(1), 1) == :refused(1, :no_room)
  expect queue.settings.capacity - queue.size == 181
  expect queue.enqueue(0s, game_packet(3), 3, device: 3) == :queued
}

test "beside seven floods, a device that sends bursts within its share has none refused" {
  bursts = Sender { device: 0, size: 1500, period: 400ms, burst: 20 }
  floods = List.filled_by(7, n => Sender { device: n + 1, size: 1500, period: 4ms, flows: 7500 })
  (senders, at) = each(([bursts] + floods, 0), (floods + [bursts], 7))
  report = play(Settings { devices: 8, rate: 5_000_000 }, senders, start: 10s, end: 30s)[at]
  expect report.refused == 0 and report.bytes >= 850 * 1500
}

type Capacity = u32 where 1 <= it <= 300

test "the slots that other devices hold cost a device no more than if they weren't there" (
  seed: Int,
  capacity: Capacity,
) {
  settings = Settings { devices: 4, capacity, flows: 400 }
  var queue = Uplink<Int>.new(settings), rng = random.new(seed)
  for device in 1..4 {
    flows = rng.between(1, 100)
    for _ in 0..rng.below(capacity) {
      _ = is_queued(edit queue, 100 * device + rng.below(flows), device)
    }
  }

  if queue.size == capacity { return }
  var alone = Uplink<Int>.new(Settings { ..settings, capacity: capacity - queue.size })
  flows = rng.between(1, 8)
  for _ in 0..capacity {
    flow = rng.below(flows)
    expect is_queued(edit queue, flow, device: 0) == is_queued(edit alone, flow, device: 0)
  }
}

type SmallCapacity = u32 where 1 <= it <= 80

data Waiting { flow: u16, device: Size }

// Any device may use any flow here, so a packet doesn't always count for the one that it names.
test "no device gets over half of the slots, and one with none gets any that's free" (
  seed: Int,
  devices: DeviceCount,
  capacity: SmallCapacity,
) {
  var queue = Uplink<u16>.new(Settings { interval: 5ms, capacity, flows: flows_each, mtu, devices })
  var rng = random.new(seed), waiting = List<Waiting>()
  var habits = draw_habits(edit rng, devices)
  for step in 0..400 {
    if rng.chance(0.01) { habits = draw_habits(edit rng, devices) }
    for named, habit in habits {
      if not rng.chance(habit.load) { continue }

      header = habit.draw_header(edit rng, 0)
      device = waiting.first_where(other => other.flow == header.flow)?.device else named
      held = waiting.count(other => other.device == device)
      if queue.enqueue(step * 1ms, header, header.flow, named) is :queued {
        expect held < (capacity + 1) / 2
        waiting.push(Waiting { flow: header.flow, device })
      } else {
        expect held > 0 or waiting.size == capacity
      }
    }

    if step % 2 == 0 and queue.dequeue(step * 1ms) is :send(flow, _) | :drop(flow, _) {
      _ = waiting.remove(
        waiting.find_where(other => other.flow == flow) else panic("it was queued")
      )
    }
  }
}
