// What each device gets of the line and of the slots, whatever the others send.
import random
import uplink { Settings, Uplink }
import uplink/wire { Header }
import ./helpers { is_within_a_percent }
import ./senders { Report, Sender, play }

// The caller paces a line of 5 Mbit/s. In a tie the first sender goes last, which is the worst for
// it.
fn on_own_line(senders: [Sender]) -> List<Report> {
  play(Settings { devices: 4 }, senders, timer: :own_line(5_000_000))
}

test "another device's many uploads don't hold up a game" {
  game = Sender { device: 0, size: 250, period: 8ms }
  uploads = Sender { device: 1, size: 1500, period: 2ms, flows: each(30, 600) }
  on_own_line([game, uploads])[0].expect_prompt(game, longest_wait: 2400us)
}

const slow_game = Sender { device: 0, size: 100, period: 16_667us }

// A number is only taken again long after its packet has left, so each packet is on a new flow.
fn flood(device: Int, size: Size, period: Duration) -> Sender {
  Sender { device, size, period, flows: 65_000 }
}

test "another device's flood of new flows doesn't shut out a game" {
  other = each(flood(1, 1500, 1200us), flood(1, 1500, 2ms), flood(1, 200, 160us))
  on_own_line([slow_game, other])[0].expect_prompt(slow_game, longest_wait: 2400us)
}

const three_busy_devices: List<Sender> = [
  Sender { device: 1, size: 500, period: 800us },
  Sender { device: 2, size: 1500, period: 2ms, flows: 30 },
  flood(3, 1500, 1200us),
]

test "one flow, 30 flows and a flood each get a third of the line" {
  for report in on_own_line(three_busy_devices) {
    expect is_within_a_percent(report.bytes, 4_167_000)
  }
}

test "a game whose own device is uploading only waits for that device's turn" {
  upload = Sender { device: 0, size: 1500, period: 2ms }

  // Every flow starts out sparse. So if the upload starts just ahead of the game, it takes their
  // device's first turn, and the game's first packet waits for the second.
  (game_at, longest_wait) = each((1, 12ms), (0, 16_800us))
  var senders = [upload] + three_busy_devices
  senders.insert(game_at, slow_game)
  reports = on_own_line(senders)
  reports[game_at].expect_prompt(slow_game, longest_wait)
  expect is_within_a_percent(reports[0].bytes + reports[1].bytes, 3_125_000)
  for report in reports[2..] { expect is_within_a_percent(report.bytes, 3_125_000) }
}

const mtu = 200
const flows_each = 500

type DeviceCount = Size where 2 <= it <= 8

// How a device sends: how often, on how many of its own flows, and from what size up.
data Habit { load: F64, flows: Size, least_size: Size }

fn draw_habits(edit rng: random.Rng, devices: Size) -> List<Habit> {
  List.filled_by(devices, _ => Habit {
    load: rng.float() * 2.5 / F64(devices),
    flows: [1, 2, 30, flows_each][rng.below(4)],
    least_size: [12, mtu - 1, mtu][rng.below(3)],
  })
}

fn Habit.draw_header(self, edit rng: random.Rng, device: Size) -> Header {
  flow = u16(device * flows_each + rng.below(@flows))
  Header { flow, size: rng.between(@least_size, mtu), kind: :droppable_data }
}

test "while my device has packets, no other gets four mtus more, whatever it sends" (
  seed: Int,
  devices: DeviceCount,
) {
  favorite = each<uplink.DeviceNumber?>(none, 0)
  settings = Settings { interval: 20ms, flows: devices * flows_each, mtu, devices, favorite }
  var queue = Uplink<(Size, Size)>.new(settings), rng = random.new(seed)
  var habits = draw_habits(edit rng, devices), held = List.filled(devices, 0)

  // The most that each other device has gained on mine, in any stretch that ends now.
  var gains = List.filled(devices, List.filled(devices, 0))
  for step in 0..600 {
    if rng.chance(0.01) { habits = draw_habits(edit rng, devices) }
    for device, habit in habits {
      if not rng.chance(habit.load) { continue }
      header = habit.draw_header(edit rng, device)
      if queue.enqueue(step * 1ms, header, (device, header.size), device) is :queued {
        held[device] += 1
      }
    }

    departure = queue.dequeue(step * 1ms)
    expect (departure is :empty) == (held.sum() == 0)
    if departure is :drop((device, _), _) { held[device] -= 1 }
    :send((sender, size), _) = departure else continue
    held[sender] -= 1
    for other in 0..devices {
      gains[sender][other] = if held[sender] > 0 { max(gains[sender][other] - size, 0) } else { 0 }
      if other != sender and held[other] > 0 { gains[other][sender] += size }
      expect gains[other][sender] < 4 * mtu
    }
  }
}

test "a quiet device goes ahead of busy ones, whatever they send" (
  seed: Int,
  devices: DeviceCount,
) {
  var queue = Uplink<Size>.new(Settings { flows: devices * flows_each, mtu, devices })
  var rng = random.new(seed)
  habits = draw_habits(edit rng, devices)
  for device in 1..devices {
    for _ in 0..10 {
      expect queue.enqueue(0s, habits[device].draw_header(edit rng, device), device, device)
        == :queued
    }
  }

  // Device 0 starts once the others have each sent an mtu, so that they're no longer sparse. It
  // sends 12 bytes while they send a packet each.
  for step in 0..40 * devices {
    if step >= 20 * devices and step % devices == 0 {
      expect queue.enqueue(0s, Header { flow: 0, size: 12, kind: :droppable_data }, 0) == :queued
      expect queue.dequeue(0s) == :send(0, 0s)
    }

    :send(device, _) = queue.dequeue(0s) else panic("the busy devices always have packets")
    expect queue.enqueue(0s, habits[device].draw_header(edit rng, device), device, device)
      == :queued
  }
}

test "a favorite whose small packets keep to half of an equal share is always next" (
  seed: Int,
  others: DeviceCount,
) {
  devices = others * each(1, 8) + 1
  var queue = Uplink<(Size, Size)>.new(Settings { mtu, devices, favorite: 0 })
  var rng = random.new(seed), habits = draw_habits(edit rng, devices)

  // The favorite earns a byte for every two that the others average, and may save up an mtu.
  scale = 2 * (devices - 1)
  var saved = 0, held = 0, size = 12
  for _ in 0..600 {
    if rng.chance(0.01) { habits = draw_habits(edit rng, devices) }
    for device in 1..devices {
      if not rng.chance(habits[device].load) { continue }
      header = habits[device].draw_header(edit rng, device)
      _ = queue.enqueue(0s, header, (device, header.size), device)
    }

    while saved >= size * scale and rng.chance(0.5) {
      header = Header { flow: u16(rng.below(3)), size, kind: :droppable_data }
      if queue.enqueue(0s, header, (0, size)) is :queued { held += 1 }
      saved -= size * scale
      size = [12, 12, 30, mtu / 2][rng.below(4)]
    }

    :send((sender, sent), _) = queue.dequeue(0s) else continue
    expect (sender == 0) == (held > 0)
    if sender == 0 { held -= 1 } else { saved = min(saved + sent, mtu * scale) }
  }
}

// The others' load is about what the line takes, so that their packets often follow one another
// without a queue building up.
test "the favorite's large packets never pass a game, whatever any other device sends" (
  seed: Int,
  others: DeviceCount,
) {
  devices = others * each(1, 4) + 1
  game = devices - 1
  var queue = Uplink<(Size, Size)>.new(Settings { mtu, devices, favorite: 0 })
  var rng = random.new(seed), habits = draw_habits(edit rng, game)
  var is_game_waiting = false, sent_since_game = 0
  for _ in 0..600 {
    if rng.chance(0.02) { habits = draw_habits(edit rng, game) }
    for _ in 0..[0, 1, 1, 1, 1, 2][rng.below(6)] {
      device = if rng.chance(habits[0].load) { 0 } else { rng.below(game) }
      header = habits[device].draw_header(edit rng, device)
      _ = queue.enqueue(0s, header, (device, header.size), device)
    }

    // The game sends 12 bytes at most, while the others average a quarter of an mtu.
    if not is_game_waiting and sent_since_game >= game * mtu / 4 and rng.chance(0.5) {
      header = Header { flow: u16(game * flows_each), size: 12, kind: :droppable_data }
      expect queue.enqueue(0s, header, (game, 12), game) == :queued
      (is_game_waiting, sent_since_game) = (true, 0)
    }

    :send((sender, size), _) = queue.dequeue(0s) else continue
    expect not (sender == 0 and size > mtu / 2 and is_game_waiting)
    if sender == game { is_game_waiting = false } else { sent_since_game += size }
  }
}

test "the favorite's game is always next, whatever large packets it sends on other flows" (
  seed: Int,
  others: DeviceCount,
) {
  devices = others + 1
  var queue = Uplink<(Bool, Size)>.new(Settings { mtu, devices, favorite: 0 })
  var rng = random.new(seed), habits = draw_habits(edit rng, devices)
  var is_game_waiting = false, sent_since_game = 0
  for _ in 0..600 {
    if rng.chance(0.01) { habits = draw_habits(edit rng, devices) }
    habits[0].least_size = max(habits[0].least_size, mtu / 2 + 1)
    for device, habit in habits {
      if not rng.chance(habit.load) { continue }
      header = habit.draw_header(edit rng, device)
      _ = queue.enqueue(0s, header, (false, header.size), device)
    }

    // The game sends 12 bytes at most, while the devices average a quarter of an mtu.
    if not is_game_waiting and sent_since_game >= devices * mtu / 4 {
      header = Header { flow: 65_535, size: 12, kind: :droppable_data }
      is_game_waiting = queue.enqueue(0s, header, (true, 12)) is :queued
      sent_since_game = 0
    }

    :send((is_game, size), _) = queue.dequeue(0s) else continue
    expect is_game == is_game_waiting
    is_game_waiting = false
    sent_since_game += size
  }
}

type SmallCapacity = u32 where 1 <= it <= 80

data Waiting { flow: u16, device: Size }

// Any device may use any flow here, so a packet doesn't always count for the one that it names.
test "no device gets over half of the slots, and one with none gets any that's free" (
  seed: Int,
  devices: DeviceCount,
  capacity: SmallCapacity,
) {
  var queue = Uplink<u16>.new(Settings { interval: 5ms, capacity, flows: flows_each, mtu, devices })
  var rng = random.new(seed), waiting = List<Waiting>()
  var habits = draw_habits(edit rng, devices)
  for step in 0..400 {
    if rng.chance(0.01) { habits = draw_habits(edit rng, devices) }
    for named, habit in habits {
      if not rng.chance(habit.load) { continue }

      header = habit.draw_header(edit rng, 0)
      device = waiting.first_where(other => other.flow == header.flow)?.device else named
      held = waiting.count(other => other.device == device)
      if queue.enqueue(step * 1ms, header, header.flow, named) is :queued {
        expect held < (capacity + 1) / 2
        waiting.push(Waiting { flow: header.flow, device })
      } else {
        expect held > 0 or waiting.size == capacity
      }
    }

    if step % 2 == 0 and queue.dequeue(step * 1ms) is :send(flow, _) | :drop(flow, _) {
      _ = waiting.remove(
        waiting.find_where(other => other.flow == flow) else panic("it was queued")
      )
    }
  }
}
