// What each device gets of the line, whatever the others send.
import random
import uplink { Settings, Uplink }
import uplink/wire { Header }
import ./habits { DeviceCount, draw_habits, flows_each, mtu }
import ./helpers { is_within_a_percent }
import ./senders { Report, Sender, play }

// The caller paces a line of 5 Mbit/s. In a tie the first sender goes last, which is the worst for
// it.
fn on_own_line(senders: [Sender]) -> List<Report> {
  play(Settings { devices: 4 }, senders, timer: :own_line(5_000_000))
}

test "another device's many uploads don't hold up a game" {
  game = Sender { device: 0, size: 250, period: 8ms }
  uploads = Sender { device: 1, size: 1500, period: 2ms, flows: each(30, 600) }
  on_own_line([game, uploads])[0].expect_prompt(game, longest_wait: 2400us)
}

const slow_game = Sender { device: 0, size: 100, period: 16_667us }

// A number is only taken again long after its packet has left, so each packet is on a new flow.
fn flood(device: Int, size: Size, period: Duration) -> Sender {
  Sender { device, size, period, flows: 65_000 }
}

test "another device's flood of new flows doesn't shut out a game" {
  other = each(flood(1, 1500, 1200us), flood(1, 1500, 2ms), flood(1, 200, 160us))
  on_own_line([slow_game, other])[0].expect_prompt(slow_game, longest_wait: 2400us)
}

const three_busy_devices: List<Sender> = [
  Sender { device: 1, size: 500, period: 800us },
  Sender { device: 2, size: 1500, period: 2ms, flows: 30 },
  flood(3, 1500, 1200us),
]

test "one flow, 30 flows and a flood each get a third of the line" {
  for report in on_own_line(three_busy_devices) {
    expect is_within_a_percent(report.bytes, 4_167_000)
  }
}

test "a game whose own device is uploading only waits for that device's turn" {
  upload = Sender { device: 0, size: 1500, period: 2ms }

  // Every flow starts out sparse. So if the upload starts just ahead of the game, it takes their
  // device's first turn, and the game's first packet waits for the second.
  (game_at, longest_wait) = each((1, 12ms), (0, 16_800us))
  var senders = [upload] + three_busy_devices
  senders.insert(game_at, slow_game)
  reports = on_own_line(senders)
  reports[game_at].expect_prompt(slow_game, longest_wait)
  expect is_within_a_percent(reports[0].bytes + reports[1].bytes, 3_125_000)
  for report in reports[2..] { expect is_within_a_percent(report.bytes, 3_125_000) }
}

test "while my device has packets, no other gets four mtus more, whatever it sends" (
  seed: Int,
  devices: DeviceCount,
) {
  favorite = each<uplink.DeviceNumber?>(none, 0)
  settings = Settings { interval: 20ms, flows: devices * flows_each, mtu, devices, favorite }
  var queue = Uplink<(Size, Size)>.new(settings), rng = random.new(seed)
  var habits = draw_habits(edit rng, devices), held = List.filled(devices, 0)

  // The most that each other device has gained on mine, in any stretch that ends now.
  var gains = List.filled(devices, List.filled(devices, 0))
  for step in 0..600 {
    if rng.chance(0.01) { habits = draw_habits(edit rng, devices) }
    for device, habit in habits {
      if not rng.chance(habit.load) { continue }
      header = habit.draw_header(edit rng, device)
      if queue.enqueue(step * 1ms, header, (device, header.size), device) is :queued {
        held[device] += 1
      }
    }

    departure = queue.dequeue(step * 1ms)
    expect (departure is :empty) == (held.sum() == 0)
    if departure is :drop((device, _), _) { held[device] -= 1 }
    :send((sender, size), _) = departure else continue
    held[sender] -= 1
    for other in 0..devices {
      gains[sender][other] = if held[sender] > 0 { max(gains[sender][other] - size, 0) } else { 0 }
      if other != sender and held[other] > 0 { gains[other][sender] += size }
      expect gains[other][sender] < 4 * mtu
    }
  }
}

test "a quiet device goes ahead of busy ones, whatever they send" (
  seed: Int,
  devices: DeviceCount,
) {
  var queue = Uplink<Size>.new(Settings { flows: devices * flows_each, mtu, devices })
  var rng = random.new(seed)
  habits = draw_habits(edit rng, devices)
  for device in 1..devices {
    for _ in 0..10 {
      expect queue.enqueue(0s, habits[device].draw_header(edit rng, device), device, device)
        == :queued
    }
  }

  // Device 0 starts once the others have each sent an mtu, so that they're no longer sparse. It
  // sends 12 bytes while they send a packet each.
  for step in 0..40 * devices {
    if step >= 20 * devices and step % devices == 0 {
      expect queue.enqueue(0s, Header { flow: 0, size: 12, kind: :droppable_data }, 0) == :queued
      expect queue.dequeue(0s) == :send(0, 0s)
    }

    :send(device, _) = queue.dequeue(0s) else panic("the busy devices always have packets")
    expect queue.enqueue(0s, habits[device].draw_header(edit rng, device), device, device)
      == :queued
  }
}
