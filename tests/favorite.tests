// When the favorite goes first, and what the other devices still get.
import random
import uplink { DeviceNumber, Settings, Uplink }
import uplink/wire { Header }
import ./habits { DeviceCount, draw_habits, flows_each, mtu }
import ./helpers { ack, data_of, drain, full_size, game_packet, is_within_a_percent, offer }
import ./senders { Report, Sender, Ties, play }

const home = Settings { devices: 4, favorite: 0 }

// Each packet's flow and item are its device's number.
fn queue_from(edit queue: Uplink<Int>, device: Int, sizes: [Size]) {
  for size in sizes {
    expect offer(edit queue, data_of(device, size), device, device + 1, device) == 1
  }
}

test "the favorite passes light devices that came before it, if it's one of the devices" {
  (favorite, expected) = each<(DeviceNumber?, [Int; 4])>(
    (0, [0, 1, 2, 3]),
    (none, [1, 2, 3, 0]),
    (4, [1, 2, 3, 0]),
    (7, [1, 2, 3, 0]),
  )

  var queue = Uplink<Int>.new(Settings { ..home, favorite })
  for device in 1..=3 { queue_from(edit queue, device, [1500]) }
  queue_from(edit queue, 0, [100])
  expect drain(edit queue) == expected[..] and queue.settings.favorite == favorite
}

test "there's no favorite by default, and it may be any of 256 devices" {
  expect Settings {}.favorite is none
  expect DeviceNumber.of(-1) is none and DeviceNumber.of(256) is none
  var queue = Uplink<Int>.new(Settings { devices: 256, favorite: 255 })
  for device in [0, 254, 255] { queue_from(edit queue, device, [100]) }
  expect drain(edit queue) == [255, 0, 254]
}

test "the favorite waits until the line is free" {
  (favorite, expected) = each<(DeviceNumber?, [(Int, Duration); 3])>(
    (0, [(0, 12_000us), (2, 12_800us), (3, 24_800us)]),
    (none, [(2, 12_000us), (3, 24_000us), (0, 36_000us)]),
  )

  var queue = Uplink<Int>.new(Settings { ..home, favorite, rate: 1_000_000 })
  for device in 1..=3 { queue_from(edit queue, device, [1500]) }
  expect queue.dequeue(0s) == :send(1, 0s) and queue.dequeue(0s) == :not_until(12ms)
  expect queue.enqueue(1ms, data_of(0, 100), 0) == :queued
  for (device, time) in expected {
    expect queue.dequeue(queue.time) == :not_until(time)
    expect queue.dequeue(time) == :send(device, if device == 0 { time - 1ms } else { time })
  }
}

test "the favorite interrupts another device's turn" {
  var queue = Uplink<Int>.new(home)
  queue_from(edit queue, 1, [100; 5])
  expect queue.dequeue(0s) == :send(1, 0s)
  queue_from(edit queue, 0, [100])
  expect drain(edit queue) == [0, 1, 1, 1, 1]
}

test "the favorite's flows take turns, and its acknowledgments are thinned" {
  var queue = Uplink<Int>.new(home)
  queue_from(edit queue, 1, [1500])
  expect queue.enqueue(0s, data_of(10, 100), 10) == :queued
  expect queue.enqueue(0s, data_of(11, 200), 11) == :queued
  expect queue.enqueue(0s, ack(12, 1), 12) == :queued
    and queue.enqueue(0s, ack(12, 2), 13) == :replaced(12)
  expect drain(edit queue) == [10, 11, 13, 1]
}

test "with one device, the setting changes nothing" {
  var queue = Uplink<Int>.new(Settings { favorite: 0 })
  expect queue.enqueue(0s, data_of(1, 1500), 1) == :queued
  expect queue.enqueue(0s, data_of(2, 100), 2) == :queued
  expect drain(edit queue) == [1, 2] and queue.settings.favorite == 0
}

test "a packet is favored by the device that it counts for, and not the one that it names" {
  var queue = Uplink<Int>.new(home)
  queue_from(edit queue, 1, [100])
  queue_from(edit queue, 0, [100])
  expect queue.enqueue(0s, data_of(1, 100), 11, device: 0) == :queued
  expect queue.enqueue(0s, data_of(0, 100), 10, device: 1) == :queued
  expect drain(edit queue) == [0, 10, 1, 11]
}

// Device 1 has spent its share, and four others have filled the round, one after another.
fn with_full_round() -> Uplink<Int> {
  var queue = Uplink<Int>.new(Settings { ..home, devices: 16 })
  queue_from(edit queue, 1, [1500; 3])
  expect queue.dequeue(0s) == :send(1, 0s)
  for device in 2..6 {
    queue_from(edit queue, device, [1500])
    expect queue.dequeue(0s) == :send(device, 0s)
  }

  queue
}

test "the favorite goes first in a round that's too full for any other device" {
  var queue = with_full_round()
  queue_from(edit queue, 6, [100])
  queue_from(edit queue, 0, [100])
  expect drain(edit queue) == [0, 1, 6, 1]
}

test "a full round doesn't put a game behind the favorite's large packet" {
  (devices, expected) = each(([0, 6], [6, 0, 1, 1]), ([6, 0], [1, 6, 0, 1]))
  var queue = with_full_round()
  for device in devices {
    queue_from(edit queue, device, [if device == 0 { 1500 } else { 100 }])
  }

  expect drain(edit queue) == expected[..]
}

test "a game still goes first after a packet of its own that's a whole share" {
  var queue = Uplink<Int>.new(home)
  for device in 1..=3 { queue_from(edit queue, device, [1500; 2]) }
  queue_from(edit queue, 0, [1500])
  for device in [1, 2, 3, 0] { expect queue.dequeue(0s) == :send(device, 0s) }
  for _ in 0..2 {
    queue_from(edit queue, 0, [100])
    expect queue.dequeue(0s) == :send(0, 0s)
  }
}

test "the favorite goes first with less than two mtus, and then takes turns" {
  var queue = Uplink<Int>.new(home)
  queue_from(edit queue, 1, [1500; 3])
  queue_from(edit queue, 0, [500; 10])
  expect drain(edit queue) == [0, 0, 0, 0, 0, 1, 1, 0, 1, 0, 0, 0, 0]
}

// Device 1 has the next turn, and seven packets left. The favorite has `left` large ones on flow 0.
fn with_busy_favorite(left: Size) -> Uplink<Int> {
  var queue = Uplink<Int>.new(home)
  queue_from(edit queue, 1, [1500; 9])
  queue_from(edit queue, 0, List.filled(3, 500) + List.filled(left + 1, 1500))
  for device in [0, 0, 0, 1, 1, 0] { expect queue.dequeue(0s) == :send(device, 0s) }
  queue
}

test "a favorite that was busy goes first again after a quiet round, or once the queue is empty" {
  var queue = with_busy_favorite(left: 0)
  match each("rest", "empty") {
    "rest" => for _ in 0..2 { expect queue.dequeue(0s) == :send(1, 0s) }
    else => _ = drain(edit queue)
  }

  // Together these two aren't light, so they wouldn't go first if it were busy.
  queue_from(edit queue, 2, [100])
  for flow in [10, 11] {
    expect queue.enqueue(0s, data_of(flow, 750), flow) == :queued
  }

  expect drain(edit queue)[..3] == [10, 11, 2]
}

const paced = Settings { devices: 8, favorite: 0, rate: 5_000_000 }

fn game(device: Int) -> Sender { Sender { device, size: 100, period: 16_667us } }
fn upload(device: Int) -> Sender { Sender { device, size: 1500, period: 2ms } }
fn camera(device: Int) -> Sender { Sender { device, size: 1200, period: 20ms } }

test "beside six cameras and an upload, a game waits only for the packet on the line" {
  senders = [game(0)] + List.filled_by(6, n => camera(n + 1)) + [upload(7)]
  reports = play(paced, senders)
  reports[0].expect_prompt(game(0), longest_wait: 2400us)
  expect reports[..7].all(report => report.lost == 0)
  expect is_within_a_percent(reports.sum(report => report.bytes), 12_500_000)
  expect play(Settings { ..paced, favorite: none }, senders)[0].longest_wait > 10ms
}

test "at 1 Mbit/s, a game goes first until an equal share is less than it sends" {
  slow = Settings { ..paced, devices: 32, rate: 1_000_000 }
  others = List.filled_by(30, n => Sender { ..upload(n + 1), period: 100ms })
  play(slow, [game(0)] + others[..19])[0].expect_prompt(game(0), longest_wait: 12ms)

  // Now it gets a share like the rest, to within four packets.
  for report in play(slow, [game(0)] + others) {
    expect (report.bytes - 2_500_000 / 31).abs() < 4 * 1500
  }
}

// One upload, 30 of them, and floods of large and small packets that are each on a new flow.
const heavy_favorites: List<Sender> = [
  upload(0),
  Sender { ..upload(0), flows: 30 },
  Sender { device: 0, size: 1500, period: 1200us, flows: 65_000 },
  Sender { device: 0, size: 200, period: 160us, flows: 65_000 },
]

test "whatever the favorite sends, it gets an equal share" {
  for report in play(paced, [heavy_favorites[each(0..4)], upload(1), upload(2)]) {
    expect is_within_a_percent(report.bytes, 4_167_000)
  }
}

test "another device's game goes ahead of the favorite's uploads" {
  heavy = heavy_favorites[each(0..4)]

  // The game starts first, since it never passes uploads that have only just started.
  senders = [heavy] + List.filled_by(each(0, 2), n => upload(n + 2)) + [game(1)]

  // Until the favorite is busy, it goes first with up to 14 small packets.
  longest_wait = if heavy.size == 200 { 14 * 320us } else { 2400us }
  report = play(paced, senders)[senders.size - 1]
  report.expect_prompt(game(1), longest_wait)
  expect report.longest_later_wait <= 2400us
}

test "a game goes first while its own device uploads, and the shares stay equal" {
  uploads = Sender { ..upload(0), size: each(1500, 1400, 500), period: 1ms, flows: each(1, 3) }
  senders = [uploads, upload(1), upload(2), camera(3), camera(4), game(0)]
  reports = play(paced, senders)

  // While its own uploads in small packets are new, it's behind them, as with no favorite.
  unfavored = play(Settings { ..paced, favorite: none }, senders)[5].longest_wait
  reports[5].expect_prompt(game(0), if uploads.size == 500 { unfavored } else { 2400us })
  expect reports[5].longest_later_wait <= 2400us
  for bytes in [reports[0].bytes + reports[5].bytes, reports[1].bytes, reports[2].bytes] {
    expect is_within_a_percent(bytes, (12_500_000 - 2 * 1_200_000) / 3)
  }
}

test "a busy favorite's game goes first, even after an upload that has just started" {
  var queue = with_busy_favorite(left: 3)
  queue_from(edit queue, 2, [1200])
  (flows, expected) =
    each<(List<Int>, List<Int>)>(([10], [10, 2, 1, 0]), ([11, 10], [10, 2, 1, 11]))
  for flow in flows {
    expect queue.enqueue(0s, data_of(flow, if flow == 10 { 100 } else { 1500 }), flow) == :queued
  }

  expect drain(edit queue)[..4] == expected[..]
}

test "a busy favorite's packet is only light if one from each sparse flow is less than an mtu" {
  (size, flows, first) = each((749, 2, 10), (750, 2, 1), (750, 1, 10))
  var queue = with_busy_favorite(left: 3)
  for flow in 10..10 + flows {
    expect queue.enqueue(0s, data_of(flow, size), flow) == :queued
  }

  expect queue.dequeue(0s) == :send(first, 0s)
}

test "only the favorite's game passes new flows' large packets, which keep their own order" {
  (device, expected) = each((0, [12, 13, 10, 11, 12]), (1, [10, 11, 12, 12, 13]))
  var queue = Uplink<Int>.new(home)
  for (flow, size) in [(10, 1000), (11, 1000), (12, 100), (12, 1000), (13, 100)] {
    expect queue.enqueue(0s, data_of(flow, size), flow, device) == :queued
  }

  expect drain(edit queue) == expected[..]
}

test "a packet that costs more than half of an mtu goes behind a game, whichever came first" {
  (size, expected) = each((750, [0, 1]), (751, [1, 0]), (1500, [1, 0]))
  var queue = Uplink<Int>.new(home)
  for device in each([0, 1], [1, 0]) {
    queue_from(edit queue, device, [if device == 0 { size } else { 100 }])
  }

  expect drain(edit queue) == expected[..]
}

test "a packet is large by its cost, and not by its size" {
  // An mtu takes 32 cells, and 758 bytes take 16.
  (size, expected) = each((758, [0, 1]), (759, [1, 0]))
  var queue = Uplink<Int>.new(Settings { ..home, overhead: 10, cells: true })
  queue_from(edit queue, 0, [size])
  queue_from(edit queue, 1, [100])
  expect drain(edit queue) == expected[..]
}

test "a small packet behind a large one on its flow waits for the favorite's turn too" {
  (sizes, expected) = each(([1000, 100], [1, 2, 1000, 100]), ([100, 1000], [100, 1, 2, 1000]))
  var queue = Uplink<Int>.new(home)
  for device in 1..=2 { queue_from(edit queue, device, [1500]) }
  for size in sizes { expect queue.enqueue(0s, data_of(0, size), size) == :queued }
  expect drain(edit queue) == expected[..]
}

test "a flow of the favorite's steps aside when a drop brings it to a large packet" {
  (device, expected) = each((0, [4, 2, 3]), (1, [2, 4, 3]))
  var queue = Uplink<Int>.new(home)
  for item, (flow, size) in [(10, 100), (10, 100), (10, 1500), (10, 1500), (11, 100)] {
    expect queue.enqueue(0s, data_of(flow, size), item, device) == :queued
  }

  expect queue.dequeue(10ms) == :send(0, 10ms) and queue.dequeue(110ms) == :drop(1, 110ms)
  expect drain(edit queue) == expected[..]
}

test "on a paced line, the favorite's game leaves first, and its upload last in each round" {
  (favorite, expected) = each<(DeviceNumber?, Text)>(
    (0, "F 0, C 800, E 12800, A 13600, D 25600, B 37600"),
    (none, "A 0, C 12000, E 24000, F 24800, B 25600, D 37600"),
  )

  var queue = Uplink<Text>.new(Settings { ..home, favorite, rate: 1_000_000 })
  for (name, device, header) in [
    ("A", 0, full_size(0)),
    ("B", 0, full_size(0)),
    ("C", 1, full_size(1)),
    ("D", 1, full_size(1)),
    ("E", 2, game_packet(2)),
    ("F", 0, game_packet(3)),
  ] {
    expect queue.enqueue(0s, header, name, device) == :queued
  }

  var sent = List<Text>(), now = 0s
  while queue.size > 0 {
    match queue.dequeue(now) {
      :send(name, _) => sent.push("{name} {now.micros()}")
      :not_until(time) => now = time
      :empty | :mark(_, _) | :drop(_, _) => panic("no wait is long for a full interval")
    }
  }

  expect sent.join(", ") == expected
}

// Reports on the last 18 s, with ties going to the first sender or to the last.
fn play_either_way(senders: [Sender]) -> List<Report> {
  play(paced, senders, start: 2s, ties: each(Ties.all))
}

fn steady_upload(size: Size) -> Sender { Sender { device: 0, size, period: 2500us } }

test "the favorite's steady upload doesn't pass another device's game" {
  phone = Sender { device: 2, size: 1200, period: 100ms }
  reports = play_either_way([game(1), steady_upload(each(1500, 1460, 1400)), phone])
  expect reports.all(report => report.lost == 0) and reports[0].longest_wait <= 2400us
}

test "with a game on the favorite too, each waits only for the line and for the other" {
  reports = play_either_way([game(1), Sender { ..game(0), period: 15ms }, steady_upload(1500)])
  expect reports.all(report => report.lost == 0)
  expect reports[..2].all(report => report.longest_wait <= 2560us)
}

test "the game goes first, however far two large packets of the favorite's have got" {
  var queue = Uplink<Int>.new(home)
  for device in 1..=3 { queue_from(edit queue, device, [1500]) }
  queue_from(edit queue, 0, [each(751, 1000, 1449, 1450, 1499, 1500); 2])
  for _ in 0..each(0..=4) { expect queue.dequeue(0s) is :send(_, _) }
  expect queue.enqueue(0s, data_of(10, 100), 10) == :queued
  expect queue.dequeue(0s) == :send(10, 0s)
}

test "a console that sends two large packets now and then keeps its game ahead of six cameras" {
  pairs = Sender { device: 0, size: 1450, period: 100ms, burst: 2 }
  reports = play_either_way([game(0), pairs] + List.filled_by(6, n => camera(n + 1)) + [upload(7)])
  expect reports[0].lost + reports[1].lost == 0 and reports[0].longest_wait <= 2400us
}

test "the game goes first however many uploads its own device has, and they get the rest" {
  slow = Settings { ..paced, rate: 1_000_000 }
  uploads = Sender { device: 0, size: 1500, period: 100ms, flows: each(1, 3, 100) }
  others = List.filled_by(6, n => Sender { ..upload(n + 1), period: 20ms })
  reports = play(slow, [game(0), uploads] + others)
  reports[0].expect_prompt(game(0), longest_wait: 12ms)
  expect is_within_a_percent(reports[0].bytes + reports[1].bytes, 2_500_000 / 7)
}

test "the game goes first beside its own device's uploads in both large and small packets" {
  small = Sender { device: 0, size: each(200, 500, 750), period: 1ms }
  senders = [game(0), Sender { ..upload(0), size: each(1000, 1500) }, small, upload(1), camera(2)]
  reports = play(paced, senders, start: 1s)
  expect reports[0].lost == 0 and reports[0].longest_wait <= 2400us
  expect is_within_a_percent(reports[1].bytes, reports[2].bytes)
}

const slow_line = Settings { devices: 16, favorite: 0, rate: 1_000_000 }
const slow_dsl = Settings { ..slow_line, overhead: 10, cells: true }

// Reports on the last 18 s of the favorite's game. Each other device has one upload.
fn game_beside(settings: Settings, own_uploads: Size, others: Size) -> Report {
  devices = List.filled(own_uploads, 0) + List.filled_by(others, n => n + 1)
  uploads = devices.map(device => Sender { ..upload(device), period: 50ms })
  play(settings, [game(0)] + uploads, start: 2s, ties: each(Ties.all))[0]
}

test "the game doesn't starve its own uploads, so it's ruined beside enough other devices" {
  (settings, most_others, longest_wait) = each((slow_line, 10, 12ms), (slow_dsl, 6, 13_568us))
  prompt = game_beside(settings, own_uploads: 3, most_others)
  expect prompt.lost == 0 and prompt.longest_wait <= longest_wait
  ruined = game_beside(settings, own_uploads: 3, most_others + 1)
  expect ruined.lost - ruined.refused > 18 * 60 / 2
}

test "with DSL's framing at 1 Mbit/s, the game is ruined by 13 other devices, and not by 12" {
  prompt = game_beside(slow_dsl, own_uploads: 0, others: 12)
  expect prompt.lost == 0 and prompt.longest_wait <= 13_568us
  ruined = game_beside(slow_dsl, own_uploads: 0, others: 13)
  expect ruined.lost > ruined.refused and ruined.longest_wait > 400ms
}

type SmallSize = Size where 100 <= it <= 750
type Uploads = Size where 1 <= it <= 6

// Each packet that leaves is followed by its sender's next, so the small ones' flow keeps emptying.
test "small packets on the favorite leave its large uploads a third of its share or more" (
  size: SmallSize,
  uploads: Uploads,
) {
  var queue = Uplink<Int>.new(home), sent = List.filled(uploads + 1, 0)
  headers = List.filled_by(uploads + 1, flow => data_of(flow, if flow == 0 { size } else { 1500 }))
  for flow, header in headers {
    for _ in 0..if flow == 0 { 1 } else { 2 } { expect queue.enqueue(0s, header, flow) == :queued }
  }

  while sent.sum() < 1500 * 30 * uploads {
    :send(flow, _) = queue.dequeue(0s) else panic("no time passes")
    sent[flow] += headers[flow].size
    expect queue.enqueue(0s, headers[flow], flow) == :queued
  }

  expect sent[1..].all(bytes => bytes >= 1500 * 9)
}

test "a favorite whose small packets keep to half of an equal share is always next" (
  seed: Int,
  others: DeviceCount,
) {
  devices = others * each(1, 8) + 1
  var queue = Uplink<(Size, Size)>.new(Settings { mtu, devices, favorite: 0 })
  var rng = random.new(seed), habits = draw_habits(edit rng, devices)

  // The favorite earns a byte for every two that the others average, and may save up an mtu.
  scale = 2 * (devices - 1)
  var saved = 0, held = 0, size = 12
  for _ in 0..600 {
    if rng.chance(0.01) { habits = draw_habits(edit rng, devices) }
    for device in 1..devices {
      if not rng.chance(habits[device].load) { continue }
      header = habits[device].draw_header(edit rng, device)
      _ = queue.enqueue(0s, header, (device, header.size), device)
    }

    while saved >= size * scale and rng.chance(0.5) {
      header = Header { flow: u16(rng.below(3)), size, kind: :droppable_data }
      if queue.enqueue(0s, header, (0, size)) is :queued { held += 1 }
      saved -= size * scale
      size = [12, 12, 30, mtu / 2][rng.below(4)]
    }

    :send((sender, sent), _) = queue.dequeue(0s) else continue
    expect (sender == 0) == (held > 0)
    if sender == 0 { held -= 1 } else { saved = min(saved + sent, mtu * scale) }
  }
}

// The others' load is about what the line takes, so that their packets often follow one another
// without a queue building up.
test "the favorite's large packets never pass a game, whatever any other device sends" (
  seed: Int,
  others: DeviceCount,
) {
  devices = others * each(1, 4) + 1
  game = devices - 1
  var queue = Uplink<(Size, Size)>.new(Settings { mtu, devices, favorite: 0 })
  var rng = random.new(seed), habits = draw_habits(edit rng, game)
  var is_game_waiting = false, sent_since_game = 0
  for _ in 0..600 {
    if rng.chance(0.02) { habits = draw_habits(edit rng, game) }
    for _ in 0..[0, 1, 1, 1, 1, 2][rng.below(6)] {
      device = if rng.chance(habits[0].load) { 0 } else { rng.below(game) }
      header = habits[device].draw_header(edit rng, device)
      _ = queue.enqueue(0s, header, (device, header.size), device)
    }

    // The game sends 12 bytes at most, while the others average a quarter of an mtu.
    if not is_game_waiting and sent_since_game >= game * mtu / 4 and rng.chance(0.5) {
      header = Header { flow: u16(game * flows_each), size: 12, kind: :droppable_data }
      expect queue.enqueue(0s, header, (game, 12), game) == :queued
      (is_game_waiting, sent_since_game) = (true, 0)
    }

    :send((sender, size), _) = queue.dequeue(0s) else continue
    expect not (sender == 0 and size > mtu / 2 and is_game_waiting)
    if sender == game { is_game_waiting = false } else { sent_since_game += size }
  }
}

test "the favorite's game is always next, whatever large packets it sends on other flows" (
  seed: Int,
  others: DeviceCount,
) {
  devices = others + 1
  var queue = Uplink<(Bool, Size)>.new(Settings { mtu, devices, favorite: 0 })
  var rng = random.new(seed), habits = draw_habits(edit rng, devices)
  var is_game_waiting = false, sent_since_game = 0
  for _ in 0..600 {
    if rng.chance(0.01) { habits = draw_habits(edit rng, devices) }
    habits[0].least_size = max(habits[0].least_size, mtu / 2 + 1)
    for device, habit in habits {
      if not rng.chance(habit.load) { continue }
      header = habit.draw_header(edit rng, device)
      _ = queue.enqueue(0s, header, (false, header.size), device)
    }

    // The game sends 12 bytes at most, while the devices average a quarter of an mtu.
    if not is_game_waiting and sent_since_game >= devices * mtu / 4 {
      header = Header { flow: 65_535, size: 12, kind: :droppable_data }
      is_game_waiting = queue.enqueue(0s, header, (true, 12)) is :queued
      sent_since_game = 0
    }

    :send((is_game, size), _) = queue.dequeue(0s) else continue
    expect is_game == is_game_waiting
    is_game_waiting = false
    sent_since_game += size
  }
}
