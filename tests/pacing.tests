// When packets leave a queue that paces the line.
import uplink { Departure, Rate, Settings, Uplink }
import uplink/wire { Header }
import ./helpers { data_of, full_size, is_within_a_percent, offer }
import ./senders { Sender, Timer, play }

// In microseconds.
data Times { sent: List<Int> = [], dropped: List<Int> = [] }

// Asks at once, after each packet and at each time given, until the queue is empty.
fn drain_on_time(edit queue: Uplink<Int>) -> Times {
  var times = Times {}, now = queue.time
  loop {
    match queue.dequeue(now) {
      :empty => return times
      :not_until(time) => now = time
      :send(_, _) | :mark(_, _) => times.sent.push(now.micros())
      :drop(_, _) => times.dropped.push(now.micros())
    }
  }
}

// The packets all arrive at 0.
fn times_of(settings: Settings, sizes: [Size]) -> Times {
  var queue = Uplink<Int>.new(settings)
  for item, size in sizes { expect queue.enqueue(0s, data_of(0, size), item) == :queued }
  drain_on_time(edit queue)
}

// Returns how many packets were sent, and the answer after them.
fn burst(edit queue: Uplink<Int>, now: Duration) -> (Int, Departure<Int>) {
  var sent = 0
  loop {
    departure = queue.dequeue(now)
    if departure is not :send(_, _) { return (sent, departure) }
    sent += 1
  }
}

test "a packet waits until the line is free, and an empty queue says so even while it's busy" {
  var queue = Uplink<Int>.new(Settings { rate: 5_000_000 })
  expect offer(edit queue, full_size(0), 0, 2) == 2
  expect queue.dequeue(0s) == :send(0, 0s)
  for now in [0s, 2399us] { expect queue.dequeue(now) == :not_until(2400us) }
  expect queue.dequeue(2400us) == :send(1, 2400us) and queue.dequeue(2400us) == :empty
  expect offer(edit queue, data_of(0, 100), 0, 1, at: 3000us) == 1
  expect queue.dequeue(3000us) == :not_until(4800us)
  expect queue.dequeue(4800us) == :send(0, 1800us)
}

test "fractions of a microsecond carry over" {
  sent = times_of(Settings { rate: 3_000_000, target: 1s }, List.filled(301, 100)).sent
  expect sent[..7] == [0, 267, 534, 800, 1067, 1334, 1600]
  expect sent.size == 301 and sent[300] == 80_000

  fast = times_of(Settings { rate: 1_000_000_000 }, List.filled(12, 28))
  expect fast.sent == [0, 1, 1, 1, 1, 2, 2, 2, 2, 3, 3, 3]
}

test "a packet keeps the line busy for its cost" {
  line = Settings { rate: 1_000_000 }
  (settings, expected) = each(
    (Settings { ..line, overhead: 18, min_frame: 64 }, [0, 512, 1024, 13_168]),
    (Settings { ..line, overhead: 18, min_frame: 64, cells: true }, [0, 848, 1696, 15_264]),
    (Settings { ..line, overhead: 10, cells: true }, [0, 424, 1272, 14_840]),
  )

  expect times_of(settings, [28, 39, 1500, 28]).sent == expected[..]
}

test "a late caller catches up a little, but an idle line saves up nothing" {
  var queue = Uplink<Int>.new(Settings { rate: 5_000_000 })
  expect offer(edit queue, data_of(0, 125), 0, 20) == 20
  expect burst(edit queue, 0s) == (1, :not_until(200us))
  expect burst(edit queue, 700us) == (3, :not_until(800us))
  expect burst(edit queue, 10_000us) == (6, :not_until(10_200us))
  expect drain_on_time(edit queue).sent.last() == 12_000
  expect offer(edit queue, data_of(0, 125), 0, 20, at: 50_000us) == 20
  expect burst(edit queue, 50_000us) == (1, :not_until(50_200us))
}

test "the last packet keeps its time when the rate is changed or removed" {
  var queue = Uplink<Int>.new(Settings { rate: 3_000_000 })
  expect offer(edit queue, data_of(0, 100), 0, 5) == 5
  expect queue.settings.rate == 3_000_000 and queue.dequeue(0s) == :send(0, 0s)
  queue.set_rate(1_000_000)
  expect queue.settings.rate == 1_000_000 and queue.dequeue(0s) == :not_until(267us)
  expect burst(edit queue, 267us) == (1, :not_until(1067us))
  queue.set_rate(none)
  expect queue.settings.rate is none and queue.dequeue(267us) == :not_until(1067us)
  expect burst(edit queue, 1067us) == (3, :empty)
}

test "a very low rate outlasts its correction, for every device" {
  var queue = Uplink<Int>.new(Settings { devices: 4, rate: 1000 })
  expect queue.enqueue(0s, full_size(1), 1, device: 1) == :queued
    and queue.dequeue(0s) == :send(1, 0s)
  expect queue.enqueue(1ms, data_of(0, 100), 0) == :queued
  queue.set_rate(none)
  expect queue.dequeue(2ms) == :not_until(12s) and queue.dequeue(12s) == :send(0, 11_999ms)
}

test "a rate that's set later only catches up to when the waiting packets came" {
  var queue = Uplink<Int>.new()
  expect offer(edit queue, data_of(0, 125), 0, 20, at: 10ms) == 20
  expect queue.dequeue(10_100us) == :send(0, 100us)
  queue.set_rate(5_000_000)
  expect burst(edit queue, 10_300us) == (2, :not_until(10_400us))
}

test "setting the same rate again rounds up too" {
  var queue = Uplink<Int>.new(Settings { rate: 3_000_000 })
  expect offer(edit queue, data_of(0, 100), 0, 4) == 4
  for (now, next) in [(0us, 267us), (267us, 534us), (534us, 801us)] {
    expect burst(edit queue, now) == (1, :not_until(next))
    queue.set_rate(3_000_000)
  }
}

test "waiting for the line counts as delay, and a drop takes none of its time" {
  times = times_of(Settings { rate: 1_000_000 }, List.filled(30, 1500))
  expect times.sent == List.filled_by(27, n => n * 12_000)
  expect times.dropped == [120_000, 228_000, 300_000]
}

test "a marked packet takes its time like any other" {
  var queue = Uplink<Int>.new(Settings { rate: 1_000_000 })
  for item in 0..30 {
    _ = queue.enqueue(0s, Header { ..full_size(0), kind: :markable_data }, item)
  }

  for n in 0..10 {
    expect burst(edit queue, n * 12ms) == (1, :not_until((n + 1) * 12ms))
  }

  expect queue.dequeue(120ms) == :mark(10, 120ms) and queue.dequeue(120ms) == :not_until(132ms)
}

test "the costliest packets are paced exactly at the slowest rate and the fastest" {
  expect Rate.of(999) is none and Rate.of(100_000_000_001) is none
  mtu = 1 << 31
  (rate, expected) = each(
    (1000, [0, 18_969_441_152_000, 37_938_882_304_000]),
    (100_000_000_000, [0, 189_695, 379_389]),
  )

  settings = Settings { mtu, overhead: 256, cells: true, rate }
  expect times_of(settings, [mtu, mtu, mtu]).sent == expected[..]
}

const latest_time = (1 << 60) * 1us

test "the longest catch_up reaches back only to when the queue was last empty" {
  var queue = Uplink<Int>.new(Settings { rate: 1_000_000, catch_up: latest_time, target: 1h })
  expect offer(edit queue, data_of(0, 125), 0, 20, at: 1s) == 20
  expect burst(edit queue, 1010ms) == (11, :not_until(1011ms))
}

test "the time given gets a packet, even if it's the latest there is" {
  var queue = Uplink<Int>.new(Settings { rate: 1000 })
  expect offer(edit queue, full_size(0), 0, 2, at: latest_time - 1s) == 2
  expect burst(edit queue, latest_time - 1s) == (1, :not_until(latest_time))
  expect queue.dequeue(latest_time) == :send(1, 1s)
}

const dsl = Settings { rate: 5_000_000, overhead: 10, cells: true }

test "tiny packets and large ones get equal shares of the line" {
  devices = each(2, 1)
  senders = [
    Sender { device: 0, size: 40, period: 200us },
    Sender { device: devices - 1, size: 1500, period: 2ms },
  ]

  reports = play(Settings { ..dsl, devices }, senders, ties: :first_sender)
  expect is_within_a_percent(reports[0].sent * 106, 6_250_000)
  expect is_within_a_percent(reports[1].sent * 1696, 6_250_000)
}

test "a game waits for about one packet of an upload, even with a coarse timer" {
  (timer, longest_wait) = each<(Timer, Duration)>((:on_time, 2714us), (:ticks(1ms), 4ms))
  game_at = each(0, 1)  // This decides who comes first in a tie.
  var senders: List<Sender> = [Sender { device: 1, size: 1500, period: 2ms }]
  senders.insert(game_at, Sender { device: 0, size: 100, period: 16_667us })
  reports = play(Settings { ..dsl, devices: 2 }, senders, timer: timer, ties: :first_sender)
  game = reports[game_at]
  expect game.lost == 0 and game.sent == 1200 and game.longest_wait <= longest_wait
  expect is_within_a_percent(game.sent * 159 + reports[1 - game_at].sent * 1696, 12_500_000)
}
