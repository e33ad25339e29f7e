import ./tests/helpers { ack, data_of, drain, four_devices, full_size, game_packet, offer, small }

test "a packet comes back with the time that it waited" {
  var queue = Uplink<Text>.new()
  expect queue.dequeue(0s) == :empty
  expect queue.enqueue(2ms, game_packet(65_535), "move") == :queued
  expect queue.dequeue(9ms) == :send("move", 7ms)
  expect queue.dequeue(9ms) == :empty
}

test "uploads take turns, each in order, and a game goes ahead of them" {
  var queue = small()
  _ = offer(edit queue, full_size(1), 10, 13)
  _ = offer(edit queue, full_size(2), 20, 23)
  expect [queue.dequeue(0s), queue.dequeue(0s)] == [:send(10, 0s), :send(20, 0s)]
  _ = offer(edit queue, game_packet(3), 30, 32)
  expect drain(edit queue) == [30, 31, 11, 21, 12, 22]
}

test "short flows that follow one another don't shut out a game and an upload" {
  (game_item, upload_item, short_item) = (0, 1, 2)
  var queue = Uplink<Int>.new(), now = 0s, game_waits = List<Duration>(), uploaded = 0
  _ = queue.enqueue(now, full_size(1), upload_item)
  _ = queue.enqueue(now, full_size(2), short_item)

  // The line sends 5 Mbit/s, and each packet that leaves is followed by its sender's next. One
  // sender uses a new flow every time, and the game sends about 60 packets a second.
  for step in 0..1000 {
    if step % 8 == 0 { _ = queue.enqueue(now, game_packet(0), game_item) }
    :send(item, waited) = queue.dequeue(now) else panic("no flow has a standing queue")
    if item == game_item {
      game_waits.push(waited)
    } else if item == upload_item {
      uploaded += 1
      _ = queue.enqueue(now, full_size(1), upload_item)
    } else {
      _ = queue.enqueue(now, full_size(3 + step), short_item)
    }

    now += if item == game_item { 160us } else { 2400us }
  }

  expect game_waits.size == 125 and game_waits.all(wait => wait < 25ms)
  expect uploaded >= 75
}

test "a sender that cycles through many flows doesn't keep an upload waiting for them all" {
  var queue = Uplink<Int>.new(), ahead = 0
  for flow in 100..600 { _ = queue.enqueue(0s, full_size(flow), flow) }
  _ = drain(edit queue)

  // The upload has had its turn, and the other sender has one packet waiting at a time.
  _ = offer(edit queue, full_size(1), 0, 2)
  expect queue.dequeue(0s) == :send(0, 0s)
  for flow in 100..600 {
    _ = queue.enqueue(0s, full_size(flow), flow)
    if queue.dequeue(0s) == :send(1, 0s) { break }
    ahead += 1
  }

  expect ahead < 10
}

test "a packet that the settings rule out is given back" {
  var queue = small()
  expect queue.enqueue(0s, game_packet(64), 1) == :refused(1, :unknown_flow)
  expect queue.enqueue(0s, data_of(1, 1501), 2) == :refused(2, :over_mtu)
  expect drain(edit queue) == []
}

// Sends a packet every 10 ms until the queue is empty, and lists the drops and marks.
fn signals(edit queue: Uplink<Int>) -> List<Text> {
  var found = List<Text>(), now = queue.time + 10ms
  loop {
    match queue.dequeue(now) {
      :empty => return found
      :not_until(_) => panic("there's no rate")
      :send(_, _) => {}
      :mark(item, _) => found.push("mark {item} at {now}")
      :drop(item, _) => {
        found.push("drop {item} at {now}")
        continue
      }
    }

    now += 10ms
  }
}

test "a standing queue loses packets at a rising pace, from one interval on" {
  var queue = small(128)
  _ = offer(edit queue, full_size(1), 0, 45)
  expect signals(edit queue) == [
    "drop 10 at 110ms", "drop 21 at 210ms", "drop 30 at 290ms", "drop 36 at 340ms",
    "drop 42 at 390ms",
  ]
}

test "a sender that heeds marks gets those instead" {
  var queue = small(128)
  _ = offer(edit queue, Header { ..full_size(1), kind: :markable_data }, 0, 32)
  expect signals(edit queue) == ["mark 10 at 110ms", "mark 20 at 210ms", "mark 28 at 290ms"]
}

test "a burst that clears within an interval loses nothing" {
  var queue = small()
  for _ in 0..5 {
    _ = offer(edit queue, full_size(1), 0, 12)
    expect signals(edit queue) == []
  }
}

test "a stalled line isn't a standing queue until waits have been seen to stay long" {
  var queue = small()
  _ = offer(edit queue, full_size(1), 0, 9)
  expect queue.dequeue(1h) == :send(0, 1h)
  expect queue.dequeue(1h + 99ms) == :send(1, 1h + 99ms)
  expect queue.dequeue(1h + 100ms) == :drop(2, 1h + 100ms)
}

// Returns how many packets are dropped before one is sent, and that one's item.
fn drops_before_send(edit queue: Uplink<Int>, now: Duration) -> (Int, Int) {
  var drops = 0
  loop {
    departure = queue.dequeue(now)
    if departure is :send(item, _) { return (drops, item) }
    expect departure is :drop(_, _)
    drops += 1
  }
}

test "a stalled line saves up drops, and an acknowledgment keeps only an interval's worth" {
  (third, expected) =
    each<(Header, List<(Int, Int)>)>((full_size(1), [(114, 116)]), (ack(1, 10), [(0, 2), (2, 5)]))

  var queue = four_devices()
  for item in 0..200 {
    expect queue.enqueue(0s, if item == 2 { third } else { full_size(1) }, item) == :queued
  }

  expect queue.dequeue(10ms) == :send(0, 10ms) and queue.dequeue(110ms) == :drop(1, 110ms)
  for answer in expected { expect drops_before_send(edit queue, 2110ms) == answer }
}

test "one flow's standing queue costs another flow nothing" {
  var queue = small(128)
  _ = offer(edit queue, full_size(1), 0, 30)
  expect queue.dequeue(10ms) is :send(0, _) and queue.dequeue(110ms) is :drop(1, _)
  _ = offer(edit queue, full_size(2), 100, 105)
  expect queue.dequeue(1s) is :send(100, _)
}

test "acknowledgments are never dropped or marked, however long they wait" {
  var queue = small(1024)
  for item in 0..400 {
    // Each lowers the limit, so none is redundant.
    readable = ack(1, 5, send_limit: u32(1000 - item))
    header = if item % 2 == 0 { readable } else { Header { ..readable, kind: :opaque_ack } }
    expect queue.enqueue(0s, header, item) == :queued
  }

  expect signals(edit queue) == []
}

test "every flow number can have packets waiting at once" {
  flows = 1 << 16
  var queue = Uplink<Int>.new(Settings { capacity: 1 << 18 })
  for item in 0..3 * flows {
    expect queue.enqueue(0s, full_size(item % flows), item) == :queued
  }

  expect drain(edit queue) == List.filled_by(3 * flows, item => item)
}

test "the latest time and the longest interval don't bring a drop forward" {
  end = (1 << 60) * 1us
  var queue = Uplink<Int>.new(Settings { interval: end, flows: 2 })
  _ = offer(edit queue, full_size(1), 0, 9)
  expect queue.dequeue(1s) == :send(0, 1s) and queue.dequeue(end) == :send(1, end)
}

// Passes one packet for each of so many new flows that every id is looked at several times.
fn pass_crowd(edit queue: Uplink<Int>, now: Duration) {
  for flow in 1000..3000 {
    expect queue.enqueue(now, game_packet(flow), flow) == :queued
    expect queue.dequeue(now) == :send(flow, 0s)
  }
}

// Flow 1 has had five drops, and has nothing queued.
fn after_a_slow_spell() -> Uplink<Int> {
  var queue = Uplink<Int>.new()
  _ = offer(edit queue, full_size(1), 0, 45)
  expect signals(edit queue).size == 5
  queue
}

test "a flow keeps its pace while other flows pass, for 16 intervals" {
  // The sixth drop would have come at 433.2 ms, and a new spell's first comes after 110 ms.
  (start, expected) = each(
    (1923ms, "drop 10 at 2.033s, drop 16 at 2.083s, drop 22 at 2.133s"),
    (1924ms, "drop 10 at 2.034s, drop 21 at 2.134s"),
  )

  var queue = after_a_slow_spell()
  pass_crowd(edit queue, start)
  _ = offer(edit queue, full_size(1), 0, 26)
  expect signals(edit queue).join(", ") == expected
}

test "a new flow doesn't pick up the pace of one that had its id" {
  var queue = after_a_slow_spell()
  for flow in 2..600 {
    start = queue.time
    _ = offer(edit queue, full_size(flow), 0, 33)
    expect signals(edit queue)
      == ["drop 10 at {start + 110ms}", "drop 21 at {start + 210ms}", "drop 30 at {start + 290ms}"]
  }

  expect queue.directory.find(1) is none
}

test "a flow keeps its debt while other flows pass" {
  mtu = 100_000  // With this, the whole crowd fits in one round.
  var queue = Uplink<Int>.new(Settings { mtu })
  _ = offer(edit queue, data_of(1, mtu), 10, 13)
  _ = offer(edit queue, data_of(2, mtu), 20, 21)
  expect [queue.dequeue(0s), queue.dequeue(0s)] == [:send(10, 0s), :send(20, 0s)]
  pass_crowd(edit queue, 0s)
  _ = offer(edit queue, data_of(2, mtu), 21, 22)
  expect drain(edit queue) == [11, 21, 12]
}

test "a flow that empties in a slow spell gets a full interval again" {
  var queue = small()
  _ = offer(edit queue, full_size(1), 0, 4)
  expect queue.dequeue(10ms) is :send(0, _) and queue.dequeue(110ms) is :drop(1, _)
  expect drain(edit queue) == [2, 3]
  _ = offer(edit queue, full_size(1), 4, 9)
  expect queue.dequeue(1s) is :send(4, _) and queue.dequeue(1099ms) is :send(5, _)
  expect queue.dequeue(1100ms) is :drop(6, _)
}

test "the largest packets that the settings allow can be queued together" {
  mtu = 1 << 31
  expect Mtu.of(mtu + 1) is none and Mtu.of(1 << 56) is none
  var queue = Uplink<Int>.new(Settings { flows: 2, mtu })
  expect offer(edit queue, data_of(1, mtu), 0, 3) == 3
  expect drain(edit queue) == [0, 1, 2]
}

test "devices count from 0, and there may be up to 256" {
  expect DeviceCount.of(0) is none and DeviceCount.of(257) is none
  count = each(1, 4, 256)
  var queue = Uplink<Int>.new(Settings { flows: 2, devices: count })
  unknown = each(-1, count, 256, Int.min_value(), Int.max_value())
  expect queue.enqueue(0s, game_packet(0), 0, device: unknown) == :refused(0, :unknown_device)
  expect queue.enqueue(0s, game_packet(0), 1, device: count - 1) == :queued
  expect queue.enqueue(0s, game_packet(1), 2) == :queued
  expect drain(edit queue) == [1, 2]
}

test "an unknown device is refused ahead of any other reason, and replaces nothing" {
  var queue = four_devices(each(1, 1024))
  expect queue.enqueue(0s, ack(7, 10), 0, device: 1) == :queued
  for header in [ack(7, 11), data_of(8, 1501), game_packet(4096), game_packet(8)] {
    expect queue.enqueue(0s, header, 1, device: 4) == :refused(1, :unknown_device)
  }

  expect queue.enqueue(0s, ack(7, 11), 2, device: 2) == :replaced(0)
  expect drain(edit queue) == [2]
}

test "devices take turns, and a game goes ahead of its own device's uploads" {
  var queue = four_devices()
  _ = offer(edit queue, full_size(1), 10, 14, device: 1)
  _ = offer(edit queue, full_size(2), 20, 22, device: 2)
  _ = offer(edit queue, full_size(3), 30, 32, device: 2)
  expect [queue.dequeue(0s), queue.dequeue(0s)] == [:send(10, 0s), :send(20, 0s)]
  expect [queue.dequeue(0s), queue.dequeue(0s)] == [:send(11, 0s), :send(30, 0s)]
  _ = offer(edit queue, game_packet(4), 40, 41, device: 2)
  _ = offer(edit queue, game_packet(5), 50, 51, device: 3)
  expect drain(edit queue) == [50, 12, 40, 21, 13, 31]
}

test "a flow that moves leaves its debt behind" {
  (device, expected) = each((1, [20, 11, 21]), (2, [20, 21, 11]))
  var queue = four_devices()
  _ = offer(edit queue, full_size(1), 10, 11, device)
  expect drain(edit queue) == [10]
  _ = offer(edit queue, full_size(2), 20, 21, device: 2)
  _ = offer(edit queue, full_size(1), 11, 12, device: 2)
  _ = offer(edit queue, full_size(3), 21, 22, device: 2)
  expect drain(edit queue) == expected
}

test "a flow that moves keeps its pace of drops" {
  var queue = four_devices()
  _ = offer(edit queue, full_size(1), 0, 45, device: 1)
  expect signals(edit queue).size == 5
  pass_crowd(edit queue, 1923ms)
  _ = offer(edit queue, full_size(1), 0, 26, device: 2)
  expect signals(edit queue) == ["drop 10 at 2.033s", "drop 16 at 2.083s", "drop 22 at 2.133s"]
}

test "a packet costs its size and overhead, at least a frame, in whole cells" {
  sizes = [28, 39, 46, 47, 1500]
  ethernet = Settings { overhead: 18, min_frame: 64 }
  expect sizes.map(size => Settings {}.cost(size)) == [28, 39, 46, 47, 1500]
  expect sizes.map(size => ethernet.cost(size)) == [64, 64, 64, 65, 1518]
  expect sizes.map(size => Settings { ..ethernet, cells: true }.cost(size))
    == [106, 106, 106, 106, 1696]
  expect [38, 39].map(size => Settings { overhead: 10, cells: true }.cost(size)) == [53, 106]
  expect Framing.of(-1) is none and Framing.of(256) == 256 and Framing.of(257) is none
}

test "flows and devices take turns by cost, even without a rate" {
  devices = each(1, 2)
  var queue = Uplink<Int>.new(Settings { mtu: 200, overhead: 100, devices })
  _ = offer(edit queue, data_of(1, 200), 10, 13)
  _ = offer(edit queue, data_of(2, 20), 20, 26, device: devices - 1)

  // A turn is 300, and each small packet costs 120.
  expect drain(edit queue) == [10, 20, 21, 22, 11, 23, 24, 12, 25]
}

test "the largest packet, and the backlog that makes a flow slow, go by size" {
  var queue = Uplink<Int>.new(Settings { overhead: 256, cells: true })
  expect queue.enqueue(0s, data_of(2, 1501), 0) == :refused(0, :over_mtu)

  // The second packet has 1,500 or 1,600 bytes behind it.
  (count, second) = each((17, Departure<Int>.send(1, 1s)), (18, Departure<Int>.drop(1, 1s)))
  _ = offer(edit queue, game_packet(1), 0, count)
  expect queue.dequeue(10ms) == :send(0, 10ms) and queue.dequeue(1s) == second
}

test "the costliest packets that the settings allow take turns" {
  mtu = 1 << 31
  var queue = Uplink<Int>.new(Settings { flows: 2, mtu, overhead: 256, cells: true })
  for flow in 0..2 {
    _ = offer(edit queue, data_of(flow, mtu), 10 * flow, 10 * flow + 2)
  }

  expect drain(edit queue) == [0, 10, 1, 11]
}
