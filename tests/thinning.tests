// Which acknowledgments are thinned, and which stay.
import uplink { Settings, Uplink }
import uplink/wire { Ack, Header }
import ./helpers { ack, data_of, drain, flagged_ack, full_size, game_packet, offer, small }

test "a run of acknowledgments leaves as its newest" {
  var queue = small()
  expect queue.enqueue(0ms, ack(1, 10), 0) == :queued
  expect queue.enqueue(1ms, ack(1, 12), 1) == :replaced(0)
  expect queue.enqueue(2ms, ack(1, 12), 2) == :replaced(1)
  expect queue.dequeue(5ms) == :send(2, 3ms)

  // One that has been sent is out of reach.
  expect queue.enqueue(6ms, ack(1, 14), 3) == :queued
}

test "an acknowledgment stays if the next packet doesn't say all that it says" {
  var queue = small()
  _ = queue.enqueue(0s, ack(1, 10), 0)
  next = each(ack(1, 9), ack(1, 11, send_limit: 999), ack(2, 11), game_packet(1), Header {
    ..ack(1, 11),
    kind: :opaque_ack,
  })

  expect queue.enqueue(0s, next, 1) == :queued
  expect drain(edit queue) == [0, 1]
}

test "flows whose numbers end in the same byte thin only their own acknowledgments" {
  var queue = Uplink<Int>.new()
  expect queue.enqueue(0s, ack(1, 10), 0) == :queued
    and queue.enqueue(0s, ack(257, 11), 1) == :queued
  expect queue.enqueue(0s, ack(1, 12), 2) == :replaced(0)
  expect queue.enqueue(0s, ack(257, 13), 3) == :replaced(1)
  expect drain(edit queue) == [2, 3]
}

test "a slot that an acknowledgment has left doesn't stand in for it" {
  var queue = small(1)
  _ = queue.enqueue(0s, ack(1, 10), 0)
  expect drain(edit queue) == [0]
  expect queue.enqueue(0s, data_of(each(1, 2), 28), 1) == :queued
  expect queue.enqueue(0s, ack(1, 11), 2) == :refused(2, :no_room)
}

test "data and opaque acknowledgments are never replaced" {
  var queue = small()
  _ = queue.enqueue(0s, each(game_packet(1), Header { ..ack(1, 10), kind: :opaque_ack }), 0)
  expect queue.enqueue(0s, ack(1, 11), 1) == :queued
}

test "an acknowledgment with data behind it keeps its place" {
  var queue = small()
  for item, header in [ack(1, 10), full_size(1), ack(1, 11), ack(1, 12), full_size(1)] {
    _ = queue.enqueue(0s, header, item)
  }

  expect drain(edit queue) == [0, 1, 3, 4]
}

test "a full queue still takes an acknowledgment that replaces one" {
  var queue = small(1)
  _ = queue.enqueue(0s, ack(1, 10), 0)
  expect queue.enqueue(0s, ack(1, 9), 1) == :refused(1, :no_room)
  expect queue.enqueue(0s, Header { ..ack(1, 11), size: 1501 }, 2) == :refused(2, :over_mtu)
  expect queue.enqueue(0s, ack(1, 11), 3) == :replaced(0)
  expect drain(edit queue) == [3]
}

test "acknowledgments are thinned while the line is busy" {
  var queue = Uplink<Int>.new(Settings { rate: 1_000_000 })
  expect offer(edit queue, full_size(0), 0, 1) == 1
  expect queue.dequeue(0s) == :send(0, 0s)
  expect queue.enqueue(1ms, ack(1, 1), 1) == :queued and queue.dequeue(1ms) == :not_until(12ms)
  expect queue.enqueue(2ms, ack(1, 2), 2) == :replaced(1)
  expect queue.dequeue(12ms) == :send(2, 10ms)
}

test "an acknowledgment that heeds marks is only thinned with another like it" {
  (older, newer) = each<(u8, u8)>((1, 1), (0, 1), (1, 0), (3, 3), (5, 5))
  var queue = Uplink<Int>.new(Settings { devices: 4 })
  expect queue.enqueue(0s, flagged_ack(7, 10, older), 0) == :queued
  expect queue.enqueue(0s, flagged_ack(7, 11, newer), 1)
    == if (older, newer) == (1, 1) { :replaced(0) } else { :queued }
}

test "beside two uploads, a download that heeds marks gets every answer that a plain one does" {
  var plain = Uplink<Int>.new(Settings { devices: 4, rate: 1_000_000 })
  var heeding = copy plain, now = 0s
  while now < 20s {
    item = now.micros()
    if item % 500 == 0 {
      expect heeding.enqueue(now, flagged_ack(0, item, flags: 1), item)
        == plain.enqueue(now, flagged_ack(0, item, flags: 0), item)
    }

    for device in 1..=2 {
      if item % 12_000 != 0 { break }
      header = full_size(device)
      expect heeding.enqueue(now, header, item + device, device)
        == plain.enqueue(now, header, item + device, device)
    }

    var next = (item + 1).round_up(500) * 1us
    loop {
      departure = plain.dequeue(now)
      expect heeding.dequeue(now) == departure
      if departure is :not_until(time) { next = min(next, time) }
      if departure is :empty | :not_until(_) { break }
    }

    now = next
  }
}

test "whatever its flags and size, an acknowledgment is thinned just when nothing is lost" {
  (older_padding, newer_padding) = (each("", "?"), each("", "?"))
  var queue = Uplink<Int>.new(Settings { flows: 1 })
  for older in 0..256 {
    for newer in 0..256 {
      for (flags, padding) in [(older, older_padding), (newer, newer_padding)] {
        var packet = wire.ack_packet(0, Ack { connection: 1, first_missing: 1, send_limit: 9 })
        packet[1] = u8(flags)
        _ = queue.enqueue(0s, wire.read_header(concat([packet[..], padding])), flags)
      }

      // The only flag whose meaning the queue knows, and that's safe to say once, is 1.
      is_repeated = older == newer and older <= 1 and older_padding + newer_padding == ""
      expect queue.size == if is_repeated { 1 } else { 2 }
      while queue.size > 0 { _ = queue.dequeue(0s) }
    }
  }
}
