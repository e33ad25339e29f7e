// How an acknowledgment's flags bear on thinning.
import uplink { Settings, Uplink }
import uplink/wire { Ack }
import ./helpers { flagged_ack, full_size }

test "an acknowledgment that heeds marks is only thinned with another like it" {
  (older, newer) = each<(u8, u8)>((1, 1), (0, 1), (1, 0), (3, 3), (5, 5))
  var queue = Uplink<Int>.new(Settings { devices: 4 })
  expect queue.enqueue(0s, flagged_ack(7, 10, older), 0) == :queued
  expect queue.enqueue(0s, flagged_ack(7, 11, newer), 1)
    == if (older, newer) == (1, 1) { :replaced(0) } else { :queued }
}

test "beside two uploads, a download that heeds marks gets every answer that a plain one does" {
  var plain = Uplink<Int>.new(Settings { devices: 4, rate: 1_000_000 })
  var heeding = copy plain, now = 0s
  while now < 20s {
    item = now.micros()
    if item % 500 == 0 {
      expect heeding.enqueue(now, flagged_ack(0, item, flags: 1), item)
        == plain.enqueue(now, flagged_ack(0, item, flags: 0), item)
    }

    for device in 1..=2 {
      if item % 12_000 != 0 { break }
      header = full_size(device)
      expect heeding.enqueue(now, header, item + device, device)
        == plain.enqueue(now, header, item + device, device)
    }

    var next = (item + 1).round_up(500) * 1us
    loop {
      departure = plain.dequeue(now)
      expect heeding.dequeue(now) == departure
      if departure is :not_until(time) { next = min(next, time) }
      if departure is :empty | :not_until(_) { break }
    }

    now = next
  }
}

test "whatever its flags and size, an acknowledgment is thinned just when nothing is lost" {
  (older_padding, newer_padding) = (each("", "?"), each("", "?"))
  var queue = Uplink<Int>.new(Settings { flows: 1 })
  for older in 0..256 {
    for newer in 0..256 {
      for (flags, padding) in [(older, older_padding), (newer, newer_padding)] {
        var packet = wire.ack_packet(0, Ack { connection: 1, first_missing: 1, send_limit: 9 })
        packet[1] = u8(flags)
        _ = queue.enqueue(0s, wire.read_header(concat([packet[..], padding])), flags)
      }

      // The only flag whose meaning the queue knows, and that's safe to say once, is 1.
      is_repeated = older == newer and older <= 1 and older_padding + newer_padding == ""
      expect queue.size == if is_repeated { 1 } else { 2 }
      while queue.size > 0 { _ = queue.dequeue(0s) }
    }
  }
}
