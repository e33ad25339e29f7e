// Times two hours of a busy household's traffic on a 20 Mbit/s line, with the default settings.
// An argument gives another number of seconds. The digest covers every answer, so two builds that
// print the same one did the same thing.
import uplink { Uplink }
import uplink/wire
import ./traffic { Traffic, line_bits_per_second }

// Long enough that the branch predictor can't learn it by heart.
const stretch = 10s

type Gateway {
  queue: Uplink<u32> = Uplink<u32>.new(),
  line_free_at: Duration = 0s,
  tally: Tally = Tally {},
}

data Tally {
  sent: Int = 0,
  marked: Int = 0,
  dropped: Int = 0,
  thinned: Int = 0,
  refused: Int = 0,
  digest: u64 = 0,
}

fn Tally.note(edit self, item: u32, waited: Duration = 0s) {
  @digest = (@digest *% 5) +% u64(item) +% u64.wrap(waited.micros())
}

// A packet's item is its position in the traffic.
fn Gateway.play(edit self, traffic: Traffic, start: Duration) {
  for item, packet in traffic.packets {
    now = start + Int(packet.micros) * 1us
    @send_until(now, traffic)
    bytes = traffic.bytes[packet.start..Int(packet.start) + packet.size]
    match @queue.enqueue(now, wire.read_header(bytes), u32(item)) {
      :queued => {}
      :replaced(older) => {
        @tally.thinned += 1
        @tally.note(older)
      }
      :refused(refused, _) => {
        @tally.refused += 1
        @tally.note(refused)
      }
    }
  }
}

fn Gateway.send_until(edit self, now: Duration, traffic: Traffic) {
  while @line_free_at < now {
    match @queue.dequeue(@line_free_at) {
      :empty => @line_free_at = now
      :not_until(_) => panic("there's no rate")
      :send(item, waited) => @send(traffic, item, waited)
      :mark(item, waited) => {
        @tally.marked += 1
        @send(traffic, item, waited)
      }
      :drop(item, waited) => {
        @tally.dropped += 1
        @tally.note(item, waited)
      }
    }
  }
}

fn Gateway.send(edit self, traffic: Traffic, item: u32, waited: Duration) {
  @tally.sent += 1
  @tally.note(item, waited)
  bits = 8 * Int(traffic.packets[item].size)
  @line_free_at += (bits / (line_bits_per_second / 1_000_000)) * 1us
}

fn main() {
  seconds = match Env.args() {
    [] => 7200
    [arg, ..] => arg.to_int() else panic("the argument is a number of seconds")
  }

  duration = seconds * 1s
  var traffic = Traffic(min(stretch, duration), seed: 1), gateway = Gateway {}, packets = 0
  started = Clock.monotonic()
  for repeat in 0..duration / traffic.duration {
    gateway.play(traffic, traffic.duration * repeat)
    traffic.renumber_short_flows()
    packets += traffic.packets.size
  }

  elapsed = Clock.monotonic() - started
  Tally { sent, marked, dropped, thinned, refused, digest } = gateway.tally
  if sent + dropped + thinned + refused + gateway.queue.size != packets {
    panic("a packet went missing")
  }

  Console.print("{packets} packets: {sent} sent, {marked} of them marked, {dropped} dropped")
  Console.print("{thinned} thinned, {refused} refused, digest {digest}")
  nanoseconds = elapsed.float_seconds() * 1e9 / F64(packets)
  Log.line("{elapsed}, or {nanoseconds.to_fixed(2)} ns a packet")
}
