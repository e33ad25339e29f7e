// Times a packet's whole trip: reading its header, enqueue, and dequeue if it gets that far.
import random
import uplink { Settings, Uplink }
import uplink/wire

const packets = 20_000_000
const samples = 1 << 16

data Load {
  title: Text,
  capacity: u32 = 1024,
  flows: Int,
  // How many packets arrive for every 4 that are sent.
  arrivals: Int = 4,
  is_acks: Bool = false,
}

// Packets of the same few bytes would flatter the branch predictor, so they're drawn in advance.
fn draw_packets(load: Load) -> List<List<u8>> {
  var rng = random.new(1)
  List.filled_by(samples, at => {
    flow = u16(rng.below(load.flows))
    if load.is_acks {
      ack = wire.Ack { connection: 1, first_missing: u32(at), send_limit: u32(at + 100) }
      return copy wire.ack_packet(flow, ack)[..]
    }

    var packet = copy wire.data_header(flow, 1, u32(at), rng.chance(0.5))[..]
    packet.grow_to(rng.between(60, 200), 0)
    packet
  })
}

fn measure(load: Load) {
  traffic = draw_packets(load)
  var queue = Uplink<u32>.new(Settings { capacity: load.capacity, mtu: 200 })
  var arrived = 0, sent = 0, dropped = 0, thinned = 0, refused = 0, now = 0s
  start = Clock.monotonic()
  while arrived < packets {
    for _ in 0..load.arrivals {
      match queue.enqueue(now, wire.read_header(traffic[arrived % samples]), u32(arrived)) {
        :queued => {}
        :replaced(_) => thinned += 1
        :refused(_, _) => refused += 1
      }

      arrived += 1
    }

    until = now + 400us
    while now < until {
      match queue.dequeue(now) {
        :empty => {}
        :not_until(_) => panic("there's no rate")
        :send(_, _) | :mark(_, _) => sent += 1
        :drop(_, _) => {
          dropped += 1
          continue
        }
      }

      now += 100us
    }
  }

  nanoseconds = (Clock.monotonic() - start).float_seconds() * 1e9 / F64(arrived)
  if sent + dropped + thinned + refused + queue.size != arrived { panic("a packet went missing") }
  Console.print(
    "{load.title.pad_end(32)}{nanoseconds.to_fixed(1).pad_start(6)} ns   {sent} sent, {dropped} dropped, {thinned} thinned, {refused} refused"
  )
}

fn main() {
  measure(Load { title: "16 flows, keeping up", flows: 16 })
  measure(Load { title: "16 flows, overloaded", flows: 16, arrivals: 6 })
  measure(Load { title: "4 flows of acks, overloaded", flows: 4, arrivals: 16, is_acks: true })
  measure(Load { title: "1,000 flows, keeping up", flows: 1000 })
  measure(Load { title: "65,536 flows, keeping up", flows: 1 << 16 })
  measure(Load {
    title: "65,536 flows, a million slots",
    flows: 1 << 16,
    arrivals: 6,
    capacity: 1 << 20,
  })
}
