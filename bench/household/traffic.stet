// Draws the packets that a busy household sends in a few seconds.
import random
import uplink/wire

pub const line_bits_per_second = 20_000_000

// Of the line's 2.5 MB a second, the other senders take about 1.06. The uploads ask for 5% more
// than the rest.
const upload_gap = 11_900us

// A packet's bytes are at `start` in Traffic.bytes. Only headers are stored, and whatever follows
// one serves as its payload.
pub data Packet { micros: u32, start: u32, size: u16 }

// The packets of one short flow, by where their bytes start.
data ShortFlow { starts: List<u32> = [] }

pub type Traffic {
  pub readonly duration: Duration,
  // In order of arrival.
  pub readonly packets: List<Packet> = [],
  pub readonly bytes: List<u8> = [],
  short_flows: List<ShortFlow> = [],
  rng: random.Rng,
}

type Content = payload(Bool) | short_payload(Size) | ack(wire.Ack)
data Draft { time: Duration, flow: u16, size: Size, content: Content }

pub fn Traffic.new(duration: Duration, seed: Int) -> Traffic {
  var rng = random.new(seed), drafts = List<Draft>()
  for _ in 0..4 { draw_game(edit drafts, edit rng, duration) }
  for _ in 0..2 { draw_call(edit drafts, edit rng, duration) }
  for n in 0..12 {
    draw_upload(edit drafts, edit rng, duration, heeds_marks: n % 2 == 0)
  }

  for _ in 0..8 { draw_download(edit drafts, edit rng, duration) }
  short_flows = duration / 10ms
  for n in 0..short_flows { draw_short_flow(edit drafts, edit rng, duration, n) }

  drafts.retain(draft => draft.time < duration)
  drafts.sort_by_int(draft => draft.time.micros())
  var traffic = Traffic { duration, short_flows: List.filled(short_flows, ShortFlow {}), rng }
  for draft in drafts { traffic.add(draft) }
  traffic.bytes.grow_by(1500, 0)
  traffic
}

fn Traffic.add(edit self, draft: Draft) {
  start = u32(@bytes.size)
  @packets.push(Packet { micros: u32(draft.time.micros()), start, size: u16(draft.size) })
  match draft.content {
    :payload(heeds_marks) => @bytes.extend(wire.data_header(draft.flow, 1, start, heeds_marks))
    :short_payload(n) => {
      @short_flows[n].starts.push(start)
      @bytes.extend(wire.data_header(draft.flow, 1, start, false))
    }
    :ack(ack) => @bytes.extend(wire.ack_packet(draft.flow, ack))
  }
}

// Gives each short flow another number, so that they're new each time that the traffic is played.
pub fn Traffic.renumber_short_flows(edit self) {
  for short_flow in @short_flows {
    flow = any_flow(edit @rng)
    for start in short_flow.starts { @bytes.store_be16(start + 2, flow) }
  }
}

fn any_flow(edit rng: random.Rng) -> u16 { u16(rng.below(1 << 16)) }

// Returns a time within half of `mean` from it.
fn about(edit rng: random.Rng, mean: Duration) -> Duration {
  mean / 2 + rng.below(mean.micros() + 1) * 1us
}

fn draw_game(edit drafts: List<Draft>, edit rng: random.Rng, duration: Duration) {
  flow = any_flow(edit rng)
  gap = 1s / rng.between(60, 128)
  var time = about(edit rng, gap)
  while time < duration {
    drafts.push(Draft { time, flow, size: rng.between(60, 250), content: :payload(false) })
    time += gap
  }
}

fn draw_call(edit drafts: List<Draft>, edit rng: random.Rng, duration: Duration) {
  flow = any_flow(edit rng)
  var time = about(edit rng, 2ms)
  while time < duration {
    size = rng.between(200, 1200)
    drafts.push(Draft { time, flow, size, content: :payload(false) })
    time += 8s * size / 2_000_000
  }
}

fn draw_upload(
  edit drafts: List<Draft>,
  edit rng: random.Rng,
  duration: Duration,
  heeds_marks: Bool,
) {
  flow = any_flow(edit rng)
  var time = about(edit rng, upload_gap)
  while time < duration {
    drafts.push(Draft { time, flow, size: 1500, content: :payload(heeds_marks) })
    time += about(edit rng, upload_gap)
  }
}

// 2,500 acknowledgments a second, in bursts that average 8.5.
fn draw_download(edit drafts: List<Draft>, edit rng: random.Rng, duration: Duration) {
  flow = any_flow(edit rng)
  connection = u32.wrap(rng.next())
  var time = about(edit rng, 3400us), received: u32 = 0
  while time < duration {
    for n in 0..rng.between(1, 16) {
      received += 2
      arrived_after = if rng.chance(0.02) { u64(rng.between(1, 7)) } else { 0 }
      ack = wire.Ack {
        connection,
        first_missing: received,
        arrived_after,
        send_limit: received + 999,
      }

      drafts.push(Draft { time: time + n * 2us, flow, size: wire.ack_size, content: :ack(ack) })
      if arrived_after != 0 { received += 2 }
    }

    time += about(edit rng, 3400us)
  }
}

fn draw_short_flow(edit drafts: List<Draft>, edit rng: random.Rng, duration: Duration, n: Size) {
  flow = any_flow(edit rng)
  var time = rng.below(duration.micros()) * 1us
  for _ in 0..rng.between(1, 10) {
    drafts.push(Draft { time, flow, size: rng.between(60, 1500), content: :short_payload(n) })
    time += about(edit rng, 1ms)
  }
}
