// Runs random traffic through the queue. Each answer is compared with the plain version's, and the
// whole history is held to the rules, without regard to how either version works.
import random
import uplink { Departure, Settings, Uplink }
import uplink/wire { Ack, Header, Kind }
import ../bench/household/traffic as household
import ./plain { Plain, cost_of, says_all_of }

type Fate = waiting | refused | replaced(Int) | left
data Packet { header: Header, arrived: Duration, fate: Fate }
data Wait { until: Duration, length: Duration }
data Sent { at: Duration, cost: Int }

type Trial {
  settings: Settings,
  queue: Uplink<Int>,
  plain: Plain,
  now: Duration = 0s,
  // A packet's item is its position here.
  packets: List<Packet> = [],
  // For each flow, the packet that left last and the waits of all that have left.
  latest: Map<u16, Int> = Map(),
  waits: Map<u16, List<Wait>> = Map(),
  outcomes: Map<Text, Int> = Map(),
  // What's been sent or marked since the rate last changed.
  sent: List<Sent> = [],
  // The time that the queue gave, if no packet has been sent since.
  promised: Duration? = none,
}

fn Trial.new(settings: Settings) -> Trial {
  Trial { settings, queue: Uplink<Int>.new(settings), plain: Plain(settings) }
}

fn Trial.arrive(edit self, header: Header, device: Int = 0) {
  item = @packets.size
  arrival = @queue.enqueue(@now, header, item, device)
  expect arrival == @plain.enqueue(@now, header, item, device)
  @outcomes.increment(arrival.name)
  @packets.push(Packet { header, arrived: @now, fate: :waiting })
  match arrival {
    :queued => {}
    :refused(given_back, _) => {
      expect given_back == item
      @settle(item, :refused)
    }
    :replaced(older) => {
      expect older < item and says_all_of(header, @packets[older].header)
      @settle(older, :replaced(item))
    }
  }

  expect @queue.size <= @settings.capacity
}

fn Trial.depart(edit self) -> ignorable Departure<Int> {
  departure = @queue.dequeue(@now)
  expect departure == @plain.dequeue(@now)
  @outcomes.increment(departure.name)
  if departure is :not_until(time) {
    expect @queue.size > 0 and time > @now and time == (@promised else time)
    @promised = time
    return departure
  }

  :send(item, waited) | :mark(item, waited) | :drop(item, waited) = departure else {
    expect @queue.size == 0
    return departure
  }

  @settle(item, :left)
  Packet { header, arrived, .. } = @packets[item]
  expect waited == @now - arrived
  expect item > (@latest.get(header.flow) else -1)
  @latest[header.flow] = item
  @waits.get_or_insert(header.flow, []).push(Wait { until: @now, length: waited })

  if departure is :send(_, _) | :mark(_, _) {
    expect @now >= (@promised.take() else @now)
    @sent.push(Sent { at: @now, cost: cost_of(@settings, header.size) })
  }

  if departure is :mark(_, _) {
    expect header.kind == :markable_data and @has_stayed_slow(header.flow)
  }

  if departure is :drop(_, _) {
    expect header.kind == :droppable_data and @has_stayed_slow(header.flow)
  }

  departure
}

fn Trial.set_rate(edit self, rate: uplink.Rate?) {
  if rate != @settings.rate {
    @expect_pace()
    @sent.clear()
  }

  @settings.rate = rate
  @queue.set_rate(rate)
  @plain.set_rate(rate)
  expect @queue.settings == @settings
}

// From any packet up to any later one, the rate allows for all but that last.
fn Trial.expect_pace(self) {
  rate = @settings.rate else return
  for last, end in @sent {
    var bits = 0
    for start in reverse @sent[..last] {
      bits += 8 * start.cost
      expect bits * 1_000_000 <= rate * (end.at - start.at + @settings.catch_up).micros()
    }
  }
}

// No packet comes back twice.
fn Trial.settle(edit self, item: Int, fate: Fate) {
  expect @packets[item].fate == :waiting
  @packets[item].fate = fate
}

fn Trial.has_stayed_slow(self, flow: u16) -> Bool {
  for wait in reverse @waits[flow] {
    if wait.length <= @settings.target { return false }
    if @now - wait.until >= @settings.interval { return true }
  }

  false
}

// Every packet has come back, and what a replaced acknowledgment said went out in the end.
fn Trial.finish(edit self) {
  while @queue.size > 0 {
    @now += 1ms
    if @depart() is :not_until(time) { @now = time }
  }

  @expect_pace()
  for packet in @packets {
    var heir = packet
    while heir.fate is :replaced(item) { heir = @packets[item] }
    expect heir.fate != :waiting
    if packet.fate is :replaced(_) {
      expect heir.fate == :left and says_all_of(heir.header, packet.header)
    }
  }
}

// Only a queue that has had a rate can answer `not_until`.
fn Trial.expect_every_outcome(self, is_paced: Bool = false) {
  var names: List<Text> = ["queued", "replaced", "refused", "empty", "send", "mark", "drop"]
  if is_paced { names.push("not_until") }
  for name in names { expect (@outcomes.get(name) else 0) >= 50 }
}

// Flow 0 mostly has acknowledgments, and flow 1 data. The last flow's number is out of range, if
// the settings leave any such number.
fn random_header(edit rng: random.Rng, settings: Settings, progress: u32) -> Header {
  numbers = if rng.chance(0.7) { 2 } else { min(settings.flows + 1, 1 << 16) }
  flow = u16(rng.below(numbers))
  kind: Kind = if rng.chance(if flow == 0 { 0.8 } else { 0.15 }) {
    if rng.chance(0.1) { :opaque_ack } else { :ack(random_ack(edit rng, progress)) }
  } else if rng.chance(0.5) {
    :markable_data
  } else {
    :droppable_data
  }

  size = if rng.chance(0.5) {
    12 + rng.below(settings.mtu - 10)
  } else {
    [28, settings.mtu][rng.below(2)]
  }

  Header { flow, size, kind }
}

// A flow mostly keeps to one device, but may name any other, or one that's out of range.
fn random_device(edit rng: random.Rng, settings: Settings, flow: u16) -> Int {
  if rng.chance(0.01) { return [-1, Int(settings.devices)][rng.below(2)] }
  if rng.chance(0.2) { rng.below(settings.devices) } else { Int(flow) % settings.devices }
}

// Acknowledgments mostly move forward, but any part of one may go back.
fn random_ack(edit rng: random.Rng, progress: u32) -> Ack {
  Ack {
    connection: u32(rng.chance(0.05)),
    first_missing: progress + u32(rng.below(4)),
    arrived_after: if rng.chance(0.3) { rng.next() >> rng.below(64) } else { 0 },
    send_limit: progress + u32(rng.below(4)),
    marks_seen: u32(rng.chance(0.05)),
    heeds_marks: rng.chance(0.2),
  }
}

fn small_settings(capacity: u32, devices: Size) -> Settings {
  Settings { target: 2ms, interval: 10ms, capacity, flows: 6, mtu: 200, devices }
}

// The load changes every so often, so that queues build up, stand and drain.
fn run(seed: Int, settings: Settings, steps: Int) -> Trial {
  var trial = Trial(settings), rng = random.new(seed), load = 0.7
  for step in 0..steps {
    if rng.chance(0.01) { load = 0.3 + 0.5 * rng.float() }
    trial.now += if rng.chance(0.002) { 200ms } else { rng.below(3) * 500us }
    if rng.chance(load) {
      header = random_header(edit rng, settings, u32(step))
      trial.arrive(header, random_device(edit rng, settings, header.flow))
    } else {
      trial.depart()
    }
  }

  trial.finish()
  trial
}

type SmallCapacity = u32 where 1 <= it <= 80

test "any traffic keeps the rules" (seed: Int, capacity: SmallCapacity) {
  for devices in [1, 3] {
    expect run(seed, small_settings(capacity, devices), 600).queue.size == 0
  }
}

data Frames { overhead: uplink.Framing, min_frame: uplink.Framing, cells: Bool }

fn Frames.settings(self, devices: Size) -> Settings {
  Settings {
    ..small_settings(64, devices),
    overhead: @overhead,
    min_frame: @min_frame,
    cells: @cells,
  }
}

test "any traffic keeps the rules, however the line frames it" (seed: Int, frames: Frames) {
  for devices in [1, 3] {
    expect run(seed, frames.settings(devices), 600).queue.size == 0
  }
}

test "a long run keeps the rules, and has every outcome many times" {
  trial = run(each(1, 2, 3), small_settings(64, devices: each(1, 2)), steps: 20_000)
  trial.expect_every_outcome()
}

// With most of these, a packet takes about as long as the pauses between calls.
fn random_rate(edit rng: random.Rng) -> uplink.Rate? {
  match rng.below(10) {
    0 => none
    1 => rng.between(1000, 100_000_000_000)
    2 => rng.between(1000, 100_000)
    else => rng.between(500_000, 8_000_000)
  }
}

// The caller asks early, on time and late, and changes the rate now and then. A twin gets the same
// calls, but is never asked early.
fn run_paced(seed: Int, unpaced: Settings, steps: Int) -> Trial {
  var rng = random.new(seed), load = 0.5
  catch_up = [1us, 300us, 1ms, 50ms][rng.below(4)]
  settings = Settings { ..unpaced, rate: random_rate(edit rng), catch_up }
  var trial = Trial(settings), twin = Trial(settings)
  for step in 0..steps {
    if rng.chance(0.02) { load = 0.1 + 0.6 * rng.float() }
    if rng.chance(0.01) {
      rate = if rng.chance(0.2) { trial.settings.rate } else { random_rate(edit rng) }
      trial.set_rate(rate)
      twin.set_rate(rate)
    }

    if rng.chance(0.2) and trial.promised is some(time) {
      trial.now = max(trial.now, time - rng.below(2) * 1us)
    } else if rng.chance(0.5) {
      trial.now += rng.below(if rng.chance(0.02) { 20_000 } else { 800 }) * 1us
    }

    twin.now = trial.now
    if rng.chance(load) {
      header = random_header(edit rng, settings, u32(step))
      device = random_device(edit rng, settings, header.flow)
      trial.arrive(header, device)
      twin.arrive(header, device)
    } else {
      departure = trial.depart()
      if departure is not :not_until(_) { expect twin.depart() == departure }
    }
  }

  expect twin.packets == trial.packets
  trial.finish()
  trial
}

test "any traffic keeps the rules at any rates, whenever the caller asks" (
  seed: Int,
  frames: Frames,
) {
  for devices in [1, 3] {
    expect run_paced(seed, frames.settings(devices), 600).queue.size == 0
  }
}

type SmallCount = Size where 1 <= it <= 8

test "any traffic keeps the rules, whichever device is the favorite" (
  seed: Int,
  frames: Frames,
  devices: SmallCount,
) {
  // Devices 0 and 1 send the most, and the last number isn't a device.
  for favorite in [0, 1, devices - 1, devices] {
    settings = Settings { ..frames.settings(devices), favorite }
    expect run(seed, settings, 300).queue.size == 0
    expect run_paced(seed, settings, 300).queue.size == 0
  }
}

test "a long run with a favorite keeps the rules, and has every outcome many times" {
  settings = Settings { ..small_settings(64, devices: each(2, 5)), favorite: each(0, 1) }
  trial = run_paced(1, settings, steps: 20_000)
  trial.expect_every_outcome(is_paced: true)
}

test "a long paced run keeps the rules, and has every outcome many times" {
  frames = Frames { overhead: 10, min_frame: 64, cells: each(false, true) }
  trial = run_paced(each(1, 2), frames.settings(devices: each(1, 2)), steps: 20_000)
  trial.expect_every_outcome(is_paced: true)
}

// Three regular flows, whose numbers end in the same byte, fall silent now and then. Meanwhile a
// crowd of others comes and goes, so a flow often returns to a share or a pace that it left behind.
fn run_with_crowd(
  seed: Int,
  crowd: Size,
  devices: Size,
  steps: Int,
  favorite: uplink.DeviceNumber? = none,
) -> Trial {
  settings = Settings { target: 1ms, interval: 4ms, capacity: 500, mtu: 200, devices, favorite }
  var trial = Trial(settings), rng = random.new(seed), load = 0.6, crowd_share = 0.0
  numbers = List.filled_by(crowd, _ => u16(rng.below(1 << 16)))
  for step in 0..steps {
    if rng.chance(0.01) {
      load = [0.1, 0.4, 0.6, 0.8][rng.below(4)]
      crowd_share = [0.0, 0.2, 1.0][rng.below(3)]
    }

    trial.now += rng.below(3) * 200us
    if not rng.chance(load) {
      trial.depart()
      continue
    }

    flow = if rng.chance(crowd_share) { numbers[rng.below(crowd)] } else { u16(256 * rng.below(3)) }
    header = Header { ..random_header(edit rng, settings, u32(step)), flow }
    trial.arrive(header, random_device(edit rng, settings, flow))
  }

  trial.finish()
  trial
}

type Crowd = Size where 1 <= it <= 2000

test "any traffic with a crowd of flows keeps the rules" (seed: Int, crowd: Crowd) {
  for devices in [1, 3] {
    expect run_with_crowd(seed, crowd, devices, 800).queue.size == 0
  }

  expect run_with_crowd(seed, crowd, devices: 20, steps: 800, favorite: 0).queue.size == 0
}

test "a long run with a crowd keeps the rules, and has every outcome many times" {
  trial = run_with_crowd(1, each(20, 2000), devices: each(1, 3, 256), steps: 20_000)
  trial.expect_every_outcome()
}

test "the benchmark's household keeps the rules" {
  traffic = household.Traffic(1s, seed: 1)
  var trial = Trial(Settings {}), line_free_at = 0s
  for packet in traffic.packets {
    now = Int(packet.micros) * 1us
    while line_free_at < now {
      trial.now = line_free_at
      line_free_at = match trial.depart() {
        :empty => now
        :not_until(_) => panic("there's no rate")
        :send(item, _) | :mark(item, _) => {
          line_free_at + 8s * traffic.packets[item].size / household.line_bits_per_second
        }
        :drop(_, _) => line_free_at
      }
    }

    trial.now = now
    trial.arrive(wire.read_header(traffic.bytes[packet.start..Int(packet.start) + packet.size]))
  }

  trial.finish()
  expect trial.outcomes["replaced"] > 15_000 and trial.outcomes["drop"] > 0
}
