// A slow and obvious version of the queue, made of lists. It calls none of the package's code.
import uplink { Arrival, Departure, Settings }
import uplink/wire { Ack, Header }

data Waiting { item: Int, header: Header, arrived: Duration, device: u16 }

// The delay fields have their names from RFC 8289.
data Flow {
  device: u16 = 0,
  first_above_time: Duration? = none,
  dropping: Bool = false,
  drop_next: Duration = 0s,
  count: Int = 0,
  last_count: Int = 0,
}

data Share { credit: Int = 1, round: Int = 0 }

// The turns of one device's flows, or of the devices as if each were a flow.
type Turns {
  quantum: Int,
  shares: Map<u16, Share> = Map(),
  // The flows that have packets, by the order in which they got in line.
  sparse: List<u16> = [],
  // On the favorite, sparse flows are here instead if they've come to a large packet.
  large: List<u16> = [],
  others: List<u16> = [],
  round: Int = 0,
  // By round: the most flows that had packets at once, the bytes that sparse flows and others
  // sent, and the flows that came back with the last round's debt or were moved to `large`.
  crowds: Map<Int, Int> = Map(),
  sparse_bytes: Map<Int, Int> = Map(),
  other_bytes: Map<Int, Int> = Map(),
  late_turns: Map<Int, Int> = Map(),
  // The rounds that were too full for a new flow.
  overflowed: Set<Int> = Set(),
}

pub type Plain {
  settings: Settings,
  waiting: List<Waiting> = [],
  flows: List<Flow>,
  device_turns: Turns,
  flow_turns: List<Turns>,
  // The favorite is never among the devices' turns. This is what it has used of its share.
  used: Int = 0,
  is_busy: Bool = false,
  // When the last packet's time on the line ends, in microseconds times `scale`.
  line_end: i128 = 0,
  // When a packet was last queued while none was waiting.
  woken_at: Duration = 0s,
}

pub fn Plain.new(settings: Settings) -> Plain {
  turns = Turns { quantum: cost_of(settings, settings.mtu) }
  Plain {
    settings,
    flows: List.filled(settings.flows, Flow {}),
    device_turns: turns,
    flow_turns: List.filled(settings.devices, turns),
  }
}

pub fn cost_of(settings: Settings, size: Int) -> Int {
  var bytes = size + settings.overhead
  if bytes < settings.min_frame { bytes = settings.min_frame }
  if not settings.cells { return bytes }
  53 * (bytes / 48) + if bytes % 48 > 0 { 53 } else { 0 }
}

fn reports(ack: Ack, number: Int) -> Bool {
  bit = number - ack.first_missing - 1
  number < ack.first_missing or (0 <= bit < 64 and ((ack.arrived_after >> bit) & 1) == 1)
}

pub fn says_all_of(later: Header, earlier: Header) -> Bool {
  :ack(newer) = later.kind else return false
  :ack(older) = earlier.kind else return false
  for number in Int(newer.first_missing)..Int(older.first_missing) + 65 {
    if reports(older, number) and not reports(newer, number) { return false }
  }

  later.flow == earlier.flow
    and newer.connection == older.connection
    and newer.heeds_marks == older.heeds_marks
    and newer.send_limit >= older.send_limit
    and newer.marks_seen >= older.marks_seen
}

pub fn Plain.enqueue(
  edit self,
  now: Duration,
  header: Header,
  item: Int,
  named: Int,
) -> Arrival<Int> {
  if named < 0 or named >= @settings.devices { return :refused(item, :unknown_device) }
  if header.flow >= @settings.flows { return :refused(item, :unknown_flow) }
  if header.size > @settings.mtu { return :refused(item, :over_mtu) }

  device = @waiting.first_where(other => other.header.flow == header.flow)?.device else u16(named)
  packet = Waiting { item, header, arrived: now, device }
  if @waiting.find_last_where(other => other.header.flow == header.flow) is some(at)
      and says_all_of(header, @waiting[at].header) {
    @waiting.push(packet)
    return :replaced(@waiting.remove(at).item)
  }

  held = @waiting.count(other => other.header.flow == header.flow)
  var free = Int(@settings.capacity) - @waiting.size
  if @settings.devices > 1 { free -= @waiting.count(other => other.device == device) }
  not_others = Int(@settings.capacity) - @waiting.count(other => other.device != device)
  if held >= free or (held >= 4 and held >= free - not_others / 8) {
    return :refused(item, :no_room)
  }

  if @flows[header.flow].device != device { @flow_turns[device].shares[header.flow] = Share {} }
  @flows[header.flow].device = device
  if @waiting.is_empty() {
    (@woken_at, @used, @is_busy) = (now, 0, false)
    @device_turns.round += 1
  }

  if not @has_packets(device) { @flow_turns[device].round += 1 }
  is_favorite_waiting = @favorite() is some(favorite) and @has_packets(favorite)
  if device != @favorite() {
    @device_turns.arrive(device, has_limit: not is_favorite_waiting)
  }

  if device == @favorite() {
    @flow_turns[device].arrive_on_favorite(header.flow, @is_large(cost_of(@settings, header.size)))
  } else {
    @flow_turns[device].arrive(header.flow)
  }

  @waiting.push(packet)
  :queued
}

fn Plain.has_packets(self, device: u16) -> Bool { @waiting.any(other => other.device == device) }

fn Plain.is_large(self, cost: Int) -> Bool { cost > cost_of(@settings, @settings.mtu) / 2 }

fn Plain.favorite(self) -> u16? {
  if @settings.devices == 1 { none } else { u16(try @settings.favorite) }
}

fn Turns.in_line(self) -> List<u16> { @sparse + @large + @others }

fn Turns.arrive(edit self, number: u16, has_limit: Bool = true) {
  if not @in_line().has(number) { @line_up(number, has_limit) }
}

fn Turns.arrive_on_favorite(edit self, number: u16, is_large: Bool) {
  if @in_line().has(number) { return }
  is_behind = (@sparse_bytes.get(@round) else 0) <= (@other_bytes.get(@round) else 0)
  if not is_large and is_behind { @shares[number] = Share {} }
  @line_up(number, has_limit: not is_large)
  if is_large { @step_aside(number) }
}

fn Turns.step_aside(edit self, number: u16) {
  if not @sparse.has(number) { return }
  @sparse.retain(other => other != number)
  if (@late_turns.get(@round) else 0) < @crowds[@round] + 3 {
    @late_turns.increment(@round)
    @large.push(number)
  } else {
    @shares[number].round += 1
    @others.push(number)
  }
}

fn Turns.line_up(edit self, number: u16, has_limit: Bool = true) {
  crowd = max(@crowds.get(@round) else 0, @in_line().size + 1)
  @crowds[@round] = crowd
  is_full = has_limit and (@sparse_bytes.get(@round) else 0) >= (crowd + 3) * @quantum

  edit flow = @shares.get_or_insert(number, Share {})
  if flow.credit <= 0 and flow.round >= @round - 1 {
    is_in_time = flow.round < @round and (@late_turns.get(@round) else 0) < crowd + 3
    if is_in_time { @late_turns.increment(@round) }
    flow.round = if is_in_time { @round } else { @round + 1 }
    flow.credit += @quantum
    @others.push(number)
  } else if flow.round != @round and is_full {
    @overflowed.add(@round)
    flow = Share { round: @round + 1, credit: @quantum }
    @others.push(number)
  } else {
    if flow.round != @round { flow = Share { round: @round, credit: @quantum } }
    @sparse.push(number)
  }
}

fn Turns.next(self) -> u16 {
  (@sparse + @large).first()
    else @others.min_by(other => @shares[other].round)
    else panic("none is in line")
}

fn Turns.is_round_over(self) -> Bool {
  (@sparse + @large).is_empty() and @others.all(other => @shares[other].round > @round)
}

fn Turns.choose(edit self) -> u16 {
  number = @next()
  @round = @shares[number].round
  @crowds[@round] = max(@crowds.get(@round) else 0, @in_line().size)
  number
}

fn Turns.charge(edit self, number: u16, cost: Int, has_more: Bool) {
  if @sparse.has(number) { @sparse_bytes.get_or_insert(@round, 0) += cost }
  if not @sparse.has(number) { @other_bytes.get_or_insert(@round, 0) += cost }
  @shares[number].credit -= cost
  if not has_more or @shares[number].credit <= 0 {
    @sparse.retain(other => other != number)
    @large.retain(other => other != number)
    @others.retain(other => other != number)
    if has_more { @line_up(number) }
  }
}

fn Plain.end_round(edit self) {
  @device_turns.round += 1
  @is_busy = @is_busy and @used >= @device_turns.quantum
  @used = max(@used - @device_turns.quantum, 0)
}

fn Plain.choose_device(edit self) -> u16 {
  quantum = @device_turns.quantum
  if @favorite() is some(favorite) and @has_packets(favorite) {
    turns = @flow_turns[favorite]
    packet =
      @waiting.first_where(other => other.header.flow == turns.next()) else panic("it's in line")
    cost = cost_of(@settings, packet.header.size)
    is_flooded = turns.overflowed.has(turns.round) or turns.overflowed.has(turns.round - 1)
    flows = if is_flooded { turns.in_line() } else { turns.sparse }
    is_light = not turns.others.has(packet.header.flow) and flows.size * cost < quantum
    if not @is_large(cost) and @used + cost < 2 * quantum and (is_light or not @is_busy) {
      return favorite
    }

    if @used + cost >= 2 * quantum { @is_busy = true }
    if not @device_turns.is_round_over() { return @device_turns.choose() }
    is_late = @is_large(cost) and @device_turns.overflowed.has(@device_turns.round)
    if @used < quantum and not is_late { return favorite }
    @end_round()
    return @choose_device()
  }

  if @device_turns.is_round_over() { @end_round() }
  @device_turns.choose()
}

fn Plain.charge_device(edit self, device: u16, cost: Int) {
  if device != @favorite() {
    return @device_turns.charge(device, cost, @has_packets(device))
  }

  @used += cost
  is_spent = (@is_busy or @is_large(cost)) and @used >= @device_turns.quantum
  if is_spent and @device_turns.is_round_over() { @end_round() }
}

fn Plain.look_at_next_packet(edit self, device: u16, number: u16) {
  size = @waiting.first_where(other => other.header.flow == number)?.header.size else return
  if device == @favorite() and @is_large(cost_of(@settings, size)) {
    @flow_turns[device].step_aside(number)
  }
}

fn Plain.scale(self) -> i128 { i128(@settings.rate else 1) }
fn Plain.scaled(self, time: Duration) -> i128 { @scale() * time.micros() }
fn Plain.free_at(self) -> Duration { Int((@line_end + @scale() - 1) / @scale()) * 1us }

pub fn Plain.set_rate(edit self, rate: uplink.Rate?) {
  end = @free_at()
  @settings.rate = rate
  @line_end = @scaled(end)
}

pub fn Plain.dequeue(edit self, now: Duration) -> Departure<Int> {
  if @waiting.is_empty() { return :empty }
  if @scaled(now) < @line_end { return :not_until(@free_at()) }

  device = @choose_device()
  number = @flow_turns[device].choose()
  at = @waiting.find_where(other => other.header.flow == number) else panic("it has no packet")
  packet = @waiting.remove(at)
  waited = now - packet.arrived
  backlog = @waiting.sum(other => if other.header.flow == number { other.header.size } else { 0 })
  is_above = waited > @settings.target and backlog > @settings.mtu
  is_data = packet.header.kind is :droppable_data | :markable_data
  is_signaled = @flows[number].control(now, @settings.interval, is_above, is_data)
  if is_signaled and packet.header.kind is :droppable_data {
    @look_at_next_packet(device, number)
    return :drop(packet.item, waited)
  }

  cost = cost_of(@settings, packet.header.size)
  start = max(@line_end, max(@scaled(@woken_at), @scaled(now - @settings.catch_up)))
  @line_end = start + if @settings.rate is none { 0 } else { cost * 8 * 1_000_000 }
  @flow_turns[device].charge(number, cost, has_more: backlog > 0)
  @charge_device(device, cost)
  @look_at_next_packet(device, number)
  if is_signaled { :mark(packet.item, waited) } else { :send(packet.item, waited) }
}

fn Flow.control(
  edit self,
  now: Duration,
  interval: Duration,
  is_above: Bool,
  is_data: Bool,
) -> Bool {
  @first_above_time = if is_above { @first_above_time else now + interval } else { none }
  if not (@first_above_time is some(time) and now >= time) {
    @dropping = false
    return false
  }

  if not is_data {
    if @dropping and now - @drop_next > interval { @drop_next = now - interval }
    return false
  }

  if @dropping {
    if now < @drop_next { return false }
    @count += 1
  } else {
    delta = @count - @last_count
    @count = if delta > 1 and now - @drop_next < interval * 16 { delta } else { 1 }
    @last_count = @count
    @drop_next = now
    @dropping = true
  }

  @drop_next += (interval.micros() << 15).ceil_div((@count << 30).isqrt()) * 1us
  true
}
