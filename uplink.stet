// A queue for a home gateway's uplink, which keeps games prompt while others fill the line.
//
// Call enqueue for each packet that arrives, and dequeue whenever the line is free. If you set a
// rate, dequeue tells you when that is. The queue holds an item of your choice for each packet,
// such as its bytes or a buffer's number, and gives each item back exactly once.
//
// The calls come first here, and then the queue's state. parts/terms.stet defines their claims'
// terms.

pub module

must not panic

import ./acks
import ./codel { Codel, Limits, Sample }
import ./devices { Devices, Favored }
import ./directory { Directory }
import ./pacer { Pacer }
import ./scheduler { Scheduler, Share, counts_as_large }
import ./slots { Slots, bytes_of }
import ./wire { Header }

part parts/arrivals, parts/flows, parts/terms, parts/lemmas

// A time, counted from a start of your choice.
pub type Time = codel.Time

pub type Period = codel.Period
pub type Capacity = u32 where it >= 1
pub type FlowCount = scheduler.FlowCount
pub type DeviceCount = devices.DeviceCount
pub type DeviceNumber = devices.DeviceNumber
pub type Rate = pacer.Rate

// With this limit, the bytes of the longest possible queue fit in an Int.
pub type Mtu = wire.PacketSize where it <= 1 << 31

// Bytes of the line's framing.
pub type Framing = Size where it <= 256

// The bytes that a packet takes on the line.
pub type Cost = scheduler.Quantum

pub data Settings {
  // The wait that a flow's packets should get back under.
  target: Period = 5ms,
  // How long waits may stay above the target before a packet is dropped or marked. It should be
  // about the longest usual round trip.
  interval: Period = 100ms,
  // The most packets that can wait at once.
  capacity: Capacity = 1024,
  // Flows are numbered from 0 up to this, and each has its own queue.
  flows: FlowCount = 1 << 16,
  // The largest packet. Its cost is what each flow or device may send in a round.
  mtu: Mtu = 1500,
  // Devices are numbered from 0 up to this, and each has an equal share of the line.
  devices: DeviceCount = 1,
  // The bytes that the line adds to each packet.
  overhead: Framing = 0,
  // The least that a packet takes on the line, with its overhead.
  min_frame: Framing = 0,
  // Whether the line carries packets in cells, as ATM does.
  cells: Bool = false,
  // The bits a second that packets may cost. With none, the caller paces the line.
  rate: Rate? = none,
  // How much of the line's time a caller that asks late may make up.
  catch_up: Period = 1ms,
  // The device whose light traffic goes ahead of all the others', such as a console.
  favorite: DeviceNumber? = none,
}

const cell_payload = 48
const cell_size = 53

// Shares go by this, and not by the packet's size.
pub inline fn Settings.cost(self, size: Mtu) -> Cost {
  spec bytes = if size + @overhead < @min_frame { @min_frame } else { size + @overhead }

  // With cells, it's the fewest that hold those bytes.
  claim if @cells {
    result % 53 == 0 and 0 <= result / 53 * 48 - bytes < 48
  } else {
    result == bytes
  }

  frame = max(size + @overhead, @min_frame)

  // ceil_div takes twice the instructions, since it allows for a sign.
  if @cells {
    Int(u64(frame + cell_payload - 1) / cell_payload) * cell_size
  } else {
    frame
  }
}

fn Settings.limits(self) -> Limits { Limits { target: @target, interval: @interval } }
fn Settings.quantum(self) -> Cost { @cost(@mtu) }
fn Settings.is_shared(self) -> Bool { @devices > 1 }

pub type Refusal = no_room | over_mtu | unknown_flow | unknown_device

// What became of a packet that arrived. With `replaced` it was queued too, and the item is that of
// an older acknowledgment that it made redundant.
pub type Arrival<T: Owned> = queued | replaced(T) | refused(T, Refusal)

// What to do with the next packet, and how long it waited. For `mark`, pass its bytes to wire.mark
// and then send it. After a `drop` the line is still free, so call dequeue again. With `not_until`,
// packets are waiting, but the line is busy until that time.
pub type Departure<T: Owned> =
  | empty
  | send(T, Duration)
  | mark(T, Duration)
  | drop(T, Duration)
  | not_until(Duration)

// This is the only call that allocates.
pub fn Uplink.new(settings: Settings = Settings {}) -> Uplink<T> {
  claim result.settings == settings and result.time == 0s and result.free_at() == 0s
  claim every flow: u16 {
    result.waiting(flow).size == 0 and result.waits(flow).size == 0
  }

  Uplink {
    settings,
    slots: Slots<T>.new(settings.capacity, settings.flows),
    directory: Directory(settings.flows),
    flows: List.filled(settings.flows, Flow {}),
    devices: Devices(settings.devices, settings.quantum(), settings.favorite),
    schedulers: List.filled_by(
      settings.devices,
      device => Scheduler(
        min(settings.flows, settings.capacity),
        settings.quantum(),
        is_for_favorite: settings.is_shared() and settings.favorite == device,
      ),
    ),
    pacer: Pacer(settings.rate),
    history: proof_only(range_list(0, settings.flows).map(_ => List<Wait>())),
  }
}

// `device` is the one that the packet came from.
pub inline fn Uplink.enqueue(
  edit self,
  now: Duration,
  header: Header,
  take item: T,
  device: Int = 0,
) -> Arrival<T> {
  require now >= @time

  // The packet is queued, replaces an acknowledgment or comes straight back, for a true reason.
  claim @has_placed(old self, Packet { item: old item, header, arrived: now }, result)
  claim (old self).is_right_answer(header, device, result)

  // It counts for the right device, and disturbs no share, pace of drops or time on the line.
  claim @has_counted(old self, header.flow, device, result)
  claim @has_kept_records(old self, header.flow)
  claim @has_kept_line(old self, result)

  // Whatever the others hold, a device with nothing queued gets any slot that's free.
  claim if (old self).held_by((old self).counts_for(header.flow, device)) == 0
      and old @size < @settings.capacity {
    result is not :refused(_, :no_room)
  }

  claim every flow: u16 { @waits(flow) == (old self).waits(flow) }
  claim @settings == old @settings and @time == now
  claim never allocates
  claim terminates

  @time = now

  // There's always a device 0, so this test is compiled out where none is named.
  if device != 0 and not (0 < device < @settings.devices) { return :refused(item, :unknown_device) }

  :ack(ack) = header.kind else return @admit(now, header, item, u8(device))

  // Most acknowledgments replace one of their own size, and that needs nothing but its slot. The
  // one before was admitted with the same flow and size, so the settings allow these.
  at = @ack_slots[header.flow & 255]
  if @slots.is_made_redundant(at, header.flow, ack) and @slots.packet_size(at) == header.size {
    return :replaced(@slots.renew(at, now, header, ack, item))
  }

  @admit(now, header, item, u8(device))
}

pub inline fn Uplink.dequeue(edit self, now: Duration) -> Departure<T> {
  spec number = (old self).next_flow()
  spec before = (old self).waiting(number)
  spec sender = (old self).device_of(number)
  spec is_leaving = before.size > 0 and now >= (old self).free_at()

  require now >= @time

  claim (result is :empty) == every flow: u16 { (old self).waiting(flow).size == 0 }
  claim (result is :empty) == (old @size == 0)

  // Otherwise a packet leaves exactly if the line is free, and if not, the answer says when it is.
  claim (result is :send(_, _) | :mark(_, _) | :drop(_, _)) == is_leaving
  claim if result is :not_until(time) { time == (old self).free_at() and time > now }

  // Asking early changes nothing but the time of the latest call.
  claim if result is :not_until(_) { identical(self, Uplink { ..old self, time: now }) }

  // Only a packet that's sent or marked takes the line's time, and that goes by its cost.
  claim @pacer
    == if result is :send(_, _) | :mark(_, _) {
      (old @pacer).charged(now, @settings.catch_up, @settings.cost(before[0].header.size))
    } else {
      old @pacer
    }

  // The oldest packet of one flow leaves, and all the rest stay as they were.
  claim if result is :send(item, waited) | :mark(item, waited) | :drop(item, waited) {
    before.size > 0
      and identical(item, before[0].item)
      and waited == now - before[0].arrived
      and identical(@waiting(number), before[1..])
  } else {
    identical(@waiting(number), before)
  }

  claim every other: u16 {
    other == number or identical(@waiting(other), (old self).waiting(other))
  }

  // The packet's device gets its slot back, and keeps the rest of that flow.
  claim @device_of(number) == sender
  claim every other: u8 {
    @held_by(other) == (old self).held_by(other) - Int(other == sender and is_leaving)
  }

  // The cost of what's sent adds to its device's lead over one that's waiting, and comes off the
  // others' leads over it.
  claim every mine: u8 {
    every other: u8 {
      if @settings.devices > 1 and (old self).held_by(mine) > 0 {
        sent = if result is :send(_, _) | :mark(_, _) {
          Int(@settings.cost(before[0].header.size))
        } else {
          0
        }

        gain = (if other == sender { sent } else { 0 }) - (if mine == sender { sent } else { 0 })
        @lead(other, mine) >= (old self).lead(other, mine) + gain
      }
    }
  }

  // The favorite is charged for what it's sent, and only turns busy over a packet that doesn't fit.
  claim if @settings.devices > 1 {
    if result is :send(_, _) | :mark(_, _) {
      @devices.keeps_favor_after_sending(
        old @devices,
        sender,
        @settings.cost(before[0].header.size),
      )
    } else {
      @devices.keeps_favor_since(old @devices)
    }
  }

  // Its large packets leave it more than the cost of an mtu to go first with.
  claim if result is :send(_, _) | :mark(_, _) and @settings.devices > 1 {
    if @settings.favorite == sender
        and counts_as_large(@settings.cost(before[0].header.size), @settings.quantum()) {
      @used_by(u8(sender)) < @settings.quantum()
    }
  }

  claim if @is_favorite_busy() {
    (old self).is_favorite_busy()
      or ((old self).next_favored() is some(packet)
        and not (old @devices).favorite_can_afford(packet))
  }

  // An acknowledgment is never dropped or marked, and nor is a mark wasted on a sender that ignores
  // it.
  claim if result is :drop(_, _) { before[0].header.kind is :droppable_data }
  claim if result is :mark(_, _) { before[0].header.kind is :markable_data }

  // Nothing is dropped or marked until its own flow's waits have stayed long for a full interval.
  claim if result is :drop(_, waited) | :mark(_, waited) { waited > @settings.target }
  claim if result is :drop(_, _) | :mark(_, _) {
    limits = Limits { target: @settings.target, interval: @settings.interval }
    codel.has_stayed_slow(@waits(number), limits, now)
  }

  // Those waits are the real ones, and none is left out.
  claim every flow: u16 {
    @waits(flow)
      == if flow == number and is_leaving {
        (old self).waits(flow) + [Wait { length: now - before[0].arrived, until: now }]
      } else {
        (old self).waits(flow)
      }
  }

  // It's as if the flow's controller were asked about every packet, even where that's skipped.
  claim if is_leaving {
    step = (old self).state(number).codel.step(@settings.limits(), Sample {
      now,
      waited: now - before[0].arrived,
      has_backlog: bytes_of(before[1..]) > @settings.mtu,
      can_signal: before[0].header.kind is :droppable_data | :markable_data,
    })

    step.0 == (result is :drop(_, _) | :mark(_, _)) and step.1 == @state(number).codel
  }

  claim every other: u16 {
    (other == number and is_leaving) or @state(other) == (old self).state(other)
  }

  claim @settings == old @settings and @time == now
  claim never allocates
  claim terminates

  proof counts_agree(self)  // An importer needs this, like the steps below.
  @time = now

  // This comes before any choice, since choosing can start a round.
  if now < @pacer.free_at and @size > 0 { return :not_until(@pacer.free_at) }

  // If the queue is empty, device 0 has no flow to choose. An earlier test for that is slower.
  device = if @settings.is_shared() and @size > 0 { @devices.choose(@favored()) } else { 0 }
  edit scheduler = @schedulers[device]
  id = scheduler.choose() else return :empty

  // An importer has no saved proofs, and needs these steps to rule out a panic.
  proof {
    prove scheduler.order().count_of(id) > 0
    prove id < @flows.size and @flows[id].packets > 0
    prove @flows[id].device == device and @flows[id].packets <= (old self).held_by(device) <= @size
    prove @directory.owner(id) == number and @directory.ids[number] == id
    prove before.size > 0 and @flows[id].bytes == bytes_of(before)
  }

  proof bytes_fit(before)
  edit flow = @flows[id]
  left = @slots.pop(flow.first, proof_only(number))
  @size -= 1
  waited = now - left.arrived
  spec earlier = @history[number]
  @history =
    proof_only(@history.with_item_at(number, earlier + [Wait { length: waited, until: now }]))

  // Most packets are their flow's only one, and without a backlog it can't be slow. Its delay
  // control is calm already, since the packet before had no more than this one behind it.
  if flow.packets == 1 {
    flow.packets = 0
    flow.charge(id, device, edit scheduler, edit @devices, edit @pacer, @settings, now, left.size)
    return :send(left.item, waited)
  }

  flow.first = left.next
  flow.packets -= 1
  flow.bytes -= left.size
  prove flow.bytes == bytes_of(before[1..])
  prove flow.describes(@slots.chains[number], @slots.queues[number])
  sample = Sample {
    now,
    waited,
    has_backlog: flow.bytes > @settings.mtu,
    can_signal: left.class is :droppable_data | :markable_data,
  }

  proof codel.a_signal_follows_a_slow_interval(flow.codel, @settings.limits(), earlier, sample)
  is_signaled = flow.codel.should_signal(@settings.limits(), sample)
  departure: Departure<T> = if is_signaled and left.class is :droppable_data {
    // A drop doesn't use the flow's turn. There's a backlog behind it, so the flow stays in line.
    if @settings.is_shared() { @devices.drop_packet(device) }
    :drop(left.item, waited)
  } else {
    flow.charge(id, device, edit scheduler, edit @devices, edit @pacer, @settings, now, left.size)
    if is_signaled { :mark(left.item, waited) } else { :send(left.item, waited) }
  }

  // On the favorite, a sparse flow that has come to a large packet goes behind the others.
  if scheduler.expects_small_from(id)
      and scheduler.is_large(@settings.cost(@slots.packet_size(flow.first))) {
    scheduler.step_aside(id)
  }

  departure
}

// Sets, changes or removes the rate, which `settings.rate` reads back. The last packet sent keeps
// its time, with its end rounded up to a whole microsecond.
pub fn Uplink.set_rate(edit self, rate: Rate?) {
  claim @settings == Settings { ..old @settings, rate }
  claim @free_at() == (old self).free_at() and @pacer.end() == @pacer.ticks(@free_at())

  // Waiting packets, shares and paces of drops are untouched.
  claim identical(self, Uplink { ..old self, settings: @settings, pacer: @pacer })
  claim never allocates
  claim terminates

  @settings.rate = rate
  @pacer.set_rate(rate)
}

pub type Uplink<T: Owned> {
  // Only the rate can change.
  pub readonly settings: Settings,
  // How many packets are waiting.
  pub readonly size: u32 = 0,
  // The time of the latest call. The next one can't be earlier.
  pub readonly time: Time = 0s,
  slots: Slots<T>,
  // By a flow number's low byte, the slot that such a flow last put an acknowledgment in. It's only
  // a guess, which the slot itself confirms.
  ack_slots: [u32; 256] = [0; 256],
  directory: Directory,
  // By the directory's ids.
  flows: List<Flow>,
  // This isn't used for an only device, which always has the turn and holds every packet.
  devices: Devices,
  // By device, the turns of its flows.
  schedulers: List<Scheduler>,
  pacer: Pacer,
  // By flow number, the waits of all the packets that have left, in order.
  history: ProofOnly<List<List<Wait>>>,
}
  // The size is right. No flow has more than half of the slots, and nor has one of several devices.
  claim @size == @slots.queues.sum(queue => queue.size) and @size <= @settings.capacity
  claim every queue in @slots.queues { queue.size <= (@settings.capacity + 1) / 2 }
  claim every packets in @devices.held { packets <= (@settings.capacity + 1) / 2 }
  // The parts agree on how many devices, flows and slots there are.
  claim @devices.held.size == @settings.devices and @schedulers.size == @settings.devices
  claim every flow in @flows { flow.device < @settings.devices }
  claim @flows.size == @settings.flows and @directory.ids.size == @settings.flows
  claim @slots.queues.size == @settings.flows and @history.size == @settings.flows
  claim @slots.capacity() == @settings.capacity and @slots.free.size + @size == @settings.capacity
  claim every at in @ack_slots { at < @settings.capacity }
  claim @size == @flows.sum(flow => flow.packets)
  // A flow with packets has an id, under which its queue's ends and totals are kept.
  claim every number, chain in @slots.chains {
    if @directory.ids[number] is some(id) {
      @flows[id].describes(chain, @slots.queues[number])
    } else {
      chain.size == 0
    }
  }
  claim every queue in @slots.queues {
    every packet in queue { packet.header.size <= @settings.mtu }
  }
  // What a new flow may inherit is as good as new.
  claim every id, flow in @flows {
    if @directory.owner(id) is none {
      flow.acts_like(Flow {}, @schedulers, @settings.interval, @time)
    }
  }
  // A device holds just what its flows do.
  claim if @settings.devices > 1 { @size == @devices.held.sum() }
  claim every device, packets in @devices.held {
    if @settings.devices > 1 { packets == @flows.sum(flow => flow.packets_on(device)) }
  }
  // Each flow that has packets is in its device's line once, and no other is.
  claim every device, scheduler in @schedulers {
    every id: u16 {
      scheduler.order().count_of(id) == Int(id < @flows.size and @flows[id].packets_on(device) > 0)
    }
  }
  claim every device, scheduler in @schedulers {
    scheduler.order().size == @flows.count(flow => flow.packets_on(device) > 0)
  }
  claim every scheduler in @schedulers {
    scheduler.room() >= min(@settings.flows, @settings.capacity)
      and scheduler.quantum == @settings.quantum()
  }
  claim every device: u8 {
    @devices.favors(device) == (@settings.favorite == device and device < @settings.devices)
  }
  claim @devices.quantum() == @settings.quantum() and @pacer.rate == @settings.rate
  claim every flow in @flows {
    flow.share.is_valid(@settings.quantum(), is_in_line: flow.packets > 0)
  }
  // A controller only goes by its own flow's waits, and is calm unless that flow has a backlog.
  claim every number, waits in @history {
    if @directory.ids[number] is some(id) {
      @flows[id].codel.agrees_with(waits, @settings.limits())
    }
  }
  claim every flow in @flows { flow.packets >= 2 or flow.codel.is_calm() }
