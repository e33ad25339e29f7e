// How `enqueue` finds a packet's flow, and decides whether there's room for it.

part of uplink

// This deals with any packet.
inline fn Uplink.admit(
  edit self,
  now: Time,
  header: Header,
  take item: T,
  named: u8,
) -> Arrival<T> {
  proved require named < @settings.devices and now == @time

  // These are enqueue's claims. Without them here, its proof is too long for an importer to find.
  claim @has_placed(old self, Packet { item: old item, header, arrived: now }, result)
  claim (old self).is_right_answer(header, named, result)
  claim @has_counted(old self, header.flow, named, result)
  claim @has_kept_records(old self, header.flow)
  claim @has_kept_line(old self, result)

  if not @directory.is_in_range(header.flow) { return :refused(item, :unknown_flow) }
  if header.size > @settings.mtu { return :refused(item, :over_mtu) }

  id = @directory.find(header.flow) else @add_flow(header.flow)
  spec found = self
  proof bytes_fit(@waiting(header.flow))
  prove @flows[id].device < @settings.devices and named < @settings.devices
  edit flow = @flows[id]
  if header.kind is :ack(ack)
      and flow.packets > 0
      and @slots.is_made_redundant(flow.last, header.flow, ack) {
    flow.bytes += header.size - @slots.packet_size(flow.last)
    @ack_slots[header.flow & 255] = flow.last
    return :replaced(@slots.renew(flow.last, now, header, ack, item))
  }

  // A flow only moves when it's empty, so that all its packets are in one device's line.
  device = if flow.packets > 0 { flow.device } else { named }
  held = if @settings.is_shared() { @devices.held[device] } else { @size }
  if not has_room(flow.packets, held, @size, @settings) { return :refused(item, :no_room) }

  if flow.packets == 0 {
    at = @slots.push(none, now, header, item)
    (flow.first, flow.last, flow.packets, flow.bytes) = (at, at, 1, header.size)
    if device != flow.device { (flow.device, flow.share) = (device, Share()) }
    edit scheduler = @schedulers[device]
    if held == 0 { scheduler.restart() }
    if scheduler.is_for_favorite {
      scheduler.wake_on_favorite(id, edit flow.share, @settings.cost(header.size))
    } else {
      scheduler.wake(id, edit flow.share)
    }

    if @size == 0 { @pacer.skip_to(now) }  // An idle line saves up nothing.
  } else {
    flow.last = @slots.push(flow.last, now, header, item)
    flow.packets += 1
    flow.bytes += header.size
  }

  if header.kind is :ack(_) { @ack_slots[header.flow & 255] = flow.last }
  if @settings.is_shared() { @devices.add_packet(device, is_alone: @size == 0) }
  @size += 1

  // Without these, the proof about other flows' records takes a long search.
  proof {
    prove every other: u16 { other == header.flow or @state(other) == found.state(other) }
    prove every idle: Flow {
      if idle.has_lapsed(found.schedulers) { idle.has_lapsed(@schedulers) }
    }
  }

  :queued
}

// The id may come with another flow's state, which is stale and so as good as new.
fn Uplink.add_flow(edit self, number: u16) -> u16 {
  proved require number < @flows.size and @directory.ids[number] is none

  claim @directory.ids[number] == result and result < @flows.size
  claim every flow: u16 {
    @state(flow).acts_like((old self).state(flow), @schedulers, @settings.interval, @time)
  }

  @directory.add(number, @flows, flow => flow.is_stale(@schedulers, @settings.interval, @time))
}

// A flow with fewer packets than this may use the last eighth of the slots that other devices don't
// hold.
const short_queue = 4

// Nothing that's queued is ever pushed out, so long queues have to leave room for short ones. A
// flow may grow only while it holds fewer slots than are still free for it. Where there are several
// devices, as many free slots as its own device holds are kept for the others.
fn has_room(flow_packets: u32, device_packets: u32, all_packets: u32, settings: Settings) -> Bool {
  spec capacity = settings.capacity

  // The queue never overflows. Unless it's completely full, a device with nothing queued gets in,
  // and so does any such flow of an only device.
  claim if result { all_packets < capacity }
  claim if flow_packets == 0 and (device_packets == 0 or settings.devices == 1) {
    result == (all_packets < capacity)
  }

  // However much one flow or device sends, it leaves half of the slots to the others.
  claim if result and settings.devices > 1 and device_packets <= all_packets {
    device_packets + 1 <= (capacity + 1) / 2
  }

  claim if result and flow_packets <= all_packets { flow_packets + 1 <= (capacity + 1) / 2 }

  free = Int(settings.capacity) - Int(all_packets)
  reserved = if flow_packets < short_queue { 0 } else { (free + device_packets) / 8 }
  kept_for_others = if settings.is_shared() { Int(device_packets) } else { 0 }
  flow_packets < free - kept_for_others - reserved
}
