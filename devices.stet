// Counts each device's packets, and chooses the device that sends next. Devices take turns just as
// a Scheduler's flows do. Nothing here knows about flows, so a device gains nothing by having many.
//
// The favorite stands outside the line, but has the same quantum in each round. Any device's last
// packet in a turn may overdraw that by almost another, so the favorite can go first with just
// under two quanta and get no further ahead than the others can. If it wants more, it's busy, and
// takes its turn at the end of each round. That way its overdraft is paid off at once, and there's
// always a quantum left for its light packets, which still go first.

must not panic

import ./scheduler { Quantum, Scheduler, Share }

pub type DeviceCount = Size where 1 <= it <= 256
pub type DeviceNumber = Size where it <= 255

// The packet that the favorite would send next.
pub data Favored { cost: Quantum, is_light: Bool }

pub type Devices {
  // By device, how many packets it has waiting.
  pub readonly held: List<u32>,
  shares: List<Share>,
  scheduler: Scheduler,
  pub readonly favorite: u8?,
  // What the favorite has sent, less a quantum for each round that has ended.
  favorite_used: Size = 0,
  is_favorite_busy: Bool = false,
}
  claim 1 <= @held.size <= 256 and @shares.size == @held.size
  claim @scheduler.room() >= @held.size and @scheduler.quantum > 0
  // Each device that has packets is in line once, and no other is.
  claim every device: u16 {
    @scheduler.order().count_of(device) == Int(device < @held.size and @held[device] > 0)
  }
  claim @scheduler.order().size == @held.count(packets => packets > 0)
  claim every device, share in @shares {
    share.is_valid(@scheduler.quantum, is_in_line: @held[device] > 0)
  }

pub spec fn Devices.quantum(self) -> Int { @scheduler.quantum }

// A number that isn't one of the devices favors nobody.
pub fn Devices.new(count: DeviceCount, quantum: Quantum, favorite: DeviceNumber?) -> Devices {
  require quantum > 0

  claim result.quantum() == quantum and result.held.size == count
  claim every packets in result.held { packets == 0 }

  Devices {
    held: List.filled(count, u32(0)),
    shares: List.filled(count, Share()),
    scheduler: Scheduler(count, quantum),
    favorite: if favorite is some(device) and device < count { u8(device) } else { none },
  }
}

// Records that a packet was queued, and whether it's the only one of any device.
pub inline fn Devices.add_packet(edit self, device: u8, is_alone: Bool) {
  proved require device < @held.size and @held[device] + 1 < 1 << 32
  proved require is_alone == (@held.sum() == 0)

  claim @held == (old @held).with_item_at(device, (old @held)[device] + 1)
  claim @quantum() == old @quantum()
  claim @is_fair_since(old self)

  if is_alone and @favorite is not none { (@favorite_used, @is_favorite_busy) = (0, false) }
  if device == @favorite {
    if is_alone { @scheduler.end_round() }  // `wake` does this for any other device.
  } else if @held[device] == 0 {
    @scheduler.wake(device, edit @shares[device], is_alone)
  }

  @held[device] += 1
}

// Returns the device whose turn it is, or none if no device has a packet. `favored` is none
// unless the favorite has one.
pub inline fn Devices.choose(edit self, favored: Favored?) -> u8? {
  claim @held == old @held and @quantum() == old @quantum()
  claim @is_fair_since(old self)
  claim if result is some(device) {
    device == (old self).next() and @has_chosen(device)
  } else {
    every packets in @held { packets == 0 }
  }

  if favored is some(packet) {
    if @goes_first(packet) { return @favorite }
    @is_favorite_busy = true
    if @scheduler.is_round_over() {
      if @favorite_used < @scheduler.quantum { return @favorite }
      @end_round()
      if packet.is_light or @scheduler.is_round_over() { return @favorite }
    }
  } else if @favorite is not none and @scheduler.is_round_over() {
    if @scheduler.size() == 0 { return none }
    @end_round()
  }

  u8(try @scheduler.choose())
}

inline fn Devices.goes_first(self, packet: Favored) -> Bool {
  (packet.is_light or not @is_favorite_busy)
    and @favorite_used + packet.cost < 2 * @scheduler.quantum
}

inline fn Devices.end_round(edit self) {
  proved require @scheduler.is_round_over()

  @scheduler.end_round()
  if @favorite_used >= @scheduler.quantum {
    @favorite_used -= @scheduler.quantum
  } else {
    (@favorite_used, @is_favorite_busy) = (0, false)
  }
}

// Records that the device which was just chosen has sent a packet.
pub inline fn Devices.charge(edit self, device: u8, size: Size) {
  proved require @has_chosen(device) and size <= @quantum()

  claim @held == (old @held).with_item_at(device, (old @held)[device] - 1)
  claim @quantum() == old @quantum()
  claim every other: u8 {
    @used(other) == (old self).used(other) + if other == device { size } else { 0 }
  }

  @held[device] -= 1
  if device == @favorite {
    @favorite_used += size

    // If this waited for `choose`, arrivals could join the round and prolong the overdraft.
    if @is_favorite_busy and @favorite_used >= @scheduler.quantum and @scheduler.is_round_over() {
      @end_round()
    }
  } else {
    @scheduler.charge(device, edit @shares[device], size, has_more: @held[device] > 0)
  }
}

// Records that a packet was dropped, which doesn't use its device's turn.
pub inline fn Devices.drop_packet(edit self, device: u8) {
  proved require device < @held.size and @held[device] >= 2

  claim @held == (old @held).with_item_at(device, (old @held)[device] - 1)
  claim @quantum() == old @quantum()
  claim every other: u8 { @used(other) == (old self).used(other) }

  @held[device] -= 1
}

// The device that sends next, if any has a packet.
pub spec fn Devices.next(self) -> Int { @scheduler.order().first() else 0 }

pub spec fn Devices.has_chosen(self, device: u8) -> Bool {
  device < @held.size and @held[device] > 0 and @scheduler.has_chosen(device)
}

// See Scheduler.used.
pub spec fn Devices.used(self, device: u8) -> Int {
  opaque

  claim 0 <= result < 2 * @quantum()

  share = @shares.get(device) else return 0
  @scheduler.used(device, share)
}

// Whether every device's lead over one that had packets still counts against it.
pub spec fn Devices.is_fair_since(self, before: Devices) -> Bool {
  every mine: u8 {
    every other: u8 {
      if mine < before.held.size and before.held[mine] > 0 {
        @used(other) - @used(mine) >= before.used(other) - before.used(mine)
      }
    }
  }
}
