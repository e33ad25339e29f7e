// Counts each device's packets, and chooses the device that sends next. Devices take turns just as
// a Scheduler's flows do. Nothing here knows about flows, so a device gains nothing by having many.
//
// The favorite stands outside the line, but has the same quantum in each round. Any device's last
// packet in a turn may overdraw that by almost another, so the favorite can go first with just
// under two quanta and get no further ahead than the others can. If it wants more, it's busy, and
// takes its turn at the end of each round. That way its overdraft is paid off at once, and there's
// always a quantum left for its light packets, which still go first. Its large packets always wait
// for that turn, which puts them behind every game.
//
// That turn would still pass a game that a full round had put off. So no device is put off while
// the favorite is waiting, and if one was before, its large packets wait for the next round too.
//
// A round is over once the other devices have had their turns, and the favorite has had its own or
// has none. `charge` ends it if the favorite's packet used up that turn, and otherwise `choose`
// does.

must not panic

import ./scheduler { Quantum, Scheduler, Share, counts_as_large }

pub type DeviceCount = Size where 1 <= it <= 256
pub type DeviceNumber = Size where it <= 255

// The packet that the favorite would send next. A large one is never light.
pub data Favored { cost: Quantum, is_light: Bool }

pub spec fn Favored.is_valid(self, quantum: Int) -> Bool {
  @cost <= quantum and not (@is_light and counts_as_large(@cost, quantum))
}

pub type Favorite {
  pub readonly device: u8,
  // What it has sent, less a quantum for each round that has ended.
  used: Size = 0,
  is_busy: Bool = false,
}

// Whether a packet leaves it under two quanta.
inline fn Favorite.can_afford(self, packet: Favored, quantum: Quantum) -> Bool {
  @used < 2 * quantum - packet.cost
}

// Whether its packet goes ahead of the other devices that have turns left.
inline fn Favorite.goes_first(self, packet: Favored, others: Scheduler) -> Bool {
  (packet.is_light or not (@is_busy or others.is_large(packet.cost)))
    and @can_afford(packet, others.quantum)
}

// Whether it may send a packet at the end of this round.
inline fn Favorite.has_turn_for(self, packet: Favored, others: Scheduler) -> Bool {
  @used < others.quantum and not (others.has_put_off and others.is_large(packet.cost))
}

// Whether the packet that it has just sent was the last of its turn at the end of a round.
inline fn Favorite.has_used_turn(self, cost: Quantum, others: Scheduler) -> Bool {
  (@is_busy or others.is_large(cost)) and @used >= others.quantum and others.is_round_over()
}

inline fn Favorite.start_round(edit self, quantum: Quantum) {
  if @used >= quantum { @used -= quantum } else { @clear() }
}

inline fn Favorite.clear(edit self) { (@used, @is_busy) = (0, false) }

pub type Devices {
  // By device, how many packets it has waiting.
  pub readonly held: List<u32>,
  shares: List<Share>,
  scheduler: Scheduler,
  pub readonly favorite: Favorite?,
}
  claim 1 <= @held.size <= 256 and @shares.size == @held.size
  claim @scheduler.room() >= @held.size and @scheduler.quantum > 0
  claim not @scheduler.is_for_favorite
  claim if @favorite is some(favorite) {
    favorite.device < @held.size and favorite.used < 2 * @scheduler.quantum
  }
  claim every method { @favorite?.device == (old @favorite)?.device }
  // Each device that has packets is in line once, apart from the favorite, and no other is.
  claim every device: u16 {
    @scheduler.order().count_of(device)
      == Int(device < @held.size and @held[device] > 0 and not @favors(device))
  }
  claim @scheduler.order().size == @held.count(packets => packets > 0) - Int(@is_favorite_waiting())
  claim every device, share in @shares {
    share.is_valid(@scheduler.quantum, is_in_line: @held[device] > 0 and not @favors(device))
  }

pub spec fn Devices.favors(self, device: Int) -> Bool {
  @favorite is some(favorite) and favorite.device == device
}

pub spec fn Devices.is_favorite_waiting(self) -> Bool {
  @favorite?.device is some(device) and device < @held.size and @held[device] > 0
}

pub spec fn Devices.quantum(self) -> Int { @scheduler.quantum }

// A number that isn't one of the devices favors nobody.
pub fn Devices.new(count: DeviceCount, quantum: Quantum, favorite: DeviceNumber?) -> Devices {
  require quantum > 0

  claim result.quantum() == quantum and result.held.size == count
  claim every packets in result.held { packets == 0 }
  claim every device: u8 {
    result.favors(device) == (favorite == device and device < count)
  }

  Devices {
    held: List.filled(count, u32(0)),
    shares: List.filled(count, Share()),
    scheduler: Scheduler(count, quantum),
    favorite: if favorite is some(device) and device < count {
      Favorite { device: u8(device) }
    } else {
      none
    },
  }
}

// Records that a packet was queued, and whether it's the only one of any device.
pub inline fn Devices.add_packet(edit self, device: u8, is_alone: Bool) {
  proved require device < @held.size and @held[device] + 1 < 1 << 32
  proved require is_alone == (@held.sum() == 0)

  claim @held == (old @held).with_item_at(device, (old @held)[device] + 1)
  claim @quantum() == old @quantum()
  claim @is_fair_since(old self) and @keeps_favor_since(old self)
  claim if is_alone { @favorite_used() == 0 }
  claim @is_busy() == ((old self).is_busy() and not is_alone)

  // Nothing carries over from before the queue was empty.
  if is_alone {
    @scheduler.restart()
    if edit @favorite is some(favorite) { favorite.clear() }
  }

  if @held[device] == 0 and device != @favorite?.device {
    if @favorite is some(favorite) and @held[favorite.device] > 0 {
      @scheduler.wake_into_round(device, edit @shares[device])
    } else {
      @scheduler.wake(device, edit @shares[device])
    }
  }

  @held[device] += 1

  // Without these, the proof about leads takes a long search.
  proof {
    prove every other: u8 {
      is_alone or other == device or @used(other) == (old self).used(other)
    }

    prove is_alone or @used(device) >= (old self).used(device)
    prove if (old @held)[device] > 0 { @used(device) == (old self).used(device) }
    prove if (old self).is_favorite_waiting() {
      @scheduler.has_put_off == old @scheduler.has_put_off
    }
  }
}

// Returns the device whose turn it is. `favored` is none unless the favorite has a packet.
pub inline fn Devices.choose(edit self, favored: Favored?) -> u8 {
  proved require @held.sum() > 0
  proved require (favored is not none) == @is_favorite_waiting()
  proved require if favored is some(packet) { packet.is_valid(@quantum()) }

  claim @held == old @held and @quantum() == old @quantum()
  claim @is_fair_since(old self) and @keeps_favor_since(old self)
  claim if @is_busy() {
    (old self).is_busy() or (favored is some(packet) and not (old self).favorite_can_afford(packet))
  }

  claim result == (old self).next(favored) and @has_chosen(result, favored?.cost else 0)

  if favored is some(packet) and edit @favorite is some(favorite) {
    if not favorite.can_afford(packet, @scheduler.quantum) { favorite.is_busy = true }
  }

  // With no favorite, the scheduler ends each round by itself.
  if @favorite is not none and @scheduler.is_round_over() and not @does_favorite_send(favored) {
    @end_round()
  }

  if @does_favorite_send(favored) { return @favorite?.device else never }

  chosen = @scheduler.choose() else never
  prove @scheduler.order().count_of(chosen) > 0  // An importer needs this to rule out a panic.
  u8(chosen)
}

// It either goes first, or takes its turn after all the others'.
inline fn Devices.does_favorite_send(self, favored: Favored?) -> Bool {
  packet = favored else return false
  favorite = @favorite else return false
  favorite.goes_first(packet, @scheduler)
    or (@scheduler.is_round_over() and favorite.has_turn_for(packet, @scheduler))
}

inline fn Devices.end_round(edit self) {
  proved require @scheduler.turns_left() == 0

  // A restart does the same with less work, which shortens the longest calls.
  if @scheduler.flows_in_line == 0 { @scheduler.restart() } else { @scheduler.end_round() }
  if edit @favorite is some(favorite) { favorite.start_round(@scheduler.quantum) }
}

// Records that the device which was just chosen has sent a packet.
pub inline fn Devices.charge(edit self, device: u8, cost: Quantum) {
  proved require @has_chosen(device, cost) and cost <= @quantum()

  claim @held == (old @held).with_item_at(device, (old @held)[device] - 1)
  claim @quantum() == old @quantum()
  claim @keeps_favor_after_sending(old self, device, cost)
    and ((old self).is_busy() or not @is_busy())

  claim if @favors(device) and counts_as_large(cost, @quantum()) { @used(device) < @quantum() }

  // It adds to that device's lead, and comes off the others' leads over it.
  claim every mine: u8 {
    every other: u8 {
      if mine < @held.size and (old @held)[mine] > 0 {
        gain = (if other == device { cost } else { 0 }) - (if mine == device { cost } else { 0 })
        @lead(other, mine) >= (old self).lead(other, mine) + gain
      }
    }
  }

  @held[device] -= 1
  if edit @favorite is some(favorite) and favorite.device == device {
    favorite.used += cost

    // If this waited for `choose`, arrivals could join the round and prolong the overdraft.
    if favorite.has_used_turn(cost, @scheduler) { @end_round() }
  } else {
    @scheduler.charge(device, edit @shares[device], cost, has_more: @held[device] > 0)
  }
}

// Records that a packet was dropped, which doesn't use its device's turn.
pub inline fn Devices.drop_packet(edit self, device: u8) {
  proved require device < @held.size and @held[device] >= 2

  claim @held == (old @held).with_item_at(device, (old @held)[device] - 1)
  claim @quantum() == old @quantum()
  claim every other: u8 { @used(other) == (old self).used(other) }
  claim @is_fair_since(old self)

  @held[device] -= 1
}

// The device that sends next, if any has a packet.
pub spec fn Devices.next(self, favored: Favored?) -> Int {
  if favored is some(packet) and @favorite is some(favorite) {
    has_turn = @scheduler.turns_left() == 0
      and (favorite.has_turn_for(packet, @scheduler)
        or packet.is_light
        or @scheduler.order().size == 0)
    if favorite.goes_first(packet, @scheduler) or has_turn { return favorite.device }
  }

  @scheduler.order().first() else 0
}

// Whether it's a device's turn. The favorite's is only for a packet that it can afford, and a large
// one has to be the last in its round.
pub spec fn Devices.has_chosen(self, device: u8, cost: Quantum) -> Bool {
  device < @held.size
    and @held[device] > 0
    and if @favors(device) {
      @favorite_used() + cost < 2 * @quantum()
        and (not counts_as_large(cost, @quantum()) or @scheduler.turns_left() == 0)
    } else {
      @scheduler.has_chosen(device)
    }
}

// While another device is waiting, the next one has a packet. If that's a large one of the
// favorite's, the other has no turn left in this round.
pub proof fn large_is_last(devices: Devices, favored: Favored?, other: u8) {
  spec next = devices.next(favored)

  require (favored is not none) == devices.is_favorite_waiting()
  require if favored is some(packet) { packet.is_valid(devices.quantum()) }
  require other < devices.held.size and devices.held[other] > 0 and not devices.favors(other)

  claim 0 <= next < devices.held.size and devices.held[next] > 0
  claim if devices.favors(next)
      and favored is some(packet)
      and counts_as_large(packet.cost, devices.quantum()) {
    devices.used(other) >= devices.quantum()
  }

  prove devices.scheduler.order().count_of(devices.scheduler.order()[0]) > 0
}

// See Scheduler.used.
pub spec fn Devices.used(self, device: u8) -> Int {
  opaque

  claim 0 <= result < 2 * @quantum()
  claim if @favors(device) { result == @favorite_used() }

  if @favors(device) { return @favorite_used() }
  share = @shares.get(device) else return 0
  @scheduler.used(device, share)
}

// How much more of its share one device has used than another. A turn that the favorite may have to
// miss counts as used.
pub spec fn Devices.lead(self, other: u8, mine: u8) -> Int {
  may_miss_turn = @favors(mine) and @scheduler.has_put_off
  @used(other) - max(@used(mine), if may_miss_turn { @quantum() } else { 0 })
}

spec fn Devices.favorite_used(self) -> Int { @favorite?.used else 0 }
pub spec fn Devices.is_busy(self) -> Bool { @favorite is some(favorite) and favorite.is_busy }

pub spec fn Devices.favorite_can_afford(self, packet: Favored) -> Bool {
  @favorite_used() + packet.cost < 2 * @quantum()
}

// Whether the favorite has been charged for no more than it sent. Unless it has also been let off a
// quantum, no device has been let off anything. `cost` is what `sender` has sent since.
pub spec fn Devices.keeps_favor_after_sending(
  self,
  before: Devices,
  sender: Int,
  cost: Int,
) -> Bool {
  own = if @favors(sender) { cost } else { 0 }
  @favorite_used() <= max(before.favorite_used() - @quantum(), 0) + own
    or (@favorite_used() == before.favorite_used() + own and every other: u8 {
      @used(other) >= before.used(other) + if other == sender { cost } else { 0 }
    })
}

// The same, where nothing has been sent.
pub spec fn Devices.keeps_favor_since(self, before: Devices) -> Bool {
  @keeps_favor_after_sending(before, sender: 0, cost: 0)
}

// Whether every device's lead over one that had packets still counts against it.
pub spec fn Devices.is_fair_since(self, before: Devices) -> Bool {
  every mine: u8 {
    every other: u8 {
      if mine < before.held.size and before.held[mine] > 0 {
        @lead(other, mine) >= before.lead(other, mine)
      }
    }
  }
}
