// What each sender gets of a full line, however its flows come and go. Time is counted in bytes,
// since the line sends one in each microsecond.
import random
import uplink { Settings, Uplink }
import uplink/wire { Header }

const mtu = 200
const game_size = 20

// An upload keeps its flow. A visitor sends one packet, and then comes back with another flow.
type Role = game | upload | visitor

data Sender { role: Role, flow: u16, due: Duration? = 0s, sent: Int = 0 }

type Uploads = Size where it <= 6
type Visitors = Size where it <= 12
type Pause = Size where it <= 3 * mtu

// Visitors take up to `longest_pause` bytes' time to come back.
data Home { seed: Int, uploads: Uploads, visitors: Visitors, longest_pause: Pause }

// With exactly equal shares, each sender would get an mtu in this time.
fn Home.round(self, extra_senders: Int) -> Duration {
  (1 + @uploads + @visitors + extra_senders) * mtu * 1us
}

// The visitors take their flows in turn from a pool, and send from `least_size` up.
data Visits { pool: Size, least_size: Size, starts_with_burst: Bool }

// The game sends an mtu in each `longest_round`. No packet may be lost or wait for more than two of
// those, and each upload has to get as much as the game.
fn Home.expect_shares(self, visits: Visits, longest_round: Duration) {
  rounds = 12
  game_period = longest_round * game_size / mtu
  var senders = List.filled_by(1 + @uploads + @visitors, n => Sender {
    role: if n == 0 { :game } else if n <= @uploads { :upload } else { :visitor },
    flow: u16(n),
  })

  first_flow = senders.size
  var queue = Uplink<(Int, Size)>.new(Settings { mtu, flows: first_flow + visits.pool })
  var rng = random.new(@seed), now = 0s, visit = 0, game_packets = 0

  // The burst is over when the senders start, so none has to wait for it.
  if visits.starts_with_burst {
    for flow in first_flow..first_flow + visits.pool {
      header = Header { flow: u16(flow), size: mtu, kind: :droppable_data }
      expect queue.enqueue(now, header, (0, 0)) == :queued
    }

    while queue.size > 0 { _ = queue.dequeue(now) }
  }

  while now < longest_round * rounds or queue.size > 0 {
    for n, edit sender in senders {
      if not (sender.due is some(due) and due <= now < longest_round * rounds) { continue }

      size = match sender.role {
        :game => game_size
        :upload => mtu
        :visitor => rng.between(visits.least_size, mtu)
      }

      header = Header { flow: sender.flow, size, kind: :droppable_data }
      expect queue.enqueue(now, header, (n, size)) == :queued
      if sender.role is :game { game_packets += 1 }
      sender.due = if sender.role is :game { game_period * game_packets } else { none }
    }

    departure = queue.dequeue(now)
    expect departure is :empty | :send(_, _)
    :send((n, size), waited) = departure else {
      now += 10us
      continue
    }

    expect waited <= longest_round * 2
    now += size * 1us
    edit sender = senders[n]
    sender.sent += size
    if sender.role is :upload { sender.due = now }
    if sender.role is :visitor {
      sender.flow = u16(first_flow + visit % visits.pool)
      sender.due = now + rng.below(@longest_pause + 1) * 1us
      visit += 1
    }
  }

  for sender in senders {
    if sender.role is not :visitor { expect sender.sent >= (rounds - 1) * mtu }
  }
}

type LeastSize = Size where 12 <= it <= mtu

test "a game and an upload get their shares, whatever flows come and go" (
  home: Home,
  least_size: LeastSize,
) {
  visits = Visits { pool: 1 << 13, least_size, starts_with_burst: false }
  home.expect_shares(visits, longest_round: home.round(extra_senders: 2) * 3)
}

// It's large enough that no flow is taken again while its last packet is waiting.
type Pool = Size where 200 <= it <= 1000

test "they get their shares when visitors cycle through flows that were all busy once" (
  home: Home,
  pool: Pool,
) {
  visits = Visits { pool, least_size: mtu, starts_with_burst: true }
  home.expect_shares(visits, longest_round: home.round(extra_senders: 3) * 4)
}
