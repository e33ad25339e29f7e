// What each sender gets of a full line, however its flows come and go. Time is counted in bytes,
// since the line sends one in each microsecond.
import random
import uplink { Settings, Uplink }
import uplink/wire { Header }

const mtu = 200
const game_size = 20

// An upload keeps its flow. A visitor sends one packet, and then comes back with a new flow.
type Role = game | upload | visitor

data Sender { role: Role, flow: u16, due: Duration? = 0s, sent: Int = 0 }

type Uploads = Size where it <= 6
type Visitors = Size where it <= 12

// Visitors send from `least_size` up, and take up to `longest_pause` bytes' time to come back.
type LeastSize = Size where 12 <= it <= mtu
type Pause = Size where it <= 3 * mtu

test "a game and an upload get their shares, whatever flows come and go" (
  seed: Int,
  uploads: Uploads,
  visitors: Visitors,
  least_size: LeastSize,
  longest_pause: Pause,
) {
  // With exactly equal shares, each sender would get an mtu in this time. They're promised a third
  // of that, counting two more senders, and the game sends no more.
  round = (1 + uploads + visitors) * mtu * 1us
  longest_round = (round + 2 * mtu * 1us) * 3
  game_period = longest_round * game_size / mtu
  rounds = 12

  var senders = List.filled_by(1 + uploads + visitors, n => Sender {
    role: if n == 0 { :game } else if n <= uploads { :upload } else { :visitor },
    flow: u16(n),
  })

  var queue = Uplink<(Int, Size)>.new(Settings { mtu, flows: 1 << 13 }), rng = random.new(seed)
  var now = 0s, next_flow = senders.size, game_packets = 0
  while now < longest_round * rounds or queue.size > 0 {
    for n, edit sender in senders {
      if not (sender.due is some(due) and due <= now < longest_round * rounds) { continue }

      size = match sender.role {
        :game => game_size
        :upload => mtu
        :visitor => rng.between(least_size, mtu)
      }

      header = Header { flow: sender.flow, size, kind: :droppable_data }
      expect queue.enqueue(now, header, (n, size)) == :queued
      if sender.role is :game { game_packets += 1 }
      sender.due = if sender.role is :game { game_period * game_packets } else { none }
    }

    departure = queue.dequeue(now)
    expect departure is :empty | :send(_, _)
    :send((n, size), waited) = departure else {
      now += 10us
      continue
    }

    expect waited <= longest_round * 2
    now += size * 1us
    edit sender = senders[n]
    sender.sent += size
    if sender.role is :upload { sender.due = now }
    if sender.role is :visitor {
      sender.flow = u16(next_flow)
      sender.due = now + rng.below(longest_pause + 1) * 1us
      next_flow += 1
    }
  }

  for sender in senders {
    if sender.role is not :visitor { expect sender.sent >= (rounds - 1) * mtu }
  }
}
