// Delay control for a flow that has acknowledgments among its data.
import random
import uplink { Settings, Uplink }
import uplink/wire { Header, Kind }
import ./helpers { flagged_ack }
import ./senders { Sender, play }

fn call(period: Duration) -> Sender {
  Sender { device: 0, size: 1200, period, acks: each<List<u8>>([0], [4, 4]) }
}

fn expect_call_to_catch_up(settings: Settings, senders: [Sender]) {
  report = play(settings, senders, start: 10s, end: 120s)[0]
  expect report.refused == 0 and report.longest_wait <= 500ms and report.bytes > 4_000_000
}

test "a two-way call that doesn't slow down is kept from falling behind" {
  uploads = List.filled_by(2, n => Sender { device: n + 1, size: 1500, period: 12ms })
  expect_call_to_catch_up(Settings { devices: 4, rate: 1_000_000 }, [call(8ms)] + uploads)
}

test "so is one that has the line to itself" {
  expect_call_to_catch_up(Settings { rate: 1_000_000 }, [call(4ms)])
}

const data_packets = 500

// Queues a flow that stays slow, with up to `most_acks` acknowledgments ahead of each data packet.
// After each pause, the line takes all up to the next data packet that's plainly sent. The result
// is how many drops and marks came each time.
fn signals_by_turn(seed: Int, kind: Kind, most_acks: Size, pauses: [Duration]) -> List<Int> {
  var queue = Uplink<Bool>.new(Settings { capacity: 8192, flows: 1 }), rng = random.new(seed)
  for number in 0..data_packets {
    for _ in 0..rng.below(most_acks + 1) {
      ack = flagged_ack(0, number, flags: u8(rng.below(8)))
      expect queue.enqueue(0s, ack, false) is :queued | :replaced(_)
    }

    expect queue.enqueue(0s, Header { flow: 0, size: 1500, kind }, true) == :queued
  }

  var signals = List<Int>()
  for pause in pauses {
    now = queue.time + pause
    var count = 0
    loop {
      match queue.dequeue(now) {
        :send(is_data, _) => if is_data { break }
        :drop(_, _) | :mark(_, _) => count += 1
        :empty | :not_until(_) => panic("the flow has packets left, and there's no rate")
      }
    }

    signals.push(count)
  }

  signals
}

type MostAcks = Size where 1 <= it <= 6

test "with a turn in every interval, a slow flow gets the same signals whatever acks it has" (
  seed: Int,
  most_acks: MostAcks,
) {
  var rng = random.new(seed)
  pauses = List.filled_by(50, _ => rng.between(6000, 100_000) * 1us)
  kind = each<Kind>(:droppable_data, :markable_data)
  expected = signals_by_turn(seed, kind, most_acks: 0, pauses)
  expect expected.sum() > 30 and signals_by_turn(seed, kind, most_acks, pauses) == expected
}

test "with turns further apart, its drops still keep coming faster" (
  seed: Int,
  most_acks: MostAcks,
) {
  signals = signals_by_turn(seed, :droppable_data, most_acks, [each(101ms, 150ms); 20])
  expect signals[..6].sum() < signals[7..13].sum() < signals[14..].sum()
}
