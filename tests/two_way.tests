// Delay control for a flow that has acknowledgments among its data.
import uplink { Settings }
import ./senders { Sender, play }

fn call(period: Duration) -> Sender {
  Sender { device: 0, size: 1200, period, acks: each<List<u8>>([0], [4, 4]) }
}

fn expect_call_to_catch_up(settings: Settings, senders: [Sender]) {
  report = play(settings, senders, start: 10s, end: 120s)[0]
  expect report.refused == 0 and report.longest_wait <= 500ms and report.bytes > 4_000_000
}

test "a two-way call that doesn't slow down is kept from falling behind" {
  uploads = List.filled_by(2, n => Sender { device: n + 1, size: 1500, period: 12ms })
  expect_call_to_catch_up(Settings { devices: 4, rate: 1_000_000 }, [call(8ms)] + uploads)
}

test "so is one that has the line to itself" {
  expect_call_to_catch_up(Settings { rate: 1_000_000 }, [call(4ms)])
}
