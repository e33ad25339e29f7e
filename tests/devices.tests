// What each device gets of the line and of the slots, whatever the others send.
import uplink { Settings, Uplink }
import uplink/wire { Header }

// It sends at a steady pace, and goes round its own flows.
data Sender { device: Int, size: Size, period: Duration, flows: Size = 1 }

data Report { offered: Int = 0, lost: Int = 0, bytes: Int = 0, longest_wait: Duration = 0s }

// Plays 20 s on a 5 Mbit/s line, and reports on each sender.
fn play(senders: [Sender]) -> List<Report> {
  var queue = Uplink<Int>.new(Settings { devices: 4 })
  var reports = List.filled(senders.size, Report {}), now = 0s, line_free_at = 0s
  while now < 20s {
    var first_flow = 0, next_arrival = 20s

    // In a tie the first sender goes last, which is the worst for it.
    for n, sender in reverse senders {
      edit report = reports[n]
      if sender.period * report.offered == now {
        flow = u16(first_flow + report.offered % sender.flows)
        header = Header { flow, size: sender.size, kind: :droppable_data }
        if queue.enqueue(now, header, n, sender.device) != :queued { report.lost += 1 }
        report.offered += 1
      }

      first_flow += sender.flows
      next_arrival = min(next_arrival, sender.period * report.offered)
    }

    while line_free_at == now {
      match queue.dequeue(now) {
        :empty => line_free_at = next_arrival
        :drop(n, _) => reports[n].lost += 1
        :send(n, waited) | :mark(n, waited) => {
          reports[n].bytes += senders[n].size
          reports[n].longest_wait = max(reports[n].longest_wait, waited)
          line_free_at += 8s * senders[n].size / 5_000_000
        }
      }
    }

    now = min(next_arrival, line_free_at)
  }

  reports
}

// At most its last packet is still waiting.
fn Report.expect_prompt(self, sender: Sender, longest_wait: Duration) {
  expect @lost == 0 and @longest_wait <= longest_wait
  expect @bytes >= (20s / sender.period - 1) * sender.size
}

test "another device's many uploads don't hold up a game" {
  game = Sender { device: 0, size: 250, period: 8ms }
  uploads = Sender { device: 1, size: 1500, period: 2ms, flows: each(30, 600) }
  play([game, uploads])[0].expect_prompt(game, longest_wait: 2400us)
}
