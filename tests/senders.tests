// Plays steady senders through a queue that has a rate.
import uplink { Settings, Uplink }
import uplink/wire { Header }

// It sends at a steady pace, and goes round its own flows.
pub data Sender { device: Int, size: Size, period: Duration, flows: Size = 1 }

pub data Report {
  lost: Int = 0,
  bytes: Int = 0,
  longest_wait: Duration = 0s,
  // This leaves out the first 100 ms, when every flow is new.
  longest_later_wait: Duration = 0s,
}

// Asks on time, and reports on each sender from `start` on. In a tie the first sender goes last.
pub fn play(
  settings: Settings,
  senders: [Sender],
  start: Duration = 0s,
  end: Duration = 20s,
) -> List<Report> {
  var queue = Uplink<Int>.new(settings)
  var reports = List.filled(senders.size, Report {}), now = 0s
  var turns = List.filled(senders.size, 0)
  while now < end {
    if now == start { reports = List.filled(senders.size, Report {}) }
    var first_flow = 0, next = if now < start { start } else { end }
    for n, sender in reverse senders {
      edit report = reports[n]
      if sender.period * turns[n] == now {
        flow = u16(first_flow + turns[n] % sender.flows)
        header = Header { flow, size: sender.size, kind: :droppable_data }
        if queue.enqueue(now, header, n, sender.device) != :queued { report.lost += 1 }
        turns[n] += 1
      }

      first_flow += sender.flows
      next = min(next, sender.period * turns[n])
    }

    loop {
      match queue.dequeue(now) {
        :empty => break
        :not_until(time) => {
          next = min(next, time)
          break
        }
        :drop(n, _) => reports[n].lost += 1
        :send(n, waited) | :mark(n, waited) => {
          reports[n].bytes += senders[n].size
          reports[n].longest_wait = max(reports[n].longest_wait, waited)
          if now >= 100ms {
            reports[n].longest_later_wait = max(reports[n].longest_later_wait, waited)
          }
        }
      }
    }

    now = next
  }

  reports
}
