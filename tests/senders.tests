// Plays steady senders through a queue that has a rate.
import uplink { Settings, Uplink }
import uplink/wire { Ack, Header }

// It sends at a steady pace, and goes round its own flows.
pub data Sender {
  device: Int,
  size: Size,
  period: Duration,
  flows: Size = 1,
  // How many packets it sends at once.
  burst: Size = 1,
  // The flags of the acknowledgments that follow those on the same flow.
  acks: List<u8> = [],
}

// Its numbers cover those of any with a lower `first_missing`.
pub fn flagged_ack(flow: u16, first_missing: Int, flags: u8) -> Header {
  ack = Ack { connection: 1, first_missing: u32(first_missing), send_limit: 0 }
  var packet = wire.ack_packet(flow, ack)
  packet[1] = flags
  wire.read_header(packet) catch _ { panic("it's a whole acknowledgment") }
}

fn Sender.headers(self, first_flow: Int, turn: Int) -> List<Header> {
  flow = u16(first_flow + turn % @flows)
  List.filled(@burst, Header { flow, size: @size, kind: :droppable_data })
    + @acks.map(flags => flagged_ack(flow, turn, flags))
}

pub data Report {
  // These were either refused or dropped.
  lost: Int = 0,
  refused: Int = 0,
  bytes: Int = 0,
  longest_wait: Duration = 0s,
  // This leaves out the first 100 ms, when every flow is new.
  longest_later_wait: Duration = 0s,
}

// Asks on time, and reports on each sender from `start` on. In a tie the first sender goes last.
pub fn play(
  settings: Settings,
  senders: [Sender],
  start: Duration = 0s,
  end: Duration = 20s,
) -> List<Report> {
  var queue = Uplink<(Int, Size)>.new(settings)
  var reports = List.filled(senders.size, Report {}), now = 0s
  var turns = List.filled(senders.size, 0)
  while now < end {
    if now == start { reports = List.filled(senders.size, Report {}) }
    var first_flow = 0, next = if now < start { start } else { end }
    for n, sender in reverse senders {
      edit report = reports[n]
      if sender.period * turns[n] == now {
        for header in sender.headers(first_flow, turns[n]) {
          if queue.enqueue(now, header, (n, header.size), sender.device) is :refused(_, _) {
            report.lost += 1
            report.refused += 1
          }
        }

        turns[n] += 1
      }

      first_flow += sender.flows
      next = min(next, sender.period * turns[n])
    }

    loop {
      match queue.dequeue(now) {
        :empty => break
        :not_until(time) => {
          next = min(next, time)
          break
        }
        :drop((n, _), _) => reports[n].lost += 1
        :send((n, size), waited) | :mark((n, size), waited) => {
          reports[n].bytes += size
          reports[n].longest_wait = max(reports[n].longest_wait, waited)
          if now >= 100ms {
            reports[n].longest_later_wait = max(reports[n].longest_later_wait, waited)
          }
        }
      }
    }

    now = next
  }

  reports
}
