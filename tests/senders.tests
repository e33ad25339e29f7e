// Plays steady senders through a queue, and reports what each got.
import uplink { Settings, Uplink }
import uplink/wire { Header }
import ./helpers { data_of, flagged_ack }

// It sends at a steady pace, and goes round its own flows.
pub data Sender {
  device: Int,
  size: Size,
  period: Duration,
  flows: Size = 1,
  // How many packets it sends at once.
  burst: Size = 1,
  // The flags of the acknowledgments that follow those on the same flow.
  acks: List<u8> = [],
}

fn Sender.headers(self, first_flow: Int, turn: Int) -> List<Header> {
  flow = u16(first_flow + turn % @flows)
  List.filled(@burst, data_of(flow, @size)) + @acks.map(flags => flagged_ack(flow, turn, flags))
}

pub data Report {
  // These were either refused or dropped.
  lost: Int = 0,
  refused: Int = 0,
  sent: Int = 0,
  bytes: Int = 0,
  longest_wait: Duration = 0s,
  // This leaves out the first 100 ms, when every flow is new.
  longest_later_wait: Duration = 0s,
}

// At most the sender's last packet of the 20 s is still waiting.
pub fn Report.expect_prompt(self, sender: Sender, longest_wait: Duration) {
  expect @lost == 0 and @longest_wait <= longest_wait
  expect @bytes >= (20s.micros().ceil_div(sender.period.micros()) - 1) * sender.size
}

fn Report.note_sent(edit self, now: Duration, size: Size, waited: Duration) {
  @sent += 1
  @bytes += size
  @longest_wait = max(@longest_wait, waited)
  if now >= 100ms { @longest_later_wait = max(@longest_later_wait, waited) }
}

// When the caller asks for packets. With `ticks`, that's only at each multiple of a period. With
// `own_line`, the queue has no rate, and it's whenever a line of so many bits a second is free.
pub type Timer = on_time | ticks(Duration) | own_line(Int)

// Who comes first when several senders have packets at the same time.
pub type Ties = last_sender | first_sender

// A packet's item is its sender's position and its size.
type Run {
  queue: Uplink<(Int, Size)>,
  reports: List<Report>,
  now: Duration = 0s,
  // Only the caller's own line uses this.
  line_free_at: Duration = 0s,
}

// Queues the packets that are due, and returns when the next ones are.
fn Run.arrive(edit self, senders: [Sender], ties: Ties) -> Duration {
  var first_flow = 0, next = forever
  for place in 0..senders.size {
    n = if ties is :first_sender { place } else { senders.size - 1 - place }
    sender = senders[n]
    turn = @now / sender.period
    if sender.period * turn == @now {
      for header in sender.headers(first_flow, turn) {
        if @queue.enqueue(@now, header, (n, header.size), sender.device) is :refused(_, _) {
          @reports[n].lost += 1
          @reports[n].refused += 1
        }
      }
    }

    first_flow += sender.flows
    next = min(next, sender.period * (turn + 1))
  }

  next
}

// Takes all that the line can now, and returns when it can take more, if any may be waiting.
fn Run.depart(edit self, timer: Timer) -> Duration {
  while @now >= @line_free_at {
    match @queue.dequeue(@now) {
      :empty => return forever
      :not_until(time) => {
        expect timer is not :own_line(_)
        return time
      }
      :drop((n, _), _) => @reports[n].lost += 1
      :send((n, size), waited) | :mark((n, size), waited) => {
        @reports[n].note_sent(@now, size, waited)
        if timer is :own_line(rate) { @line_free_at = @now + 8s * size / rate }
      }
    }
  }

  @line_free_at
}

// Reports on each sender from `start` on.
pub fn play(
  settings: Settings,
  senders: [Sender],
  start: Duration = 0s,
  end: Duration = 20s,
  timer: Timer = :on_time,
  ties: Ties = :last_sender,
) -> List<Report> {
  blank = List.filled(senders.size, Report {})
  var run = Run { queue: Uplink<(Int, Size)>.new(settings), reports: blank }
  while run.now < end {
    if run.now == start { run.reports = blank }
    next_arrival = run.arrive(senders, ties)
    next_ask = if timer is :ticks(period) {
      if run.now % period == 0s { _ = run.depart(timer) }
      run.now.round_down(period) + period
    } else {
      run.depart(timer)
    }

    run.now = min(min(next_arrival, next_ask), if run.now < start { start } else { end })
  }

  run.reports
}
