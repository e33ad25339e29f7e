// The modem's buffer, which is first come, first served. The gateway can't see into it.
import ./gateway { Sent }

const capacity = 1024  // The same as the package's default.

data Waiting { sent: Sent, arrived: Duration }

pub type Modem {
  waiting: Deque<Waiting> = Deque(),
  pub readonly dropped: Int = 0,
  pub readonly longest_wait: Duration = 0s,
}

pub fn Modem.new() -> Modem { Modem {} }

pub fn Modem.receive(edit self, now: Duration, take sent: Sent) {
  if @waiting.size < capacity {
    @waiting.push_back(Waiting { sent, arrived: now })
  } else {
    @dropped += 1
  }
}

// Call this when the line is free. The packet's wait is that in the gateway and here together.
pub fn Modem.next(edit self, now: Duration) -> Sent? {
  Waiting { sent, arrived } = try @waiting.pop_front()
  @longest_wait = max(@longest_wait, now - arrived)
  Sent { packet: sent.packet, waited: sent.waited + (now - arrived) }
}
