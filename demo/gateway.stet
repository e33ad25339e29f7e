// The two gateways that the demo compares. The managed one shows how to use the package.
import uplink { DeviceCount, Settings, Uplink }
import uplink/wire

const first_come_capacity = 1024  // The same as the package's default.

data Waiting { packet: List<u8>, arrived: Duration }
type Queue = first_come(Deque<Waiting>) | managed(Uplink<List<u8>>)

pub type Gateway {
  queue: Queue,
  pub readonly dropped: Int = 0,
  pub readonly marked: Int = 0,
  pub readonly thinned: Int = 0,
}

pub data Sent { packet: List<u8>, waited: Duration }

pub fn Gateway.first_come() -> Gateway { Gateway { queue: :first_come(Deque()) } }

pub fn Gateway.managed(devices: DeviceCount) -> Gateway {
  Gateway { queue: :managed(Uplink<List<u8>>.new(Settings { devices })) }
}

// `device` is the one that the packet came from, counting from 0. A real gateway would number its
// ports, or the addresses that it has given out.
pub fn Gateway.receive(edit self, now: Duration, device: Int, take packet: List<u8>) {
  match edit @queue {
    :first_come(line) => if line.size < first_come_capacity {
      line.push_back(Waiting { packet, arrived: now })
    } else {
      @dropped += 1
    }
    :managed(queue) => match queue.enqueue(now, wire.read_header(packet), packet, device) {
      :queued => {}
      :replaced(_) => @thinned += 1
      :refused(_, _) => @dropped += 1
    }
  }
}

// Call this when the line is free.
pub fn Gateway.next(edit self, now: Duration) -> Sent? {
  match edit @queue {
    :first_come(line) => {
      Waiting { packet, arrived } = try line.pop_front()
      return Sent { packet, waited: now - arrived }
    }
    :managed(queue) => loop {
      match queue.dequeue(now) {
        :empty | :not_until(_) => return none
        :send(packet, waited) => return Sent { packet, waited }
        :mark(packet, waited) => {
          var sent = Sent { packet, waited }
          wire.mark(edit sent.packet)
          @marked += 1
          return sent
        }
        :drop(_, _) => @dropped += 1
      }
    }
  }
}
