// A gateway that feeds its modem over a fast cable. It shows how to use the package.
import uplink { DeviceCount, Rate, Settings, Uplink }
import uplink/wire

pub type Gateway {
  queue: Uplink<List<u8>>,
  pub readonly dropped: Int = 0,
  pub readonly marked: Int = 0,
  pub readonly thinned: Int = 0,
}

pub data Sent { packet: List<u8>, waited: Duration }

// The rate should be a little under the line's. With none, every packet goes straight to the modem.
pub fn Gateway.new(devices: DeviceCount, rate: Rate?) -> Gateway {
  Gateway { queue: Uplink<List<u8>>.new(Settings { devices, rate }) }
}

// `device` is the one that the packet came from, counting from 0. A real gateway would number its
// ports, or the addresses that it has given out.
pub fn Gateway.receive(edit self, now: Duration, device: Int, take packet: List<u8>) {
  match @queue.enqueue(now, wire.read_header(packet), packet, device) {
    :queued => {}
    :replaced(_) => @thinned += 1
    :refused(_, _) => @dropped += 1
  }
}

// Returns a packet for the modem, if one is due. The demo asks at every tick, which is well within
// `catch_up`. README.md has a loop that sleeps until the time given instead.
pub fn Gateway.next(edit self, now: Duration) -> Sent? {
  loop {
    match @queue.dequeue(now) {
      :empty | :not_until(_) => return none
      :send(packet, waited) => return Sent { packet, waited }
      :mark(packet, waited) => {
        var sent = Sent { packet, waited }
        wire.mark(edit sent.packet)
        @marked += 1
        return sent
      }
      :drop(_, _) => @dropped += 1
    }
  }
}
