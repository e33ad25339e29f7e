// Queues, headers and small steps that many tests use.
import uplink { Capacity, Settings, Uplink }
import uplink/wire { Ack, Header }

pub fn small(capacity: Capacity = 64) -> Uplink<Int> {
  Uplink<Int>.new(Settings { capacity, flows: 64 })
}

pub fn four_devices(capacity: Capacity = 1024) -> Uplink<Int> {
  Uplink<Int>.new(Settings { capacity, flows: 4096, devices: 4 })
}

pub fn data_of(flow: Int, size: Size) -> Header {
  Header { flow: u16(flow), size, kind: :droppable_data }
}

pub fn full_size(flow: Int) -> Header { data_of(flow, 1500) }
pub fn game_packet(flow: Int) -> Header { data_of(flow, 100) }

pub fn ack(flow: u16, first_missing: u32, send_limit: u32 = 1000) -> Header {
  Header { flow, size: 28, kind: :ack(Ack { connection: 1, first_missing, send_limit }) }
}

// Its numbers cover those of any with a lower `first_missing`.
pub fn flagged_ack(flow: u16, first_missing: Int, flags: u8) -> Header {
  ack = Ack { connection: 1, first_missing: u32(first_missing), send_limit: 0 }
  var packet = wire.ack_packet(flow, ack)
  packet[1] = flags
  wire.read_header(packet) catch _ { panic("it's a whole acknowledgment") }
}

// Offers a flow's packets, numbered by a range, and returns how many were queued. They arrive at
// the time of the last call, unless another is given.
pub fn offer(
  edit queue: Uplink<Int>,
  header: Header,
  from: Int,
  to: Int,
  device: Int = 0,
  at: Duration? = none,
) -> Int {
  var queued = 0
  for item in from..to {
    if queue.enqueue(at else queue.time, header, item, device) is :queued { queued += 1 }
  }

  queued
}

// Empties the queue without letting any time pass.
pub fn drain(edit queue: Uplink<Int>) -> List<Int> {
  var items = List<Int>()
  while queue.dequeue(queue.time) is :send(item, _) { items.push(item) }
  expect queue.size == 0
  items
}

pub fn is_within_a_percent(amount: Int, share: Int) -> Bool {
  (amount - share).abs() * 100 <= share
}
