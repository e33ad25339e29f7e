// Prints how many KB Linux has supplied to a queue, after the load that the argument names.
import io
import uplink { Settings, Uplink }
import uplink/wire { Header }

fn supplied_kb() -> Int {
  for line in io.read_text("/proc/self/smaps_rollup").lines() {
    if line.words().list() is ["Anonymous:", count, "kB"] and count.to_int() is some(kb) {
      return kb
    }
  }

  panic("Linux reports a process's anonymous memory")
}

fn upload(flow: u16) -> Header { Header { flow, size: 1500, kind: :markable_data } }
fn short(flow: u16) -> Header { Header { flow, size: 100, kind: :droppable_data } }

// Every flow number comes and goes four times, beside 12 lasting uploads.
fn household() -> Uplink<u32> {
  var queue = Uplink<u32>.new()
  for step in 0..1 << 18 {
    for header in [upload(u16(step % 12)), upload(u16(step % 12)), short(u16.wrap(step))] {
      _ = queue.enqueue(step * 1ms, header, u32(step))
    }

    for _ in 0..2 { _ = queue.dequeue(step * 1ms) }
  }

  queue
}

// An upload keeps the round from ending, so that every flow's share has to be kept. With this mtu
// they all fit in that round.
fn every_flow() -> Uplink<u32> {
  mtu = 1 << 23
  var queue = Uplink<u32>.new(Settings { mtu })
  for _ in 0..2 { _ = queue.enqueue(0s, Header { ..upload(0), size: mtu }, 0) }
  _ = queue.dequeue(0s)
  for flow in 1..1 << 16 {
    _ = queue.enqueue(0s, short(u16(flow)), 0)
    _ = queue.dequeue(0s)
  }

  queue
}

fn main() {
  _ = supplied_kb()  // The first reading takes some memory itself.
  before = supplied_kb()
  var queue = match Env.args() {
    ["household"] => household()
    ["every_flow"] => every_flow()
    ["million_slots"] => Uplink<u32>.new(Settings { capacity: 1 << 20, flows: 1 })
    ["every_device"] => Uplink<u32>.new(Settings { devices: 256 })
    else => panic("the argument is household, every_flow, million_slots or every_device")
  }

  used = supplied_kb() - before

  // This keeps the queue from being freed before it's measured.
  _ = queue.enqueue(queue.time, short(0), 0)
  if queue.dequeue(queue.time) is :empty { panic("a packet was queued") }
  Console.print("{used}")
}
