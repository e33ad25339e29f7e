fn small(capacity: Capacity = 64) -> Uplink<Int> {
  Uplink<Int>.new(Settings { capacity, flows: 64 })
}

fn full_size(flow: u16) -> Header { Header { flow, size: 1500, kind: :droppable_data } }
fn game(flow: u16) -> Header { Header { flow, size: 100, kind: :droppable_data } }

// Offers a flow's packets, numbered by a range, and returns how many were queued.
fn offer(edit queue: Uplink<Int>, header: Header, from: Int, to: Int) -> Int {
  var queued = 0
  for item in from..to {
    if queue.enqueue(queue.time, header, item) is :queued { queued += 1 }
  }

  queued
}

// Empties the queue without letting any time pass.
fn drain(edit queue: Uplink<Int>) -> List<Int> {
  var items = List<Int>()
  while queue.dequeue(queue.time) is :send(item, _) { items.push(item) }
  expect queue.size == 0
  items
}

test "a packet comes back with the time that it waited" {
  var queue = Uplink<Text>.new()
  expect queue.dequeue(0s) == :empty
  expect queue.enqueue(2ms, game(65_535), "move") == :queued
  expect queue.dequeue(9ms) == :send("move", 7ms)
  expect queue.dequeue(9ms) == :empty
}

test "uploads take turns, each in order, and a game goes ahead of them" {
  var queue = small()
  _ = offer(edit queue, full_size(1), 10, 13)
  _ = offer(edit queue, full_size(2), 20, 23)
  expect [queue.dequeue(0s), queue.dequeue(0s)] == [:send(10, 0s), :send(20, 0s)]
  _ = offer(edit queue, game(3), 30, 32)
  expect drain(edit queue) == [30, 31, 11, 21, 12, 22]
}

test "a packet that the settings rule out is given back" {
  var queue = small()
  expect queue.enqueue(0s, game(64), 1) == :refused(1, :unknown_flow)
  expect queue.enqueue(0s, Header { ..game(1), size: 1501 }, 2) == :refused(2, :over_mtu)
  expect drain(edit queue) == []
}

test "floods that start one after another leave room for a game" {
  var queue = small(1024)
  expect offer(edit queue, full_size(0), 0, 1024) == 448
  for flow in 1..30 { _ = offer(edit queue, full_size(u16(flow)), 0, 1024) }
  expect queue.enqueue(0s, full_size(0), 7) == :refused(7, :no_room)
  expect offer(edit queue, game(63), 0, 4) == 4
}

test "every slot can be used, again and again" {
  capacity = each(1, 2, 9)
  var queue = small(u32(capacity))
  for _ in 0..3 {
    for flow in 0..capacity { expect queue.enqueue(0s, game(u16(flow)), flow) == :queued }
    expect queue.enqueue(0s, game(63), 63) == :refused(63, :no_room)
    expect drain(edit queue) == List.filled_by(capacity, flow => flow)
  }
}
