// A scheduler, with the shares that its caller would keep.
type FourFlows { scheduler: Scheduler = Scheduler(4, 1500), shares: [Share; 4] = [Share(); 4] }

fn FourFlows.wake(edit self, flow: u16) {
  if @scheduler.flows_in_line == 0 { @scheduler.restart() }
  @scheduler.wake(flow, edit @shares[flow])
}

fn FourFlows.choose(edit self) -> u16? { @scheduler.choose() }

// Sends one packet, and returns its flow.
fn FourFlows.send(edit self, size: Size, has_more: Bool = true) -> u16 {
  flow = @choose() else panic("no flow is in line")
  @scheduler.charge(flow, edit @shares[flow], size, has_more)
  flow
}

// Flows 0 and 1 always have packets, and are at the start of a round.
fn with_two_uploads() -> FourFlows {
  var scheduler = FourFlows {}
  scheduler.wake(0)
  scheduler.wake(1)
  for _ in 0..4 { _ = scheduler.send(1500) }
  scheduler
}

test "nothing is chosen when no flow has a packet" {
  var scheduler = FourFlows {}
  expect scheduler.choose() is none
  scheduler.wake(3)
  expect scheduler.send(100, has_more: false) == 3
  expect scheduler.choose() is none
}

test "busy flows share the line by bytes, and not by packets" {
  var scheduler = with_two_uploads(), order = List<u16>()
  for _ in 0..8 {
    order.push(scheduler.send(if scheduler.choose() == 0 { 1500 } else { 500 }))
  }

  expect order == [0, 1, 1, 1, 0, 1, 1, 1]
}

test "a sparse flow goes first until it has spent a quantum in one round" {
  var scheduler = with_two_uploads()
  expect scheduler.send(1500) == 0
  for _ in 0..15 {
    scheduler.wake(2)
    expect scheduler.send(100, has_more: false) == 2
  }

  scheduler.wake(2)
  expect [scheduler.send(1500), scheduler.send(1500), scheduler.send(100)] == [1, 0, 2]
}

test "a flow that spent its last quantum doesn't go first, until it has sat out a round" {
  var scheduler = with_two_uploads()
  expect [scheduler.send(1500), scheduler.send(1500, has_more: false)] == [0, 1]
  expect scheduler.choose() == 0  // The next round starts.

  var rested = copy scheduler
  scheduler.wake(1)
  expect [scheduler.send(1500), scheduler.send(1500)] == [0, 1]

  expect rested.send(1500) == 0 and rested.choose() == 0
  rested.wake(1)
  expect rested.choose() == 1
}

test "a game that had the line to itself still goes first when an upload starts" {
  var scheduler = FourFlows {}
  for _ in 0..each(1..40) {
    scheduler.wake(2)
    _ = scheduler.send(100, has_more: false)
  }

  scheduler.wake(0)
  _ = scheduler.send(1500)
  scheduler.wake(2)
  expect scheduler.choose() == 2
}

test "a full round puts off new flows, but not a game that has credit in it" {
  var scheduler = with_two_uploads()
  expect scheduler.send(1500) == 0
  scheduler.wake(2)
  expect scheduler.send(100, has_more: false) == 2

  // Three flows are in line at most, so sparse flows may send six quanta.
  for _ in 0..6 {
    scheduler.shares[3] = Share()
    scheduler.wake(3)
    expect scheduler.send(1500, has_more: false) == 3
  }

  scheduler.wake(2)
  expect scheduler.send(100, has_more: false) == 2
  scheduler.shares[3] = Share()
  scheduler.wake(3)
  expect [scheduler.send(1500), scheduler.send(1500), scheduler.send(1500)] == [1, 0, 3]

  // The next round has room again.
  scheduler.wake(2)
  expect scheduler.choose() == 2
}

type Bytes = Size where 1 <= it <= 1500
data Turn { size: Bytes, has_more: Bool }

// Flows 0 and 1 always have packets. The others empty at will, and come straight back.
test "no flow gets far ahead of a busy one, however it comes and goes" (turns: List<Turn>) {
  var scheduler = with_two_uploads(), sent = [0; 4]
  scheduler.wake(2)
  scheduler.wake(3)
  for _ in 0..20 {
    for turn in turns {
      flow = scheduler.choose() else panic("no flow is in line")
      has_more = turn.has_more or flow < 2
      _ = scheduler.send(turn.size, has_more)
      if not has_more { scheduler.wake(flow) }
      sent[flow] += turn.size

      // One quantum for this round, one for a newcomer's first, and an overdraft.
      expect sent.all(bytes => bytes - min(sent[0], sent[1]) < 3 * 1500)
    }
  }
}

test "a full line keeps its order when its positions wrap around" {
  flows = each(1, 3, 4, 5)
  start = u32.max_value() - 1
  var line = Line { ..Line(flows), head: start, tail: start }
  for flow in 0..flows { line.push(u16(flow)) }
  for flow in 0..flows {
    expect not line.is_empty() and line.first() == flow
    line.pop()
  }

  expect line.is_empty()
}

test "flows still take turns after the last round that's counted" {
  var scheduler = with_two_uploads(), order = List<u16>()
  scheduler.scheduler.round = last_round - 1
  for _ in 0..8 { order.push(scheduler.send(1500)) }
  scheduler.wake(2)
  order.push(scheduler.send(1500, has_more: false))
  expect order == [0, 1, 0, 1, 0, 1, 0, 1, 2]
}
