test "a run tells what departed from what was given back" {
  ack = Header {
    flow: 0,
    size: 28,
    kind: :ack(wire.Ack { connection: 1, first_missing: 1, send_limit: 9 }),
  }

  game = Header { flow: 1, size: 100, kind: :droppable_data }
  arrivals =
    [ack, game, ack, Header { ..game, flow: 2 }, game].map(header => Call.arrive(header, 0))
  calls = arrivals + [:ask, :ask]
  outcome = play(Settings { flows: 2 }, calls.map(call => Event { pause: 1ms, call }))
  expect outcome.departed == [2, 1] and outcome.given_back == [0, 3] and outcome.queue.size == 1
}
