test "a run tells what departed from what was given back" {
  ack = Header {
    flow: 0,
    size: 28,
    kind: :ack(wire.Ack { connection: 1, first_missing: 1, send_limit: 9 }),
  }

  game = Header { flow: 1, size: 100, kind: :droppable_data }
  arrivals: List<Header?> = [ack, game, ack, Header { ..game, flow: 2 }, game, none, none]
  outcome = play(Settings { flows: 2 }, arrivals.map(arrival => Event { pause: 1ms, arrival }))
  expect outcome.departed == [2, 1] and outcome.given_back == [0, 3] and outcome.queue.size == 1
}
