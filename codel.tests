const limits = Limits { target: 5ms, interval: 100ms }

fn slow(ms: Int) -> Sample {
  Sample { now: ms * 1ms, waited: 6ms, has_backlog: true, can_signal: true }
}

// Lets a slow packet leave in each millisecond of a range, and lists those that were signaled.
fn signals(edit codel: Codel, from: Int, to: Int) -> List<Int> {
  var times = List<Int>()
  for ms in from..to {
    if codel.should_signal(limits, slow(ms)) { times.push(ms) }
  }

  times
}

test "signals start after an interval, and come at a rising pace" {
  var codel = Codel()
  expect signals(edit codel, 0, 410) == [100, 200, 271, 329, 379]
}

test "the interval has to be full, to the microsecond" {
  (now, is_signaled) = each((99_999us, false), (100ms, true))
  var codel = Codel()
  expect not codel.should_signal(limits, slow(0))
  expect codel.should_signal(limits, Sample { ..slow(0), now }) == is_signaled
}

test "one short wait, or a queue that's nearly empty, starts the interval again" {
  var codel = Codel()
  before = each(99, 150)  // Either just before the first signal, or after it.
  _ = signals(edit codel, 0, before)
  relief =
    each(Sample { ..slow(before), waited: 5ms }, Sample { ..slow(before), has_backlog: false })
  expect not codel.should_signal(limits, relief)
  expect signals(edit codel, 200, 301) == [300]
}

test "a relapse picks up the old pace, but only if it comes soon" {
  var codel = Codel()
  _ = signals(edit codel, 0, 410)
  _ = codel.should_signal(limits, Sample { ..slow(410), waited: 0s })

  // The next signal would have come at 423.2 ms, and the memory lasts for 16 intervals.
  var later = copy codel
  expect signals(edit codel, 1923, 2120) == [2023, 2073, 2118]
  expect signals(edit later, 1924, 2125) == [2024, 2124]
}

test "packets that can't be signaled save up no more than an interval's worth of signals" {
  // The first signal has either been given, or hasn't.
  (start, expected) = each<(Int, List<Int>)>((150, [5000, 5001, 5028]), (50, [5000]))
  var codel = Codel()
  _ = signals(edit codel, 0, start)
  for ms in start..5000 {
    expect not codel.should_signal(limits, Sample { ..slow(ms), can_signal: false })
  }

  expect signals(edit codel, 5000, 5060) == expected
}

test "the gap is the interval over the pace's root, and never grows" (
  interval: Period,
  pace: Pace,
) {
  exact = F64(interval.micros()) / F64(pace).sqrt()
  expect exact * 0.999_999 <= F64(gap(interval, pace).micros()) <= exact * 1.000_1 + 1.0
  if pace > 1 { expect gap(interval, pace) <= gap(interval, pace - 1) }
}

test "signals go on at the highest pace" {
  var codel = Codel { phase: :signaling, pace: u32.max_value() }
  expect codel.should_signal(limits, slow(0)) and codel.next_signal == 2us
}
