// Controlled delay (CoDel, RFC 8289), for the queue of one flow. A signal is a drop or a mark.

must not panic

pub type Period = Duration where it > 0s

// A time, counted from a start of the caller's choice.
pub type Time = Duration where it >= 0s

pub data Limits { target: Period, interval: Period }

// A packet at the moment that it leaves its queue.
pub data Sample {
  now: Time,
  waited: Duration,
  // Whether more than one full-size packet's worth is queued behind it. With less, a long wait
  // comes from a slow line, and a signal wouldn't shorten it.
  has_backlog: Bool,
  can_signal: Bool,
}

type Phase = calm | watching | signaling
type Pace = u32 where it >= 1

pub type Codel {
  phase: Phase = :calm,
  // Signals are interval / sqrt(pace) apart, and each one adds 1 to it. It's 0 until the first.
  pace: u32 = 0,
  // The pace at the first signal of the latest spell.
  first_pace: u32 = 0,
  slow_since: Time = 0s,
  next_signal: Time = 0s,
}

pub fn Codel.new() -> Codel { Codel {} }

// Takes note of a packet that's leaving, and says whether to drop or mark it.
pub fn Codel.should_signal(edit self, limits: Limits, sample: Sample) -> Bool {
  claim if result {
    sample.can_signal and sample.has_backlog and sample.waited > limits.target
  }

  // Once the first signal is due, it's given.
  claim if (old @phase) is :watching and is_slow(limits, sample) and sample.can_signal {
    result == (sample.now - old @slow_since >= limits.interval)
  }

  // While the flow stays slow, data gets each signal that's due, and each one raises the pace. An
  // acknowledgment loses none that came due in the last interval, and keeps none from before.
  claim if (old @phase) is :signaling and is_slow(limits, sample) {
    @phase is :signaling
      and result == (sample.can_signal and sample.now >= old @next_signal)
      and @pace == min(old @pace + Int(result), u32.max_value())
      and if result {
        @next_signal == old @next_signal + gap(limits.interval, @pace)
      } else if sample.can_signal or sample.now - old @next_signal <= limits.interval {
        @next_signal == old @next_signal
      } else {
        sample.now - @next_signal == limits.interval
      }
  }

  if not is_slow(limits, sample) {
    @phase = :calm
    return false
  }

  match @phase {
    :calm => {
      @phase = :watching
      @slow_since = sample.now
      return false
    }
    :watching => {
      if sample.now - @slow_since < limits.interval or not sample.can_signal { return false }
      @start_signaling(limits.interval, sample.now)
    }
    :signaling => {
      if sample.now < @next_signal { return false }
      if not sample.can_signal {
        // The signals that are due wait for data, but no more than an interval's worth of them.
        @next_signal = max(@next_signal, sample.now - limits.interval)
        return false
      }

      // The pace stops rising after four billion signals in a row.
      @pace = @pace.saturating_add(1)
    }
  }

  @next_signal += gap(limits.interval, @pace)
  true
}

fn is_slow(limits: Limits, sample: Sample) -> Bool {
  sample.waited > limits.target and sample.has_backlog
}

// A queue that's slow again soon after a spell picks up at about the pace that cured it.
pub fn Codel.would_relapse(self, interval: Period, now: Time) -> Bool {
  @pace > @first_pace and (now - @next_signal) / 16 < interval
}

fn Codel.start_signaling(edit self, interval: Period, now: Time) {
  @pace = if @would_relapse(interval, now) { @pace - @first_pace } else { 1 }
  @first_pace = @pace
  @next_signal = now
  @phase = :signaling
}

// Returns interval / sqrt(pace), rounded up to a microsecond. The root has 15 bits of fraction.
fn gap(interval: Period, pace: Pace) -> Duration {
  claim 0s < result <= interval

  // Unlike isqrt, this has no loop.
  root = (F64(pace).sqrt() * 32_768.0).to_int(1 << 15, 1 << 31) else never
  (interval.micros().mul_div(1 << 15, root, :ceiling) else never) * 1us
}

// How long a packet waited, and when it left. Only claims use this.
pub data Wait { length: Duration, until: Time }

// Whether some packet left a full interval ago or more, and it and all those since were slow.
pub spec fn has_stayed_slow(waits: [Wait], limits: Limits, now: Time) -> Bool {
  any start in 0..waits.size {
    now - waits[start].until >= limits.interval
      and every i in start..waits.size { waits[i].length > limits.target }
  }
}

// What should_signal answers, and what it leaves.
pub spec fn Codel.step(self, limits: Limits, sample: Sample) -> (Bool, Codel) {
  var codel = copy self
  is_signaled = codel.should_signal(limits, sample)
  (is_signaled, codel)
}

pub spec fn Codel.is_calm(self) -> Bool { @phase is :calm }

// Whether a flow's waits bear out what its controller believes.
pub spec fn Codel.agrees_with(self, waits: [Wait], limits: Limits) -> Bool {
  opaque

  claim if @is_calm() { result }

  @is_calm()
    or ((@phase is :watching or @next_signal - @slow_since >= limits.interval)
      and any start in 0..waits.size {
        waits[start].until == @slow_since
          and every i in start..waits.size { waits[i].length > limits.target }
      })
}

pub proof fn a_signal_follows_a_slow_interval(
  codel: Codel,
  limits: Limits,
  earlier: [Wait],
  sample: Sample,
) {
  spec waits = earlier + [Wait { length: sample.waited, until: sample.now }]
  spec step = codel.step(limits, sample)

  require codel.agrees_with(earlier, limits)

  claim step.1.agrees_with(waits, limits)
  claim if step.0 { has_stayed_slow(waits, limits, sample.now) }
}

// A controller without what can't change an answer from `now` on.
pub spec fn Codel.essence(self, interval: Period, now: Time) -> Codel {
  kept = if @phase is :signaling or @would_relapse(interval, now) { self } else { Codel() }
  Codel { ..kept, phase: @phase, slow_since: if @is_calm() { 0s } else { @slow_since } }
}

// Two controllers with the same essence give the same answer, and then still have the same essence.
// So no run of packets can tell them apart.
pub proof fn only_the_essence_matters(
  a: Codel,
  b: Codel,
  limits: Limits,
  now: Time,
  later: Sample,
) {
  spec interval = limits.interval
  spec step_a = a.step(limits, later)
  spec step_b = b.step(limits, later)

  require a.essence(interval, now) == b.essence(interval, now), later.now >= now

  claim a.essence(interval, later.now) == b.essence(interval, later.now)
  claim step_a.0 == step_b.0
  claim step_a.1.essence(interval, later.now) == step_b.1.essence(interval, later.now)
}
