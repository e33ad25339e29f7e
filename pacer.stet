// Works out when the line is free, from its rate and the cost of what's been sent.

must not panic

import ./codel { Period, Time }
import ./scheduler { Quantum }

// In bits a second.
pub type Rate = Int where 1000 <= it <= 100_000_000_000

// Fractions of a microsecond are counted in ticks, of which a microsecond has as many as the rate.
// So a byte takes this many at any rate, and nothing is ever rounded.
const ticks_per_byte = 8 * 1_000_000

pub type Pacer {
  pub readonly rate: Rate?,
  // The first whole microsecond at which the next packet may start.
  pub readonly free_at: Time = 0s,
  // How many ticks before that it may really start.
  spare_ticks: Size = 0,
}
  claim @spare_ticks < (@rate else 1)

// Adding to a Duration stops here, so the line is never busy for longer.
pub const latest_time = (1 << 60) * 1us

pub spec fn Pacer.ticks(self, time: Duration) -> Int { time.micros() * (@rate else 1) }

// Exactly when the next packet may start, in ticks.
pub spec fn Pacer.end(self) -> Int {
  claim @ticks(@free_at - 1us) < result <= @ticks(@free_at)

  @ticks(@free_at) - @spare_ticks
}

// What skip_to leaves.
pub spec fn Pacer.skipped_to(self, time: Duration) -> Pacer {
  opaque

  claim result.rate == @rate and result.free_at == max(@free_at, time)
  claim result.end() == max(@end(), @ticks(time))

  var pacer = copy self
  pacer.skip_to(time)
  pacer
}

// What charge leaves.
pub spec fn Pacer.charged(self, now: Time, catch_up: Period, cost: Quantum) -> Pacer {
  opaque

  claim result.rate == @rate and result.free_at >= @free_at
  claim if @rate is none {
    result == self
  } else if result.free_at < latest_time {
    result.end() == max(@end(), @ticks(now - catch_up)) + cost * 8_000_000
  }

  var pacer = copy self
  pacer.charge(now, catch_up, cost)
  pacer
}

pub fn Pacer.new(rate: Rate?) -> Pacer { Pacer { rate } }

// Ticks change their length with the rate, so the last packet's end is rounded up.
pub fn Pacer.set_rate(edit self, rate: Rate?) { (@rate, @spare_ticks) = (rate, 0) }

// Gives up any of the line's time before `time` that hasn't been used.
pub inline fn Pacer.skip_to(edit self, time: Duration) {
  if time >= @free_at { (@free_at, @spare_ticks) = (time, 0) }
}

// Records that a packet was sent, while the line was free.
pub inline fn Pacer.charge(edit self, now: Time, catch_up: Period, cost: Quantum) {
  rate = @rate else return
  @skip_to(now - catch_up)
  ticks = cost * ticks_per_byte - @spare_ticks
  micros = Int(u64(ticks + rate - 1) / u64(rate))  // ceil_div is slower, as it allows for a sign.
  @free_at += micros * 1us
  @spare_ticks = micros * rate - ticks
}
