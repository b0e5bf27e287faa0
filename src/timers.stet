// Periodic timers, and how long a set of them takes to repeat. All times are in nanoseconds.
import u128 { U128 }
import ./multiples

// About 31 years. A horizon, a slack and a period of this length still add up to an Int.
pub const max_nanos = 1_000_000_000_000_000_000

pub type Nanos = Int where 0 <= it <= max_nanos
pub type Period = Int where 1 <= it <= max_nanos

// It's due at its offset and every period after that, forever. It's never later than its limit.
pub data Timer { period: Period, offset: Nanos = 0, limit: Nanos? = none } where offset < period

// How late this timer may be, when this slack is being tried.
pub fn Timer.own_slack(self, slack: Nanos) -> Nanos {
  claim result <= slack and if @limit is some(limit) { result <= limit }
  claim result == slack or @limit == result

  min(@limit else slack, slack)
}

pub spec fn Timer.is_due(self, time: Int) -> Bool { time % @period == @offset }

// The first due time at or after `from`.
pub fn Timer.first_due(self, from: Int) -> Int {
  require 0 <= from <= 2 * max_nanos
  claim result >= from and @is_due(result)
  claim every time in from..result { not @is_due(time) }

  // Most timers have no offset, and this is the simulator's hottest line.
  latest = from + @period - 1
  if @offset == 0 { return latest - latest % @period }
  latest - (latest - @offset) % @period
}

// True if some timer is due at this time.
pub spec fn is_due(timers: [Timer], time: Int) -> Bool {
  any timer in timers { timer.is_due(time) }
}

// A time or a count with no limit, since the timers never stop.
pub spec data Unbounded { value: Int }

// True if, whenever one of the others is due, so is one of these that can't wait any longer, with
// any slack up to `most`.
pub spec fn is_as_strict(timers: [Timer], others: [Timer], most: Nanos) -> Bool {
  every time: Unbounded {
    every other in others {
      if time.value >= 0 and other.is_due(time.value) {
        any timer in timers {
          timer.is_due(time.value) and timer.own_slack(most) <= other.own_slack(most)
        }
      }
    }
  }
}

// True if the sets have the same due times, and each has the same tightest limit in both. Limits of
// `most` or more don't count.
pub spec fn have_same_deadlines(timers: [Timer], others: [Timer], most: Nanos) -> Bool {
  is_as_strict(timers, others, most) and is_as_strict(others, timers, most)
}

// True if this is a whole number of every period, so that the due times repeat after it.
pub spec fn is_common_multiple(timers: [Timer], time: Int) -> Bool {
  every timer in timers { time % timer.period == 0 }
}

pub spec fn is_least_common_multiple(timers: [Timer], time: Int) -> Bool {
  time > 0
    and is_common_multiple(timers, time)
    and every earlier in 1..time { not is_common_multiple(timers, earlier) }
}

fn greatest_common_divisor(wide: U128, period: Period) -> Period {
  claim multiples.is_greatest_divisor(wide.value(), period, result)

  // This is the first step of Euclid's algorithm, after which the numbers fit in an Int.
  (quotient, remainder) = wide.divmod(U128 { low: u64(period) }) else panic("a period isn't 0")

  proof division_is_unique(wide.value(), period, quotient.value(), remainder.low)

  Int(remainder.low).gcd(period)
}

// Returns none if the answer needs more than 128 bits.
pub fn least_common_multiple(timers: [Timer]) -> U128? {
  claim if result is some(multiple) { is_least_common_multiple(timers, multiple.value()) }
  claim if result is none {
    every time in 1..(1 << 128) { not is_common_multiple(timers, time) }
  }

  var multiple = U128 { low: 1 }
  for at, timer in timers {
    invariant every time in 1..(1 << 128) {
      is_common_multiple(timers[..at], time) == (time % multiple.value() == 0)
    }

    divisor = greatest_common_divisor(multiple, timer.period)
    factor = timer.period / divisor

    spec next = multiple.value() * factor
    prove every time in 1..(1 << 128) {
      is_common_multiple(timers[..at + 1], time) == (time % next == 0)
    } by {
      multiples.multiples_of_both(multiple.value(), timer.period, divisor, time)
      prove is_common_multiple(timers[..at + 1], time)
        == (is_common_multiple(timers[..at], time) and time % timer.period == 0)
    }

    prove every time in 1..min(next, 1 << 128) { not is_common_multiple(timers, time) } by {
      prove not is_common_multiple(timers[..at + 1], time)
    }

    multiple = try multiple.checked_mul(U128 { low: u64(factor) })
  }

  multiple
}

// The time after which the timers repeat, or none if that exceeds the cap.
pub fn horizon_within(timers: [Timer], cap: Period) -> Period? {
  claim never panics
  claim if result is some(horizon) { horizon <= cap and is_least_common_multiple(timers, horizon) }

  claim if result is none {
    every time in 1..cap + 1 { not is_common_multiple(timers, time) }
  }

  multiple = try least_common_multiple(timers)
  if multiple > (U128 { low: u64(cap) }) { return none }
  Period(multiple.low)
}

// True if this timer is due whenever the other is, and can't wait any longer with any slack up
// to `most`.
fn Timer.covers(self, other: Timer, most: Nanos) -> Bool {
  other.period % @period == 0
    and other.offset % @period == @offset
    and @own_slack(most) <= other.own_slack(most)
}

// The same timer, without its limit if no slack up to `most` exceeds that.
fn Timer.loosened(self, most: Nanos) -> Timer {
  if @own_slack(most) == most { Timer { ..self, limit: none } } else { self }
}

// Leaves out what makes no difference with any slack up to `most`: each limit that's no lower, and
// each timer that another covers. It returns the rest with their own horizon, which can be far
// shorter to simulate, as 10us is than 10us,30s.
pub fn essential(timers: [Timer], horizon: Period, most: Nanos) -> (List<Timer>, Period) {
  require timers.size > 0
  proved require is_common_multiple(timers, horizon)
  claim never panics
  claim result.0.size > 0 and have_same_deadlines(result.0, timers, most)
  claim is_common_multiple(result.0, result.1)

  var kept = List<Timer>()
  rising = timers.sorted_by(timer => (timer.period, timer.own_slack(most)))
  for at, timer in rising {
    invariant every seen in rising[..at] {
      any shorter in kept { shorter.covers(seen, most) }
    }

    if not kept.any(shorter => shorter.covers(timer, most)) { kept.push(timer.loosened(most)) }
  }

  prove is_common_multiple(kept, horizon)

  kept_horizon = horizon_within(kept, horizon) else panic("each period divides the horizon")
  (kept, kept_horizon)
}
