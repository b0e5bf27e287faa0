// Periodic timers, and how long a set of them takes to repeat. All times are in nanoseconds.
import u128 { U128 }

// About 31 years. A horizon, a slack and a period of this length still add up to an Int.
pub const max_nanos = 1_000_000_000_000_000_000

pub type Nanos = Int where 0 <= it <= max_nanos
pub type Period = Int where 1 <= it <= max_nanos

// True if all the timers are due together at this time, as they are at 0.
pub spec fn is_common_multiple(periods: [Period], time: Int) -> Bool {
  every period in periods { time % period == 0 }
}

pub spec fn is_least_common_multiple(periods: [Period], time: Int) -> Bool {
  time > 0
    and is_common_multiple(periods, time)
    and every earlier in 1..time { not is_common_multiple(periods, earlier) }
}

// Returns none if the answer needs more than 128 bits.
pub fn least_common_multiple(periods: [Period]) -> U128? {
  var multiple = U128 { low: 1 }
  for period in periods {
    (_, remainder) = multiple.divmod(U128 { low: u64(period) }) else panic("a period isn't 0")
    missing_factor = period / Int(remainder.low).gcd(period)
    multiple = try multiple.checked_mul(U128 { low: u64(missing_factor) })
  }

  multiple
}

// The time after which the timers repeat, or none if that exceeds the cap.
pub fn horizon_within(periods: [Period], cap: Period) -> Period? {
  multiple = try least_common_multiple(periods)
  if multiple > (U128 { low: u64(cap) }) { return none }
  Period(multiple.low)
}
