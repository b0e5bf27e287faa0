// Wakeups per second, kept as exact fractions, and the search for the slack that reaches a rate.
import ./repeating
import ./schedule { wake_times }
import ./simulation
import ./timers { Nanos, Period }

pub const nanos_per_second = 1_000_000_000

pub type Millionths = Decimal(6)

// A rate that the user names, as a target or a contour level.
pub type Level = Millionths where it > 0, "must be above 0"

pub fn level_text(level: Level) -> Text { level.text().without_trailing_zeros() }

// No two wakeups share a nanosecond, so the rate is at most a billion per second.
pub data Rate { wakeups: Int, horizon: Period } where 1 <= wakeups <= horizon

// True if wakeups / (horizon / 10^9) > level.units / 10^6.
pub spec fn is_above(rate: Rate, level: Level) -> Bool {
  rate.wakeups * 1_000_000_000_000_000 > level.units * rate.horizon
}

pub fn Rate.is_at_most(self, level: Level) -> Bool {
  claim never panics
  claim result == not is_above(self, level)

  i128(@wakeups) * nanos_per_second * 1_000_000 <= i128(level.units) * @horizon
}

// This is for display. Decisions are made by `is_at_most`, which doesn't round.
pub fn Rate.per_second(self) -> F64 { F64(@wakeups) * F64(nanos_per_second) / F64(@horizon) }

// True if this is the rate of timers that start together at 0 and never stop.
pub spec fn is_long_run_rate(rate: Rate, periods: [Period], slack: Nanos) -> Bool {
  repeating.settles_into(periods, slack, rate.wakeups, rate.horizon)
}

pub fn rate_with(periods: [Period], horizon: Period, slack: Nanos) -> Rate {
  require periods.size > 0
  proved require timers.is_common_multiple(periods, horizon)
  claim is_long_run_rate(result, periods, slack)
  claim result.wakeups == wake_times(periods, horizon, slack, 0).size and result.horizon == horizon

  Rate { wakeups: simulation.count_wakeups(periods, horizon, slack), horizon }
}

// True if wakeups / (horizon / 10^9) <= target.units / 10^6.
pub spec fn reaches(periods: [Period], horizon: Period, slack: Nanos, target: Level) -> Bool {
  wake_times(periods, horizon, slack, 0).size * 1_000_000_000_000_000 <= target.units * horizon
}

// Returns none if no slack is enough, since even one wakeup in each horizon is too many.
pub fn least_slack(periods: [Period], horizon: Period, target: Level) -> Nanos? {
  require periods.size > 0
  proved require timers.is_common_multiple(periods, horizon)
  claim if result is some(least) {
    reaches(periods, horizon, least, target)
      and every less in 0..least { not reaches(periods, horizon, less, target) }
  }

  claim if result is none {
    every slack: Nanos { not reaches(periods, horizon, slack, target) }
  }

  // A binary search, which works because more slack never costs wakeups.
  var low = 0, high = timers.max_nanos + 1
  while low < high {
    // Everything below `low` is too little.
    invariant every less in 0..low { not reaches(periods, horizon, less, target) }

    // `high` is enough, once any slack has been found to be.
    invariant high > timers.max_nanos or reaches(periods, horizon, high, target)

    middle = (low + high) / 2
    if rate_with(periods, horizon, middle).is_at_most(target) {
      high = middle
    } else {
      prove every less in 0..middle + 1 { not reaches(periods, horizon, less, target) } by {
        schedule.more_slack_never_costs_wakeups(periods, horizon, less, middle)
      }

      low = middle + 1
    }
  }

  Nanos.of(low)
}
