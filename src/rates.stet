// Wakeups per second, kept as exact fractions, and the search for the slack that reaches a rate.
import ./repeating
import ./simulation
import ./timers { Nanos, Period }

pub const nanos_per_second = 1_000_000_000

pub type Millionths = Decimal(6)

// A rate that the user names, as a target or a contour level.
pub type Level = Millionths where it > 0, "must be above 0"

pub fn level_text(level: Level) -> Text { level.text().without_trailing_zeros() }

// So many wakeups in so many horizons. No two wakeups share a nanosecond, so the rate is at most a
// billion per second.
pub data Rate { wakeups: Int, horizons: Int, horizon: Period }
  where 1 <= wakeups <= i128(horizons) * horizon

// In nanoseconds, which may be too many for an Int.
pub fn Rate.length(self) -> i128 {
  claim result == @horizons * @horizon

  i128(@horizons) * @horizon
}

// True if wakeups / (length / 10^9) > level.units / 10^6.
pub spec fn is_above(rate: Rate, level: Level) -> Bool {
  rate.wakeups * 1_000_000_000_000_000 > level.units * rate.length()
}

pub fn Rate.is_at_most(self, level: Level) -> Bool {
  claim never panics
  claim result == not is_above(self, level)

  // The left side always fits in an i128, so it's below any product that doesn't.
  allowed = @length().checked_mul(level.units) else return true
  i128(@wakeups) * nanos_per_second * 1_000_000 <= allowed
}

// This is for display. Decisions are made by `is_at_most`, which doesn't round.
pub fn Rate.per_second(self) -> F64 {
  F64(@wakeups) * F64(nanos_per_second) / (F64(@horizons) * F64(@horizon))
}

// True if this is the rate of timers that start together at 0 and never stop.
pub spec fn is_long_run_rate(rate: Rate, periods: [Period], slack: Nanos) -> Bool {
  repeating.settles_into(periods, slack, rate.wakeups, rate.length())
}

// Simulates one horizon after another, each from where the last one's wakeups left off, until one
// starts as an earlier one did. By Brent's method, only one earlier start is kept, as the mark.
pub fn run_until_repeat(periods: [Period], horizon: Period, slack: Nanos) -> Rate {
  require periods.size > 0
  proved require timers.is_common_multiple(periods, horizon)
  claim never panics
  claim is_long_run_rate(result, periods, slack) and result.horizon == horizon

  var from: Nanos = 0, mark = 0, patience = 0
  var wakeups = 0, horizons = 0  // These are counted from the mark.
  loop {
    count = simulation.count_wakeups(periods, horizon, slack, from)
    wakeups += count.wakeups
    horizons += 1 + count.carried / horizon
    from = count.carried % horizon
    if from == mark { return Rate { wakeups, horizons, horizon } }

    // The mark may be from before the pattern settled, so it moves on, less often each time. Each
    // wakeup of a repeat is at a different nanosecond of the horizon, so that's patience enough.
    if wakeups > patience {
      mark = from
      patience = min(2 * wakeups, horizon)
      wakeups = 0
      horizons = 0
    }
  }
}

pub fn rate_with(periods: [Period], horizon: Period, slack: Nanos) -> Rate {
  require periods.size > 0
  proved require timers.is_common_multiple(periods, horizon)
  claim never panics
  claim is_long_run_rate(result, periods, slack)

  (kept, kept_horizon) = timers.essential(periods, horizon)
  run_until_repeat(kept, kept_horizon, slack)
}

// True if timers that never stop are never more than some fixed allowance ahead of the target,
// which is target.units wakeups in 10^15 ns.
pub spec fn reaches(periods: [Period], slack: Nanos, target: Level) -> Bool {
  repeating.stays_within(periods, slack, target.units, 1_000_000_000_000_000)
}

pub fn least_slack(periods: [Period], horizon: Period, target: Level) -> Nanos {
  require periods.size > 0
  proved require timers.is_common_multiple(periods, horizon)
  claim reaches(periods, result, target)
  claim every less in 0..result { not reaches(periods, less, target) }

  shortest = periods.min() else panic("there's a period")

  // A binary search, which works because more slack never costs wakeups. Wakeups are more than the
  // slack apart, so a nanosecond less than the target's own interval is always enough.
  var low = 0, high = (nanos_per_second * 1_000_000).ceil_div(target.units) - 1
  while low < high {
    // Everything below `low` is too little, and `high` is enough.
    invariant every less in 0..low { not reaches(periods, less, target) }
    invariant reaches(periods, high, target)

    // A slack below the shortest period is quick to simulate, so those are ruled out first.
    middle = if low < shortest <= high { shortest - 1 } else { (low + high) / 2 }
    if rate_with(periods, horizon, middle).is_at_most(target) {
      high = middle
    } else {
      low = middle + 1
    }
  }

  low
}
