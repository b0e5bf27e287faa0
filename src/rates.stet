// Wakeups per second, kept as exact fractions, and the search for the slack that reaches a rate.
import ./averaging { MaxRate }
import ./pacing
import ./repeating
import ./schedule { carried_over }
import ./simulation
import ./timers {
  Nanos, Period, Timer, essential, have_same_deadlines, is_common_multiple, max_nanos,
}

pub const nanos_per_second = 1_000_000_000

pub type Millionths = Decimal(6)

// A rate that the user names, as a target or a contour level.
pub type Level = Millionths where it > 0, "must be above 0"

// A level's units are millionths of a wakeup per second, so they count the wakeups in this time.
const nanos_per_million_seconds = nanos_per_second * 1_000_000

// The claims have their own copy, so that a slip in the code's can't change them too.
const spec_nanos_per_million_seconds = 1_000_000_000_000_000

pub fn level_text(level: Level) -> Text { level.text().without_trailing_zeros() }

// So many wakeups in so many horizons. No two wakeups share a nanosecond, so the rate is at most a
// billion per second.
pub data Rate { wakeups: Int, horizons: Int, horizon: Period }
  where 1 <= wakeups <= i128(horizons) * horizon

// In nanoseconds, which may be too many for an Int.
pub fn Rate.length(self) -> i128 {
  claim result == @horizons * @horizon

  i128(@horizons) * @horizon
}

// True if wakeups / (length / 10^9) > level.units / 10^6.
pub spec fn is_above(rate: Rate, level: Level) -> Bool {
  rate.wakeups * spec_nanos_per_million_seconds > level.units * rate.length()
}

pub fn Rate.is_at_most(self, level: Level) -> Bool {
  claim never panics
  claim result == not is_above(self, level)

  // The left side always fits in an i128, so it's below any product that doesn't.
  allowed = @length().checked_mul(level.units) else return true
  i128(@wakeups) * nanos_per_million_seconds <= allowed
}

// This is for display. Decisions are made by `is_at_most`, which doesn't round.
pub fn Rate.per_second(self) -> F64 {
  F64(@wakeups) * F64(nanos_per_second) / (F64(@horizons) * F64(@horizon))
}

// True if this is the rate of timers that never stop.
pub spec fn is_long_run_rate(rate: Rate, timers: [Timer], slack: Nanos) -> Bool {
  repeating.settles_into(timers, slack, rate.wakeups, rate.length())
}

// Simulates one horizon after another, each from where the last one's wakeups left off, until one
// starts as an earlier one did. By Brent's method, only one earlier start is kept, as the mark.
pub fn simulate_until_repeat(timers: [Timer], horizon: Period, slack: Nanos) -> Rate {
  require timers.size > 0
  proved require is_common_multiple(timers, horizon)
  claim never panics
  claim is_long_run_rate(result, timers, slack) and result.horizon == horizon

  // Without offsets, a slack below the shortest period only needs the first horizon.
  claim if repeating.needs_one_horizon(timers, slack) {
    result.horizons == 1 and result.wakeups == repeating.wakeups_before(timers, slack, horizon)
  }

  prove if repeating.needs_one_horizon(timers, slack) {
    carried_over(timers, horizon, slack, 0) == 0
  } by {
    repeating.nothing_is_carried_over(timers, horizon, slack, 0)
  }

  pacer = pacing.pacer_of(timers, horizon, slack)

  // The most horizons that one wakeup can finish, and one for the idle horizon that may come first.
  spec horizons_per_wakeup = 2 + slack / horizon
  spec var skipped = 0  // The horizons before the mark.
  var from: Nanos = 0, mark = 0, patience = 0
  var wakeups = 0, horizons = 0  // These are counted from the mark.
  loop {
    invariant skipped >= 0 and mark == carried_over(timers, skipped * horizon, slack, 0)

    // The counts are those of one unbroken span from the mark.
    invariant horizons >= 0
      and repeating.is_span(timers, slack, mark, horizons * horizon, wakeups, from)

    // Nothing overflows, since only a horizon that carries nothing over can pass without a wakeup.
    invariant from < horizon and 0 <= wakeups <= patience <= horizon

    // Until there's a wakeup, nothing new is carried over.
    invariant wakeups > 0 or from == mark or from == 0
    invariant horizons <= wakeups * horizons_per_wakeup + if from == 0 { 1 } else { 0 }

    proof repeating.span_goes_on(timers, horizon, slack, mark, horizons, wakeups, from)

    count = simulation.count_wakeups(timers, horizon, slack, from, pacer)

    // A whole horizon always has a due time.
    prove timers[0].offset < horizon and timers[0].is_due(timers[0].offset)

    wakeups += count.wakeups
    horizons += 1 + count.carried / horizon
    from = count.carried % horizon

    if from == mark {
      proof repeating.settles(timers, slack, skipped * horizon, horizons * horizon, wakeups)
      return Rate { wakeups, horizons, horizon }
    }

    // The mark may be from before the pattern settled, so it moves on, less often each time. Each
    // wakeup of a repeat is at a different nanosecond of the horizon, so that's patience enough.
    if wakeups > patience {
      proof repeating.span_splits(timers, skipped * horizon, slack, 0, horizons * horizon)
      spec skipped += horizons
      mark = from
      patience = min(2 * wakeups, horizon)
      wakeups = 0
      horizons = 0
    }
  }
}

pub fn rate_with(timers: [Timer], horizon: Period, slack: Nanos) -> Rate {
  require timers.size > 0
  proved require is_common_multiple(timers, horizon)
  claim never panics
  claim is_long_run_rate(result, timers, slack)

  (kept, kept_horizon) = essential(timers, horizon, slack)
  rate = simulate_until_repeat(kept, kept_horizon, slack)
  proof repeating.same_deadlines_settle_alike(
    kept,
    timers,
    slack,
    slack,
    rate.wakeups,
    rate.length(),
  )
  rate
}

pub spec fn max_rate_of(level: Level) -> MaxRate {
  MaxRate { wakeups: level.units, per: spec_nanos_per_million_seconds }
}

// True if timers that never stop get no more than some fixed number of wakeups ahead of the target.
pub spec fn reaches(timers: [Timer], slack: Nanos, target: Level) -> Bool {
  averaging.stays_within(timers, slack, max_rate_of(target))
}

pub proof fn the_rate_decides(rate: Rate, timers: [Timer], slack: Nanos, target: Level) {
  require is_long_run_rate(rate, timers, slack)
  claim reaches(timers, slack, target) == not is_above(rate, target)

  averaging.the_repeat_decides(timers, slack, rate.wakeups, rate.length(), max_rate_of(target))
}

pub proof fn more_slack_never_raises_the_rate(
  timers: [Timer],
  with_less: Rate,
  less: Nanos,
  with_more: Rate,
  more: Nanos,
) {
  require is_long_run_rate(with_less, timers, less), is_long_run_rate(with_more, timers, more)
  require less <= more
  claim with_more.wakeups * with_less.length() <= with_less.wakeups * with_more.length()

  max_rate = MaxRate { wakeups: with_less.wakeups, per: with_less.length() }
  averaging.the_repeat_decides(timers, less, with_less.wakeups, with_less.length(), max_rate)
  averaging.more_slack_stays_within(timers, less, more, max_rate)
  averaging.the_repeat_decides(timers, more, with_more.wakeups, with_more.length(), max_rate)
}

pub proof fn same_deadlines_have_the_same_rate(
  rate: Rate,
  timers: [Timer],
  other: Rate,
  others: [Timer],
  most: Nanos,
  slack: Nanos,
) {
  require is_long_run_rate(rate, timers, slack), is_long_run_rate(other, others, slack)
  require have_same_deadlines(timers, others, most), slack <= most
  claim rate.wakeups * other.length() == other.wakeups * rate.length()

  repeating.same_deadlines_settle_alike(timers, others, most, slack, rate.wakeups, rate.length())

  // Neither rate is above the other.
  more_slack_never_raises_the_rate(others, rate, slack, other, slack)
  more_slack_never_raises_the_rate(others, other, slack, rate, slack)
}

pub spec fn is_least_slack(least: Nanos, timers: [Timer], target: Level) -> Bool {
  reaches(timers, least, target) and every less in 0..least { not reaches(timers, less, target) }
}

pub spec fn is_out_of_reach(timers: [Timer], target: Level) -> Bool {
  every slack: Nanos { not reaches(timers, slack, target) }
}

proof fn less_slack_falls_short(timers: [Timer], slack: Nanos, target: Level) {
  require not reaches(timers, slack, target)
  claim every less in 0..slack + 1 { not reaches(timers, less, target) } by {
    averaging.more_slack_stays_within(timers, less, slack, max_rate_of(target))
  }
}

// Returns none if the timers' limits put the target out of reach.
pub fn least_slack(timers: [Timer], horizon: Period, target: Level) -> Nanos? {
  require timers.size > 0
  proved require is_common_multiple(timers, horizon)
  claim if result is some(least) { is_least_slack(least, timers, target) }
  claim if result is none { is_out_of_reach(timers, target) }

  shortest = timers.map(timer => timer.period).min() else panic("there's a period")

  // Wakeups are more than the slack apart, so a nanosecond less than the target's own interval is
  // enough, unless some timer can't wait that long. Then the most slack is the best there is.
  var low = 0, high = nanos_per_million_seconds.ceil_div(target.units) - 1
  if timers.all(timer => timer.own_slack(high) == high) {
    proof averaging.enough_slack_stays_within(timers, high, max_rate_of(target))
  } else {
    high = max_nanos
    best = rate_with(timers, horizon, high)
    proof the_rate_decides(best, timers, high, target)
    if not best.is_at_most(target) {
      proof less_slack_falls_short(timers, high, target)
      return none
    }
  }

  // A binary search, which works because more slack never costs wakeups.
  while low < high {
    // Everything below `low` is too little, and `high` is enough.
    invariant every less in 0..low { not reaches(timers, less, target) }
    invariant reaches(timers, high, target)

    // A slack below the shortest period is quick to simulate, so those are ruled out first.
    middle = if low < shortest <= high { shortest - 1 } else { (low + high) / 2 }
    rate = rate_with(timers, horizon, middle)
    proof the_rate_decides(rate, timers, middle, target)
    if rate.is_at_most(target) { high = middle } else { low = middle + 1 }
  }

  low
}
