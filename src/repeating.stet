// Why one horizon is enough to count. If the slack is below the shortest period, a system that runs
// on across horizons does the same thing in each of them. Nothing here runs.
import ./schedule { wake_times }
import ./timers { Nanos, Period, Unbounded, is_common_multiple, is_due }

// How many wakeups it takes to serve all that's due before `end`, for timers that start at 0.
pub spec fn wakeups_before(periods: [Period], slack: Nanos, end: Int) -> Int {
  wake_times(periods, end, slack, 0).size
}

// True if, from `start` on and forever, each span of this length has this many wakeups.
pub spec fn repeats_from(
  start: Int,
  periods: [Period],
  slack: Nanos,
  wakeups: Int,
  length: Int,
) -> Bool {
  start >= 0 and every spans: Unbounded {
    if spans.value >= 0 {
      wakeups_before(periods, slack, start + spans.value * length)
        == wakeups_before(periods, slack, start) + spans.value * wakeups
    }
  }
}

// True if that's so sooner or later.
pub spec fn settles_into(periods: [Period], slack: Nanos, wakeups: Int, length: Int) -> Bool {
  any start: Unbounded { repeats_from(start.value, periods, slack, wakeups, length) }
}

// True if the count never gets more than some fixed allowance ahead of this many in each length.
pub spec fn stays_within(periods: [Period], slack: Nanos, wakeups: Int, length: Int) -> Bool {
  any allowance: Unbounded {
    every end: Unbounded {
      if end.value >= 0 {
        (wakeups_before(periods, slack, end.value) - allowance.value) * length
          <= wakeups * end.value
      }
    }
  }
}

spec fn is_below_every_period(slack: Int, periods: [Period]) -> Bool {
  every period in periods { slack < period }
}

// A run that starts one horizon later wakes as often.
proof fn runs_repeat(periods: [Period], horizon: Int, slack: Nanos, from: Int, end: Int) {
  require horizon > 0, is_common_multiple(periods, horizon), from >= 0
  decreases max(end - from, 0)
  claim wake_times(periods, end + horizon, slack, from + horizon).size
    == wake_times(periods, end, slack, from).size

  if from < end {
    next = if is_due(periods, from) { from + slack + 1 } else { from + 1 }
    runs_repeat(periods, horizon, slack, next, end)
  }
}

// A timer's last due time is a whole period before the horizon, so its wakeup is before that too.
// The prover can find this by itself, but it's the reason for the limit on the slack.
proof fn wakeup_is_within_horizon(periods: [Period], horizon: Int, slack: Nanos, due: Int) {
  require is_common_multiple(periods, horizon), is_below_every_period(slack, periods)
  require 0 <= due < horizon, is_due(periods, due)
  claim due + slack < horizon

  prove every period in periods { due % period != 0 or due + period <= horizon }
}

// So nothing is carried over the end of the first horizon.
proof fn run_splits(periods: [Period], horizon: Int, slack: Nanos, from: Int, end: Int) {
  require is_common_multiple(periods, horizon), is_below_every_period(slack, periods)
  require 0 <= from <= horizon <= end
  decreases horizon - from
  claim wake_times(periods, end, slack, from)
    == wake_times(periods, horizon, slack, from) + wake_times(periods, end, slack, horizon)

  if from == horizon { return }
  if is_due(periods, from) {
    wakeup_is_within_horizon(periods, horizon, slack, from)
    run_splits(periods, horizon, slack, from + slack + 1, end)
  } else {
    run_splits(periods, horizon, slack, from + 1, end)
  }
}

pub proof fn running_on_gives_the_same_rate(
  periods: [Period],
  horizon: Int,
  slack: Nanos,
  repeats: Int,
) {
  require horizon > 0, is_common_multiple(periods, horizon), is_below_every_period(slack, periods)
  require repeats >= 0
  decreases repeats
  claim wake_times(periods, repeats * horizon, slack, 0).size
    == repeats * wake_times(periods, horizon, slack, 0).size

  if repeats > 0 {
    running_on_gives_the_same_rate(periods, horizon, slack, repeats - 1)
    run_splits(periods, horizon, slack, 0, repeats * horizon)
    runs_repeat(periods, horizon, slack, 0, (repeats - 1) * horizon)
  }
}
