// What it is for the wakeups of timers that never stop to repeat, and why a simulation can find
// that out a horizon at a time. Nothing here runs.
import ./schedule { carried_over, wake_times }
import ./timers { Nanos, Period, Unbounded, have_same_due_times, is_common_multiple, is_due }

// How many wakeups it takes to serve all that's due before `end`, for timers that start at 0.
pub spec fn wakeups_before(periods: [Period], slack: Nanos, end: Int) -> Int {
  wake_times(periods, end, slack, 0).size
}

// True if, from `start` on and forever, each span of this length has this many wakeups.
pub spec fn repeats_from(
  start: Int,
  periods: [Period],
  slack: Nanos,
  wakeups: Int,
  length: Int,
) -> Bool {
  start >= 0 and every spans: Unbounded {
    if spans.value >= 0 {
      wakeups_before(periods, slack, start + spans.value * length)
        == wakeups_before(periods, slack, start) + spans.value * wakeups
    }
  }
}

// True if that's so sooner or later.
pub spec fn settles_into(periods: [Period], slack: Nanos, wakeups: Int, length: Int) -> Bool {
  any start: Unbounded { repeats_from(start.value, periods, slack, wakeups, length) }
}

// True if a span of this length, with its first `from` nanoseconds served already, has this many
// wakeups and carries this much over.
pub spec fn is_run(
  periods: [Period],
  slack: Nanos,
  from: Int,
  length: Int,
  wakeups: Int,
  carried: Int,
) -> Bool {
  from >= 0
    and length >= 0
    and is_common_multiple(periods, length)
    and wakeups == wake_times(periods, length, slack, from).size
    and carried == carried_over(periods, length, slack, from)
}

// A run that starts a whole number of horizons later does the same.
proof fn runs_repeat(periods: [Period], horizon: Int, slack: Nanos, from: Int, end: Int) {
  require horizon >= 0, is_common_multiple(periods, horizon), from >= 0
  decreases max(end - from, 0)
  claim wake_times(periods, end + horizon, slack, from + horizon).size
    == wake_times(periods, end, slack, from).size
  claim carried_over(periods, end + horizon, slack, from + horizon)
    == carried_over(periods, end, slack, from)

  if from < end {
    next = if is_due(periods, from) { from + slack + 1 } else { from + 1 }
    runs_repeat(periods, horizon, slack, next, end)
  }
}

// So all that the time after a horizon depends on is what's carried over.
pub proof fn run_splits(periods: [Period], horizon: Int, slack: Nanos, from: Int, more: Int) {
  spec carried = carried_over(periods, horizon, slack, from)

  require horizon >= 0, is_common_multiple(periods, horizon), from >= 0, more >= 0
  decreases max(horizon - from, 0)

  claim wake_times(periods, horizon + more, slack, from).size
    == wake_times(periods, horizon, slack, from).size
      + wake_times(periods, more, slack, carried).size
  claim carried_over(periods, horizon + more, slack, from)
    == carried_over(periods, more, slack, carried)

  if from >= horizon {
    runs_repeat(periods, horizon, slack, from - horizon, more)
  } else {
    next = if is_due(periods, from) { from + slack + 1 } else { from + 1 }
    run_splits(periods, horizon, slack, next, more)
  }
}

pub proof fn horizons_are_common_multiples(periods: [Period], horizon: Int, count: Int) {
  require horizon > 0, is_common_multiple(periods, horizon), count >= 0
  claim is_common_multiple(periods, count * horizon)
}

// A run that ends as it began does so again and again.
proof fn repeats_forever(
  periods: [Period],
  slack: Nanos,
  from: Int,
  length: Int,
  wakeups: Int,
  spans: Int,
) {
  require is_run(periods, slack, from, length, wakeups, from), spans >= 0
  decreases spans
  claim wake_times(periods, spans * length, slack, from).size == spans * wakeups

  if spans > 0 {
    repeats_forever(periods, slack, from, length, wakeups, spans - 1)
    run_splits(periods, length, slack, from, (spans - 1) * length)
  }
}

// Timers that never stop have settled once they get to the start of such a run.
pub proof fn settles(periods: [Period], slack: Nanos, start: Int, length: Int, wakeups: Int) {
  spec mark = carried_over(periods, start, slack, 0)

  require start >= 0, is_common_multiple(periods, start)
  require is_run(periods, slack, mark, length, wakeups, mark)

  claim settles_into(periods, slack, wakeups, length)

  prove every spans: Unbounded {
    if spans.value >= 0 {
      wakeups_before(periods, slack, start + spans.value * length)
        == wakeups_before(periods, slack, start) + spans.value * wakeups
    }
  } by {
    repeats_forever(periods, slack, mark, length, wakeups, spans.value)
    run_splits(periods, start, slack, 0, spans.value * length)
  }
}

// One more horizon joins a run, and so do any after it that its last wakeup serves whole.
pub proof fn run_goes_on(
  periods: [Period],
  horizon: Int,
  slack: Nanos,
  mark: Int,
  horizons: Int,
  wakeups: Int,
  from: Int,
) {
  spec carried = carried_over(periods, horizon, slack, from)

  require horizon > 0, is_common_multiple(periods, horizon), horizons >= 0
  require is_run(periods, slack, mark, horizons * horizon, wakeups, from)

  claim is_run(
    periods,
    slack,
    mark,
    (horizons + 1 + carried / horizon) * horizon,
    wakeups + wake_times(periods, horizon, slack, from).size,
    carried % horizon,
  )

  served = carried / horizon * horizon
  run_splits(periods, horizon, slack, from, served)
  run_splits(periods, horizons * horizon, slack, mark, horizon + served)
}

pub spec fn is_below_every_period(slack: Int, periods: [Period]) -> Bool {
  every period in periods { slack < period }
}

// A timer's last due time is a whole period before the horizon, so its wakeup is before that too.
// The prover can find this by itself, but it's the reason for the limit on the slack.
proof fn wakeup_is_within_horizon(periods: [Period], horizon: Int, slack: Nanos, due: Int) {
  require is_common_multiple(periods, horizon), is_below_every_period(slack, periods)
  require 0 <= due < horizon, is_due(periods, due)
  claim due + slack < horizon

  prove every period in periods { due % period != 0 or due + period <= horizon }
}

// So nothing is carried over the end of the first horizon.
pub proof fn nothing_is_carried_over(periods: [Period], horizon: Int, slack: Nanos, from: Int) {
  require is_common_multiple(periods, horizon), is_below_every_period(slack, periods)
  require 0 <= from <= horizon
  decreases horizon - from
  claim carried_over(periods, horizon, slack, from) == 0

  if from == horizon { return }
  if is_due(periods, from) {
    // This is where the limit on the slack is used.
    wakeup_is_within_horizon(periods, horizon, slack, from)
    nothing_is_carried_over(periods, horizon, slack, from + slack + 1)
  } else {
    nothing_is_carried_over(periods, horizon, slack, from + 1)
  }
}

pub proof fn running_on_gives_the_same_rate(
  periods: [Period],
  horizon: Int,
  slack: Nanos,
  repeats: Int,
) {
  require horizon > 0, is_common_multiple(periods, horizon), is_below_every_period(slack, periods)
  require repeats >= 0
  claim wake_times(periods, repeats * horizon, slack, 0).size
    == repeats * wake_times(periods, horizon, slack, 0).size

  nothing_is_carried_over(periods, horizon, slack, 0)
  repeats_forever(periods, slack, 0, horizon, wakeups_before(periods, slack, horizon), repeats)
}

proof fn same_due_times_wake_alike(
  periods: [Period],
  others: [Period],
  slack: Nanos,
  from: Unbounded,
  end: Int,
) {
  require have_same_due_times(periods, others), from.value >= 0
  decreases max(end - from.value, 0)
  claim wake_times(periods, end, slack, from.value) == wake_times(others, end, slack, from.value)

  if from.value < end {
    next = if is_due(periods, from.value) { from.value + slack + 1 } else { from.value + 1 }
    same_due_times_wake_alike(periods, others, slack, Unbounded { value: next }, end)
  }
}

pub proof fn same_due_times_settle_alike(
  periods: [Period],
  others: [Period],
  slack: Nanos,
  wakeups: Int,
  length: Int,
) {
  require have_same_due_times(periods, others), settles_into(periods, slack, wakeups, length)
  claim settles_into(others, slack, wakeups, length)

  prove every start: Unbounded {
    if repeats_from(start.value, periods, slack, wakeups, length) {
      repeats_from(start.value, others, slack, wakeups, length)
    }
  } by {
    same_due_times_wake_alike(periods, others, slack, Unbounded { value: 0 }, start.value)
  }
}
