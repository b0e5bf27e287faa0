// What it is for the wakeups of timers that never stop to repeat, and why a simulation can find
// that out a horizon at a time. Nothing here runs.
import ./schedule { carried_over, is_deadline, moved_on, wake_times, wakeup_for }
import ./timers {
  Nanos, Timer, Unbounded, have_same_deadlines, is_as_strict, is_common_multiple, is_due,
}

// How many wakeups it takes to serve all that's due before `end`, from time 0 on.
pub spec fn wakeups_before(timers: [Timer], slack: Nanos, end: Int) -> Int {
  wake_times(timers, end, slack, 0).size
}

// True if, from `start` on and forever, each span of this length has this many wakeups.
pub spec fn repeats_from(
  start: Int,
  timers: [Timer],
  slack: Nanos,
  wakeups: Int,
  length: Int,
) -> Bool {
  start >= 0 and every spans: Unbounded {
    if spans.value >= 0 {
      wakeups_before(timers, slack, start + spans.value * length)
        == wakeups_before(timers, slack, start) + spans.value * wakeups
    }
  }
}

// True if that's so sooner or later.
pub spec fn settles_into(timers: [Timer], slack: Nanos, wakeups: Int, length: Int) -> Bool {
  any start: Unbounded { repeats_from(start.value, timers, slack, wakeups, length) }
}

// True if a span of this length, with its first `from` nanoseconds served already, has this many
// wakeups and carries this much over.
pub spec fn is_span(
  timers: [Timer],
  slack: Nanos,
  from: Int,
  length: Int,
  wakeups: Int,
  carried: Int,
) -> Bool {
  from >= 0
    and length >= 0
    and is_common_multiple(timers, length)
    and wakeups == wake_times(timers, length, slack, from).size
    and carried == carried_over(timers, length, slack, from)
}

proof fn due_times_repeat(timer: Timer, horizon: Int, time: Int) {
  require horizon >= 0, horizon % timer.period == 0, time >= 0
  claim timer.is_due(time + horizon) == timer.is_due(time)
}

proof fn wakeups_repeat(timers: [Timer], horizon: Int, slack: Nanos, due: Int) {
  require horizon >= 0, is_common_multiple(timers, horizon), due >= 0, is_due(timers, due)
  claim is_due(timers, due + horizon)
  claim wakeup_for(timers, slack, due + horizon) == wakeup_for(timers, slack, due) + horizon

  wakeup = wakeup_for(timers, slack, due)

  // The same deadline comes a horizon later.
  prove every timer in timers {
    if wakeup - timer.own_slack(slack) >= due and timer.is_due(wakeup - timer.own_slack(slack)) {
      is_deadline(wakeup + horizon, timers, slack, due + horizon)
    }
  }

  prove every timer in timers {
    every later in due + horizon..wakeup + horizon - timer.own_slack(slack) {
      not timer.is_due(later)
    }
  } by {
    due_times_repeat(timer, horizon, later - horizon)
  }

  // So it's the earliest deadline there too.
  schedule.last_moment_is_the_wakeup(wakeup + horizon, timers, slack, due + horizon)
}

// A span that starts a whole number of horizons later does the same.
proof fn spans_repeat(timers: [Timer], horizon: Int, slack: Nanos, from: Int, end: Int) {
  require horizon >= 0, is_common_multiple(timers, horizon), from >= 0
  decreases max(end - from, 0)
  claim wake_times(timers, end + horizon, slack, from + horizon).size
    == wake_times(timers, end, slack, from).size
  claim carried_over(timers, end + horizon, slack, from + horizon)
    == carried_over(timers, end, slack, from)

  if from < end {
    if is_due(timers, from) { wakeups_repeat(timers, horizon, slack, from) }
    spans_repeat(timers, horizon, slack, moved_on(timers, slack, from), end)
  }
}

// So all that the time after a horizon depends on is what's carried over.
pub proof fn span_splits(timers: [Timer], horizon: Int, slack: Nanos, from: Int, more: Int) {
  spec carried = carried_over(timers, horizon, slack, from)

  require horizon >= 0, is_common_multiple(timers, horizon), from >= 0, more >= 0
  decreases max(horizon - from, 0)

  claim wake_times(timers, horizon + more, slack, from).size
    == wake_times(timers, horizon, slack, from).size + wake_times(timers, more, slack, carried).size
  claim carried_over(timers, horizon + more, slack, from)
    == carried_over(timers, more, slack, carried)

  if from >= horizon {
    spans_repeat(timers, horizon, slack, from - horizon, more)
  } else {
    span_splits(timers, horizon, slack, moved_on(timers, slack, from), more)
  }
}

// A span that ends as it began does so again and again.
proof fn repeats_forever(
  timers: [Timer],
  slack: Nanos,
  from: Int,
  length: Int,
  wakeups: Int,
  spans: Int,
) {
  require is_span(timers, slack, from, length, wakeups, from), spans >= 0
  decreases spans
  claim wake_times(timers, spans * length, slack, from).size == spans * wakeups

  if spans > 0 {
    repeats_forever(timers, slack, from, length, wakeups, spans - 1)
    span_splits(timers, length, slack, from, (spans - 1) * length)
  }
}

// Timers that never stop have settled once they get to the start of such a span.
pub proof fn settles(timers: [Timer], slack: Nanos, start: Int, length: Int, wakeups: Int) {
  spec mark = carried_over(timers, start, slack, 0)

  require start >= 0, is_common_multiple(timers, start)
  require is_span(timers, slack, mark, length, wakeups, mark)

  claim settles_into(timers, slack, wakeups, length)

  prove every spans: Unbounded {
    if spans.value >= 0 {
      wakeups_before(timers, slack, start + spans.value * length)
        == wakeups_before(timers, slack, start) + spans.value * wakeups
    }
  } by {
    repeats_forever(timers, slack, mark, length, wakeups, spans.value)
    span_splits(timers, start, slack, 0, spans.value * length)
  }
}

// One more horizon joins a span, and so do any after it that its last wakeup serves whole.
pub proof fn span_goes_on(
  timers: [Timer],
  horizon: Int,
  slack: Nanos,
  mark: Int,
  horizons: Int,
  wakeups: Int,
  from: Int,
) {
  spec carried = carried_over(timers, horizon, slack, from)

  require horizon > 0, is_common_multiple(timers, horizon), horizons >= 0
  require is_span(timers, slack, mark, horizons * horizon, wakeups, from)

  claim is_span(
    timers,
    slack,
    mark,
    (horizons + 1 + carried / horizon) * horizon,
    wakeups + wake_times(timers, horizon, slack, from).size,
    carried % horizon,
  )

  served = carried / horizon * horizon
  span_splits(timers, horizon, slack, from, served)
  span_splits(timers, horizons * horizon, slack, mark, horizon + served)
}

// True if no timer has an offset, and the slack is below the shortest period.
pub spec fn needs_one_horizon(timers: [Timer], slack: Int) -> Bool {
  every timer in timers { timer.offset == 0 and slack < timer.period }
}

// A timer's last due time is a whole period before the horizon, so its wakeup is before that too.
// The prover can find this by itself, but it's the reason for the limit on the slack.
proof fn wakeup_is_within_horizon(timers: [Timer], horizon: Int, slack: Nanos, due: Int) {
  require is_common_multiple(timers, horizon), needs_one_horizon(timers, slack)
  require 0 <= due < horizon, is_due(timers, due)
  claim due + slack < horizon
}

// So nothing is carried over the end of the first horizon.
pub proof fn nothing_is_carried_over(timers: [Timer], horizon: Int, slack: Nanos, from: Int) {
  require is_common_multiple(timers, horizon), needs_one_horizon(timers, slack)
  require 0 <= from <= horizon
  decreases horizon - from
  claim carried_over(timers, horizon, slack, from) == 0

  if from == horizon { return }
  if is_due(timers, from) {
    // This is where the limit on the slack is used.
    wakeup_is_within_horizon(timers, horizon, slack, from)
    nothing_is_carried_over(timers, horizon, slack, moved_on(timers, slack, from))
  } else {
    nothing_is_carried_over(timers, horizon, slack, from + 1)
  }
}

pub proof fn running_on_gives_the_same_rate(
  timers: [Timer],
  horizon: Int,
  slack: Nanos,
  repeats: Int,
) {
  require horizon > 0, is_common_multiple(timers, horizon), needs_one_horizon(timers, slack)
  require repeats >= 0
  claim wake_times(timers, repeats * horizon, slack, 0).size
    == repeats * wake_times(timers, horizon, slack, 0).size

  nothing_is_carried_over(timers, horizon, slack, 0)
  repeats_forever(timers, slack, 0, horizon, wakeups_before(timers, slack, horizon), repeats)
}

// Whichever timer the others wake for, one of these is due with it and can't wait any longer.
proof fn stricter_wakes_no_later(timers: [Timer], others: [Timer], slack: Nanos, due: Unbounded) {
  require is_as_strict(timers, others, slack), due.value >= 0
  claim if is_due(others, due.value) {
    is_due(timers, due.value)
      and wakeup_for(timers, slack, due.value) <= wakeup_for(others, slack, due.value)
  }
}

proof fn same_deadlines_wake_alike(
  timers: [Timer],
  others: [Timer],
  slack: Nanos,
  from: Unbounded,
  end: Int,
) {
  require have_same_deadlines(timers, others, slack), from.value >= 0
  decreases max(end - from.value, 0)
  claim wake_times(timers, end, slack, from.value) == wake_times(others, end, slack, from.value)

  if from.value < end {
    // Neither set wakes later than the other.
    stricter_wakes_no_later(timers, others, slack, from)
    stricter_wakes_no_later(others, timers, slack, from)
    next = moved_on(timers, slack, from.value)
    same_deadlines_wake_alike(timers, others, slack, Unbounded { value: next }, end)
  }
}

pub proof fn same_deadlines_settle_alike(
  timers: [Timer],
  others: [Timer],
  most: Nanos,
  slack: Nanos,
  wakeups: Int,
  length: Int,
) {
  require have_same_deadlines(timers, others, most), slack <= most
  require settles_into(timers, slack, wakeups, length)
  claim settles_into(others, slack, wakeups, length)

  prove every start: Unbounded {
    if repeats_from(start.value, timers, slack, wakeups, length) {
      repeats_from(start.value, others, slack, wakeups, length)
    }
  } by {
    prove every spans: Unbounded {
      wakeups_before(timers, slack, start.value + spans.value * length)
        == wakeups_before(others, slack, start.value + spans.value * length)
    } by {
      same_deadlines_wake_alike(
        timers,
        others,
        slack,
        Unbounded { value: 0 },
        start.value + spans.value * length,
      )
    }
  }
}
