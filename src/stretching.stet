// Why many pixels can share one simulation. If every period and offset is a whole number of some
// unit of time, so is every due time, and only the whole units of the slack and the limits make
// a difference. Nothing here runs.
import ./repeating { repeats_from, settles_into, wakeups_before }
import ./schedule { moved_on, wake_times }
import ./timers { Nanos, Timer, Unbounded, is_due }

// True if `short` has the same timers, counted in this unit.
pub spec fn is_stretched(timers: [Timer], short: [Timer], unit: Int) -> Bool {
  unit > 0 and timers.size == short.size and every at, timer in timers {
    timer.period == short[at].period * unit
      and timer.offset == short[at].offset * unit
      and short[at].limit == timer.limit.map(limit => Nanos(limit / unit))
  }
}

// `step` is the first whole unit that isn't before `from`.
pub proof fn stretching_keeps_the_count(
  timers: [Timer],
  short: [Timer],
  unit: Int,
  steps: Int,
  slack: Nanos,
  from: Int,
  step: Int,
) {
  require is_stretched(timers, short, unit), from >= 0, (step - 1) * unit < from <= step * unit
  decreases max(steps * unit - from, 0)
  claim wake_times(timers, steps * unit, slack, from).size
    == wake_times(short, steps, slack / unit, step).size

  if from >= steps * unit { return }

  // A timer is only ever due on a whole unit, and then exactly when its short one is.
  prove every at, timer in timers {
    timer.is_due(from) == (from == step * unit and short[at].is_due(step))
  }

  if from < step * unit {
    stretching_keeps_the_count(timers, short, unit, steps, slack, from + 1, step)
  } else if is_due(timers, from) {
    stretching_keeps_the_count(
      timers,
      short,
      unit,
      steps,
      slack,
      moved_on(timers, slack, from),
      moved_on(short, slack / unit, step),
    )
  } else {
    stretching_keeps_the_count(timers, short, unit, steps, slack, from + 1, step + 1)
  }
}

pub proof fn stretching_keeps_the_repeat(
  timers: [Timer],
  short: [Timer],
  unit: Int,
  slack: Nanos,
  wakeups: Int,
  steps: Int,
) {
  require is_stretched(timers, short, unit), settles_into(short, slack / unit, wakeups, steps)
  claim settles_into(timers, slack, wakeups, steps * unit)

  prove every start: Unbounded {
    if repeats_from(start.value, short, slack / unit, wakeups, steps) {
      settles_into(timers, slack, wakeups, steps * unit)
    }
  } by {
    stretching_keeps_the_count(timers, short, unit, start.value, slack, 0, 0)
    prove every spans: Unbounded {
      if spans.value >= 0 {
        wakeups_before(timers, slack, start.value * unit + spans.value * (steps * unit))
          == wakeups_before(timers, slack, start.value * unit) + spans.value * wakeups
      }
    } by {
      stretching_keeps_the_count(
        timers,
        short,
        unit,
        start.value + spans.value * steps,
        slack,
        0,
        0,
      )
    }
  }
}
