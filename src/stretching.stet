// Why many pixels can share one simulation. If every period and offset is a whole number of some
// unit of time, so is every due time, and only the whole units of the slack and the limits make
// a difference. Nothing here runs.
import ./repeating { repeats_from, settles_into, wakeups_before }
import ./schedule { moved_on, wake_times, wakeup_for }
import ./timers { Nanos, Timer, Unbounded, is_due }

pub spec fn is_stretched_timer(timer: Timer, short: Timer, unit: Int) -> Bool {
  unit > 0
    and timer.period == short.period * unit
    and timer.offset == short.offset * unit
    and if timer.limit is some(limit) {
      short.limit is some(units) and units == limit / unit
    } else {
      short.limit is none
    }
}

// True if `short` has the same timers, counted in this unit.
pub spec fn is_stretched(timers: [Timer], short: [Timer], unit: Int) -> Bool {
  unit > 0
    and timers.size == short.size
    and every at, timer in timers { is_stretched_timer(timer, short[at], unit) }
}

// A timer is only ever due on a whole unit, and then exactly when its short one is.
proof fn is_due_on_units(timer: Timer, short: Timer, unit: Int, time: Int, step: Int) {
  require is_stretched_timer(timer, short, unit), time >= 0, (step - 1) * unit < time <= step * unit
  claim timer.is_due(time) == (time == step * unit and short.is_due(step))

  if timer.is_due(time) {
    periods = time / timer.period
    prove time == (periods * short.period + short.offset) * unit
  }
}

// Each deadline is within the unit that its short one is at, and so is the earliest.
proof fn wakes_in_the_same_unit(
  timers: [Timer],
  short: [Timer],
  unit: Int,
  slack: Nanos,
  step: Int,
) {
  spec wakeup = wakeup_for(timers, slack, step * unit)
  spec short_wakeup = wakeup_for(short, slack / unit, step)

  require is_stretched(timers, short, unit),
    step >= 0,
    is_due(timers, step * unit),
    is_due(short, step)

  claim short_wakeup * unit <= wakeup < (short_wakeup + 1) * unit

  prove every at, timer in timers {
    if wakeup - timer.own_slack(slack) >= step * unit
        and timer.is_due(wakeup - timer.own_slack(slack)) {
      short_wakeup * unit <= wakeup
    }
  } by {
    own = timer.own_slack(slack)
    due_step = (wakeup - own + unit - 1) / unit
    is_due_on_units(timer, short[at], unit, wakeup - own, due_step)
    prove short_wakeup <= due_step + own / unit
  }

  prove every at, timer in short {
    if short_wakeup - timer.own_slack(slack / unit) >= step
        and timer.is_due(short_wakeup - timer.own_slack(slack / unit)) {
      wakeup < (short_wakeup + 1) * unit
    }
  } by {
    due_step = short_wakeup - timer.own_slack(slack / unit)
    is_due_on_units(timers[at], timer, unit, due_step * unit, due_step)
  }
}

// `step` is the first whole unit that isn't before `from`.
pub proof fn stretching_keeps_the_count(
  timers: [Timer],
  short: [Timer],
  unit: Int,
  steps: Int,
  slack: Nanos,
  from: Int,
  step: Int,
) {
  require is_stretched(timers, short, unit), from >= 0, (step - 1) * unit < from <= step * unit
  decreases max(steps * unit - from, 0)
  claim wake_times(timers, steps * unit, slack, from).size
    == wake_times(short, steps, slack / unit, step).size

  if from >= steps * unit { return }

  prove every at, timer in timers {
    timer.is_due(from) == (from == step * unit and short[at].is_due(step))
  } by {
    is_due_on_units(timer, short[at], unit, from, step)
  }

  if from < step * unit {
    stretching_keeps_the_count(timers, short, unit, steps, slack, from + 1, step)
  } else if is_due(timers, from) {
    wakes_in_the_same_unit(timers, short, unit, slack, step)
    stretching_keeps_the_count(
      timers,
      short,
      unit,
      steps,
      slack,
      moved_on(timers, slack, from),
      moved_on(short, slack / unit, step),
    )
  } else {
    stretching_keeps_the_count(timers, short, unit, steps, slack, from + 1, step + 1)
  }
}

pub proof fn stretching_keeps_the_repeat(
  timers: [Timer],
  short: [Timer],
  unit: Int,
  slack: Nanos,
  wakeups: Int,
  steps: Int,
) {
  require is_stretched(timers, short, unit), settles_into(short, slack / unit, wakeups, steps)
  claim settles_into(timers, slack, wakeups, steps * unit)

  prove every start: Unbounded {
    if repeats_from(start.value, short, slack / unit, wakeups, steps) {
      settles_into(timers, slack, wakeups, steps * unit)
    }
  } by {
    stretching_keeps_the_count(timers, short, unit, start.value, slack, 0, 0)
    prove every spans: Unbounded {
      if spans.value >= 0 {
        wakeups_before(timers, slack, start.value * unit + spans.value * (steps * unit))
          == wakeups_before(timers, slack, start.value * unit) + spans.value * wakeups
      }
    } by {
      stretching_keeps_the_count(
        timers,
        short,
        unit,
        start.value + spans.value * steps,
        slack,
        0,
        0,
      )
    }
  }
}
