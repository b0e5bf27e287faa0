// When the simulator wakes, and the rules that those times obey. Nothing here runs:
// `simulation.count_wakeups` is proved to wake at exactly these times. A horizon here can be any
// time, however late, so the rules hold for timers that never stop.
import ./timers { Nanos, Timer, is_due }

// The wakeups that serve the due times in from..horizon. Each due time fires at the first wakeup
// that isn't before it.
pub spec fn wake_times(timers: [Timer], horizon: Int, slack: Nanos, from: Int) -> [Int] {
  decreases max(horizon - from, 0)

  if from >= horizon { return [] }
  if not is_due(timers, from) { return wake_times(timers, horizon, slack, from + 1) }
  [from + slack] + wake_times(timers, horizon, slack, from + slack + 1)
}

// How many nanoseconds from the horizon on those wakeups have served too.
pub spec fn carried_over(timers: [Timer], horizon: Int, slack: Nanos, from: Int) -> Int {
  decreases max(horizon - from, 0)
  claim result >= 0

  if from >= horizon { return from - horizon }
  next = if is_due(timers, from) { from + slack + 1 } else { from + 1 }
  carried_over(timers, horizon, slack, next)
}

// True if every due time has a wakeup that's neither early nor later than its slack allows.
pub spec fn is_on_time(
  wakeups: [Int],
  timers: [Timer],
  horizon: Int,
  slack: Int,
  from: Int,
) -> Bool {
  every due in from..horizon {
    if is_due(timers, due) {
      any wakeup in wakeups { due <= wakeup <= due + slack }
    }
  }
}

pub proof fn no_timer_is_early_or_late(timers: [Timer], horizon: Int, slack: Nanos, from: Int) {
  decreases max(horizon - from, 0)
  claim is_on_time(wake_times(timers, horizon, slack, from), timers, horizon, slack, from)

  if from < horizon {
    no_timer_is_early_or_late(
      timers,
      horizon,
      slack,
      if is_due(timers, from) { from + slack + 1 } else { from + 1 },
    )
  }
}

// True if this wakeup uses all the slack of the earliest due time in from..horizon.
pub spec fn is_last_moment(
  wakeup: Int,
  timers: [Timer],
  horizon: Int,
  slack: Int,
  from: Int,
) -> Bool {
  from <= wakeup - slack < horizon
    and is_due(timers, wakeup - slack)
    and every time in from..wakeup - slack { not is_due(timers, time) }
}

pub proof fn wakes_at_the_last_moment(
  timers: [Timer],
  horizon: Int,
  slack: Nanos,
  from: Int,
  index: Int,
) {
  spec wakeups = wake_times(timers, horizon, slack, from)

  require 0 <= index < wakeups.size
  decreases max(horizon - from, 0)

  claim is_last_moment(
    wakeups[index],
    timers,
    horizon,
    slack,
    if index == 0 { from } else { wakeups[index - 1] + 1 },
  )

  if not is_due(timers, from) {
    wakes_at_the_last_moment(timers, horizon, slack, from + 1, index)
  } else if index > 0 {
    wakes_at_the_last_moment(timers, horizon, slack, from + slack + 1, index - 1)
  }
}

pub proof fn zero_slack_wakes_once_for_each_due_time(timers: [Timer], horizon: Int, from: Int) {
  decreases max(horizon - from, 0)
  claim wake_times(timers, horizon, 0, from).size
    == range_list(from, horizon).count(time => is_due(timers, time))

  if from < horizon {
    zero_slack_wakes_once_for_each_due_time(timers, horizon, from + 1)
  }
}

// No other way of serving the due times on time does it with fewer wakeups.
pub proof fn no_schedule_wakes_less(
  other: [Int],
  timers: [Timer],
  horizon: Int,
  slack: Nanos,
  from: Int,
) {
  require is_on_time(other, timers, horizon, slack, from)
  decreases max(horizon - from, 0)
  claim wake_times(timers, horizon, slack, from).size <= other.count(wakeup => wakeup >= from)

  if from < horizon {
    next = if is_due(timers, from) { from + slack + 1 } else { from + 1 }
    no_schedule_wakes_less(other, timers, horizon, slack, next)
  }
}

pub proof fn more_slack_never_costs_wakeups(
  timers: [Timer],
  horizon: Int,
  less: Nanos,
  more: Nanos,
) {
  require less <= more
  claim wake_times(timers, horizon, more, 0).size <= wake_times(timers, horizon, less, 0).size

  no_timer_is_early_or_late(timers, horizon, less, 0)
  no_schedule_wakes_less(wake_times(timers, horizon, less, 0), timers, horizon, more, 0)
}
