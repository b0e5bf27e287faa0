// When the simulator wakes, and the rules that those times obey. Nothing here runs:
// `simulation.count_wakeups` is proved to wake at exactly these times. A horizon here can be any
// time, however late, so the rules hold for timers that never stop.
import ./timers { Nanos, Timer, is_due }

// True if this is the deadline of something that's due from `from` on.
pub spec fn is_deadline(time: Int, timers: [Timer], slack: Nanos, from: Int) -> Bool {
  any timer in timers {
    time - timer.own_slack(slack) >= from and timer.is_due(time - timer.own_slack(slack))
  }
}

// A due time that has this deadline.
pub spec fn due_time_for(deadline: Int, timers: [Timer], slack: Nanos, from: Int) -> Int {
  opaque

  require is_deadline(deadline, timers, slack, from)
  claim from <= result <= deadline
  claim any timer in timers {
    timer.is_due(result) and result + timer.own_slack(slack) == deadline
  }

  cause = timers.first_where(timer => {
    deadline - timer.own_slack(slack) >= from and timer.is_due(deadline - timer.own_slack(slack))
  }) else return from

  deadline - cause.own_slack(slack)
}

// True if nothing that's due from `from` on has its deadline before this time.
pub spec fn misses_no_deadline(time: Int, timers: [Timer], slack: Nanos, from: Int) -> Bool {
  every timer in timers {
    every due in from..time - timer.own_slack(slack) { not timer.is_due(due) }
  }
}

// True if this is the earliest deadline of anything that's due from `from` on.
pub spec fn is_last_moment(wakeup: Int, timers: [Timer], slack: Nanos, from: Int) -> Bool {
  is_deadline(wakeup, timers, slack, from) and misses_no_deadline(wakeup, timers, slack, from)
}

// Looks for that deadline from `time` on. If `from` is a due time, it's within the slack.
spec fn first_deadline(timers: [Timer], slack: Nanos, from: Int, time: Int) -> Int {
  decreases max(from + slack - time, 0)
  claim time <= result <= max(from + slack, time)
  claim result >= from + slack or is_deadline(result, timers, slack, from)
  claim every earlier in time..result { not is_deadline(earlier, timers, slack, from) }

  if time >= from + slack or is_deadline(time, timers, slack, from) { return time }
  first_deadline(timers, slack, from, time + 1)
}

// The wakeup that serves this due time, if all before it have been served.
pub spec fn wakeup_for(timers: [Timer], slack: Nanos, due: Int) -> Int {
  opaque

  claim due <= result <= due + slack
  claim if is_due(timers, due) { is_last_moment(result, timers, slack, due) }

  wakeup = first_deadline(timers, slack, due, due)
  prove every timer in timers {
    every later in due..wakeup + 1 {
      if timer.is_due(later) { wakeup <= later + timer.own_slack(slack) }
    }
  } by {
    prove is_deadline(later + timer.own_slack(slack), timers, slack, due)
  }

  wakeup
}

// There's only one earliest deadline, so a wakeup is known by that rule alone.
pub proof fn last_moment_is_the_wakeup(wakeup: Int, timers: [Timer], slack: Nanos, due: Int) {
  require is_due(timers, due), is_last_moment(wakeup, timers, slack, due)
  claim wakeup == wakeup_for(timers, slack, due)
}

// The first time that's still unserved once `from` has been dealt with.
pub spec fn moved_on(timers: [Timer], slack: Nanos, from: Int) -> Int {
  if is_due(timers, from) { wakeup_for(timers, slack, from) + 1 } else { from + 1 }
}

// The wakeups that serve the due times in from..horizon. Each due time fires at the first wakeup
// that isn't before it.
pub spec fn wake_times(timers: [Timer], horizon: Int, slack: Nanos, from: Int) -> [Int] {
  decreases max(horizon - from, 0)

  if from >= horizon { return [] }
  if not is_due(timers, from) { return wake_times(timers, horizon, slack, from + 1) }
  wakeup = wakeup_for(timers, slack, from)
  [wakeup] + wake_times(timers, horizon, slack, wakeup + 1)
}

// How many nanoseconds from the horizon on those wakeups have served too.
pub spec fn carried_over(timers: [Timer], horizon: Int, slack: Nanos, from: Int) -> Int {
  decreases max(horizon - from, 0)
  claim result >= 0

  if from >= horizon { return from - horizon }
  carried_over(timers, horizon, slack, moved_on(timers, slack, from))
}

// Nothing happens while nothing is due.
pub proof fn idling_changes_nothing(
  timers: [Timer],
  horizon: Int,
  slack: Nanos,
  from: Int,
  until: Int,
) {
  require from <= until <= horizon, every time in from..until { not is_due(timers, time) }
  decreases until - from
  claim wake_times(timers, horizon, slack, from) == wake_times(timers, horizon, slack, until)
  claim carried_over(timers, horizon, slack, from) == carried_over(timers, horizon, slack, until)

  if from < until {
    idling_changes_nothing(timers, horizon, slack, from + 1, until)
  }
}

// While anything before the horizon is unserved, the next wakeup is at the earliest deadline.
pub proof fn last_moment_comes_next(
  wakeup: Int,
  timers: [Timer],
  horizon: Int,
  slack: Nanos,
  from: Int,
  due: Int,
) {
  require from <= due < horizon, is_due(timers, due), is_last_moment(wakeup, timers, slack, from)
  decreases due - from
  claim wake_times(timers, horizon, slack, from)
    == [wakeup] + wake_times(timers, horizon, slack, wakeup + 1)
  claim carried_over(timers, horizon, slack, from)
    == carried_over(timers, horizon, slack, wakeup + 1)

  if not is_due(timers, from) {
    last_moment_comes_next(wakeup, timers, horizon, slack, from + 1, due)
  }
}

// True if every due time has a wakeup that's neither early nor later than its own slack allows.
pub spec fn is_on_time(
  wakeups: [Int],
  timers: [Timer],
  horizon: Int,
  slack: Nanos,
  from: Int,
) -> Bool {
  every timer in timers {
    every due in from..horizon {
      if timer.is_due(due) {
        any wakeup in wakeups { due <= wakeup <= due + timer.own_slack(slack) }
      }
    }
  }
}

pub proof fn no_timer_is_early_or_late(timers: [Timer], horizon: Int, slack: Nanos, from: Int) {
  decreases max(horizon - from, 0)
  claim is_on_time(wake_times(timers, horizon, slack, from), timers, horizon, slack, from)

  if from < horizon {
    no_timer_is_early_or_late(timers, horizon, slack, moved_on(timers, slack, from))
  }
}

pub proof fn wakes_at_the_last_moment(
  timers: [Timer],
  horizon: Int,
  slack: Nanos,
  from: Int,
  index: Int,
) {
  spec wakeups = wake_times(timers, horizon, slack, from)

  require 0 <= index < wakeups.size
  decreases max(horizon - from, 0)

  claim is_last_moment(
    wakeups[index],
    timers,
    slack,
    if index == 0 { from } else { wakeups[index - 1] + 1 },
  )

  if not is_due(timers, from) {
    wakes_at_the_last_moment(timers, horizon, slack, from + 1, index)
  } else if index > 0 {
    wakes_at_the_last_moment(timers, horizon, slack, moved_on(timers, slack, from), index - 1)
  }
}

pub proof fn zero_slack_wakes_once_for_each_due_time(timers: [Timer], horizon: Int, from: Int) {
  decreases max(horizon - from, 0)
  claim wake_times(timers, horizon, 0, from).size
    == range_list(from, horizon).count(time => is_due(timers, time))

  if from < horizon {
    zero_slack_wakes_once_for_each_due_time(timers, horizon, from + 1)
  }
}

// No other way of serving the due times on time does it with fewer wakeups.
pub proof fn no_schedule_wakes_less(
  other: [Int],
  timers: [Timer],
  horizon: Int,
  slack: Nanos,
  from: Int,
) {
  require is_on_time(other, timers, horizon, slack, from)
  decreases max(horizon - from, 0)
  claim wake_times(timers, horizon, slack, from).size <= other.count(wakeup => wakeup >= from)

  if from < horizon {
    no_schedule_wakes_less(other, timers, horizon, slack, moved_on(timers, slack, from))
  }
}

pub proof fn more_slack_never_costs_wakeups(
  timers: [Timer],
  horizon: Int,
  less: Nanos,
  more: Nanos,
) {
  require less <= more
  claim wake_times(timers, horizon, more, 0).size <= wake_times(timers, horizon, less, 0).size

  no_timer_is_early_or_late(timers, horizon, less, 0)
  no_schedule_wakes_less(wake_times(timers, horizon, less, 0), timers, horizon, more, 0)
}
