// Passes over runs of evenly spaced wakeups. A fast timer alone wakes once every so many of its
// periods, and a slow one only breaks that pace when it falls due in a short window after a wakeup.
import ./schedule { carried_over, is_last_moment, wake_times }
import ./timers { Nanos, Period, Timer, max_nanos }
import ./windows { Windows }

// Passing over a run costs about as much as simulating this many of its wakeups.
const shortest_useful_run = 4.0

// The time from one wakeup to the next, if this timer is alone.
fn stride_of(timer: Timer, slack: Nanos) -> Int {
  claim result % timer.period == 0
  claim timer.own_slack(slack) < result <= timer.own_slack(slack) + timer.period

  (timer.own_slack(slack) / timer.period + 1) * timer.period
}

// For how long after a wakeup a due time of this timer would need another in less than a stride.
fn window_for(timer: Timer, slack: Nanos, stride: Int) -> Int {
  require stride > 0

  max(stride - 1 - timer.own_slack(slack), 0)
}

// The timer that sets the pace, or none if the runs would be too short to be worth passing over.
// This is only an estimate, and changes no count.
pub fn pacer_of(timers: [Timer], horizon: Period, slack: Nanos) -> Timer? {
  claim if result is some(pacer) { timers.has(pacer) }

  pacer = try timers.min_by(timer => stride_of(timer, slack))
  stride = stride_of(pacer, slack)
  var breaks_per_stride = F64(stride) / F64(horizon)
  for timer in timers {
    if timer != pacer {
      breaks_per_stride += F64(window_for(timer, slack, stride)) / F64(timer.period)
    }
  }

  if breaks_per_stride * shortest_useful_run <= 1 { pacer } else { none }
}

// So many wakeups, of which the last is at this time.
pub data Run { wakeups: Int, last: Int }

// This wakeup, and those that follow it at the pacer's deadlines for due times before the horizon.
pub fn run_from(wakeup: Int, pacer: Timer, timers: [Timer], horizon: Period, slack: Nanos) -> Run {
  require 0 <= wakeup < horizon + slack
  proved require timers.has(pacer)
  claim never panics
  claim terminates
  claim 1 <= result.wakeups <= result.last + 1 - wakeup and result.last < horizon + slack
  claim result.wakeups == 1 or wakeup + result.wakeups <= horizon
  claim wake_times(timers, horizon, slack, wakeup + 1).size
    == result.wakeups - 1 + wake_times(timers, horizon, slack, result.last + 1).size
  claim carried_over(timers, horizon, slack, wakeup + 1)
    == carried_over(timers, horizon, slack, result.last + 1)

  due = wakeup - pacer.own_slack(slack)
  if not (0 <= due < horizon and due % pacer.period == pacer.offset) {
    return Run { wakeups: 1, last: wakeup }
  }

  stride = stride_of(pacer, slack)
  var strides: Nanos = (horizon - 1 - due) / stride
  for at, timer in timers {
    // Each of the other timers cuts the run short at the first stride that it can't wait for.
    invariant every seen in timers[..at] {
      every index in 0..strides {
        seen == pacer or can_wait(seen, slack, wakeup + index * stride, stride)
      }
    }

    width = window_for(timer, slack, stride)
    if width > 0 and timer != pacer {
      strides = Windows { start: wakeup + 1, stride, width }.count_empty(timer, strides)
    }
  }

  proof keeps_pace(wakeup, pacer, stride, strides, timers, horizon, slack)
  Run { wakeups: 1 + strides, last: wakeup + strides * stride }
}

// True if nothing that this timer has due after the wakeup needs another in less than a stride.
spec fn can_wait(timer: Timer, slack: Nanos, wakeup: Int, stride: Int) -> Bool {
  every due in wakeup + 1..wakeup + stride - timer.own_slack(slack) { not timer.is_due(due) }
}

// The pacer's first due time after its own deadline has its deadline a stride later.
proof fn pacer_can_wait(pacer: Timer, slack: Nanos, wakeup: Int, stride: Int) {
  spec due = wakeup - pacer.own_slack(slack)

  require due >= 0, pacer.is_due(due), stride == stride_of(pacer, slack)

  claim can_wait(pacer, slack, wakeup, stride) and pacer.is_due(due + stride)
}

proof fn keeps_pace(
  wakeup: Int,
  pacer: Timer,
  stride: Int,
  strides: Int,
  timers: [Timer],
  horizon: Int,
  slack: Nanos,
) {
  spec due = wakeup - pacer.own_slack(slack)
  spec last = wakeup + strides * stride

  require timers.has(pacer), due >= 0, pacer.is_due(due), stride == stride_of(pacer, slack)
  require strides >= 0, due + strides * stride < horizon
  require every timer in timers {
    every index in 0..strides {
      timer == pacer or can_wait(timer, slack, wakeup + index * stride, stride)
    }
  }

  decreases strides

  claim pacer.is_due(due + strides * stride)
  claim wake_times(timers, horizon, slack, wakeup + 1).size
    == strides + wake_times(timers, horizon, slack, last + 1).size
  claim carried_over(timers, horizon, slack, wakeup + 1)
    == carried_over(timers, horizon, slack, last + 1)

  if strides > 0 {
    before = wakeup + (strides - 1) * stride
    keeps_pace(wakeup, pacer, stride, strides - 1, timers, horizon, slack)
    pacer_can_wait(pacer, slack, before, stride)
    prove every timer in timers { can_wait(timer, slack, before, stride) }
    schedule.last_moment_comes_next(
      last,
      timers,
      horizon,
      slack,
      before + 1,
      due + strides * stride,
    )
  }
}
