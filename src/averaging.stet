// How the wakeups of timers that never stop compare with a maximum rate, of so many wakeups per so
// many nanoseconds. Nothing here runs.
import ./repeating { repeats_from, settles_into, wakeups_before }
import ./schedule { moved_on, wake_times }
import ./timers { Nanos, Timer, Unbounded, is_due }

pub spec data MaxRate { wakeups: Int, per: Int } where wakeups >= 0, per > 0

// True if the count is never more than the allowance ahead of the maximum rate.
pub spec fn is_never_ahead_by(
  allowance: Int,
  timers: [Timer],
  slack: Nanos,
  max_rate: MaxRate,
) -> Bool {
  every end: Unbounded {
    if end.value >= 0 {
      (wakeups_before(timers, slack, end.value) - allowance) * max_rate.per
        <= max_rate.wakeups * end.value
    }
  }
}

// True if some fixed allowance is enough forever, so that the long-run rate is no higher.
pub spec fn stays_within(timers: [Timer], slack: Nanos, max_rate: MaxRate) -> Bool {
  any allowance: Unbounded { is_never_ahead_by(allowance.value, timers, slack, max_rate) }
}

proof fn stays_within_by(allowance: Unbounded, timers: [Timer], slack: Nanos, max_rate: MaxRate) {
  require is_never_ahead_by(allowance.value, timers, slack, max_rate)
  claim stays_within(timers, slack, max_rate)
}

proof fn count_grows(timers: [Timer], slack: Nanos, from: Int, end: Int, later: Int) {
  require end <= later
  decreases max(end - from, 0)
  claim wake_times(timers, end, slack, from).size <= wake_times(timers, later, slack, from).size

  if from < end {
    count_grows(timers, slack, moved_on(timers, slack, from), end, later)
  }
}

proof fn count_after(
  spans: Unbounded,
  start: Int,
  timers: [Timer],
  slack: Nanos,
  wakeups: Int,
  length: Int,
) {
  require repeats_from(start, timers, slack, wakeups, length), spans.value >= 0
  claim wakeups_before(timers, slack, start + spans.value * length)
    == wakeups_before(timers, slack, start) + spans.value * wakeups
}

proof fn count_at(
  end: Unbounded,
  allowance: Int,
  timers: [Timer],
  slack: Nanos,
  max_rate: MaxRate,
) {
  require is_never_ahead_by(allowance, timers, slack, max_rate), end.value >= 0
  claim (wakeups_before(timers, slack, end.value) - allowance) * max_rate.per
    <= max_rate.wakeups * end.value
}

// The wakeups before the pattern settles, and those of one repeat, are allowance enough.
proof fn slower_repeat_stays_within(
  start: Int,
  timers: [Timer],
  slack: Nanos,
  wakeups: Int,
  length: Int,
  max_rate: MaxRate,
) {
  require repeats_from(start, timers, slack, wakeups, length), length > 0
  require wakeups * max_rate.per <= max_rate.wakeups * length
  claim stays_within(timers, slack, max_rate)

  allowance = wakeups_before(timers, slack, start) + wakeups
  prove every end: Unbounded {
    if end.value >= 0 {
      (wakeups_before(timers, slack, end.value) - allowance) * max_rate.per
        <= max_rate.wakeups * end.value
    }
  } by {
    spans = end.value / length
    count_after(Unbounded { value: spans + 1 }, start, timers, slack, wakeups, length)
    count_grows(timers, slack, 0, end.value, start + (spans + 1) * length)
    mul_monotonic(
      wakeups_before(timers, slack, end.value) - allowance,
      spans * wakeups,
      max_rate.per,
    )
    mul_monotonic(wakeups * max_rate.per, max_rate.wakeups * length, spans)
    mul_monotonic(spans * length, end.value, max_rate.wakeups)
  }

  stays_within_by(Unbounded { value: allowance }, timers, slack, max_rate)
}

// A faster repeat would gain a little each time, and so get past any allowance.
proof fn faster_repeat_gets_ahead(
  start: Int,
  allowance: Int,
  timers: [Timer],
  slack: Nanos,
  wakeups: Int,
  length: Int,
  max_rate: MaxRate,
) {
  require repeats_from(start, timers, slack, wakeups, length), length > 0
  require wakeups * max_rate.per > max_rate.wakeups * length
  claim not is_never_ahead_by(allowance, timers, slack, max_rate)

  if is_never_ahead_by(allowance, timers, slack, max_rate) {
    settling = wakeups_before(timers, slack, start)
    spans = max(max_rate.wakeups * start + (allowance - settling) * max_rate.per + 1, 0)
    end = start + spans * length
    count_after(Unbounded { value: spans }, start, timers, slack, wakeups, length)
    count_at(Unbounded { value: end }, allowance, timers, slack, max_rate)
    multiply_both_sides(
      wakeups_before(timers, slack, end),
      settling + spans * wakeups,
      max_rate.per,
    )
    mul_monotonic(max_rate.wakeups * length + 1, wakeups * max_rate.per, spans)
  }
}

pub proof fn the_repeat_decides(
  timers: [Timer],
  slack: Nanos,
  wakeups: Int,
  length: Int,
  max_rate: MaxRate,
) {
  spec is_slow_enough = wakeups * max_rate.per <= max_rate.wakeups * length

  require settles_into(timers, slack, wakeups, length), length > 0

  claim stays_within(timers, slack, max_rate) == is_slow_enough

  prove every start: Unbounded {
    if repeats_from(start.value, timers, slack, wakeups, length) {
      stays_within(timers, slack, max_rate) == is_slow_enough
    }
  } by {
    if is_slow_enough {
      slower_repeat_stays_within(start.value, timers, slack, wakeups, length, max_rate)
    } else {
      prove every allowance: Unbounded {
        not is_never_ahead_by(allowance.value, timers, slack, max_rate)
      } by {
        faster_repeat_gets_ahead(
          start.value, allowance.value, timers, slack, wakeups, length, max_rate,
        )
      }
    }
  }
}

pub proof fn more_slack_stays_within(timers: [Timer], less: Nanos, more: Nanos, max_rate: MaxRate) {
  require less <= more
  claim if stays_within(timers, less, max_rate) { stays_within(timers, more, max_rate) }

  prove every allowance: Unbounded {
    if is_never_ahead_by(allowance.value, timers, less, max_rate) {
      is_never_ahead_by(allowance.value, timers, more, max_rate)
    }
  } by {
    prove every end: Unbounded {
      if end.value >= 0 {
        (wakeups_before(timers, more, end.value) - allowance.value) * max_rate.per
          <= max_rate.wakeups * end.value
      }
    } by {
      schedule.more_slack_never_costs_wakeups(timers, end.value, less, more)
    }
  }
}

pub spec fn all_take(timers: [Timer], slack: Nanos) -> Bool {
  every timer in timers { timer.own_slack(slack) == slack }
}

proof fn wakeups_are_apart(timers: [Timer], slack: Nanos, from: Int, end: Int) {
  require all_take(timers, slack)
  decreases max(end - from, 0)
  claim wake_times(timers, end, slack, from).size * (slack + 1) <= max(end - from + slack, 0)

  if from < end {
    wakeups_are_apart(timers, slack, moved_on(timers, slack, from), end)
  }
}

// If every timer takes all the slack, wakeups are more than that apart, whatever the periods.
pub proof fn enough_slack_stays_within(timers: [Timer], slack: Nanos, max_rate: MaxRate) {
  require all_take(timers, slack), max_rate.per <= max_rate.wakeups * (slack + 1)
  claim stays_within(timers, slack, max_rate)

  prove every end: Unbounded {
    if end.value >= 0 {
      (wakeups_before(timers, slack, end.value) - 1) * max_rate.per <= max_rate.wakeups * end.value
    }
  } by {
    count = wakeups_before(timers, slack, end.value)
    wakeups_are_apart(timers, slack, 0, end.value)
    if count > 0 {
      mul_monotonic(max_rate.per, max_rate.wakeups * (slack + 1), count - 1)
    }
  }
}
