// Counts the wakeups that a set of timers causes. A count covers the due times in from..horizon,
// and a wakeup serves all that are pending.
import ./pacing
import ./schedule { carried_over, is_last_moment, wake_times }
import ./timers { Nanos, Period, Timer, is_due, max_nanos }

// The last wakeup may come after the horizon. It then serves the first `carried` nanoseconds beyond
// it too.
pub data Count { wakeups: Int, carried: Nanos }

// The earliest of this deadline and those of the timers that are due now.
fn tightened(deadline: Int?, timers: [Timer], slack: Nanos, now: Int) -> Int? {
  require 0 <= now <= 2 * max_nanos
  claim if deadline is some(held) { result is some(earliest) and earliest <= held }
  claim every timer in timers {
    if timer.is_due(now) {
      result is some(earliest) and earliest <= now + timer.own_slack(slack)
    }
  }

  claim result == deadline or any timer in timers {
    timer.is_due(now) and result is some(earliest) and earliest == now + timer.own_slack(slack)
  }

  var earliest = deadline
  for timer in timers {
    if now % timer.period == timer.offset {
      own = now + timer.own_slack(slack)
      earliest = min(earliest else own, own)
    }
  }

  earliest
}

// The plain version, which steps through every nanosecond. It's what `count_wakeups` has to match.
pub fn count_wakeups_by_stepping(
  timers: [Timer],
  horizon: Period,
  slack: Nanos,
  from: Nanos,
) -> Count {
  require from < horizon
  claim never panics

  var count = 0, carried: Nanos = 0, deadline: Int? = none
  for now in 0..horizon + slack {
    // What falls due beyond the horizon needs no wakeup here, but can bring the last one forward.
    if from <= now and (now < horizon or deadline is not none) {
      deadline = tightened(deadline, timers, slack, now)
    }

    if deadline == now {
      count += 1
      carried = max(now + 1 - horizon, 0)
      deadline = none
    }
  }

  Count { wakeups: count, carried }
}

// The first due time at or after `from`, or the horizon if there's none before that.
fn next_due(timers: [Timer], horizon: Period, from: Int) -> Nanos {
  require 0 <= from <= 2 * max_nanos
  claim result == horizon or (from <= result < horizon and is_due(timers, result))
  claim every time in from..result { not is_due(timers, time) }

  if from >= horizon { return horizon }

  var earliest: Nanos = horizon
  for timer in timers { earliest = min(earliest, timer.first_due(from)) }

  earliest
}

// The earliest deadline of what's due from this due time on. Only a timer whose limit is below the
// slack can bring it forward.
fn earliest_deadline(timers: [Timer], slack: Nanos, due: Nanos) -> Int {
  proved require is_due(timers, due)
  claim due <= result <= due + slack and is_last_moment(result, timers, slack, due)

  var earliest = due + slack
  for timer in timers {
    own = timer.own_slack(slack)
    if own < slack { earliest = min(earliest, timer.first_due(due) + own) }
  }

  earliest
}

// Skips from each wakeup to the next, so its time depends on the count and not on the horizon. With
// a pacer, it also passes over each run of wakeups that keep that timer's pace.
pub fn count_wakeups(
  timers: [Timer],
  horizon: Period,
  slack: Nanos,
  from: Nanos,
  pacer: Timer? = none,
) -> Count {
  require from < horizon
  proved require if pacer is some(timer) { timers.has(timer) }
  claim never panics
  claim same as count_wakeups_by_stepping
  claim result.wakeups == wake_times(timers, horizon, slack, from).size
  claim result.carried == carried_over(timers, horizon, slack, from)
  claim 0 <= result.wakeups <= horizon and result.carried <= slack
  claim if result.wakeups == 0 { result.carried == 0 }
  claim if result.wakeups == 0 {
    every time in from..horizon { not is_due(timers, time) }
  }

  // The plain version is idle until `from`, and then follows the schedule, as this loop does.
  prove every now in 0..from + 1 {
    count_wakeups_by_stepping.after(now).count == 0
      and count_wakeups_by_stepping.after(now).carried == 0
      and count_wakeups_by_stepping.after(now).deadline is none
  }

  proof stepping_follows_the_schedule(timers, horizon, slack, from, from, 0)

  // This is only for speed. With no limit below the slack, `earliest_deadline` is always
  // `due + slack`, and skipping it saves a second pass over the timers at every wakeup.
  is_any_limited = timers.any(timer => timer.own_slack(slack) < slack)
  var count = 0, unserved_from: Int = from
  loop {
    decreases horizon + slack - unserved_from

    // The wakeups so far are the start of the schedule.
    invariant count + wake_times(timers, horizon, slack, unserved_from).size
      == wake_times(timers, horizon, slack, from).size
    invariant carried_over(timers, horizon, slack, unserved_from)
      == carried_over(timers, horizon, slack, from)
    invariant from <= unserved_from <= horizon + slack
    invariant 0 <= count <= min(unserved_from, horizon)
    invariant if count == 0 { unserved_from == from }

    due = next_due(timers, horizon, unserved_from)
    proof schedule.idling_changes_nothing(timers, horizon, slack, min(unserved_from, horizon), due)
    if due == horizon {
      return Count { wakeups: count, carried: max(unserved_from - horizon, 0) }
    }

    wakeup = if is_any_limited { earliest_deadline(timers, slack, due) } else { due + slack }
    proof schedule.last_moment_comes_next(wakeup, timers, horizon, slack, due, due)
    run = if pacer is some(timer) {
      pacing.run_from(wakeup, timer, timers, horizon, slack)
    } else {
      pacing.Run { wakeups: 1, last: wakeup }
    }

    count += run.wakeups
    unserved_from = run.last + 1
  }
}

// From any time when it has nothing pending, the plain version wakes just as the schedule does.
proof fn stepping_follows_the_schedule(
  timers: [Timer],
  horizon: Period,
  slack: Nanos,
  from: Nanos,
  start: Int,
  count: Int,
) {
  require from < horizon, from <= start <= horizon + slack
  require count_wakeups_by_stepping.given(timers, horizon, slack, from).after(start).count == count
    and count_wakeups_by_stepping.given(timers, horizon, slack, from).after(start).deadline is none
    and count_wakeups_by_stepping.given(timers, horizon, slack, from).after(start).carried
      == max(start - horizon, 0)
  decreases horizon + slack - start
  claim count_wakeups_by_stepping.given(timers, horizon, slack, from).after(horizon + slack).count
    == count + wake_times(timers, horizon, slack, start).size
  claim count_wakeups_by_stepping.given(timers, horizon, slack, from).after(horizon + slack).carried
    == carried_over(timers, horizon, slack, start)

  // Beyond the horizon, it's idle to its end.
  if start >= horizon {
    prove every now in start..horizon + slack + 1 {
      count_wakeups_by_stepping.given(timers, horizon, slack, from).after(now).count == count
        and count_wakeups_by_stepping.given(timers, horizon, slack, from).after(now).deadline
          is none
        and count_wakeups_by_stepping.given(timers, horizon, slack, from).after(now).carried
          == start - horizon
    }

    return
  }

  if not is_due(timers, start) {
    stepping_follows_the_schedule(timers, horizon, slack, from, start + 1, count)
    return
  }

  // It waits for the wakeup, and has that deadline once the due time that sets it has passed.
  wakeup = schedule.wakeup_for(timers, slack, start)
  cause = schedule.due_time_for(wakeup, timers, slack, start)
  prove every now in start + 1..wakeup + 1 {
    count_wakeups_by_stepping.given(timers, horizon, slack, from).after(now).count == count
      and count_wakeups_by_stepping.given(timers, horizon, slack, from).after(now).deadline
        is some(held)
      and held >= wakeup
      and (now <= cause or held == wakeup)
  }

  stepping_follows_the_schedule(timers, horizon, slack, from, wakeup + 1, count + 1)
}
