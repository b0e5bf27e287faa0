// Counts the wakeups that a set of timers causes. Each timer is due at 0 and at every multiple of
// its period. A run covers the due times below the horizon, and a wakeup serves all that are
// pending.
import ./schedule { wake_times }
import ./timers { Nanos, Period, is_due }

// The plain version, which steps through every nanosecond. It's what `count_wakeups` has to match.
pub fn count_wakeups_by_stepping(periods: [Period], horizon: Period, slack: Nanos) -> Int {
  claim never panics

  var count = 0, deadline: Int? = none
  for now in 0..horizon + slack {
    is_any_due = now < horizon and periods.any(period => now % period == 0)
    if is_any_due and deadline is none { deadline = now + slack }
    if deadline == now {
      count += 1
      deadline = none
    }
  }

  count
}

fn next_multiple(period: Period, from: Int) -> Int {
  require 0 <= from <= 2 * timers.max_nanos
  claim result >= from and result % period == 0
  claim every time in from..result { time % period != 0 }

  late_by = from % period
  if late_by == 0 { return from }

  from - late_by + period
}

// The first due time at or after `from`, or the horizon if there's none before that.
fn next_due(periods: [Period], horizon: Period, from: Int) -> Nanos {
  require 0 <= from <= 2 * timers.max_nanos
  claim result == horizon or (from <= result < horizon and is_due(periods, result))
  claim every time in from..result { not is_due(periods, time) }

  var earliest: Nanos = horizon
  for period in periods { earliest = min(earliest, next_multiple(period, from)) }

  earliest
}

// Skips from each wakeup to the next, so its time depends on the count and not on the horizon.
pub fn count_wakeups(periods: [Period], horizon: Period, slack: Nanos) -> Int {
  claim never panics
  claim same as count_wakeups_by_stepping
  claim result == wake_times(periods, horizon, slack, 0).size

  var count = 0, unserved_from = 0
  spec var woken: [Int] = []
  loop {
    // The wakeups so far are the start of the schedule, so its rules are about this loop's times.
    invariant woken + wake_times(periods, horizon, slack, unserved_from)
      == wake_times(periods, horizon, slack, 0)

    // The plain version gets here with the same count, and with nothing pending.
    invariant count_wakeups_by_stepping.after(unserved_from).count == count
    invariant count_wakeups_by_stepping.after(unserved_from).deadline is none

    due = next_due(periods, horizon, unserved_from)
    prove every now in unserved_from..due + 1 {
      wake_times(periods, horizon, slack, now) == wake_times(periods, horizon, slack, unserved_from)
    }

    // The plain version is idle until then, or to its end if nothing more is due.
    spec idle_until = if due == horizon { horizon + slack } else { due }
    prove every now in unserved_from..idle_until + 1 {
      count_wakeups_by_stepping.after(now).count == count
        and count_wakeups_by_stepping.after(now).deadline is none
    } by {
      prove if unserved_from < now <= horizon { not is_due(periods, now - 1) }
    }

    if due == horizon { return count }
    wakeup = due + slack

    // It then holds that deadline, whatever else falls due.
    prove every now in due + 1..wakeup + 1 {
      count_wakeups_by_stepping.after(now).count == count
        and count_wakeups_by_stepping.after(now).deadline == wakeup
    }

    spec woken = woken + [wakeup]
    count += 1
    unserved_from = wakeup + 1
  }
}
