// Counts the wakeups that a set of timers causes. Each timer is due at 0 and at every multiple of
// its period. A run covers the due times below the horizon, and a wakeup serves all that are
// pending.
import ./timers { Nanos, Period }

// The plain version, which steps through every nanosecond. It's what `count_wakeups` has to match.
pub fn count_wakeups_by_stepping(periods: [Period], horizon: Period, slack: Nanos) -> Int {
  var count = 0, deadline: Int? = none
  for now in 0..horizon + slack {
    is_any_due = now < horizon and periods.any(period => now % period == 0)
    if is_any_due and deadline is none { deadline = now + slack }
    if deadline == now {
      count += 1
      deadline = none
    }
  }

  count
}

// The first due time at or after `from`, or the horizon if there's none before that.
fn next_due(periods: [Period], horizon: Period, from: Int) -> Nanos {
  require 0 <= from <= 2 * timers.max_nanos

  var earliest: Nanos = horizon
  for period in periods {
    late_by = from % period
    due = if late_by == 0 { from } else { from - late_by + period }
    earliest = min(earliest, due)
  }

  earliest
}

// Skips from each wakeup to the next, so its time depends on the count and not on the horizon.
pub fn count_wakeups(periods: [Period], horizon: Period, slack: Nanos) -> Int {
  tested claim same as count_wakeups_by_stepping

  var count = 0, unserved_from = 0
  loop {
    due = next_due(periods, horizon, unserved_from)
    if due == horizon { return count }

    wakeup = due + slack
    count += 1
    unserved_from = wakeup + 1
  }
}
