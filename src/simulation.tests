type SmallPeriod = Int where 1 <= it <= 12
type SmallSlack = Int where 0 <= it <= 30

// Timers of 4 and 6 are due at 0, 4, 6 and 8.
test "slack merges the due times that are near each other" {
  expect count_wakeups([4, 6], 12, 0) == 4
  expect count_wakeups([4, 6], 12, 1) == 4
  expect count_wakeups([4, 6], 12, 2) == 3
  expect count_wakeups([4, 6], 12, 4) == 2
  expect count_wakeups([4, 6], 12, 7) == 2
  expect count_wakeups([4, 6], 12, 8) == 1
}

// A model that lists every tick of every timer, and serves them one wakeup at a time.
fn count_by_listing(periods: [Period], horizon: Int, slack: Int) -> Int {
  var pending = List<Int>(), count = 0
  for period in periods {
    for due in 0..horizon by period { pending.push(due) }
  }

  while pending.min() is some(earliest) {
    pending.retain(due => due > earliest + slack)
    count += 1
  }

  count
}

test "both simulators agree with a list of all the ticks" (
  a: SmallPeriod,
  b: SmallPeriod,
  c: SmallPeriod,
  slack: SmallSlack,
) {
  periods: List<Period> = [a, b, c]
  horizon = timers.horizon_within(periods, 2000) else panic("it's at most 12 * 12 * 12")
  expected = count_by_listing(periods, horizon, slack)
  expect count_wakeups(periods, horizon, slack) == expected
  expect count_wakeups_by_stepping(periods, horizon, slack) == expected
}
