import ./samples { PeriodUpTo12, SlackUpTo30, SmallTimer, horizon_of, plain, small, written }

// Timers of 4 and 6 are due at 0, 4, 6 and 8.
test "slack merges the due times that are near each other" {
  expect count_wakeups(plain([4, 6]), 12, 0, 0) == Count { wakeups: 4, carried: 0 }
  expect count_wakeups(plain([4, 6]), 12, 1, 0) == Count { wakeups: 4, carried: 0 }
  expect count_wakeups(plain([4, 6]), 12, 2, 0) == Count { wakeups: 3, carried: 0 }
  expect count_wakeups(plain([4, 6]), 12, 4, 0) == Count { wakeups: 2, carried: 0 }
  expect count_wakeups(plain([4, 6]), 12, 7, 0) == Count { wakeups: 2, carried: 4 }
  expect count_wakeups(plain([4, 6]), 12, 8, 0) == Count { wakeups: 1, carried: 0 }
}

data Tick { due: Int, deadline: Int }

// A model that lists every tick of every timer, and serves them one wakeup at a time.
fn count_by_listing(timers: [Timer], horizon: Int, slack: Int, from: Int) -> Count {
  var pending = List<Tick>(), count = Count { wakeups: 0, carried: 0 }
  for timer in timers {
    for due in timer.offset..horizon + slack by timer.period {
      pending.push(Tick { due, deadline: due + min(slack, timer.limit else slack) })
    }
  }

  pending.retain(tick => tick.due >= from)
  while pending.any(tick => tick.due < horizon) {
    wakeup = pending.map(tick => tick.deadline).min() else panic("a tick is pending")
    pending.retain(tick => tick.due > wakeup)
    count = Count { wakeups: count.wakeups + 1, carried: max(wakeup + 1 - horizon, 0) }
  }

  count
}

test "both simulators agree with a list of all the ticks" (
  drawn: [SmallTimer; 3],
  slack: SlackUpTo30,
  carried: SlackUpTo30,
) {
  timers = each(plain(drawn.map(one => Period(one.period))), small(drawn))
  horizon = horizon_of(timers)
  for from in [0, carried % horizon] {
    expected = count_by_listing(timers, horizon, slack, from)
    expect count_wakeups(timers, horizon, slack, from) == expected
    expect count_wakeups_by_stepping(timers, horizon, slack, from) == expected
    for pacer in timers {
      expect count_wakeups(timers, horizon, slack, from, pacer) == expected
    }
  }
}

type Repeats = Int where 1 <= it <= 4

test "with a slack below the shortest period, running on across horizons gives the same rate" (
  a: PeriodUpTo12,
  b: PeriodUpTo12,
  repeats: Repeats,
) {
  horizon = horizon_of(plain([a, b]))
  for slack in 0..min(a, b) {
    expect count_by_listing(plain([a, b]), repeats * horizon, slack, 0).wakeups
      == repeats * count_wakeups(plain([a, b]), horizon, slack, 0).wakeups
  }
}

// The wakeup at 4 serves the due times of two horizons, at 0 and at 4.
test "with a slack as long as the shortest period, running on can wake less" {
  expect count_wakeups(plain([4]), 4, 4, 0) == Count { wakeups: 1, carried: 1 }
  expect count_by_listing(plain([4]), 2 * 4, 4, 0).wakeups == 1
}

// The wakeup at 10 serves the due time at 9, and the next horizon's first.
test "with an offset, even a short slack can carry over" {
  expect count_wakeups(written("10,10+9"), 10, 1, 0) == Count { wakeups: 2, carried: 1 }
  expect count_wakeups(written("10,10+9"), 10, 1, 1) == Count { wakeups: 1, carried: 1 }
}

// They wake at 0 and at 10, which is the deadline of a due time in the next horizon.
test "a later due time can have the earliest deadline" {
  set = [Timer { period: 1 }, Timer { period: 10, limit: 0 }]
  expect count_wakeups(set, 10, 50, 0) == Count { wakeups: 2, carried: 1 }
}
