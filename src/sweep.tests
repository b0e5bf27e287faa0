import ./samples { SlackUpTo40, SmallTimer, plain, small, small_cap }

fn wakeups(map: PhaseMap, column: Int) -> List<Int?> {
  List.filled_by(3, row => map.rate_at(column, row)?.wakeups)
}

fn small_grid(scales: ScaleRange, cap: Period) -> Grid {
  Grid { scales, slacks: SlackRange { low: 0, high: 4 }, width: 3, height: 3, cap }
}

test "each pixel has its own scale and slack" {
  map = simulate_set(
    TimerSet { timers: plain([4, 6]) },
    small_grid(ScaleRange { low: 1, high: 2 }, 24),
  )
  expect wakeups(map, 0) == [4, 3, 2]
  expect wakeups(map, 1) == [4, 4, 3]
  expect wakeups(map, 2) == [4, 4, 3]
  expect List.filled_by(3, column => map.rate_at(column, 0)?.horizon) == [12, 18, 24]
}

test "only the columns whose horizon exceeds the cap are hatched" {
  map = simulate_set(
    TimerSet { timers: plain([4, 6]) },
    small_grid(ScaleRange { low: 1, high: 2 }, 18),
  )
  expect map.columns.map(column => column is :over_cap) == [false, false, true]
  expect map.rate_at(2, 0) is none
}

test "the horizon is that of the rounded periods" {
  // At 1.25 they're 5 and 8, which repeat after 40 and not after 15.
  map = simulate_set(
    TimerSet { timers: plain([4, 6]) },
    small_grid(ScaleRange { low: 1, high: 1.5 }, 39),
  )
  expect map.columns.map(column => column is :over_cap) == [false, true, false]
}

// A rate says which horizon was simulated, and how many times, so equal rates took equal work.
test "a limit at or above the top slack makes no difference to what's simulated" (
  drawn: [SmallTimer; 3],
  top: SlackUpTo40,
) {
  grid = Grid {
    ..small_grid(ScaleRange { low: 1, high: 3 }, 3 * small_cap),
    slacks: SlackRange { low: 0, high: top },
  }

  timers = small(drawn)
  without = timers.map(timer => {
    if timer.limit is some(limit) and limit >= top { Timer { ..timer, limit: none } } else { timer }
  })

  expect simulate_set(TimerSet { timers }, grid).columns
    == simulate_set(TimerSet { timers: without }, grid).columns
}
