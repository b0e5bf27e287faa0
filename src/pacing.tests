import ./samples { written }

fn pacer_among(set: Str, horizon: Period, slack: Nanos) -> Int? {
  timers = written(set)
  timers.find(try pacer_of(timers, horizon, slack))
}

test pacer_among {
  // The pacer is the timer that would wake most often alone, which a limit can change.
  "1ms,20.833us", 20_833_000_000, 5_000_000             => 1
  "100us,1ms~100us,33.333ms", 33_333_000_000, 5_000_000 => 1

  // These runs would be cut short by another timer, or by the horizon.
  "122us,131us", 15_982_000, 0                          => none
  "1ms,10ms+1ns", 10_000_000, 5_000_000                 => none
}

// With a slack of 7, the fast timer wakes at 7, 17 and so on. The slow one is due at 23 and 46,
// which those serve, and then at 69, which can't wait until 77.
test "a run ends where another timer can't wait, or at the horizon" {
  set = written("10,23")
  expect run_from(7, set[0], set, 230, 7) == Run { wakeups: 7, last: 67 }
  expect run_from(217, set[0], set, 230, 7) == Run { wakeups: 2, last: 227 }

  // This wakeup isn't at one of the pacer's deadlines.
  expect run_from(76, set[0], set, 230, 7) == Run { wakeups: 1, last: 76 }
}
