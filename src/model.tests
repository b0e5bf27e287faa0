// A slow model of timers that never stop, which knows nothing of horizons.
import ./rates { Rate }
import ./samples { plain, written }
import ./timers { Timer }

// The wakeups in one repeat, and its length in nanoseconds.
pub data Repeat { wakeups: Int, length: Int }

// Serves one tick at a time, until a wakeup leaves every timer just as an earlier one did.
pub fn repeat_of(timers: [Timer], slack: Int) -> Repeat {
  var pending = timers.map(timer => Int(timer.offset)), wakeups = 0
  var seen = Map<List<Int>, (Int, Int)>()
  loop {
    var now = Int.max_value()
    for at, timer in timers {
      now = min(now, pending[at] + slack)
      if timer.limit is some(limit) { now = min(now, pending[at] + limit) }
    }

    wakeups += 1
    for at, timer in timers {
      while pending[at] <= now { pending[at] += timer.period }
    }

    waits = pending.map(due => due - now)
    if seen.get(waits) is some((wakeups_then, then)) {
      return Repeat { wakeups: wakeups - wakeups_then, length: now - then }
    }

    seen[waits] = (wakeups, now)
  }
}

pub fn Repeat.has_rate(self, rate: Rate) -> Bool {
  @wakeups * rate.length() == rate.wakeups * @length
}

// A timer with a limit wakes within its period and its limit of the last wakeup, so no slack beyond
// that makes a difference. It's none if there are no limits.
pub fn most_useful_slack(timers: [Timer]) -> Int? {
  timers.filter_map(timer => timer.limit.map(limit => timer.period + limit)).max()
}

// Tries each slack in turn, for a target in millions of wakeups per second.
pub fn least_slack(timers: [Timer], millions: Int) -> Int? {
  var slack = 0
  loop {
    repeat = repeat_of(timers, slack)
    if repeat.wakeups * 1000 <= millions * repeat.length { return slack }
    if most_useful_slack(timers) == slack { return none }
    slack += 1
  }
}

// They wake at 6, 14 and 22, and again 24 later.
expect repeat_of(plain([4, 6]), 6) == Repeat { wakeups: 3, length: 24 }

// They wake at 1, 10 and 20, and the first of those is no part of the repeat.
expect repeat_of(written("10,10+9"), 1) == Repeat { wakeups: 1, length: 10 }
