import ./model
import ./samples {
  MillionsUpTo1000, PeriodUpTo12, SlackUpTo100, SmallTimer, horizon_of, plain, small,
}

const ms = 1_000_000

test "a rate is compared with a level exactly" {
  expect Rate { wakeups: 1, horizons: 1, horizon: 4 * ms }.is_at_most(250)
  expect not Rate { wakeups: 1, horizons: 1, horizon: 4 * ms }.is_at_most(249.999999)
  expect Rate { wakeups: 1, horizons: 1, horizon: 3 * ms }.is_at_most(333.333334)
  expect not Rate { wakeups: 1, horizons: 1, horizon: 3 * ms }.is_at_most(333.333333)

  longest = timers.max_nanos
  expect Rate { wakeups: longest, horizons: 1, horizon: longest }.is_at_most(1_000_000_000)
  expect not Rate { wakeups: longest, horizons: 1, horizon: longest }.is_at_most(999_999_999.999999)
}

test "wakeups before the pattern settles don't count" {
  // The first two are no part of the repeat.
  expect rate_with(plain([4, 10, 25]), 100, 20) == Rate { wakeups: 13, horizons: 3, horizon: 100 }
}

test "a repeat that's too long for an Int is counted exactly" {
  expect model.repeat_of(plain([7, 11]), 77) == model.Repeat { wakeups: 17, length: 1386 }

  unit = 10.pow(16)
  rate = rate_with(plain([7 * unit, 11 * unit]), 77 * unit, 77 * unit)
  expect rate.wakeups == 17 and rate.length() == i128(1386) * unit

  // The level times the length is too large even for an i128.
  expect Rate { wakeups: 1, horizons: 100 * unit, horizon: 100 * unit }.is_at_most(9_000_000)
}

test "the rate is that of timers that never stop" (
  a: PeriodUpTo12,
  b: PeriodUpTo12,
  c: PeriodUpTo12,
  slack: SlackUpTo100,
) {
  horizon = horizon_of(plain([a, b, c]))
  expect model.repeat_of(plain([a, b, c]), slack)
    .has_rate(rate_with(plain([a, b, c]), horizon, slack))
}

test "with offsets and limits, the rate is that of timers that never stop" (
  drawn: [SmallTimer; 3],
  slack: SlackUpTo100,
) {
  set = small(drawn)
  horizon = horizon_of(set)
  expect model.repeat_of(set, slack).has_rate(rate_with(set, horizon, slack))
}

type SlowPeriod = Int where 30 <= it <= 150

test "passing over a fast timer's runs of wakeups gives the rate of timers that never stop" (
  fast: SmallTimer,
  slow: [SmallTimer; 2],
  period: SlowPeriod,
  slack: SlackUpTo100,
) {
  set = [fast.timer(), Timer { ..slow[0].timer(), period }, Timer { ..slow[1].timer(), period }]
  horizon = horizon_of(set)
  expect model.repeat_of(set, slack).has_rate(rate_with(set, horizon, slack))
}

// That the search for a repeat ends isn't proved, so this tries every small case.
test "a repeat is found for every small pair, with any slack up to three horizons" {
  a = each(1..10)
  b = each(a..10)
  for slack in 0..3 * a * b {
    expect model.repeat_of(plain([a, b]), slack)
      .has_rate(simulate_until_repeat(plain([a, b]), a * b, slack))
  }
}

test "a timer that adds no due times changes no rate" (
  a: PeriodUpTo12,
  b: PeriodUpTo12,
  times: PeriodUpTo12,
  slack: SlackUpTo100,
) {
  without = rate_with(plain([a, b]), a * b, slack).per_second()
  expect rate_with(plain([a * times, b, a]), a * b * times, slack).per_second() == without
  expect simulate_until_repeat(plain([a * times, b, a]), a * b * times, slack).per_second()
    == without
}

// As the slack grows, timers of 4 ms and 6 ms wake 333, 250, 167, 125 and then 83 times a second.
test "the least slack is exact to the nanosecond" {
  expect least_slack(plain([4 * ms, 6 * ms]), 12 * ms, 334) == 0
  expect least_slack(plain([4 * ms, 6 * ms]), 12 * ms, 250) == 2 * ms
  expect least_slack(plain([4 * ms, 6 * ms]), 12 * ms, 249) == 4 * ms
  expect least_slack(plain([4 * ms, 6 * ms]), 12 * ms, 125) == 6 * ms
  expect least_slack(plain([4 * ms, 6 * ms]), 12 * ms, 84) == 8 * ms
  expect least_slack(plain([4 * ms, 6 * ms]), 12 * ms, 83) == 12 * ms
}

test "a target that equals the lowest rate is reached, and one just below it isn't" {
  set = [Timer { period: 4 * ms, limit: 0 }, Timer { period: 10 * ms }]
  expect least_slack(set, 20 * ms, 250) == 2 * ms
  expect least_slack(set, 20 * ms, 249.999999) is none
}

test "with limits, the least slack can be longer than the target's interval" {
  set = [
    Timer { period: 100, limit: 0 },
    Timer { period: 100, offset: 1, limit: 0 },
    Timer { period: 100, offset: 2 },
  ]
  expect least_slack(set, 100, 20_000_000) == 98
}

test "the search agrees with trying each slack in turn" (
  drawn: [SmallTimer; 2],
  millions: MillionsUpTo1000,
) {
  set = each(plain(drawn.map(one => Period(one.period))), small(drawn))
  horizon = horizon_of(set)
  expect least_slack(set, horizon, Level(millions * 1_000_000)).map(least => Int(least))
    == model.least_slack(set, millions)
}
