import ./samples { PeriodUpTo24, plain, written }

expect horizon_within(plain([4, 6, 10]), 1000) == 60
expect horizon_within(plain([7, 7]), 1000) == 7

test "a horizon may equal the cap, but not exceed it" {
  expect horizon_within(plain([4, 6]), 12) == 12
  expect horizon_within(plain([4, 6]), 11) is none
  expect horizon_within(plain([max_nanos, max_nanos / 2]), max_nanos) == max_nanos
}

test "a multiple that's too large for 64 bits is exact" {
  multiple = least_common_multiple(plain([max_nanos, max_nanos - 1, 2])) else panic("it fits")
  expect "{multiple}" == "999999999999999999000000000000000000"
}

test "a multiple whose low 64 bits are small isn't taken for a short horizon" {
  // These two multiply to 2^64 + 1.
  expect least_common_multiple(plain([274_177, 67_280_421_310_721])) == U128 { high: 1, low: 1 }
  expect horizon_within(plain([274_177, 67_280_421_310_721]), max_nanos) is none
}

test "a multiple that's too large for 128 bits is over every cap" {
  expect least_common_multiple(plain([max_nanos, max_nanos - 1, max_nanos - 3])) is none
  expect horizon_within(plain([max_nanos, max_nanos - 1, max_nanos - 3]), max_nanos) is none
}

test "the horizon is the first time that all the timers are due together again" (
  a: PeriodUpTo24,
  b: PeriodUpTo24,
  c: PeriodUpTo24,
) {
  var time = 1
  while time % a != 0 or time % b != 0 or time % c != 0 { time += 1 }
  expect horizon_within(plain([a, b, c]), 500) == if time <= 500 { some(time) } else { none }
}

test "a timer is left out if a shorter one is always due with it" {
  expect essential(plain([30, 10, 4, 10, 8]), 120, max_nanos) == (plain([4, 10]), 20)
  expect essential(plain([6, 10, 15]), 30, max_nanos) == (plain([6, 10, 15]), 30)
}

test "a timer with an offset is left out only if it still falls on the shorter one" {
  expect essential(written("20+13,10+3"), 20, max_nanos) == (written("10+3"), 10)
  expect essential(written("20+3,10,10+9"), 20, max_nanos) == (written("10,10+9,20+3"), 20)
}

test "a timer isn't left out if its limit is the tighter one" {
  loose = Timer { period: 10, limit: 2 }
  tight = Timer { period: 10, limit: 1 }
  expect essential([loose, Timer { period: 10 }, tight], 10, max_nanos).0 == [tight]
  expect essential([loose, Timer { period: 20, limit: 2 }], 20, max_nanos).0 == [loose]
  expect essential([loose, Timer { period: 20, limit: 1 }], 20, max_nanos).0.size == 2
}

test "a limit that no slack exceeds is left out, and so doesn't keep its timer in" {
  expect essential(written("2~9,30~5"), 30, 5) == (written("2"), 2)
  expect essential(written("2~9,30~5"), 30, 6) == (written("2,30~5"), 30)
}
