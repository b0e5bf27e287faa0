// The table that the command prints, for timers with offsets and limits.
import server/scenarios
import ../main { expect_table }

test "timers that start apart wake more often" with scenarios {
  expected = """
    target 100 wakeups/s, horizon cap 60s
    set                                scale  horizon  with no slack  least slack  with that slack
    10ms,20ms,50ms,100ms               1      100ms    100/s          0            100/s
    10ms,20ms+3ms,50ms+7ms,100ms+12ms  1      100ms    180/s          6ms          100/s
    10ms,10ms+9ms                      1      10ms     200/s          1ms          100/s
    10ms,10ms+1ns~2.5ms                1      10ms     200/s          1ns          100/s

    """
  options = "--scale 1..1 --slack 0..10ms --target 100 --width 60 --height 40"
  sets = "10ms,20ms,50ms,100ms 10ms,20ms+3ms,50ms+7ms,100ms+12ms 10ms,10ms+9ms 10000us+0,10000000+1~2.50ms"
  expect_table("{options} {sets}", expected)
}

test "offsets are scaled, and limits aren't" with scenarios {
  expected = """
    target 150 wakeups/s, horizon cap 60s
    set                      scale  horizon  with no slack  least slack   with that slack
    4ms,10ms~1ms,25ms        0.5    50ms     640/s          out of reach  at best 200/s
    4ms,10ms~1ms,25ms        1      100ms    320/s          6ms           150/s
    4ms,10ms~1ms,25ms        2      200ms    160/s          2ms           150/s
    4ms,10ms+1ms,25ms+2.5ms  0.5    50ms     780/s          6ms           140/s
    4ms,10ms+1ms,25ms+2.5ms  1      100ms    390/s          4ms           150/s
    4ms,10ms+1ms,25ms+2.5ms  2      200ms    195/s          2ms           140/s

    """
  options = "--scale 0.5..2 --slack 0..10ms --target 150"
  sets = "4ms,10ms~1ms,25ms 4ms,10ms+1ms,25ms+2.5ms"
  expect_table("{options} {sets}", expected)
}

test "an offset that's rounded up to its period counts as 0" with scenarios {
  expected = """
    target 100000000 wakeups/s, horizon cap 60s
    set                scale  horizon  with no slack  least slack   with that slack
    10ns+9ns,20ns~3ns  0.1    2ns      1000000000/s   out of reach  at best 250000000/s
    10ns+9ns,20ns~3ns  1      20ns     150000000/s    1ns           100000000/s
    10ns+4ns,20ns      0.1    2ns      1000000000/s   9ns           100000000/s
    10ns+4ns,20ns      1      20ns     150000000/s    4ns           100000000/s

    """
  options = "--scale 0.1..1 --slack 0..20 --target 100000000 --width 60 --height 40"
  sets = "10+9,20~3 10+4,20"
  expect_table("{options} {sets}", expected)
}

test "it matters which timer has the limit" with scenarios {
  expected = """
    target 50 wakeups/s, horizon cap 60s
    set                     scale  horizon  with no slack  least slack  with that slack
    20ms,20ms+3ms~0         1      20ms     100/s          3ms          50/s
    20ms~0,20ms+3ms         1      20ms     100/s          17ms         50/s
    10ms,20ms+3ms~0         1      20ms     150/s          13ms         50/s
    20ms,20ms~1ms,20ms+3ms  1      20ms     100/s          17ms         50/s

    """
  options = "--scale 1..1 --slack 0..20ms --target 50 --width 60 --height 40"
  sets = "20ms,20ms+3ms~0 20ms~0,20ms+3ms 10ms,20ms+3ms~0 20ms,20ms~1ms,20ms+3ms"
  expect_table("{options} {sets}", expected)
}

test "a target is out of reach only if it's below the lowest rate" with scenarios {
  expected = """
    target 100 wakeups/s, horizon cap 60s
    set                    scale  horizon  with no slack  least slack   with that slack
    1ms,10ms~0             1      10ms     1000/s         9ms           100/s
    4ms~0,10ms             1      20ms     300/s          out of reach  at best 250/s
    1ms~9ms                1      1ms      1000/s         9ms           100/s
    1ms~8.999999ms         1      1ms      1000/s         out of reach  at best 111.111/s
    5ms~1ms,10ms           1      10ms     200/s          out of reach  at best 200/s
    10ms~2ms,10ms+5ms~2ms  1      10ms     200/s          out of reach  at best 200/s

    """
  options = "--scale 1..1 --slack 0..2ms --target 100 --width 60 --height 40"
  sets = "1ms,10ms~0 4ms~0,10ms 1ms~9ms 1ms~8999999 5ms~1ms,10ms 10ms~2ms,10ms+5ms~2ms"
  expect_table("{options} {sets}", expected)
}

test "a limit may be as long as any slack, and plays no part in the cap" with scenarios {
  expected = """
    target 0.000001 wakeups/s, horizon cap 15ms
    set                scale  horizon  with no slack  least slack   with that slack
    1ms~1000000000s    1      1ms      1000/s         999999.999s   0.000001/s
    3ms+1ms~0,5ms+4ms  1      15ms     466.667/s      out of reach  at best 333.333/s
    4ms~0,5ms          1      20ms     -              over the cap  -

    """
  options =
    "--scale 1..1 --slack 0..1000000000s --target 0.000001 --cap 15ms --width 60 --height 40"
  sets = "1ms~1000000000s 3ms+1ms~0,5ms+4ms 4ms~0,5ms"
  expect_table("{options} {sets}", expected)
}

test "a fast tick beside a slow watchdog that has a limit" with scenarios {
  expected = """
    target 150 wakeups/s, horizon cap 60s
    set                      scale  horizon  with no slack  least slack  with that slack
    100us,1ms+250us,30s~1ms  0.5    15s      22000/s        6.65ms       149.267/s
    100us,1ms+250us,30s~1ms  1      30s      11000/s        6.6ms        150/s
    100us,1ms+250us,30s~1ms  2      60s      5500/s         6.6ms        147.067/s

    """
  options = "--scale 0.5..2 --slack 0..10ms --target 150 --width 60 --height 40"
  sets = "100us,1ms+250us,30s~1ms"
  expect_table("{options} {sets}", expected)
}
