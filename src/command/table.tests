// The table that the command prints, for timers with no offsets or limits.
import server/scenarios
import ../main { expect_table, run_small, with_tool }

test "the README's example" with scenarios {
  expected = """
    target 150 wakeups/s, horizon cap 60s
    set                scale  horizon  with no slack  least slack   with that slack
    4ms,10ms,25ms      0.5    50ms     640/s          6ms           133.333/s
    4ms,10ms,25ms      1      100ms    320/s          4ms           150/s
    4ms,10ms,25ms      2      200ms    160/s          2ms           150/s
    5ms,8ms,33ms,41ms  0.5    27.06s   675.536/s      5.5ms         150/s
    5ms,8ms,33ms,41ms  1      54.12s   337.768/s      5ms           125.259/s
    5ms,8ms,33ms,41ms  2      108.24s  -              over the cap  -

    """
  options = "--scale 0.5..2 --slack 0..10ms --target 150"
  expect_table("{options} 4ms,10ms,25ms 5ms,8ms,33ms,41ms", expected)
}

test "the least slack is printed for each set, at both ends of the range and at scale 1"
    with scenarios {
  expected = """
    target 200 wakeups/s, horizon cap 60s
    set      scale  horizon  with no slack  least slack  with that slack
    4ms,6ms  0.5    6ms      666.667/s      4ms          166.667/s
    4ms,6ms  1      12ms     333.333/s      4ms          166.667/s
    4ms,6ms  2      24ms     166.667/s      0            166.667/s
    5ms      0.5    2.5ms    400/s          2.5ms        200/s
    5ms      1      5ms      200/s          0            200/s
    5ms      2      10ms     100/s          0            100/s

    """
  expect_table("--scale 0.5..2 --target 200 4ms,6ms 5ms", expected)
}

test "scale 1 gets no row if it's outside the range" with scenarios {
  expected = """
    target 200 wakeups/s, horizon cap 60s
    set      scale  horizon  with no slack  least slack  with that slack
    4ms,6ms  1.5    18ms     222.222/s      3ms          166.667/s
    4ms,6ms  2      24ms     166.667/s      0            166.667/s

    """
  expect_table("--scale 1.5..2 --target 200 4ms,6ms", expected)
}

test "a range below scale 1 has rows for its ends alone, and levels change no row" with scenarios {
  expected = """
    target 300 wakeups/s, horizon cap 60s
    set               scale  horizon  with no slack  least slack   with that slack
    4ms,6ms           0.25   3ms      1333.333/s     3ms           266.667/s
    4ms,6ms           0.75   9ms      444.444/s      3ms           222.222/s
    5ms+1ms,10ms~2ms  0.25   2.5ms    1200/s         out of reach  at best 400/s
    5ms+1ms,10ms~2ms  0.75   7.5ms    400/s          750us         266.667/s

    """
  options = "--scale 0.25..0.75 --slack 1ms..5ms --target 300 --levels 400,200,400,300.5 --width 60 --height 40"
  sets = "4ms,6ms 5ms+1ms,10ms~2ms"
  expect_table("{options} {sets}", expected)
}

test "long sets are printed whole" with scenarios {
  expected = """
    target 140 wakeups/s, horizon cap 60s
    set                                                         scale  horizon  with no slack  least slack  with that slack
    2ms,4ms,5ms,8ms,10ms,20ms,25ms,40ms,50ms,100ms,200ms,500ms  1      1s       600/s          6ms          133.333/s
    2ms,4ms,5ms,8ms,10ms,20ms,25ms,40ms,50ms,100ms,200ms,1s     1      1s       600/s          6ms          133.333/s

    """
  start = "2ms,4ms,5ms,8ms,10ms,20ms,25ms,40ms,50ms,100ms,200ms"
  options = "--scale 1..1 --slack 0..10ms --target 140 --width 300 --height 40"
  expect_table("{options} {start},500ms {start},1s", expected)
}

test "a set over the cap gets its horizon, and no rate" with scenarios {
  expected = """
    target 1 wakeups/s, horizon cap 3600s
    set                scale  horizon                  with no slack  least slack   with that slack
    3600s              1      3600s                    0.0002778/s    0             0.0002778/s
    3601s              1      3601s                    -              over the cap  -
    10s,10.000000001s  1      100000000010000000000ns  -              over the cap  -

    """
  expect_table("--scale 1..1 --target 1 --cap 3600s 3600s 3601s 10s,10.000000001s", expected)
}

test "a horizon that's too long for 128 bits is only said to be so" with scenarios {
  with_tool(() => {
    result = run_small("--scale 1..1 --target 1 10000000000001,10000000000002,10000000000003")
    expect result.stdout.contains("2^128ns or more")
  })
}

test "a repeat may be longer than the cap, which only limits the horizon" with scenarios {
  expected = """
    target 30 wakeups/s, horizon cap 15ms
    set      scale  horizon  with no slack  least slack   with that slack
    3ms,5ms  1      15ms     466.667/s      33ms          28.571/s
    10ms     1      10ms     100/s          30ms          25/s
    4ms,5ms  1      20ms     -              over the cap  -

    """
  options = "--scale 1..1 --slack 0..50ms --target 30 --cap 15ms --width 60 --height 40"
  expect_table("{options} 3ms,5ms 10ms 4ms,5ms", expected)
}

test "a repeat may be longer than 10^18 ns" with scenarios {
  expected = """
    target 1 wakeups/s, horizon cap 1000000000s
    set                   scale  horizon     with no slack    least slack  with that slack
    70000000s,110000000s  1      770000000s  0.00000002208/s  0            0.00000002208/s

    """
  options =
    "--scale 1..1 --slack 0..1000000000s --target 1 --cap 1000000000s --width 2 --height 400"
  expect_table("{options} 70000000s,110000000s", expected)
}

test "a wakeup also serves what's due in the next horizon" with scenarios {
  expected = """
    target 125 wakeups/s, horizon cap 60s
    set      scale  horizon  with no slack  least slack  with that slack
    4ms,6ms  1      12ms     333.333/s      6ms          125/s

    """
  expect_table("--scale 1..1 --slack 0..10ms --target 125 4ms,6ms", expected)
}

test "a target below one wakeup per horizon is reached, and alike by sets with the same due times"
    with scenarios {
  expected = """
    target 100 wakeups/s, horizon cap 60s
    set      scale  horizon  with no slack  least slack  with that slack
    4ms,8ms  1      8ms      250/s          8ms          83.333/s
    1ms      1      1ms      1000/s         9ms          100/s
    1ms,1s   1      1s       1000/s         9ms          100/s

    """
  options = "--scale 1..1 --slack 0..10ms --target 100 --width 60 --height 40"
  expect_table("{options} 4ms,8ms 1ms 1ms,1s", expected)
}

test "the lowest target is reached, to the nanosecond" with scenarios {
  expected = """
    target 0.000001 wakeups/s, horizon cap 60s
    set      scale  horizon  with no slack    least slack        with that slack
    1ns      1      1ns      1000000000/s     999999.999999999s  0.000001/s
    3ns,5ns  1      15ns     466666666.667/s  999999.999999999s  0.000001/s
    1ms      1      1ms      1000/s           999999.999s        0.000001/s

    """
  options = "--scale 1..1 --slack 0..1000000000s --target 0.000001 --width 60 --height 40"
  expect_table("{options} 1ns 3ns,5ns 1ms", expected)
}

test "a set with many due times in its horizon" with scenarios {
  expected = """
    target 150 wakeups/s, horizon cap 60s
    set           scale  horizon  with no slack  least slack  with that slack
    1ms,16.667ms  0.5    8.3335s  2119.878/s     6.5ms        143.997/s
    1ms,16.667ms  1      16.667s  1059.939/s     6ms          144.997/s
    1ms,16.667ms  2      33.334s  529.969/s      6ms          126.667/s

    """
  expect_table("--scale 0.5..2 --slack 0..10ms --target 150 1ms,16.667ms", expected)
}

test "a 48 kHz timer beside a 1 ms tick" with scenarios {
  expected = """
    target 150 wakeups/s, horizon cap 60s
    set           scale  horizon  with no slack  least slack  with that slack
    20.833us,1ms  0.5    5.2085s  97996.736/s    6.656463ms   150/s
    20.833us,1ms  1      20.833s  49000.72/s     6.66656ms    149.536/s
    20.833us,1ms  2      41.666s  24500.36/s     6.66656ms    149.123/s

    """
  expect_table("--scale 0.5..2 --slack 0..10ms --target 150 20.833us,1ms", expected)
}
