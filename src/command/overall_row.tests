// The row that --overall adds: first where it gives a slack, and then where it can't.
import server/scenarios { read_file_bytes }
import ../main { expect_table, run_small, with_tool }

test "--overall adds a row for the whole range" with scenarios {
  expected = """
    target 150 wakeups/s, horizon cap 60s
    set            scale   horizon  with no slack  least slack  with that slack
    4ms,10ms,25ms  1       100ms    320/s          4ms          150/s
    4ms,10ms,25ms  1.5     150ms    213.333/s      6ms          100/s
    4ms,10ms,25ms  1..1.5  -        -              6ms          -

    """
  options = "--scale 1..1.5 --slack 0..10ms --target 150 --overall"
  expect_table("{options} 4ms,10ms,25ms", expected)
}

test "each set's overall row comes straight after its others" with scenarios {
  expected = """
    target 120 wakeups/s, horizon cap 60s
    set        scale     horizon  with no slack  least slack  with that slack
    10ms,15ms  0.9       27ms     148.148/s      4.5ms        111.111/s
    10ms,15ms  1         30ms     133.333/s      5ms          100/s
    10ms,15ms  1.1       33ms     121.212/s      5.5ms        90.909/s
    10ms,15ms  0.9..1.1  -        -              5.5ms        -
    10ms,20ms  0.9       18ms     111.111/s      0            111.111/s
    10ms,20ms  1         20ms     100/s          0            100/s
    10ms,20ms  1.1       22ms     90.909/s       0            90.909/s
    10ms,20ms  0.9..1.1  -        -              0            -

    """
  options = "--scale 0.9..1.1 --slack 0..10ms --target 120 --overall"
  expect_table("{options} 10ms,15ms 10ms,20ms", expected)
}

test "the scale column widens to fit the range" with scenarios {
  expected = """
    target 100 wakeups/s, horizon cap 60s
    set        scale       horizon  with no slack  least slack  with that slack
    10ms,25ms  0.999       49.95ms  120.12/s       9.99ms       60.06/s
    10ms,25ms  1           50ms     120/s          5ms          100/s
    10ms,25ms  1.2         60ms     100/s          0            100/s
    10ms,25ms  0.999..1.2  -        -              9.99ms       -

    """
  options = "--scale 0.999..1.2 --slack 0..10ms --target 100 --overall"
  expect_table("{options} 10ms,25ms", expected)
}

test "the overall row is there even if the ends are equal" with scenarios {
  expected = """
    target 100 wakeups/s, horizon cap 60s
    set            scale  horizon  with no slack  least slack  with that slack
    10ms,10ms+9ms  1      10ms     200/s          1ms          100/s
    10ms,10ms+9ms  1..1   -        -              1ms          -

    """
  options = "--scale 1..1 --slack 0..10ms --target 100 --overall"
  expect_table("{options} 10ms,10ms+9ms", expected)
}

test "a set with a limit has an overall slack too" with scenarios {
  expected = """
    target 150 wakeups/s, horizon cap 60s
    set                scale   horizon  with no slack  least slack  with that slack
    4ms,10ms~1ms,25ms  1       100ms    320/s          6ms          150/s
    4ms,10ms~1ms,25ms  1.3     130ms    246.154/s      7.8ms        115.385/s
    4ms,10ms~1ms,25ms  1..1.3  -        -              7.8ms        -

    """
  options = "--scale 1..1.3 --slack 0..10ms --target 150 --overall"
  expect_table("{options} 4ms,10ms~1ms,25ms", expected)
}

test "an overall slack may be more than any other row's, and more than the map shows"
    with scenarios {
  expected = """
    target 100 wakeups/s, horizon cap 60s
    set                scale  horizon  with no slack  least slack  with that slack
    10ms,25ms          1      50ms     120/s          5ms          100/s
    10ms,25ms          2      100ms    60/s           0            60/s
    10ms,25ms          1..2   -        -              5.995ms      -
    10ms~1ms,10ms+1ms  1      10ms     200/s          1ms          100/s
    10ms~1ms,10ms+1ms  2      20ms     100/s          0            100/s
    10ms~1ms,10ms+1ms  1..2   -        -              17.991ms     -

    """
  options = "--scale 1..2 --slack 0..10ms --target 100 --overall --width 60 --height 40"
  sets = "10ms,25ms 10ms~1ms,10ms+1ms"
  expect_table("{options} {sets}", expected)
}

test "--overall changes neither the picture nor a failure" with scenarios {
  with_tool(() => {
    arguments = "--scale 0.5..2 --target 150 4ms,10ms,25ms 4ms~0,10ms 61s"
    expect run_small(arguments).exit_code == 0
    expect run_small("--overall -o overall.ppm {arguments}").exit_code == 0
    expect read_file_bytes("overall.ppm") == read_file_bytes("map.ppm")

    for wrong in ["--scale 0.1..2 4ms 4ns", "--scale 1..2 -o missing/map.ppm 4ms"] {
      without = run_small("--target 1 {wrong}")
      expect without.exit_code != 0 and run_small("--target 1 --overall {wrong}") == without
    }
  })
}

test "the overall row is out of reach if another row is" with scenarios {
  expected = """
    target 150 wakeups/s, horizon cap 60s
    set                scale   horizon  with no slack  least slack   with that slack
    4ms,10ms~1ms,25ms  0.5     50ms     640/s          out of reach  at best 200/s
    4ms,10ms~1ms,25ms  1       100ms    320/s          6ms           150/s
    4ms,10ms~1ms,25ms  2       200ms    160/s          2ms           150/s
    4ms,10ms~1ms,25ms  0.5..2  -        -              out of reach  -

    """
  options = "--scale 0.5..2 --slack 0..10ms --target 150 --overall"
  expect_table("{options} 4ms,10ms~1ms,25ms", expected)
}

test "the overall row is over the cap if another row is" with scenarios {
  expected = """
    target 150 wakeups/s, horizon cap 60s
    set                scale   horizon  with no slack  least slack   with that slack
    5ms,8ms,33ms,41ms  0.5     27.06s   675.536/s      5.5ms         150/s
    5ms,8ms,33ms,41ms  1       54.12s   337.768/s      5ms           125.259/s
    5ms,8ms,33ms,41ms  2       108.24s  -              over the cap  -
    5ms,8ms,33ms,41ms  0.5..2  -        -              over the cap  -

    """
  options = "--scale 0.5..2 --slack 0..10ms --target 150 --overall"
  expect_table("{options} 5ms,8ms,33ms,41ms", expected)
}

test "an overall row that's over the cap doesn't repeat its set's horizon, however long"
    with scenarios {
  expected = """
    target 1 wakeups/s, horizon cap 60s
    set                                                 scale  horizon                  with no slack  least slack   with that slack
    1s                                                  1      1s                       1/s            0             1/s
    1s                                                  1..1   -                        -              0             -
    10s,10.000000001s                                   1      100000000010000000000ns  -              over the cap  -
    10s,10.000000001s                                   1..1   -                        -              over the cap  -
    10000.000000001s,10000.000000002s,10000.000000003s  1      2^128ns or more          -              over the cap  -
    10000.000000001s,10000.000000002s,10000.000000003s  1..1   -                        -              over the cap  -

    """
  options = "--scale 1..1 --slack 0..10ms --target 1 --overall --width 60 --height 40"
  sets = "1s 10s,10.000000001s 10000000000001,10000000000002,10000000000003"
  expect_table("{options} {sets}", expected)
}

test "out of reach comes before over the cap" with scenarios {
  expected = """
    target 150 wakeups/s, horizon cap 150ms
    set                scale   horizon  with no slack  least slack   with that slack
    4ms,10ms~1ms,25ms  0.5     50ms     640/s          out of reach  at best 200/s
    4ms,10ms~1ms,25ms  1       100ms    320/s          6ms           150/s
    4ms,10ms~1ms,25ms  2       200ms    -              over the cap  -
    4ms,10ms~1ms,25ms  0.5..2  -        -              out of reach  -

    """
  options = "--scale 0.5..2 --slack 0..10ms --target 150 --cap 150ms --overall"
  expect_table("{options} 4ms,10ms~1ms,25ms", expected)
}

test "a row that's over the cap decides, even if a scale with no row is out of reach"
    with scenarios {
  expected = """
    target 100 wakeups/s, horizon cap 15ms
    set                    scale  horizon  with no slack  least slack   with that slack
    10ms~1ms,10ms+1ms~1ms  1      10ms     200/s          1ms           100/s
    10ms~1ms,10ms+1ms~1ms  2      20ms     -              over the cap  -
    10ms~1ms,10ms+1ms~1ms  1..2   -        -              over the cap  -

    """
  options = "--scale 1..2 --target 100 --cap 15ms --overall"
  picture = each("", "--slack 0..10ms --width 60 --height 40")
  expect_table("{options} {picture} 10ms~1ms,10ms+1ms~1ms", expected)
}

test "the overall row covers the scales that have no row and no column" with scenarios {
  expected = """
    target 100 wakeups/s, horizon cap 60s
    set                      scale  horizon            with no slack  least slack   with that slack
    10ms,25ms                1      50ms               120/s          5ms           100/s
    10ms,25ms                2      100ms              60/s           0             60/s
    10ms,25ms                1..2   -                  -              5.995ms       -
    10ms~1ms,10ms+1ms~1ms    1      10ms               200/s          1ms           100/s
    10ms~1ms,10ms+1ms~1ms    2      20ms               100/s          0             100/s
    10ms~1ms,10ms+1ms~1ms    1..2   19.99ms            -              out of reach  at scale 1.999
    10.001001ms,20.002002ms  1      20.002002ms        99.99/s        0             99.99/s
    10.001001ms,20.002002ms  2      40.004004ms        49.995/s       0             49.995/s
    10.001001ms,20.002002ms  1..2   611922.688600251s  -              over the cap  at scale 1.749

    """
  options = "--scale 1..2 --target 100 --overall"
  expect_table("{options} 10ms,25ms 10ms~1ms,10ms+1ms~1ms 10.001001ms,20.002002ms", expected)
}

test "an overall row names the highest scale that's over the cap, if no other row shows one"
    with scenarios {
  expected = """
    target 100 wakeups/s, horizon cap 60s
    set                      scale  horizon             with no slack  least slack   with that slack
    16.666667ms,33.333334ms  1      33.333334ms         60/s           0             60/s
    16.666667ms,33.333334ms  2      66.666668ms         30/s           0             30/s
    16.666667ms,33.333334ms  1..2   2220000.633294445s  -              over the cap  at scale 1.999
    7.8125ms,31.25ms,1s      1      1s                  128/s          7.8125ms      64/s
    7.8125ms,31.25ms,1s      2      2s                  64/s           0             64/s
    7.8125ms,31.25ms,1s      1..2   7804689.703s        -              over the cap  at scale 1.999
    10ms,20ms                1      20ms                100/s          0             100/s
    10ms,20ms                2      40ms                50/s           0             50/s
    10ms,20ms                1..2   -                   -              0             -

    """
  options = "--scale 1..2 --slack 0..10ms --target 100 --overall --width 60 --height 40"
  expect_table("{options} 16.666667ms,33.333334ms 7812500,31250000,1s 10ms,20ms", expected)
}

test "an overall row names the highest scale that's out of reach, if no other row shows one"
    with scenarios {
  expected = """
    target 200 wakeups/s, horizon cap 60s
    set              scale   horizon  with no slack  least slack   with that slack
    5ms~2ms,6ms~2ms  1       30ms     333.333/s      2ms           200/s
    5ms~2ms,6ms~2ms  1.5     45ms     222.222/s      1.5ms         177.778/s
    5ms~2ms,6ms~2ms  1..1.5  39.99ms  -              out of reach  at scale 1.333

    """
  options = "--scale 1..1.5 --slack 0..10ms --target 200 --overall --width 60 --height 40"
  expect_table("{options} 5ms~2ms,6ms~2ms", expected)
}

test "between the rows, a scale that's out of reach comes before one that's over the cap"
    with scenarios {
  expected = """
    target 80 wakeups/s, horizon cap 60s
    set                                              scale  horizon             with no slack  least slack   with that slack
    16.666667ms~1ms,16.666667ms+1ms~1ms,33.333334ms  1      33.333334ms         120/s          1ms           60/s
    16.666667ms~1ms,16.666667ms+1ms~1ms,33.333334ms  2      66.666668ms         60/s           0             60/s
    16.666667ms~1ms,16.666667ms+1ms~1ms,33.333334ms  1..2   49.966668ms         -              out of reach  at scale 1.499
    16.666667ms,16.666667ms+1ms,33.333334ms          1      33.333334ms         120/s          1ms           60/s
    16.666667ms,16.666667ms+1ms,33.333334ms          2      66.666668ms         60/s           0             60/s
    16.666667ms,16.666667ms+1ms,33.333334ms          1..2   2220000.633294445s  -              over the cap  at scale 1.999

    """
  options = "--scale 1..2 --slack 0..10ms --target 80 --overall --width 60 --height 40"
  sets = "16.666667ms~1ms,16.666667ms+1ms~1ms,33.333334ms 16.666667ms,16.666667ms+1ms,33.333334ms"
  expect_table("{options} {sets}", expected)
}
