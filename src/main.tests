// These tests run the real main on a simulated machine.
import server/scenarios { CommandResult, read_file_bytes, run_command, write_file }

fn with_tool(scene: fn()) { scenarios.run(main, autostart: false, scene) }

// Runs the command with a tiny picture. A later option replaces an earlier one.
fn run_small(arguments: Str) -> CommandResult {
  run_command("--slack 0..1ms --width 3 --height 3 -o map.ppm {arguments}")
}

fn expect_table(arguments: Str, expected: Str) {
  with_tool(() => {
    expect run_small(arguments) == CommandResult { stdout: expected }
  })
}

fn expect_refusal(arguments: Str, message: Str) {
  result = run_small(arguments)
  expect result.exit_code == 2 and result.stdout == ""
  expect result.stderr.contains(message)
  expect read_file_bytes("map.ppm") is none
}

test "the least slack is printed for each set, at both ends of the range and at scale 1"
    with scenarios {
  expected = """
    target 200 wakeups/s, horizon cap 60s
    set      scale  horizon  with no slack  least slack  with that slack
    4ms,6ms  0.5    6ms      666.667/s      4ms          166.667/s
    4ms,6ms  1      12ms     333.333/s      4ms          166.667/s
    4ms,6ms  2      24ms     166.667/s      0            166.667/s
    5ms      0.5    2.5ms    400/s          2.5ms        200/s
    5ms      1      5ms      200/s          0            200/s
    5ms      2      10ms     100/s          0            100/s

    """
  expect_table("--scale 0.5..2 --target 200 4ms,6ms 5ms", expected)
}

test "scale 1 gets no row if it's outside the range" with scenarios {
  expected = """
    target 200 wakeups/s, horizon cap 60s
    set      scale  horizon  with no slack  least slack  with that slack
    4ms,6ms  1.5    18ms     222.222/s      3ms          166.667/s
    4ms,6ms  2      24ms     166.667/s      0            166.667/s

    """
  expect_table("--scale 1.5..2 --target 200 4ms,6ms", expected)
}

test "a set over the cap gets its horizon, and no rate" with scenarios {
  expected = """
    target 1 wakeups/s, horizon cap 3600s
    set                scale  horizon                  with no slack  least slack   with that slack
    3600s              1      3600s                    0.0002778/s    0             0.0002778/s
    3601s              1      3601s                    -              over the cap  -
    10s,10.000000001s  1      100000000010000000000ns  -              over the cap  -

    """
  expect_table("--scale 1..1 --target 1 --cap 3600s 3600s 3601s 10s,10.000000001s", expected)
}

test "a horizon that's too long for 128 bits is only said to be so" with scenarios {
  with_tool(() => {
    result = run_small("--scale 1..1 --target 1 10000000000001,10000000000002,10000000000003")
    expect result.stdout.contains("2^128ns or more")
  })
}

test "a wakeup also serves what's due in the next horizon" with scenarios {
  expected = """
    target 125 wakeups/s, horizon cap 60s
    set      scale  horizon  with no slack  least slack  with that slack
    4ms,6ms  1      12ms     333.333/s      6ms          125/s

    """
  expect_table("--scale 1..1 --slack 0..10ms --target 125 4ms,6ms", expected)
}

test "a target below one wakeup per horizon is reached, and alike by sets with the same due times"
    with scenarios {
  expected = """
    target 100 wakeups/s, horizon cap 60s
    set      scale  horizon  with no slack  least slack  with that slack
    4ms,8ms  1      8ms      250/s          8ms          83.333/s
    1ms      1      1ms      1000/s         9ms          100/s
    1ms,1s   1      1s       1000/s         9ms          100/s

    """
  options = "--scale 1..1 --slack 0..10ms --target 100 --width 60 --height 40"
  expect_table("{options} 4ms,8ms 1ms 1ms,1s", expected)
}

test "the README's example" with scenarios {
  expected = """
    target 150 wakeups/s, horizon cap 60s
    set                scale  horizon  with no slack  least slack   with that slack
    4ms,10ms,25ms      0.5    50ms     640/s          6ms           133.333/s
    4ms,10ms,25ms      1      100ms    320/s          4ms           150/s
    4ms,10ms,25ms      2      200ms    160/s          2ms           150/s
    5ms,8ms,33ms,41ms  0.5    27.06s   675.536/s      5.5ms         150/s
    5ms,8ms,33ms,41ms  1      54.12s   337.768/s      5ms           125.259/s
    5ms,8ms,33ms,41ms  2      108.24s  -              over the cap  -

    """
  options = "--scale 0.5..2 --slack 0..10ms --target 150"
  expect_table("{options} 4ms,10ms,25ms 5ms,8ms,33ms,41ms", expected)
}

test "a repeat may be longer than the cap, which only limits the horizon" with scenarios {
  expected = """
    target 30 wakeups/s, horizon cap 15ms
    set      scale  horizon  with no slack  least slack   with that slack
    3ms,5ms  1      15ms     466.667/s      33ms          28.571/s
    10ms     1      10ms     100/s          30ms          25/s
    4ms,5ms  1      20ms     -              over the cap  -

    """
  options = "--scale 1..1 --slack 0..50ms --target 30 --cap 15ms --width 60 --height 40"
  expect_table("{options} 3ms,5ms 10ms 4ms,5ms", expected)
}

test "the lowest target is reached, to the nanosecond" with scenarios {
  expected = """
    target 0.000001 wakeups/s, horizon cap 60s
    set      scale  horizon  with no slack    least slack        with that slack
    1ns      1      1ns      1000000000/s     999999.999999999s  0.000001/s
    3ns,5ns  1      15ns     466666666.667/s  999999.999999999s  0.000001/s
    1ms      1      1ms      1000/s           999999.999s        0.000001/s

    """
  options = "--scale 1..1 --slack 0..1000000000s --target 0.000001 --width 60 --height 40"
  expect_table("{options} 1ns 3ns,5ns 1ms", expected)
}

test "a repeat may be longer than 10^18 ns" with scenarios {
  expected = """
    target 1 wakeups/s, horizon cap 1000000000s
    set                   scale  horizon     with no slack    least slack  with that slack
    70000000s,110000000s  1      770000000s  0.00000002208/s  0            0.00000002208/s

    """
  options =
    "--scale 1..1 --slack 0..1000000000s --target 1 --cap 1000000000s --width 2 --height 400"
  expect_table("{options} 70000000s,110000000s", expected)
}

test "a set with many due times in its horizon" with scenarios {
  expected = """
    target 150 wakeups/s, horizon cap 60s
    set           scale  horizon  with no slack  least slack  with that slack
    1ms,16.667ms  0.5    8.3335s  2119.878/s     6.5ms        143.997/s
    1ms,16.667ms  1      16.667s  1059.939/s     6ms          144.997/s
    1ms,16.667ms  2      33.334s  529.969/s      6ms          126.667/s

    """
  expect_table("--scale 0.5..2 --slack 0..10ms --target 150 1ms,16.667ms", expected)
}

test "a 48 kHz timer beside a 1 ms tick" with scenarios {
  expected = """
    target 150 wakeups/s, horizon cap 60s
    set           scale  horizon  with no slack  least slack  with that slack
    20.833us,1ms  0.5    5.2085s  97996.736/s    6.656463ms   150/s
    20.833us,1ms  1      20.833s  49000.72/s     6.66656ms    149.536/s
    20.833us,1ms  2      41.666s  24500.36/s     6.66656ms    149.123/s

    """
  expect_table("--scale 0.5..2 --slack 0..10ms --target 150 20.833us,1ms", expected)
}

test "long sets are printed whole" with scenarios {
  expected = """
    target 140 wakeups/s, horizon cap 60s
    set                                                         scale  horizon  with no slack  least slack  with that slack
    2ms,4ms,5ms,8ms,10ms,20ms,25ms,40ms,50ms,100ms,200ms,500ms  1      1s       600/s          6ms          133.333/s
    2ms,4ms,5ms,8ms,10ms,20ms,25ms,40ms,50ms,100ms,200ms,1s     1      1s       600/s          6ms          133.333/s

    """
  start = "2ms,4ms,5ms,8ms,10ms,20ms,25ms,40ms,50ms,100ms,200ms"
  options = "--scale 1..1 --slack 0..10ms --target 140 --width 300 --height 40"
  expect_table("{options} {start},500ms {start},1s", expected)
}

test "timers that start apart wake more often" with scenarios {
  expected = """
    target 100 wakeups/s, horizon cap 60s
    set                                scale  horizon  with no slack  least slack  with that slack
    10ms,20ms,50ms,100ms               1      100ms    100/s          0            100/s
    10ms,20ms+3ms,50ms+7ms,100ms+12ms  1      100ms    180/s          6ms          100/s
    10ms,10ms+9ms                      1      10ms     200/s          1ms          100/s
    10ms,10ms+1ns~2.5ms                1      10ms     200/s          1ns          100/s

    """
  options = "--scale 1..1 --slack 0..10ms --target 100 --width 60 --height 40"
  sets = "10ms,20ms,50ms,100ms 10ms,20ms+3ms,50ms+7ms,100ms+12ms 10ms,10ms+9ms 10000us+0,10000000+1~2.50ms"
  expect_table("{options} {sets}", expected)
}

test "offsets are scaled, and limits aren't" with scenarios {
  expected = """
    target 150 wakeups/s, horizon cap 60s
    set                      scale  horizon  with no slack  least slack   with that slack
    4ms,10ms~1ms,25ms        0.5    50ms     640/s          out of reach  at best 200/s
    4ms,10ms~1ms,25ms        1      100ms    320/s          6ms           150/s
    4ms,10ms~1ms,25ms        2      200ms    160/s          2ms           150/s
    4ms,10ms+1ms,25ms+2.5ms  0.5    50ms     780/s          6ms           140/s
    4ms,10ms+1ms,25ms+2.5ms  1      100ms    390/s          4ms           150/s
    4ms,10ms+1ms,25ms+2.5ms  2      200ms    195/s          2ms           140/s

    """
  options = "--scale 0.5..2 --slack 0..10ms --target 150"
  sets = "4ms,10ms~1ms,25ms 4ms,10ms+1ms,25ms+2.5ms"
  expect_table("{options} {sets}", expected)
}

test "a target is out of reach only if it's below the lowest rate" with scenarios {
  expected = """
    target 100 wakeups/s, horizon cap 60s
    set                    scale  horizon  with no slack  least slack   with that slack
    1ms,10ms~0             1      10ms     1000/s         9ms           100/s
    4ms~0,10ms             1      20ms     300/s          out of reach  at best 250/s
    1ms~9ms                1      1ms      1000/s         9ms           100/s
    1ms~8.999999ms         1      1ms      1000/s         out of reach  at best 111.111/s
    5ms~1ms,10ms           1      10ms     200/s          out of reach  at best 200/s
    10ms~2ms,10ms+5ms~2ms  1      10ms     200/s          out of reach  at best 200/s

    """
  options = "--scale 1..1 --slack 0..2ms --target 100 --width 60 --height 40"
  sets = "1ms,10ms~0 4ms~0,10ms 1ms~9ms 1ms~8999999 5ms~1ms,10ms 10ms~2ms,10ms+5ms~2ms"
  expect_table("{options} {sets}", expected)
}

test "it matters which timer has the limit" with scenarios {
  expected = """
    target 50 wakeups/s, horizon cap 60s
    set                     scale  horizon  with no slack  least slack  with that slack
    20ms,20ms+3ms~0         1      20ms     100/s          3ms          50/s
    20ms~0,20ms+3ms         1      20ms     100/s          17ms         50/s
    10ms,20ms+3ms~0         1      20ms     150/s          13ms         50/s
    20ms,20ms~1ms,20ms+3ms  1      20ms     100/s          17ms         50/s

    """
  options = "--scale 1..1 --slack 0..20ms --target 50 --width 60 --height 40"
  sets = "20ms,20ms+3ms~0 20ms~0,20ms+3ms 10ms,20ms+3ms~0 20ms,20ms~1ms,20ms+3ms"
  expect_table("{options} {sets}", expected)
}

test "an offset that's rounded up to its period counts as 0" with scenarios {
  expected = """
    target 100000000 wakeups/s, horizon cap 60s
    set                scale  horizon  with no slack  least slack   with that slack
    10ns+9ns,20ns~3ns  0.1    2ns      1000000000/s   out of reach  at best 250000000/s
    10ns+9ns,20ns~3ns  1      20ns     150000000/s    1ns           100000000/s
    10ns+4ns,20ns      0.1    2ns      1000000000/s   9ns           100000000/s
    10ns+4ns,20ns      1      20ns     150000000/s    4ns           100000000/s

    """
  options = "--scale 0.1..1 --slack 0..20 --target 100000000 --width 60 --height 40"
  sets = "10+9,20~3 10+4,20"
  expect_table("{options} {sets}", expected)
}

test "a limit may be as long as any slack, and plays no part in the cap" with scenarios {
  expected = """
    target 0.000001 wakeups/s, horizon cap 15ms
    set                scale  horizon  with no slack  least slack   with that slack
    1ms~1000000000s    1      1ms      1000/s         999999.999s   0.000001/s
    3ms+1ms~0,5ms+4ms  1      15ms     466.667/s      out of reach  at best 333.333/s
    4ms~0,5ms          1      20ms     -              over the cap  -

    """
  options =
    "--scale 1..1 --slack 0..1000000000s --target 0.000001 --cap 15ms --width 60 --height 40"
  sets = "1ms~1000000000s 3ms+1ms~0,5ms+4ms 4ms~0,5ms"
  expect_table("{options} {sets}", expected)
}

test "a fast tick beside a slow watchdog that has a limit" with scenarios {
  expected = """
    target 150 wakeups/s, horizon cap 60s
    set                      scale  horizon  with no slack  least slack  with that slack
    100us,1ms+250us,30s~1ms  0.5    15s      22000/s        6.65ms       149.267/s
    100us,1ms+250us,30s~1ms  1      30s      11000/s        6.6ms        150/s
    100us,1ms+250us,30s~1ms  2      60s      5500/s         6.6ms        147.067/s

    """
  options = "--scale 0.5..2 --slack 0..10ms --target 150 --width 60 --height 40"
  sets = "100us,1ms+250us,30s~1ms"
  expect_table("{options} {sets}", expected)
}

test "--overall adds a row for the whole range" with scenarios {
  expected = """
    target 150 wakeups/s, horizon cap 60s
    set            scale   horizon  with no slack  least slack  with that slack
    4ms,10ms,25ms  1       100ms    320/s          4ms          150/s
    4ms,10ms,25ms  1.5     150ms    213.333/s      6ms          100/s
    4ms,10ms,25ms  1..1.5  -        -              6ms          -

    """
  options = "--scale 1..1.5 --slack 0..10ms --target 150 --overall"
  expect_table("{options} 4ms,10ms,25ms", expected)
}

test "each set's overall row comes straight after its others" with scenarios {
  expected = """
    target 120 wakeups/s, horizon cap 60s
    set        scale     horizon  with no slack  least slack  with that slack
    10ms,15ms  0.9       27ms     148.148/s      4.5ms        111.111/s
    10ms,15ms  1         30ms     133.333/s      5ms          100/s
    10ms,15ms  1.1       33ms     121.212/s      5.5ms        90.909/s
    10ms,15ms  0.9..1.1  -        -              5.5ms        -
    10ms,20ms  0.9       18ms     111.111/s      0            111.111/s
    10ms,20ms  1         20ms     100/s          0            100/s
    10ms,20ms  1.1       22ms     90.909/s       0            90.909/s
    10ms,20ms  0.9..1.1  -        -              0            -

    """
  options = "--scale 0.9..1.1 --slack 0..10ms --target 120 --overall"
  expect_table("{options} 10ms,15ms 10ms,20ms", expected)
}

test "the scale column widens to fit the range" with scenarios {
  expected = """
    target 100 wakeups/s, horizon cap 60s
    set        scale       horizon  with no slack  least slack  with that slack
    10ms,25ms  0.999       49.95ms  120.12/s       9.99ms       60.06/s
    10ms,25ms  1           50ms     120/s          5ms          100/s
    10ms,25ms  1.2         60ms     100/s          0            100/s
    10ms,25ms  0.999..1.2  -        -              9.99ms       -

    """
  options = "--scale 0.999..1.2 --slack 0..10ms --target 100 --overall"
  expect_table("{options} 10ms,25ms", expected)
}

test "a set with a limit has an overall slack too" with scenarios {
  expected = """
    target 150 wakeups/s, horizon cap 60s
    set                scale   horizon  with no slack  least slack  with that slack
    4ms,10ms~1ms,25ms  1       100ms    320/s          6ms          150/s
    4ms,10ms~1ms,25ms  1.3     130ms    246.154/s      7.8ms        115.385/s
    4ms,10ms~1ms,25ms  1..1.3  -        -              7.8ms        -

    """
  options = "--scale 1..1.3 --slack 0..10ms --target 150 --overall"
  expect_table("{options} 4ms,10ms~1ms,25ms", expected)
}

test "the overall row is there even if the ends are equal" with scenarios {
  expected = """
    target 100 wakeups/s, horizon cap 60s
    set            scale  horizon  with no slack  least slack  with that slack
    10ms,10ms+9ms  1      10ms     200/s          1ms          100/s
    10ms,10ms+9ms  1..1   -        -              1ms          -

    """
  options = "--scale 1..1 --slack 0..10ms --target 100 --overall"
  expect_table("{options} 10ms,10ms+9ms", expected)
}

test "the overall row is out of reach if another row is" with scenarios {
  expected = """
    target 150 wakeups/s, horizon cap 60s
    set                scale   horizon  with no slack  least slack   with that slack
    4ms,10ms~1ms,25ms  0.5     50ms     640/s          out of reach  at best 200/s
    4ms,10ms~1ms,25ms  1       100ms    320/s          6ms           150/s
    4ms,10ms~1ms,25ms  2       200ms    160/s          2ms           150/s
    4ms,10ms~1ms,25ms  0.5..2  -        -              out of reach  -

    """
  options = "--scale 0.5..2 --slack 0..10ms --target 150 --overall"
  expect_table("{options} 4ms,10ms~1ms,25ms", expected)
}

test "the overall row is over the cap if another row is" with scenarios {
  expected = """
    target 150 wakeups/s, horizon cap 60s
    set                scale   horizon  with no slack  least slack   with that slack
    5ms,8ms,33ms,41ms  0.5     27.06s   675.536/s      5.5ms         150/s
    5ms,8ms,33ms,41ms  1       54.12s   337.768/s      5ms           125.259/s
    5ms,8ms,33ms,41ms  2       108.24s  -              over the cap  -
    5ms,8ms,33ms,41ms  0.5..2  -        -              over the cap  -

    """
  options = "--scale 0.5..2 --slack 0..10ms --target 150 --overall"
  expect_table("{options} 5ms,8ms,33ms,41ms", expected)
}

test "out of reach comes before over the cap" with scenarios {
  expected = """
    target 150 wakeups/s, horizon cap 150ms
    set                scale   horizon  with no slack  least slack   with that slack
    4ms,10ms~1ms,25ms  0.5     50ms     640/s          out of reach  at best 200/s
    4ms,10ms~1ms,25ms  1       100ms    320/s          6ms           150/s
    4ms,10ms~1ms,25ms  2       200ms    -              over the cap  -
    4ms,10ms~1ms,25ms  0.5..2  -        -              out of reach  -

    """
  options = "--scale 0.5..2 --slack 0..10ms --target 150 --cap 150ms --overall"
  expect_table("{options} 4ms,10ms~1ms,25ms", expected)
}

test "the overall row covers the scales that have no row and no column" with scenarios {
  expected = """
    target 100 wakeups/s, horizon cap 60s
    set                      scale  horizon            with no slack  least slack   with that slack
    10ms,25ms                1      50ms               120/s          5ms           100/s
    10ms,25ms                2      100ms              60/s           0             60/s
    10ms,25ms                1..2   -                  -              5.995ms       -
    10ms~1ms,10ms+1ms~1ms    1      10ms               200/s          1ms           100/s
    10ms~1ms,10ms+1ms~1ms    2      20ms               100/s          0             100/s
    10ms~1ms,10ms+1ms~1ms    1..2   19.99ms            -              out of reach  at scale 1.999
    10.001001ms,20.002002ms  1      20.002002ms        99.99/s        0             99.99/s
    10.001001ms,20.002002ms  2      40.004004ms        49.995/s       0             49.995/s
    10.001001ms,20.002002ms  1..2   611922.688600251s  -              over the cap  at scale 1.749

    """
  options = "--scale 1..2 --target 100 --overall"
  expect_table("{options} 10ms,25ms 10ms~1ms,10ms+1ms~1ms 10.001001ms,20.002002ms", expected)
}

test "an overall row names the highest scale that's over the cap, if no other row shows one"
    with scenarios {
  expected = """
    target 100 wakeups/s, horizon cap 60s
    set                      scale  horizon             with no slack  least slack   with that slack
    16.666667ms,33.333334ms  1      33.333334ms         60/s           0             60/s
    16.666667ms,33.333334ms  2      66.666668ms         30/s           0             30/s
    16.666667ms,33.333334ms  1..2   2220000.633294445s  -              over the cap  at scale 1.999
    7.8125ms,31.25ms,1s      1      1s                  128/s          7.8125ms      64/s
    7.8125ms,31.25ms,1s      2      2s                  64/s           0             64/s
    7.8125ms,31.25ms,1s      1..2   7804689.703s        -              over the cap  at scale 1.999
    10ms,20ms                1      20ms                100/s          0             100/s
    10ms,20ms                2      40ms                50/s           0             50/s
    10ms,20ms                1..2   -                   -              0             -

    """
  options = "--scale 1..2 --slack 0..10ms --target 100 --overall --width 60 --height 40"
  expect_table("{options} 16.666667ms,33.333334ms 7812500,31250000,1s 10ms,20ms", expected)
}

test "an overall row names the highest scale that's out of reach, if no other row shows one"
    with scenarios {
  expected = """
    target 200 wakeups/s, horizon cap 60s
    set              scale   horizon  with no slack  least slack   with that slack
    5ms~2ms,6ms~2ms  1       30ms     333.333/s      2ms           200/s
    5ms~2ms,6ms~2ms  1.5     45ms     222.222/s      1.5ms         177.778/s
    5ms~2ms,6ms~2ms  1..1.5  39.99ms  -              out of reach  at scale 1.333

    """
  options = "--scale 1..1.5 --slack 0..10ms --target 200 --overall --width 60 --height 40"
  expect_table("{options} 5ms~2ms,6ms~2ms", expected)
}

test "a row that's over the cap decides, even if a scale with no row is out of reach"
    with scenarios {
  expected = """
    target 100 wakeups/s, horizon cap 15ms
    set                    scale  horizon  with no slack  least slack   with that slack
    10ms~1ms,10ms+1ms~1ms  1      10ms     200/s          1ms           100/s
    10ms~1ms,10ms+1ms~1ms  2      20ms     -              over the cap  -
    10ms~1ms,10ms+1ms~1ms  1..2   -        -              over the cap  -

    """
  options = "--scale 1..2 --target 100 --cap 15ms --overall"
  picture = each("", "--slack 0..10ms --width 60 --height 40")
  expect_table("{options} {picture} 10ms~1ms,10ms+1ms~1ms", expected)
}

test "--overall changes neither the picture nor a failure" with scenarios {
  with_tool(() => {
    arguments = "--scale 0.5..2 --target 150 4ms,10ms,25ms 4ms~0,10ms 61s"
    expect run_small(arguments).exit_code == 0
    expect run_small("--overall -o overall.ppm {arguments}").exit_code == 0
    expect read_file_bytes("overall.ppm") == read_file_bytes("map.ppm")

    for wrong in ["--scale 0.1..2 4ms 4ns", "--scale 1..2 -o missing/map.ppm 4ms"] {
      without = run_small("--target 1 {wrong}")
      expect without.exit_code != 0 and run_small("--target 1 --overall {wrong}") == without
    }
  })
}

test "a rate that's just above the target isn't rounded down to it" with scenarios {
  expected = """
    target 333.333 wakeups/s, horizon cap 60s
    set    scale  horizon  with no slack  least slack   with that slack
    3ms~0  1      3ms      333.3333/s     out of reach  at best 333.3333/s
    3ms    1      3ms      333.3333/s     3ms           166.667/s
    6ms    1      6ms      166.667/s      0             166.667/s

    """
  options = "--scale 1..1 --slack 0..10ms --target 333.333 --width 60 --height 40"
  expect_table("{options} 3ms~0 3ms 6ms", expected)
}

test "a rate that reaches the target isn't rounded up past it" with scenarios {
  expected = """
    target 976.5625 wakeups/s, horizon cap 60s
    set      scale  horizon  with no slack  least slack  with that slack
    1.024ms  1      1.024ms  976.5625/s     0            976.5625/s
    1.024ms  2      2.048ms  488.281/s      0            488.281/s
    512us    1      512us    1953.125/s     512us        976.5625/s
    512us    2      1.024ms  976.5625/s     0            976.5625/s

    """
  options = "--scale 1..2 --slack 0..10ms --target 976.5625 --width 60 --height 40"
  expect_table("{options} 1.024ms 512us", expected)
}

test "the help shows --overall, which takes no value" with scenarios {
  with_tool(() => {
    expect run_command("--help").stdout.contains("  --overall  ")
    expect_refusal("--scale 1..2 --target 1 --overall=1 4ms", "--overall")
  })
}

test "the help and a refusal both show how to write a timer" with scenarios {
  forms = "PERIOD, PERIOD+OFFSET, PERIOD~LIMIT or PERIOD+OFFSET~LIMIT"
  with_tool(() => {
    expect run_command("--help").stdout.replace("\n", " ").contains(forms)
    for set in ["4ms,10ms+10ms~1ms", "4ms~", "~1ms", "4ms~1ms+2ms", "4ms~1ms~2ms"] {
      expect_refusal("--scale 1..1 --slack 0..10ms --target 100 {set}", forms)
    }
  })
}

test "a wrong command line is refused" with scenarios {
  with_tool(() => {
    expect_refusal("--scale 1..2 --target 1", "too few arguments for SET")
    expect_refusal("--scale 1..2 --target 1 4ms,0", "SET must be periods")
    expect_refusal("--scale 2..1 --target 1 4ms", "--scale must be LOW..HIGH")
    expect_refusal("--scale 0.25...4 --target 1 4ms", "--scale must be LOW..HIGH")
    expect_refusal("--scale 1..2 --target 0 4ms", "--target: must be above 0")
    expect_refusal("--scale 1..2 --target 1 --cap 0 4ms", "--cap must be a time")
    expect_refusal("--scale 1..2 --target 1 --slack 5ms 4ms", "--slack must be LOW..HIGH")
    expect_refusal("--scale 1..2 --target 1 --levels 5,0 4ms", "--levels must be rates")
    expect_refusal("--scale 1..2 --target 1 --width 1 4ms", "--width")
    expect_refusal("--scale 0.1..2 --target 1 4ns", "at scale 0.1, a period of 4ns falls outside")
    expect_refusal("--scale 1..2 --target 1 4ms 600000000s", "at scale 2, a period of 600000000s")
  })
}

test "a picture is saved, even if it's all hatched or all one rate" with scenarios {
  with_tool(() => {
    expect run_small("--scale 1..1 --target 1 {each("4ms,6ms", "61s", "5ms")}").exit_code == 0
    expect read_file_bytes("map.ppm") is some(ppm) and ppm.starts_with("P6\n")
  })
}

test "a picture that can't be saved is an error" with scenarios {
  with_tool(() => {
    expect run_small("--scale 1..2 --target 1 -o missing/map.ppm 4ms") == CommandResult {
      exit_code: 1,
      stderr: "slack-map: \"missing/map.ppm\": no such file or folder\n",
    }
  })
}

test "a wrong command line is reported before a missing folder" with scenarios {
  with_tool(() => {
    options = "--target 150 -o no/map.ppm"
    expect_refusal("--scale 0.1..1 --slack 0..10ms {options} 1ns", "at scale 0.1, a period of 1ns")
    expect_refusal("--scale 1..2 {options} 4ms 600000000s", "at scale 2, a period of 600000000s")
    expect_refusal("--scale 2..1 {options} 4ms", "--scale must be LOW..HIGH")
  })
}

test "a picture replaces the file of that name, but a refused command leaves it" with scenarios {
  with_tool(() => {
    expect run_small("--scale 1..2 --target 1 -o new.ppm 4ms").exit_code == 0
    picture_bytes = read_file_bytes("new.ppm") else panic("it was saved")
    longer = "x".repeat(picture_bytes.size + 1)
    write_file("map.ppm", longer)

    expect run_small("--scale 0.1..2 --target 1 4ns").exit_code == 2
    expect read_file_bytes("map.ppm") is some(kept) and kept == longer.bytes

    expect run_small("--scale 1..2 --target 1 4ms").exit_code == 0
    expect read_file_bytes("map.ppm") == picture_bytes
  })
}

test "a picture is saved whole or not at all, whatever fails" with scenarios {
  with_tool(() => {
    write_file("map.ppm", "an earlier picture")
    scenarios.check_all_or_nothing(
      "--scale 1..2 --slack 0..1ms --width 2 --height 2 --target 1 --levels 1 -o map.ppm 4ms"
    )
  })
}

test "a range below scale 1 has rows for its ends alone, and levels change no row" with scenarios {
  expected = """
    target 300 wakeups/s, horizon cap 60s
    set               scale  horizon  with no slack  least slack   with that slack
    4ms,6ms           0.25   3ms      1333.333/s     3ms           266.667/s
    4ms,6ms           0.75   9ms      444.444/s      3ms           222.222/s
    5ms+1ms,10ms~2ms  0.25   2.5ms    1200/s         out of reach  at best 400/s
    5ms+1ms,10ms~2ms  0.75   7.5ms    400/s          750us         266.667/s

    """
  options = "--scale 0.25..0.75 --slack 1ms..5ms --target 300 --levels 400,200,400,300.5 --width 60 --height 40"
  sets = "4ms,6ms 5ms+1ms,10ms~2ms"
  expect_table("{options} {sets}", expected)
}

test "an overall row that's over the cap doesn't repeat its set's horizon, however long"
    with scenarios {
  expected = """
    target 1 wakeups/s, horizon cap 60s
    set                                                 scale  horizon                  with no slack  least slack   with that slack
    1s                                                  1      1s                       1/s            0             1/s
    1s                                                  1..1   -                        -              0             -
    10s,10.000000001s                                   1      100000000010000000000ns  -              over the cap  -
    10s,10.000000001s                                   1..1   -                        -              over the cap  -
    10000.000000001s,10000.000000002s,10000.000000003s  1      2^128ns or more          -              over the cap  -
    10000.000000001s,10000.000000002s,10000.000000003s  1..1   -                        -              over the cap  -

    """
  options = "--scale 1..1 --slack 0..10ms --target 1 --overall --width 60 --height 40"
  sets = "1s 10s,10.000000001s 10000000000001,10000000000002,10000000000003"
  expect_table("{options} {sets}", expected)
}

test "an overall slack may be more than any other row's, and more than the map shows"
    with scenarios {
  expected = """
    target 100 wakeups/s, horizon cap 60s
    set                scale  horizon  with no slack  least slack  with that slack
    10ms,25ms          1      50ms     120/s          5ms          100/s
    10ms,25ms          2      100ms    60/s           0            60/s
    10ms,25ms          1..2   -        -              5.995ms      -
    10ms~1ms,10ms+1ms  1      10ms     200/s          1ms          100/s
    10ms~1ms,10ms+1ms  2      20ms     100/s          0            100/s
    10ms~1ms,10ms+1ms  1..2   -        -              17.991ms     -

    """
  options = "--scale 1..2 --slack 0..10ms --target 100 --overall --width 60 --height 40"
  sets = "10ms,25ms 10ms~1ms,10ms+1ms"
  expect_table("{options} {sets}", expected)
}

test "between the rows, a scale that's out of reach comes before one that's over the cap"
    with scenarios {
  expected = """
    target 80 wakeups/s, horizon cap 60s
    set                                              scale  horizon             with no slack  least slack   with that slack
    16.666667ms~1ms,16.666667ms+1ms~1ms,33.333334ms  1      33.333334ms         120/s          1ms           60/s
    16.666667ms~1ms,16.666667ms+1ms~1ms,33.333334ms  2      66.666668ms         60/s           0             60/s
    16.666667ms~1ms,16.666667ms+1ms~1ms,33.333334ms  1..2   49.966668ms         -              out of reach  at scale 1.499
    16.666667ms,16.666667ms+1ms,33.333334ms          1      33.333334ms         120/s          1ms           60/s
    16.666667ms,16.666667ms+1ms,33.333334ms          2      66.666668ms         60/s           0             60/s
    16.666667ms,16.666667ms+1ms,33.333334ms          1..2   2220000.633294445s  -              over the cap  at scale 1.999

    """
  options = "--scale 1..2 --slack 0..10ms --target 80 --overall --width 60 --height 40"
  sets = "16.666667ms~1ms,16.666667ms+1ms~1ms,33.333334ms 16.666667ms,16.666667ms+1ms,33.333334ms"
  expect_table("{options} {sets}", expected)
}

test "a bare number after --levels' first is another set, in nanoseconds" with scenarios {
  expected = """
    target 150 wakeups/s, horizon cap 60s
    set      scale  horizon  with no slack  least slack  with that slack
    4ms,6ms  1      12ms     333.333/s      6ms          125/s
    100ns    1      100ns    10000000/s     6.6666ms     149.999/s
    200ns    1      200ns    5000000/s      6.6666ms     149.997/s

    """
  options = "--scale 1..1 --slack 0..10ms --target 150 --width 60 --height 40"
  expect_table("{options} 4ms,6ms --levels 50 100 200", expected)
}

test "a rate that's exactly between two roundings goes the way that its float does" with scenarios {
  expected = """
    target 150 wakeups/s, horizon cap 80s
    set           scale  horizon  with no slack  least slack  with that slack
    1s,80s+1ms    1      80s      1.012/s        0            1.012/s
    10ms,80s+1ms  1      80s      100.013/s      0            100.013/s
    4ms,80s+1ms   1      80s      250.012/s      4ms          125/s

    """
  options = "--scale 1..1 --slack 0..10ms --target 150 --cap 80s --width 60 --height 40"
  sets = "1s,80s+1ms 10ms,80s+1ms 4ms,80s+1ms"
  expect_table("{options} {sets}", expected)
}

test "a picture's name can't end in a slash" with scenarios {
  with_tool(() => {
    arguments = "--scale 0.5..2 --slack 0..10ms --target 150 -o maps/ 22.676us,1ms,1ms+300us"
    expect run_command(arguments) == CommandResult {
      exit_code: 1,
      stderr: "slack-map: \"maps/\": the path or the operation is invalid\n",
    }
  })
}
