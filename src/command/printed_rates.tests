// How the command rounds the rates in its table.
import server/scenarios
import ../main { expect_table }

test "a rate that's just above the target isn't rounded down to it" with scenarios {
  expected = """
    target 333.333 wakeups/s, horizon cap 60s
    set    scale  horizon  with no slack  least slack   with that slack
    3ms~0  1      3ms      333.3333/s     out of reach  at best 333.3333/s
    3ms    1      3ms      333.3333/s     3ms           166.667/s
    6ms    1      6ms      166.667/s      0             166.667/s

    """
  options = "--scale 1..1 --slack 0..10ms --target 333.333 --width 60 --height 40"
  expect_table("{options} 3ms~0 3ms 6ms", expected)
}

test "a rate that reaches the target isn't rounded up past it" with scenarios {
  expected = """
    target 976.5625 wakeups/s, horizon cap 60s
    set      scale  horizon  with no slack  least slack  with that slack
    1.024ms  1      1.024ms  976.5625/s     0            976.5625/s
    1.024ms  2      2.048ms  488.281/s      0            488.281/s
    512us    1      512us    1953.125/s     512us        976.5625/s
    512us    2      1.024ms  976.5625/s     0            976.5625/s

    """
  options = "--scale 1..2 --slack 0..10ms --target 976.5625 --width 60 --height 40"
  expect_table("{options} 1.024ms 512us", expected)
}

// The exact rates are 1.0125, 100.0125 and 250.0125.
test "a rate that's exactly between two roundings goes the way that its float does" with scenarios {
  expected = """
    target 150 wakeups/s, horizon cap 80s
    set           scale  horizon  with no slack  least slack  with that slack
    1s,80s+1ms    1      80s      1.012/s        0            1.012/s
    10ms,80s+1ms  1      80s      100.013/s      0            100.013/s
    4ms,80s+1ms   1      80s      250.012/s      4ms          125/s

    """
  options = "--scale 1..1 --slack 0..10ms --target 150 --cap 80s --width 60 --height 40"
  sets = "1s,80s+1ms 10ms,80s+1ms 4ms,80s+1ms"
  expect_table("{options} {sets}", expected)
}
