// The help, and command lines that are wrong or misleading.
import server/scenarios { run_command }
import ../main { expect_refusal, expect_table, with_tool }

test "the help shows --overall, which takes no value" with scenarios {
  with_tool(() => {
    expect run_command("--help").stdout.contains("  --overall  ")
    expect_refusal("--scale 1..2 --target 1 --overall=1 4ms", "--overall")
  })
}

test "the help and a refusal both show how to write a timer" with scenarios {
  forms = "PERIOD, PERIOD+OFFSET, PERIOD~LIMIT or PERIOD+OFFSET~LIMIT"
  with_tool(() => {
    expect run_command("--help").stdout.replace("\n", " ").contains(forms)
    for set in ["4ms,10ms+10ms~1ms", "4ms~", "~1ms", "4ms~1ms+2ms", "4ms~1ms~2ms"] {
      expect_refusal("--scale 1..1 --slack 0..10ms --target 100 {set}", forms)
    }
  })
}

test "a wrong command line is refused" with scenarios {
  with_tool(() => {
    expect_refusal("--scale 1..2 --target 1", "too few arguments for SET")
    expect_refusal("--scale 1..2 --target 1 4ms,0", "SET must be periods")
    expect_refusal("--scale 2..1 --target 1 4ms", "--scale must be LOW..HIGH")
    expect_refusal("--scale 0.25...4 --target 1 4ms", "--scale must be LOW..HIGH")
    expect_refusal("--scale 1..2 --target 0 4ms", "--target: must be above 0")
    expect_refusal("--scale 1..2 --target 1 --cap 0 4ms", "--cap must be a time")
    expect_refusal("--scale 1..2 --target 1 --slack 5ms 4ms", "--slack must be LOW..HIGH")
    expect_refusal("--scale 1..2 --target 1 --levels 5,0 4ms", "--levels must be rates")
    expect_refusal("--scale 1..2 --target 1 --width 1 4ms", "--width")
    expect_refusal("--scale 0.1..2 --target 1 4ns", "at scale 0.1, a period of 4ns falls outside")
    expect_refusal("--scale 1..2 --target 1 4ms 600000000s", "at scale 2, a period of 600000000s")
  })
}

test "a bare number after --levels' first is another set, in nanoseconds" with scenarios {
  expected = """
    target 150 wakeups/s, horizon cap 60s
    set      scale  horizon  with no slack  least slack  with that slack
    4ms,6ms  1      12ms     333.333/s      6ms          125/s
    100ns    1      100ns    10000000/s     6.6666ms     149.999/s
    200ns    1      200ns    5000000/s      6.6666ms     149.997/s

    """
  options = "--scale 1..1 --slack 0..10ms --target 150 --width 60 --height 40"
  expect_table("{options} 4ms,6ms --levels 50 100 200", expected)
}
