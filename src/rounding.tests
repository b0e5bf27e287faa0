fn spelled(wakeups: Int, nanos: Int, target: Level) -> Text {
  per_second_text(Rate { wakeups, horizons: 1, horizon: nanos }, target)
}

test spelled {
  // The usual decimals are enough for these.
  1, 3_000_000, 333.334                    => "333.333"
  1, 3_000_000, 333.332999                 => "333.333"
  1, 1_024_000, 976.563                    => "976.563"
  1, 4_000_000, 250                        => "250"
  1, 3_600_000_000_000, 1                  => "0.0002778"

  // These get the fewest more that do.
  1, 3_000_000, 333.333                    => "333.3333"
  1, 3_000_000, 333.333333                 => "333.3333333"
  1, 6_000_000, 166.666667                 => "166.666667"
  1, 1_024_000, 976.5625                   => "976.5625"
  1, 999_999_999_999_999, 0.000001         => "0.000001000000000000001"

  // A half goes up, and trailing zeros are dropped.
  100_005, 100_000_000_000_000, 1          => "1.0001"
  199_896, 100_000_000_000_000, 1.99897    => "1.99896"
  99_996, 100_000_000_000_000, 0.99997     => "0.99996"
  1_001_496, 1_000_000_000_000_000, 1.0012 => "1.0015"
}

test "there's no limit on the decimals" {
  // These are one wakeup too many for the target, in 10^33 ns.
  rate = Rate { wakeups: 10.pow(18) + 1, horizons: 10.pow(15), horizon: 10.pow(18) }
  expect per_second_text(rate, 0.000001) == "0.000001000000000000000001"
}
