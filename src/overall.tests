import ./model
import ./samples { CapUpTo600, Millions20To600, SmallTimer, Thousandths500To2000, small, written }

fn overall_of(set: Str, range: Str, per_second: Int) -> Overall {
  scales = ScaleRange.read(range) else panic("it's a range")
  least_slack(written(set), scales, 60 * rates.nanos_per_second, Level(per_second))
}

test overall_of {
  // The most is needed at the high end, at the low end, or at the only scale.
  "4ms,10ms,25ms", "1..1.5", 150          => Overall { verdict: :slack(6_000_000), blamed: none }
  "10ms,25ms", "0.999..1.2", 100          => Overall { verdict: :slack(9_990_000), blamed: none }
  "10ms,10ms+9ms", "1..1", 100            => Overall { verdict: :slack(1_000_000), blamed: none }
  "10ms,20ms", "0.9..1.1", 120            => Overall { verdict: :slack(0), blamed: none }

  // These need 5ms at scale 1 and none at 1.2, but the most at 1.199.
  "10ms,25ms", "1..1.2", 100              => Overall { verdict: :slack(5_995_000), blamed: none }

  // These need 1ms at scale 1 and none at 2. In between, the limit is too short to join them.
  "10ms~1ms,10ms+1ms", "1..2", 100        => Overall { verdict: :slack(17_991_000), blamed: none }
  "10ms~1ms,10ms+1ms~1ms", "1..2", 100    => Overall { verdict: :out_of_reach, blamed: 1.999 }

  // Both ends are within the cap, but rounding takes scale 1.002 over it.
  "122.07us,976.56us", "1..1.003", 5000   => Overall { verdict: :over_cap, blamed: 1.002 }

  // With this limit, the other scales are also out of reach.
  "122.07us~0,976.56us", "1..1.003", 5000 => Overall { verdict: :out_of_reach, blamed: 1.003 }
}

type MoreUnits = Int where 0 <= it <= 400

test "the overall slack agrees with trying each slack in turn at every scale" (
  drawn: [SmallTimer; 2],
  low: Thousandths500To2000,
  more: MoreUnits,
  cap: CapUpTo600,
  millions: Millions20To600,
) {
  timers = small(drawn)

  // Most of these scales round to the same timers as the one before.
  var highest_scales = Map<List<Timer>, Scale>()
  for units in low..=low + more {
    set = timers.map(timer => {
      period = (timer.period * units + 500) / 1000
      Timer { ..timer, period, offset: (timer.offset * units + 500) / 1000 % period }
    })

    highest_scales[set] = Thousandths.units(units)
  }

  var slacks = List<Int>(), over_cap = List<Scale>(), out_of_reach = List<Scale>()
  for set, scale in highest_scales {
    if set[0].period * set[1].period / set[0].period.gcd(set[1].period) > cap {
      over_cap.push(scale)
    } else if model.least_slack(set, millions) is some(slack) {
      slacks.push(slack)
    } else {
      out_of_reach.push(scale)
    }
  }

  range = ScaleRange { low: Thousandths.units(low), high: Thousandths.units(low + more) }
  found = least_slack(timers, range, cap, Level(millions * 1_000_000))
  if out_of_reach.max() is some(highest) {
    expect found == Overall { verdict: :out_of_reach, blamed: highest }
  } else if over_cap.max() is some(highest) {
    expect found == Overall { verdict: :over_cap, blamed: highest }
  } else {
    expect found.verdict is :slack(least) and slacks.max() == least
  }
}
