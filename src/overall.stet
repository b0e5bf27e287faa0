// The one slack that's enough for a whole range of scales. The slack that a set needs rises and
// falls with the scale, so the ends of the range don't settle it, and every scale is tried.
import ./axes { Scale, ScaleRange, Thousandths }
import ./rates { Level }
import ./runs { Runs }
import ./timers { Nanos, Period, Timer, horizon_within }

pub type Overall = slack(Nanos) | over_cap | out_of_reach

// If one scale is out of reach then so is the range, even if another is over the cap.
pub fn least_slack(timers: [Timer], range: ScaleRange, cap: Period, target: Level) -> Overall {
  require timers.size > 0

  var least: Nanos = 0, is_over_cap = false, done = Runs.new()

  // The slack that's needed mostly climbs with the scale and then drops. Going down meets the top
  // of each climb first, so that few scales need a search of their own.
  for units in reverse range.low.units..=range.high.units {
    scaled = axes.scaled(timers, Thousandths.units(units))
    horizon = horizon_within(scaled, cap) else {
      is_over_cap = true
      continue
    }

    rate = done.rates_with(scaled, horizon, [least])[0]
    if not rate.is_at_most(target) {
      least = rates.least_slack(scaled, horizon, target) else return :out_of_reach
    }
  }

  if is_over_cap { :over_cap } else { :slack(least) }
}
