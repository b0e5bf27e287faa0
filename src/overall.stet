// The one slack that's enough for a whole range of scales. The slack that a set needs rises and
// falls with the scale, so the ends of the range don't settle it, and every scale is tried.
import ./averaging
import ./axes { Scale, ScaleRange, Thousandths }
import ./rates { Level }
import ./rate_cache { RateCache }
import ./timers { Nanos, Period, Timer, horizon_within }
import ./verdicts { Verdict }

// If there's no slack to give, `blamed` is the highest scale that the verdict is true of.
pub data Overall { verdict: Verdict, blamed: Scale? = none }
  where (blamed is none) == (verdict is :slack(_))

spec fn is_in(range: ScaleRange, scale: Scale) -> Bool { range.low <= scale <= range.high }

spec fn is_over_cap(timers: [Timer], scale: Scale, cap: Period) -> Bool {
  axes.scaled(timers, scale) returns scaled and horizon_within(scaled, cap) is none
}

spec fn is_out_of_reach(timers: [Timer], scale: Scale, cap: Period, target: Level) -> Bool {
  axes.scaled(timers, scale) returns scaled
    and horizon_within(scaled, cap) is not none
    and rates.is_out_of_reach(scaled, target)
}

spec fn reaches(timers: [Timer], scale: Scale, slack: Nanos, target: Level) -> Bool {
  axes.scaled(timers, scale) returns scaled and rates.reaches(scaled, slack, target)
}

spec fn is_least_slack_at(scale: Scale, least: Nanos, timers: [Timer], target: Level) -> Bool {
  axes.scaled(timers, scale) returns scaled and rates.is_least_slack(least, scaled, target)
}

// If one scale is out of reach then so is the range, even if another is over the cap.
pub fn least_slack(timers: [Timer], range: ScaleRange, cap: Period, target: Level) -> Overall {
  require timers.size > 0
  claim if axes.all_in_range(timers, range.low) and axes.all_in_range(timers, range.high) {
    succeeds
  }

  claim if succeeds and result.verdict is :slack(least) {
    every scale: Scale {
      if is_in(range, scale) {
        not is_over_cap(timers, scale, cap) and reaches(timers, scale, least, target)
      }
    }
  }

  claim if succeeds and result.verdict is :slack(least) {
    every less in 0..least {
      any scale: Scale {
        is_in(range, scale) and not reaches(timers, scale, less, target)
      }
    }
  }

  claim if succeeds {
    (result.verdict is :out_of_reach) == any scale: Scale {
      is_in(range, scale) and is_out_of_reach(timers, scale, cap, target)
    }
  }

  claim if succeeds and result.verdict is :out_of_reach and result.blamed is some(named) {
    is_in(range, named) and is_out_of_reach(timers, named, cap, target) and every scale: Scale {
      if named < scale <= range.high { not is_out_of_reach(timers, scale, cap, target) }
    }
  }

  claim if succeeds and result.verdict is :over_cap and result.blamed is some(named) {
    is_in(range, named) and is_over_cap(timers, named, cap) and every scale: Scale {
      if named < scale <= range.high { not is_over_cap(timers, scale, cap) }
    }
  }

  // It's never less than the slack in a row for one scale.
  claim if succeeds and result.verdict is :slack(least) {
    every scale: Scale {
      every own: Nanos {
        if is_in(range, scale) and is_least_slack_at(scale, own, timers, target) { own <= least }
      }
    }
  }

  spec var neediest = range.high
  var least: Nanos = 0, highest_over_cap: Scale? = none, cache = RateCache.new()

  // The slack that's needed mostly climbs with the scale and then drops. Going down meets the top
  // of each climb first, so that few scales need a search of their own. It also meets the highest
  // scale that's to blame first.
  for units in reverse range.low.units..=range.high.units {
    invariant every tried: Scale {
      if units < tried.units <= range.high.units {
        reaches(timers, tried, least, target) or is_over_cap(timers, tried, cap)
      }
    }

    invariant every tried: Scale {
      if units < tried.units <= range.high.units and is_over_cap(timers, tried, cap) {
        highest_over_cap is some(highest) and tried <= highest
      }
    }

    invariant if least > 0 {
      is_in(range, neediest) and is_least_slack_at(neediest, least, timers, target)
    }

    invariant if highest_over_cap is some(highest) {
      units < highest.units and is_in(range, highest) and is_over_cap(timers, highest, cap)
    }

    scale: Scale = Thousandths.units(units)
    scaled = axes.scaled(timers, scale)
    horizon = horizon_within(scaled, cap) else {
      if highest_over_cap is none { highest_over_cap = scale }
      continue
    }

    rate = cache.rates_with(scaled, horizon, [least])[0]
    proof rates.the_rate_decides(rate, scaled, least, target)
    if not rate.is_at_most(target) {
      spec less = least
      least = rates.least_slack(scaled, horizon, target)
        else return Overall { verdict: :out_of_reach, blamed: scale }
      spec neediest = scale

      // The slack has only grown, so it's still enough for the scales that were tried before.
      proof averaging.more_slack_stays_within(
        scaled,
        min(least, less),
        less,
        rates.max_rate_of(target),
      )
      prove every tried: Scale {
        if reaches(timers, tried, less, target) { reaches(timers, tried, least, target) }
      } by {
        if axes.scaled(timers, tried) returns others {
          averaging.more_slack_stays_within(others, less, least, rates.max_rate_of(target))
        }
      }
    }
  }

  if highest_over_cap is some(highest) { return Overall { verdict: :over_cap, blamed: highest } }
  Overall { verdict: :slack(least) }
}
