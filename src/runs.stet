// Runs each different simulation once. Counted in units of their greatest common divisor, a set's
// periods are the same at every scale that doesn't round them, and many slacks are the same too.
import parallel
import ./rates { Rate, is_long_run_rate }
import ./repeating
import ./stretching
import ./timers { Nanos, Period, is_common_multiple }

// The rate at each slack that's been simulated for the latest periods. All its times are in units
// of those periods' greatest common divisor.
pub type Runs { periods: List<Period>, horizon: Period, found: Map<Nanos, Rate> }
  claim every slack, rate in @found {
    rate.horizon == @horizon and is_long_run_rate(rate, @periods, slack)
  }

pub fn Runs.new() -> Runs { Runs { periods: [], horizon: 1, found: Map() } }

// The longest time that the horizon and all the periods are whole numbers of.
fn common_unit(periods: [Period], horizon: Period) -> Period {
  claim horizon % result == 0 and every period in periods { period % result == 0 }

  var unit: Period = horizon
  for period in periods { unit = unit.gcd(period) }
  unit
}

// Simulates the slacks that haven't been yet, on all cores.
fn Runs.look_up(edit self, periods: [Period], horizon: Period, slacks: [Nanos]) -> List<Rate> {
  require periods.size > 0
  proved require is_common_multiple(periods, horizon)
  claim result.size == slacks.size
  claim every at, rate in result {
    rate.horizon == horizon and is_long_run_rate(rate, periods, slacks[at])
  }

  if @periods != periods or @horizon != horizon { self = Runs { periods, horizon, found: Map() } }

  var missing = slacks.filter(slack => not @found.has(slack))
  missing.dedup()
  simulated = parallel.map(missing, slack => rates.run_until_repeat(periods, horizon, slack))
  for at, slack in missing { @found[slack] = simulated[at] }

  slacks.map(slack => @found.get(slack) else panic("it has been simulated"))
}

// The rate with each of the slacks.
pub fn Runs.rates_with(
  edit self,
  periods: [Period],
  horizon: Period,
  slacks: [Nanos],
) -> List<Rate> {
  require periods.size > 0
  proved require is_common_multiple(periods, horizon)
  claim result.size == slacks.size
  claim every at, rate in result { is_long_run_rate(rate, periods, slacks[at]) }

  (kept, kept_horizon) = timers.essential(periods, horizon)
  unit = common_unit(kept, kept_horizon)
  short = kept.map(period => Period(period / unit))
  prove every at, period in short { (kept_horizon / unit) % period == 0 } by {
    division_is_unique(kept_horizon / unit, period, kept_horizon / kept[at], 0)
  }

  short_rates = @look_up(short, kept_horizon / unit, slacks.map(slack => Nanos(slack / unit)))

  prove every at, rate in short_rates {
    repeating.settles_into(periods, slacks[at], rate.wakeups, rate.horizons * kept_horizon)
  } by {
    stretching.stretching_keeps_the_repeat(
      kept,
      short,
      unit,
      slacks[at],
      rate.wakeups,
      rate.length(),
    )
    repeating.same_due_times_settle_alike(
      kept,
      periods,
      slacks[at],
      rate.wakeups,
      rate.horizons * kept_horizon,
    )
  }

  short_rates.map(rate => Rate { ..rate, horizon: kept_horizon })
}
