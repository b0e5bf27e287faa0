// Keeps rates, so that pixels and scales can share a simulation. Counted in units of their greatest
// common divisor, a set's periods and offsets are the same at every scale that doesn't round them,
// and many slacks and limits are the same too.
import parallel
import ./rates { Rate, is_long_run_rate }
import ./repeating
import ./stretching
import ./timers { Nanos, Period, Timer, essential, is_common_multiple }

// The rate at each slack that's been simulated for the latest timers. All its times are in units
// of the greatest common divisor.
pub type RateCache { timers: List<Timer>, horizon: Period, found: Map<Nanos, Rate> }
  claim every slack, rate in @found {
    rate.horizon == @horizon and is_long_run_rate(rate, @timers, slack)
  }

pub fn RateCache.new() -> RateCache { RateCache { timers: [], horizon: 1, found: Map() } }

// The longest time that the horizon and all the periods and offsets are whole numbers of.
fn common_unit(timers: [Timer], horizon: Period) -> Period {
  claim horizon % result == 0
    and every timer in timers { timer.period % result == 0 and timer.offset % result == 0 }

  var unit: Period = horizon
  for timer in timers { unit = unit.gcd(timer.period).gcd(timer.offset) }
  unit
}

// Simulates the slacks that haven't been yet, on all cores.
fn RateCache.look_up(edit self, timers: [Timer], horizon: Period, slacks: [Nanos]) -> List<Rate> {
  require timers.size > 0
  proved require is_common_multiple(timers, horizon)
  claim result.size == slacks.size
  claim every at, rate in result {
    rate.horizon == horizon and is_long_run_rate(rate, timers, slacks[at])
  }

  if @timers != timers or @horizon != horizon { self = RateCache { timers, horizon, found: Map() } }

  var missing = slacks.filter(slack => not @found.has(slack))
  missing.dedup()
  simulated = parallel.map(missing, slack => rates.simulate_until_repeat(timers, horizon, slack))
  for at, slack in missing { @found[slack] = simulated[at] }

  slacks.map(slack => @found.get(slack) else panic("it has been simulated"))
}

// The rate with each of the slacks.
pub fn RateCache.rates_with(
  edit self,
  timers: [Timer],
  horizon: Period,
  slacks: [Nanos],
) -> List<Rate> {
  require timers.size > 0
  proved require is_common_multiple(timers, horizon)
  claim result.size == slacks.size
  claim every at, rate in result { is_long_run_rate(rate, timers, slacks[at]) }

  most = slacks.max() else return []
  (kept, kept_horizon) = essential(timers, horizon, most)
  unit = common_unit(kept, kept_horizon)
  short = kept.map(timer => Timer {
    period: timer.period / unit,
    offset: timer.offset / unit,
    limit: timer.limit.map(limit => Nanos(limit / unit)),
  })

  prove every at, timer in short { (kept_horizon / unit) % timer.period == 0 } by {
    division_is_unique(kept_horizon / unit, timer.period, kept_horizon / kept[at].period, 0)
  }

  short_rates = @look_up(short, kept_horizon / unit, slacks.map(slack => Nanos(slack / unit)))

  prove every at, rate in short_rates {
    repeating.settles_into(timers, slacks[at], rate.wakeups, rate.horizons * kept_horizon)
  } by {
    stretching.stretching_keeps_the_repeat(
      kept,
      short,
      unit,
      slacks[at],
      rate.wakeups,
      rate.length(),
    )
    repeating.same_deadlines_settle_alike(
      kept,
      timers,
      most,
      slacks[at],
      rate.wakeups,
      rate.horizons * kept_horizon,
    )
  }

  short_rates.map(rate => Rate { ..rate, horizon: kept_horizon })
}
