// Runs each different simulation once. Counted in units of their greatest common divisor, a set's
// periods are the same at every scale that doesn't round them, and many slacks are the same too.
import parallel
import ./rates { Rate }
import ./schedule { wake_times }
import ./simulation
import ./stretching
import ./timers { Nanos, Period }

// The count of wakeups at each slack that's been simulated for the latest periods. All its times
// are in units of those periods' greatest common divisor.
pub type Runs { periods: List<Period>, horizon: Period, wakeups: Map<Nanos, Int> }
  claim every slack, count in @wakeups { count == wake_times(@periods, @horizon, slack, 0).size }

pub fn Runs.new() -> Runs { Runs { periods: [], horizon: 1, wakeups: Map() } }

// The longest time that the horizon and all the periods are whole numbers of.
fn common_unit(periods: [Period], horizon: Period) -> Period {
  claim horizon % result == 0 and every period in periods { period % result == 0 }

  var unit: Period = horizon
  for period in periods { unit = unit.gcd(period) }
  unit
}

// Simulates the slacks that haven't been yet, on all cores.
fn Runs.counts_with(edit self, periods: [Period], horizon: Period, slacks: [Nanos]) -> List<Int> {
  claim result.size == slacks.size
  claim every at, count in result { count == wake_times(periods, horizon, slacks[at], 0).size }

  if @periods != periods or @horizon != horizon { self = Runs { periods, horizon, wakeups: Map() } }

  var missing = slacks.filter(slack => not @wakeups.has(slack))
  missing.dedup()
  counts = parallel.map(missing, slack => simulation.count_wakeups(periods, horizon, slack))
  for at, slack in missing { @wakeups[slack] = counts[at] }

  slacks.map(slack => @wakeups.get(slack) else panic("it has been simulated"))
}

// The rate with each of the slacks.
pub fn Runs.rates_with(
  edit self,
  periods: [Period],
  horizon: Period,
  slacks: [Nanos],
) -> List<Rate> {
  require periods.size > 0
  claim result.size == slacks.size
  claim every at, rate in result {
    rate.horizon == horizon and rate.wakeups == wake_times(periods, horizon, slacks[at], 0).size
  }

  unit = common_unit(periods, horizon)
  short = periods.map(period => Period(period / unit))
  counts = @counts_with(short, horizon / unit, slacks.map(slack => Nanos(slack / unit)))

  prove every at, slack in slacks { counts[at] == wake_times(periods, horizon, slack, 0).size } by {
    stretching.stretching_keeps_the_count(periods, short, unit, horizon / unit, slack, 0, 0)
  }

  counts.map(wakeups => Rate { wakeups, horizon })
}
