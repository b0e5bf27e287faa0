// Simulates a timer set at every combination of scale and slack.
import parallel
import ./axes { Extent, ScaleRange, SlackRange }
import ./notation { TimerSet }
import ./rates { Rate }
import ./schedule { wake_times }
import ./timers { Nanos, Period }

// Scale runs across and slack runs up, with one pixel for each combination.
pub data Grid { scales: ScaleRange, slacks: SlackRange, width: Extent, height: Extent, cap: Period }

// The rates at one scale, from the least slack up.
pub type Column = over_cap | simulated(List<Rate>)

pub data PhaseMap { set: TimerSet, columns: List<Column> }

fn simulate_column(periods: [Period], slacks: [Nanos], cap: Period) -> Column {
  require periods.size > 0
  claim if result is :over_cap {
    every time in 1..cap + 1 { not timers.is_common_multiple(periods, time) }
  }

  claim if result is :simulated(column) {
    column.size == slacks.size and every row, rate in column {
      rate.horizon <= cap
        and timers.is_least_common_multiple(periods, rate.horizon)
        and rate.wakeups == wake_times(periods, rate.horizon, slacks[row], 0).size
    }
  }

  horizon = timers.horizon_within(periods, cap) else return :over_cap
  :simulated(slacks.map(slack => rates.rate_with(periods, horizon, slack)))
}

pub fn simulate_set(set: TimerSet, grid: Grid) -> PhaseMap {
  slacks = List.filled_by(grid.height, row => grid.slacks.at(grid.height, row))
  columns = parallel.filled_by(grid.width, column => {
    periods = axes.scaled(set.periods, grid.scales.at(grid.width, column))
    simulate_column(periods, slacks, grid.cap)
  })

  PhaseMap { set, columns }
}

// Returns none where the map is hatched.
pub fn PhaseMap.rate_at(self, column: Int, row: Int) -> Rate? {
  if @columns[column] is :simulated(column_rates) { column_rates[row] } else { none }
}
