// Simulates a timer set at every combination of scale and slack.
import ./axes { Extent, ScaleRange, SlackRange }
import ./notation { TimerSet }
import ./rates { Rate }
import ./rate_cache { RateCache }
import ./timers {
  Nanos, Period, Timer, horizon_within, is_common_multiple, is_least_common_multiple,
}

// Scale runs across and slack runs up, with one pixel for each combination.
pub data Grid { scales: ScaleRange, slacks: SlackRange, width: Extent, height: Extent, cap: Period }

// The rates at one scale, from the least slack up.
pub type Column = over_cap | simulated(List<Rate>)

pub data PhaseMap { set: TimerSet, columns: List<Column> }

// True if the column is hatched because these timers' horizon exceeds the cap, or else has their
// rate at each slack.
spec fn is_column_for(column: Column, timers: [Timer], slacks: [Nanos], cap: Period) -> Bool {
  opaque

  match column {
    :over_cap => every time in 1..cap + 1 { not is_common_multiple(timers, time) }
    :simulated(found) => found.size == slacks.size
      and (any horizon in 1..cap + 1 { is_least_common_multiple(timers, horizon) })
      and every row, rate in found { rates.is_long_run_rate(rate, timers, slacks[row]) }
  }
}

fn simulate_column(edit cache: RateCache, timers: [Timer], slacks: [Nanos], cap: Period) -> Column {
  require timers.size > 0
  claim is_column_for(result, timers, slacks, cap)

  horizon = horizon_within(timers, cap) else return :over_cap
  :simulated(cache.rates_with(timers, horizon, slacks))
}

// The slack of each row, from the bottom up.
fn Grid.row_slacks(self) -> List<Nanos> {
  claim result.size == @height
  claim every row, slack in result {
    axes.is_at_pixel(slack, @slacks.low, @slacks.high, @height, row)
  }

  List.filled_by(@height, row => @slacks.at(@height, row))
}

pub fn simulate_set(set: TimerSet, grid: Grid) -> PhaseMap {
  claim if fails {
    any column in 0..grid.width {
      not axes.all_in_range(set.timers, grid.scales.at(grid.width, column))
    }
  }

  claim if succeeds { result.set == set and result.columns.size == grid.width }
  claim if succeeds {
    every column in 0..grid.width {
      axes.scaled(set.timers, grid.scales.at(grid.width, column)) returns timers
        and is_column_for(result.columns[column], timers, grid.row_slacks(), grid.cap)
    }
  }

  slacks = grid.row_slacks()
  var cache = RateCache.new()
  columns = List.filled_by(grid.width, column => {
    timers = axes.scaled(set.timers, grid.scales.at(grid.width, column))
    simulate_column(edit cache, timers, slacks, grid.cap)
  })

  PhaseMap { set, columns }
}

// A pixel's rate, or none if it's hatched or outside the map.
pub spec fn PhaseMap.rate(self, column: Int, row: Int) -> Rate? {
  if 0 <= column < @columns.size
      and @columns[column] is :simulated(found)
      and 0 <= row < found.size {
    found[row]
  } else {
    none
  }
}

// Returns none where the map is hatched.
pub fn PhaseMap.rate_at(self, column: Int, row: Int) -> Rate? {
  claim result == @rate(column, row)

  if @columns[column] is :simulated(column_rates) { column_rates[row] } else { none }
}
