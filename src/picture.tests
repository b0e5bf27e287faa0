import ./axes { ScaleRange, SlackRange, Thousandths }
import ./notation { TimerSet }
import ./samples { plain }
import ./timers { Nanos, Period, Timer }

type SmallExtent = Int where 2 <= it <= 6
type SetCount = Int where 1 <= it <= 3
type ScaleUnits = Int where 500 <= it <= 1_000_000_000
type ShortPeriod = Int where 1 <= it <= 1_000_000_000

test "the legend covers the rates of every set, wherever it is in the list" {
  grid = Grid {
    scales: ScaleRange { low: 1, high: 2 },
    slacks: SlackRange { low: 0, high: 0 },
    width: 2,
    height: 2,
    cap: 1_000_000_000,
  }

  // The last of these is hatched. The others run from 1000 wakeups a second down to 5.
  periods: [Period; 4] = [10_000_000, 1_000_000, 100_000_000, 2_000_000_000]
  first = each(0..4)
  maps = List.filled_by(4, index => {
    sweep.simulate_set(TimerSet { timers: plain([periods[(first + index) % 4]]) }, grid)
  })

  colors = choose_palette(maps, none, 150)
  expect colors.spread == Spread { lowest: 5.0, highest: 1000.0 }
  expect "{colors.levels}" == "10,15,20,50,70,100,200,300,500"
}

// The canvas panics if anything is drawn outside it, and so does the font on a missing character.
test "every label fits in the picture, whatever its numbers" (
  width: SmallExtent,
  height: SmallExtent,
  set_count: SetCount,
  period: ShortPeriod,
  offset: ShortPeriod,
  limit: Nanos?,
  scale_units: ScaleUnits,
  slacks: SlackRange,
  cap: Period,
  target: Level,
  level: Level?,
) {
  scales = ScaleRange { low: 0.5, high: Thousandths.units(scale_units) }
  grid = Grid { scales, slacks, width, height, cap }
  timer = each(Timer { period }, Timer { period, offset: offset % period, limit })
  maps = List.filled(set_count, sweep.simulate_set(TimerSet { timers: [timer] }, grid))
  levels = level.map(only => Levels { rising: [only] })
  expect draw(maps, grid, levels, target).width > width
}
