import ./axes { ScaleRange, SlackRange, Thousandths }
import ./notation { TimerSet }
import ./timers { Period }

type SmallExtent = Int where 2 <= it <= 6
type SetCount = Int where 1 <= it <= 3
type ScaleUnits = Int where 500 <= it <= 1_000_000_000
type ShortPeriod = Int where 1 <= it <= 1_000_000_000

// The canvas panics if anything is drawn outside it, and so does the font on a missing character.
test "every label fits in the picture, whatever its numbers" (
  width: SmallExtent,
  height: SmallExtent,
  set_count: SetCount,
  period: ShortPeriod,
  scale_units: ScaleUnits,
  slacks: SlackRange,
  cap: Period,
  target: Level,
  level: Level?,
) {
  scales = ScaleRange { low: 0.5, high: Thousandths.units(scale_units) }
  grid = Grid { scales, slacks, width, height, cap }
  maps = List.filled(set_count, sweep.simulate_set(TimerSet { periods: [period] }, grid))
  levels = level.map(only => Levels { rising: [only] })
  expect draw(maps, grid, levels, target).width > width
}
