// Timer sets for the tests.
import ./notation { TimerSet }
import ./timers { Nanos, Period, Timer }

pub fn plain(periods: [Period]) -> List<Timer> { periods.map(period => Timer { period }) }

pub fn written(text: Str) -> List<Timer> { (TimerSet.read(text) else panic("it's a set")).timers }

type SmallPeriod = Int where 1 <= it <= 12
type SmallOffset = Int where 0 <= it <= 11
type SmallLimit = Int where 0 <= it <= 40

// What a test draws to get a small timer.
pub data SmallTimer { period: SmallPeriod, offset: SmallOffset, limit: SmallLimit? }

pub fn SmallTimer.timer(self, stretch: Int = 1) -> Timer {
  Timer {
    period: @period * stretch,
    offset: @offset % @period * stretch,
    limit: @limit.map(limit => Nanos(limit)),
  }
}

// Any three of them have a horizon within this.
pub const small_cap = 12 * 12 * 12

pub fn small(drawn: [SmallTimer]) -> List<Timer> { drawn.map(one => one.timer()) }
