// Timer sets for the tests, and the ranges that they draw their inputs from.
import ./notation { TimerSet }
import ./timers { Nanos, Period, Timer, horizon_within, max_nanos }

pub fn plain(periods: [Period]) -> List<Timer> { periods.map(period => Timer { period }) }

pub fn written(text: Str) -> List<Timer> { (TimerSet.read(text) else panic("it's a set")).timers }

pub fn horizon_of(timers: [Timer]) -> Period {
  horizon_within(timers, max_nanos) else panic("a test's timers repeat within 10^18 ns")
}

// These are in nanoseconds, and small enough for the slow models.
pub type PeriodUpTo6 = Int where 1 <= it <= 6
pub type PeriodUpTo9 = Int where 1 <= it <= 9
pub type PeriodUpTo12 = Int where 1 <= it <= 12
pub type PeriodUpTo24 = Int where 1 <= it <= 24
pub type SlackUpTo30 = Int where 0 <= it <= 30
pub type SlackUpTo40 = Int where 0 <= it <= 40
pub type SlackUpTo100 = Int where 0 <= it <= 100
pub type CapUpTo200 = Int where 1 <= it <= 200
pub type CapUpTo600 = Int where 1 <= it <= 600

// Targets to suit such periods, in millions of wakeups per second.
pub type MillionsUpTo600 = Int where 1 <= it <= 600
pub type MillionsUpTo1000 = Int where 1 <= it <= 1000
pub type Millions20To600 = Int where 20 <= it <= 600

// The scales from 0.5 to 2.
pub type Thousandths500To2000 = Int where 500 <= it <= 2000

type SmallOffset = Int where 0 <= it <= 11
type SmallLimit = Int where 0 <= it <= 40

// What a test draws to get a small timer.
pub data SmallTimer { period: PeriodUpTo12, offset: SmallOffset, limit: SmallLimit? }

pub fn SmallTimer.timer(self, stretch: Int = 1) -> Timer {
  Timer {
    period: @period * stretch,
    offset: @offset % @period * stretch,
    limit: @limit.map(limit => Nanos(limit)),
  }
}

// Any three of them have a horizon within this.
pub const small_cap = 12 * 12 * 12

pub fn small(drawn: [SmallTimer]) -> List<Timer> { drawn.map(one => one.timer()) }
