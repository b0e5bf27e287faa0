// Timer sets for the tests.
import ./timers { Period, Timer }

pub fn plain(periods: [Period]) -> List<Timer> { periods.map(period => Timer { period }) }
