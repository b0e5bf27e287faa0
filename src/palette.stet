// The contour bands, and the color of each rate.
import shading { Rgb, srgb }
import ./notation
import ./rates { Level, Millionths, Rate }

// The rates at which one band ends and the next begins.
pub data Levels { rising: List<Level> }
  where rising.size > 0, every i in 1..rising.size { rising[i - 1] < rising[i] }

fn Levels.of(take levels: List<Level>) -> Levels? {
  claim never panics
  claim (result is none) == (old levels).is_empty()
  claim if result is some(made) {
    every level: Level { made.rising.has(level) == (old levels).has(level) }
  }

  levels.sort()
  levels.dedup()
  if levels.is_empty() { none } else { Levels { rising: levels } }
}

pub Levels is Shown {
  fn text(self) -> Text { @rising.map(level => rates.level_text(level)).join(",") }
}

pub Levels is FromText {
  misfit = "must be rates such as 50,100,250.5, above 0 and with at most six decimals"

  fn read(text: Str) -> Levels? {
    Levels.of(try notation.read_list(text, item => Level.of(try Millionths.read(item))))
  }
}

// True if the rate is above all the levels that come before this band, and none of the others.
pub spec fn is_in_band(rate: Rate, levels: Levels, band: Int) -> Bool {
  0 <= band <= levels.rising.size
    and every at, level in levels.rising { rates.is_above(rate, level) == (at < band) }
}

// Bands are numbered from 0 up. A rate that equals a level is in the band below it.
pub fn Levels.band_of(self, rate: Rate) -> Size {
  claim is_in_band(rate, self, result)

  @rising.count(level => not rate.is_at_most(level))
}

// The lowest and highest rates in a picture, per second.
pub data Spread { lowest: F64, highest: F64 }

// The level with the fewest digits that's within a factor of `leeway` of the ideal, if there's any.
fn roundest_level(ideal: F64, leeway: F64) -> Level? {
  ideal_units = ideal * 1e6
  for power in reverse 0..=15 {
    for step in [5 * 10.pow(power), 10.pow(power)] {
      steps = (ideal_units / F64(step)).round().to_int() else panic("a rate is at most a billion")
      if ideal_units / leeway <= F64(steps * step) <= ideal_units * leeway {
        return Level.of(Millionths.units(steps * step))
      }
    }
  }

  none
}

const automatic_bands = 10

// Round levels that cut the spread into bands of about the same ratio. It returns none if the
// spread has no room for a level.
pub fn Spread.round_levels(self) -> Levels? {
  ratio = (@highest / @lowest).pow(1.0 / F64(automatic_bands))
  var levels = List<Level>()
  for band in 1..automatic_bands {
    if roundest_level(@lowest * ratio.powi(band), ratio.pow(0.4)) is some(level) {
      levels.push(level)
    }
  }

  Levels.of(levels)
}

// From few wakeups to many. Each is lighter than the last, so the order survives a gray print.
const ramp: [u32; 6] = [0x2a1f7a, 0x6d23a0, 0xb5367f, 0xe8604c, 0xf9a43a, 0xf8e67c]

fn ramp_color(position: F64) -> Rgb {
  along = position * F64(ramp.size - 1)
  stop = along.to_int_clamped(0, ramp.size - 2)
  srgb(ramp[stop]).mix(srgb(ramp[stop + 1]), F32(along - F64(stop)))
}

// Every band gets the same share of the ramp, so levels that are close together stay distinct.
pub data Palette { levels: Levels, spread: Spread }

// A place in the legend. `within` runs from 0 at the band's lowest rate to 1 at its highest.
pub data Shade { band: Size, within: F64 }

pub fn Palette.band_count(self) -> Int { @levels.rising.size + 1 }

// Within a band the shade follows the rate's logarithm. The outer bands end where the spread does.
pub fn Palette.shade_of(self, rate: Rate) -> Shade {
  claim is_in_band(rate, @levels, result.band)

  band = @levels.band_of(rate)
  low = if band == 0 { @spread.lowest } else { F64(@levels.rising[band - 1]) }
  high = if band == @levels.rising.size { @spread.highest } else { F64(@levels.rising[band]) }
  within = if low < high { (rate.per_second() / low).ln() / (high / low).ln() } else { 1.0 }
  Shade { band, within: within.clamp(0.0, 1.0) }
}

// A band uses only the middle half of its share, which leaves a visible step at each level.
pub fn Palette.color(self, shade: Shade) -> Rgb {
  ramp_color((F64(shade.band) + 0.25 + shade.within / 2.0) / F64(@band_count()))
}
