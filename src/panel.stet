// Paints one timer set's map, with a pixel for each scale and slack.
import shading { Rgb, srgb }
import ./canvas { Canvas }
import ./palette { Palette }
import ./rates { Level, Rate }
import ./sweep { Grid, PhaseMap }

// Neither of these is in the palette's ramp, so they can't be taken for a rate.
pub const target_color = srgb(0x5ff5ff)

pub fn hatch_color(x: Int, y: Int) -> Rgb {
  srgb(if (x + y) % 8 < 2 { 0x80848e } else { 0x2c2e36 })
}

// A contour line is a darker shade of its pixel's own color.
pub fn contour_color(color: Rgb) -> Rgb { color * 0.3 }

// True if one of the four pixels around this one has a rate that passes the test.
fn has_neighbor(map: PhaseMap, grid: Grid, column: Int, row: Int, test: fn(Rate) -> Bool) -> Bool {
  [(column - 1, row), (column + 1, row), (column, row - 1), (column, row + 1)].any(((x, y)) => {
    0 <= x < grid.width and 0 <= y < grid.height and map.rate_at(x, y) is some(rate) and test(rate)
  })
}

// True if this pixel is in the panel, and its rate is above the level.
spec fn is_above(map: PhaseMap, grid: Grid, level: Level, column: Int, row: Int) -> Bool {
  0 <= column < grid.width
    and 0 <= row < grid.height
    and map.rate(column, row) is some(rate)
    and rates.is_above(rate, level)
}

// True if this pixel's rate isn't above the level, and one that's next to it is.
spec fn is_on_line(map: PhaseMap, grid: Grid, level: Level, column: Int, row: Int) -> Bool {
  not is_above(map, grid, level, column, row)
    and (is_above(map, grid, level, column - 1, row)
      or is_above(map, grid, level, column + 1, row)
      or is_above(map, grid, level, column, row - 1)
      or is_above(map, grid, level, column, row + 1))
}

// A line is drawn on its lower side, so each pixel of the target's line does reach the target.
fn pixel_color(
  map: PhaseMap,
  grid: Grid,
  colors: Palette,
  target: Level,
  column: Int,
  row: Int,
) -> Rgb {
  proved require 0 <= column < grid.width, 0 <= row < grid.height
  claim if map.rate(column, row) is none {
    identical(result, hatch_color(column, grid.height - 1 - row))
  }

  claim if map.rate(column, row) is some(own) {
    if is_on_line(map, grid, target, column, row) {
      identical(result, target_color)
    } else if any level in colors.levels.rising { is_on_line(map, grid, level, column, row) } {
      identical(result, contour_color(colors.color(colors.shade_of(own))))
    } else {
      identical(result, colors.color(colors.shade_of(own)))
    }
  }

  rate = map.rate_at(column, row) else return hatch_color(column, grid.height - 1 - row)
  if rate.is_at_most(target)
      and has_neighbor(map, grid, column, row, other => not other.is_at_most(target)) {
    return target_color
  }

  shade = colors.shade_of(rate)

  // A neighbor that's in any higher band is above the level that ends this one.
  prove every at, level in colors.levels.rising {
    if is_on_line(map, grid, level, column, row) {
      shade.band <= at and is_on_line(map, grid, colors.levels.rising[shade.band], column, row)
    }
  } by {
    prove every later in shade.band..colors.levels.rising.size {
      colors.levels.rising[shade.band] <= colors.levels.rising[later]
    }

    prove if shade.band <= at {
      every other: Rate {
        if rates.is_above(other, level) { rates.is_above(other, colors.levels.rising[shade.band]) }
      }
    }
  }

  is_on_contour = colors.levels.rising.get(shade.band) is some(band_end)
    and has_neighbor(map, grid, column, row, other => not other.is_at_most(band_end))
  if is_on_contour { contour_color(colors.color(shade)) } else { colors.color(shade) }
}

pub fn paint(
  edit image: Canvas,
  left: Int,
  top: Int,
  map: PhaseMap,
  grid: Grid,
  colors: Palette,
  target: Level,
) {
  spec bottom = top + grid.height - 1

  require 0 <= left, left + grid.width <= image.width, 0 <= top, top + grid.height <= image.height

  // Scale runs across, and slack runs up.
  claim every x in 0..grid.width {
    every y in 0..grid.height {
      image.shows(left + x, bottom - y, pixel_color(map, grid, colors, target, x, y))
    }
  }

  for column in 0..grid.width {
    for row in 0..grid.height {
      invariant every x in 0..column + 1 {
        every y in 0..(if x < column { grid.height } else { row }) {
          image.shows(left + x, bottom - y, pixel_color(map, grid, colors, target, x, y))
        }
      }

      color = pixel_color(map, grid, colors, target, column, row)
      image.set(left + column, top + grid.height - 1 - row, color)
    }
  }
}
