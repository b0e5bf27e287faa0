// Lays out the whole picture, with a panel for each timer set and the legend below them.
import shading { srgb }
import ./canvas { Canvas }
import ./frame { Frame }
import ./legend { Legend }
import ./palette { Levels, Palette, Spread }
import ./panel
import ./rates { Level }
import ./sweep { Grid, PhaseMap }

const background = srgb(0x14151c)
const margin = 20

// Returns none if everything is hatched.
fn spread_of(maps: [PhaseMap]) -> Spread? {
  var lowest = F64.infinity(), highest = 0.0
  for map in maps {
    for column in map.columns {
      :simulated(column_rates) = column else continue
      for rate in column_rates {
        lowest = min(lowest, rate.per_second())
        highest = max(highest, rate.per_second())
      }
    }
  }

  if lowest <= highest { Spread { lowest, highest } } else { none }
}

// All the panels share one palette, so that sets can be compared by color. If there are no rates to
// choose levels from, the target is the only one.
fn choose_palette(maps: [PhaseMap], chosen: Levels?, target: Level) -> Palette {
  spread = spread_of(maps)
  Palette {
    levels: chosen else spread?.round_levels() else Levels { rising: [target] },
    spread: spread else Spread { lowest: F64(target), highest: F64(target) },
  }
}

pub fn draw(maps: [PhaseMap], grid: Grid, levels: Levels?, target: Level) -> Canvas {
  require maps.size > 0

  colors = choose_palette(maps, levels, target)
  border = Frame.new(grid, maps.size)
  key = Legend { colors, target, cap: grid.cap }

  // The panels go in reading order, as near to a square as they can.
  across = (maps.size - 1).isqrt() + 1
  down = maps.size.ceil_div(across)
  cell_width = border.left + grid.width + border.right + margin
  cell_height = border.top + grid.height + border.bottom + margin

  legend_left = margin + border.left
  legend_top = margin + down * cell_height
  legend_width = max(across * cell_width - border.left - border.right - margin, key.least_width())

  width = legend_left + legend_width + border.right + margin
  var image = Canvas.new(width, legend_top + legend.height + margin, background)
  for index, map in maps {
    left = margin + index % across * cell_width + border.left
    top = margin + index / across * cell_height + border.top
    border.draw(edit image, left, top, index + 1, map.set)
    panel.paint(edit image, left, top, map, grid, colors, target)
  }

  key.draw(edit image, legend_left, legend_top, legend_width)
  image
}
