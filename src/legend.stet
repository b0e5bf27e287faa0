// The strip that says which color is which rate, and the key to the target's line and the hatching.
import ./canvas { Canvas }
import ./font { text_height, text_width }
import ./frame { label_color, title_color }
import ./notation
import ./palette { Palette, Shade }
import ./panel
import ./rates { Level }
import ./timers { Period }

const title = "wakeups per second"
const gap = 8
const strip_height = 20
const swatch_width = 28

// The title, the strip, its labels and the key each have a row.
pub const height = 3 * text_height + strip_height + 5 * gap

pub data Legend { colors: Palette, target: Level, cap: Period }

fn Legend.target_label(self) -> Text { "target {rates.level_text(@target)}" }

fn Legend.cap_label(self) -> Text { "horizon over {notation.time_text(@cap)}" }

fn key_entry_width(label: Str) -> Int { swatch_width + text_width(label) + 4 * gap }

// The width that leaves room for every label.
pub fn Legend.least_width(self) -> Int {
  widest_level = @colors.levels.rising.map(level => text_width(rates.level_text(level))).max()
    else panic("there's a level")
  strip_width = @colors.band_count() * (widest_level + 2 * gap)
  key_width = key_entry_width(@target_label()) + key_entry_width(@cap_label())
  max(text_width(title), max(strip_width, key_width))
}

fn Legend.draw_strip(self, edit image: Canvas, left: Int, top: Int, width: Int) {
  band_width = width / @colors.band_count()
  for band in 0..@colors.band_count() {
    for x in 0..band_width {
      color = @colors.color(Shade { band, within: F64(x) / F64(band_width - 1) })
      image.fill(left + band * band_width + x, top, 1, strip_height, color)
    }
  }

  // Each level ends the band of the same number, with a contour line as on the map.
  for band, level in @colors.levels.rising {
    x = left + (band + 1) * band_width - 1
    image.fill(x, top, 1, strip_height, panel.contour_color(@colors.color(Shade {
      band,
      within: 1.0,
    })))

    image.fill(x, top + strip_height, 1, gap / 2, label_color)
    font.write_centered(
      edit image,
      x,
      top + strip_height + gap,
      rates.level_text(level),
      label_color,
    )
  }
}

fn Legend.draw_key(self, edit image: Canvas, left: Int, top: Int) {
  image.fill(left, top + text_height / 2, swatch_width, 2, panel.target_color)
  font.write(edit image, left + swatch_width + gap, top, @target_label(), label_color)

  hatch_left = left + key_entry_width(@target_label())
  for y in 0..text_height {
    for x in 0..swatch_width { image.set(hatch_left + x, top + y, panel.hatch_color(x, y)) }
  }

  font.write(edit image, hatch_left + swatch_width + gap, top, @cap_label(), label_color)
}

pub fn Legend.draw(self, edit image: Canvas, left: Int, top: Int, width: Int) {
  require width >= @least_width()

  font.write(edit image, left, top, title, title_color)
  @draw_strip(edit image, left, top + text_height + gap, width)
  @draw_key(edit image, left, top + height - text_height)
}
