// The title, ticks and labels around a panel.
import shading { srgb }
import ./axes { Extent, Thousandths }
import ./canvas { Canvas }
import ./font { text_height, text_width }
import ./notation { TimerSet }
import ./sweep { Grid }

pub const label_color = srgb(0xa9adba)
pub const title_color = srgb(0xf2f3f7)

const tick_length = 5
const gap = 10

// `offset` is in pixels from the axis's low end.
data Tick { offset: Int, label: Text }

// The least of 1, 2, 5, 10, 20 and so on that's at least `least`.
fn round_step(least: Int) -> Int? {
  for power in 0..=18 {
    for digit in [1, 2, 5] {
      if digit * 10.pow(power) >= least { return digit * 10.pow(power) }
    }
  }

  none
}

// Ticks at round values that are at least `spacing` pixels apart. If none fit, the low end gets
// one.
fn ticks(low: Int, high: Int, extent: Extent, spacing: Int, label: fn(Int) -> Text) -> List<Tick> {
  var found = List<Tick>()
  if low < high
      and (high - low).mul_div(spacing, extent - 1, :ceiling) is some(least)
      and round_step(least) is some(step) {
    for multiple in low.ceil_div(step)..=high / step {
      value = multiple * step
      offset =
        (extent - 1).mul_div(value - low, high - low, :half_up) else panic("a share of an Int fits")
      found.push(Tick { offset, label: label(value) })
    }
  }

  if found.is_empty() { found.push(Tick { offset: 0, label: label(low) }) }
  found
}

fn widest_label(marks: [Tick]) -> Int {
  marks.map(tick => text_width(tick.label)).max() else panic("an axis has a tick")
}

// The same frame goes around every panel. Its four margins say how far it reaches beyond one.
pub type Frame {
  grid: Grid,
  scale_ticks: List<Tick>,
  slack_ticks: List<Tick>,
  pub readonly left: Int,
  pub readonly right: Int,
  pub readonly top: Int = 2 * (text_height + gap),
  pub readonly bottom: Int = tick_length + 2 * text_height + 2 * gap,
}

pub fn Frame.new(grid: Grid, set_count: Int) -> Frame {
  // Written with all its decimals, the highest scale is as wide as any label can be.
  scale_spacing = text_width(grid.scales.high.text()) + 2 * gap
  scale_ticks = ticks(
    grid.scales.low.units,
    grid.scales.high.units,
    grid.width,
    scale_spacing,
    units => axes.scale_text(Thousandths.units(units)),
  )
  slack_ticks = ticks(
    grid.slacks.low,
    grid.slacks.high,
    grid.height,
    3 * text_height,
    slack => notation.time_text(slack),
  )

  overhang = max(widest_label(scale_ticks), text_width("scale")) / 2
  labels_width = max(max(widest_label(slack_ticks), text_width("slack")) + 2 * gap, overhang)

  // However narrow the panels are, each title has room for its set's whole number.
  left = max(labels_width, text_width("set {set_count}:..") - grid.width - overhang)
  Frame { grid, scale_ticks, slack_ticks, left, right: overhang }
}

fn shortened(text: Str, width: Int) -> Text {
  if text_width(text) <= width { text } else { "{text.first_bytes(width / font.advance - 2)}.." }
}

// Two sets may begin alike, so one that doesn't fit is named by its place on the command line.
fn Frame.title(self, place: Int, set: TimerSet) -> Text {
  room = @left + @grid.width + @right
  whole = "periods {set}"
  if text_width(whole) <= room { whole } else { shortened("set {place}: {set}", room) }
}

// Draws around the panel whose top left pixel is at (left, top). `place` is counted from 1.
pub fn Frame.draw(self, edit image: Canvas, left: Int, top: Int, place: Int, set: TimerSet) {
  bottom = top + @grid.height
  title = @title(place, set)
  title_width = text_width(title)
  title_left =
    min(left + (@grid.width - title_width) / 2, left + @grid.width + @right - title_width)
  font.write(edit image, title_left, top - @top, title, title_color)

  font.write(
    edit image,
    left - gap - text_width("slack"),
    top - text_height - 3 * gap / 2,
    "slack",
    label_color,
  )
  for tick in @slack_ticks {
    y = bottom - 1 - tick.offset
    image.fill(left - tick_length, y, tick_length, 1, label_color)
    font.write(
      edit image,
      left - gap - text_width(tick.label),
      y - text_height / 2,
      tick.label,
      label_color,
    )
  }

  labels_top = bottom + tick_length + gap / 2
  for tick in @scale_ticks {
    image.fill(left + tick.offset, bottom, 1, tick_length, label_color)
    font.write_centered(edit image, left + tick.offset, labels_top, tick.label, label_color)
  }

  font.write_centered(
    edit image,
    left + @grid.width / 2,
    labels_top + text_height + gap / 2,
    "scale",
    label_color,
  )
}
