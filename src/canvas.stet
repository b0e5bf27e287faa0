// A rectangle of pixels, with its origin at the top left, that can be saved as a PPM.
import shading { Rgb }

pub type Canvas { pub readonly width: Size, pub readonly height: Size, srgb_bytes: List<u8> }

fn to_bytes(color: Rgb) -> [u8; 4] { color.opaque().to_packed().le_bytes() }

// A pixel's red, green and blue, from their place in a PPM's data.
pub spec fn Canvas.pixel(self, x: Int, y: Int) -> (u8?, u8?, u8?) {
  opaque

  at = (y * @width + x) * 3
  (@srgb_bytes.get(at), @srgb_bytes.get(at + 1), @srgb_bytes.get(at + 2))
}

pub spec fn Canvas.shows(self, x: Int, y: Int, color: Rgb) -> Bool {
  bytes = to_bytes(color)
  @pixel(x, y) == (some(bytes[0]), some(bytes[1]), some(bytes[2]))
}

pub fn Canvas.new(width: Size, height: Size, background: Rgb) -> Canvas {
  var canvas = Canvas { width, height, srgb_bytes: List.filled(width * height * 3, u8(0)) }
  canvas.fill(0, 0, width, height, background)
  canvas
}

fn Canvas.put(edit self, x: Int, y: Int, bytes: [u8; 4]) {
  for channel in 0..3 { @srgb_bytes[(y * @width + x) * 3 + channel] = bytes[channel] }
}

pub fn Canvas.fill(edit self, left: Int, top: Int, width: Int, height: Int, color: Rgb) {
  require 0 <= left, left + width <= @width, 0 <= top, top + height <= @height

  bytes = to_bytes(color)
  for y in top..top + height {
    for x in left..left + width { @put(x, y, bytes) }
  }
}

pub fn Canvas.set(edit self, x: Int, y: Int, color: Rgb) {
  require 0 <= x < @width, 0 <= y < @height
  claim @shows(x, y, color)
  claim every other_x in 0..@width {
    every other_y in 0..@height {
      (other_x == x and other_y == y)
        or @pixel(other_x, other_y) == (old self).pixel(other_x, other_y)
    }
  }

  @put(x, y, to_bytes(color))
}

pub fn Canvas.to_ppm(self) -> List<u8> { concat(["P6\n{@width} {@height}\n255\n", @srgb_bytes]) }

test "a PPM has its rows from the top, in sRGB" {
  var canvas = Canvas.new(2, 2, shading.srgb(0x102030))
  canvas.set(1, 0, shading.srgb(0xff8000))
  ppm = canvas.to_ppm()
  expect ppm[..11] == "P6\n2 2\n255\n".bytes
  expect ppm[11..] == [16, 32, 48, 255, 128, 0, 16, 32, 48, 16, 32, 48]
}
