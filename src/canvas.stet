// A rectangle of pixels, with its origin at the top left, that can be saved as a PPM.
import shading { Rgb }

pub type Canvas { pub readonly width: Size, pub readonly height: Size, srgb_bytes: List<u8> }

fn to_bytes(color: Rgb) -> [u8; 4] { color.opaque().to_packed().le_bytes() }

pub fn Canvas.new(width: Size, height: Size, background: Rgb) -> Canvas {
  var canvas = Canvas { width, height, srgb_bytes: List.filled(width * height * 3, u8(0)) }
  canvas.fill(0, 0, width, height, background)
  canvas
}

pub fn Canvas.fill(edit self, left: Int, top: Int, width: Int, height: Int, color: Rgb) {
  require 0 <= left, left + width <= @width, 0 <= top, top + height <= @height

  bytes = to_bytes(color)
  for y in top..top + height {
    for x in left..left + width {
      for channel in 0..3 { @srgb_bytes[(y * @width + x) * 3 + channel] = bytes[channel] }
    }
  }
}

pub fn Canvas.set(edit self, x: Int, y: Int, color: Rgb) { @fill(x, y, 1, 1, color) }

pub fn Canvas.to_ppm(self) -> List<u8> { concat(["P6\n{@width} {@height}\n255\n", @srgb_bytes]) }

test "a PPM has its rows from the top, in sRGB" {
  var canvas = Canvas.new(2, 2, shading.srgb(0x102030))
  canvas.set(1, 0, shading.srgb(0xff8000))
  ppm = canvas.to_ppm()
  expect ppm[..11] == "P6\n2 2\n255\n".bytes
  expect ppm[11..] == [16, 32, 48, 255, 128, 0, 16, 32, 48, 16, 32, 48]
}
