// A small bitmap font, with just the characters that the picture's labels use.
import shading { Rgb }
import ./canvas { Canvas }

const dot_size = 2

// How far each character moves the next one along.
pub const advance = 6 * dot_size

// The height of a digit. Descenders reach two dots further down.
pub const text_height = 7 * dot_size

// The rows of a character from the top, each five dots wide.
table glyph(character: u8) -> Str? {
  ' '  => ""
  '.'  => "..... ..... ..... ..... ..... .##.. .##.."
  ','  => "..... ..... ..... ..... ..... .##.. .##.. ..#.. .#..."
  ':'  => "..... ..... .##.. .##.. ..... .##.. .##.."
  '+'  => "..... ..#.. ..#.. ##### ..#.. ..#.. ....."
  '~'  => "..... ..... .#... #.#.# ...#. ..... ....."
  '0'  => ".###. #...# #...# #...# #...# #...# .###."
  '1'  => "..#.. .##.. ..#.. ..#.. ..#.. ..#.. .###."
  '2'  => ".###. #...# ....# ...#. ..#.. .#... #####"
  '3'  => ".###. #...# ....# ..##. ....# #...# .###."
  '4'  => "...#. ..##. .#.#. #..#. ##### ...#. ...#."
  '5'  => "##### #.... ####. ....# ....# #...# .###."
  '6'  => "..##. .#... #.... ####. #...# #...# .###."
  '7'  => "##### ....# ...#. ..#.. .#... .#... .#..."
  '8'  => ".###. #...# #...# .###. #...# #...# .###."
  '9'  => ".###. #...# #...# .#### ....# ...#. .##.."
  'a'  => "..... ..... .###. ....# .#### #...# .####"
  'c'  => "..... ..... .###. #.... #.... #...# .###."
  'd'  => "....# ....# .#### #...# #...# #...# .####"
  'e'  => "..... ..... .###. #...# ##### #.... .###."
  'g'  => "..... ..... .#### #...# #...# #...# .#### ....# .###."
  'h'  => "#.... #.... ####. #...# #...# #...# #...#"
  'i'  => "..#.. ..... .##.. ..#.. ..#.. ..#.. .###."
  'k'  => "#.... #.... #..#. #.#.. ##... #.#.. #..#."
  'l'  => ".##.. ..#.. ..#.. ..#.. ..#.. ..#.. .###."
  'm'  => "..... ..... ##.#. #.#.# #.#.# #.#.# #.#.#"
  'n'  => "..... ..... ####. #...# #...# #...# #...#"
  'o'  => "..... ..... .###. #...# #...# #...# .###."
  'p'  => "..... ..... ####. #...# #...# #...# ####. #.... #...."
  'r'  => "..... ..... #.##. ##..# #.... #.... #...."
  's'  => "..... ..... .#### #.... .###. ....# ####."
  't'  => ".#... .#... ####. .#... .#... .#..# ..##."
  'u'  => "..... ..... #...# #...# #...# #...# .####"
  'v'  => "..... ..... #...# #...# #...# .#.#. ..#.."
  'w'  => "..... ..... #...# #...# #.#.# #.#.# .#.#."
  'z'  => "..... ..... ##### ...#. ..#.. .#... #####"
  else => none
}

pub fn text_width(text: Str) -> Int { text.size * advance }

pub fn write(edit image: Canvas, left: Int, top: Int, text: Str, color: Rgb) {
  for index, character in text.bytes {
    rows = glyph(character) else panic("a label has only the font's characters")
    for y, row in rows.words() {
      for x, dot in row.bytes {
        if dot != '#' { continue }
        image.fill(
          left + index * advance + x * dot_size,
          top + y * dot_size,
          dot_size,
          dot_size,
          color,
        )
      }
    }
  }
}

pub fn write_centered(edit image: Canvas, center: Int, top: Int, text: Str, color: Rgb) {
  write(edit image, center - text_width(text) / 2, top, text, color)
}

test "every glyph is five dots wide, and reaches the baseline" {
  for character in 33..127 {
    rows = glyph(u8(character)) else continue
    expect rows.words().all(row => row.size == 5) and rows.words().count() is 7 | 9
  }
}
