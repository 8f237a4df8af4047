// A picture to draw on. A color is an index into a palette that the caller keeps.

pub type Canvas {
  pub readonly width: Size,
  pub readonly height: Size,
  pub readonly pixels: List<u8>,
}

pub data Rect { x: Int, y: Int, width: Int, height: Int }

pub fn Canvas.new(width: Size, height: Size, color: u8) -> Canvas {
  Canvas { width, height, pixels: List.filled(width * height, color) }
}

pub fn Canvas.row(self, y: Int) -> [u8] { @pixels[y * @width..][..@width] }

pub fn Canvas.cropped(self, top: Int, bottom: Int) -> Canvas {
  Canvas { width: @width, height: bottom - top, pixels: @pixels[top * @width..bottom * @width] }
}

pub fn Canvas.fill(edit self, rect: Rect, color: u8) {
  require 0 <= rect.x <= rect.x + rect.width <= @width,
    0 <= rect.y <= rect.y + rect.height <= @height

  for y in rect.y..rect.y + rect.height { @pixels[y * @width + rect.x..][..rect.width].fill(color) }
}

// The font is in blocks of eight lines: some characters, and below each its picture of 5 by 7 dots.
const font: Str = embed "font.txt"
const glyph_height = 7
const glyph_pitch = 6  // This includes the gap between two characters.

// The dots of each character, as (x, y).
const glyphs: Map<u8, List<(Int, Int)>> = read_font()

fn read_font() -> Map<u8, List<(Int, Int)>> {
  var dots = Map<u8, List<(Int, Int)>>()
  dots[' '] = []
  lines = font.lines()
  for block in lines.chunks(1 + glyph_height) {
    for y, line in block[1..] {
      for x, mark in line.bytes {
        character = block[0].bytes[x - x % glyph_pitch]
        if mark == '#' { dots.get_or_insert(character, []).push((x % glyph_pitch, y)) }
      }
    }
  }

  dots
}

// `dot` is the size in pixels of each of the font's dots.
pub fn text_width(text: Str, dot: Int) -> Int { (text.size * glyph_pitch - 1) * dot }

// Writes in capitals, with the top left corner at (x, y). The font has only letters, digits and
// . , : + -, so this is for the program's own words and not for a region's name.
pub fn Canvas.write(edit self, text: Str, x: Int, y: Int, dot: Int, color: u8) {
  for at, character in text.upper_ascii().bytes {
    glyph = glyphs.get(character) else panic("the font has every character of the maps' labels")
    for (right, down) in glyph {
      @fill(
        Rect {
          x: x + (at * glyph_pitch + right) * dot,
          y: y + down * dot,
          width: dot,
          height: dot,
        },
        color,
      )
    }
  }
}
