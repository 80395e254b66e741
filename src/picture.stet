// A picture that's borrowed from the caller.

import ./color { Color, rgb }
import ./problem { Problem }

// The steps to the four pixels that are beside one.
pub const sides = [(1, 0), (0, 1), (-1, 0), (0, -1)]

// A rectangle of pixels. Its x and y are those of its top left pixel, and count from 0.
pub data Rect { x: Size, y: Size, width: Size, height: Size }

pub fn Rect.has(self, x: Int, y: Int) -> Bool { @x <= x < @x + @width and @y <= y < @y + @height }

// The bytes are red, green, blue and alpha for each pixel, row by row from the top. A pixel's index
// counts in the same order.
pub data Picture { bytes: [u8], width: Size, height: Size } where bytes.size == 4 * (width * height)

pub fn Picture.new(bytes: [u8], width: Size, height: Size) -> Picture {
  if i128(bytes.size) != 4 * (i128(width) * i128(height)) { fail Problem.wrong_pixel_count }
  Picture { bytes, width, height }
}

pub fn Picture.size(self) -> Size { @bytes.size / 4 }

pub fn Picture.encloses(self, rect: Rect) -> Bool {
  rect.x + rect.width <= @width and rect.y + rect.height <= @height
}

pub fn Picture.index(self, x: Int, y: Int) -> Int { y * @width + x }

// Returns a pixel's index, or none if it's outside the picture.
pub fn Picture.find(self, x: Int, y: Int) -> Int? {
  if 0 <= x < @width and 0 <= y < @height { @index(x, y) } else { none }
}

pub fn Picture.color(self, index: Int) -> Color { color_at(@bytes, index) }

pub fn Picture.is_opaque(self, index: Int) -> Bool { @bytes[4 * index + 3] == 255 }

pub fn color_at(bytes: [u8], index: Int) -> Color {
  rgb(bytes[4 * index], bytes[4 * index + 1], bytes[4 * index + 2])
}
