// Draws pictures for the tests. It uses none of the library's own arithmetic on colors.

import /src/color { Color, rgb }
import /src/picture { Picture, Rect }
import ./color_maps { ColorMap, to_byte }

pub fn rect(x: Size, y: Size, width: Size, height: Size) -> Rect { Rect { x, y, width, height } }

pub fn grown(area: Rect, margin: Size) -> Rect {
  rect(area.x - margin, area.y - margin, area.width + 2 * margin, area.height + 2 * margin)
}

pub data Canvas { bytes: List<u8>, width: Size, height: Size }

pub fn Canvas.new(width: Size, height: Size, page: Color) -> Canvas {
  pixel = [page.red, page.green, page.blue, 255]
  Canvas { bytes: List.filled_by(4 * width * height, i => pixel[i % 4]), width, height }
}

pub fn Canvas.picture(self) -> Picture { Picture { bytes: @bytes, width: @width, height: @height } }

pub fn Canvas.pixel(self, x: Int, y: Int) -> [u8] { @bytes[4 * (y * @width + x)..][..4] }

pub fn Canvas.color(self, x: Int, y: Int) -> Color {
  pixel = @pixel(x, y)
  rgb(pixel[0], pixel[1], pixel[2])
}

pub fn Canvas.fill(edit self, area: Rect, color: Color, opacity: F64 = 1.0) {
  for y in area.y..area.y + area.height {
    for x in area.x..area.x + area.width {
      for channel, level in [color.red, color.green, color.blue] {
        at = 4 * (y * @width + x) + channel
        @bytes[at] = to_byte(F64(@bytes[at]) * (1.0 - opacity) + F64(level) * opacity)
      }
    }
  }
}

pub fn Canvas.set_alpha(edit self, area: Rect, alpha: u8) {
  for y in area.y..area.y + area.height {
    for x in area.x..area.x + area.width { @bytes[4 * (y * @width + x) + 3] = alpha }
  }
}

// `share` is given each pixel's x and y within the area.
pub fn Canvas.plot(edit self, area: Rect, map: ColorMap, share: fn(Int, Int) -> F64) {
  for y in 0..area.height {
    for x in 0..area.width {
      @fill(rect(area.x + x, area.y + y, 1, 1), map.color(share(x, y)))
    }
  }
}

// Draws a bare upright bar, whose top and bottom rows have the very ends of the scale.
pub fn Canvas.draw_gradient(edit self, area: Rect, map: ColorMap) {
  @plot(area, map, (_, y) => 1.0 - F64(y) / F64(area.height - 1))
}

// Draws a letter O, and returns its strokes.
pub fn Canvas.draw_letter(
  edit self,
  box: Rect,
  stroke: Size,
  color: Color,
  opacity: F64 = 1.0,
) -> List<Rect> {
  (inner_width, inner_height) = (box.width - 2 * stroke, box.height - 2 * stroke)
  strokes: List<Rect> = [
    rect(box.x + stroke, box.y, inner_width, stroke),
    rect(box.x + stroke, box.y + stroke + inner_height, inner_width, stroke),
    rect(box.x, box.y + stroke, stroke, inner_height),
    rect(box.x + stroke + inner_width, box.y + stroke, stroke, inner_height),
  ]

  for area in strokes { @fill(area, color, opacity) }
  strokes
}
