// Draws pictures for the tests. It uses none of the library's own arithmetic on colors.

import ./color { Color, rgb }
import ./picture { Picture, Rect }

pub type ColorMap = jet | hue_circle | hot | blue_white_red | grays | six_bands

// Returns the color for a share from 0 to 1.
pub fn ColorMap.color(self, share: F64) -> Color {
  match self {
    :jet => from_shares(peak(share, 0.75), peak(share, 0.5), peak(share, 0.25))
    :hue_circle => {
      hue = 6.0 * share
      from_shares((hue - 3.0).abs() - 1.0, 2.0 - (hue - 2.0).abs(), 2.0 - (hue - 4.0).abs())
    }
    :hot => from_shares(3.0 * share, 3.0 * share - 1.0, 3.0 * share - 2.0)
    :blue_white_red => from_shares(2.0 * share, 1.0 - (2.0 * share - 1.0).abs(), 2.0 - 2.0 * share)
    :grays => from_shares(share, share, share)
    :six_bands => ColorMap.jet.color((min((6.0 * share).floor(), 5.0) + 0.5) / 6.0)
  }
}

fn peak(share: F64, middle: F64) -> F64 { 1.5 - 4.0 * (share - middle).abs() }

fn from_shares(red: F64, green: F64, blue: F64) -> Color {
  rgb(to_byte(255.0 * red), to_byte(255.0 * green), to_byte(255.0 * blue))
}

fn to_byte(level: F64) -> u8 { u8(level.round().to_int_clamped(0, 255)) }

pub fn rect(x: Size, y: Size, width: Size, height: Size) -> Rect { Rect { x, y, width, height } }

pub data Canvas { bytes: List<u8>, width: Size, height: Size }

pub fn Canvas.new(width: Size, height: Size, page: Color) -> Canvas {
  pixel = [page.red, page.green, page.blue, 255]
  Canvas { bytes: List.filled_by(4 * width * height, i => pixel[i % 4]), width, height }
}

pub fn Canvas.picture(self) -> Picture { Picture { bytes: @bytes, width: @width, height: @height } }

pub fn Canvas.pixel(self, x: Int, y: Int) -> [u8] { @bytes[4 * (y * @width + x)..][..4] }

pub fn Canvas.fill(edit self, area: Rect, color: Color, opacity: F64 = 1.0) {
  for y in area.y..area.y + area.height {
    for x in area.x..area.x + area.width {
      for channel, level in [color.red, color.green, color.blue] {
        at = 4 * (y * @width + x) + channel
        @bytes[at] = to_byte(F64(@bytes[at]) * (1.0 - opacity) + F64(level) * opacity)
      }
    }
  }
}

pub fn Canvas.set_alpha(edit self, area: Rect, alpha: u8) {
  for y in area.y..area.y + area.height {
    for x in area.x..area.x + area.width { @bytes[4 * (y * @width + x) + 3] = alpha }
  }
}

// `share` is given each pixel's x and y within the area.
pub fn Canvas.plot(edit self, area: Rect, map: ColorMap, share: fn(Int, Int) -> F64) {
  for y in 0..area.height {
    for x in 0..area.width {
      @fill(rect(area.x + x, area.y + y, 1, 1), map.color(share(x, y)))
    }
  }
}

// Draws an upright bar, with the high end at the top.
pub fn Canvas.draw_bar(edit self, area: Rect, map: ColorMap) {
  @plot(area, map, (_, y) => 1.0 - F64(y) / F64(area.height - 1))
}
