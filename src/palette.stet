// The colors that a chart is repainted in, which are the default ones or the caller's own.

part proofs/palette

import ./color { Color, black, white }
import ./scale { Place, Span }

const fewest_colors = 2
const most_colors = 16

// The default colors run from navy to pale yellow. Every channel rises between them, so they get
// lighter for any kind of color vision, and the order survives printing in gray.
pub const navy = Color { red: 8, green: 24, blue: 88 }
pub const pale_yellow = Color { red: 255, green: 240, blue: 140 }

// The side of one square of the pattern for ambiguous colors, in pixels.
const check_size = 2

// Why a list of colors was refused. A color is named by its index in the list. These aren't cases
// of Problem, since a new case there would break a caller's `match` on it.
pub type PaletteProblem = too_few_colors | too_many_colors | darker_color(Size)

PaletteProblem is Shown {
  fn text(self) -> Text {
    match self {
      :too_few_colors => "at least {fewest_colors} colors are needed"
      :too_many_colors => "at most {most_colors} colors are allowed"
      :darker_color(index) =>
        "color {index + 1} has less red, green or blue than the one before it,"
          + " but a higher value may never be painted darker"
    }
  }
}

// A list of colors that can be painted in, from the lowest value's to the highest's.
pub type Palette { pub readonly colors: List<Color> }
  where fewest_colors <= colors.size <= most_colors
  claim never_darkens(@colors)

pub spec fn is_no_darker(color: Color, than: Color) -> Bool {
  color.red >= than.red and color.green >= than.green and color.blue >= than.blue
}

pub spec fn never_darkens(colors: [Color]) -> Bool {
  every b in 0..colors.size {
    every a in 0..b { is_no_darker(colors[b], colors[a]) }
  }
}

// Takes 2 to 16 colors, from the lowest value's to the highest's. No channel may fall from one to
// the next, or a higher value would be painted darker.
export fn Palette.new(colors: [Color]) -> Palette fails PaletteProblem {
  claim succeeds == (2 <= colors.size <= 16 and never_darkens(colors))
  claim if succeeds { result.colors == colors }

  if colors.size < fewest_colors { fail :too_few_colors }
  if colors.size > most_colors { fail :too_many_colors }
  for index in 1..colors.size {
    (before, next) = (colors[index - 1], colors[index])
    if next.red < before.red or next.green < before.green or next.blue < before.blue {
      fail :darker_color(index)
    }
  }

  Palette { colors }
}

pub fn default_colors() -> Palette {
  claim result.colors == [navy, pale_yellow]

  Palette { colors: [navy, pale_yellow] }
}

// Returns the pattern for ambiguous colors.
pub fn checker(x: Size, y: Size) -> Color {
  claim result == black or result == white

  if (x / check_size + y / check_size) % 2 == 0 { black } else { white }
}

// Whether a color is the one that's `part` / `whole` of the way along some evenly spaced colors.
pub spec fn is_along(color: Color, colors: [Color], part: Int, whole: Int) -> Bool {
  any at in 0..colors.size - 1 {
    is_between(color, colors[at], colors[at + 1], part * (colors.size - 1) - at * whole, whole)
  }
}

// Between two neighbors, each channel runs in a straight line.
spec fn is_between(color: Color, from: Color, to: Color, part: Int, whole: Int) -> Bool {
  0 <= part <= whole
    and is_on_line(color.red, from.red, to.red, part, whole)
    and is_on_line(color.green, from.green, to.green, part, whole)
    and is_on_line(color.blue, from.blue, to.blue, part, whole)
}

// The level is the nearest whole number, and halves go up.
spec fn is_on_line(level: Int, from: Int, to: Int, part: Int, whole: Int) -> Bool {
  (2 * level - 1) * whole <= 2 * (from * whole + (to - from) * part) < (2 * level + 1) * whole
}

// Returns the color for each place of an extent, from its low end.
pub fn shades(palette: Palette, extent: Span) -> List<Color> {
  require extent.low < extent.high

  claim result.size == extent.high - extent.low + 1
  claim every at, color in result {
    is_along(color, palette.colors, at, extent.high - extent.low)
  }

  claim never_darkens(result)

  all = List.filled_by(
    Int(extent.high) - extent.low + 1,
    at => shade(palette, Place(extent.low + at), extent),
  )
  prove every b in 0..all.size {
    every a in 0..b { is_no_darker(all[b], all[a]) }
  } by {
    shades_only_lighten(palette, Place(extent.low + a), Place(extent.low + b), extent)
  }

  all
}

// Returns the color for a place, when the colors are evenly spaced from one end of `extent` to the
// other.
pub fn shade(palette: Palette, place: Place, extent: Span) -> Color {
  require extent.low <= place <= extent.high, extent.low < extent.high

  claim is_along(result, palette.colors, place - extent.low, extent.high - extent.low)

  colors = palette.colors

  // In these units, each color is `length` past the one before it.
  length = Int(extent.high) - extent.low
  along = (Int(place) - extent.low) * (colors.size - 1)
  before = min(along / length, colors.size - 2)
  proof toward_is_between(colors[before], colors[before + 1], along - before * length, length)
  colors[before].toward(colors[before + 1], along - before * length, length)
}

pub proof fn shades_only_lighten(palette: Palette, low: Place, high: Place, extent: Span) {
  require extent.low <= low <= high <= extent.high, extent.low < extent.high

  claim is_no_darker(shade(palette, high, extent), shade(palette, low, extent))

  further_is_no_darker(
    palette.colors,
    shade(palette, low, extent),
    shade(palette, high, extent),
    low - extent.low,
    high - extent.low,
    extent.high - extent.low,
  )
}

pub proof fn shades_span_the_palette(palette: Palette, extent: Span) {
  require extent.low < extent.high

  claim palette.colors.first() == shade(palette, extent.low, extent)
  claim palette.colors.last() == shade(palette, extent.high, extent)
}

// Black and white are past the default colors' ends, so the checker can't be taken for a shade.
pub proof fn no_default_shade_is_in_the_checker(part: Int, whole: Int) {
  require whole > 0

  claim not is_along(black, [navy, pale_yellow], part, whole)
  claim not is_along(white, [navy, pale_yellow], part, whole)
}
