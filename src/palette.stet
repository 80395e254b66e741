// The caller's own colors for a repainted chart.

import ./color { Color }
import ./scale { Place, Span }

const fewest_colors = 2
const most_colors = 16

// Why a list of colors was refused. A color is named by its index in the list. These aren't cases
// of Problem, since a new case there would break a caller's `match` on it.
pub type PaletteProblem = too_few_colors | too_many_colors | darker_color(Size)

PaletteProblem is Shown {
  fn text(self) -> Text {
    match self {
      :too_few_colors => "at least {fewest_colors} colors are needed"
      :too_many_colors => "at most {most_colors} colors are allowed"
      :darker_color(index) =>
        "color {index + 1} has less red, green or blue than the one before it,"
          + " but a higher value may never be painted darker"
    }
  }
}

// A list of colors that can be painted in, from the lowest value's to the highest's.
pub type Palette { pub readonly colors: List<Color> }
  where fewest_colors <= colors.size <= most_colors

// Takes 2 to 16 colors, from the lowest value's to the highest's. No channel may fall from one to
// the next, or a higher value would be painted darker.
export fn Palette.new(colors: [Color]) -> Palette fails PaletteProblem {
  if colors.size < fewest_colors { fail :too_few_colors }
  if colors.size > most_colors { fail :too_many_colors }
  for index in 1..colors.size {
    (before, next) = (colors[index - 1], colors[index])
    if next.red < before.red or next.green < before.green or next.blue < before.blue {
      fail :darker_color(index)
    }
  }

  Palette { colors }
}

// Returns the color for a place, when the colors are evenly spaced from one end of `extent` to the
// other.
pub fn shade(palette: Palette, place: Place, extent: Span) -> Color {
  require extent.low <= place <= extent.high, extent.low < extent.high

  colors = palette.colors

  // In these units, each color is `length` past the one before it.
  length = Int(extent.high) - extent.low
  along = (Int(place) - extent.low) * (colors.size - 1)
  before = min(along / length, colors.size - 2)
  colors[before].toward(colors[before + 1], along - before * length, length)
}
