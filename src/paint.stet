// The colors that a chart is repainted in.

import ./color { Color, black, white }
import ./scale { Place }

// The new scale runs from navy to pale yellow. Every channel rises along it, so it gets lighter
// for any kind of color vision, and the order survives printing in gray.
const darkest = Color { red: 8, green: 24, blue: 88 }
const lightest = Color { red: 255, green: 240, blue: 140 }

// The side of one square of the pattern for ambiguous colors, in pixels.
const check_size = 2

pub spec fn is_no_darker(color: Color, than: Color) -> Bool {
  color.red >= than.red and color.green >= than.green and color.blue >= than.blue
}

// Returns the color for one of a bar's places, which run from 0 to `last`.
pub fn shade(place: Place, last: Place) -> Color {
  require place <= last, last > 0

  // No shade can be taken for the checker.
  claim result != black and result != white

  darkest.toward(lightest, place, last)
}

// Black and white are past the two ends of the scale, so the pattern can't be taken for a shade.
pub fn checker(x: Size, y: Size) -> Color {
  if (x / check_size + y / check_size) % 2 == 0 { black } else { white }
}

pub proof fn shades_only_lighten(low: Place, high: Place, last: Place) {
  require low <= high <= last, last > 0

  claim is_no_darker(shade(high, last), shade(low, last))
}

// A scale of one shade would never be darker either.
pub proof fn shades_span_the_scale(last: Place) {
  require last > 0

  claim shade(0, last) == darkest and shade(last, last) == lightest
}
