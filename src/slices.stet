// Reads one color for each of the bar's slices.

import ./color { Color, median }
import ./geometry { BarView }

// A JPEG's rounding moves a color by up to this much from one pixel to the next.
const pixel_rounding = 6

// Returns the color of each slice, in the picture's order. One that's transparent has none.
pub fn slice_colors(bar: BarView) -> List<Color?> {
  spec shown = bar.legend()

  claim result.size == shown.length()
  claim every slice, found in result {
    every color: Color {
      if shown.shows(slice, color) { found == color }
    }
  }

  List.filled_by(bar.length(), slice => slice_color(bar, slice))
}

// The median passes over noise, the frame's sides and short tick marks.
fn slice_color(bar: BarView, slice: Int) -> Color? {
  spec shown = bar.legend()

  claim every color: Color {
    if shown.shows(slice, color) { result == color }
  }

  var colors = List<Color>()
  for across in 0..bar.thickness() {
    invariant every color: Color {
      colors.count(other => other == color) >= shown.votes(slice, color, across)
    }

    index = bar.index(slice, across)
    if bar.picture.is_opaque(index) { colors.push(bar.picture.color(index)) }
  }

  middle = try median(colors)
  if 2 * colors.count(color => color == middle) > colors.size { return middle }

  // With no majority, the median may mix a mark's channels with the bar's. A clean slice has at
  // most four colors, counting the frame's and the margin's, and its longest stretch settles it.
  if Set.of(colors).size > 4 { return middle }

  // A good JPEG has as few, but its rounding may break the bar's color into single pixels.
  alike = colors.filter(color => color.is_near(middle, pixel_rounding))
  candidates = if 2 * alike.size > colors.size { alike } else { colors }
  stretches = candidates.chunks_by(color => color)
  (try stretches.max_by(same => (same.size, not same[0].is_gray())))[0]
}
