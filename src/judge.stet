// Decides which pixels are data. Having one of the bar's colors isn't enough.

import ./bar { Bar }
import ./edges
import ./legend { Legend }
import ./lines
import ./options { Options }
import ./page { Page }
import ./picture { Picture }
import ./project { Match }
import ./strokes { Surfaces }

// Flags the pixels that are data, given where each one's color is on the bar.
pub fn find_data(picture: Picture, bar: Bar, matches: [Match], options: Options) -> List<Bool> {
  spec shown = Legend { bytes: picture.bytes, width: picture.width, rect: bar.rect }

  claim every across in 0..shown.thickness() {
    every slice, kept in bar.slices {
      if kept is not none and bar.is_own_lane(picture, across) {
        result.get(shown.index(slice, across)) == true
      }
    }
  }

  page = Page(picture, bar, matches, options)
  smooth = Surfaces(picture, bar, matches, page.is_blank, :smooth, options)
  grainy = Surfaces(picture, bar, matches, page.is_blank, :grainy, options)
  is_line = lines.find_lines(picture, grainy.is_surface, options)

  var is_data = List<Bool>()
  for y in 0..picture.height {
    for x in 0..picture.width {
      index = picture.index(x, y)
      is_data.push(
        matches[index] is not :nowhere
          and not bar.rect.has(x, y)
          and not page.is_blank[index]
          and not page.is_lettering[index]
          and not is_line[index]
          and not smooth.is_stroke(x, y)
          and not grainy.is_stroke(x, y)
          and (smooth.is_surface[index] or not edges.is_blended_edge(picture, x, y, options))
      )
    }
  }

  // The bar is judged by its own slices, since it may be as thin as a stroke, or fade into the
  // page.
  own = bar.own_pixels(picture)
  for done, index in own {
    invariant every marked in own[..done] { is_data.get(marked) == true }

    is_data[index] = true
  }

  is_data
}
