// Decides which pixels are data. Having one of the bar's colors isn't enough.

import ./bar { Bar }
import ./edges
import ./lines
import ./options { Options }
import ./page { Page }
import ./picture { Picture }
import ./project { Match }
import ./strokes { Surfaces }

// Flags the pixels that are data, given where each one's color is on the bar.
pub fn find_data(picture: Picture, bar: Bar, matches: [Match], options: Options) -> List<Bool> {
  page = Page(picture, bar, matches, options)
  smooth = Surfaces(picture, bar, matches, page.is_blank, :smooth, options)
  grainy = Surfaces(picture, bar, matches, page.is_blank, :grainy, options)
  is_line = lines.find_lines(picture, grainy.is_surface, options)

  var is_data = List<Bool>()
  for y in 0..picture.height {
    for x in 0..picture.width {
      index = picture.index(x, y)
      is_data.push(
        matches[index] is not :nowhere
          and not bar.rect.has(x, y)
          and not page.is_blank[index]
          and not page.is_lettering[index]
          and not is_line[index]
          and not smooth.is_stroke(x, y)
          and not grainy.is_stroke(x, y)
          and (smooth.is_surface[index] or not edges.is_blended_edge(picture, x, y, options))
      )
    }
  }

  // The bar is judged by its own slices, since it may be as thin as a stroke, or fade into the
  // page.
  for index in bar.own_pixels(picture) { is_data[index] = true }
  is_data
}
