// Decides which pixels are data. Having one of the bar's colors isn't enough, since the page, ink
// and the blended edges between cells may have those too.

import ./bar { Bar }
import ./cells
import ./color { Color }
import ./edges
import ./frame
import ./ink { Ink }
import ./legend { Legend }
import ./options { Options }
import ./page { Page, is_solid }
import ./picture { Picture }
import ./project { Match }
import ./surfaces { Surfaces }

// Flags the pixels that are data, given where each one's color is on the bar.
pub fn find_data(picture: Picture, bar: Bar, matches: [Match], options: Options) -> List<Bool> {
  spec shown = Legend { bytes: picture.bytes, width: picture.width, rect: bar.rect }

  // The bar's own pixels are data.
  claim every across in 0..shown.thickness() {
    every slice, kept in bar.slices {
      if kept is not none and bar.is_own_lane(picture, across) {
        result.get(shown.index(slice, across)) == true
      }
    }
  }

  // No test here mistakes the inside of a vivid patch for ink or for the page.
  claim every x in 0..picture.width {
    every y in 0..picture.height {
      if is_plainly_data(picture, bar, matches, x, y, options) {
        result.get(y * picture.width + x) == true
      }
    }
  }

  page = Page(picture, bar, matches, options)
  is_cell = cells.find_backgrounds(picture, options)
  smooth = Surfaces(picture, bar, matches, page.is_blank, is_cell, :smooth, options)
  grainy = Surfaces(picture, bar, matches, page.is_blank, is_cell, :grainy, options)
  ink = Ink(page, smooth, grainy, bar.is_jpeg, options)

  var is_data = List<Bool>()
  for y in 0..picture.height {
    invariant is_data.size == y * picture.width
    invariant flags_plain_data(picture, bar, matches, options, is_data)

    for x in 0..picture.width {
      invariant is_data.size == y * picture.width + x

      // The proof can do without this, but it's slower and less steady.
      invariant flags_plain_data(picture, bar, matches, options, is_data)

      index = picture.index(x, y)

      passes = matches[index] is not :nowhere
        and not bar.rect.has(x, y)
        and not page.is_blank[index]
        and not ink.covers(x, y)
        and (smooth.is_surface[index] or not edges.is_blended_edge(picture, x, y, options))

      prove if is_plainly_data(picture, bar, matches, x, y, options) { passes }

      // No other pixel has this index, so the flags so far are still right.
      prove every column in 0..picture.width {
        every row in 0..picture.height {
          row * picture.width + column != index or (column, row) == (x, y)
        }
      }

      is_data.push(passes)
    }
  }

  // Where the bar fades to its frame's color, the two would pass for one surface. So would a faint
  // edge and the page.
  framing = frame.find_pixels(bar.view(picture), options.widest_stroke)
  for index in framing + edges.find_fringes(picture, page.is_blank, is_data, options) {
    invariant flags_plain_data(picture, bar, matches, options, is_data)

    is_data[index] = false
  }

  // The bar is judged by its own slices, since it may be as thin as a stroke, or fade into the
  // page.
  own = bar.own_pixels(picture)
  for done, index in own {
    invariant every marked in own[..done] { is_data.get(marked) == true }

    is_data[index] = true
  }

  is_data
}

// Whether a pixel is outside the bar's rectangle, and well inside a patch of a vivid color of its.
pub spec fn is_plainly_data(
  picture: Picture,
  bar: Bar,
  matches: [Match],
  x: Int,
  y: Int,
  options: Options,
) -> Bool {
  opaque

  not bar.rect.has(x, y)
    and any color: Color { is_solid(picture, bar, matches, x, y, color, options) }
}

// Whether each such pixel is flagged, as far as the flags go.
spec fn flags_plain_data(
  picture: Picture,
  bar: Bar,
  matches: [Match],
  options: Options,
  flags: [Bool],
) -> Bool {
  every x in 0..picture.width {
    every y in 0..picture.height {
      if is_plainly_data(picture, bar, matches, x, y, options) {
        flags.get(y * picture.width + x) != false
      }
    }
  }
}
