// Finds the text and lines that are in colors which the bar has too. That takes four finders, since
// each needs something around the ink that the others do without.
//
// - `lettering` needs the page around it. It takes whole islands, so it alone gets titles and
//   labels in any hue or weight, and the holes in their letters.
// - `lines` needs a long straight run of one gray. It alone gets a frame or a grid over noise,
//   where there's no surface.
// - `strokes` needs a surface close by on both sides. It alone gets a mark on the plot that's
//   faint, gray or colored.
// - `text` needs black or white, and even data further off. It alone gets the middle of a word or a
//   tall letter, which is too far from any surface for `strokes`.
//
// `cells` finds no ink itself. It gives the last two a surface, in a cell that writing nearly
// fills.

import ./lettering
import ./lines
import ./options { Options }
import ./page { Page }
import ./strokes
import ./surfaces { Surfaces }
import ./text

// Each list has a flag for every pixel. Strokes are slow to find, so they're only looked for where
// they're asked about.
pub type Ink {
  is_lettering: List<Bool>,
  is_line: List<Bool>,
  is_text: List<Bool>,
  smooth: read Surfaces,
  grainy: read Surfaces,
}

pub fn Ink.new(
  page: Page,
  smooth: Surfaces,
  grainy: Surfaces,
  is_jpeg: Bool,
  options: Options,
) -> Ink {
  picture = smooth.picture
  Ink {
    is_lettering: lettering.find(picture, page, options),
    is_line: lines.find_lines(picture, grainy.is_surface, options),
    is_text: text.find(smooth, grainy, is_jpeg, options),
    smooth,
    grainy,
  }
}

pub fn Ink.covers(self, x: Int, y: Int) -> Bool {
  index = @smooth.picture.index(x, y)
  @is_lettering[index]
    or @is_line[index]
    or @is_text[index]
    or strokes.is_stroke(@smooth, x, y)
    or strokes.is_stroke(@grainy, x, y)
}
