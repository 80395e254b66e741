// Finds the page that a chart is drawn on. Its color may well be on the bar, as white and black are
// on many.

part proofs/page

import ./bar { Bar }
import ./color { Color }
import ./legend
import ./mask
import ./options { Options }
import ./picture { Picture, Rect }
import ./project { Match }
import ./surround

// Each list has a flag for every pixel. One may be data if it has a color of the bar's that isn't
// the page's.
pub data Page { is_blank: List<Bool>, may_be_data: List<Bool> }

// A pixel is blank if it's transparent, or if it has the page's color and is joined to the bar's
// surroundings or to the picture's edge, or if it's in a plain gray area that reaches all four
// sides. So a frame keeps white data apart from a white page.
pub fn Page.new(picture: Picture, bar: Bar, matches: [Match], options: Options) -> Page {
  claim every x in 0..picture.width {
    every y in 0..picture.height {
      every color: Color {
        if is_solid(picture, bar, matches, x, y, color, options) {
          result.is_blank.get(y * picture.width + x) == false
            and mask.has_square(result.may_be_data, picture.width, x, y, options.widest_stroke + 1)
        }
      }
    }
  }

  around_bar = outline(picture, bar.rect, clearance(picture, bar, options))
  edge = outline(picture, Rect { x: 0, y: 0, width: picture.width, height: picture.height }, 0)
  noise = options.noise()
  page = page_color(picture, around_bar, bar, noise) else page_color(picture, edge, bar, noise)
  has_page_color = List.filled_by(
    picture.size(),
    index => page is some(blank) and picture.color(index).is_near(blank, noise),
  )

  prove every color: Color {
    if bar.has_color(color)
        and legend.is_vivid(color, options)
        and bar.tolerance == options.tolerance {
      not (page is some(blank) and color.is_near(blank, noise))
    }
  } by {
    if page is some(blank) { a_vivid_color_is_far_from_gray(color, blank, options) }
  }

  var is_blank =
    find_blank(picture, has_page_color, edge + main_seed(picture, has_page_color, around_bar))
  for index in surround.find(picture, is_blank, noise) { is_blank[index] = true }
  may_be_data = List.filled_by(
    picture.size(),
    index => matches[index] is not :nowhere and not has_page_color[index],
  )

  prove every x in 0..picture.width {
    every y in 0..picture.height {
      every color: Color {
        if is_solid(picture, bar, matches, x, y, color, options) {
          legend.is_colored(picture.bytes, y * picture.width + x, color)
            and mask.has_square(may_be_data, picture.width, x, y, options.widest_stroke + 1)
        }
      }
    }
  }

  Page { is_blank, may_be_data }
}

// Whether a pixel is well inside a patch of one of the bar's vivid colors.
pub spec fn is_solid(
  picture: Picture,
  bar: Bar,
  matches: [Match],
  x: Int,
  y: Int,
  color: Color,
  options: Options,
) -> Bool {
  legend.is_patch(picture.bytes, picture.width, x, y, options.widest_stroke, color)
    and legend.is_vivid(color, options)
    and bar.has_color(color)
    and bar.tolerance == options.tolerance
    and matches.size == picture.size()
    and every index, found in matches {
      found is not :nowhere or not legend.is_colored(picture.bytes, index, color)
    }
}

fn find_blank(picture: Picture, has_page_color: [Bool], seeds: [Int]) -> List<Bool> {
  claim may_be_blank(picture, has_page_color, result)

  var is_blank = List.filled_by(picture.size(), index => not picture.is_opaque(index))
  var unseen = copy has_page_color
  for seed in seeds {
    invariant mask.is_within(unseen, has_page_color)
      and may_be_blank(picture, has_page_color, is_blank)

    for index in mask.take_region(edit unseen, picture.width, seed) { is_blank[index] = true }
  }

  is_blank
}

// Returns how far from the bar the page begins. The frame may be a stroke thick and blur beyond
// that, so this is where two outlines in a row first agree.
fn clearance(picture: Picture, bar: Bar, options: Options) -> Int {
  (stroke, noise) = (options.widest_stroke, options.noise())
  var inner: Color? = none
  for margin in stroke..=2 * stroke {
    outer = page_color(picture, outline(picture, bar.rect, margin), bar, noise)
    if inner is some(a) and outer is some(b) and a.is_near(b, noise) { return margin }
    inner = outer
  }

  stroke
}

// Returns one pixel of the region that has the most of these, if there is one. The others may be
// inside the frame of a plot that's close to the bar.
fn main_seed(picture: Picture, has_page_color: [Bool], seeds: [Int]) -> List<Int> {
  var unseen = copy has_page_color, main = List<Int>(), most = 0
  for seed in seeds {
    if not unseen[seed] { continue }
    before = seeds.count(index => unseen[index])
    _ = mask.take_region(edit unseen, picture.width, seed)
    share = before - seeds.count(index => unseen[index])
    if share > most { (main, most) = ([seed], share) }
  }

  main
}

// Returns the indexes of the pixels on the rectangle's edge, once it has grown by `margin`.
fn outline(picture: Picture, rect: Rect, margin: Int) -> List<Int> {
  (left, right) = (rect.x - margin, rect.x + rect.width - 1 + margin)
  (top, bottom) = (rect.y - margin, rect.y + rect.height - 1 + margin)
  var points = List<(Int, Int)>()
  for x in left..=right { points.extend([(x, top), (x, bottom)]) }
  for y in top + 1..bottom { points.extend([(left, y), (right, y)]) }
  points.filter_map(((x, y)) => picture.find(x, y))
}

// Returns the color that most of these pixels have, unless it's one of the bar's hues. Then the
// pixels are more likely to be data, as when a screenshot is cropped to the plot.
fn page_color(picture: Picture, indexes: [Int], bar: Bar, noise: Int) -> Color? {
  claim if result is some(page) { may_be_page(page, bar, noise) }

  colors = indexes.filter(index => picture.is_opaque(index)).map(index => picture.color(index))
  var counts = Map<Color, Int>()
  for color in colors { counts.increment(color) }
  commonest = (try counts.entry_list().max_by(entry => entry.value)).key
  has_majority = 2 * colors.count(color => color.is_near(commonest, noise)) > indexes.size
  if has_majority and may_be_page(commonest, bar, noise) { commonest } else { none }
}

// Flat data is within noise of the bar. A tint that's further off is a page, even if the tolerance
// would give it a value.
fn may_be_page(color: Color, bar: Bar, noise: Int) -> Bool {
  color.is_gray() or not bar.comes_near(color, min(noise, bar.tolerance))
}
