// Finds the titles and labels on the page, which are small islands in it.

import ./color { Color }
import ./legend
import ./mask
import ./options { Options }
import ./page { Page }
import ./picture { Picture }

// A letter is at most this many times as tall as its strokes are wide.
const strokes_per_letter = 16

// Flags the islands in the page that are letters, with the holes in them.
pub fn find(picture: Picture, page: Page, options: Options) -> List<Bool> {
  claim result.size == page.is_blank.size
  claim every x: Int {
    every y: Int {
      if mask.has_square(page.may_be_data, picture.width, x, y, options.widest_stroke + 1)
          and result.get(y * picture.width + x) == true {
        is_gray_at(picture, y * picture.width + x)
      }
    }
  }

  is_broad = mask.in_squares(page.may_be_data, picture.width, u8(options.widest_stroke + 1))
  var unseen = page.is_blank.map(flag => not flag)
  var is_lettering = List.filled(page.is_blank.size, false)
  is_body = mask.in_squares(unseen, picture.width, u8(options.widest_stroke + 1))
  for seed in 0..unseen.size {
    if not unseen[seed] { continue }
    island = mask.take_region(edit unseen, picture.width, seed)
    if is_letter(picture, island, is_broad, options)
        and not is_ticked_plot(picture, island, is_body, is_broad, options) {
      for index in island { is_lettering[index] = true }
    }
  }

  is_lettering
}

// An island may also be a whole plot, or a cell that gaps set apart from the others.
fn is_letter(picture: Picture, island: [Int], is_broad: [Bool], options: Options) -> Bool {
  claim if result {
    every at in island { may_be_letter(picture, is_broad, at) }
  }

  (width, height) = mask.extent(island, picture.width)
  if min(width, height) > strokes_per_letter * options.widest_stroke { return false }
  if not island.any(index => is_broad[index]) { return true }

  // A bold gray letter is broad too, but it doesn't fill its box as a gray cell does.
  is_gray = island.all(index => not is_broad[index] or picture.color(index).is_gray())
  is_gray and not fills_box(island, picture.width)
}

// Whether an island is a box that's mostly data and is broader than a bold letter's stem, apart
// from a few tick marks. Its body leaves those out, and takes in any data that has the page's
// color.
fn is_ticked_plot(
  picture: Picture,
  island: [Int],
  is_body: [Bool],
  is_broad: [Bool],
  options: Options,
) -> Bool {
  body = island.filter(index => is_body[index])
  if 100 * body.size < 85 * island.size { return false }
  if 2 * body.count(index => is_broad[index]) <= body.size { return false }
  (width, height) = mask.extent(body, picture.width)
  min(width, height) > 2 * options.widest_stroke and fills_box(body, picture.width)
}

fn fills_box(indexes: [Int], picture_width: Size) -> Bool {
  (width, height) = mask.extent(indexes, picture_width)
  100 * indexes.size >= 98 * width * height
}

spec fn may_be_letter(picture: Picture, is_broad: [Bool], at: Int) -> Bool {
  is_broad.get(at) != true or is_gray_at(picture, at)
}

spec fn is_gray_at(picture: Picture, at: Int) -> Bool {
  every color: Color {
    not (legend.is_colored(picture.bytes, at, color) and legend.is_hue(color, 8))
  }
}
