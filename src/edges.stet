// Finds the seams where two flat areas were blended, as they are when a chart is drawn off the
// pixel grid or is scaled. Such a blend may happen to be on the bar, at a value that neither area
// has.

import ./color { Color }
import ./options { Options }
import ./picture { Picture }

// How far a pixel may be from the flat area on either side, in a seam of one or two pixels.
const distances = [(1, 1), (1, 2), (2, 1)]

const neighbors = [(1, 0), (1, 1), (0, 1), (-1, 1), (-1, 0), (-1, -1), (0, -1), (1, -1)]

pub fn is_blended_edge(picture: Picture, x: Int, y: Int, options: Options) -> Bool {
  is_seam_across(picture, x, y, 1, 0, options) or is_seam_across(picture, x, y, 0, 1, options)
}

fn is_seam_across(picture: Picture, x: Int, y: Int, dx: Int, dy: Int, options: Options) -> Bool {
  color = picture.color(picture.index(x, y))
  (noise, contrast) = (options.noise(), options.contrast())

  // A pixel that's like its neighbor belongs to an area, even if that's only two pixels wide.
  for side in [-1, 1] {
    neighbor = picture.find(x + side * dx, y + side * dy) else return false
    if picture.color(neighbor).is_near(color, noise) { return false }
  }

  for (back, ahead) in distances {
    before = flat_color(picture, x - back * dx, y - back * dy, -dx, -dy, noise) else continue
    after = flat_color(picture, x + ahead * dx, y + ahead * dy, dx, dy, noise) else continue
    stands_out = not color.is_near(before, contrast) and not color.is_near(after, contrast)
    if stands_out and color.is_blend(before, after, noise) { return true }
  }

  false
}

// Noise makes two pixels in a row alike quite often, but seldom three.
const flat_length = 3

// Returns a pixel's color, if the next few in one direction have it too.
fn flat_color(picture: Picture, x: Int, y: Int, dx: Int, dy: Int, noise: Int) -> Color? {
  color = picture.color(try picture.find(x, y))
  for distance in 1..flat_length {
    next = try picture.find(x + distance * dx, y + distance * dy)
    if not picture.color(next).is_near(color, noise / 2) { return none }
  }

  color
}

// Returns the indexes of the gray pixels where ink fades into the page, as it does outside a frame
// that's drawn off the pixel grid. `is_data` has what's been judged so far.
pub fn find_fringes(
  picture: Picture,
  is_blank: [Bool],
  is_data: [Bool],
  options: Options,
) -> List<Int> {
  claim every index in result { picture.color(index).is_gray() }

  var fringes = List<Int>()
  for index, flag in is_data {
    if flag
        and picture.color(index).is_gray()
        and is_fringe(picture, is_blank, is_data, index, options) {
      fringes.push(index)
    }
  }

  fringes
}

fn is_fringe(
  picture: Picture,
  is_blank: [Bool],
  is_data: [Bool],
  index: Int,
  options: Options,
) -> Bool {
  (x, y) = (index % picture.width, index / picture.width)
  neighbors.any(((dx, dy)) => {
    picture.find(x + dx, y + dy) is some(page)
      and is_blank[page]
      and picture.find(x - dx, y - dy) is some(ink)
      and not is_blank[ink]
      and not is_data[ink]
      and picture.color(index).is_blend(picture.color(page), picture.color(ink), options.noise())
  })
}
