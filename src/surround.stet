// Finds a plain black, white or gray area that reaches all four sides of the picture. That's page,
// even if the bar is on a background of another color.

import ./color { Color }
import ./picture { Picture, sides }

// Returns the area's indexes, or none of them if there's no such area outside the page that's been
// found already. Two couldn't both reach every side without crossing.
pub fn find(picture: Picture, is_blank: [Bool], noise: Int) -> List<Int> {
  claim every index in result { picture.color(index).is_gray() }

  // An area is measured from its commonest color, and not from a speck of noise in it.
  var counts = Map<Color, Int>()
  for x in 0..picture.width { counts.increment(picture.color(x)) }
  seeds = List.filled_by(picture.width, x => x).sorted_by(x => -counts[picture.color(x)])

  var unseen = is_blank.map(flag => not flag)
  for seed in seeds {
    area = take_area(edit unseen, picture, seed, noise)
    if area.any(at => at % picture.width == 0)
        and area.any(at => at % picture.width == picture.width - 1)
        and area.any(at => at / picture.width == picture.height - 1) {
      return area
    }
  }

  []
}

// Clears the grays that are like the one at `seed` and are joined to it, and returns their indexes.
fn take_area(edit unseen: [Bool], picture: Picture, seed: Int, noise: Int) -> List<Int> {
  claim every index in result { picture.color(index).is_gray() }

  gray = picture.color(seed)
  if not gray.is_gray() or not replace(edit unseen[seed], false) { return [] }
  var area: List<Int> = [seed], done = 0
  while done < area.size {
    (x, y) = (area[done] % picture.width, area[done] / picture.width)
    done += 1
    for (dx, dy) in sides {
      next = picture.find(x + dx, y + dy) else continue
      color = picture.color(next)
      if color.is_gray() and color.is_near(gray, noise) and replace(edit unseen[next], false) {
        area.push(next)
      }
    }
  }

  area
}
