// Finds a plain black, white or gray area that reaches all four sides of the picture. That's page,
// even if the bar is on a background of another color.

import ./color { Color }
import ./mask
import ./picture { Picture, sides }

// Returns the area's indexes, or none of them if there's no such area outside the page that's been
// found already. Two couldn't both reach every side without crossing.
pub fn find(picture: Picture, is_blank: [Bool], noise: Int) -> List<Int> {
  claim every index in result { picture.color(index).is_gray() }

  // An area is measured from its commonest color, and not from a speck of noise in it.
  var counts = Map<Color, Int>()
  for x in 0..picture.width { counts.increment(picture.color(x)) }
  seeds = List.filled_by(picture.width, x => x).sorted_by(x => -counts[picture.color(x)])

  var unseen = is_blank.map(flag => not flag)
  for seed in seeds {
    area = take_area(edit unseen, picture, seed, noise)
    if area.any(at => at % picture.width == 0)
        and area.any(at => at % picture.width == picture.width - 1)
        and area.any(at => at / picture.width == picture.height - 1) {
      return area
    }
  }

  []
}

// Clears the grays that are like the one at `seed` and are joined to it, and returns their indexes.
fn take_area(edit unseen: [Bool], picture: Picture, seed: Int, noise: Int) -> List<Int> {
  claim every index in result { picture.color(index).is_gray() }

  gray = picture.color(seed)
  mask.take_region_where(edit unseen, picture.width, seed, sides, at => {
    picture.color(at).is_gray() and picture.color(at).is_near(gray, noise)
  })
}
