// Shapes in a mask, which has a flag for each pixel, row by row.

part proofs/mask

import ./picture

// Whether each pixel that's flagged in one mask is flagged in the other.
pub spec fn is_within(inner: [Bool], outer: [Bool]) -> Bool {
  inner.size == outer.size and every at, flag in inner { outer[at] or not flag }
}

// Whether the square that has its bottom right corner at x and y is all flagged.
pub spec fn has_square(mask: [Bool], width: Size, x: Int, y: Int, side: Int) -> Bool {
  1 <= side <= min(x, y) + 1 and x < width and every row in y + 1 - side..=y {
    every column in x + 1 - side..=x { mask.get(row * width + column) == true }
  }
}

pub fn of_indexes(indexes: [Int], size: Size) -> List<Bool> {
  var mask = List.filled(size, false)
  for at in indexes { mask[at] = true }
  mask
}

// Flags the pixels that are in some square of flagged pixels that has this side.
pub fn in_squares(mask: [Bool], width: Size, side: u8) -> List<Bool> {
  claim result.size == mask.size
  claim every x: Int {
    every y: Int {
      if has_square(mask, width, x, y, side) { result.get(y * width + x) == true }
    }
  }

  var sides = corner_sides(mask, width, side)
  prove every x: Int {
    every y: Int {
      if has_square(mask, width, x, y, side) { sides.get(y * width + x) == side }
    }
  } by {
    a_square_is_found(mask, width, side, x, y, side)
  }

  // Work out how much further up and to the left a whole square reaches from each pixel.
  spec corners = sides
  for y in reverse 0..mask.size / width {
    invariant keeps_corners(corners, sides, side)

    for x in reverse 0..width {
      at = y * width + x
      if sides[at] == side or sides[at] == 0 { continue }
      (has_right, has_below) = (x + 1 < width, at + width < mask.size)
      var reach: u8 = 1
      if has_right { reach = max(reach, sides[at + 1]) }
      if has_below { reach = max(reach, sides[at + width]) }
      if has_right and has_below { reach = max(reach, sides[at + width + 1]) }
      sides[at] = reach - 1
    }
  }

  sides.map(reach => reach > 0)
}

// Returns the side of the largest square whose bottom right corner is at each pixel, up to `side`.
fn corner_sides(mask: [Bool], width: Size, side: u8) -> List<u8> {
  require width > 0, side > 0

  claim result.size == mask.size
  claim every at, found in result { found == corner_side(mask, width, side, at) }

  var sides = List.filled(mask.size, u8(0)), x = 0
  for at, is_flagged in mask {
    invariant sides.size == mask.size and x == at % width

    if is_flagged {
      smallest = if at < width or x == 0 {
        u8(0)
      } else {
        min(sides[at - 1], min(sides[at - width], sides[at - width - 1]))
      }

      sides[at] = min(smallest, side - 1) + 1
    }

    x = if x + 1 == width { 0 } else { x + 1 }
  }

  sides
}

// Flags the pixels that are flagged or touch one that is, even by a corner.
pub fn grown(mask: [Bool], width: Size) -> List<Bool> {
  claim is_within(mask, result)

  var wider = copy mask
  for row in 0..mask.size by width {
    invariant is_within(mask, wider)

    for at in row + 1..row + width {
      wider[at] |= mask[at - 1]
      wider[at - 1] |= mask[at]
    }
  }

  List.filled_by(
    mask.size,
    at => wider[at] or wider.get(at - width) == true or wider.get(at + width) == true,
  )
}

// Clears the flagged pixels that are joined to `seed` by these steps, and returns their indexes.
pub fn take_region(
  edit mask: [Bool],
  width: Size,
  seed: Int,
  steps: [(Int, Int)] = picture.sides,
) -> List<Int> {
  claim is_taken_from(old mask, mask, result)

  take_region_where(edit mask, width, seed, steps, _ => true)
}

// Does the same, but only through the pixels that belong.
pub fn take_region_where(
  edit mask: [Bool],
  width: Size,
  seed: Int,
  steps: [(Int, Int)],
  belongs: pure fn(Int) -> Bool,
) -> List<Int> {
  claim is_taken_from(old mask, mask, result)
  claim every at in result { belongs(at) }

  if not belongs(seed) or not replace(edit mask[seed], false) { return [] }
  var region: List<Int> = [seed], done = 0
  while done < region.size {
    (at, x) = (region[done], region[done] % width)
    done += 1
    for (dx, dy) in steps {
      next = at + dy * width + dx
      if mask.get(next) == true and 0 <= x + dx < width and belongs(next) {
        mask[next] = false
        region.push(next)
      }
    }
  }

  region
}

// Returns the steps from a pixel to all those that are at most `reach` away, even diagonally.
pub fn steps_within(reach: Int) -> List<(Int, Int)> {
  side = 2 * reach + 1
  List.filled_by(side * side, i => (i % side - reach, i / side - reach))
}

// Whether the region's pixels were all flagged before, and nothing has been flagged since.
pub spec fn is_taken_from(before: [Bool], after: [Bool], region: [Int]) -> Bool {
  is_within(after, before) and every at in region { before.get(at) == true }
}

// Returns the width and height of the box around some pixels.
pub fn extent(indexes: [Int], picture_width: Size) -> (Int, Int) {
  var left = Int.max_value(), right = 0, top = Int.max_value(), bottom = 0
  for index in indexes {
    (x, y) = (index % picture_width, index / picture_width)
    (left, right, top, bottom) = (min(left, x), max(right, x), min(top, y), max(bottom, y))
  }

  (right - left + 1, bottom - top + 1)
}
