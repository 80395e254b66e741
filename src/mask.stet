// Shapes in a mask, which has a flag for each pixel, row by row.

// Flags the pixels that are in some square of flagged pixels that has this side.
pub fn in_squares(mask: [Bool], width: Size, side: u8) -> List<Bool> {
  // First, the side of the largest square whose bottom right corner is at each pixel.
  var sides = List.filled(mask.size, u8(0))
  for row in 0..mask.size by width {
    for x in 0..width {
      at = row + x
      if not mask[at] { continue }
      smallest = if row == 0 or x == 0 {
        u8(0)
      } else {
        min(sides[at - 1], min(sides[at - width], sides[at - width - 1]))
      }

      sides[at] = min(smallest, side - 1) + 1
    }
  }

  // Then, how much further up and to the left a whole square reaches from each pixel.
  for y in reverse 0..mask.size / width {
    for x in reverse 0..width {
      at = y * width + x
      if sides[at] == side { continue }
      (has_right, has_below) = (x + 1 < width, at + width < mask.size)
      var reach: u8 = 1
      if has_right { reach = max(reach, sides[at + 1]) }
      if has_below { reach = max(reach, sides[at + width]) }
      if has_right and has_below { reach = max(reach, sides[at + width + 1]) }
      sides[at] = reach - 1
    }
  }

  sides.map(reach => reach > 0)
}

// Flags the pixels that are flagged or touch one that is, even by a corner.
pub fn grown(mask: [Bool], width: Size) -> List<Bool> {
  var wider = copy mask
  for row in 0..mask.size by width {
    for at in row + 1..row + width {
      wider[at] |= mask[at - 1]
      wider[at - 1] |= mask[at]
    }
  }

  List.filled_by(
    mask.size,
    at => wider[at] or wider.get(at - width) == true or wider.get(at + width) == true,
  )
}

// Clears the flagged pixels that are joined to `seed` side by side, and returns their indexes.
pub fn take_region(edit mask: [Bool], width: Size, seed: Int) -> List<Int> {
  var region = List<Int>(), done = 0
  take_pixel(edit mask, edit region, seed)
  while done < region.size {
    at = region[done]
    done += 1
    x = at % width
    if x > 0 { take_pixel(edit mask, edit region, at - 1) }
    if x + 1 < width { take_pixel(edit mask, edit region, at + 1) }
    if at >= width { take_pixel(edit mask, edit region, at - width) }
    if at + width < mask.size { take_pixel(edit mask, edit region, at + width) }
  }

  region
}

fn take_pixel(edit mask: [Bool], edit region: List<Int>, at: Int) {
  if replace(edit mask[at], false) { region.push(at) }
}
