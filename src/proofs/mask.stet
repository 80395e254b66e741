// Why `in_squares` finds the corner of every whole square.

part of mask

spec fn keeps_corners(before: [u8], after: [u8], side: u8) -> Bool {
  after.size == before.size and every at, found in before { found != side or after[at] == side }
}

spec fn corner_side(mask: [Bool], width: Size, most: u8, at: Int) -> Int {
  decreases max(at, 0)

  claim 0 <= result <= most

  if width == 0 or most == 0 or mask.get(at) != true { return 0 }
  if at < width or at % width == 0 { return 1 }
  left = corner_side(mask, width, most, at - 1)
  above = corner_side(mask, width, most, at - width)
  diagonal = corner_side(mask, width, most, at - width - 1)
  min(min(left, min(above, diagonal)) + 1, most)
}

proof fn a_square_is_found(mask: [Bool], width: Size, most: u8, x: Int, y: Int, side: Int) {
  require side <= most, has_square(mask, width, x, y, side)
  decreases side

  claim mask.get(y * width + x) == true and corner_side(mask, width, most, y * width + x) >= side

  if side > 1 {
    a_square_is_found(mask, width, most, x - 1, y, side - 1)
    a_square_is_found(mask, width, most, x, y - 1, side - 1)
    a_square_is_found(mask, width, most, x - 1, y - 1, side - 1)
  }
}
