import random

test "in_squares agrees with trying every square" (seed: u32) {
  var rng = random.new(seed)
  (width, height, side) = (rng.between(1, 9), rng.between(1, 9), rng.between(1, 4))
  mask = List.filled_by(width * height, _ => rng.chance(0.85))

  var expected = List.filled(mask.size, false)
  for top in 0..=height - side {
    for left in 0..=width - side {
      square = List.filled_by(side * side, i => (top + i / side) * width + left + i % side)
      if square.all(at => mask[at]) {
        for at in square { expected[at] = true }
      }
    }
  }

  expect in_squares(mask, width, u8(side)) == expected
}

fn mask_of(rows: Str) -> List<Bool> { rows.replace(" ", "").bytes.map(cell => cell == '#') }

test "a mask grows by one pixel, without wrapping around a row's end" {
  expect grown(mask_of(".... ...# .... ...."), 4) == mask_of("..## ..## ..## ....")
}

test "a region doesn't cross a corner or wrap around a row's end" {
  var mask = mask_of("#.## #..# ##.# ..#.")
  expect take_region(edit mask, 4, 0).sorted() == [0, 4, 8, 9]
  expect take_region(edit mask, 4, 0) == []
  expect take_region(edit mask, 4, 11).sorted() == [2, 3, 7, 11]
}

test "longer steps cross a gap, but still don't wrap around a row's end" {
  var mask = mask_of("#.#...# #...... ...#..#")
  expect take_region(edit mask, 7, 0, steps_within(2)).sorted() == [0, 2, 7, 17]
}

test "a region stops at the pixels that don't belong, and leaves them flagged" {
  var mask = mask_of("#### ####")
  expect take_region_where(edit mask, 4, 2, picture.sides, at => at % 4 != 2) == []
  expect take_region_where(edit mask, 4, 0, picture.sides, at => at % 4 != 2).size == 4
  expect mask == mask_of("..## ..##")
}
