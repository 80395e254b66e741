// Why a patch of one color is a surface.

part of surfaces

// Whether a pixel's eight neighbors all have its color.
spec fn is_flat(picture: Picture, at: Int) -> Bool {
  any color: Color {
    is_flat_row(picture, at - picture.width, color)
      and is_flat_row(picture, at, color)
      and is_flat_row(picture, at + picture.width, color)
  }
}

spec fn is_flat_row(picture: Picture, at: Int, color: Color) -> Bool {
  legend.is_colored(picture.bytes, at - 1, color)
    and legend.is_colored(picture.bytes, at, color)
    and legend.is_colored(picture.bytes, at + 1, color)
}

// Whether each such pixel is flagged, up to this row and column.
spec fn flags_flat_pixels(picture: Picture, flags: [Bool], row: Int, column: Int) -> Bool {
  every y in 1..row + 1 {
    every x in 1..picture.width - 1 {
      if (y < row or x < column) and is_flat(picture, y * picture.width + x) {
        flags.get(y * picture.width + x) == true
      }
    }
  }
}

proof fn a_patch_is_smooth(
  picture: Picture,
  is_smooth: [Bool],
  x: Int,
  y: Int,
  reach: StrokeWidth,
  color: Color,
) {
  require flags_flat_pixels(picture, is_smooth, picture.height - 1, 0)
  require legend.is_patch(picture.bytes, picture.width, x, y, reach, color)

  claim mask.has_square(is_smooth, picture.width, x, y, reach - 1)

  width = picture.width
  prove every row in y + 2 - reach..=y {
    every column in x + 2 - reach..=x { is_flat(picture, row * width + column) }
  } by {
    a_row_is_flat(picture, x, y, reach, color, row - 1, column)
    a_row_is_flat(picture, x, y, reach, color, row + 1, column)
  }
}

proof fn a_row_is_flat(
  picture: Picture,
  x: Int,
  y: Int,
  reach: Int,
  color: Color,
  row: Int,
  column: Int,
) {
  require legend.is_patch(picture.bytes, picture.width, x, y, reach, color)
  require y - reach <= row <= y + reach, x - reach < column < x + reach

  claim is_flat_row(picture, row * picture.width + column, color)
}
