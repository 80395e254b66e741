// Smooth bars that are drawn as many thin strips, with seams of the page between them.

import ../src/charts { rect }
import ../src/color { white }
import ./figure { cells_in }
import ./scales { Scale, Sheet, matrix_share }

test "a matrix has its values on a bar of strips" {
  scale = each(Scale.rainbow, :viridis, :rd_yl_gn)
  var sheet = Sheet()
  sheet.draw_matrix(scale)
  sheet.draw_strips(each(128, 256), white, share => scale.color(share))
  sheet.expect_values(sheet.read(), 1.0, (column, row) => 100.0 * matrix_share(column, row))
}

test "so has every color of a red, yellow and green scale, and neither plot nor bar is checker" {
  var sheet = Sheet()
  sheet.draw_strips(256, white, share => Scale.rd_yl_gn.color(share))
  sheet.draw_cells(480, 1, (x, _) => Scale.rd_yl_gn.color((F64(x) + 0.5) / 480.0))
  reading = sheet.read()
  for at, cell in cells_in(reading, rect(66, 56, 448, 328)) {
    expect cell is :value(value) and (value - (F64(16 + at % 448) + 0.5) / 4.8).abs() <= 2.0
  }

  expect cells_in(reading, sheet.bar).all(cell => cell is :value(_))
}
