// Smooth bars with tick marks right across them, saved as JPEGs.

import ../src/color { black, white }
import ./scales { Scale, Sheet, matrix_share }

test "a matrix has its values in a JPEG whose bar has black or white marks" {
  var sheet = Sheet()
  sheet.draw_matrix(each(Scale.blues, :viridis))
  sheet.draw_marks(4, each(black, white))
  sheet.save_as_jpeg(each(75, 90))
  sheet.expect_values(sheet.read(), 2.0, (column, row) => 100.0 * matrix_share(column, row))
}
