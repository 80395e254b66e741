// Pictures with two backgrounds.

import ../heatmap { Reading }
import ../src/charts { Canvas, rect }
import ../src/color { Color, black, white }
import ./scales { Scale, Sheet, gray, matrix_share, middle_of, pick }
import ./stepped { grown }

// Expects nothing outside the two frames to be data, or to be changed.
fn Sheet.expect_page_alone(self, reading: Reading) {
  (after, frames) = (@repainted(reading), [grown(@plot, 1), grown(@bar, 1)])
  for y in 0..@canvas.height {
    for x in 0..@canvas.width {
      if frames.any(frame => frame.has(x, y)) { continue }
      expect reading.cell(x, y) == :not_data and after.pixel(x, y) == @canvas.pixel(x, y)
    }
  }
}

// Draws the matrix with one cell in a color of the page's, and expects that to keep its value.
fn expect_only_matrix(take page: Sheet, scale: Scale, odd: Color, value: F64) {
  var sheet = page
  sheet.draw_matrix(scale)
  sheet.canvas.fill(sheet.cell(8, 8, 2, 1), odd)
  reading = sheet.read()
  sheet.expect_page_alone(reading)
  sheet.expect_values(reading, 0.5, (column, row) => {
    if (column, row) == (2, 1) { value } else { 100.0 * matrix_share(column, row) }
  })

  sheet.save_as_jpeg(90)
  expect sheet.read().cell(5, 5) == :not_data
}

test "a white page is left alone when there's a gray panel behind the bar" {
  var sheet = Sheet()
  sheet.canvas.fill(rect(545, 25, 70, 390), gray(238))
  expect_only_matrix(sheet, :blue_to_red, white, 50.0)
}

test "so is a viewer's black or gray surround" {
  (scale, surround, odd, value) =
    each((Scale.hot, black, black, 0.0), (Scale.rd_bu, gray(245), gray(247), 50.0))
  var sheet = Sheet { ..Sheet(), canvas: Canvas(640, 448, surround) }
  sheet.canvas.fill(rect(16, 16, 608, 416), white)
  expect_only_matrix(sheet, scale, odd, value)
}
