// Pictures with two backgrounds.

import random
import ../heatmap { Reading }
import ../src/color { Color, black, white }
import ./kit/canvas { Canvas, grown, rect }
import ./kit/color_maps { ColorMap, gray }
import ./scales { Sheet, matrix_share, middle_of, pick }

// Expects nothing outside the two frames to be data, or to be changed.
fn Sheet.expect_page_alone(self, reading: Reading) {
  (after, frames) = (@repainted(reading), [grown(@plot, 1), grown(@bar, 1)])
  for y in 0..@canvas.height {
    for x in 0..@canvas.width {
      if frames.any(frame => frame.has(x, y)) { continue }
      expect reading.cell(x, y) == :not_data and after.pixel(x, y) == @canvas.pixel(x, y)
    }
  }
}

// Draws the matrix with one cell in a color of the page's, and expects that to keep its value.
fn expect_only_matrix(take page: Sheet, map: ColorMap, odd: Color, value: F64) {
  var sheet = page
  sheet.draw_matrix(map)
  sheet.canvas.fill(sheet.cell(8, 8, 2, 1), odd)
  reading = sheet.read()
  sheet.expect_page_alone(reading)
  sheet.expect_values(reading, 0.5, (column, row) => {
    if (column, row) == (2, 1) { value } else { 100.0 * matrix_share(column, row) }
  })

  sheet.save_as_jpeg(90)
  expect sheet.read().cell(5, 5) == :not_data
}

test "a white page is left alone when there's a gray panel behind the bar" {
  var sheet = Sheet()
  sheet.canvas.fill(rect(545, 25, 70, 390), gray(238))
  expect_only_matrix(sheet, :blue_to_red, white, 50.0)
}

test "so is a viewer's black or gray surround" {
  (map, surround, odd, value) =
    each((ColorMap.hot, black, black, 0.0), (ColorMap.rd_bu, gray(245), gray(247), 50.0))
  var sheet = Sheet { ..Sheet(), canvas: Canvas(640, 448, surround) }
  sheet.canvas.fill(rect(16, 16, 608, 416), white)
  expect_only_matrix(sheet, map, odd, value)
}

test "any plain gray that reaches all four sides is page, and is data inside the frame" (
  seed: u32,
  level: u8,
) {
  var rng = random.new(seed)
  outer = pick(edit rng, [0, 255, Int(level)])
  inner = gray(u8(40 + (outer + rng.between(-20, 150)) % 216))
  if inner.is_near(gray(u8(outer)), 12) { return }

  // The other background is behind the whole figure, or just behind the bar. It may run off the
  // picture, and so hide most of one side.
  var sheet = Sheet {
    canvas: Canvas(130, 130, gray(u8(outer))),
    plot: rect(20, 25, 50, 80),
    bar: rect(92, 25, 8, 80),
  }

  left = if outer < 20 { 14 } else { pick(edit rng, [14, 80]) }
  (top, right) = (rng.between(0, 12), pick(edit rng, [112, 125, 130]))
  sheet.canvas.fill(rect(left, max(top, right - 129), right - left, 110), inner)
  sheet.draw_bar(share => ColorMap.grays.color(share))
  sheet.draw_cells(1, 1, (_, _) => gray(u8(outer)))

  reading = sheet.read()
  sheet.expect_page_alone(reading)
  expect middle_of(reading, sheet.plot) is :value(value)
    and (value - F64(outer) / 2.55).abs() <= 1.0
}

test "a gray area that misses one side isn't page" {
  var sheet = Sheet {
    canvas: Canvas(130, 130, white),
    plot: rect(0, 0, 70, 130),
    bar: rect(92, 25, 8, 80),
  }

  sheet.canvas.fill(sheet.plot, gray(102))
  sheet.draw_bar(share => ColorMap.grays.color(share))
  expect middle_of(sheet.read(), sheet.plot) is :value(value) and (value - 40.0).abs() <= 0.5
}
