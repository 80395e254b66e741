// Tables whose cells each have their number written in them, with little room to spare.

import random
import ../heatmap { Rect }
import ../src/color { Color, black, white }
import ./kit/canvas { Canvas, rect }
import ./kit/chance { scatter }
import ./kit/color_maps { ColorMap }
import ./kit/small { expect_data_except, small_chart, small_plot }

// Keeps clear of the white in the middle of the diverging scale, and of black and white at the
// ends.
fn share_of(x: Int, y: Int, width: Int, height: Int) -> F64 {
  share = scatter(x / width, y / height)
  if share < 0.5 { 0.15 + 0.3 * share } else { 0.55 + 0.3 * share }
}

// Fills each whole cell with digits, apart from `padding` all around. Returns their strokes.
fn write_numbers(
  edit canvas: Canvas,
  width: Size,
  height: Size,
  padding: Size,
  ink: Color,
  opacity: F64,
) -> List<Rect> {
  var strokes = List<Rect>()
  for top in small_plot.y..=small_plot.y + small_plot.height - height by height {
    for left in small_plot.x..=small_plot.x + small_plot.width - width by width {
      for x in left + padding..=left + width - padding - 5 by 6 {
        digit = rect(x, top + padding, 5, height - 2 * padding)
        strokes.append(canvas.draw_letter(digit, 1, ink, opacity))
      }
    }
  }

  strokes
}

test "white numbers that nearly fill their cells aren't data" {
  var chart = small_chart(:blue_white_red, (x, y) => share_of(x, y, 26, 16))
  strokes = write_numbers(edit chart.canvas, 26, 16, 3, white, 1.0)
  expect_data_except(chart.read(), strokes, (x, y) => share_of(x, y, 26, 16))
}

test "no writing in a cell is data, and the rest of the cell is" (seed: u32, is_white: Bool) {
  var rng = random.new(seed)
  map = [ColorMap.jet, :hot, :blue_white_red, :grays][rng.below(4)]
  (width, height) = ([16, 20, 40][rng.below(3)], [12, 18, 24][rng.below(3)])
  padding = max(rng.between(2, 4), (height - 14) / 2)
  var chart = small_chart(map, (x, y) => share_of(x, y, width, height))
  ink = if is_white { white } else { black }
  strokes = write_numbers(edit chart.canvas, width, height, padding, ink, 0.5 + 0.5 * rng.float())
  expect_data_except(chart.read(), strokes, (x, y) => share_of(x, y, width, height))
}

// Every third row of cells is paler, as in a table of genes.
fn thin_rows(x: Int, y: Int) -> F64 {
  if y / 2 % 3 == 0 { 0.4 } else { 0.1 + F64(x / 20) / 20.0 }
}

test "a thin row of cells between two others of one color isn't writing" {
  expect_data_except(
    small_chart(each(ColorMap.blue_white_red, :hot), thin_rows).read(),
    [],
    thin_rows,
  )
}
