// Bars that end in a triangle, with a rectangle that takes in some or all of it.

import ../heatmap { Rect }
import ../src/charts { Canvas, rect }
import ../src/color { Color, black, rgb, white }
import ./jpeg { Codec, saved_as_jpeg }
import ./stepped { Lie }
import ./waves { Waves, bottom_square, keeps_white, square_reads, top_square, white_square }

const magenta = rgb(255, 0, 255)

type End = top | bottom

data Point { end: End, length: Size, color: Color }

// Draws a point in place of the frame's end, with an outline if the bar has a frame.
fn Point.draw(self, edit canvas: Canvas, bar: Rect, page: Color, frame: Color?) {
  for distance in 1..=@length {
    y = if @end is :top { bar.y - distance } else { bar.y + bar.height - 1 + distance }
    inset = distance * bar.width / (2 * @length)
    row = rect(bar.x + inset, y, bar.width - 2 * inset, 1)
    canvas.fill(rect(bar.x - 1, y, bar.width + 2, 1), page)
    if frame is some(ink) { canvas.fill(rect(row.x - 1, y, row.width + 2, 1), ink) }
    canvas.fill(row, @color)
  }
}

// The top point and its square have the top row's color, unless they're given another.
fn pointed(chart: Waves, over: Color? = none) -> Canvas {
  var canvas = chart.draw_with_squares()
  color = over else chart.row_color(0)
  canvas.fill(top_square, color)
  Point { end: :top, length: 20, color }.draw(edit canvas, chart.bar, white, black)
  Point { end: :bottom, length: 20, color: chart.row_color(359) }.draw(
    edit canvas,
    chart.bar,
    white,
    black,
  )
  canvas
}

const whole_bar = rect(559, 20, 22, 400)
const around_points: List<Rect> = [whole_bar, rect(557, 17, 26, 406), rect(559, 26, 22, 388)]

test "the page beside a bar's points isn't data, and its ends keep their values" {
  (chart, top, bottom) = each((Waves(none), 99.86, 0.14), (Waves(25), 98.06, 1.94))
  canvas = pointed(chart)
  outcome = chart.read_in(canvas, each(around_points), each(Lie.all))
  expect outcome.leaves_alone(white_square) and keeps_white(outcome, canvas)
  expect square_reads(outcome, top_square, top, 0.56)
  expect square_reads(outcome, bottom_square, bottom, 0.56)
  expect outcome.after.pixel(570, 35) == outcome.after.pixel(216, 116)
  expect outcome.after.pixel(570, 35) != canvas.pixel(570, 35)
}

test "a color that only a point has isn't data" {
  chart = Waves(none)
  canvas = pointed(chart, magenta)
  outcome = chart.read_in(canvas, each(around_points + [chart.bar]), each(Lie.all))
  expect outcome.leaves_alone(top_square) and outcome.leaves_alone(rect(550, 10, 40, 30))
  expect keeps_white(outcome, canvas) and square_reads(outcome, bottom_square, 0.14, 0.56)
}

test "a JPEG's points are left out too" {
  chart = Waves(none)
  canvas = saved_as_jpeg(pointed(chart), 90, each(Codec.rounding, :alternating))
  outcome = chart.read_in(canvas, whole_bar, each(Lie.all))
  expect outcome.leaves_alone(white_square)
  expect square_reads(outcome, top_square, 99.72, 0.56)
  expect square_reads(outcome, bottom_square, 0.14, 0.56)
}
