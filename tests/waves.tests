// A full-size rainbow chart of rolling waves, with a frame around its plot and its bar.

import ../heatmap { Options, Reading, Rect, Tick }
import ../src/color { Color, black, white }
import ./kit/answers { cells_in }
import ./kit/canvas { Canvas, grown, rect }
import ./kit/chart { Chart }
import ./kit/color_maps { ColorMap }
import ./kit/outcome { Lie, Outcome }

// The scale is smooth if it has no steps.
pub data Waves { steps: Int?, plot: Rect, bar: Rect }

// Moving it up by `lift` puts its edges elsewhere in a JPEG's blocks.
pub fn Waves.new(steps: Int?, lift: Int = 0) -> Waves {
  Waves { steps, plot: rect(50, 40 - lift, 480, 360), bar: rect(560, 40 - lift, 20, 360) }
}

// Takes a pixel's x and y within the plot.
fn share_at(x: Int, y: Int) -> F64 {
  0.5 + 0.3 * (F64(x) / 55.0).sin() * (F64(y) / 45.0).cos() + 0.19 * (F64(x + y) / 90.0).sin()
}

fn Waves.color(self, share: F64) -> Color { ColorMap.rainbow.stepped(share, @steps) }

// Counts from the top.
pub fn Waves.row_color(self, row: Int) -> Color { @color((359.5 - F64(row)) / 360.0) }

pub fn Waves.draw(self) -> Canvas {
  var canvas = Canvas(640, 448, white)
  for area in [@plot, @bar] { canvas.fill(grown(area, 1), black) }
  for y in 0..360 {
    canvas.fill(rect(@bar.x, @bar.y + y, 20, 1), @row_color(y))
    for x in 0..480 {
      canvas.fill(rect(@plot.x + x, @plot.y + y, 1, 1), @color(share_at(x, y)))
    }
  }

  canvas
}

pub const white_square = rect(100, 100, 32, 32)
pub const top_square = rect(200, 100, 32, 32)
pub const bottom_square = rect(300, 100, 32, 32)

// Adds a square of missing data to the plot, and one in the color of each end of the bar.
pub fn Waves.draw_with_squares(self) -> Canvas {
  var canvas = @draw()
  canvas.fill(white_square, white)
  canvas.fill(top_square, @row_color(0))
  canvas.fill(bottom_square, @row_color(359))
  canvas
}

pub fn Waves.read_in(self, canvas: Canvas, area: Rect, lie: Lie) -> Outcome {
  Outcome(Chart(canvas, @plot, @bar), lie, drawn: area)
}

pub fn square_reads(outcome: Outcome, square: Rect, expected: F64, slack: F64) -> Bool {
  outcome.cell(square.x + 16, square.y + 16) is :value(value) and (value - expected).abs() <= slack
}

// Whether repainting has changed no pixel that's white in the picture as it was drawn.
pub fn keeps_white(outcome: Outcome, drawn: Canvas) -> Bool {
  every y in 0..drawn.height {
    every x in 0..drawn.width {
      drawn.pixel(x, y) != [255, 255, 255, 255]
        or outcome.after.pixel(x, y) == outcome.chart.canvas.pixel(x, y)
    }
  }
}

pub fn Waves.read(self, canvas: Canvas, tolerance: Int) -> Reading {
  ticks = [
    Tick { position: F64(@bar.y) - 0.5, value: 100.0 },
    Tick { position: F64(@bar.y) + 359.5, value: 0.0 },
  ]

  Reading(canvas.bytes, canvas.width, canvas.height, @bar, ticks, Options { tolerance })
}

// Expects no pixel of the plot to get a single value or the checker, and returns the percentage
// that get their own band's range, to within 1 at each end.
pub fn Waves.percent_in_band(self, canvas: Canvas, tolerance: Int) -> Int {
  steps = F64(@steps else panic("only a stepped scale has bands"))
  reading = @read(canvas, tolerance)
  var after = copy canvas, in_band = 0
  reading.repaint(edit after.bytes)
  for index, cell in cells_in(reading, @plot) {
    (x, y) = (index % 480, index / 480)
    expect cell is not :value(_)
    :ambiguous(range) = cell else continue
    painted = after.pixel(@plot.x + x, @plot.y + y)
    expect painted != [0, 0, 0, 255] and painted != [255, 255, 255, 255]

    low = (steps * share_at(x, y)).floor() * 100.0 / steps
    if max((range.low - low).abs(), (range.high - low - 100.0 / steps).abs()) <= 1.0 {
      in_band += 1
    }
  }

  100 * in_band / (480 * 360)
}
