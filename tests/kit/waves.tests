// A full-size rainbow chart of rolling waves, with a frame around its plot and its bar.

import /heatmap { Rect }
import /src/color { white }
import ./canvas { Canvas, rect }
import ./chart { Chart }
import ./color_maps { ColorMap }
import ./outcome { Outcome }

// The scale is smooth if it has no bands. Moving it up by `lift` puts its edges elsewhere in a
// JPEG's blocks.
pub fn waves_chart(bands: Int?, lift: Int = 0) -> Chart {
  var chart = Chart.full_size(rect(560, 40 - lift, 20, 360), rect(50, 40 - lift, 480, 360))
  chart.draw_bar(share => ColorMap.rainbow.stepped(share, bands))
  chart.draw_plot((x, y) => ColorMap.rainbow.stepped(share_at(x, y), bands))
  chart
}

// Takes a pixel's x and y within the plot.
fn share_at(x: Int, y: Int) -> F64 {
  0.5 + 0.3 * (F64(x) / 55.0).sin() * (F64(y) / 45.0).cos() + 0.19 * (F64(x + y) / 90.0).sin()
}

pub const white_square = rect(100, 100, 32, 32)
pub const top_square = rect(200, 100, 32, 32)
pub const bottom_square = rect(300, 100, 32, 32)

// Adds a square of missing data to the plot, and one in the color of each end of the bar.
pub fn waves_with_squares(bands: Int?) -> Chart {
  var chart = waves_chart(bands)
  chart.canvas.fill(white_square, white)
  chart.canvas.fill(top_square, chart.row_color(359))
  chart.canvas.fill(bottom_square, chart.row_color(0))
  chart
}

pub fn square_reads(outcome: Outcome, square: Rect, expected: F64, slack: F64) -> Bool {
  outcome.cell(square.x + 16, square.y + 16) is :value(value) and (value - expected).abs() <= slack
}

// Whether repainting has changed no pixel that's white in the picture as it was drawn.
pub fn keeps_white(outcome: Outcome, drawn: Canvas) -> Bool {
  every y in 0..drawn.height {
    every x in 0..drawn.width {
      drawn.pixel(x, y) != [255, 255, 255, 255]
        or outcome.after.pixel(x, y) == outcome.chart.canvas.pixel(x, y)
    }
  }
}
