// The full-size charts that the tests of tables and of colors begin with.

import /heatmap { Rect }
import /src/color { black, white }
import ./canvas { rect }
import ./chart { Chart, matrix_share }
import ./color_maps { ColorMap }

// Draws a rainbow matrix that has one cell missing.
pub fn table_chart(bands: Int? = none) -> Chart {
  var chart = Chart.full_size()
  chart.draw_matrix(:rainbow, bands)
  chart.canvas.fill(chart.cell(8, 8, 2, 1), white)
  chart
}

// Returns the value of one of its cells, or none for the one that's missing.
pub fn true_value(column: Int, row: Int) -> F64? {
  if (column, row) == (2, 1) { none } else { 100.0 * matrix_share(column, row) }
}

// Draws that table with a label and grid lines in each cell.
pub fn inked_table(bands: Int? = none) -> Chart {
  var chart = table_chart(bands)
  for at in 0..64 {
    Rect { x, y, width, height } = chart.cell(8, 8, at % 8, at / 8)
    for mark in [rect(x + 15, y + 21, 30, 2), rect(x + 29, y + 12, 2, 20)] {
      chart.canvas.fill(mark, black)
    }

    for line in [rect(x, y, width, 1), rect(x, y, 1, height)] { chart.canvas.fill(line, white) }
  }

  chart
}

// Draws a plot of equal columns, one for each share.
pub fn columns_chart(map: ColorMap, shares: [F64]) -> Chart {
  var chart = Chart.full_size()
  chart.draw_bar(share => map.color(share))
  chart.draw_cells(shares.size, 1, (column, _) => map.color(shares[column]))
  chart
}
