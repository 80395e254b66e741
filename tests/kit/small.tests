// The small chart that many tests begin with. Each row of its bar is 1 more than the one below.

import /heatmap { Cell, Reading, Rect, Tick }
import /src/color { Color, black, white }
import ./canvas { Canvas, grown }
import ./chart { Chart }
import ./color_maps { ColorMap }

pub const small_plot = Rect { x: 10, y: 20, width: 80, height: 72 }
pub const small_bar = Rect { x: 100, y: 10, width: 8, height: 101 }

pub const small_ticks: List<Tick> = [
  Tick { position: 90.0, value: 20.0 },
  Tick { position: 30.0, value: 80.0 },
]

// Has nothing drawn on it yet.
pub fn small_page(page: Color = white) -> Chart {
  Chart { canvas: Canvas(130, 120, page), plot: small_plot, bar: small_bar, ticks: small_ticks }
}

// `share` is given each pixel's x and y within the plot, and returns a number from 0 to 1.
pub fn small_chart(map: ColorMap, share: fn(Int, Int) -> F64, page: Color = white) -> Chart {
  var chart = small_page(page)
  chart.draw_plot((x, y) => map.color(share(x, y)))
  chart.canvas.fill(grown(small_bar, 1), black)
  chart.canvas.draw_gradient(small_bar, map)
  chart
}

// Rises from 0 at the plot's top left corner to 1 at the opposite one.
pub fn slope(x: Int, y: Int) -> F64 { F64(x + y) / F64(small_plot.width + small_plot.height - 2) }

pub fn plot_cell(reading: Reading, x: Int, y: Int) -> Cell {
  reading.cell(small_plot.x + x, small_plot.y + y) else panic("the plot is inside the picture")
}

// Whether the cell has the value for this share, to within the half that's half a pixel of the bar.
pub fn shows(cell: Cell, share: F64) -> Bool {
  cell is :value(value) and (value - 100.0 * share).abs() <= 0.5
}

// Expects each pixel of the plot that's been drawn over to be no data, and the rest to have values.
pub fn expect_data_except(reading: Reading, marks: [Rect], share: fn(Int, Int) -> F64) {
  for y in 0..small_plot.height {
    for x in 0..small_plot.width {
      cell = plot_cell(reading, x, y)
      is_marked = marks.any(mark => mark.has(small_plot.x + x, small_plot.y + y))
      expect if is_marked { cell is :not_data } else { shows(cell, share(x, y)) }
    }
  }
}
