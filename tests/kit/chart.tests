// The one way that the tests draw a chart and read it. The other files here draw the charts that
// several tests begin with, and each of those is a Chart too.

import /heatmap { Options, Palette, Reading, Rect, Tick }
import /src/color { Color, black, rgb, white }
import ./answers { cells_in, has_value, is_ambiguous, middle_of }
import ./canvas { Canvas, grown, rect }
import ./color_maps { ColorMap, to_byte }
import ./jpeg { Codec, saved_as_jpeg }

// A picture with a plot and an upright bar, and the ticks that a viewer would pass with it.
pub data Chart { canvas: Canvas, plot: Rect, bar: Rect, ticks: List<Tick> }

// The bar runs from 0 at its bottom edge to 100 at its top.
pub fn Chart.new(take canvas: Canvas, plot: Rect, bar: Rect) -> Chart {
  ticks: List<Tick> = [
    Tick { position: F64(bar.y) - 0.5, value: 100.0 },
    Tick { position: F64(bar.y + bar.height) - 0.5, value: 0.0 },
  ]

  Chart { canvas, plot, bar, ticks }
}

pub const full_plot = Rect { x: 50, y: 40, width: 480, height: 360 }
pub const full_bar = Rect { x: 560, y: 40, width: 20, height: 360 }

// A white page of 640 by 448.
pub fn Chart.full_size(bar: Rect = full_bar, plot: Rect = full_plot) -> Chart {
  Chart(Canvas(640, 448, white), plot, bar)
}

// The smallest white page that holds them, with room for a JPEG's blocks.
pub fn Chart.around(plot: Rect, bar: Rect) -> Chart {
  (right, bottom) = (bar.x + bar.width, max(plot.y + plot.height, bar.y + bar.height))
  Chart(Canvas((right + 12).round_up(16), (bottom + 8).round_up(16), white), plot, bar)
}

// Returns one row of the bar, counting from the bottom.
pub fn Chart.row(self, row: Int) -> Rect {
  rect(@bar.x, @bar.y + @bar.height - 1 - row, @bar.width, 1)
}

pub fn Chart.row_color(self, row: Int) -> Color { @canvas.color(@bar.x, @row(row).y) }

// `color` is given a share from 0 at the bottom to 1 at the top.
pub fn Chart.draw_bar(edit self, color: fn(F64) -> Color) {
  @canvas.fill(grown(@bar, 1), black)
  for row in 0..@bar.height {
    @canvas.fill(@row(row), color((F64(row) + 0.5) / F64(@bar.height)))
  }
}

// Draws the bar as a PDF viewer does, in soft-edged strips that let some of the page through.
pub fn Chart.draw_strips(edit self, strips: Int, page: Color, color: fn(F64) -> Color) {
  @canvas.fill(grown(@bar, 1), black)
  height = F64(@bar.height) / F64(strips)
  for row in 0..@bar.height {
    var levels = [F64(page.red), F64(page.green), F64(page.blue)]
    for strip in row * strips / @bar.height..((row + 1) * strips).ceil_div(@bar.height) {
      opacity = min(F64(strip + 1) * height, F64(row + 1)) - max(F64(strip) * height, F64(row))
      paint = color((F64(strip) + 0.5) / F64(strips))
      for i, level in [paint.red, paint.green, paint.blue] {
        levels[i] += opacity * (F64(level) - levels[i])
      }
    }

    @canvas.fill(@row(row), rgb(to_byte(levels[0]), to_byte(levels[1]), to_byte(levels[2])))
  }
}

// Draws evenly spaced tick marks right across the bar.
pub fn Chart.draw_marks(edit self, count: Int, ink: Color, thickness: Size = 1) {
  for mark in 1..=count {
    @canvas.fill(
      rect(@bar.x, @bar.y + @bar.height * mark / (count + 1), @bar.width, thickness),
      ink,
    )
  }
}

// `color` is given each pixel's x and y within the plot.
pub fn Chart.draw_plot(edit self, color: fn(Int, Int) -> Color) {
  @draw_cells(@plot.width, @plot.height, color)
}

// `color` is given each cell's column and row.
pub fn Chart.draw_cells(edit self, columns: Size, rows: Size, color: fn(Int, Int) -> Color) {
  @canvas.fill(grown(@plot, 1), black)
  for row in 0..rows {
    for column in 0..columns {
      @canvas.fill(@cell(columns, rows, column, row), color(column, row))
    }
  }
}

pub fn Chart.cell(self, columns: Size, rows: Size, column: Int, row: Int) -> Rect {
  (width, height) = (@plot.width / columns, @plot.height / rows)
  rect(@plot.x + column * width, @plot.y + row * height, width, height)
}

pub fn matrix_share(column: Int, row: Int) -> F64 {
  (F64((7 * column + 11 * row) % 20) + 0.5) / 20.0
}

// The scale is smooth if it has no bands.
pub fn Chart.draw_matrix(edit self, map: ColorMap, bands: Int? = none) {
  @draw_bar(share => map.stepped(share, bands))
  @draw_cells(8, 8, (column, row) => map.stepped(matrix_share(column, row), bands))
}

pub fn Chart.save_as_jpeg(edit self, quality: Int, codec: Codec = :alternating) {
  @canvas = saved_as_jpeg(@canvas, quality, codec)
}

// `drawn` is the rectangle that the viewer passes, if that isn't just the bar.
pub fn Chart.read(self, options: Options = Options {}, drawn: Rect? = none) -> Reading {
  Reading(@canvas.bytes, @canvas.width, @canvas.height, drawn else @bar, @ticks, options)
}

// Reads it with its ticks relabeled, so that it runs from 1 to 10,000.
pub fn Chart.read_logarithmic(self) -> Reading {
  ticks = @ticks.map(tick => Tick { ..tick, value: 10.0.pow(tick.value / 25.0) })
  Chart { ..self, ticks }.read(Options { spacing: :logarithmic })
}

pub fn Chart.repainted(self, reading: Reading, colors: [Color]? = none) -> Canvas {
  var after = copy @canvas
  match colors {
    some(own) => reading.repaint_with(edit after.bytes, Palette(own))
    none => reading.repaint(edit after.bytes)
  }

  after
}

// Expects the middle of each of the 8 by 8 cells to have its value, and that cell of the table too.
pub fn Chart.expect_values(self, reading: Reading, slack: F64, value: fn(Int, Int) -> F64) {
  cells = reading.table(@plot, 8, 8)
  for row in 0..8 {
    for column in 0..8 {
      expect middle_of(reading, @cell(8, 8, column, row)) is :value(found)
        and (found - value(column, row)).abs() <= slack
      expect has_value(cells.cell(column, row), value(column, row), slack)
    }
  }
}

// Expects the plot's middle to have this range, and the plot as a table of one cell too. No pixel
// may have a single value, unless it's beside the frame.
pub fn Chart.expect_range(self, low: F64, high: F64, slack: F64) {
  reading = @read()
  expect middle_of(reading, @plot) is :ambiguous(range)
    and (range.low - low).abs() <= slack
    and (range.high - high).abs() <= slack
  expect is_ambiguous(reading.table(@plot, 1, 1).cell(0, 0), low, high, slack)

  inside = rect(@plot.x + 16, @plot.y + 16, @plot.width - 32, @plot.height - 32)
  expect cells_in(reading, inside).all(cell => cell is not :value(_))
}

test "a bar's strips have the page between them" {
  var chart = Chart.full_size()
  chart.draw_strips(256, white, share => ColorMap.rd_yl_gn.color(share))
  expect [399, 398, 397].map(y => chart.canvas.color(570, y))
    == [rgb(166, 1, 38), rgb(189, 63, 90), rgb(182, 42, 71)]
}
