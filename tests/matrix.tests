// The charts that the tests of tables begin with. Most have 8 by 8 cells, of which one is missing.

import ../heatmap { Options, Range, Reading, Rect, Table, TableCell, Tick }
import ../src/color { Color, black, white }
import ./kit/canvas { Canvas, grown, rect }
import ./kit/color_maps { ColorMap, band_middle }

pub const plot = Rect { x: 50, y: 40, width: 480, height: 360 }
pub const bar = Rect { x: 560, y: 40, width: 20, height: 360 }

pub fn rainbow(share: F64) -> Color { ColorMap.rainbow.color(share) }

pub fn ten_steps(share: F64) -> Color { ColorMap.rainbow.color(band_middle(share, 10)) }

// Draws a plot of equal columns, one for each share.
pub fn draw_columns(shares: [F64], color: fn(F64) -> Color) -> Canvas {
  var canvas = Canvas(640, 448, white)
  for area in [plot, bar] { canvas.fill(grown(area, 1), black) }
  for row in 0..360 {
    canvas.fill(rect(bar.x, bar.y + row, 20, 1), color((359.5 - F64(row)) / 360.0))
  }

  width = plot.width / shares.size
  for at, share in shares {
    canvas.fill(rect(plot.x + at * width, plot.y, width, plot.height), color(share))
  }

  canvas
}

// Returns a cell's true value, or none for the one that's missing.
pub fn true_value(column: Int, row: Int) -> F64? {
  if (column, row) == (2, 1) { none } else { 5.0 * (F64((7 * column + 11 * row) % 20) + 0.5) }
}

pub fn draw_matrix(color: fn(F64) -> Color) -> Canvas {
  var canvas = draw_columns([0.0], color)
  for at in 0..64 {
    shade = if true_value(at % 8, at / 8) is some(value) { color(value / 100.0) } else { white }
    canvas.fill(in_cell(at, rect(0, 0, 60, 45)), shade)
  }

  canvas
}

// Adds a label and grid lines to each cell.
pub fn inked(take matrix: Canvas) -> Canvas {
  var canvas = matrix
  for at in 0..64 {
    for mark in [rect(15, 21, 30, 2), rect(29, 12, 2, 20)] { canvas.fill(in_cell(at, mark), black) }
    for line in [rect(0, 0, 60, 1), rect(0, 0, 1, 45)] { canvas.fill(in_cell(at, line), white) }
  }

  canvas
}

fn in_cell(at: Int, area: Rect) -> Rect {
  Rect { ..area, x: plot.x + 60 * (at % 8) + area.x, y: plot.y + 45 * (at / 8) + area.y }
}

pub fn read(canvas: Canvas, options: Options = Options {}, drawn: Rect = bar) -> Reading {
  (top, bottom) = if options.spacing is :logarithmic { (10_000.0, 1.0) } else { (100.0, 0.0) }
  ticks = [Tick { position: 39.5, value: top }, Tick { position: 399.5, value: bottom }]
  Reading(canvas.bytes, canvas.width, canvas.height, drawn, ticks, options)
}

pub fn has_value(cell: TableCell?, expected: F64, slack: F64 = 0.15) -> Bool {
  cell is some(:value(value)) and (value - expected).abs() <= slack
}

pub fn is_ambiguous(cell: TableCell?, low: F64, high: F64, slack: F64 = 0.15) -> Bool {
  cell is some(:ambiguous(range)) and runs_between(range, low, high, slack)
}

pub fn is_unclear(cell: TableCell?, low: F64, high: F64) -> Bool {
  cell is some(:unclear(range)) and runs_between(range, low, high, 0.15)
}

fn runs_between(range: Range, low: F64, high: F64, slack: F64) -> Bool {
  (range.low - low).abs() <= slack and (range.high - high).abs() <= slack
}

pub fn expect_true_values(cells: Table, slack: F64) {
  for at in 0..64 {
    cell = cells.cell(at % 8, at / 8)
    match true_value(at % 8, at / 8) {
      some(value) => expect has_value(cell, value, slack)
      none => expect cell == :empty
    }
  }
}
