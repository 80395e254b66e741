// Charts in some well-known scales, with a framed plot and a framed bar that runs from 0 to 100.

import random
import ../heatmap { Cell, Options, Reading, Rect, Tick }
import ../src/color { Color, black, rgb, white }
import ./figure { cells_in }
import ./kit/canvas { Canvas, grown, rect }
import ./kit/color_maps { ColorMap }
import ./kit/jpeg { Codec, saved_as_jpeg }
import ./matrix { bar, plot }

pub fn pick<T: Plain>(edit rng: random.Rng, choices: [T]) -> T { choices[rng.below(choices.size)] }

pub data Sheet { canvas: Canvas, plot: Rect, bar: Rect }

// A white page of 640 by 448.
pub fn Sheet.new(bar_area: Rect = bar) -> Sheet {
  Sheet { canvas: Canvas(640, 448, white), plot, bar: bar_area }
}

// The smallest white page that holds them, with room for a JPEG's blocks.
pub fn Sheet.around(plot_area: Rect, bar_area: Rect) -> Sheet {
  bottom = max(plot_area.y + plot_area.height, bar_area.y + bar_area.height)
  canvas = Canvas((bar_area.x + bar_area.width + 12).round_up(16), (bottom + 8).round_up(16), white)
  Sheet { canvas, plot: plot_area, bar: bar_area }
}

// `color` is given a share from 0 at the bottom to 1 at the top.
pub fn Sheet.draw_bar(edit self, color: fn(F64) -> Color) {
  @canvas.fill(grown(@bar, 1), black)
  for row in 0..@bar.height {
    share = (F64(@bar.height - row) - 0.5) / F64(@bar.height)
    @canvas.fill(rect(@bar.x, @bar.y + row, @bar.width, 1), color(share))
  }
}

// Draws the bar as a PDF viewer does, in soft-edged strips that let some of the page through.
pub fn Sheet.draw_strips(edit self, strips: Int, page: Color, color: fn(F64) -> Color) {
  @canvas.fill(grown(@bar, 1), black)
  height = F64(@bar.height) / F64(strips)
  for row in 0..@bar.height {
    var levels = [F64(page.red), F64(page.green), F64(page.blue)]
    for strip in row * strips / @bar.height..((row + 1) * strips).ceil_div(@bar.height) {
      opacity = min(F64(strip + 1) * height, F64(row + 1)) - max(F64(strip) * height, F64(row))
      paint = color((F64(strip) + 0.5) / F64(strips))
      for i, level in [paint.red, paint.green, paint.blue] {
        levels[i] += opacity * (F64(level) - levels[i])
      }
    }

    bytes = levels.map(level => u8(level.round().to_int_clamped(0, 255)))
    line = rect(@bar.x, @bar.y + @bar.height - 1 - row, @bar.width, 1)
    @canvas.fill(line, rgb(bytes[0], bytes[1], bytes[2]))
  }
}

// Draws evenly spaced tick marks right across the bar.
pub fn Sheet.draw_marks(edit self, count: Int, ink: Color, thickness: Size = 1) {
  for mark in 1..=count {
    @canvas.fill(
      rect(@bar.x, @bar.y + @bar.height * mark / (count + 1), @bar.width, thickness),
      ink,
    )
  }
}

// `color` is given each cell's column and row.
pub fn Sheet.draw_cells(edit self, columns: Size, rows: Size, color: fn(Int, Int) -> Color) {
  @canvas.fill(grown(@plot, 1), black)
  for row in 0..rows {
    for column in 0..columns {
      @canvas.fill(@cell(columns, rows, column, row), color(column, row))
    }
  }
}

pub fn Sheet.cell(self, columns: Size, rows: Size, column: Int, row: Int) -> Rect {
  (width, height) = (@plot.width / columns, @plot.height / rows)
  rect(@plot.x + column * width, @plot.y + row * height, width, height)
}

pub fn matrix_share(column: Int, row: Int) -> F64 {
  (F64((7 * column + 11 * row) % 20) + 0.5) / 20.0
}

pub fn Sheet.draw_matrix(edit self, map: ColorMap) {
  @draw_bar(share => map.color(share))
  @draw_cells(8, 8, (column, row) => map.color(matrix_share(column, row)))
}

pub fn Sheet.save_as_jpeg(edit self, quality: Int, codec: Codec = :alternating) {
  @canvas = saved_as_jpeg(@canvas, quality, codec)
}

pub fn Sheet.read(self) -> Reading {
  ticks = [
    Tick { position: F64(@bar.y) - 0.5, value: 100.0 },
    Tick { position: F64(@bar.y + @bar.height) - 0.5, value: 0.0 },
  ]

  Reading(@canvas.bytes, @canvas.width, @canvas.height, @bar, ticks, Options {})
}

pub fn Sheet.repainted(self, reading: Reading) -> Canvas {
  var after = copy @canvas
  reading.repaint(edit after.bytes)
  after
}

pub fn middle_of(reading: Reading, area: Rect) -> Cell {
  cells_in(reading, rect(area.x + area.width / 2, area.y + area.height / 2, 1, 1))[0]
}

// Expects the middle of each of the 8 by 8 cells to have its value, and that cell of the table too.
pub fn Sheet.expect_values(self, reading: Reading, slack: F64, value: fn(Int, Int) -> F64) {
  cells = reading.table(@plot, 8, 8)
  for row in 0..8 {
    for column in 0..8 {
      expect middle_of(reading, @cell(8, 8, column, row)) is :value(found)
        and (found - value(column, row)).abs() <= slack
      expect matrix.has_value(cells.cell(column, row), value(column, row), slack)
    }
  }
}

// Expects the plot's middle to have this range, and the plot as a table of one cell too. No pixel
// may have a single value, unless it's beside the frame.
pub fn Sheet.expect_range(self, low: F64, high: F64, slack: F64) {
  reading = @read()
  expect middle_of(reading, @plot) is :ambiguous(range)
    and (range.low - low).abs() <= slack
    and (range.high - high).abs() <= slack
  expect matrix.is_ambiguous(reading.table(@plot, 1, 1).cell(0, 0), low, high, slack)

  inside = rect(@plot.x + 16, @plot.y + 16, @plot.width - 32, @plot.height - 32)
  expect cells_in(reading, inside).all(cell => cell is not :value(_))
}

test "a bar's strips have the page between them" {
  var sheet = Sheet()
  sheet.draw_strips(256, white, share => ColorMap.rd_yl_gn.color(share))
  expect [399, 398, 397].map(y => sheet.canvas.picture().color(640 * y + 570))
    == [rgb(166, 1, 38), rgb(189, 63, 90), rgb(182, 42, 71)]
}

test "an ordinary matrix has its values, clean or in a JPEG" {
  var sheet = Sheet()
  sheet.draw_matrix(each(ColorMap.rainbow, :blues, :blue_to_red, :hot, :rd_bu))
  quality: Int? = each(none, 75, 90)
  if quality is some(level) { sheet.save_as_jpeg(level) }
  slack = if quality is none { 0.5 } else { 2.0 }
  sheet.expect_values(sheet.read(), slack, (column, row) => 100.0 * matrix_share(column, row))
}

test "and so it has wherever its bar lies among a JPEG's blocks" (seed: u32) {
  var rng = random.new(seed)
  map = pick(edit rng, [ColorMap.rainbow, :blues, :blue_to_red, :hot, :rd_bu])
  var sheet =
    Sheet.around(rect(16, 16, 32, 320), rect(rng.between(56, 71), rng.between(8, 23), 20, 360))
  sheet.draw_bar(share => map.color(share))
  sheet.draw_cells(1, 10, (_, row) => map.color(matrix_share(seed % 20, row)))
  sheet.save_as_jpeg(rng.between(75, 100))
  reading = sheet.read()
  for row in 0..10 {
    expect middle_of(reading, sheet.cell(1, 10, 0, row)) is :value(value)
      and (value - 100.0 * matrix_share(seed % 20, row)).abs() <= 2.5
  }
}
