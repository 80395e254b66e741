// Charts that are read as tables, with a number for each cell.

import ../heatmap { Options, Reading, Spacing, Table, TableCell }
import ./kit/answers { has_value, is_ambiguous, is_unclear }
import ./kit/canvas { rect }
import ./kit/chart { full_bar, full_plot }
import ./kit/color_maps { ColorMap }
import ./kit/jpeg { Codec }
import ./kit/matrix { columns_chart, inked_table, table_chart, true_value }

fn expect_true_values(cells: Table, slack: F64) {
  for at in 0..64 {
    cell = cells.cell(at % 8, at / 8)
    match true_value(at % 8, at / 8) {
      some(value) => expect has_value(cell, value, slack)
      none => expect cell == :empty
    }
  }
}

test "a cell gets its value from around its label, and a missing one is empty" {
  cells = inked_table().read().table(full_plot, 8, 8)
  expect_true_values(cells, 0.15)
  for column, value in [2.5, 37.5, 72.5, 7.5, 42.5, 77.5, 12.5, 47.5] {
    expect has_value(cells.cell(column, 0), value)
  }
}

test "so it does in a JPEG, even if the rectangle is a little off" {
  var chart = inked_table()
  chart.save_as_jpeg(75, each(Codec.rounding, :alternating))
  reading = chart.read()
  for area in [full_plot, rect(52, 42, 480, 360), rect(48, 38, 484, 364)] {
    expect_true_values(reading.table(area, 8, 8), 1.0)
  }
}

test "miscounted columns are unclear" {
  cells = inked_table().read().table(full_plot, 4, 8)
  expect is_unclear(cells.cell(0, 0), 2.5, 37.5)
  expect has_value(cells.cell(1, 1), 62.5)
  for at in 0..32 {
    (column, row) = (at % 4, at / 4)
    if true_value(2 * column, row) is some(a) and true_value(2 * column + 1, row) is some(b) {
      expect is_unclear(cells.cell(column, row), min(a, b), max(a, b))
    }
  }
}

fn expect_own_bands(cells: Table, slack: F64) {
  for at in 0..64 {
    cell = cells.cell(at % 8, at / 8)
    match true_value(at % 8, at / 8) {
      some(value) => {
        start = 10.0 * (value / 10.0).floor()
        expect is_ambiguous(cell, start + 0.14, start + 9.86, slack)
      }
      none => expect cell == :empty
    }
  }
}

test "on a stepped scale, each cell has just its own band's range" {
  expect_own_bands(inked_table(bands: 10).read().table(full_plot, 8, 8), 0.15)
}

test "so it has in a JPEG" {
  var chart = inked_table(bands: 10)
  chart.save_as_jpeg(75, each(Codec.rounding, :alternating))
  expect_own_bands(chart.read().table(full_plot, 8, 8), 1.5)
}

test "on a wheel of hues, only the cell where its ends meet is ambiguous" {
  reading = columns_chart(:hue_circle, [0.0, 0.03, 0.97, 0.5]).read()
  cells = reading.table(full_plot, 4, 1)
  expect is_ambiguous(cells.cell(0, 0), 0.14, 99.86)
  for at, value in [3.0, 97.0, 50.0] { expect has_value(cells.cell(at + 1, 0), value) }

  // The average of these two columns would be 50.
  expect is_unclear(reading.table_with_edges([170, 410], [40, 400]).cell(0, 0), 3.0, 97.0)
}

test "a cell needs three quarters of its data to agree, and a quarter of its pixels" {
  reading = table_chart().read()
  expect has_value(cell_in_second_row(reading, 65, 125), 57.5)
  expect is_unclear(cell_in_second_row(reading, 66, 126), 57.5, 92.5)
  expect has_value(cell_in_second_row(reading, 155, 215), 92.5)
  expect is_unclear(cell_in_second_row(reading, 156, 216), 92.5, 92.5)
  expect is_unclear(cell_in_second_row(reading, 165, 215), 92.5, 92.5)
  expect cell_in_second_row(reading, 166, 216) == :empty
}

fn cell_in_second_row(reading: Reading, left: Size, right: Size) -> TableCell? {
  reading.table_with_edges([left, right], [85, 130]).cell(0, 0)
}

test "cells may be uneven" {
  cells = table_chart().read().table_with_edges([50, 110, 120, 170, 230], [40, 85, 130])
  for at, value in [2.5, 37.5, 37.5, 72.5, 57.5, 92.5, 92.5] {
    expect has_value(cells.cell(at % 4, at / 4), value)
  }

  expect cells.cell(3, 1) == :empty
}

test "equal cells give the same table as their edges do" {
  reading = table_chart().read()
  rows = List<Size>.filled_by(9, row => 40 + 45 * row)
  by_edges = reading.table_with_edges([50, 119, 187, 256, 324, 393, 461, 530], rows)
  equal = reading.table(full_plot, 7, 8)
  for at in 0..64 {
    expect equal.cell(at % 8, at / 8) == by_edges.cell(at % 8, at / 8)
  }
}

test "a cell may be as small as a pixel" {
  reading = table_chart().read()
  halves = reading.table(rect(109, 40, 3, 45), 2, 1)
  expect has_value(halves.cell(0, 0), 2.5) and has_value(halves.cell(1, 0), 37.5)

  cells = reading.table(full_plot, 480, 360)
  var empty = 0
  for at in 0..480 * 360 {
    (x, y) = (at % 480, at / 480)
    match reading.cell(full_plot.x + x, full_plot.y + y) {
      some(:value(value)) => expect cells.cell(x, y) == :value(value)
      else => {
        expect cells.cell(x, y) == :empty
        empty += 1
      }
    }
  }

  expect empty == 2700
}

test "the bar isn't a table's data" {
  cells = table_chart().read().table(full_bar, 1, 10)
  for row in 0..10 { expect cells.cell(0, row) == :empty }
}

test "nor is a point that's been trimmed from its rectangle" {
  var chart = table_chart()
  for row in 0..10 {
    chart.canvas.fill(rect(560 + row, 39 - row, 20 - 2 * row, 1), ColorMap.rainbow.color(1.0))
  }

  point = rect(560, 30, 20, 10)
  reading = chart.read(drawn: rect(560, 30, 20, 370))
  expect reading.cell(570, 36) is some(:value(_))
  expect reading.table(point, 1, 1).cell(0, 0) == :empty
}

fn read_columns(shares: [F64], spacing: Spacing) -> Reading {
  chart = columns_chart(:rainbow, shares)
  if spacing is :logarithmic { chart.read_logarithmic() } else { chart.read() }
}

test "agreement is measured along the bar, and a value is never an average" {
  spacing = each(Spacing.linear, :logarithmic)
  near = read_columns([0.90, 0.94], spacing)
  cell = near.table(full_plot, 1, 1).cell(0, 0)
  expect near.cell(100, 100) is some(:value(left)) and cell == :value(left)

  far = read_columns([0.02, 0.10], spacing).table(full_plot, 1, 1).cell(0, 0)
  match spacing {
    :linear => expect has_value(cell, 90.0) and is_unclear(far, 2.0, 10.0)
    :logarithmic => expect has_value(cell, 3981.0, 0.015 * 3981.0) and is_unclear(far, 1.2, 2.5)
  }
}

test "it goes by the caller's separation" {
  chart = columns_chart(:rainbow, [0.02, 0.10])
  expect has_value(chart.read(Options { separation: 9 }).table(full_plot, 1, 1).cell(0, 0), 2.0)
}

test "a rectangle outside the picture is refused, and so is a wrong count" {
  reading = table_chart().read()
  expect reading.table(rect(161, 40, 480, 360), 8, 8) fails :table_outside_picture
  expect reading.table(full_plot, 0, 8) fails :no_cells(:column)
  expect reading.table(full_plot, 8, 361) fails :too_many_cells(:row)
}

test "edges have to keep rising, inside the picture" {
  reading = table_chart().read()
  expect reading.table_with_edges([50], [40, 400]) fails :too_few_edges(:column)
  expect reading.table_with_edges([50, 50, 110], [40, 400]) fails :edges_out_of_order(:column)
  expect reading.table_with_edges([110, 50], [40, 400]) fails :edges_out_of_order(:column)
  expect reading.table_with_edges([50, 641], [40, 400]) fails :edge_outside_picture(:column)
  expect reading.table_with_edges([50, 530], [40, 449]) fails :edge_outside_picture(:row)
  expect is_unclear(reading.table_with_edges([0, 640], [0, 448]).cell(0, 0), 2.5, 97.5)
}

test "there's no answer outside the table" {
  cells = table_chart().read().table(full_plot, 8, 8)
  for (column, row) in [(8, 0), (0, -1), (-1, 1), (0, 8)] { expect cells.cell(column, row) is none }
}

fn grid_of(cells: Table, size: Size) -> List<F64> {
  var grid = List.filled(size, 7.0)
  cells.fill_values(edit grid)
  grid
}

test "the grid has each cell's value, row by row, or else NaN" {
  reading = inked_table().read()
  cells = reading.table(full_plot, 8, 8)
  for at, number in grid_of(cells, 64) {
    expect if at == 10 { number.is_nan() } else { cells.cell(at % 8, at / 8) == :value(number) }
  }

  for at, number in grid_of(reading.table(full_plot, 4, 8), 32) {
    expect number.is_nan() == (at != 5)
  }

  stepped = inked_table(bands: 10).read().table(full_plot, 8, 8)
  expect grid_of(stepped, 64).all(number => number.is_nan())
}

test "a grid of the wrong size is refused and left alone" {
  var grid = List.filled(each(63, 65), 7.0)
  cells = table_chart().read().table(full_plot, 8, 8)
  expect cells.fill_values(edit grid) fails :wrong_table_grid_size
  expect grid.all(number => number == 7.0)
}
