import ../tests/kit/canvas { rect }

test "equal cells needn't be a whole number of pixels" {
  layout = Layout.equal(rect(50, 40, 480, 360), 7, 2, 640, 448)
  expect layout.column_edges == [50, 119, 187, 256, 324, 393, 461, 530]
  expect layout.row_edges == [40, 220, 400]
  expect (layout.columns(), layout.rows()) == (7, 2)
  expect layout.area(1, 1) == rect(119, 220, 68, 180)
}

test "a pixel is in the cell that holds its middle, or the later one on a boundary" {
  for length in 1..=40 {
    for count in 1..=length {
      layout = Layout.equal(rect(3, 5, length, length), count, count, 50, 50)
      for pixel in 0..length {
        cell = (2 * pixel + 1) * count / (2 * length)
        expect layout.area(cell, cell).has(3 + pixel, 5 + pixel)
      }
    }
  }
}

test "a layout may reach the picture's sides, and no further" {
  whole = rect(0, 0, 9, 7)
  expect Layout.equal(whole, 1, 1, 9, 7).area(0, 0) == whole
  expect Layout.of_edges([0, 9], [0, 7], 9, 7).area(0, 0) == whole

  outside = each(rect(1, 0, 9, 7), rect(0, 1, 9, 7), rect(1 << 56, 0, 1 << 56, 7))
  expect Layout.equal(outside, 1, 1, 9, 7) fails :table_outside_picture
  expect Layout.of_edges([0, 10], [0, 7], 9, 7) fails :edge_outside_picture(:column)
  expect Layout.of_edges([0, 9], [0, 8], 9, 7) fails :edge_outside_picture(:row)
}

test "there has to be a cell, and each needs a pixel" {
  plot = rect(1, 1, 5, 3)
  expect Layout.equal(plot, 0, 1, 9, 7) fails :no_cells(:column)
  expect Layout.equal(plot, 1, 0, 9, 7) fails :no_cells(:row)
  expect Layout.equal(plot, each(6, 1 << 56), 3, 9, 7) fails :too_many_cells(:column)
  expect Layout.equal(plot, 5, 4, 9, 7) fails :too_many_cells(:row)
  expect Layout.equal(rect(1, 1, 0, 3), 1, 1, 9, 7) fails :too_many_cells(:column)
  expect Layout.of_edges([], [0, 7], 9, 7) fails :too_few_edges(:column)
  expect Layout.of_edges([0, 9], [3], 9, 7) fails :too_few_edges(:row)
  expect Layout.of_edges([0, 4, 4], [0, 7], 9, 7) fails :edges_out_of_order(:column)
  expect Layout.of_edges([0, 9], [0, 5, 4, 7], 9, 7) fails :edges_out_of_order(:row)
}

expect "{Problem.no_cells(:row)}" == "the table needs at least one row"
expect "{Problem.edges_out_of_order(:column)}" == "the column edges don't keep rising"
