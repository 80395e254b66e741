// Divides part of a picture into the cells of a table.

import ./picture { Rect }
import ./problem { Axis, Problem }

// A cell runs from one edge up to, but not including, the next.
pub type Layout { pub readonly column_edges: List<Size>, pub readonly row_edges: List<Size> }
  where column_edges.size >= 2 and row_edges.size >= 2

// Whether there are at least two edges, which keep rising and go no further than `limit`.
pub spec fn are_edges(edges: [Size], limit: Int) -> Bool {
  edges.size >= 2
    and (every edge in edges { edge <= limit })
    and every at in 1..edges.size { edges[at - 1] < edges[at] }
}

// Whether a rectangle is inside the picture, and has a pixel each way for each of some cells.
pub spec fn has_room(plot: Rect, columns: Int, rows: Int, width: Int, height: Int) -> Bool {
  plot.x + plot.width <= width
    and plot.y + plot.height <= height
    and 1 <= columns <= plot.width
    and 1 <= rows <= plot.height
}

// Whether edges divide some pixels into `count` equal cells, so that each pixel is in the cell that
// holds its middle, or the later one on a boundary.
pub spec fn divide(edges: [Size], start: Int, length: Int, count: Int) -> Bool {
  edges.size == count + 1 and every cell, edge in edges {
    every pixel: Int {
      (start + pixel >= edge) == ((2 * pixel + 1) * count >= 2 * cell * length)
    }
  }
}

// Divides a rectangle into equal cells. `width` and `height` are the picture's.
pub fn Layout.equal(plot: Rect, columns: Size, rows: Size, width: Size, height: Size) -> Layout {
  claim succeeds == has_room(plot, columns, rows, width, height)
  claim if succeeds {
    divide(result.column_edges, plot.x, plot.width, columns)
      and divide(result.row_edges, plot.y, plot.height, rows)
  }

  if plot.x + plot.width > width or plot.y + plot.height > height {
    fail Problem.table_outside_picture
  }

  Layout {
    column_edges: equal_edges(:column, plot.x, plot.width, columns),
    row_edges: equal_edges(:row, plot.y, plot.height, rows),
  }
}

// Each edge is the first pixel whose middle is on the exact boundary or past it.
fn equal_edges(axis: Axis, start: Size, length: Size, count: Size) -> List<Size> {
  claim succeeds == (1 <= count <= length)
  claim if succeeds { divide(result, start, length, count) }

  if count == 0 { fail Problem.no_cells(axis) }
  if count > length { fail Problem.too_many_cells(axis) }
  List.filled_by(count + 1, cell => start + (2 * cell * length + count - 1) / (2 * count))
}

// `width` and `height` are the picture's.
pub fn Layout.of_edges(
  column_edges: [Size],
  row_edges: [Size],
  width: Size,
  height: Size,
) -> Layout {
  claim succeeds == (are_edges(column_edges, width) and are_edges(row_edges, height))
  claim if succeeds {
    result.column_edges == column_edges and result.row_edges == row_edges
  }

  check_edges(:column, column_edges, width)
  check_edges(:row, row_edges, height)
  Layout { column_edges, row_edges }
}

fn check_edges(axis: Axis, edges: [Size], limit: Size) {
  claim succeeds == are_edges(edges, limit)

  if edges.size < 2 { fail Problem.too_few_edges(axis) }
  if edges.any(edge => edge > limit) { fail Problem.edge_outside_picture(axis) }
  for at in 1..edges.size {
    if edges[at] <= edges[at - 1] { fail Problem.edges_out_of_order(axis) }
  }
}

pub fn Layout.columns(self) -> Size { @column_edges.size - 1 }

pub fn Layout.rows(self) -> Size { @row_edges.size - 1 }

// Returns a cell's pixels.
pub fn Layout.area(self, column: Int, row: Int) -> Rect {
  (x, y) = (@column_edges[column], @row_edges[row])
  Rect { x, y, width: @column_edges[column + 1] - x, height: @row_edges[row + 1] - y }
}
