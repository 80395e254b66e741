// Divides part of a picture into the cells of a table.

import ./picture { Rect }
import ./problem { Axis, Problem }

// A cell runs from one edge up to, but not including, the next.
pub type Layout { pub readonly column_edges: List<Size>, pub readonly row_edges: List<Size> }
  where column_edges.size >= 2 and row_edges.size >= 2

// Divides a rectangle into equal cells. `width` and `height` are the picture's.
pub fn Layout.equal(plot: Rect, columns: Size, rows: Size, width: Size, height: Size) -> Layout {
  if plot.x + plot.width > width or plot.y + plot.height > height {
    fail Problem.table_outside_picture
  }

  Layout {
    column_edges: equal_edges(:column, plot.x, plot.width, columns),
    row_edges: equal_edges(:row, plot.y, plot.height, rows),
  }
}

// Each edge is the first pixel whose middle is on the exact boundary or past it.
fn equal_edges(axis: Axis, start: Size, length: Size, count: Size) -> List<Size> {
  if count == 0 { fail Problem.no_cells(axis) }
  if count > length { fail Problem.too_many_cells(axis) }
  List.filled_by(count + 1, cell => start + (2 * cell * length + count - 1) / (2 * count))
}

// `width` and `height` are the picture's.
pub fn Layout.of_edges(
  column_edges: [Size],
  row_edges: [Size],
  width: Size,
  height: Size,
) -> Layout {
  check_edges(:column, column_edges, width)
  check_edges(:row, row_edges, height)
  Layout { column_edges, row_edges }
}

fn check_edges(axis: Axis, edges: [Size], limit: Size) {
  if edges.size < 2 { fail Problem.too_few_edges(axis) }
  if edges.any(edge => edge > limit) { fail Problem.edge_outside_picture(axis) }
  for at in 1..edges.size {
    if edges[at] <= edges[at - 1] { fail Problem.edges_out_of_order(axis) }
  }
}

pub fn Layout.columns(self) -> Size { @column_edges.size - 1 }

pub fn Layout.rows(self) -> Size { @row_edges.size - 1 }

// Returns a cell's pixels.
pub fn Layout.area(self, column: Int, row: Int) -> Rect {
  (x, y) = (@column_edges[column], @row_edges[row])
  Rect { x, y, width: @column_edges[column + 1] - x, height: @row_edges[row + 1] - y }
}
