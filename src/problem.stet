// Why a call was refused. A tick is named by its index in the caller's list.
pub type Problem =
  | wrong_pixel_count
  | wrong_grid_size
  | bar_outside_picture
  | flat_bar
  | too_few_ticks
  | tick_off_bar(Size)
  | bad_tick_value(Size)
  | ticks_out_of_order
  | values_overflow
  | table_outside_picture
  | no_cells(Axis)
  | too_many_cells(Axis)
  | too_few_edges(Axis)
  | edge_outside_picture(Axis)
  | edges_out_of_order(Axis)
  | wrong_table_grid_size

// Whether it's a table's columns or its rows that are wrong.
pub type Axis = column | row

Problem is Shown {
  fn text(self) -> Text {
    match self {
      :wrong_pixel_count => "the picture doesn't have four bytes for each pixel"
      :wrong_grid_size => "the grid doesn't have one number for each pixel"
      :bar_outside_picture => "the color bar's rectangle isn't inside the picture"
      :flat_bar => "the color bar's rectangle doesn't hold a range of opaque colors"
      :too_few_ticks => "at least two ticks are needed"
      :tick_off_bar(index) => "tick {index + 1} isn't beside the color bar"
      :bad_tick_value(index) => "tick {index + 1} has a value that this kind of scale can't show"
      :ticks_out_of_order => "the ticks' values don't keep rising or keep falling along the bar"
      :values_overflow => "the values at the ends of the bar are too large to represent"
      :table_outside_picture => "the table's rectangle isn't inside the picture"
      :no_cells(axis) => "the table needs at least one {axis.name}"
      :too_many_cells(axis) =>
        "the table has more {axis.name}s than its rectangle has pixels that way"
      :too_few_edges(axis) => "at least two {axis.name} edges are needed"
      :edge_outside_picture(axis) => "a {axis.name} edge is outside the picture"
      :edges_out_of_order(axis) => "the {axis.name} edges don't keep rising"
      :wrong_table_grid_size => "the grid doesn't have one number for each of the table's cells"
    }
  }
}
