// Recovers the numbers behind a heat map from its color bar, and repaints it in a scale that
// doesn't depend on hue.

pub module

import ./src/bar { Bar }
import ./src/color
import ./src/ends
import ./src/judge
import ./src/layout { Layout }
import ./src/legend { Legend }
import ./src/options
import ./src/palette
import ./src/picture { Picture }
import ./src/problem
import ./src/project { Match }
import ./src/scale { Span }
import ./src/tally
import ./src/vote { Answer, Verdict }

pub type Axis = problem.Axis
pub type Color = color.Color
pub type Options = options.Options
pub type Palette = palette.Palette
pub type PaletteProblem = palette.PaletteProblem
pub type Percent = options.Percent
pub type Problem = problem.Problem
pub type Rect = picture.Rect
pub type Spacing = scale.Spacing
pub type StrokeWidth = options.StrokeWidth
pub type Tick = scale.Tick
pub type Tolerance = options.Tolerance

// The lowest and highest values that an ambiguous color could stand for.
pub data Range { low: F64, high: F64 }

// What one pixel stands for.
pub type Cell = value(F64) | ambiguous(Range) | not_data

// What one cell of a table stands for. An unclear one has data, but too little of it agrees, and
// its range takes in all of that data.
pub type TableCell = value(F64) | ambiguous(Range) | unclear(Range) | empty

// What was recovered from one picture. A pixel that isn't data matches nowhere. `drawn_bar` is the
// caller's rectangle, before it was trimmed.
pub type Reading { width: Size, height: Size, drawn_bar: Rect, bar: Bar, matches: List<Match> }
  where matches.size == width * height
  claim every found in @matches { project.fits(found, @bar.scale.last) }
  claim every found in @matches { project.is_inside(found, @bar.extent()) }

// Reads a chart. `pixels` has a byte each of red, green, blue and alpha for every pixel, row by row
// from the top, with no padding. `bar` is the color bar's rectangle, with its frame and its pointed
// ends or without, and `ticks` has at least two of its labels, in any order.
export fn Reading.new(
  pixels: [u8],
  width: Size,
  height: Size,
  bar: Rect,
  ticks: [Tick],
  options: Options,
) -> Reading fails Problem {
  spec shown = Legend { bytes: pixels, width, rect: result.bar.rect }

  // The bar is the rectangle's straight part, so only its ends may be trimmed.
  claim if succeeds { legend.is_stretch_of(result.bar.rect, bar) }

  // A table leaves out the whole rectangle.
  claim if succeeds { result.drawn_bar == bar }

  // A color that the bar's pixels show at widely separated places never gets a single value. That
  // leaves out a gray in a stripe that's thin enough to be a line.
  claim if succeeds {
    every color: Color {
      if shown.repeats(color, options) {
        every index, found in result.matches {
          if legend.is_colored(pixels, index, color) { found is not :at(_) }
        }
      }
    }
  }

  // Nor does one that the traced bar has at such places, even in between two of its pixels.
  claim if succeeds {
    every index, found in result.matches {
      if result.bar.repeats(picture.color_at(pixels, index)) { found is not :at(_) }
    }
  }

  // Each place on the bar has the value that the ticks give it.
  claim if succeeds {
    result.width == width
      and result.height == height
      and result.bar.scale.last == 16 * (shown.length() - 1)
      and result.bar.scale.follows(ticks, options.spacing, shown.start())
  }

  // If data has the color that the bar shows at some place, its range takes in that place, or its
  // value is from no more than half of the separation away.
  claim if succeeds {
    every slice in 0..shown.length() {
      every color: Color {
        if shown.shows(slice, color) and shown.is_unbroken(slice, options.widest_stroke) {
          every index, found in result.matches {
            if legend.is_colored(pixels, index, color) {
              project.allows(found, result.bar.scale.place_of(slice), result.bar.separation)
            }
          }
        }
      }
    }
  }

  // The separation is no more than the caller's percentage of the rectangle.
  claim if succeeds {
    100 * result.bar.separation <= result.bar.scale.last * options.separation
  }

  // The bar's own pixels are data, wherever it's unbroken and no mark has touched their lane.
  claim if succeeds {
    every across in 0..shown.thickness() {
      every slice in 0..shown.length() {
        if shown.is_clear_lane(across) and shown.is_unbroken(slice, options.widest_stroke) {
          result.matches.get(shown.index(slice, across)) is some(found) and found is not :nowhere
        }
      }
    }
  }

  // So is a pixel elsewhere that has one of the bar's vivid colors for a stroke's width all around.
  claim if succeeds {
    every x in 0..width {
      every y in 0..height {
        if shown.is_outside(x, y) and shown.has_vivid_patch(x, y, options) {
          result.matches.get(y * width + x) is some(found) and found is not :nowhere
        }
      }
    }
  }

  // A pixel that isn't opaque never is.
  claim if succeeds {
    every index, found in result.matches { found is :nowhere or pixels[4 * index + 3] == 255 }
  }

  // Judging can rule a pixel out, but it can't change what the pixel's color stands for.
  claim if succeeds {
    every index, found in result.matches {
      found is :nowhere or found == result.bar.locate(picture.color_at(pixels, index))
    }
  }

  chart = Picture(pixels, width, height)
  straight = ends.straight_part(chart, bar, ticks, options.widest_stroke)
  traced = Bar(chart, straight, bar, ticks, options)
  var matches = traced.locate_pixels(chart)
  is_data = judge.find_data(chart, traced, matches, options)

  spec kept = Legend { bytes: pixels, width, rect: straight }

  // A clear lane is one of the bar's own, and judging keeps those.
  prove every across in 0..kept.thickness() {
    if kept.is_clear_lane(across) { traced.is_own_lane(chart, across) }
  }

  prove every color: Color {
    if kept.has_unbroken(color, options.widest_stroke) {
      traced.has_color(color) and every index, found in matches {
        found is not :nowhere or not legend.is_colored(pixels, index, color)
      }
    }
  }

  prove every x in 0..width {
    every y in 0..height {
      if kept.is_outside(x, y) and kept.has_vivid_patch(x, y, options) {
        judge.is_plainly_data(chart, traced, matches, x, y, options)
          and matches.get(y * width + x) is some(found)
          and found is not :nowhere
      }
    }
  }

  for index, edit found in matches {
    if not is_data[index] { found = :nowhere }
  }

  Reading { width, height, drawn_bar: bar, bar: traced, matches }
}

// Returns what the pixel at x and y stands for, or none if that's outside the picture.
export fn Reading.cell(self, x: Int, y: Int) -> Cell? {
  claim (result is none) == not (0 <= x < @width and 0 <= y < @height)
  claim if result is some(cell) { @has_cell(y * @width + x, cell) }

  if 0 <= x < @width and 0 <= y < @height { @cell_at(y * @width + x) } else { none }
}

// Whether a cell has the value of the pixel's place, or the values at the ends of its span.
spec fn Reading.has_cell(self, index: Int, cell: Cell) -> Bool {
  values = @bar.scale.values
  match @matches[index] {
    :nowhere => cell is :not_data
    :at(place) => cell is :value(value) and identical(value, values[place])
    :band(span) | :scattered(span) => cell is :ambiguous(range)
      and identical((range.low, range.high), (values[span.low], values[span.high]))
      and range.low <= range.high
  }
}

// Fills a grid that has a number for every pixel, row by row from the top. A pixel that's ambiguous
// or isn't data gets NaN.
export fn Reading.fill_values(self, edit grid: [F64]) fails Problem {
  claim fails == (grid.size != @matches.size)
  claim if fails { identical(grid, old grid) }
  claim if succeeds {
    every index, number in grid {
      if @matches[index] is :at(place) {
        identical(number, @bar.scale.values[place])
      } else {
        number.is_nan()
      }
    }
  }

  if grid.size != @matches.size { fail :wrong_grid_size }
  for index in 0..grid.size {
    grid[index] = if @cell_at(index) is :value(value) { value } else { F64.nan() }
  }
}

// Repaints the picture that was read, bar included, from navy for the lowest value to pale yellow
// for the highest. A wide band gets the shade of its middle, and any other ambiguous color becomes
// a black and white checker. Alpha is never changed.
export fn Reading.repaint(self, edit pixels: [u8]) fails Problem {
  claim fails == (pixels.size != 4 * @matches.size)
  claim if fails { pixels == old pixels }
  claim if succeeds {
    @is_repainted(old pixels, pixels, [palette.navy, palette.pale_yellow], @whole_rectangle())
  }

  @paint_over(edit pixels, palette.default_colors(), @whole_rectangle())
}

// Repaints as `repaint` does, but in the caller's colors. They're evenly spaced along the bar,
// from its lowest value to its highest. A picture that's been repainted may be passed again.
export fn Reading.repaint_with(self, edit pixels: [u8], colors: Palette) fails Problem {
  claim fails == (pixels.size != 4 * @matches.size)
  claim if fails { pixels == old pixels }
  claim if succeeds {
    @is_repainted(old pixels, pixels, colors.colors, @bar.extent())
  }

  @paint_over(edit pixels, colors, @bar.extent())
}

// The default colors run over all of this, with any frame or margin that it takes in. The caller's
// run only between the bar's own ends.
fn Reading.whole_rectangle(self) -> Span { Span { low: 0, high: @bar.scale.last } }

// What both ways of repainting promise, when the colors are evenly spaced over `extent`.
spec fn Reading.is_repainted(
  self,
  before: [u8],
  after: [u8],
  colors: [Color],
  extent: Span,
) -> Bool {
  after.size == 4 * @matches.size
    and before.size == after.size
    and @keeps_the_rest(before, after)
    and @has_shades(after, colors, extent)
    and @is_never_darker(after)
}

// What isn't data stays byte for byte as it was, and so does alpha.
spec fn Reading.keeps_the_rest(self, before: [u8], after: [u8]) -> Bool {
  every at, byte in after {
    if at % 4 == 3 or @matches[at / 4] is :nowhere { byte == before[at] }
  }
}

// A pixel that has a value gets the color that's as far along the list as its place is along the
// extent, and a band gets that of its middle, whether it's in the chart or in the bar. Any other
// ambiguous pixel gets the checker. None of that depends on what the pixel had before.
spec fn Reading.has_shades(self, after: [u8], colors: [Color], extent: Span) -> Bool {
  length = extent.high - extent.low
  every index, found in @matches {
    painted = picture.color_at(after, index)
    match found {
      :nowhere => true
      :at(place) => palette.is_along(painted, colors, place - extent.low, length)
      :band(span) =>
        palette.is_along(painted, colors, (span.low + span.high) / 2 - extent.low, length)
      :scattered(_) => painted == palette.checker(index % @width, index / @width)
    }
  }
}

// A higher value is never painted darker, in any channel.
spec fn Reading.is_never_darker(self, after: [u8]) -> Bool {
  values = @bar.scale.values
  every a in 0..@matches.size {
    every b in 0..@matches.size {
      if @matches[a] is :at(high) and @matches[b] is :at(low) and values[high] > values[low] {
        palette.is_no_darker(picture.color_at(after, a), picture.color_at(after, b))
      }
    }
  }
}

fn Reading.paint_over(self, edit pixels: [u8], colors: Palette, extent: Span) {
  proved require every found in @matches { project.is_inside(found, extent) }

  claim fails == (pixels.size != 4 * @matches.size)
  claim if fails { pixels == old pixels }
  claim if succeeds { @is_repainted(old pixels, pixels, colors.colors, extent) }

  if pixels.size != 4 * @matches.size { fail Problem.wrong_pixel_count }

  // A chart has far more pixels than its bar has places.
  shades = palette.shades(colors, extent)
  for index in 0..@matches.size {
    new = match @matches[index] {
      :nowhere => continue
      :at(place) => shades[place - extent.low]
      :band(span) => shades[span.middle() - extent.low]
      :scattered(_) => palette.checker(index % @width, index / @width)
    }

    pixels[4 * index] = new.red
    pixels[4 * index + 1] = new.green
    pixels[4 * index + 2] = new.blue
  }

  prove every index, found in @matches {
    if found is :at(place) {
      picture.color_at(pixels, index) == shades[place - extent.low]
    }
  }

  prove every a in 0..@matches.size {
    every b in 0..@matches.size {
      if @matches[a] is :at(high) and @matches[b] is :at(low) and high > low {
        palette.is_no_darker(picture.color_at(pixels, a), picture.color_at(pixels, b))
      }
    }
  }
}

fn Reading.cell_at(self, index: Int) -> Cell {
  claim @has_cell(index, result)

  values = @bar.scale.values
  match @matches[index] {
    :nowhere => :not_data
    :at(place) => :value(values[place])
    :band(span) | :scattered(span) => :ambiguous(@range_of(span))
  }
}

fn Reading.range_of(self, span: Span) -> Range {
  Range { low: @bar.scale.values[span.low], high: @bar.scale.values[span.high] }
}

// The table behind a chart. Its cells go row by row from the top.
pub type Table { columns: Size, rows: Size, cells: List<TableCell> }
  where cells.size == columns * rows

// Reads a rectangle as a table of equal cells, which needn't be a whole number of pixels. A pixel
// is in the cell that holds its middle, or the later cell if that's on a boundary.
export fn Reading.table(self, plot: Rect, columns: Size, rows: Size) -> Table fails Problem {
  claim succeeds == layout.has_room(plot, columns, rows, @width, @height)
  claim if succeeds {
    any shape: Layout {
      layout.divide(shape.column_edges, plot.x, plot.width, columns)
        and layout.divide(shape.row_edges, plot.y, plot.height, rows)
        and @has_table(shape.column_edges, shape.row_edges, result)
    }
  }

  @table_in(Layout.equal(plot, columns, rows, @width, @height))
}

// Reads a table of uneven cells. A cell runs from one edge up to, but not including, the next.
export fn Reading.table_with_edges(self, column_edges: [Size], row_edges: [Size]) -> Table
    fails Problem {
  claim succeeds
    == (layout.are_edges(column_edges, @width) and layout.are_edges(row_edges, @height))
  claim if succeeds { @has_table(column_edges, row_edges, result) }

  @table_in(Layout.of_edges(column_edges, row_edges, @width, @height))
}

// Whether a table has a cell between each two edges, and each is right for the pixels there.
spec fn Reading.has_table(self, xs: [Size], ys: [Size], found: Table) -> Bool {
  found.columns == xs.size - 1 and found.rows == ys.size - 1 and every row in 0..found.rows {
    every column in 0..found.columns {
      @has_table_cell(
        xs[column],
        xs[column + 1],
        ys[row],
        ys[row + 1],
        found.cells[row * found.columns + column],
      )
    }
  }
}

spec fn Reading.has_table_cell(
  self,
  left: Int,
  right: Int,
  top: Int,
  bottom: Int,
  cell: TableCell,
) -> Bool {
  answers = @data_in(left, right, top, bottom)
  any verdict: Verdict {
    tally.gives(answers, (right - left) * (bottom - top), @bar.separation, verdict)
      and @stands_for(cell, verdict)
  }
}

// Whether a cell has the values at its verdict's places.
spec fn Reading.stands_for(self, cell: TableCell, verdict: Verdict) -> Bool {
  match verdict {
    :empty => cell is :empty
    :agreed(typical) if typical.is_ambiguous =>
      cell is :ambiguous(range) and @has_range(typical.span, range)
    :agreed(typical) =>
      cell is :value(value) and identical(some(value), @bar.scale.values.get(typical.span.low))
    :unclear(span) => cell is :unclear(range) and @has_range(span, range)
  }
}

spec fn Reading.has_range(self, span: Span, range: Range) -> Bool {
  values = @bar.scale.values
  identical(some(range.low), values.get(span.low))
    and identical(some(range.high), values.get(span.high))
}

// Returns the answers of the data between some edges.
spec fn Reading.data_in(self, left: Int, right: Int, top: Int, bottom: Int) -> [Answer] {
  range_list(top, bottom).flat_map(y => @data_in_row(left, right, y))
}

spec fn Reading.data_in_row(self, left: Int, right: Int, y: Int) -> [Answer] {
  range_list(left, right).flat_map(x => @data_at(x, y))
}

spec fn Reading.data_at(self, x: Int, y: Int) -> [Answer] {
  bar = @drawn_bar
  if bar.x <= x < bar.x + bar.width and bar.y <= y < bar.y + bar.height { return [] }
  match @matches.get(y * @width + x) {
    some(:at(place)) => [Answer { span: Span { low: place, high: place }, is_ambiguous: false }]
    some(:band(span) | :scattered(span)) => [Answer { span, is_ambiguous: true }]
    some(:nowhere) | none => []
  }
}

fn Reading.table_in(self, shape: Layout) -> Table {
  claim @has_table(shape.column_edges, shape.row_edges, result)

  (columns, rows) = (shape.columns(), shape.rows())
  cells = List.filled_by(columns * rows, at => @table_cell(shape.area(at % columns, at / columns)))
  Table { columns, rows, cells }
}

fn Reading.table_cell(self, area: Rect) -> TableCell {
  spec right = area.x + area.width
  spec bottom = area.y + area.height
  spec answers = @data_in(area.x, right, area.y, bottom)

  claim @has_table_cell(area.x, right, area.y, bottom, result)

  // A value is one that a pixel of the cell has, and most of the data has values near that one.
  claim if result is :value(value) {
    any y in area.y..bottom {
      any x in area.x..right {
        not @drawn_bar.has(x, y)
          and @matches.get(y * @width + x) is some(:at(place))
          and identical(value, @bar.scale.values[place])
          and 2 * answers.count(answer => tally.is_value_near(answer, place, @bar.separation))
            > answers.size
      }
    }
  }

  // Data that's mostly ambiguous never gives a value.
  claim if 2 * answers.count(answer => answer.is_ambiguous) >= answers.size {
    result is not :value(_)
  }

  values = @bar.scale.values
  match vote.decide(@answers_in(area), area.width * area.height, @bar.separation) {
    :empty => :empty
    :agreed(typical) if typical.is_ambiguous => :ambiguous(@range_of(typical.span))
    :agreed(typical) => {
      proof vote.a_value_has_a_majority(answers, typical, @bar.separation)
      prove any y in area.y..bottom { @data_in_row(area.x, right, y).has(typical) }
      prove any y in area.y..bottom {
        any x in area.x..right { @data_at(x, y).has(typical) }
      }

      :value(values[typical.span.low])
    }
    :unclear(span) => :unclear(@range_of(span))
  }
}

// The bar's own pixels aren't a table's data.
fn Reading.answers_in(self, area: Rect) -> List<Answer> {
  spec right = area.x + area.width

  claim result == @data_in(area.x, right, area.y, area.y + area.height)

  var answers = List<Answer>()
  for y in area.y..area.y + area.height {
    for x in area.x..area.x + area.width {
      invariant answers == @data_in(area.x, right, area.y, y) + @data_in_row(area.x, x, y)

      if @drawn_bar.has(x, y) { continue }
      if vote.answer_of(@matches[y * @width + x]) is some(answer) { answers.push(answer) }
    }
  }

  answers
}

// Returns what a cell stands for, counting from 0 at the top left, or none if that's outside the
// table.
export fn Table.cell(self, column: Int, row: Int) -> TableCell? {
  claim (result is none) == not (0 <= column < @columns and 0 <= row < @rows)
  claim if result is some(cell) { identical(cell, @cells[row * @columns + column]) }

  if 0 <= column < @columns and 0 <= row < @rows { @cells[row * @columns + column] } else { none }
}

// Fills a grid that has a number for every cell, row by row from the top. A cell gets NaN unless it
// has a value.
export fn Table.fill_values(self, edit grid: [F64]) fails Problem {
  claim fails == (grid.size != @columns * @rows)
  claim if fails { identical(grid, old grid) }
  claim if succeeds {
    every index, number in grid {
      if @cells[index] is :value(value) { identical(number, value) } else { number.is_nan() }
    }
  }

  if grid.size != @cells.size { fail :wrong_table_grid_size }
  for index in 0..grid.size {
    grid[index] = if @cells[index] is :value(value) { value } else { F64.nan() }
  }
}
