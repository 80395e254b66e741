// Finds the cells that writing nearly fills, as in a table with a number in each. They have no room
// for an ordinary surface, but have a strip of their own color above the writing and below it.

import ./color { Color }
import ./options { Options }
import ./picture { Picture, Rect }

// A cell is at least this many strokes wide, and its writing is at most this many tall.
const strokes_per_cell = 3
const strokes_per_writing = 4

// Flags the pixels of such cells that have the cell's own color.
pub fn find_backgrounds(picture: Picture, options: Options) -> List<Bool> {
  var is_background = List.filled(picture.size(), false)
  for y in 0..picture.height {
    var x = 0
    while x < picture.width {
      run = run_from(picture, x, y)
      x += run.length
      cell = cell_under(picture, run, options) else continue
      for at in indexes_in(picture, cell) {
        if picture.color(at) == run.color { is_background[at] = true }
      }
    }
  }

  is_background
}

// Some pixels in a row that have exactly one color.
data Run { x: Int, y: Int, length: Int, color: Color }

fn run_from(picture: Picture, x: Int, y: Int) -> Run {
  color = picture.color(picture.index(x, y))
  var end = x + 1
  while end < picture.width and picture.color(picture.index(end, y)) == color { end += 1 }
  Run { x, y, length: end - x, color }
}

// Counts the rows in a line from `y` that have the run's color all along it, up to `most`.
fn Run.strip_at(self, picture: Picture, y: Int, step: Int, most: Int) -> Int {
  for count in 0..most {
    row = y + step * count
    is_full = 0 <= row < picture.height
      and every x in @x..@x + @length { picture.color(picture.index(x, row)) == @color }

    if not is_full { return count }
  }

  most
}

// Returns the cell whose writing begins just under a run, if there is one.
fn cell_under(picture: Picture, run: Run, options: Options) -> Rect? {
  stroke = options.widest_stroke
  if run.length < strokes_per_cell * stroke { return none }

  // Each strip has at least two rows, or grid lines would pass for them.
  above = run.strip_at(picture, run.y, -1, stroke)
  if above < 2 { return none }
  top = run.y + 1
  height = try first_strip(picture, run, strokes_per_writing * stroke)
  below = run.strip_at(picture, top + height, 1, stroke)
  if height == 0 or below < 2 { return none }

  line = Rect { x: run.x, y: top, width: run.length, height }
  if not is_writing(picture, line, run.color, options) { return none }
  Rect { ..line, y: top - above, height: above + height + below }
}

// Returns how many rows there are under a run before the next that has its color all along it.
fn first_strip(picture: Picture, run: Run, most: Int) -> Int? {
  for height in 0..=most {
    if run.strip_at(picture, run.y + 1 + height, 1, 1) == 1 { return height }
  }

  none
}

// Writing is gray ink that stays inside the cell, and leaves at least a third of its line clear.
fn is_writing(picture: Picture, line: Rect, background: Color, options: Options) -> Bool {
  sides = [line.x, line.x + line.width - 1].flat_map(x => indexes_in(picture, Rect {
    ..line,
    x,
    width: 1,
  }))

  if sides.any(at => picture.color(at) != background) { return false }

  colors = indexes_in(picture, line).map(at => picture.color(at))
  marks = colors.filter(color => not color.is_near(background, options.noise()))
  3 * marks.size <= 2 * colors.size
    and marks.all(color => color.is_inked(background, options.noise()))
}

fn indexes_in(picture: Picture, area: Rect) -> List<Int> {
  List.filled_by(
    area.width * area.height,
    i => picture.index(area.x + i % area.width, area.y + i / area.width),
  )
}
