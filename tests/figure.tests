// The figure that most tests begin with: a plot, and an upright bar that runs from 0 to 100.

import random
import ../heatmap { Cell, Options, Reading, Rect, Tick }
import ../src/color { Color, black, white }
import ./kit/canvas { Canvas, rect }
import ./kit/color_maps { ColorMap }

pub const plot = Rect { x: 10, y: 20, width: 80, height: 72 }
pub const bar = Rect { x: 100, y: 10, width: 8, height: 101 }

pub const ticks: List<Tick> = [
  Tick { position: 90.0, value: 20.0 },
  Tick { position: 30.0, value: 80.0 },
]

// `share` is given each pixel's x and y within the plot, and returns a number from 0 to 1.
pub fn draw(map: ColorMap, share: fn(Int, Int) -> F64, page: Color = white) -> Canvas {
  var canvas = Canvas(130, 120, page)
  for area in [plot, bar] {
    canvas.fill(rect(area.x - 1, area.y - 1, area.width + 2, area.height + 2), black)
  }

  canvas.plot(plot, map, share)
  canvas.draw_bar(bar, map)
  canvas
}

// Rises from 0 at the plot's top left corner to 1 at the opposite one.
pub fn slope(x: Int, y: Int) -> F64 { F64(x + y) / F64(plot.width + plot.height - 2) }

pub fn read(canvas: Canvas, options: Options = Options {}) -> Reading {
  Reading(canvas.bytes, canvas.width, canvas.height, bar, ticks, options)
}

pub fn plot_cell(reading: Reading, x: Int, y: Int) -> Cell {
  reading.cell(plot.x + x, plot.y + y) else panic("the plot is inside the picture")
}

// Whether the cell has the value for this share, to within the half that's half a pixel of the bar.
pub fn shows(cell: Cell, share: F64) -> Bool {
  cell is :value(value) and (value - 100.0 * share).abs() <= 0.5
}

pub fn cells_in(reading: Reading, area: Rect) -> List<Cell> {
  List.filled_by(area.width * area.height, i => {
    reading.cell(area.x + i % area.width, area.y + i / area.width) else panic("it's in the picture")
  })
}

pub fn has_no_data(reading: Reading, area: Rect) -> Bool {
  cells_in(reading, area).all(cell => cell is :not_data)
}

// Draws a letter O, and returns its strokes.
pub fn draw_letter(
  edit canvas: Canvas,
  box: Rect,
  stroke: Size,
  color: Color,
  opacity: F64 = 1.0,
) -> List<Rect> {
  (inner_width, inner_height) = (box.width - 2 * stroke, box.height - 2 * stroke)
  strokes: List<Rect> = [
    rect(box.x + stroke, box.y, inner_width, stroke),
    rect(box.x + stroke, box.y + stroke + inner_height, inner_width, stroke),
    rect(box.x, box.y + stroke, stroke, inner_height),
    rect(box.x + stroke + inner_width, box.y + stroke, stroke, inner_height),
  ]

  for area in strokes { canvas.fill(area, color, opacity) }
  strokes
}

// Expects each pixel of the plot that's been drawn over to be no data, and the rest to have values.
pub fn expect_data_except(reading: Reading, marks: [Rect], share: fn(Int, Int) -> F64) {
  for y in 0..plot.height {
    for x in 0..plot.width {
      cell = plot_cell(reading, x, y)
      is_marked = marks.any(mark => mark.has(plot.x + x, plot.y + y))
      expect if is_marked { cell is :not_data } else { shows(cell, share(x, y)) }
    }
  }
}

// A share from 0 to 1 that has nothing to do with its neighbors'.
pub fn scatter(x: Int, y: Int) -> F64 {
  var rng = random.new(1000 * y + x)
  rng.float()
}
