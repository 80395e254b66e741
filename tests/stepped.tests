// Draws clean contour plots with many levels, and reads them with the bar upright or level.

import random
import ../heatmap { Cell, Options, Reading, Rect, Tick }
import ../src/color { Color, black, white }
import ./kit/canvas { Canvas, grown, rect }
import ./kit/color_maps { ColorMap }

// A picture with a framed bar that runs from 0 at the bottom to 100 at the top.
pub data SteppedChart {
  canvas: Canvas,
  bar: Rect,
  // The color of each step, and the step that each row shows, both from the bottom up.
  colors: List<Color>,
  rows: List<Int>,
}

pub fn even_rows(steps: Int, length: Int) -> List<Int> {
  List.filled_by(length, row => (2 * row + 1) * steps / (2 * length))
}

pub fn even_colors(map: ColorMap, steps: Int) -> List<Color> {
  List.filled_by(steps, step => map.color((F64(step) + 0.5) / F64(steps)))
}

// Draws a bar on a small page.
pub fn bar_alone(colors: [Color], rows: [Int]) -> SteppedChart {
  with_bar(Canvas(48, rows.size + 16, white), rect(24, 8, 16, rows.size), colors, rows)
}

fn with_bar(take page: Canvas, bar: Rect, colors: [Color], rows: [Int]) -> SteppedChart {
  var chart = SteppedChart { canvas: page, bar, colors, rows }
  chart.canvas.fill(grown(bar, 1), black)
  for row, step in rows { chart.canvas.fill(chart.row(row), colors[step]) }
  chart
}

// Draws a bar, a cell of each step, and a plot of one peak.
pub fn full_chart(map: ColorMap, steps: Int, length: Int) -> SteppedChart {
  colors = even_colors(map, steps)
  var canvas = Canvas(260, 420, white)
  canvas.fill(grown(rect(10, 10, 200, 20 * steps.ceil_div(10)), 1), black)
  for step, color in colors { canvas.fill(cell_of(step), color) }

  canvas.fill(grown(rect(10, 140, 200, 200), 1), black)
  for y in 140..340 {
    for x in 10..210 {
      height = (-F64((x - 110).pow(2) + (y - 240).pow(2)) / 2500.0).exp()
      canvas.fill(rect(x, y, 1, 1), colors[(F64(steps) * height).to_int_clamped(0, steps - 1)])
    }
  }

  with_bar(canvas, rect(220, 20, 16, length), colors, even_rows(steps, length))
}

pub fn cell_of(step: Int) -> Rect { rect(10 + 20 * (step % 10), 10 + 20 * (step / 10), 20, 20) }

pub fn SteppedChart.row(self, row: Int) -> Rect {
  rect(@bar.x, @bar.y + @bar.height - 1 - row, 16, 1)
}

pub type Lie = upright | level
pub type Margin = Int where 0 <= it <= 3

// What the library made of a chart. Its x and y are the upright picture's, however the bar lay.
pub data Outcome { reading: Reading, lie: Lie, before: Canvas, after: Canvas }

// The rectangle takes in `margin` pixels on every side of the bar.
pub fn SteppedChart.read(self, lie: Lie, margin: Margin = 0) -> Outcome {
  @read_in(grown(@bar, margin), lie)
}

pub fn SteppedChart.read_in(self, area: Rect, lie: Lie) -> Outcome {
  ticks = [
    Tick { position: F64(@bar.y) - 0.5, value: 100.0 },
    Tick { position: F64(@bar.y + @bar.height) - 0.5, value: 0.0 },
  ]

  bar = if lie is :level { rect(area.y, area.x, area.height, area.width) } else { area }
  var picture = laid(@canvas, lie)
  reading = Reading(picture.bytes, picture.width, picture.height, bar, ticks, Options {})
  reading.repaint(edit picture.bytes)
  Outcome { reading, lie, before: @canvas, after: laid(picture, lie) }
}

// Swaps x and y for a level bar.
fn laid(canvas: Canvas, lie: Lie) -> Canvas {
  if lie is :upright { return canvas }
  var bytes = List<u8>()
  for x in 0..canvas.width {
    for y in 0..canvas.height { bytes.extend(canvas.pixel(x, y)) }
  }

  Canvas { bytes, width: canvas.height, height: canvas.width }
}

pub fn Outcome.cell(self, x: Int, y: Int) -> Cell {
  found = if @lie is :level { @reading.cell(y, x) } else { @reading.cell(x, y) }
  found else panic("it's in the picture")
}

pub fn Outcome.reads(self, x: Int, y: Int, expected: F64) -> Bool {
  @cell(x, y) is :value(value) and (value - expected).abs() <= 0.5
}

// A step that's within `slack` of the separation may have its range or its middle's value.
pub fn are_alike(a: Cell, b: Cell, slack: F64) -> Bool {
  match (a, b) {
    (:value(one), :value(other)) => (one - other).abs() <= slack
    (:ambiguous(one), :ambiguous(other)) =>
      (one.low - other.low).abs() <= slack and (one.high - other.high).abs() <= slack
    (:value(value), :ambiguous(range)) | (:ambiguous(range), :value(value)) => range.high
          - range.low
        <= 5.0 + slack
      and ((range.low + range.high) / 2.0 - value).abs() <= slack
    else => a == b
  }
}

// Whether no pixel of an area is data or has changed, apart from those in `except`.
pub fn Outcome.leaves_alone(self, area: Rect, except: Rect? = none) -> Bool {
  every y in area.y..area.y + area.height {
    every x in area.x..area.x + area.width {
      (except is some(hole) and hole.has(x, y))
        or (@cell(x, y) is :not_data and @after.pixel(x, y) == @before.pixel(x, y))
    }
  }
}

// Expects each cell to have its step's value, and to be repainted as that step is on the bar.
pub fn SteppedChart.expect_every_step(self, outcome: Outcome) {
  for step, color in @colors {
    (x, y) = (cell_of(step).x + 10, cell_of(step).y + 10)
    expect outcome.reads(x, y, 100.0 * (F64(step) + 0.5) / F64(@colors.size))
    expect outcome.after.pixel(x, y) != outcome.before.pixel(x, y)
    for row in 0..@rows.size {
      (bar_x, bar_y) = (@bar.x + 8, @row(row).y)
      if @canvas.pixel(bar_x, bar_y)[..3] == [color.red, color.green, color.blue] {
        expect outcome.after.pixel(bar_x, bar_y) == outcome.after.pixel(x, y)
      }
    }
  }
}

// Expects each row of the bar to be data at its own step's place, unless a mark hides half of it.
// Only a step that's about as wide as the separation, or wider, may get a range.
pub fn SteppedChart.expect_levels(self, outcome: Outcome) {
  pixel = 100.0 / F64(@rows.size)
  for row, step in @rows {
    (x, y) = (@bar.x + 7, @row(row).y)
    if @canvas.picture().color(y * @canvas.width + x) != @colors[step] { continue }
    low = pixel * F64(@rows.count(other => other < step))
    high = pixel * F64(@rows.count(other => other <= step))
    expect match outcome.cell(x, y) {
      :value(value) => low <= value <= high
      :ambiguous(range) => low <= range.low and range.high <= high and high - low > 4.5
      :not_data => false
    }
  }
}

// Returns a bar of even steps, which are most often about as wide as a stroke.
pub fn any_even_bar(edit rng: random.Rng, map: ColorMap, least_length: Int) -> SteppedChart {
  length = rng.between(least_length, 320)
  widest = if rng.chance(0.8) { 6.0 } else { 40.0 }
  steps = (F64(length) / (1.0 + (widest - 1.0) * rng.float())).to_int_clamped(3, 120)
  bar_alone(even_colors(map, steps), even_rows(steps, length))
}
