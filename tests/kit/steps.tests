// Bars that are drawn as steps, and the charts that the tests put them in.

import random
import /heatmap { Rect }
import /src/color { Color, black, rgb, white }
import ./canvas { Canvas, grown, rect }
import ./chart { Chart }
import ./color_maps { ColorMap }
import ./outcome { Outcome }

// The color of each step, and the step that each row of the bar shows, both from the bottom up.
pub data Steps { colors: List<Color>, rows: List<Int> }

// Shares out the rows as evenly as it can.
pub fn Steps.new(take colors: List<Color>, length: Int) -> Steps {
  rows = List.filled_by(length, row => (2 * row + 1) * colors.size / (2 * length))
  Steps { colors, rows }
}

// Each step has the color at its own middle.
pub fn even_colors(map: ColorMap, count: Int) -> List<Color> {
  List.filled_by(count, step => map.color((F64(step) + 0.5) / F64(count)))
}

// The first and last steps have the very ends of the scale.
pub fn end_to_end(map: ColorMap, count: Int) -> List<Color> {
  List.filled_by(count, step => map.color(F64(step) / F64(count - 1)))
}

pub fn even_steps(map: ColorMap, count: Int, length: Int) -> Steps {
  Steps(even_colors(map, count), length)
}

// Returns even steps, which are most often about as wide as a stroke.
pub fn any_even_steps(edit rng: random.Rng, map: ColorMap, least_length: Int) -> Steps {
  length = rng.between(least_length, 320)
  widest = if rng.chance(0.8) { 6.0 } else { 40.0 }
  even_steps(
    map,
    (F64(length) / (1.0 + (widest - 1.0) * rng.float())).to_int_clamped(3, 120),
    length,
  )
}

pub fn Steps.draw_on(self, edit chart: Chart, frame: Color? = black) {
  if frame is some(ink) { chart.canvas.fill(grown(chart.bar, 1), ink) }
  for row, step in @rows { chart.canvas.fill(chart.row(row), @colors[step]) }
}

// Draws a bar on a small page, with room for a plot beside it.
pub fn bar_alone(steps: Steps) -> Chart {
  length = steps.rows.size
  var chart = Chart(Canvas(48, length + 16, white), rect(2, 8, 16, 44), rect(24, 8, 16, length))
  steps.draw_on(edit chart)
  chart
}

// Draws a bar, a cell of each step, and a plot of one peak.
pub fn peak_chart(steps: Steps) -> Chart {
  count = steps.colors.size
  var chart =
    Chart(Canvas(260, 420, white), rect(10, 140, 200, 200), rect(220, 20, 16, steps.rows.size))
  chart.canvas.fill(grown(rect(10, 10, 200, 20 * count.ceil_div(10)), 1), black)
  for step, color in steps.colors { chart.canvas.fill(cell_of(step), color) }

  chart.draw_plot((x, y) => {
    height = (-F64((x - 100).pow(2) + (y - 100).pow(2)) / 2500.0).exp()
    steps.colors[(F64(count) * height).to_int_clamped(0, count - 1)]
  })

  steps.draw_on(edit chart)
  chart
}

fn cell_of(step: Int) -> Rect { rect(10 + 20 * (step % 10), 10 + 20 * (step / 10), 20, 20) }

// This part of a plot has no data, so the page shows through.
pub const hole = rect(6, 6, 10, 10)

// Draws a bar with wide margins, and a plot of its lowest step with that hole in it.
pub fn on_page(steps: Steps, page: Color, frame: Color?) -> Chart {
  length = steps.rows.size
  var chart = Chart(Canvas(96, length + 40, page), grown(hole, 6), rect(50, 20, 16, length))
  chart.canvas.fill(chart.plot, steps.colors[0])
  chart.canvas.fill(hole, page)
  steps.draw_on(edit chart, frame)
  chart
}

// A page or a frame that has one of the bar's own colors, or the next one, is another matter.
pub fn off_bar(color: Color, map: ColorMap) -> Color {
  is_on_bar = any step in 0..=500 { map.color(F64(step) / 500.0).is_near(color, 24) }
  if is_on_bar { rgb(255, 200, 255) } else { color }
}

// Expects each cell of a peak chart to have its step's value, and to be repainted as that step is
// on the bar.
pub fn Steps.expect_every_step(self, outcome: Outcome) {
  chart = outcome.chart
  for step, color in @colors {
    (x, y) = (cell_of(step).x + 10, cell_of(step).y + 10)
    expect outcome.reads(x, y, 100.0 * (F64(step) + 0.5) / F64(@colors.size))
    expect outcome.after.pixel(x, y) != chart.canvas.pixel(x, y)
    for row in 0..@rows.size {
      (bar_x, bar_y) = (chart.bar.x + 8, chart.row(row).y)
      if chart.canvas.color(bar_x, bar_y) == color {
        expect outcome.after.pixel(bar_x, bar_y) == outcome.after.pixel(x, y)
      }
    }
  }
}

// Expects each row of the bar to be data at its own step's place, unless a mark hides half of it.
// Only a step that's about as wide as the separation, or wider, may get a range.
pub fn Steps.expect_levels(self, outcome: Outcome) {
  chart = outcome.chart
  pixel = 100.0 / F64(@rows.size)
  for row, step in @rows {
    (x, y) = (chart.bar.x + 7, chart.row(row).y)
    if chart.canvas.color(x, y) != @colors[step] { continue }
    low = pixel * F64(@rows.count(other => other < step))
    high = pixel * F64(@rows.count(other => other <= step))
    expect match outcome.cell(x, y) {
      :value(value) => low <= value <= high
      :ambiguous(range) => low <= range.low and range.high <= high and high - low > 4.5
      :not_data => false
    }
  }
}
