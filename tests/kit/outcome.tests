// Reads a chart and repaints it, with its bar upright or level.

import /heatmap { Cell, Reading, Rect }
import ./canvas { Canvas, grown, rect }
import ./chart { Chart }

pub type Lie = upright | level
pub type Margin = Int where 0 <= it <= 3

// What the library made of a chart. Its x and y are the upright picture's, however the bar lay.
pub data Outcome { chart: Chart, lie: Lie, reading: Reading, after: Canvas }

// The rectangle is the bar or `drawn`, with `margin` more pixels on every side.
pub fn Outcome.new(chart: Chart, lie: Lie, margin: Margin = 0, drawn: Rect? = none) -> Outcome {
  area = grown(drawn else chart.bar, margin)
  bar = if lie is :level { rect(area.y, area.x, area.height, area.width) } else { area }
  shown = Chart { ..chart, canvas: laid(chart.canvas, lie) }
  reading = shown.read(drawn: bar)
  Outcome { chart, lie, after: laid(shown.repainted(reading), lie), reading }
}

// Swaps x and y for a level bar.
fn laid(canvas: Canvas, lie: Lie) -> Canvas {
  if lie is :upright { return canvas }
  var bytes = List<u8>()
  for x in 0..canvas.width {
    for y in 0..canvas.height { bytes.extend(canvas.pixel(x, y)) }
  }

  Canvas { bytes, width: canvas.height, height: canvas.width }
}

pub fn Outcome.cell(self, x: Int, y: Int) -> Cell {
  found = if @lie is :level { @reading.cell(y, x) } else { @reading.cell(x, y) }
  found else panic("it's in the picture")
}

pub fn Outcome.reads(self, x: Int, y: Int, expected: F64) -> Bool {
  @cell(x, y) is :value(value) and (value - expected).abs() <= 0.5
}

// Whether no pixel of an area is data or has changed, apart from those in `except`.
pub fn Outcome.leaves_alone(self, area: Rect, except: Rect? = none) -> Bool {
  every y in area.y..area.y + area.height {
    every x in area.x..area.x + area.width {
      (except is some(spared) and spared.has(x, y))
        or (@cell(x, y) is :not_data and @after.pixel(x, y) == @chart.canvas.pixel(x, y))
    }
  }
}
