// Compares tables with a slow model that knows only the pixels' answers, on pictures that nobody
// chose.

import random
import ../heatmap { Cell, Options, Range, Reading, Rect, TableCell, Tick }
import ../src/color { white }
import ./kit/canvas { Canvas, rect }
import ./kit/color_maps { ColorMap }

// The bar runs from 0 to 100 over 100 pixels, so a difference in value is a percentage of it.
const bar = Rect { x: 44, y: 0, width: 4, height: 101 }
const ticks = [Tick { position: 100.0, value: 0.0 }, Tick { position: 0.0, value: 100.0 }]

data Ends { low: F64, high: F64, is_value: Bool }

fn ends_of(cell: Cell) -> Ends? {
  match cell {
    :value(value) => Ends { low: value, high: value, is_value: true }
    :ambiguous(range) => Ends { low: range.low, high: range.high, is_value: false }
    :not_data => none
  }
}

// Values are sixteenths apart, so the slack is only for rounding.
fn is_wide(a: F64, b: F64, separation: Int) -> Bool { (a - b).abs() > F64(separation) + 1e-6 }

fn model_cell(pixels: [Cell], separation: Int) -> TableCell {
  found = pixels.filter_map(ends_of).sorted_by(ends => ends.high).sorted_by(ends => ends.low)
  if F64(found.size) < F64(pixels.size) / 10.0 { return :empty }

  typical = found[if found.size % 2 == 1 { found.size / 2 } else { found.size / 2 - 1 }]
  agreeing = F64(found.count(ends => {
    ends.is_value == typical.is_value
      and not is_wide(ends.low, typical.low, separation)
      and not is_wide(ends.high, typical.high, separation)
  }))

  if agreeing >= 0.75 * F64(found.size) and agreeing >= 0.25 * F64(pixels.size) {
    if typical.is_value { return :value(typical.low) }
    return :ambiguous(Range { low: typical.low, high: typical.high })
  }

  all = found.flat_map(ends => [ends.low, ends.high]).sorted()
  :unclear(Range { low: all[0], high: all[all.size - 1] })
}

// `cell_of` is given a pixel's x and y, and returns its cell's index.
fn model_table(
  reading: Reading,
  area: Rect,
  size: Size,
  separation: Int,
  cell_of: fn(Int, Int) -> Int,
) -> List<TableCell> {
  var cells = List.filled(size, List<Cell>())
  for y in area.y..area.y + area.height {
    for x in area.x..area.x + area.width {
      cell = reading.cell(x, y) else panic("it's in the picture")
      cells[cell_of(x, y)].push(if bar.has(x, y) { :not_data } else { cell })
    }
  }

  cells.map(pixels => model_cell(pixels, separation))
}

// Draws patches of close values and of distant ones, with holes.
fn any_reading(edit rng: random.Rng, separation: Int) -> Reading {
  map = [ColorMap.jet, :hue_circle, :six_bands][rng.below(3)]
  var canvas = Canvas(48, 101, white)
  for _ in 0..rng.below(30) {
    (area, share, spread) = (any_rect(edit rng), 1.2 * rng.float() - 0.1, 0.002 * rng.float())
    canvas.plot(area, map, (x, y) => (share + spread * F64(x + y)).clamp(0.0, 1.0))
    if rng.chance(0.2) { canvas.fill(any_rect(edit rng), white) }
  }

  canvas.fill(rect(38, 0, 6, 101), white)
  canvas.draw_gradient(bar, map)
  Reading(canvas.bytes, 48, 101, bar, ticks, Options { separation })
}

fn any_rect(edit rng: random.Rng) -> Rect {
  (width, height) = (rng.between(1, 48), rng.between(1, 101))
  rect(rng.between(0, 48 - width), rng.between(0, 101 - height), width, height)
}

test "equal cells are read as the model reads them" (seed: u32) {
  var rng = random.new(seed)
  separation = rng.below(20)
  (reading, area) = (any_reading(edit rng, separation), any_rect(edit rng))
  (columns, rows) = (rng.between(1, min(area.width, 9)), rng.between(1, min(area.height, 9)))
  expected = model_table(reading, area, columns * rows, separation, (x, y) => {
    column = (2 * (x - area.x) + 1) * columns / (2 * area.width)
    row = (2 * (y - area.y) + 1) * rows / (2 * area.height)
    row * columns + column
  })

  cells = reading.table(area, columns, rows)
  for at, cell in expected { expect cells.cell(at % columns, at / columns) == cell }
}

test "so are uneven ones" (seed: u32) {
  var rng = random.new(seed)
  separation = rng.below(20)
  (reading, area) = (any_reading(edit rng, separation), any_rect(edit rng))
  (xs, ys) = (any_edges(edit rng, area.x, area.width), any_edges(edit rng, area.y, area.height))
  (columns, rows) = (xs.size - 1, ys.size - 1)
  expected = model_table(reading, area, columns * rows, separation, (x, y) => {
    (ys.count(edge => edge <= y) - 1) * columns + xs.count(edge => edge <= x) - 1
  })

  cells = reading.table_with_edges(xs, ys)
  for at, cell in expected { expect cells.cell(at % columns, at / columns) == cell }
}

fn any_edges(edit rng: random.Rng, start: Size, length: Size) -> List<Size> {
  var edges: List<Size> = [start]
  for edge in start + 1..start + length {
    if rng.chance(0.1) { edges.push(edge) }
  }

  edges + [start + length]
}
