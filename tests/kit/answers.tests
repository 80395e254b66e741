// Looks up what the library made of a chart.

import /heatmap { Cell, Range, Reading, Rect, TableCell }
import ./canvas { rect }

pub fn cells_in(reading: Reading, area: Rect) -> List<Cell> {
  List.filled_by(area.width * area.height, i => {
    reading.cell(area.x + i % area.width, area.y + i / area.width) else panic("it's in the picture")
  })
}

pub fn has_no_data(reading: Reading, area: Rect) -> Bool {
  cells_in(reading, area).all(cell => cell is :not_data)
}

pub fn middle_of(reading: Reading, area: Rect) -> Cell {
  cells_in(reading, rect(area.x + area.width / 2, area.y + area.height / 2, 1, 1))[0]
}

pub fn has_value(cell: TableCell?, expected: F64, slack: F64 = 0.15) -> Bool {
  cell is some(:value(value)) and (value - expected).abs() <= slack
}

pub fn is_ambiguous(cell: TableCell?, low: F64, high: F64, slack: F64 = 0.15) -> Bool {
  cell is some(:ambiguous(range)) and runs_between(range, low, high, slack)
}

pub fn is_unclear(cell: TableCell?, low: F64, high: F64) -> Bool {
  cell is some(:unclear(range)) and runs_between(range, low, high, 0.15)
}

fn runs_between(range: Range, low: F64, high: F64, slack: F64) -> Bool {
  (range.low - low).abs() <= slack and (range.high - high).abs() <= slack
}

// A step that's within `slack` of the separation may have its range or its middle's value.
pub fn are_alike(a: Cell, b: Cell, slack: F64) -> Bool {
  match (a, b) {
    (:value(one), :value(other)) => (one - other).abs() <= slack
    (:ambiguous(one), :ambiguous(other)) =>
      (one.low - other.low).abs() <= slack and (one.high - other.high).abs() <= slack
    (:value(value), :ambiguous(range)) | (:ambiguous(range), :value(value)) => range.high
          - range.low
        <= 5.0 + slack
      and ((range.low + range.high) / 2.0 - value).abs() <= slack
    else => a == b
  }
}
