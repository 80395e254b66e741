// Smooth bars that are drawn as many thin strips, with seams of the page between them.

import random
import ../src/color { Color, black, white }
import ./kit/answers { cells_in, middle_of }
import ./kit/canvas { rect }
import ./kit/chance { pick }
import ./kit/chart { Chart, matrix_share }
import ./kit/color_maps { ColorMap }

test "a matrix has its values on a bar of strips" {
  map = each(ColorMap.rainbow, :viridis, :rd_yl_gn)
  var chart = Chart.full_size()
  chart.draw_matrix(map)
  chart.draw_strips(each(128, 256), white, share => map.color(share))
  chart.expect_values(chart.read(), 1.0, (column, row) => 100.0 * matrix_share(column, row))
}

test "so has every color of a red, yellow and green scale, and neither plot nor bar is checker" {
  var chart = Chart.full_size()
  chart.draw_strips(256, white, share => ColorMap.rd_yl_gn.color(share))
  chart.draw_cells(480, 1, (x, _) => ColorMap.rd_yl_gn.color((F64(x) + 0.5) / 480.0))
  reading = chart.read()
  for at, cell in cells_in(reading, rect(66, 56, 448, 328)) {
    expect cell is :value(value) and (value - (F64(16 + at % 448) + 0.5) / 4.8).abs() <= 2.0
  }

  expect cells_in(reading, chart.bar).all(cell => cell is :value(_))
}

test "every color has its value on any bar of strips, unless a distant seam has that color too" (
  seed: u32,
) {
  var rng = random.new(seed)
  map = pick(edit rng, [ColorMap.rainbow, :viridis, :rd_yl_gn])
  strips = rng.between(100, 256)
  bar = rect(28, 8, 8, rng.between(max(240, 4 * strips / 3), 600))
  shares = List.filled_by(12, _ => rng.float())
  var chart = Chart.around(rect(4, 4, 12, 144), bar)
  chart.draw_strips(strips, pick(edit rng, [white, black]), share => map.color(share))
  chart.draw_marks(pick(edit rng, [0, 0, 4]), black)
  chart.draw_cells(1, 12, (_, row) => map.color(shares[row]))

  (reading, picture) = (chart.read(), chart.canvas.picture())
  rows = List.filled_by(bar.height, row => picture.color(picture.index(bar.x, bar.y + row)))
  for row, share in shares {
    // The seams and a mark may hide a color altogether, and then it isn't data.
    color = map.color(share)
    if not rows.any(other => other.is_near(color, 10)) { continue }

    // Seams may have the color too, as pale ones do on both sides of a pale middle.
    showing = (values_showing(rows, color) + [100.0 * share]).sorted_by(value => value)
    (low, high) = (showing[0], showing[showing.size - 1])
    if high - low > 4.5 { continue }
    expect middle_of(reading, chart.cell(1, 12, 0, row)) is :value(value)
      and low - 1.0 <= value <= high + 1.0
  }
}

// Returns each value where the bar has nearly this color, on the way from one row to the next.
fn values_showing(rows: [Color], color: Color) -> List<F64> {
  List
    .filled_by(rows.size - 1, row => row + 1)
    .filter(row => color.is_blend(rows[row - 1], rows[row], 12))
    .map(row => 100.0 - 100.0 * F64(row) / F64(rows.size))
}

test "a color that a bar of strips keeps for a long stretch gets its range, and one shade" {
  (map, start) = (each(ColorMap.rainbow, :viridis), each(0.0, 0.2, 0.7))
  var chart = Chart.full_size()
  chart.draw_cells(1, 1, (_, _) => map.color(start / 0.7))
  chart.draw_strips(each(128, 256), white, share => {
    map.color((min(share, start) + max(share - start - 0.3, 0.0)) / 0.7)
  })

  chart.expect_range(100.0 * start, 100.0 * start + 30.0, 2.0)
  after = chart.repainted(chart.read())
  expect after.pixel(290, 220) == after.pixel(292, 220)
}
