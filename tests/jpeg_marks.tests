// Smooth bars with tick marks right across them, saved as JPEGs.

import random
import ../src/color { black, white }
import ./kit/answers { middle_of }
import ./kit/canvas { rect }
import ./kit/chance { pick }
import ./kit/chart { Chart, matrix_share }
import ./kit/color_maps { ColorMap, gray }
import ./kit/jpeg { Codec }

test "a matrix has its values in a JPEG whose bar has black or white marks" {
  var chart = Chart.full_size()
  chart.draw_matrix(each(ColorMap.blues, :viridis))
  chart.draw_marks(4, each(black, white))
  chart.save_as_jpeg(each(75, 90))
  chart.expect_values(chart.read(), 2.0, (column, row) => 100.0 * matrix_share(column, row))
}

// A mark's blur may have a color of the scale's, and then the range is right. So this counts them,
// over charts that are always the same.
test "at least 99 colors in 100 get their values, wherever the marks lie among the blocks" {
  (map, seed): (ColorMap, Int) = each((:rainbow, 0), (:viridis, 8), (:blues, 4), (:blue_to_red, 2))
  var rng = random.new(seed), ranges = 0
  for _ in 0..30 {
    bar = rect(rng.between(56, 71), rng.between(8, 23), 20, rng.between(240, 360))
    shares = List.filled_by(10, _ => 0.03 + 0.94 * rng.float())
    var chart = Chart.around(rect(16, 16, 32, 320), bar)
    chart.draw_bar(share => map.color(share))
    chart.draw_marks(
      rng.between(3, 9),
      pick(edit rng, [black, white, gray(128)]),
      rng.between(1, 2),
    )
    chart.draw_cells(1, 10, (_, row) => map.color(shares[row]))
    chart.save_as_jpeg(rng.between(75, 100), pick(edit rng, Codec.all))

    reading = chart.read()
    for row, share in shares {
      match middle_of(reading, chart.cell(1, 10, 0, row)) {
        :value(value) => expect (value - 100.0 * share).abs() <= 2.5
        :ambiguous(_) => ranges += 1
        // A mark may hide a color altogether.
        :not_data => {}
      }
    }
  }

  expect ranges <= 3
}
