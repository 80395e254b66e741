// Smooth bars that keep one color for a long stretch, saved as JPEGs.

import random
import ./kit/canvas { rect }
import ./kit/chance { pick }
import ./kit/chart { Chart }
import ./kit/color_maps { ColorMap }
import ./kit/jpeg { Codec }

// Draws a bar that stands still from one share to another, and a plot in the color that it has
// there.
fn Chart.draw_flat(edit self, map: ColorMap, start: F64, end: F64) {
  rest = 1.0 - (end - start)
  @draw_bar(share => map.color((min(share, start) + max(share - end, 0.0)) / rest))
  @draw_cells(1, 1, (_, _) => map.color(start / rest))
}

test "a blue that the bar keeps from 0 to 30 gets that range" {
  // The tests' codec rounds a little differently from libjpeg, so this tries the places nearby too.
  var chart = Chart.full_size(rect(each(563, 564, 565), each(43, 44), 20, 360))
  chart.draw_flat(:blue_to_red, 0.0, 0.3)
  chart.save_as_jpeg(each(75, 90))
  chart.expect_range(0.0, 30.0, 3.0)

  // It's painted in one shade, and not as a checker.
  after = chart.repainted(chart.read())
  expect after.pixel(290, 220) == after.pixel(294, 220) and after.pixel(290, 220)[0] % 255 != 0
}

test "any long stretch gets its range, wherever it is on the bar and the bar is in the picture" (
  seed: u32,
) {
  var rng = random.new(seed)
  map = pick(edit rng, [ColorMap.rainbow, :blue_to_red, :hot, :blues, :rd_bu])
  length = 0.15 + 0.4 * rng.float()
  start = (1.0 - length) * pick(edit rng, [0.0, 1.0, 0.15 + 0.7 * rng.float()])
  var chart =
    Chart.around(rect(8, 8, 72, 72), rect(rng.between(88, 103), rng.between(8, 23), 20, 360))
  chart.draw_flat(map, start, start + length)
  chart.save_as_jpeg(rng.between(75, 100), pick(edit rng, Codec.all))
  chart.expect_range(100.0 * start, 100.0 * (start + length), 5.0)
}
