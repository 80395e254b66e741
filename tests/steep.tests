// Clean, smooth bars that run much faster for a stretch, toward black, white or a gray.

import ../src/color { Color, rgb }
import ./stepped { Lie, Ramp, bar_alone, even_rows }

// A rainbow from blue to red, which then runs straight on to `tip` in its last few pixels.
fn tipped(length: Int, tip: Color, tip_length: Int) -> List<Color> {
  body = length - tip_length
  rainbow = List.filled_by(body, i => Ramp.rainbow.color(0.125 + 0.75 * F64(i) / F64(body - 1)))
  rainbow + List.filled_by(tip_length, i => rgb(255, 0, 0).toward(tip, i + 1, tip_length))
}

test "a rainbow that ends in a quick fade to gray keeps its highest values" {
  chart = bar_alone(tipped(200, rgb(204, 204, 204), 7), even_rows(200, 200))
  chart.expect_levels(chart.read(each(Lie.all)))
}
