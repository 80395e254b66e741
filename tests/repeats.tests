// Smooth bars that pass through their colors more than once.

import ../src/charts { rect }
import ../src/color { rgb }
import ./jpeg { Codec }
import ./scales { Scale, Sheet, middle_of, pick }

fn twice(share: F64) -> F64 { 2.0 * share - (2.0 * share).floor() }

fn mirrored(share: F64) -> F64 { (2.0 * share - 1.0).abs() }

test "yellow and red get their ranges on a bar that goes twice around the hues" {
  (yellow, red) = (rgb(255, 255, 0), rgb(255, 0, 0))
  (length, color) = each((101, yellow), (121, yellow), (151, yellow), (151, red))
  (low, high) = if color == yellow { (8.3, 58.3) } else { (0.0, 100.0) }
  var sheet = Sheet(rect(560, 40, 20, length))
  sheet.draw_bar(share => Scale.wheel.color(twice(share)))
  sheet.draw_cells(1, 1, (_, _) => color)
  sheet.expect_range(low, high, 1.0)
}

test "a mirrored rainbow's colors get their ranges in a JPEG" {
  (data, quality, codec) =
    each((0.13, 75, Codec.alternating), (0.17, 80, Codec.alternating), (0.186, 90, Codec.repeating))
  var sheet = Sheet()
  sheet.draw_bar(share => Scale.rainbow.color(mirrored(share)))
  sheet.draw_cells(1, 1, (_, _) => Scale.rainbow.color(mirrored(data)))
  sheet.save_as_jpeg(quality, codec)
  sheet.expect_range(100.0 * data, 100.0 - 100.0 * data, 3.0)
}
