test "a mixture is a blend of its two colors" (a: Color, b: Color, part: u8) {
  expect a.toward(b, part, 255).is_blend(a, b, 2)
}

test "a color beside the line or past its end isn't a blend" {
  (red, blue) = (rgb(200, 0, 0), rgb(0, 0, 200))
  expect not rgb(100, 40, 100).is_blend(red, blue, 12)
  expect not rgb(255, 0, 0).is_blend(red, blue, 12)
  expect not red.is_blend(blue, blue, 12)
}

test "any gray at any opacity is ink" (surface: Color, gray: u8, opacity: u8) {
  expect surface.toward(rgb(gray, gray, gray), opacity, 255).is_inked(surface, 3)
}

test "ink is found on a surface that's almost gray" {
  expect rgb(2, 3, 2).is_inked(rgb(0, 1, 0), 3)
}

test "another hue, or a stronger one, isn't ink" {
  expect not rgb(255, 128, 0).is_inked(rgb(255, 0, 0), 12)
  expect not rgb(255, 0, 0).is_inked(rgb(255, 128, 128), 12)
  expect not rgb(255, 0, 0).is_inked(white, 12)
}

test "a run of colors goes on in a straight line, even past white" {
  (a, b) = (rgb(200, 100, 50), rgb(230, 100, 40))
  expect rgb(255, 100, 30).distance_from_run(a, b, 1) == 5
  expect rgb(250, 130, 20).distance_from_run(a, b, 2) == 50
}
