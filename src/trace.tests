import ../tests/kit/lone_bar { bar_area, framed_bar, slices_of }
import ./color { rgb, white }

test "the path fills in a gradient" {
  points = path(slices_of(framed_bar(:jet), bar_area), Options {})
  expect points[0].span == Span.of_pixels(0, 0) and points.last()?.span == Span.of_pixels(59, 59)
  for i in 1..points.size {
    expect points[i].span.low > points[i - 1].span.high
    expect points[i].color.is_near(points[i - 1].color, 4)
  }
}

test "the path doesn't fill in the jump between two bands" {
  points = path(slices_of(framed_bar(:six_bands), bar_area), Options {})
  expect Set.of(points.map(point => point.color)).size == 6
}

test "a bar of one color, or of none, is refused" {
  expect path([white, rgb(250, 250, 250), white], Options {}) fails :flat_bar
  expect path([none, none], Options {}) fails :flat_bar
}
