import ../tests/kit/lone_bar { bar_area, framed_bar, slices_of }
import ./color { rgb, white }

fn path_of(slices: [Color?]) -> List<Point> {
  path(slices, bands.spans(slices, :clean), Options {})
}

test "the path fills in a gradient" {
  points = path_of(slices_of(framed_bar(:jet), bar_area))
  expect points[0].span == Span.of_pixels(0, 0) and points.last()?.span == Span.of_pixels(59, 59)
  for i in 1..points.size {
    expect points[i].span.low > points[i - 1].span.high
    expect points[i].color.is_near(points[i - 1].color, 4)
  }
}

test "the path doesn't fill in the jump between two bands" {
  points = path_of(slices_of(framed_bar(:six_bands), bar_area))
  expect Set.of(points.map(point => point.color)).size == 6
}

test "a bar of one color, or of none, is refused" {
  expect path_of([white, rgb(250, 250, 250), white]) fails :flat_bar
  expect path_of([none, none]) fails :flat_bar
}
