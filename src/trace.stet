// Follows the color bar from end to end, as a path through color space.

import ./bands
import ./color { Color }
import ./options { Options, StrokeWidth }
import ./problem { Problem }
import ./scale { Place, Span, places_per_pixel }
import ./stripes

// One of the bar's colors, and where it is. That's one place on a gradient, or the whole of a band.
pub data Point { color: Color, span: Span }

// Points are added between two slices until their colors are about this close.
const point_spacing = 2

pub spec fn has(path: [Point], color: Color, place: Int) -> Bool {
  any point in path {
    point.color == color and point.span.low <= place <= point.span.high
  }
}

// Returns the path through these slices, which begin at the bar's low end. It fills in a gradient,
// but not a jump, since the colors on the way from one band to the next stand for nothing.
// `spans` has the places that each slice stands for.
pub fn path(slices: [Color?], spans: [Span], options: Options) -> List<Point> {
  proved require bands.are_around_slices(spans, slices.size)

  // No slice's color is lost, or moved away from its place.
  claim if succeeds {
    every at, slice in slices {
      if slice is some(color) { has(result, color, 16 * at) }
    }
  }

  claim if succeeds {
    every point in result { point.span.low <= point.span.high <= 16 * (slices.size - 1) }
  }

  colors = slices.filter_map(slice => slice)
  if colors.all(color => color.is_near(colors[0], options.tolerance)) { fail Problem.flat_bar }

  is_joined = find_joins(slices, options.widest_stroke)
  var points = List<Point>(), previous: (Int, Color)? = none
  for at, slice in slices {
    color = slice else continue
    if previous is some((from, from_color))
        and is_joined[at]
        and not (spans[from].is_wider(0) and spans[at].is_wider(0)) {
      points.append(points_between(from_color, color, Span.of_pixels(from, at)))
    }

    points.push(Point { color, span: spans[at] })
    previous = (at, color)
  }

  points
}

// Flags the slices that a gradient joins to the one before, across any line.
pub fn find_joins(slices: [Color?], widest_stroke: StrokeWidth) -> List<Bool> {
  smooth_step = stripes.largest_smooth_step(slices)
  is_steep = find_steep_slices(slices, widest_stroke)
  var is_joined = List.filled(slices.size, false), previous: (Int, Color)? = none
  for at, slice in slices {
    color = slice else continue
    is_joined[at] = previous is some((from, from_color))
      and (color.is_near(from_color, smooth_step * (at - from)) or is_steep[from] or is_steep[at])

    previous = (at, color)
  }

  is_joined
}

// Flags the slices of a steep gradient. A slope of wider stripes is a run of steps.
fn find_steep_slices(slices: [Color?], widest_stroke: StrokeWidth) -> List<Bool> {
  is_sloped = stripes.find_slopes(slices, widest_stroke)
  List.filled_by(slices.size, at => {
    is_sloped[at] and slices[at - 1] != slices[at] and slices[at] != slices[at + 1]
  })
}

// Returns the points between two colors that are at the ends of a gap.
fn points_between(from: Color, to: Color, gap: Span) -> List<Point> {
  claim every point in result { gap.low <= point.span.low <= point.span.high <= gap.high }

  places = Int(gap.high) - gap.low
  steps = min(from.distance(to).ceil_div(point_spacing), places)
  var points = List<Point>()
  for step in 1..steps {
    place = Place(gap.low + places * step / steps)
    points.push(Point {
      color: from.toward(to, step, steps),
      span: Span { low: place, high: place },
    })
  }

  points
}
