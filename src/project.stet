// Projects a color onto the bar's path, to find where on the bar it comes from.

import ./color { Color }
import ./options { Tolerance }
import ./scale { Place, Span }
import ./trace { Point }

pub type Match =
  | nowhere
  | at(Place)
  // The bar keeps this color all through a wide span.
  | band(Span)
  // The bar has this color at both ends of a wide span, and others in between.
  | scattered(Span)

pub fn Match.span(self) -> Span? {
  match self {
    :nowhere => none
    :at(place) => Span { low: place, high: place }
    :band(span) | :scattered(span) => span
  }
}

// Whether a match's places are in order, and no further along than `last`.
pub spec fn fits(found: Match, last: Int) -> Bool {
  match found {
    :nowhere => true
    :at(place) => place <= last
    :band(span) | :scattered(span) => span.low <= span.high <= last
  }
}

// Whether a value's place, or a band, is inside a span.
pub spec fn is_inside(found: Match, extent: Span) -> Bool {
  match found {
    :nowhere | :scattered(_) => true
    :at(place) => extent.low <= place <= extent.high
    :band(span) => extent.low <= span.low <= span.high <= extent.high
  }
}

// Whether a match is consistent with its color's being at this place.
pub spec fn allows(found: Match, place: Int, separation: Int) -> Bool {
  match found {
    :nowhere => true
    :at(given) => 2 * (given - place).abs() <= separation + 1
    :band(span) | :scattered(span) => span.low <= place <= span.high
  }
}

// Points tie for nearest if rounding each channel the other way could have changed their order.
const tie_margin = 3

// A point this close to a color always rivals the nearest one.
const min_rival_distance = 3

// Whether the path has exactly this color at two places that are more than `separation` apart.
pub spec fn is_repeated(path: [Point], color: Color, separation: Int) -> Bool {
  any a in path {
    any b in path {
      a.color == color and b.color == color and b.span.high - a.span.low > separation
    }
  }
}

spec fn has_distant_rivals(path: [Point], color: Color, separation: Int) -> Bool {
  any a in path {
    any b in path {
      a.color.is_near(color, 3)
        and b.color.is_near(color, 3)
        and b.span.high - a.span.low > separation
    }
  }
}

// `tolerance` is a distance between colors, and `separation` is one between places.
pub fn locate(path: [Point], color: Color, tolerance: Tolerance, separation: Int) -> Match {
  claim if is_repeated(path, color, separation) { result is :band(_) | :scattered(_) }

  // A color is matched if the bar has one like it, and only then.
  claim (result is :nowhere) == every point in path { not point.color.is_near(color, tolerance) }

  // No answer leaves out a place where the bar has the color.
  claim every point in path {
    if point.color == color {
      match result {
        :nowhere => false
        :at(place) =>
          2 * max(Int(place) - point.span.low, Int(point.span.high) - place) <= separation + 1
        :band(span) | :scattered(span) =>
          span.low <= point.span.low and point.span.high <= span.high
      }
    }
  }

  spec is_on_path = any point in path { point.color == color }

  // One of the bar's colors does get a value, unless one within 3 of it is widely separated.
  claim if is_on_path and not has_distant_rivals(path, color, separation) { result is :at(_) }

  claim every last: Place {
    if every point in path { point.span.low <= point.span.high <= last } { fits(result, last) }
  }

  claim every extent: Span {
    if every point in path {
      extent.low <= point.span.low <= point.span.high <= extent.high
    } {
      is_inside(result, extent)
    }
  }

  nearest = least_squared_distance(path, color)
  if nearest > tolerance * tolerance { return :nowhere }

  rival_limit = rival_limit_for(nearest)
  rivals = span_within(path, color, rival_limit)
  stray_limit = max(4 * rival_limit, tolerance * tolerance)
  if rivals.is_wider(separation) and strays(path, rivals, color, stray_limit) {
    return :scattered(rivals)
  }

  ties = span_within(path, color, nearest + tie_margin)
  if ties.is_wider(separation) { :band(ties) } else { :at(ties.middle()) }
}

// A pixel that noise has moved off the path could have come from twice as far away, so another
// stretch of the path counts against it even if that isn't quite the nearest. Both are squared.
fn rival_limit_for(nearest: Int) -> Int { 4 * nearest + min_rival_distance * min_rival_distance }

// Whether a color could have come from the path's first point or its last.
pub fn is_at_end(path: [Point], color: Color) -> Bool {
  limit = rival_limit_for(least_squared_distance(path, color))
  [path[0], path[path.size - 1]].any(end => end.color.squared_distance(color) <= limit)
}

pub fn least_squared_distance(path: [Point], color: Color) -> Int {
  claim every point in path { result <= point.color.squared_distance(color) }
  claim path.is_empty() or any point in path { result == point.color.squared_distance(color) }
  claim if path.is_empty() { result == Int.max_value() }

  var least = Int.max_value()
  for point in path { least = min(least, point.color.squared_distance(color)) }
  least
}

// Spans the points whose squared distance from the color is at most `limit`. If there are none,
// its low end is above its high end.
pub fn span_within(path: [Point], color: Color, limit: Int) -> Span {
  claim every point in path {
    if point.color.squared_distance(color) <= limit {
      result.low <= point.span.low and point.span.high <= result.high
    }
  }

  claim every last: Place {
    if every point in path { point.span.high <= last } { result.high <= last }
  }

  // Each end is some such point's.
  claim if any point in path { point.color.squared_distance(color) <= limit } {
    (any point in path {
      point.color.squared_distance(color) <= limit and point.span.low == result.low
    })
      and any point in path {
        point.color.squared_distance(color) <= limit and point.span.high == result.high
      }
  }

  var low = Place.max_value(), high: Place = 0
  for done, point in path {
    invariant low == Place.max_value() or any seen in path[..done] {
      seen.color.squared_distance(color) <= limit and seen.span.low == low
    }

    invariant high == 0 or any seen in path[..done] {
      seen.color.squared_distance(color) <= limit and seen.span.high == high
    }

    if point.color.squared_distance(color) <= limit {
      (low, high) = (min(low, point.span.low), max(high, point.span.high))
    }
  }

  Span { low, high }
}

// Whether the path's squared distance from the color is over `limit` anywhere inside the span. A
// band at either end doesn't count, or its own noise would split it.
fn strays(path: [Point], span: Span, color: Color, limit: Int) -> Bool {
  path.any(point => {
    span.low < point.span.low
      and point.span.high < span.high
      and point.color.squared_distance(color) > limit
  })
}
