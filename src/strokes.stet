// Finds text and lines that are drawn over the chart in colors that the bar has too.
//
// Being thin isn't enough to make a pixel a stroke, as noisy data is thin everywhere. It also has
// to interrupt a surface, and look like ink.

import ./color { Color, white }
import ./surfaces { Surfaces }

// Small text has no surface between its strokes, so the nearest may be this many strokes away.
const strokes_to_surface = 3

pub fn is_stroke(surfaces: Surfaces, x: Int, y: Int) -> Bool {
  claim if surfaces.is_surface.get(y * surfaces.picture.width + x) == true { not result }

  if surfaces.is_surface[surfaces.picture.index(x, y)] { return false }

  // Only the diagonals reach a surface from where two lines cross. One alone may just cut a corner.
  is_stroke_across(surfaces, x, y, 1, 0)
    or is_stroke_across(surfaces, x, y, 0, 1)
    or (is_stroke_across(surfaces, x, y, 1, 1) and is_stroke_across(surfaces, x, y, 1, -1))
}

// The way from a pixel to the first surface in one direction.
data Approach { surface: Color, start: Int, step: Int, distance: Int }

fn is_stroke_across(surfaces: Surfaces, x: Int, y: Int, dx: Int, dy: Int) -> Bool {
  before = find_approach(surfaces, x, y, -dx, -dy) else return false
  after = find_approach(surfaces, x, y, dx, dy) else return false
  color = surfaces.picture.color(before.start)
  if color.is_blend(before.surface, after.surface, surfaces.contrast) { return false }
  [before, after].any(approach => is_gray_ink(surfaces, approach) or has_fringe(surfaces, approach))
}

// The page only counts as a surface if nothing else is in the way, or the corner of a noisy plot
// would be a stroke across it. A transparent page counts as white.
fn find_approach(surfaces: Surfaces, x: Int, y: Int, dx: Int, dy: Int) -> Approach? {
  start = surfaces.picture.index(x, y)
  var is_unbroken = true
  for distance in 1..=strokes_to_surface * surfaces.options.widest_stroke {
    at = try surfaces.picture.find(x + distance * dx, y + distance * dy)
    if surfaces.is_blank[at] and not is_unbroken { return none }
    if surfaces.is_blank[at] or surfaces.is_surface[at] {
      surface = if surfaces.picture.is_opaque(at) { surfaces.picture.color(at) } else { white }
      return Approach { surface, start, step: dy * surfaces.picture.width + dx, distance }
    }

    is_unbroken = is_unbroken
      and surfaces.picture.color(at)
        .is_near(surfaces.picture.color(start), surfaces.options.noise())
  }

  none
}

// Whether gray ink on the surface explains the pixel. A sharp peak in the data may end in white
// too, but it climbs through the bar's other hues on the way.
fn is_gray_ink(surfaces: Surfaces, approach: Approach) -> Bool {
  if not surfaces.picture.color(approach.start)
      .is_inked(approach.surface, surfaces.options.noise()) {
    return false
  }

  for distance in 1..approach.distance {
    at = approach.start + distance * approach.step
    is_inked = surfaces.picture.color(at).is_inked(approach.surface, surfaces.contrast)
    if not is_inked and surfaces.matches[at] is not :nowhere { return false }
  }

  true
}

// Whether the pixel's color fades into the surface through one that isn't on the bar, as the edge
// of colored text does. Data would keep to the bar's colors.
fn has_fringe(surfaces: Surfaces, approach: Approach) -> Bool {
  color = surfaces.picture.color(approach.start)
  for distance in 1..min(approach.distance, surfaces.options.widest_stroke + 1) {
    at = approach.start + distance * approach.step
    next = surfaces.picture.color(at)
    if next.is_near(color, surfaces.options.noise()) { continue }
    return surfaces.matches[at] is :nowhere
      and not next.is_near(approach.surface, surfaces.options.noise())
      and next.is_blend(color, approach.surface, surfaces.options.contrast())
  }

  false
}
