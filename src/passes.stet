// Finds the separate times that the bar passes through a color. The nearest point of the path may
// be on just one of them, since the path cuts corners, and has a JPEG's noise in it.

import ./color { Color }
import ./detours { Detour }
import ./project
import ./scale { Place, Span, places_per_pixel }
import ./trace { Point }

// Rounding may put the path this far from one of the bar's colors, and a JPEG this much further.
const path_rounding = 3
const jpeg_noise = 16

// The bar has left a color and come back if it's been this much further off in between.
const clean_rise = 4
const jpeg_rise = 10

// The frame rings this many slices into a JPEG's bar.
const frame_ring_length = 8

// The scale's way through color space, without the seams and marks that would pass for turns.
pub data Course { bare_path: [Point], detours: [Detour], is_jpeg: Bool, separation: Int }

// Spans the passes through a color, if some are widely separated and `found` leaves one out. That
// has the places which the color has been matched with so far.
pub fn Course.find_repeats(self, color: Color, found: Span?) -> Span? {
  // Noise is a reason to doubt a match, but not to make one.
  reach = path_rounding + if @is_jpeg and found is not none { jpeg_noise } else { 0 }
  var hints = @detours.filter(detour => detour.comes_near(color, reach)).map(detour => detour.span)
  if found is some(span) { hints.push(span) }
  doubt = (try scale.around(hints)).joined(project.span_within(@bare_path, color, reach * reach))
  known = found.map(span => Int(span.high) - span.low) else 0
  if not doubt.is_wider(max(@separation, known + @separation / 2)) { return none }

  first = try @bare_path.find_where(point => point.span.overlaps(doubt))
  last = try @bare_path.find_last_where(point => point.span.overlaps(doubt))
  rise = if @is_jpeg { jpeg_rise } else { clean_rise }
  valleys = find_valleys(@bare_path[first..=last], color, rise, @unspoiled())
  passes = valleys.filter_map(valley => pass_in(valley, color, reach, hints))
  all = try scale.around(passes)
  is_new = passes.any(pass => not (found is some(span) and span.overlaps(pass)))
  if is_new and passes.size > 1 and all.is_wider(@separation) { all } else { none }
}

// Returns the places that a JPEG's frame doesn't ring into.
fn Course.unspoiled(self) -> Span {
  (low, high) = (Int(@bare_path[0].span.low), Int(@bare_path[@bare_path.size - 1].span.high))
  margin = if @is_jpeg { min(frame_ring_length * places_per_pixel, (high - low) / 4) } else { 0 }
  Span { low: Place(low + margin), high: Place(high - margin) }
}

// Cuts the path wherever it rises by this much from a color, and then falls by as much again.
fn find_valleys(path: [Point], color: Color, rise: Int, unspoiled: Span) -> List<[Point]> {
  var valleys = List<[Point]>(), start = 0, top = 0, end = 0
  var least = Int.max_value(), most = 0

  // A band's ripples all have its span, and count as one point.
  for same in path.chunks_by(point => point.span) {
    distance = project.least_squared_distance(same, color).isqrt()
    if not same[0].span.overlaps(unspoiled) {
      // Ringing there isn't a turn of the bar's, so it stays with the valley beside it.
    } else if most - max(least, distance) >= rise {
      valleys.push(path[start..top])
      (start, least, most) = (top, distance, distance)
    } else if distance < least {
      (least, most) = (distance, distance)
    } else if distance > most {
      (top, most) = (end, distance)
    }

    end += same.size
  }

  valleys.push(path[start..])
  valleys
}

// Returns the bottom of a valley, if it's near enough to the color or there's a hint of it there.
fn pass_in(valley: [Point], color: Color, reach: Int, hints: [Span]) -> Span? {
  least = project.least_squared_distance(valley, color).isqrt()
  bottom = project.span_within(valley, color, (least + path_rounding).pow(2))
  if least <= reach or hints.any(hint => hint.overlaps(bottom)) { return bottom }
  whole = valley[0].span.joined(valley[valley.size - 1].span)
  scale.around(hints.filter(hint => whole.takes_in(hint)))
}
