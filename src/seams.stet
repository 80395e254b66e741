// Finds the scale under a bar's seams and tick marks, so that they don't pass for its turns.
//
// The bar's path keeps their colors, since those may be the scale's own. So what's found here only
// settles whether the bar leaves a color and comes back, and never gives a value.

import ./color { Color, median }
import ./geometry { BarView }
import ./noise { Kind }
import ./options { StrokeWidth }
import ./scale { places_per_pixel }
import ./trace { Point }

// A stripe that's fainter than this may be a JPEG's noise, unless it's one seam among many.
const clear_height = 10

// A JPEG's mark spoils this many slices on each side.
const mark_ring_length = 8

// Those are further from the scale than most noise is, but not so far as a sharp turn may go.
const scale_ripple = 4
const most_blur = 48

// A wave of ringing is outvoted by this many slices on each side.
const voters = 5

// A bar's slices without its seams and marks.
pub data Bare { slices: List<Color?>, kind: Kind }

// Leaves out each thin stripe that's paler or darker than the bar on both sides of it.
pub fn Bare.new(
  bar: BarView,
  slices: [Color?],
  widest_stroke: StrokeWidth,
  separation: Int,
) -> Bare {
  // What's wider than half of the separation could be a turn between widely separated places.
  heights = find_heights(slices, min(widest_stroke, separation / places_per_pixel / 2))
  is_stripe = heights.map(height => height >= clear_height)
  rest = without(slices, separation, at => is_stripe[at])
  kind = noise.find_kind(bar, slices, is_stripe, rest)
  match kind {
    :clean => Bare { slices: rest, kind }
    :strips => Bare { slices: without(slices, separation, at => heights[at] > 0), kind }
    :jpeg => Bare { slices: without_ringing(rest, separation), kind }
    // A JPEG smears that many seams into the scale, so there's no telling what's under them.
    :jpeg_of_strips => Bare { slices, kind }
  }
}

// Returns the path that the bar would have if it ran straight on under what's been left out.
pub fn Bare.straighten(self, path: [Point]) -> List<Point> {
  path.map(point => Point { ..point, color: @color_under(point) else point.color })
}

fn Bare.color_under(self, point: Point) -> Color? {
  // A band's points each stand for all of it, so they make no turns.
  if point.span.is_wider(0) { return none }
  place = Int(point.span.low)
  next = place.ceil_div(places_per_pixel)
  before = try @slices[..=place / places_per_pixel].find_last_where(slice => slice is not none)
  after = next + try @slices[next..].find_where(slice => slice is not none)
  if after - before <= 1 { return none }
  (start, end) = (before * places_per_pixel, after * places_per_pixel)
  (try @slices[before]).toward(try @slices[after], place - start, end - start)
}

// Leaves out the slices that a JPEG has spoiled around each gap, apart from those at the ends.
fn without_ringing(slices: [Color?], separation: Int) -> List<Color?> {
  first = slices.find_where(slice => slice is not none) else return slices
  last = slices.find_last_where(slice => slice is not none) else return slices
  without(slices, separation, at => {
    is_blurred(slices, at)
      and slices[max(at - mark_ring_length, first)..=min(at + mark_ring_length, last)].has(none)
  })
}

// The slices on each side count in pairs, so that a gradient's median is the slice's own color.
fn is_blurred(slices: [Color?], at: Int) -> Bool {
  color = slices[at] else return false
  var colors: List<Color> = [color]
  for distance in 1..=voters {
    if slices.get(at - distance) is some(some(a)) and slices.get(at + distance) is some(some(b)) {
      colors.extend([a, b])
    }
  }

  median(colors) is some(usual)
    and not color.is_near(usual, scale_ripple)
    and color.is_near(usual, most_blur)
}

// A gap that's longer than the separation could hide a whole turn, so its slices are kept.
fn without(slices: [Color?], separation: Int, is_spoiled: fn(Int) -> Bool) -> List<Color?> {
  rest = List.filled_by(slices.size, at => if is_spoiled(at) { none } else { slices[at] })
  var kept = List<Color?>()
  for run in rest.chunks_by(slice => slice is none) {
    is_long = run.size * places_per_pixel > separation
    kept.extend(if is_long { slices[kept.size..][..run.size] } else { run })
  }

  kept
}

// Returns how far each slice's stripe stands out, or 0 if it's in none that's this thin.
fn find_heights(slices: [Color?], width: Int) -> List<Int> {
  indexes = List.filled_by(slices.size, at => at).filter(at => slices[at] is not none)
  colors = slices.filter_map(slice => slice)
  var heights = List.filled(slices.size, 0)
  for before in 0..colors.size {
    for after in before + 2..colors.size {
      (start, end) = (indexes[before] + 1, indexes[after])
      if end - start > width { break }
      for tint in Tint.all {
        height = height_between(colors, before, after, tint)
        for edit most in heights[start..end] { most = max(most, height) }
      }
    }
  }

  heights
}

type Tint = pale | dark

// Returns how much white or black a color has in it.
fn Tint.amount(self, color: Color) -> Int {
  match self {
    :pale => min(color.red, min(color.green, color.blue))
    :dark => 255 - Int(max(color.red, max(color.green, color.blue)))
  }
}

fn grayness(color: Color) -> Int { Tint.pale.amount(color) + Tint.dark.amount(color) }

// Returns how much more of a tint the colors between two others have, or 0 if they aren't a stripe.
fn height_between(colors: [Color], before: Int, after: Int, tint: Tint) -> Int {
  (a, stripe, b) = (colors[before], colors[before + 1..after], colors[after])
  base = max(tint.amount(a), tint.amount(b))
  if stripe.any(color => tint.amount(color) <= base) { return 0 }
  height = (stripe.map(color => tint.amount(color)).max() else panic("a stripe has a slice")) - base

  // The tip of a corner stands out too, but the bar doesn't level off on each side of that.
  levels_off = [before, after].all(at => 2 * bend_at(colors, at, tint) > height)

  // A faint seam may be on a steep slope, but a clear stripe there is the blur of a jump.
  comes_back = height < clear_height or a.is_near(b, 2 * height)

  // The bar between two pale seams is darker than they are, but it isn't grayer. A JPEG gives a
  // mark the hue of its sides, so a clear one only has to be about as gray as they are.
  slack = if height < clear_height { 0 } else { scale_ripple }
  is_grayer = stripe.any(color => 2 * (grayness(color) + slack) > grayness(a) + grayness(b))
  if levels_off and comes_back and is_grayer { height } else { 0 }
}

fn bend_at(colors: [Color], at: Int, tint: Tint) -> Int {
  beside = [at - 1, at + 1].filter_map(other => colors.get(other))
  beside.sum(color => tint.amount(color) - tint.amount(colors[at]))
}
