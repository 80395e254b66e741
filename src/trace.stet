// Follows the color bar from end to end, as a path through color space.

import ./bands
import ./color { Color, median }
import ./geometry { BarView }
import ./legend
import ./options { Options, StrokeWidth }
import ./problem { Problem }
import ./scale { Place, Span, places_per_pixel }
import ./stripes

// One of the bar's colors, and where it is. That's one place on a gradient, or the whole of a band.
pub data Point { color: Color, span: Span }

// Points are added between two slices until their colors are about this close.
const point_spacing = 2

// The color jumps, as it does at a frame or between two bands, where it changes by more than this
// many times the bar's usual step, plus a little for noise.
const jump_factor = 4
const jump_noise = 12

// A JPEG's rounding moves a color by up to this much from one pixel to the next.
const rounding_noise = 6

// A bar is still clean with a flaw at each end, where its frame may leave a faint fringe.
const most_flaws = 2

// Noise and blur make stripes of their own, so only a clean bar's can be told from its steps.
type Quality = clean | noisy

// Returns the color of each slice, in the picture's order. One that's transparent has none.
pub fn slice_colors(bar: BarView) -> List<Color?> {
  spec shown = bar.legend()

  claim result.size == shown.length()
  claim every slice, found in result {
    every color: Color {
      if shown.shows(slice, color) { found == color }
    }
  }

  List.filled_by(bar.length(), slice => slice_color(bar, slice))
}

// Leaves out the slices that show a frame, a margin or a tick mark.
pub fn without_lines(slices: [Color?], options: Options) -> List<Color?> {
  claim result.size == slices.size
  claim every at, slice in result { slice is none or slice == slices[at] }

  // Only a thin stripe is left out.
  claim every first in 0..slices.size - options.widest_stroke {
    if runs_on(slices, first, first + options.widest_stroke) {
      every at in first..=first + options.widest_stroke { result[at] == slices[at] }
    }
  }

  // Ink is a flaw too, so it takes leaving the lines out to see whether the bar is clean.
  kept = leave_out_lines(slices, :clean, options)
  if stripes.count_flaws(kept) <= most_flaws { return kept }
  leave_out_lines(slices, :noisy, options)
}

fn leave_out_lines(slices: [Color?], quality: Quality, options: Options) -> List<Color?> {
  claim result.size == slices.size
  claim every at, slice in result { slice is none or slice == slices[at] }
  claim every first in 0..slices.size - options.widest_stroke {
    if runs_on(slices, first, first + options.widest_stroke) {
      every at in first..=first + options.widest_stroke { result[at] == slices[at] }
    }
  }

  var is_thin = find_thin_stripes(slices, quality, options.widest_stroke)
  for at, is_sloped in stripes.find_slopes(slices, options.widest_stroke) {
    if is_sloped { is_thin[at] = false }
  }

  if quality is :clean {
    // A step counts as thick, so it's kept, and a line beside it can be judged against it.
    for at, is_step in stripes.find_steps(slices, is_thin, options.widest_stroke) {
      if is_step { is_thin[at] = false }
    }
  }

  var kept = copy slices
  for at in 0..kept.size {
    if is_line(kept, is_thin, at, quality, options) { kept[at] = none }
  }

  kept
}

// Whether each slice from `first` to `last` is within 12 of the next.
pub spec fn runs_on(slices: [Color?], first: Int, last: Int) -> Bool {
  every at in first..last {
    slices.get(at) is some(some(color))
      and slices.get(at + 1) is some(some(next))
      and legend.are_near(color, next, 12)
  }
}

// The median passes over noise, the frame's sides and short tick marks.
fn slice_color(bar: BarView, slice: Int) -> Color? {
  spec shown = bar.legend()

  claim every color: Color {
    if shown.shows(slice, color) { result == color }
  }

  var colors = List<Color>()
  for across in 0..bar.thickness() {
    invariant every color: Color {
      colors.count(other => other == color) >= shown.votes(slice, color, across)
    }

    index = bar.index(slice, across)
    if bar.picture.is_opaque(index) { colors.push(bar.picture.color(index)) }
  }

  middle = try median(colors)
  if 2 * colors.count(color => color == middle) > colors.size { return middle }

  // With no majority, the median may mix a mark's channels with the bar's. A clean slice has at
  // most four colors, counting the frame's and the margin's, and its longest stretch settles it.
  if Set.of(colors).size > 4 { return middle }

  // A good JPEG has as few, but its rounding may break the bar's color into single pixels.
  alike = colors.filter(color => color.is_near(middle, rounding_noise))
  candidates = if 2 * alike.size > colors.size { alike } else { colors }
  stretches = candidates.chunks_by(color => color)
  (try stretches.max_by(same => (same.size, not same[0].is_gray())))[0]
}

// Returns the largest change of color from one slice to the next that's still part of a gradient.
fn largest_smooth_step(slices: [Color?]) -> Int {
  claim result >= 12

  colors = slices.filter_map(slice => slice)
  if colors.size < 2 { return jump_noise }
  steps = List.filled_by(colors.size - 1, i => colors[i].squared_distance(colors[i + 1]))
  jump_factor * steps.sorted()[steps.size / 2].isqrt() + jump_noise
}

// Cuts the bar into stripes at each jump, and flags the slices of those no wider than a stroke.
fn find_thin_stripes(slices: [Color?], quality: Quality, widest_stroke: StrokeWidth) -> List<Bool> {
  claim result.size == slices.size
  claim every first in 0..slices.size - widest_stroke {
    if runs_on(slices, first, first + widest_stroke) {
      every at in first..=first + widest_stroke { not result[at] }
    }
  }

  smooth_step = largest_smooth_step(slices)
  var is_thin = List<Bool>()
  for at, slice in slices {
    invariant is_thin.size == 0 or not runs_on(slices, is_thin.size - 1, is_thin.size)
    invariant every first in 0..slices.size - widest_stroke {
      if runs_on(slices, first, first + widest_stroke) {
        every i, flag in is_thin { not (flag and first <= i <= first + widest_stroke) }
      }
    }

    continues = at + 1 < slices.size
      and slice is some(color)
      and slices[at + 1] is some(next)
      and color.is_near(next, smooth_step)
      and (color.is_near(next, jump_noise)
        or quality is :noisy
        or not (is_lone_gray(slices, at) or is_lone_gray(slices, at + 1)))

    if not continues {
      is_thin.grow_to(at + 1, at + 1 - is_thin.size <= widest_stroke)
    }
  }

  is_thin
}

// Whether a slice is in a stripe of one gray that's unlike the slices beside it. On a clean bar
// that may be ink, even if the bar's own steps are just as large.
fn is_lone_gray(slices: [Color?], at: Int) -> Bool {
  color = slices[at] else return false
  before = slices[..at].last_where(slice => slice != color)
  after = slices[at..].first_where(slice => slice != color)
  color.is_gray()
    and not (before is some(some(side)) and color.is_near(side, jump_noise))
    and not (after is some(some(side)) and color.is_near(side, jump_noise))
}

// Whether a slice is in a thin stripe that ink has left on the bar. Any other stripe is the bar's.
fn is_line(slices: [Color?], is_thin: [Bool], at: Int, quality: Quality, options: Options) -> Bool {
  color = slices[at] else return false
  if not is_thin[at] { return false }

  // A margin and a frame are two stripes side by side.
  reach = 2 * options.widest_stroke
  sides = [-1, 1].filter_map(step => nearest_thick_color(slices, is_thin, at, step, reach))
  if sides is [before, after] and color.is_blend(before, after, options.tolerance) { return false }

  // Ringing cuts a band into thin stripes too, but they don't stand out from it.
  is_lone = quality is :clean and is_lone_gray(slices, at)
  contrast = if is_lone { jump_noise } else { options.contrast() }
  sides.all(side => not color.is_near(side, contrast))
    and sides.any(side => color.is_inked(side, options.tolerance))
}

fn nearest_thick_color(
  slices: [Color?],
  is_thin: [Bool],
  from: Int,
  step: Int,
  reach: Int,
) -> Color? {
  for distance in 1..=reach {
    at = from + step * distance
    if not try is_thin.get(at) { return slices[at] }
  }

  none
}

pub spec fn has(path: [Point], color: Color, place: Int) -> Bool {
  any point in path {
    point.color == color and point.span.low <= place <= point.span.high
  }
}

// Returns the path through these slices, which begin at the bar's low end. It fills in a gradient,
// but not a jump, since the colors on the way from one band to the next stand for nothing.
pub fn path(slices: [Color?], options: Options, has_strips: Bool = false) -> List<Point> {
  // No slice's color is lost, or moved away from its place.
  claim if succeeds {
    every at, slice in slices {
      if slice is some(color) { has(result, color, 16 * at) }
    }
  }

  claim if succeeds {
    every point in result { point.span.low <= point.span.high <= 16 * (slices.size - 1) }
  }

  colors = slices.filter_map(slice => slice)
  if colors.all(color => color.is_near(colors[0], options.tolerance)) { fail Problem.flat_bar }

  // Seams would pass for the edges and the noise of a JPEG's bands.
  spans = if has_strips { bands.own_spans(slices.size) } else { bands.spans(slices) }
  is_joined = find_joins(slices, options.widest_stroke)
  var points = List<Point>(), previous: (Int, Color)? = none
  for at, slice in slices {
    color = slice else continue
    if previous is some((from, from_color))
        and is_joined[at]
        and not (spans[from].is_wider(0) and spans[at].is_wider(0)) {
      points.append(points_between(from_color, color, Span.of_pixels(from, at)))
    }

    points.push(Point { color, span: spans[at] })
    previous = (at, color)
  }

  points
}

// Flags the slices that a gradient joins to the one before, across any line.
pub fn find_joins(slices: [Color?], widest_stroke: StrokeWidth) -> List<Bool> {
  smooth_step = largest_smooth_step(slices)
  is_steep = find_steep_slices(slices, widest_stroke)
  var is_joined = List.filled(slices.size, false), previous: (Int, Color)? = none
  for at, slice in slices {
    color = slice else continue
    is_joined[at] = previous is some((from, from_color))
      and (color.is_near(from_color, smooth_step * (at - from)) or is_steep[from] or is_steep[at])

    previous = (at, color)
  }

  is_joined
}

// Flags the slices of a steep gradient. A slope of wider stripes is a run of steps.
fn find_steep_slices(slices: [Color?], widest_stroke: StrokeWidth) -> List<Bool> {
  is_sloped = stripes.find_slopes(slices, widest_stroke)
  List.filled_by(slices.size, at => {
    is_sloped[at] and slices[at - 1] != slices[at] and slices[at] != slices[at + 1]
  })
}

// Returns the points between two colors that are at the ends of a gap.
fn points_between(from: Color, to: Color, gap: Span) -> List<Point> {
  claim every point in result { gap.low <= point.span.low <= point.span.high <= gap.high }

  places = Int(gap.high) - gap.low
  steps = min(from.distance(to).ceil_div(point_spacing), places)
  var points = List<Point>()
  for step in 1..steps {
    place = Place(gap.low + places * step / steps)
    points.push(Point {
      color: from.toward(to, step, steps),
      span: Span { low: place, high: place },
    })
  }

  points
}
