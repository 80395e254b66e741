// Leaves out the thin lines that ink has left across the bar, by their colors alone. A frame or a
// margin that's known by its sides has been left out already.

import ./color { Color }
import ./legend
import ./noise
import ./options { Options, StrokeWidth }
import ./stripes { largest_smooth_step, slice_noise }

// Leaves out the slices that show a frame, a margin or a tick mark.
pub fn without_lines(slices: [Color?], options: Options) -> List<Color?> {
  claim result.size == slices.size
  claim every at, slice in result { slice is none or slice == slices[at] }

  // Only a thin stripe is left out.
  claim every first in 0..slices.size - options.widest_stroke {
    if runs_on(slices, first, first + options.widest_stroke) {
      every at in first..=first + options.widest_stroke { result[at] == slices[at] }
    }
  }

  // Ink is a flaw too, so it takes leaving the lines out to see whether the bar is clean.
  kept = leave_out_lines(slices, options, shows_steps: true)
  if noise.hides_steps(kept) { leave_out_lines(slices, options, shows_steps: false) } else { kept }
}

fn leave_out_lines(slices: [Color?], options: Options, shows_steps: Bool) -> List<Color?> {
  claim result.size == slices.size
  claim every at, slice in result { slice is none or slice == slices[at] }
  claim every first in 0..slices.size - options.widest_stroke {
    if runs_on(slices, first, first + options.widest_stroke) {
      every at in first..=first + options.widest_stroke { result[at] == slices[at] }
    }
  }

  var is_thin = find_thin_stripes(slices, shows_steps, options.widest_stroke)
  for at, is_sloped in stripes.find_slopes(slices, options.widest_stroke) {
    if is_sloped { is_thin[at] = false }
  }

  if shows_steps {
    // A step counts as thick, so it's kept, and a line beside it can be judged against it.
    for at, is_step in stripes.find_steps(slices, is_thin, options.widest_stroke) {
      if is_step { is_thin[at] = false }
    }
  }

  var kept = copy slices
  for at in 0..kept.size {
    if is_line(kept, is_thin, at, shows_steps, options) { kept[at] = none }
  }

  kept
}

// Whether each slice from `first` to `last` is within 12 of the next.
pub spec fn runs_on(slices: [Color?], first: Int, last: Int) -> Bool {
  every at in first..last {
    slices.get(at) is some(some(color))
      and slices.get(at + 1) is some(some(next))
      and legend.are_near(color, next, 12)
  }
}

// Cuts the bar into stripes at each jump, and flags the slices of those no wider than a stroke.
fn find_thin_stripes(
  slices: [Color?],
  shows_steps: Bool,
  widest_stroke: StrokeWidth,
) -> List<Bool> {
  claim result.size == slices.size
  claim every first in 0..slices.size - widest_stroke {
    if runs_on(slices, first, first + widest_stroke) {
      every at in first..=first + widest_stroke { not result[at] }
    }
  }

  smooth_step = largest_smooth_step(slices)
  var is_thin = List<Bool>()
  for at, slice in slices {
    invariant is_thin.size == 0 or not runs_on(slices, is_thin.size - 1, is_thin.size)
    invariant every first in 0..slices.size - widest_stroke {
      if runs_on(slices, first, first + widest_stroke) {
        every i, flag in is_thin { not (flag and first <= i <= first + widest_stroke) }
      }
    }

    continues = at + 1 < slices.size
      and slice is some(color)
      and slices[at + 1] is some(next)
      and color.is_near(next, smooth_step)
      and (color.is_near(next, slice_noise)
        or not shows_steps
        or not (is_lone_gray(slices, at) or is_lone_gray(slices, at + 1)))

    if not continues {
      is_thin.grow_to(at + 1, at + 1 - is_thin.size <= widest_stroke)
    }
  }

  is_thin
}

// Whether a slice is in a stripe of one gray that's unlike the slices beside it. On a clean bar
// that may be ink, even if the bar's own steps are just as large.
fn is_lone_gray(slices: [Color?], at: Int) -> Bool {
  color = slices[at] else return false
  before = slices[..at].last_where(slice => slice != color)
  after = slices[at..].first_where(slice => slice != color)
  color.is_gray()
    and not (before is some(some(side)) and color.is_near(side, slice_noise))
    and not (after is some(some(side)) and color.is_near(side, slice_noise))
}

// Whether a slice is in a thin stripe that ink has left on the bar. Any other stripe is the bar's.
fn is_line(
  slices: [Color?],
  is_thin: [Bool],
  at: Int,
  shows_steps: Bool,
  options: Options,
) -> Bool {
  color = slices[at] else return false
  if not is_thin[at] { return false }

  // A margin and a frame are two stripes side by side.
  reach = 2 * options.widest_stroke
  sides = [-1, 1].filter_map(step => nearest_thick_color(slices, is_thin, at, step, reach))
  if sides is [before, after] and color.is_blend(before, after, options.tolerance) { return false }

  // Ringing cuts a band into thin stripes too, but they don't stand out from it.
  is_lone = shows_steps and is_lone_gray(slices, at)
  contrast = if is_lone { slice_noise } else { options.contrast() }
  sides.all(side => not color.is_near(side, contrast))
    and sides.any(side => color.is_inked(side, options.tolerance))
}

fn nearest_thick_color(
  slices: [Color?],
  is_thin: [Bool],
  from: Int,
  step: Int,
  reach: Int,
) -> Color? {
  for distance in 1..=reach {
    at = from + step * distance
    if not try is_thin.get(at) { return slices[at] }
  }

  none
}
