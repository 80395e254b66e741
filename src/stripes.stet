// Tells a clean bar's thin steps from the ink on it. A step carries on the bar's run of colors, and
// a frame or a tick mark breaks it. The same stripes show where a bar jumps, and where it's steep.

import ./color { Color }
import ./options { StrokeWidth }

// Rounding leaves a step's color nearer than this to where the two before it point.
const step_rounding = 4

// A stripe that's narrower than this is as thin as a blurred edge or an ordinary tick mark.
const clear_width = 3

// Steps that are narrower than this may be cut into slivers by tick marks alone.
const band_width = 8

// A color map may run this many times as fast in some places as it usually does.
const fastest = 3

// Noise changes the color by up to this much from one slice to the next.
pub const slice_noise = 12

// The color jumps, as it does at a frame or between two bands, where it changes by more than this
// many times the bar's usual step, plus that noise.
const jump_factor = 4

// A blurred edge is a slope too, but it has no more stripes than this.
const longest_blur = 4

// Returns the largest change of color from one slice to the next that's still part of a gradient.
pub fn largest_smooth_step(slices: [Color?]) -> Int {
  claim result >= 12

  colors = slices.filter_map(slice => slice)
  if colors.size < 2 { return slice_noise }
  steps = List.filled_by(colors.size - 1, i => colors[i].squared_distance(colors[i + 1]))
  jump_factor * steps.sorted()[steps.size / 2].isqrt() + slice_noise
}

// Some slices in a row that have exactly one color.
data Stripe { start: Int, end: Int, color: Color }

fn Stripe.width(self) -> Int { @end - @start }

fn Stripe.gap(self, other: Stripe) -> Int { max(other.start - @end, @start - other.end) }

fn Stripe.change(self, other: Stripe) -> Int { @color.distance(other.color) }

fn find_stripes(slices: [Color?]) -> List<Stripe> {
  var stripes = List<Stripe>(), start = 0
  for same in slices.chunks_by(slice => slice) {
    if same[0] is some(color) {
      stripes.push(Stripe { start, end: start + same.size, color })
    }

    start += same.size
  }

  stripes
}

// How wide a bar's steps usually are, and how much the color changes from each to the next. On a
// smooth bar, each slice is a step. `full` has the stripes that are about that wide, or wider.
data Stride { width: Int, change: Int, full: List<Stripe>, is_even: Bool }

fn Stride.new(stripes: [Stripe]) -> Stride {
  width = middle(stripes.flat_map(stripe => List.filled(stripe.width(), stripe.width())))
  full = stripes.filter(stripe => is_full(stripe.width(), width))

  // A pair that's further apart than the others may have a narrow step in between.
  pairs = List.filled_by(max(full.size - 1, 0), i => (full[i], full[i + 1]))
  least_gap = pairs.map(((a, b)) => a.gap(b)).min()
  changes = pairs.filter(((a, b)) => a.gap(b) == least_gap).map(((a, b)) => a.change(b))
  Stride { width, change: middle(changes), full, is_even: are_even(stripes, width) }
}

// Whether most of the tinted stripes are steps of one width, to within a pixel. Noise and blur make
// stripes of a single pixel, so those don't count.
fn are_even(stripes: [Stripe], usual_width: Int) -> Bool {
  widths = stripes.filter(stripe => not stripe.color.is_gray()).map(stripe => stripe.width())
  [usual_width - 1, usual_width].any(least => {
    least > 1 and 4 * widths.count(width => least <= width <= least + 1) > 3 * widths.size
  })
}

// Returns the median, or 0 if there's nothing to measure.
fn middle(numbers: [Int]) -> Int { numbers.sorted().get(numbers.size / 2) else 0 }

// Even steps differ by a pixel, unless their number divides the bar's length.
fn is_full(width: Int, usual_width: Int) -> Bool { width >= usual_width - 1 }

// Whether a stripe has full ones on both sides, as a frame doesn't.
fn Stride.surrounds(self, stripe: Stripe) -> Bool {
  @full[0].start < stripe.start < @full[@full.size - 1].start
}

// Returns how many steps it may be from one stripe to another, since a mark can hide some.
fn Stride.most_steps(self, a: Stripe, b: Stripe) -> Int { 1 + a.gap(b) / max(@width - 1, 1) }

// Whether the bar's colors could get from one stripe's to another's.
fn Stride.joins(self, a: Stripe, b: Stripe) -> Bool {
  a.change(b) <= (@most_steps(a, b) - 1 + fastest) * @change + step_rounding
}

// Flags the slices of the bar's steps. Those that aren't in a thin stripe are taken as given.
pub fn find_steps(slices: [Color?], is_thin: [Bool], widest_stroke: StrokeWidth) -> List<Bool> {
  stripes = find_stripes(slices)
  stride = Stride(stripes)
  var is_step = is_thin.map(flag => not flag)
  for chain in find_chains(stride, widest_stroke) {
    if chain.sum(stripe => stripe.width()) <= widest_stroke { continue }
    for stripe in chain { is_step[stripe.start..stripe.end].fill(true) }
  }

  // Follow the run on from those steps, toward each end in turn.
  for order in [stripes, stripes.reversed()] {
    var trail = List<Stripe>()
    for i, stripe in order {
      if is_step[stripe.start] or carries_on(trail, stripe, order[i + 1..], stride, widest_stroke) {
        is_step[stripe.start..stripe.end].fill(true)
        if trail.last()?.color == stripe.color { _ = trail.pop() }
        trail.push(stripe)
      }
    }
  }

  is_step
}

// Groups the full stripes that lead from one to the next. A gray only counts if it's midway between
// its neighbors.
fn find_chains(stride: Stride, widest_stroke: StrokeWidth) -> List<List<Stripe>> {
  var chains = List<List<Stripe>>()
  for i, stripe in stride.full {
    is_midway = stride.full.slice(i - 1, i + 2) is some([before, _, after])
      and stripe.color.is_midway(before.color, after.color, step_rounding / 2)

    if stripe.color.is_gray() and not is_midway { continue }
    if edit chains.last() is some(chain)
        and chain.last() is some(last)
        and last.gap(stripe) <= widest_stroke
        and stride.joins(last, stripe) {
      chain.push(stripe)
    } else {
      chains.push([stripe])
    }
  }

  chains
}

// Whether a stripe is the next step after those in `trail`, or the rest of the last one.
fn carries_on(
  trail: [Stripe],
  stripe: Stripe,
  beyond: [Stripe],
  stride: Stride,
  widest_stroke: StrokeWidth,
) -> Bool {
  last = trail.last() else return false
  if last.gap(stripe) > widest_stroke { return false }
  if stripe.color == last.color { return true }

  // A mark may have cut the step in two, or hidden its start.
  ahead = beyond.first_items(widest_stroke).filter(next => stripe.gap(next) < widest_stroke)
  rest = ahead.first_where(next => next.color == stripe.color)
  width = stripe.width() + (rest.map(next => stripe.gap(next) + next.width()) else 0)
  has_room = is_full(width + last.gap(stripe), stride.width)
  is_clear = is_full(width, stride.width) and width >= clear_width
  is_gray = stripe.color.is_gray()
  if has_room and not is_gray and stride.joins(last, stripe) { return true }

  // Among even steps, its width is enough, however far it is from the last. But the frame's fringe
  // may be two pixels wide in an enlarged picture.
  may_be_fringe = not is_clear and ahead.is_empty()
  if has_room and not is_gray and stride.is_even and not may_be_fringe {
    if not comes_back(last, stripe, beyond, widest_stroke) { return true }
  }

  // It's a mark if it's in the middle of the last step, or if the run goes on better without it.
  before = trail.get(trail.size - 2) else return false
  var miss = Int.max_value()
  for count in 1..=stride.most_steps(last, stripe) {
    miss = min(miss, stripe.color.distance_from_run(before.color, last.color, count))
  }

  if not is_clear and ahead.any(next => next.color == last.color) { return false }
  if ahead.any(next => next.color.distance_from_run(before.color, last.color, 1) < miss) {
    return false
  }

  is_exact = miss < step_rounding
  is_close = is_exact or 6 * miss < before.change(last)
  if not is_gray {
    // The run may turn a corner at its very last step, but then it keeps its pace.
    keeps_pace = (last.change(stripe) - stride.change).abs() <= 1
    return if stride.surrounds(stripe) {
      stride.joins(last, stripe)
    } else {
      is_close or keeps_pace
    }
  }

  // A scale that ends in black has its last step half a step short of a black frame.
  if is_clear and 20 * miss < 9 * before.change(last) { return true }
  if has_room { is_close } else { is_exact and stride.surrounds(stripe) }
}

// Whether the bar comes most of the way back to its last step, as it does after a mark.
fn comes_back(last: Stripe, stripe: Stripe, beyond: [Stripe], widest_stroke: StrokeWidth) -> Bool {
  // A mark's soft edges are stripes too.
  reach = 2 * widest_stroke
  beyond.first_items(reach)
    .any(next => stripe.gap(next) < reach and 3 * next.change(last) < 2 * stripe.change(last))
}

// Flags the slices that are inside a slope, which is where the bar runs steeply and steadily for
// longer than ink could. The slices at a slope's two ends aren't flagged, as one may be the frame.
pub fn find_slopes(slices: [Color?], widest_stroke: StrokeWidth) -> List<Bool> {
  stripes = find_stripes(slices)
  var is_sloped = List.filled(slices.size, false)
  for i, is_inside in inside_slopes(stripes, max(widest_stroke, longest_blur)) {
    if is_inside { is_sloped[stripes[i].start..stripes[i].end].fill(true) }
  }

  is_sloped
}

// Flags the inner stripes of each slope that's more than `least` pixels long. A stripe counts for
// two at most, and for one at either end, so that a slope is never just a band and its neighbors.
fn inside_slopes(stripes: [Stripe], least: Int) -> List<Bool> {
  steady = List.filled_by(stripes.size, i => {
    stripes.slice(i - 1, i + 2) is some([before, stripe, after])
      and is_steady(before, stripe, after)
  })

  var is_inside = List<Bool>()
  for run in steady.chunks_by(flag => flag) {
    length = stripes[is_inside.size..][..run.size].sum(stripe => min(stripe.width(), 2))
    is_inside.grow_by(run.size, run[0] and length + 2 > least)
  }

  is_inside
}

// A bar with more levels than pixels skips some, so one change may be twice the next.
fn is_steady(before: Stripe, stripe: Stripe, after: Stripe) -> Bool {
  (a, b) = (before.change(stripe), stripe.change(after))
  min(a, b) > slice_noise
    and max(a, b) <= 2 * min(a, b) + step_rounding
    and stripe.color.is_blend(before.color, after.color, step_rounding)
}

// Counts the stripes that look like blur or noise. A clean bar has none, once its lines are out.
pub fn count_flaws(slices: [Color?]) -> Int {
  stripes = find_stripes(slices.filter(slice => slice is not none))
  stride = Stride(stripes)
  may_be_noise = stride.width < clear_width or stride.change <= slice_noise
  is_sloped = inside_slopes(stripes, longest_blur)
  var flaws = 0, seen = Set<Color>()
  for i, stripe in stripes {
    neighbors = [i - 1, i + 1].filter_map(other => stripes.get(other))
    changes = neighbors.map(other => stripe.change(other))
    is_on_slope = [i - 1, i, i + 1].any(other => is_sloped.get(other) == true)

    // Even steps aren't noise, however steep they are.
    is_erratic = not seen.add(stripe.color)
      or (not is_on_slope
        and not stride.is_even
        and changes.any(change => change > fastest * stride.change + step_rounding))

    if stride.is_blur(stripe, neighbors) or (may_be_noise and is_erratic) { flaws += 1 }
  }

  flaws
}

fn Stride.is_blur(self, stripe: Stripe, neighbors: [Stripe]) -> Bool {
  if not @is_sliver(stripe) { return false }

  // A step is a whole change away from each neighbor, and blur averages half of one or less.
  changes = neighbors.map(other => stripe.change(other))
  if 5 * changes.sum() < 3 * changes.size * @change { return true }

  // A good JPEG keeps the edge sharp. It only rounds a sliver off one band, or tints one of each.
  if @width < band_width { return false }
  is_paired = neighbors.any(other => @is_sliver(other))
  changes.any(change => 2 * change < @change and (change < step_rounding or is_paired))
}

fn Stride.is_sliver(self, stripe: Stripe) -> Bool { stripe.width() < min(clear_width, @width - 1) }
