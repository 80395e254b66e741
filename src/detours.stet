// Works out where a smooth bar goes between its pixels, and just past its ends. The path runs
// straight from one pixel's color to the next, so it cuts each corner of the scale.
//
// These are guesses, so they can count against a value but never give one.

import ./color { Color }
import ./options { StrokeWidth }
import ./scale { Span }
import ./seams { Bare }
import ./trace

// A corner that's nearer than this to the path is within rounding of it.
const least_corner = 2

// The path's own points may be well apart along a step that's longer than this.
const long_step = 32

// A JPEG spoils this many slices beside a frame or a jump, and leaves the rest this far out.
const spoiled_length = 5
const spoiled_slack = 12

// What's hidden between two slices leaves no more doubt than a JPEG's noise does.
const most_hidden_slack = 16

// Somewhere in `span`, the bar may have any color that's within `slack` of a line through color
// space.
pub data Detour { from: Color, to: Color, length: Int, slack: Int, span: Span }

fn Detour.new(from: Color, to: Color, slack: Int, span: Span) -> Detour {
  Detour { from, to, length: from.distance(to) + 1, slack, span }
}

pub fn Detour.comes_near(self, color: Color, distance: Int) -> Bool {
  // The first test is only there for speed.
  color.is_near(@from, @length + @slack + distance)
    and color.is_blend(@from, @to, @slack + distance)
}

// The slices begin at the bar's low end.
pub fn find(slices: [Color?], bare: Bare, widest_stroke: StrokeWidth) -> List<Detour> {
  // What looks like a seam or a mark may be the scale itself.
  left_out = with_colors(slices).filter(slice => bare.slices[slice.at] is none)
  var detours = left_out.map(slice => slice.within(0))
  if bare.kind is :strips { detours.append(between_strips(with_colors(bare.slices))) }
  for run in find_gradients(bare.slices, widest_stroke) {
    for i in 1..run.size {
      detours.append(around_corner(run, i))
      if bare.kind.is_jpeg and under_mark(run[i - 1], run[i]) is some(detour) {
        detours.push(detour)
      }
    }

    for inward in [run, run.reversed()] {
      detours.append(past_end(inward))
      if bare.kind.is_jpeg and under_blur(inward) is some(detour) { detours.push(detour) }
    }
  }

  detours
}

data Slice { at: Int, color: Color }

fn Slice.span(self) -> Span { Span.of_pixels(@at, @at) }

fn Slice.gap(self, other: Slice) -> Int { (@at - other.at).abs() }

fn Slice.within(self, slack: Int) -> Detour { Detour(@color, @color, slack, @span()) }

fn with_colors(slices: [Color?]) -> List<Slice> {
  List.filled_by(slices.size, at => at).filter_map(at => Slice { at, color: try slices[at] })
}

// Strips show only some of the scale's colors, so each stands for those halfway to the next.
fn between_strips(slices: [Slice]) -> List<Detour> {
  var detours = List<Detour>()
  for i in 1..slices.size {
    slack = slack_between(slices[i - 1], slices[i])
    detours.extend([slices[i - 1].within(slack), slices[i].within(slack)])
  }

  detours
}

// In a JPEG, the slices beside a mark are too blurred to show just where the scale goes under it.
fn under_mark(a: Slice, b: Slice) -> Detour? {
  if a.gap(b) == 1 { return none }
  Detour(a.color, b.color, slack_between(a, b), a.span().joined(b.span()))
}

fn slack_between(a: Slice, b: Slice) -> Int {
  min(a.color.distance(b.color) / 2, most_hidden_slack)
}

// Cuts the bar at its jumps.
fn find_gradients(slices: [Color?], widest_stroke: StrokeWidth) -> List<List<Slice>> {
  is_joined = trace.find_joins(slices, widest_stroke)
  var runs = List<List<Slice>>()
  for at, found in slices {
    color = found else continue
    if is_joined[at] and edit runs.last() is some(run) {
      run.push(Slice { at, color })
    } else {
      runs.push([Slice { at, color }])
    }
  }

  runs
}

// Follows a gradient on from both sides of the gap before one slice, to where the two would meet.
fn around_corner(run: [Slice], i: Int) -> List<Detour> {
  (a, b) = (run[i - 1].color, run[i].color)

  // A seam or a mark may hide some slices, and then the pace is measured over as many.
  gap = run[i].gap(run[i - 1])
  before = (run[..i].last_where(slice => slice.gap(run[i - 1]) >= gap) else run[0]).color
  after = (run[i..].first_where(slice => slice.gap(run[i]) >= gap) else run[run.size - 1]).color

  // The later the turn comes, the less it takes the gap's far end off the course that it had.
  (miss_ahead, miss_behind) = (b.distance_from_run(before, a, 1), a.distance_from_run(after, b, 1))
  whole = max(miss_ahead + miss_behind, 1)
  span = Span.of_pixels(run[i - 1].at, run[i].at)
  ways = [(a, a.away_from(before, miss_behind, whole)), (b, b.away_from(after, miss_ahead, whole))]
  var detours = List<Detour>()
  for (from, corner) in ways {
    height = corner.distance(corner.nearest_blend(a, b))
    if height < least_corner and a.is_near(b, long_step) { continue }

    // A rounded turn stays nearer to the straight way than to the corner.
    detours.extend([Detour(from, corner, height / 3, span), Detour(a, b, height / 3, span)])
  }

  detours
}

// Follows a gradient on for a pixel, since it ends somewhere past the middle of its last one.
fn past_end(inward: [Slice]) -> List<Detour> {
  [end, inner, ..] = inward else return []
  further = inward.get(2) else inner
  bend = inner.color.distance(inner.color.nearest_blend(end.color, further.color))

  // It goes a quarter at a time, as it turns wherever a channel runs out.
  whole = 4 * (end.at - inner.at).abs()
  colors = List.filled_by(5, quarter => end.color.away_from(inner.color, quarter, whole))
  List.filled_by(4, i => Detour(colors[i], colors[i + 1], bend, end.span()))
}

// Follows a gradient through the slices at its end that a JPEG has spoiled.
fn under_blur(inward: [Slice]) -> Detour? {
  end = inward[0]
  sound = try inward.first_where(slice => slice.gap(end) >= spoiled_length)
  inner = try inward.first_where(slice => slice.gap(end) > 2 * sound.gap(end))
  beyond = sound.color.away_from(inner.color, sound.gap(end) + 1, sound.gap(inner))
  Detour(sound.color, beyond, spoiled_slack, end.span())
}
