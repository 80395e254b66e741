// Finds the bands of a stepped bar, even where compression or scaling has made them blur and ring
// into each other. Otherwise that noise would pass for a gradient, and be read as precise values.
//
// The limits here come from charts saved as JPEGs. They don't follow the caller's tolerance, or
// raising that would run faint bands together.

import ./color { Color, median }
import ./noise { Kind }
import ./scale { Span }

// How many slices an edge blurs on each side, how many it may spoil, and how far it rings.
const blur_length = 3
const tail_length = 8
const edge_ring_length = 12

// The least steepness of an edge, and of one that's too steep to be another's ringing.
const least_edge = 24
const clear_edge = 96

// How far from a band's color its median may be on the other side of a ripple, if the bands are
// faint and if they're far apart.
const least_ripple = 8
const most_ripple = 24

// How far from a faint band's color most of its slices are, how far any band's ringing goes, and
// how far its blur may always go.
const band_noise = 12
const band_ringing = 32
const least_blur = 64

// A JPEG's blocks may round one color to two that are this far apart.
const block_rounding = 3

// Returns the places that each slice stands for: those of its band, or else just its own.
pub fn spans(slices: [Color?], kind: Kind) -> List<Span> {
  claim are_around_slices(result, slices.size)

  own = own_spans(slices.size)
  if not noise.may_blur_bands(slices, kind) { return own }
  var spans = copy own
  for band in find_bands(slices) {
    first = band.min() else continue
    last = band.max() else continue
    span = Span { low: own[first].low, high: own[last].high }
    for at in band { spans[at] = span }
  }

  spans
}

fn own_spans(length: Size) -> List<Span> {
  claim result.size == length and every at, span in result { span.low == span.high == 16 * at }

  List.filled_by(length, at => Span.of_pixels(at, at))
}

pub spec fn are_around_slices(spans: [Span], length: Int) -> Bool {
  spans.size == length
    and every at, span in spans { span.low <= 16 * at <= span.high <= 16 * (length - 1) }
}

// A part of the bar from one edge to the next, and its median color.
data Piece { start: Int, end: Int, color: Color }

fn Piece.new(colors: [Color], start: Int, end: Int) -> Piece {
  Piece { start, end, color: median(colors[start..end]) else panic("a piece has a slice") }
}

// Returns the indexes of each noisy band's slices. A band carries on across a line.
fn find_bands(slices: [Color?]) -> List<List<Int>> {
  indexes = List.filled_by(slices.size, at => at).filter(at => slices[at] is not none)
  colors = slices.filter_map(slice => slice)
  pieces = cut_at_edges(colors)
  var bands = List<List<Int>>()
  for number, piece in pieces {
    own = colors[piece.start..piece.end]
    neighbors = [number - 1, number + 1].filter_map(other => pieces.get(other))
    steps = neighbors.map(neighbor => neighbor.color.distance(piece.color))
    if not is_crisp(own) and is_flat(own, piece.color, steps) {
      bands.push(members(own, piece.color, steps).map(at => indexes[piece.start + at]))
    }
  }

  bands
}

// Sharper edges ring more, so it takes a first cut to learn how large a ripple may be.
fn cut_at_edges(colors: [Color]) -> List<Piece> {
  pieces = cut_across_ripples(colors, least_ripple)
  if pieces.size < 2 { return pieces }
  steps = List.filled_by(pieces.size - 1, i => pieces[i].color.distance(pieces[i + 1].color))
  cut_across_ripples(colors, ripple_beside(steps.sorted()[steps.size / 2], least_ripple))
}

// Returns how far a band may ripple, if it's a step of this size from its neighbors.
fn ripple_beside(step: Int, least: Int) -> Int { (step / 4).clamp(least, most_ripple) }

fn cut_across_ripples(colors: [Color], ripple: Int) -> List<Piece> {
  var pieces = List<Piece>(), start = 0
  for end in 1..=colors.size {
    if end < colors.size and not is_edge(colors, end) { continue }
    piece = Piece(colors, start, end)
    if edit pieces.last() is some(previous) and previous.color.is_near(piece.color, ripple) {
      previous = Piece(colors, previous.start, end)
    } else {
      pieces.push(piece)
    }

    start = end
  }

  pieces
}

// Whether the color changes fastest just before this slice. A gradient has no such peak, however
// steep it is.
fn is_edge(colors: [Color], at: Int) -> Bool {
  from_end = min(at, colors.size - at)
  height = steepness(colors, at)
  if from_end <= blur_length or height < least_edge { return false }

  is_peak = every distance in 1..=blur_length {
    steepness(colors, at - distance) < height and steepness(colors, at + distance) <= height
  }

  levels_off = [-1, 1].all(side => {
    any distance in 1..=2 * blur_length { 2 * steepness(colors, at + side * distance) <= height }
  })

  // The frame at the bar's end rings too, though it has been left out.
  is_beside_more = from_end <= tail_length
    or any near in at - edge_ring_length..=at + edge_ring_length {
      steepness(colors, near) > 3 * height
    }

  is_peak and levels_off and (height >= clear_edge or not is_beside_more)
}

// Adds up the changes across a few widths. The widest sees a blurred edge, and the narrowest finds
// its middle.
fn steepness(colors: [Color], at: Int) -> Int {
  if at < blur_length or at > colors.size - blur_length { return 0 }
  var total = 0
  for reach in 0..blur_length { total += colors[at - 1 - reach].distance(colors[at + reach]) }
  total
}

// Whether there's no noise to allow for. Such colors are told apart, unless they're so close that
// rounding could have split one.
fn is_crisp(colors: [Color]) -> Bool {
  runs = colors.chunks_by(color => color)
  runs.all(run => run.size >= blur_length)
    and every i in 1..runs.size { not runs[i][0].is_near(runs[i - 1][0], block_rounding) }
}

// Whether most of a piece has one color, given the steps from that to its neighbors' colors. A
// piece of a gradient drifts by about half a step from its first half to its second.
fn is_flat(colors: [Color], color: Color, steps: [Int]) -> Bool {
  first_half = median(colors[..colors.size / 2]) else return false
  second_half = median(colors[colors.size / 2..]) else return false
  drift = first_half.distance(second_half)
  drift <= band_noise
    and steps.all(step => 4 * drift <= step)
    and 2 * colors.count(slice => slice.is_near(color, noise_between(steps))) > colors.size
}

// Returns how far from its color most of a band is. A piece beside just one edge may be a gradient.
fn noise_between(steps: [Int]) -> Int {
  if steps is [before, after] { ripple_beside(min(before, after), band_noise) } else { band_noise }
}

// Returns the slices of a flat piece that show its band, and not a stripe or a gradient beside it.
fn members(colors: [Color], color: Color, steps: [Int]) -> List<Int> {
  all = List.filled_by(colors.size, at => at)
  core = all.filter(at => colors[at].is_near(color, noise_between(steps)))
  (first, last) = (core[0], core[core.size - 1])
  blur = max(least_blur, 2 * (steps.max() else 0) / 3)
  all.filter(at => {
    if first <= at <= last { return colors[at].is_near(color, band_ringing) }
    tail = if at < first { first } else { colors.size - 1 - last }

    // The frame is further from a band than the next band is, so its blur goes further too.
    is_outermost = min(at, colors.size - 1 - at) < blur_length
    is_inked = is_outermost and colors[at].is_inked(color, band_ringing)
    tail <= tail_length and (colors[at].is_near(color, blur) or is_inked)
  })
}
