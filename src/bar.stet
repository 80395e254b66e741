// A color bar that's been traced and labeled, and so can say what a color stands for.

part locate, proofs/bar

import ./bands
import ./bar_lines
import ./color { Color, black }
import ./cycle
import ./detours { Detour }
import ./flats { Flat }
import ./frame
import ./geometry { BarView }
import ./legend { Legend }
import ./margin { Margins }
import ./options { Options, Percent, StrokeWidth, Tolerance }
import ./passes { Course }
import ./picture { Picture, Rect }
import ./problem { Problem }
import ./project { Match }
import ./scale { Scale, Span, Tick, places_per_pixel }
import ./seams { Bare }
import ./slices { slice_colors }
import ./trace { Point }

pub type Bar {
  pub readonly rect: Rect,
  pub readonly scale: Scale,
  // The color of each line of pixels across the bar, in the picture's order.
  pub readonly slices: List<Color?>,
  // The colors that the bar shows, and where. Nothing else may give a color a value.
  path: List<Point>,
  doubts: Doubts,
  pub readonly is_jpeg: Bool,
  pub readonly tolerance: Tolerance,
  // Places that are further apart than this are widely separated.
  pub readonly separation: Int,
}
  claim every point in @path { point.span.low <= point.span.high <= @scale.last }
  claim every _, span in @doubts.hues { span.low <= span.high <= @scale.last }

// What else is known of the bar. It's all guessed or may be ink, so it only counts against a value.
data Doubts {
  // Where the rectangle has each color that isn't a gray, apart from in its margins, and even in
  // what was taken for a line.
  hues: Map<Color, Span>,
  is_cyclic: Bool,
  // The path as it would be with no seams or marks.
  bare_path: List<Point>,
  // Where the scale may go that neither path does.
  detours: List<Detour>,
  // The long stretches of one color, if it's a JPEG.
  flats: List<Flat>,
}

// `rect` is the straight part of the rectangle that was drawn.
pub fn Bar.new(picture: Picture, rect: Rect, drawn: Rect, ticks: [Tick], options: Options) -> Bar {
  spec shown = Legend { bytes: picture.bytes, width: picture.width, rect }

  claim if succeeds {
    result.rect == rect and result.tolerance == options.tolerance
  }

  claim if succeeds { result.scale.last == 16 * (shown.length() - 1) }
  claim if succeeds { result.scale.follows(ticks, options.spacing, shown.start()) }

  // A color that the pixels repeat is still repeated once they've been traced.
  claim if succeeds {
    every color: Color {
      if shown.repeats(color, options) { result.separates(color) }
    }
  }

  // A slice has the color that it shows, unless it's thin and has been left out.
  claim if succeeds {
    result.slices.size == shown.length() and every slice, kept in result.slices {
      (kept is not none or not shown.is_unbroken(slice, options.widest_stroke))
        and every color: Color {
          if shown.shows(slice, color) { kept is none or kept == color }
        }
    }
  }

  // The separation is the caller's percentage of a length that's between the rectangle's and that
  // of the bar inside it.
  claim if succeeds {
    100 * result.separation <= result.scale.last * options.separation
  }

  claim if succeeds {
    every a in 0..shown.length() {
      every b in a..shown.length() {
        if shown.is_unbroken(a, options.widest_stroke)
            and shown.is_unbroken(b, options.widest_stroke) {
          100 * (result.separation + 1) > 16 * (b - a) * options.separation
        }
      }
    }
  }

  // Each color is at its own place.
  claim if succeeds {
    every slice in 0..shown.length() {
      every color: Color {
        if shown.shows(slice, color) {
          place = result.scale.place_of(slice)
          (not shown.is_unbroken(slice, options.widest_stroke) or result.has(color, place))
            and (not shown.has_hue(slice, color, options.widest_stroke)
              or result.has_hue(color, place))
        }
      }
    }
  }

  if not picture.encloses(rect) { fail Problem.bar_outside_picture }
  (view, whole) = (BarView { picture, rect }, BarView { picture, rect: drawn })
  length = view.length()
  if length < 2 or view.thickness() == 0 { fail Problem.flat_bar }

  bar_scale = Scale(ticks, options.spacing, view.start(), length, (whole.start(), whole.length()))
  margins = Margins(view, ticks, options.widest_stroke)
  colors = margins.leave_out(slice_colors(view))
  inside = frame.without_frame(colors, view, margins, options.widest_stroke)
  slices = bar_lines.without_lines(inside, options)
  prove every slice in 0..length {
    if shown.is_unbroken(slice, options.widest_stroke) {
      slices[slice] == colors[slice] and colors[slice] is not none
    }
  } by {
    unbroken_slices_are_kept(shown, inside, slices, options.widest_stroke, slice)
  }

  rising = from_low_end(slices, bar_scale)
  hues = find_hues(from_low_end(colors, bar_scale))
  prove every slice in 0..length {
    every color: Color {
      if shown.shows(slice, color) and shown.has_hue(slice, color, options.widest_stroke) {
        colors[slice] == color
          and hues.get(color) is some(span)
          and span.low <= bar_scale.place_of(slice) <= span.high
      }
    }
  }

  separation = separation_of(slices, options.separation)
  bare = Bare(view, rising, options.widest_stroke, separation)
  path = trace.path(rising, bands.spans(rising, bare.kind), options)
  is_jpeg = bare.kind.is_jpeg
  doubts = Doubts {
    hues,
    is_cyclic: cycle.is_cyclic(slices),
    bare_path: bare.straighten(path),
    detours: detours.find(rising, bare, options.widest_stroke),
    flats: if is_jpeg { flats.find(bare.slices, options.separation) } else { [] },
  }

  Bar {
    rect,
    scale: bar_scale,
    slices,
    path,
    doubts,
    is_jpeg,
    tolerance: options.tolerance,
    separation,
  }
}

fn from_low_end(slices: [Color?], bar_scale: Scale) -> List<Color?> {
  claim result.size == slices.size
  claim every at, slice in slices {
    result[if bar_scale.is_reversed { slices.size - 1 - at } else { at }] == slice
  }

  if bar_scale.is_reversed { slices.reversed() } else { slices }
}

fn find_hues(slices: [Color?]) -> Map<Color, Span> {
  claim every _, span in result { span.low <= span.high <= 16 * (slices.size - 1) }
  claim every at, slice in slices {
    if slice is some(color) and legend.is_hue(color, 8) {
      result.get(color) is some(span) and span.low <= 16 * at <= span.high
    }
  }

  var hues = Map<Color, Span>()
  for at, slice in slices {
    invariant every _, span in hues { span.low <= span.high <= 16 * (at - 1) }

    color = slice else continue
    if color.is_gray() { continue }
    here = Span.of_pixels(at, at)
    hues[color] = Span { low: (hues.get(color) else here).low, high: here.high }
  }

  hues
}

// Takes a percentage of the places from the first slice that has a color to the last.
fn separation_of(slices: [Color?], percent: Percent) -> Int {
  claim if succeeds { 100 * result <= 16 * (slices.size - 1) * percent }
  claim if succeeds {
    every a in 0..slices.size {
      every b in a..slices.size {
        if slices[a] is not none and slices[b] is not none {
          100 * (result + 1) > 16 * (b - a) * percent
        }
      }
    }
  }

  first = slices.find_where(slice => slice is not none) else fail Problem.flat_bar
  last = slices.find_last_where(slice => slice is not none) else panic("the bar has colors")
  (last - first) * places_per_pixel * percent / 100
}

// Whether the traced bar has exactly this color at a place.
pub spec fn Bar.has(self, color: Color, place: Int) -> Bool { trace.has(@path, color, place) }

pub spec fn Bar.has_color(self, color: Color) -> Bool {
  any point in @path { point.color == color }
}

// Whether the rectangle has this hue at a place, or on both sides of it.
pub spec fn Bar.has_hue(self, color: Color, place: Int) -> Bool {
  @doubts.hues.get(color) is some(span) and span.low <= place <= span.high
}

// Whether the bar has exactly this color at widely separated places.
pub spec fn Bar.repeats(self, color: Color) -> Bool {
  project.is_repeated(@path, color, @separation)
}

// Whether a color is at widely separated places, on the traced bar or as a hue in its rectangle.
pub spec fn Bar.separates(self, color: Color) -> Bool {
  @repeats(color) or (@doubts.hues.get(color) is some(span) and span.high - span.low > @separation)
}

// Returns the places from the bar's lowest value to its highest. Those of a frame or a margin that
// the rectangle takes in are outside them.
pub fn Bar.extent(self) -> Span {
  claim every point in @path {
    result.low <= point.span.low and point.span.high <= result.high
  }

  claim @path.is_empty() or any point in @path { point.span.low == result.low }
  claim @path.is_empty() or any point in @path { point.span.high == result.high }

  project.span_within(@path, black, Int.max_value())
}

pub fn Bar.comes_near(self, color: Color, distance: Int) -> Bool {
  claim every own: Color {
    if @has_color(own) and own.is_near(color, distance) { result }
  }

  @path.any(point => point.color.is_near(color, distance))
}

pub fn Bar.view(self, picture: Picture) -> BarView { BarView { picture, rect: @rect } }

// Whether the pixels this far across the bar have exactly their slices' colors.
pub spec fn Bar.is_own_lane(self, picture: Picture, across: Int) -> Bool {
  shown = Legend { bytes: picture.bytes, width: picture.width, rect: @rect }
  every slice, kept in @slices {
    if kept is some(color) {
      legend.is_colored(picture.bytes, shown.index(slice, across), color)
    }
  }
}

// Whether these indexes take in every such lane, apart from where a line crosses it.
pub spec fn Bar.is_covered_by(self, picture: Picture, indexes: [Int]) -> Bool {
  every across in 0..min(@rect.width, @rect.height) {
    if @is_own_lane(picture, across) { @is_lane_in(picture, across, indexes) }
  }
}

spec fn Bar.is_lane_in(self, picture: Picture, across: Int, indexes: [Int]) -> Bool {
  shown = Legend { bytes: picture.bytes, width: picture.width, rect: @rect }
  every slice, kept in @slices { kept is none or indexes.has(shown.index(slice, across)) }
}

// Returns the indexes of the pixels that show the bar itself, and not its frame or a tick mark.
pub fn Bar.own_pixels(self, picture: Picture) -> List<Int> {
  claim @is_covered_by(picture, result)

  var own = List<Int>()
  for across in 0..@view(picture).thickness() { own.append(@own_pixels_in_lane(picture, across)) }

  own
}

fn Bar.own_pixels_in_lane(self, picture: Picture, across: Int) -> List<Int> {
  spec shown = Legend { bytes: picture.bytes, width: picture.width, rect: @rect }

  claim if @is_own_lane(picture, across) { @is_lane_in(picture, across, result) }

  var lane = List<Int>(), misses = 0
  for slice, kept in @slices {
    invariant if @is_own_lane(picture, across) {
      misses == 0
        and every done in 0..slice { @slices[done] is none or lane.has(shown.index(done, across)) }
    }

    color = kept else continue
    index = @view(picture).index(slice, across)
    if picture.color(index).is_near(color, @tolerance) { lane.push(index) } else { misses += 1 }
  }

  // A margin or a side of the frame only matches where the bar passes through its color.
  if lane.size > misses { lane } else { [] }
}

// Locates every pixel's color. A pixel that isn't opaque has no definite color, so it's nowhere.
pub fn Bar.locate_pixels(self, picture: Picture) -> List<Match> {
  claim result.size == picture.size()
  claim every index, found in result {
    found == if picture.is_opaque(index) { @locate(picture.color(index)) } else { :nowhere }
  }

  claim every index, found in result {
    if picture.is_opaque(index) and @has_color(picture.color(index)) { found is not :nowhere }
  }

  // A chart has far fewer colors than pixels.
  var known = Map<Color, Match>(), matches = List<Match>()
  for index in 0..picture.size() {
    invariant every color, found in known { found == @locate(color) }
    invariant every color, found in known { found is not :nowhere or not @has_color(color) }

    color = picture.color(index)
    if picture.is_opaque(index) {
      matches.push(known.get_or_insert_by(color, () => @locate(color)))
    } else {
      matches.push(:nowhere)
    }
  }

  matches
}
