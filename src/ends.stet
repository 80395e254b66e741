// Trims the caller's rectangle to the bar's straight part, which is where its sides run. What's cut
// off is then read like any other part of the picture.

import ./color { Color }
import ./legend
import ./options { StrokeWidth }
import ./picture { Picture, Rect }
import ./sides { Side, Strip, Width }
import ./trace

// A point narrows through at least this many widths, as a rounded corner or a tick mark doesn't.
const least_widths = 3

// Two colors that are this near may be one, apart from noise.
const noise = 12

// A rectangle that can't hold a bar is returned as it is.
pub fn straight_part(picture: Picture, drawn: Rect, widest_stroke: StrokeWidth) -> Rect {
  claim legend.is_stretch_of(result, drawn)

  if not picture.encloses(drawn) or trace.thickness(drawn) == 0 { return drawn }
  (before, after) = find_cuts(Strip { picture, rect: drawn }, widest_stroke)

  // What's left has to lie the same way.
  kept = trace.extent(drawn).1 - before - after
  if kept <= trace.thickness(drawn) { return drawn }
  if trace.is_upright(drawn) {
    Rect { ..drawn, y: drawn.y + before, height: kept }
  } else {
    Rect { ..drawn, x: drawn.x + before, width: kept }
  }
}

// Returns how many slices to cut from each end. The plot or a label may spoil one side, so either
// is enough.
fn find_cuts(strip: Strip, widest_stroke: StrokeWidth) -> (Size, Size) {
  var before = 0, after = 0
  for side in sides.find_sides(strip, widest_stroke) {
    first = End { side, outermost: 0, inward: 1, widest_stroke }
    last = End { side, outermost: strip.length() - 1, inward: -1, widest_stroke }
    (before, after) = (max(before, first.cut()), max(after, last.cut()))
  }

  (before, after)
}

// One end of the rectangle, as one of the bar's sides shows it. A depth counts slices inward from
// there, and is negative outside.
data End { side: read Side, outermost: Int, inward: Int, widest_stroke: StrokeWidth }

fn End.slice(self, depth: Int) -> Int { @outermost + @inward * depth }

fn End.width(self, depth: Int) -> Width { @side.width(@slice(depth)) }

fn End.color(self, depth: Int) -> Color? { @side.strip.color(@slice(depth), @side.strip.middle()) }

// Returns the depth at which the bar begins.
fn End.cut(self) -> Int {
  start = @start_of_side() else return 0

  // The side may begin further in than a point's base, if the bar ends in the page's color.
  for base in min(start, 0)..=start {
    is_base = @width(base - 1) is :narrow(_)
      and [base, base + 1].all(depth => @width(depth) is not :narrow(_))

    if is_base and @slope_of_point(base) is some(slope) {
      return @past_point(base, slope) else base
    }
  }

  0
}

// Returns the depth from which the slices have their full width, unless that's well outside.
fn End.start_of_side(self) -> Int? {
  for depth in -@widest_stroke..@side.strip.length() {
    // Something else may be beyond the rectangle, so a start there has to run on into it.
    if every next in depth..=max(depth, 0) + 1 { @width(next) is :full } {
      return if depth > -@widest_stroke { depth } else { none }
    }
  }

  none
}

// If the slices beyond a depth narrow steadily to less than half, returns how many it takes them to
// lose a lane. They're followed outside the rectangle too.
fn End.slope_of_point(self, base: Int) -> Int? {
  var insets = List<Int>(), inset = 0
  while 4 * inset < 3 * @side.lanes.size {
    inset = match @width(base - 1 - insets.size) {
      :full => 0
      :narrow(lanes) => lanes
      :blank => break
    }

    insets.push(inset)
    if insets.count(other => other == inset) > 2 * @widest_stroke { return none }
  }

  widths = Set.of(insets.filter(lanes => lanes > 0))
  if widths.size < least_widths or 2 * inset < @side.lanes.size { return none }
  (2 * insets.size + inset) / (2 * inset)
}

// A point's first few slices are as wide as the bar, so only their color can say whose they are.
fn End.past_point(self, base: Int, slope: Int) -> Int? {
  reach = slope + 1
  point = try @color(base - 1)
  bar = try @color(base + reach)
  pace = bar.distance(try @color(base + 2 * reach + 1))
  var depth = base
  if not point.is_near(bar, 2 * pace + noise) {
    while depth < base + reach
        and @color(depth) is some(own)
        and own.distance(point) < own.distance(bar) {
      depth += 1
    }
  } else if base > 0 {
    // The point carries on the bar's colors. Cut what a triangle would take, but never a last step.
    while depth < base + slope / 2 and @color(depth) == @color(depth + 1) { depth += 1 }
  }

  depth
}
