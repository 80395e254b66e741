// Trims the caller's rectangle to the bar's straight part, which is where its sides run. That cuts
// off points and noisy margins, which are then read like any other part of the picture.

import ./color { Color, median }
import ./geometry { BarView }
import ./legend
import ./margin
import ./options { StrokeWidth }
import ./picture { Picture, Rect }
import ./scale { Tick }
import ./sides { Side, Width }

// A point narrows through at least this many widths, as a rounded corner or a tick mark doesn't.
const least_widths = 3

// Two colors that are this near may be one, apart from noise, and apart from rounding alone.
const end_noise = 12
const end_rounding = 3

// A JPEG's ringing reaches this many slices from an edge.
const page_ring_length = 18

// A rectangle that can't hold a bar is returned as it is.
pub fn straight_part(
  picture: Picture,
  drawn: Rect,
  ticks: [Tick],
  widest_stroke: StrokeWidth,
) -> Rect {
  claim legend.is_stretch_of(result, drawn)

  bar = BarView { picture, rect: drawn }
  if not picture.encloses(drawn) or bar.thickness() == 0 { return drawn }
  (before, after) = find_cuts(bar, ticks, widest_stroke)

  // What's left has to lie the same way.
  kept = bar.length() - before - after
  if kept <= bar.thickness() { return drawn }
  if bar.is_upright() {
    Rect { ..drawn, y: drawn.y + before, height: kept }
  } else {
    Rect { ..drawn, x: drawn.x + before, width: kept }
  }
}

// Returns how many slices to cut from each end. The plot or a label may spoil one side, so either
// is enough.
fn find_cuts(bar: BarView, ticks: [Tick], widest_stroke: StrokeWidth) -> (Size, Size) {
  var before = 0, after = 0
  for side in sides.find_sides(bar, widest_stroke) {
    first = End { side, outermost: 0, inward: 1, widest_stroke }
    last = End { side, outermost: bar.length() - 1, inward: -1, widest_stroke }
    (before, after) = (max(before, first.cut(ticks)), max(after, last.cut(ticks)))
  }

  (before, after)
}

// One end of the rectangle, as one of the bar's sides shows it. A depth counts slices inward from
// there, and is negative outside.
data End { side: read Side, outermost: Int, inward: Int, widest_stroke: StrokeWidth }

fn End.slice(self, depth: Int) -> Int { @outermost + @inward * depth }

fn End.width(self, depth: Int) -> Width { @side.width(@slice(depth)) }

fn End.color(self, depth: Int) -> Color? {
  @side.bar.color_on_white(@slice(depth), @side.bar.middle())
}

// Returns the depth at which the bar begins.
fn End.cut(self, ticks: [Tick]) -> Int {
  start = @start_of_side() else return 0

  // The side may begin further in than a point's base, if the bar ends in the page's color.
  for base in min(start, 0)..=start {
    is_base = @width(base - 1) is :narrow(_)
      and [base, base + 1].all(depth => @width(depth) is not :narrow(_))

    if is_base and @slope_of_point(base) is some(slope) {
      return @past_point(base, slope) else base
    }
  }

  // A clean margin has exactly the page's color, so `Margins` finds it without any guessing.
  if not @side.is_rough or start <= 0 { return 0 }
  depth = @past_margin(start)
  if margin.has_tick(@side.bar, @slice(depth), @inward, ticks) { 0 } else { depth }
}

// Returns the depth from which the slices have their full width, unless that's well outside.
fn End.start_of_side(self) -> Int? {
  for depth in -@widest_stroke..@side.bar.length() {
    // Something else may be beyond the rectangle, so a start there has to run on into it.
    if every next in depth..=max(depth, 0) + 1 { @width(next) is :full } {
      return if depth > -@widest_stroke { depth } else { none }
    }
  }

  none
}

// If the slices beyond a depth narrow steadily to less than half, returns how many it takes them to
// lose a lane. They're followed outside the rectangle too.
fn End.slope_of_point(self, base: Int) -> Int? {
  var insets = List<Int>(), inset = 0
  while 4 * inset < 3 * @side.lanes.size {
    inset = match @width(base - 1 - insets.size) {
      :full => 0
      :narrow(lanes) => lanes
      :blank => break
    }

    insets.push(inset)
    if insets.count(other => other == inset) > 2 * @widest_stroke { return none }
  }

  widths = Set.of(insets.filter(lanes => lanes > 0))
  if widths.size < least_widths or 2 * inset < @side.lanes.size { return none }
  (2 * insets.size + inset) / (2 * inset)
}

// A point's first few slices are as wide as the bar, so only their color can say whose they are.
fn End.past_point(self, base: Int, slope: Int) -> Int? {
  reach = slope + 1
  point = try @color(base - 1)
  bar = try @color(base + reach)
  pace = bar.distance(try @color(base + 2 * reach + 1))
  var depth = base
  if not point.is_near(bar, 2 * pace + end_noise) {
    while depth < base + reach
        and @color(depth) is some(own)
        and own.distance(point) < own.distance(bar) {
      depth += 1
    }

    return depth
  }

  // The point carries on the bar's colors, or nearly. Cut what a triangle would take, unless that
  // may be the last of some thin steps, or the rectangle may already stop at the right place.
  while depth < base + slope / 2 {
    change = (try @color(depth)).distance(try @color(depth + 1))
    is_jump = change > end_rounding and 3 * change > 2 * pace
    if not (is_jump or (change == 0 and base > 0)) { break }
    depth += 1
  }

  depth
}

// The slices just before the side starts may be the page's ringing, or a pale end with no frame.
fn End.past_margin(self, start: Int) -> Int {
  var quiet = start
  while quiet > 0 and not @is_quiet(quiet - 1) { quiet -= 1 }
  if @is_ringing(quiet, start) {
    // Blur may take a faint end's last slice about halfway to the page, so that it looks blank.
    is_blurred = 5 * @side.contrast(@slice(start - 1)) > 2 * @side.contrast(@slice(start + 1))
    return if is_blurred { start - 1 } else { start }
  }

  // A bar that fades into the page has a few quiet slices of its own.
  if quiet > @widest_stroke { quiet } else { 0 }
}

// Whether a slice's middle has the page's usual color, or that of the page right beside it.
fn End.is_quiet(self, depth: Int) -> Bool {
  own = @color(depth) else return false
  beside = @side.bar.color_on_white(@slice(depth), @side.page.across)
  own.is_near(@side.page.color, end_rounding)
    or (beside is some(page) and own.is_near(page, end_rounding))
}

// Ringing needs a sharp edge and stays close to it. Past the edge's blur, it swings around the
// page's color.
fn End.is_ringing(self, from: Int, edge: Int) -> Bool {
  height = @side.contrast(@slice(edge + 1))
  if height <= 2 * @side.contrast(@slice(edge - 2)) or edge - from > page_ring_length {
    return false
  }

  colors = List.filled_by(edge - from, i => @color(from + i)).filter_map(color => color)
  colors.size <= @widest_stroke
    or (median(colors) is some(usual)
      and usual.is_near(@side.page.color, max(end_noise, height / 8)))
}
