// Finds the page that a rectangle takes in beyond the bar's ends. Unlike the bar's own colors, it
// carries on sideways into the page beside the bar.

import ./color { Color }
import ./geometry { BarView }
import ./legend { Legend }
import ./options { StrokeWidth }
import ./scale { Tick }

// A tick that was placed by hand may be this many pixels past the end that it marks.
const tick_slip = 2.0

// The bar fades into the page if it's heading for a color that's this near to the page's.
const fade_noise = 12

// How many of the rectangle's slices are the page, before the bar and after it.
pub data Margins { before: Size, after: Size }

pub fn Margins.new(bar: BarView, ticks: [Tick], widest_stroke: StrokeWidth) -> Margins {
  spec shown = bar.legend()

  claim result.are_page(shown, widest_stroke)

  length = bar.length()
  Margins {
    before: margin_at(bar, 0, 1, ticks, widest_stroke),
    after: margin_at(bar, length - 1, -1, ticks, widest_stroke),
  }
}

pub spec fn Margins.are_page(self, shown: Legend, widest_stroke: Int) -> Bool {
  shown.is_page(0, @before, widest_stroke)
    and shown.is_page(shown.length() - @after, shown.length(), widest_stroke)
}

pub fn Margins.leave_out(self, slices: [Color?]) -> List<Color?> {
  List.filled_by(slices.size, at => if @before <= at < slices.size - @after {
    slices[at]
  } else {
    none
  })
}

fn margin_at(
  bar: BarView,
  end: Int,
  inward: Int,
  ticks: [Tick],
  widest_stroke: StrokeWidth,
) -> Size {
  spec shown = bar.legend()

  claim every depth in 0..result { shown.joins_page(end + inward * depth, widest_stroke) }

  length = bar.length()
  (middle, thickness) = (bar.middle(), bar.thickness())
  page = bar.color(end, middle) else return 0

  // These lanes are past the frame, even if the rectangle doesn't take that in.
  lanes = [-widest_stroke - 1, thickness + widest_stroke].filter(
    across => is_page_lane(bar, across, page)
  )
  var depth = 0
  while depth < length and lanes.any(across => reaches(bar, end + inward * depth, across, page)) {
    invariant every done in 0..depth { shown.joins_page(end + inward * done, widest_stroke) }

    depth += 1
  }

  // A bar with no frame may end in the page's color. It fades into that, or has a tick beside it.
  first = end + inward * depth
  fades = depth <= widest_stroke
    and bar.color(first, middle) is some(last)
    and any back in 1..=depth + 1 {
      bar.color(first + inward * back, middle) is some(before)
        and page.distance_from_run(before, last, 1) <= fade_noise
    }

  if fades or has_tick(bar, first, inward, ticks) { 0 } else { depth }
}

// Whether a tick shows that the bar goes on beyond what seems to be its first slice.
pub fn has_tick(bar: BarView, first: Int, inward: Int, ticks: [Tick]) -> Bool {
  position = F64(bar.start() + first)
  ticks.any(tick => F64(inward) * (position - tick.position) > tick_slip + 0.5)
}

// Whether a lane has the page's color beside most of the bar.
fn is_page_lane(bar: BarView, across: Int, page: Color) -> Bool {
  spec shown = bar.legend()

  claim if result { shown.is_beside(across, page) }

  var beside_bar = 0, blank = 0
  for slice in 0..bar.length() {
    own = bar.color(slice, bar.middle()) else continue
    if own == page { continue }
    beside_bar += 1
    if bar.color(slice, across) == page { blank += 1 }
  }

  2 * blank > beside_bar
}

// Whether a slice has the page's color all the way from its middle to a lane.
fn reaches(bar: BarView, slice: Int, lane: Int, page: Color) -> Bool {
  middle = bar.middle()
  every across in min(lane, middle)..=max(lane, middle) { bar.color(slice, across) == page }
}
