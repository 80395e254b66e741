// Finds where the bar's long sides meet the page, and so how far each slice falls short of them.
// Colors are only compared with each other here, so that it works through a JPEG's noise.

import ./color { Color, median }
import ./geometry { BarView }
import ./noise
import ./options { StrokeWidth }

// A JPEG's ringing takes the page up to this far from its color, and most of it half as far.
const page_ringing = 64

fn lane_colors(bar: BarView, across: Int) -> List<Color> {
  List
    .filled_by(bar.length(), slice => bar.color_on_white(slice, across))
    .filter_map(color => color)
}

// The half of the bar that's on one side of the rectangle's middle, with its frame if it has one.
pub type Side {
  pub readonly bar: BarView,
  pub readonly page: PageLane,
  // From the outermost to the middle.
  pub readonly lanes: List<Int>,
  // How far from the page's color the outermost lane usually is, and how far the boldest is.
  outer_contrast: Int,
  most_contrast: Int,
  // Whether the page beside it may ring, so that its color is inexact.
  pub readonly is_rough: Bool,
}

// A lane beside the bar that's past any frame and its blur, and the color that most of it has.
pub data PageLane { across: Int, color: Color }

// A narrow slice has some lanes of the page at its side, and a blank one has nothing else.
pub type Width = full | narrow(Int) | blank

// A side isn't found if it's hard against the plot or the picture's edge.
pub fn find_sides(bar: BarView, widest_stroke: StrokeWidth) -> List<Side> {
  pages = [-1, 1].filter_map(outward => find_page_lane(bar, outward, widest_stroke))
  lanes = pages.map(page => page.across) + [-1, bar.thickness()]
  is_rough = noise.is_rough_between(bar, lanes.min() else 0, lanes.max() else 0)
  pages.filter_map(page => side_against(page, bar, is_rough))
}

fn find_page_lane(bar: BarView, outward: Int, widest_stroke: StrokeWidth) -> PageLane? {
  // The rectangle may be narrower than the bar, so this looks well beyond it.
  edges = List.filled_by(bar.thickness() + 3 * widest_stroke, distance => {
    across = bar.middle() + outward * distance
    List.filled_by(bar.length(), slice => bar.change(slice, across, outward)).sum()
  })

  // The strongest edge may be the plot's, so the bar's is the first that comes close.
  strongest = try edges.max()
  edge = try edges.find_where(strength => 4 * strength > strongest)
  across = bar.middle() + outward * (edge + widest_stroke + 2)
  colors = lane_colors(bar, across)
  color = try median(colors)
  is_even = 2 * colors.count(other => other.is_near(color, page_ringing / 2)) > colors.size
  if is_even { PageLane { across, color } } else { none }
}

fn side_against(page: PageLane, bar: BarView, is_rough: Bool) -> Side? {
  inward = (bar.middle() - page.across).sign()
  lanes = List.filled_by((bar.middle() - page.across).abs(), i => page.across + inward * (i + 1))

  // This passes over the margins, even if they're most of the rectangle.
  contrasts = lanes.map(across => {
    distances = lane_colors(bar, across).map(color => color.distance(page.color)).sorted()
    distances[3 * distances.size / 4]
  })

  // A faint frame counts, unless it could be the bar's color bleeding into the page.
  most_contrast = try contrasts.max()
  faintest = if is_rough { most_contrast / 2 } else { most_contrast / 5 }
  outermost = try contrasts.find_where(contrast => contrast > faintest)
  Side {
    bar,
    page,
    lanes: copy lanes[outermost..],
    outer_contrast: contrasts[outermost],
    most_contrast,
    is_rough,
  }
}

// Returns how far a slice's boldest pixel is from the page's color. It may be past the rectangle.
pub fn Side.contrast(self, slice: Int) -> Int { @contrasts(slice).max() else 0 }

fn Side.contrasts(self, slice: Int) -> List<Int> {
  @lanes
    .filter_map(across => @bar.color_on_white(slice, across))
    .map(color => color.distance(@page.color))
}

pub fn Side.width(self, slice: Int) -> Width {
  boldest = @contrast(slice)
  if boldest == 0 or (@is_rough and boldest <= page_ringing) { return :blank }

  // A pale slice with no frame has a pale side.
  expected = @outer_contrast * min(boldest, @most_contrast) / @most_contrast
  match @contrasts(slice).find_where(contrast => 2 * contrast > expected) {
    none => :blank
    some(0) => :full
    some(inset) => :narrow(inset)
  }
}
