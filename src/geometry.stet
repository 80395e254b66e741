// Finds the bar's pixels, whichever way it lies.
//
// A slice is a line of pixels across the bar: a row of an upright bar, or a column of a level one.
// A lane is a line down its length, and `across` numbers the lanes. Both count from the
// rectangle's top left corner, and may be outside it.

import ./color { Color, white }
import ./legend { Legend }
import ./picture { Picture, Rect }

// The picture as it lies along a bar's rectangle and around it.
pub data BarView { picture: Picture, rect: Rect }

// The claims read the same pixels by their own arithmetic.
pub spec fn BarView.legend(self) -> Legend {
  Legend { bytes: @picture.bytes, width: @picture.width, rect: @rect }
}

pub fn BarView.is_upright(self) -> Bool { @rect.height >= @rect.width }

// Returns the picture's coordinate for the first slice.
pub fn BarView.start(self) -> Size {
  if @is_upright() { @rect.y } else { @rect.x }
}

pub fn BarView.length(self) -> Size { max(@rect.width, @rect.height) }

pub fn BarView.thickness(self) -> Size { min(@rect.width, @rect.height) }

pub fn BarView.middle(self) -> Size { @thickness() / 2 }

// The pixel has to be in the picture.
pub fn BarView.index(self, slice: Int, across: Int) -> Int {
  (x, y) = @position(slice, across)
  @picture.index(x, y)
}

// Returns none for a pixel that's outside the picture or isn't opaque.
pub fn BarView.color(self, slice: Int, across: Int) -> Color? {
  claim if result is some(color) {
    legend.is_colored(@picture.bytes, @legend().index(slice, across), color)
  }

  index = try @find(slice, across)
  if @picture.is_opaque(index) { @picture.color(index) } else { none }
}

// Takes a transparent page for a white one, and so only returns none outside the picture.
pub fn BarView.color_on_white(self, slice: Int, across: Int) -> Color? {
  index = try @find(slice, across)
  if @picture.is_opaque(index) { @picture.color(index) } else { white }
}

// Returns how much the color changes from one lane to the next, or 0 at the picture's edge.
pub fn BarView.change(self, slice: Int, across: Int, outward: Int) -> Int {
  inner = @color_on_white(slice, across) else return 0
  outer = @color_on_white(slice, across + outward) else return 0
  inner.distance(outer)
}

fn BarView.find(self, slice: Int, across: Int) -> Int? {
  (x, y) = @position(slice, across)
  @picture.find(x, y)
}

fn BarView.position(self, slice: Int, across: Int) -> (Int, Int) {
  if @is_upright() {
    (@rect.x + across, @rect.y + slice)
  } else {
    (@rect.x + slice, @rect.y + across)
  }
}
