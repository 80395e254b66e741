// Decides whether a bar is noisy. That's four questions, since each stage of tracing knows more
// than the last, and is misled by different noise. They're here in the order that they're asked.
//
// - `is_rough_between` looks only across the bar, since it has no slices before it's trimmed. It
//   settles whether the page beside the bar has an exact color.
// - `hides_steps` looks along the bar for blur of any cause. It settles whether a thin stripe can
//   be known for a step, and so kept when the lines are left out.
// - `find_kind` looks both ways for a JPEG's small ripples, and tells those from seams. It settles
//   how far a color may be from where the bar seems to have it, and how pure ink has to be.
// - `may_blur_bands` is a stricter `hides_steps`. It settles whether to look for blurred bands.
//
// The answers may differ. A picture that's been scaled hides its steps without being a JPEG.

import ./color { Color }
import ./geometry { BarView }
import ./stripes

// Two pixels side by side that differ by no more than this may have been one color before rounding.
const lane_rounding = 4

// A frame may leave a faint fringe, which is a flaw at each end.
const most_fringes = 2

// A channel ripples if it turns back twice within this many levels. A clean scale seldom does.
const ripple_height = 6
const most_ripples = 4

// A bar with more stripes than this was drawn in strips.
const most_marks = 32

// Whether rounding has left pixels just unlike their neighbors, somewhere between two lanes. This
// keeps away from the ends, where a point may have soft edges.
pub fn is_rough_between(bar: BarView, before: Int, after: Int) -> Bool {
  slices = List.filled_by(bar.length() / 2, i => bar.length() / 4 + i)
  any across in before + 1..after - 1 {
    flawed = slices
      .filter(slice => 0 < bar.change(slice, across, 1) <= lane_rounding)
      .filter_map(slice => bar.color_on_white(slice, across))

    // On a clean bar that only happens beside a frame or a mark, and so always near its one color.
    flawed.any(color => not color.is_near(flawed[0], 3 * lane_rounding))
  }
}

// Whether noise or blur has made stripes of its own. The slices have had their lines left out.
pub fn hides_steps(slices: [Color?]) -> Bool { stripes.count_flaws(slices) > most_fringes }

// How the bar was drawn and saved. A bar of strips ripples as a JPEG's does, but it has the scale's
// exact colors between its seams. A dithered bar counts as a JPEG's.
pub table Kind   | is_jpeg: Bool {
  clean          | false
  strips         | false
  jpeg           | true
  jpeg_of_strips | true
}

// `is_stripe` flags the slices of clear seams and marks, and `rest` has the slices without those.
pub fn find_kind(bar: BarView, slices: [Color?], is_stripe: [Bool], rest: [Color?]) -> Kind {
  // A bar that lines up with the blocks may have no noise across it, and a steep one none along it.
  is_rough = is_rough_between(bar, -2, bar.thickness() + 1)
  is_noisy = is_rough or ripples_along(rest)

  // Bold seams have been left out already, as lines. Unlike those between steps, they have faint
  // ones among them, which ripple.
  may_be_seam =
    List.filled_by(slices.size, at => is_stripe[at] or (is_noisy and slices[at] is none))
  if may_be_seam.chunks_by(flag => flag).count(run => run[0]) <= most_marks {
    return if is_noisy { :jpeg } else { :clean }
  }

  if is_rough { :jpeg_of_strips } else { :strips }
}

// Whether what's thin beside a band may be its blur. On a flawless bar it's a step, and seams would
// pass for the edges and the noise of a JPEG's bands.
pub fn may_blur_bands(slices: [Color?], kind: Kind) -> Bool {
  kind is not :strips and stripes.count_flaws(slices) > 0
}

fn ripples_along(slices: [Color?]) -> Bool {
  colors = slices.filter_map(slice => slice)
  ripples = count_ripples(colors.map(color => color.red))
    + count_ripples(colors.map(color => color.green))
    + count_ripples(colors.map(color => color.blue))

  ripples > most_ripples
}

fn count_ripples(take levels: List<u8>) -> Int {
  var distinct = levels, ripples = 0, last_turn: u8? = none
  distinct.dedup()
  for i in 1..distinct.size - 1 {
    level = distinct[i]
    if (distinct[i - 1] < level) == (level < distinct[i + 1]) { continue }
    if last_turn is some(turn) and (Int(level) - turn).abs() <= ripple_height { ripples += 1 }
    last_turn = level
  }

  ripples
}
