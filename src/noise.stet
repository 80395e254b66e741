// Finds whether a bar has been through a JPEG, so that its slices' colors can't be taken as exact.

import ./color { Color }
import ./geometry { BarView }
import ./sides

// A channel ripples if it turns back twice within this many levels. A clean scale seldom does.
const ripple_height = 6
const most_ripples = 4

// A bar that lines up with the blocks may have no noise across it, and a steep one none along it.
pub fn is_noisy(bar: BarView, slices: [Color?]) -> Bool {
  colors = slices.filter_map(slice => slice)
  ripples = count_ripples(colors.map(color => color.red))
    + count_ripples(colors.map(color => color.green))
    + count_ripples(colors.map(color => color.blue))

  ripples > most_ripples or sides.has_noise_across(bar)
}

fn count_ripples(take levels: List<u8>) -> Int {
  var distinct = levels, ripples = 0, last_turn: u8? = none
  distinct.dedup()
  for i in 1..distinct.size - 1 {
    level = distinct[i]
    if (distinct[i - 1] < level) == (level < distinct[i + 1]) { continue }
    if last_turn is some(turn) and (Int(level) - turn).abs() <= ripple_height { ripples += 1 }
    last_turn = level
  }

  ripples
}
