// What the ticks say about the values on the bar. Only claims use this, so that they share no
// arithmetic with the code.

import ./scale { Spacing, Tick }

pub spec data Labels { ticks: [Tick], spacing: Spacing, is_reversed: Bool }

// Whether these are the values that the ticks give to the places from 0 on, on a bar that
// begins at the coordinate `start` and whose places run up to `last`.
pub spec fn Labels.give_all(self, start: Size, last: u32, values: [F64]) -> Bool {
  every place, value in values {
    @give(@position(start, last, place), value, values.get(place - 1))
  }
}

// Returns a place's coordinate in the picture.
pub spec fn Labels.position(self, start: Size, last: u32, place: Int) -> F64 {
  F64(16 * start + if @is_reversed { last - place } else { place }) / 16.0
}

// Whether the ticks give this value to a position, after `previous` at the place below it. It's on
// the line through the two nearest ticks. But where rounding takes that line past a tick, or below
// the previous value, the value stops there.
pub spec fn Labels.give(self, at: F64, value: F64, previous: F64?) -> Bool {
  opaque

  meets_all = every tick in @ticks { @meets(tick, at, value) }
  meets_all and any a in @ticks {
    any b in @ticks {
      line = @on_line(a, b, at)
      @are_nearest(a, b, at)
        and line.is_finite()
        and (value == line
          or (previous is some(below) and value == below and below > line)
          or (value == a.value and not @meets(a, at, line))
          or (value == b.value and not @meets(b, at, line)))
    }
  }
}

// Whether a value is no higher than a tick's on its low side, and no lower on its high side. So at
// the tick, it's exactly the tick's.
pub spec fn Labels.meets(self, tick: Tick, at: F64, value: F64) -> Bool {
  is_low_side = if @is_reversed { at >= tick.position } else { at <= tick.position }
  is_high_side = if @is_reversed { at <= tick.position } else { at >= tick.position }
  (not is_low_side or value <= tick.value) and (not is_high_side or value >= tick.value)
}

// Whether two ticks are neighbors, with the position between them or past the outer one.
spec fn Labels.are_nearest(self, a: Tick, b: Tick, at: F64) -> Bool {
  a.position < b.position and every tick in @ticks {
    (tick.position <= a.position or tick.position >= b.position)
      and (a.position <= at or a.position <= tick.position)
      and (at <= b.position or tick.position <= b.position)
  }
}

spec fn Labels.on_line(self, a: Tick, b: Tick, at: F64) -> F64 {
  share = (at - a.position) / (b.position - a.position)
  match @spacing {
    :linear => a.value + (b.value - a.value) * share
    :logarithmic => (a.value.ln() + (b.value.ln() - a.value.ln()) * share).exp()
  }
}

pub proof fn order_of_ticks_is_ignored(labels: Labels, ticks: [Tick], at: F64, value: F64) {
  require is_permutation(labels.ticks, ticks), labels.give(at, value, none)

  claim Labels { ..labels, ticks }.give(at, value, none)
}

pub proof fn a_dip_can_be_filled(
  labels: Labels,
  start: Size,
  last: u32,
  values: [F64],
  value: F64,
) {
  require values.size <= last, labels.give_all(start, last, values)
  require labels.give(labels.position(start, last, values.size), value, none)

  spec next = if values.last() is some(previous) and previous > value { previous } else { value }

  claim labels.give_all(start, last, values + [next])

  if values.last() is some(previous) {
    (below, at) =
      (labels.position(start, last, values.size - 1), labels.position(start, last, values.size))
    prove if labels.is_reversed { below >= at } else { below <= at }
    prove labels.give(below, previous, values.get(values.size - 2))
    prove labels.give(at, next, previous)
  }
}
