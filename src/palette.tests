import ./color { black, rgb, white }

fn grays(count: Size) -> List<Color> { List.filled_by(count, at => rgb(u8(at), u8(at), u8(at))) }

test "a list has 2 to 16 colors" {
  expect Palette(grays(each(0, 1))) fails :too_few_colors
  expect Palette(grays(each(17, 200))) fails :too_many_colors
  for count in 2..=16 { expect Palette(grays(count)).colors == grays(count) }
}

test "a list is refused where any channel falls" {
  dip = each(rgb(99, 200, 200), rgb(200, 99, 200), rgb(200, 200, 99))
  expect Palette([black, rgb(100, 100, 100), dip, white]) fails :darker_color(2)
  expect Palette([white, black]) fails :darker_color(1)
  expect Palette([rgb(0, 0, 255), white, rgb(255, 0, 0)]) fails :darker_color(2)
}

test "a color may be repeated" {
  palette = Palette([black, black, white, white])
  extent = Span { low: 0, high: 30 }
  expect shade(palette, 10, extent) == black and shade(palette, 20, extent) == white
}

test "halves go up" {
  palette = Palette([black, rgb(1, 2, 3)])
  expect shade(palette, 1, Span { low: 0, high: 2 }) == rgb(1, 1, 2)
  expect shade(palette, 1, Span { low: 0, high: 4 }) == rgb(0, 1, 1)
}

test "the longest bar has room for the arithmetic" {
  extent = Span { low: 0, high: Place.max_value() }
  expect shade(Palette(grays(15) + [white]), extent.high, extent) == white
}

// Sorts each channel by itself.
fn rising(colors: [Color]) -> List<Color> {
  reds = colors.map(color => color.red).sorted()
  greens = colors.map(color => color.green).sorted()
  blues = colors.map(color => color.blue).sorted()
  List.filled_by(colors.size, at => rgb(reds[at], greens[at], blues[at]))
}

// A slow model of one channel. Each color's weight falls to nothing at its neighbors' places.
fn modeled(levels: [u8], part: Int, whole: Int) -> F64 {
  var total = 0
  for at, level in levels {
    total += level * max(0, whole - (part * (levels.size - 1) - at * whole).abs())
  }

  (F64(total) / F64(whole)).round()
}

type Count = Int where 2 <= it <= 16
type Length = Int where 1 <= it <= 300

test "each shade is what a slow model gives" (
  drawn: [Color; 16],
  count: Count,
  low: u16,
  length: Length,
) {
  colors = rising(drawn[..count])
  palette = Palette(colors)
  for part in 0..=length {
    found = shade(palette, Place(low + part), Span { low, high: Place(low + length) })
    expect F64(found.red) == modeled(colors.map(color => color.red), part, length)
    expect F64(found.green) == modeled(colors.map(color => color.green), part, length)
    expect F64(found.blue) == modeled(colors.map(color => color.blue), part, length)
  }
}
