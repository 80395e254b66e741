import ../tests/kit/color_maps { ColorMap }
import ./bands
import ./color { rgb, white }
import ./options { Options }
import ./trace

// The bars here are 101 pixels long, so each pixel is 1%, and is 16 places.
const five_percent = 80

fn path_of(share_to_color: fn(F64) -> Color) -> List<Point> {
  slices = List<Color?>.filled_by(101, i => share_to_color(F64(i) / 100.0))
  trace.path(slices, bands.spans(slices, :clean), Options {})
}

fn find(path: [Point], color: Color) -> Match { locate(path, color, 12, five_percent) }

fn is_at(found: Match, share: F64, error: F64) -> Bool {
  found is :at(place) and (F64(place) / 1600.0 - share).abs() <= error
}

test "each color of a map is found at its place, even between two of the bar's pixels" {
  map = each(ColorMap.jet, :hot, :blue_white_red, :grays)
  path = path_of(share => map.color(share))
  for step in 0..=255 {
    share = F64(step) / 255.0
    expect is_at(find(path, map.color(share)), share, 0.005)
  }
}

test "a color that's a little off the path is projected onto it, and one that's further isn't" {
  path = path_of(share => ColorMap.jet.color(share))
  expect is_at(find(path, rgb(12, 128, 255)), 0.25, 0.005)
  expect find(path, rgb(13, 128, 255)) is :nowhere
  expect find(path, white) is :nowhere
}

test "the red at both ends of a hue circle is ambiguous, with noise or without" {
  path = path_of(share => ColorMap.hue_circle.color(share))
  expect find(path, each(rgb(255, 0, 0), rgb(250, 6, 3))) is :scattered(Span { low: 0, high: 1600 })
  expect is_at(find(path, rgb(0, 255, 255)), 0.5, 0.005)
}

test "a bar that doubles back is ambiguous everywhere but at its turn" {
  path = path_of(share => ColorMap.jet.color(1.0 - (2.0 * share - 1.0).abs()))
  for step in 0..90 {
    expect find(path, ColorMap.jet.color(F64(step) / 100.0)) is :scattered(_)
  }

  expect is_at(find(path, ColorMap.jet.color(1.0)), 0.5, 0.005)
}

test "a color between two close stretches of the bar isn't given to the nearer one" {
  path = path_of(share => {
    rgb(
      u8((500.0 * min(share, 1.0 - share)).to_int_clamped(0, 255)),
      if share < 0.5 { 0 } else { 10 },
      0,
    )
  })

  expect find(path, rgb(100, 4, 0)) is :scattered(_)
  expect is_at(find(path, rgb(100, 0, 0)), 0.2, 0.005)
  expect is_at(find(path, rgb(100, 10, 0)), 0.8, 0.005)
}

test "a wide band is a span, unless the caller allows one that wide" {
  path = path_of(share => ColorMap.six_bands.color(share))
  color = ColorMap.six_bands.color(0.25)
  expect find(path, color) == :band(Span { low: 17 * 16, high: 33 * 16 })
  expect locate(path, color, 12, 16 * 16 - 1) is :band(_)
  expect locate(path, color, 12, 16 * 16) == :at(25 * 16)
}

test "each speck in a noisy band stands for the whole band" {
  path = path_of(share => {
    ColorMap.six_bands.color(share).toward(white, (100.0 * share).round().to_int_clamped() % 3, 200)
  })

  for speck in 0..3 {
    color = ColorMap.six_bands.color(0.25).toward(white, speck, 200)
    expect find(path, color) == :band(Span { low: 17 * 16, high: 33 * 16 })
  }
}

test "a speck's color is ambiguous if a gradient elsewhere has it too" {
  speck = rgb(0, 0, 9)
  path = path_of(share => {
    if share == 0.0 {
      speck
    } else {
      rgb(0, 0, u8((900.0 * share - 711.0).round().to_int_clamped(0, 255)))
    }
  })

  expect find(path, speck) is :band(_) | :scattered(_)
  expect is_at(find(path, rgb(0, 0, 18)), 0.81, 0.005)
}

test "a speck that's far from its band's color doesn't split the band" {
  (band, speck) = (Span.of_pixels(0, 20), rgb(40, 0, 200))
  path = [
    Point { color: rgb(0, 0, 200), span: band },
    Point { color: speck, span: band },
    Point { color: white, span: Span.of_pixels(21, 100) },
  ]

  expect find(path, each(speck, rgb(0, 0, 200))) == :band(band)
}
