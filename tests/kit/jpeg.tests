// Does to a picture what saving it as a JPEG and loading it again would, with the usual settings:
// the standard's tables, and chroma at half the resolution.

import math { pi }
import /src/color { black, rgb }
import ./canvas { Canvas, rect }

// These are from annex K of the standard.
const luma_steps: List<Int> = [
  16, 11, 10, 16, 24, 40, 51, 61, 12, 12, 14, 19, 26, 58, 60, 55,
  14, 13, 16, 24, 40, 57, 69, 56, 14, 17, 22, 29, 51, 87, 80, 62,
  18, 22, 37, 56, 68, 109, 103, 77, 24, 35, 55, 64, 81, 104, 113, 92,
  49, 64, 78, 87, 103, 121, 120, 101, 72, 92, 95, 98, 112, 100, 103, 99,
]

const chroma_steps: List<Int> = [
  17, 18, 24, 47, 99, 99, 99, 99, 18, 21, 26, 66, 99, 99, 99, 99,
  24, 26, 56, 99, 99, 99, 99, 99, 47, 66, 99, 99, 99, 99, 99, 99,
] + List.filled(32, 99)

// How chroma is halved and doubled again, which the standard leaves open. It may be interpolated
// and rounded to the nearest level. libjpeg rounds ties up and down in alternate columns, and a
// quick decoder just repeats each level.
pub type Codec = rounding | alternating | repeating

// The picture's sides have to be multiples of 16.
pub fn saved_as_jpeg(canvas: Canvas, quality: Int, codec: Codec = :rounding) -> Canvas {
  require canvas.width % 16 == 0, canvas.height % 16 == 0, 50 <= quality <= 100

  luma = plane(canvas, [0.299, 0.587, 0.114], -128.0).quantized(luma_steps, quality)
  blue =
    plane(canvas, [-0.168736, -0.331264, 0.5], 0.0).halved(codec).quantized(chroma_steps, quality)
  red = plane(canvas, [0.5, -0.418688, -0.081312], 0.0)
    .halved(codec)
    .quantized(chroma_steps, quality)

  var loaded = copy canvas
  for at, level in luma.levels {
    (x, y) = (at % canvas.width, at / canvas.width)
    (b, r) = (blue.doubled_at(x, y, codec), red.doubled_at(x, y, codec))
    for channel, shift in [1.402 * r, -0.344136 * b - 0.714136 * r, 1.772 * b] {
      loaded.bytes[4 * at + channel] = u8((level + 128.0 + shift).round().to_int_clamped(0, 255))
    }
  }

  loaded
}

// Levels run from -128 to 127, row by row.
data Plane { levels: List<F64>, width: Int, height: Int }

fn plane(canvas: Canvas, weights: [F64; 3], offset: F64) -> Plane {
  levels = List.filled_by(canvas.width * canvas.height, at => {
    var level = offset
    for channel, weight in weights { level += weight * F64(canvas.bytes[4 * at + channel]) }
    level.round()
  })

  Plane { levels, width: canvas.width, height: canvas.height }
}

fn Plane.at(self, x: Int, y: Int) -> F64 {
  @levels[y.clamp(0, @height - 1) * @width + x.clamp(0, @width - 1)]
}

fn Plane.halved(self, codec: Codec) -> Plane {
  (width, height) = (@width / 2, @height / 2)
  levels = List.filled_by(width * height, at => {
    (x, y) = (2 * (at % width), 2 * (at / width))
    total = @at(x, y) + @at(x + 1, y) + @at(x, y + 1) + @at(x + 1, y + 1)
    if codec is :rounding { total / 4.0 } else { ((total + F64(1 + at % 2)) / 4.0).floor() }
  })

  Plane { levels, width, height }
}

// Returns a level of the plane at twice its size.
fn Plane.doubled_at(self, x: Int, y: Int, codec: Codec) -> F64 {
  (near_x, near_y) = (x / 2, y / 2)
  (far_x, far_y) = (near_x + 2 * (x % 2) - 1, near_y + 2 * (y % 2) - 1)
  sides = @at(far_x, near_y) + @at(near_x, far_y)
  total = 9.0 * @at(near_x, near_y) + 3.0 * sides + @at(far_x, far_y)
  match codec {
    :rounding => (total / 16.0).round()
    :alternating => ((total + F64(8 - x % 2)) / 16.0).floor()
    :repeating => @at(near_x, near_y)
  }
}

fn Plane.quantized(self, steps: [Int], quality: Int) -> Plane {
  forward = List.filled_by(64, at => wave(at / 8, at % 8))
  backward = List.filled_by(64, at => wave(at % 8, at / 8))
  var levels = copy @levels
  for top in 0..@height by 8 {
    for left in 0..@width by 8 {
      block = List.filled_by(64, at => @at(left + at % 8, top + at / 8))
      var amounts = transformed(transformed(block, forward), forward)
      for at, edit amount in amounts {
        step = F64(max((steps[at] * (200 - 2 * quality) + 50) / 100, 1))
        amount = (amount / step).round() * step
      }

      for at, level in transformed(transformed(amounts, backward), backward) {
        levels[(top + at / 8) * @width + left + at % 8] = level.round().clamp(-128.0, 127.0)
      }
    }
  }

  Plane { ..self, levels }
}

fn wave(frequency: Int, at: Int) -> F64 {
  if frequency == 0 {
    0.125.sqrt()
  } else {
    0.5 * (F64((2 * at + 1) * frequency) * pi / 16.0).cos()
  }
}

// Transforms each row of a block into a column, so doing it twice covers both directions.
fn transformed(block: [F64], matrix: [F64]) -> List<F64> {
  List.filled_by(64, at => {
    var total = 0.0
    for i in 0..8 { total += block[8 * (at % 8) + i] * matrix[8 * (at / 8) + i] }
    total
  })
}

test "it gives nearly what libjpeg does" {
  var canvas = Canvas(16, 16, black)
  canvas.fill(rect(3, 0, 13, 11), rgb(179, 255, 77))
  canvas.fill(rect(3, 11, 13, 5), rgb(0, 26, 255))
  loaded = saved_as_jpeg(canvas, 75, each(Codec.rounding, :alternating))

  // Every other pixel down the diagonal, as libjpeg loads it.
  diagonal = [
    rgb(0, 7, 0),
    rgb(0, 17, 0),
    rgb(184, 246, 101),
    rgb(173, 255, 48),
    rgb(175, 255, 78),
    rgb(176, 230, 230),
    rgb(1, 32, 211),
    rgb(0, 25, 250),
  ]
  for i, expected in diagonal {
    expect loaded.picture().color(2 * i * 17).is_near(expected, 4)
  }
}
