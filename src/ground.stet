// Works out what color the data would have under any text, by spreading the surfaces around it.

import ./color { Color }
import ./mask
import ./options { Options }
import ./picture { sides }
import ./surfaces { Surfaces, Texture }

// The middle of a paragraph may be this many strokes from the nearest surface.
const strokes_to_ground = 12

// The color of the surface that a pixel belongs to, or else of the nearest one.
pub data Ground { color: Color, texture: Texture }

// Returns how far the data may stray from this color, by its slope or its grain.
pub fn Ground.leeway(self, options: Options) -> Int {
  options.contrast() * if @texture is :grainy { 5 } else { 2 }
}

// Returns each pixel's ground. The page has none, and nor has noise that's far from any surface.
pub fn find(smooth: Surfaces, grainy: Surfaces, options: Options) -> List<Ground?> {
  picture = smooth.picture
  var grounds = List<Ground?>.filled(picture.size(), none)

  // A little black or white surface may only be where two strokes meet.
  is_like_ink =
    List.filled_by(picture.size(), at => picture.color(at).is_black_or_white(options.noise()))
  is_wide = mask.in_squares(
    List.filled_by(picture.size(), at => is_like_ink[at] and smooth.is_core[at]),
    picture.width,
    u8(options.widest_stroke + 2),
  )

  is_source = List.filled_by(picture.size(), at => {
    if is_like_ink[at] { is_wide[at] } else { smooth.is_core[at] or smooth.is_cell[at] }
  })

  spread(edit grounds, smooth, is_source, :smooth, options)

  // Noise has small grainy surfaces all over, by chance.
  is_large = mask.in_squares(grainy.is_core, picture.width, u8(2 * options.widest_stroke))
  spread(edit grounds, grainy, is_large, :grainy, options)
  grounds
}

// Gives a ground to the sources and the pixels around them, unless they have one.
fn spread(
  edit grounds: [Ground?],
  surfaces: Surfaces,
  is_source: [Bool],
  texture: Texture,
  options: Options,
) {
  picture = surfaces.picture
  var edge = List<Int>()
  for y in 0..picture.height {
    for x in 0..picture.width {
      at = picture.index(x, y)
      if not is_source[at] or surfaces.is_blank[at] or grounds[at] is not none { continue }
      grounds[at] = Ground { color: picture.color(at), texture }
      if sides.any(
        ((dx, dy)) => picture.find(x + dx, y + dy) is some(next) and not is_source[next]
      ) {
        edge.push(at)
      }
    }
  }

  // Each follows its own color first, so that a gap between letters goes to the cell that it's in.
  for keeps_to_color in [true, false] {
    var done = 0
    for _ in 0..strokes_to_ground * options.widest_stroke {
      for i in replace(edit done, edge.size)..edge.size {
        ground = grounds[edge[i]] else panic("the edge has its ground")
        (x, y) = (edge[i] % picture.width, edge[i] / picture.width)
        for (dx, dy) in sides {
          next = picture.find(x + dx, y + dy) else continue
          if grounds[next] is not none or surfaces.is_blank[next] { continue }
          if keeps_to_color and not picture.color(next).is_near(ground.color, options.contrast()) {
            continue
          }

          grounds[next] = ground
          edge.push(next)
        }
      }
    }
  }
}
