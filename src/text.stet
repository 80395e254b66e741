// Finds black and white text over the plot, a whole word at a time. In the middle of a word, or
// along a tall letter, there's no surface close by for one pixel to be judged against.

import ./color { Color, black, white }
import ./cover { Pen, clear_cover, least_cover, solid_cover }
import ./ground { Ground }
import ./mask
import ./options { Options }
import ./picture { Picture, sides }
import ./surfaces { Surfaces }

// The data is back to its ground within this many pixels of a stroke.
const edge_length = 3

// This much of the data near a word has the color of its ground, and this much is a surface.
const calm_percent = 60
const surface_percent = 30

// There are two ways to see text. Inked pixels take in small, soft letters, but they need the right
// ground. Pure ones don't, so they find letters that run across cells. A word's marks are at most
// `gap` apart, and `clear_percent` of its outline is a sharp edge against the data.
table Sight | gap: Int | clear_percent: Int {
  inked     | 2        | 60
  pure      | 1        | 80
}

// Flags the pixels of text, with their soft edges.
pub fn find(smooth: Surfaces, grainy: Surfaces, is_jpeg: Bool, options: Options) -> List<Bool> {
  claim every at, flag in result {
    not flag or smooth.picture.color(at).is_gray() or smooth.is_surface.get(at) == false
  }

  picture = smooth.picture
  grounds = ground.find(smooth, grainy, options)
  var unlike = List<Int>()
  for at, found in grounds {
    if found is some(under) and not picture.color(at).is_near(under.color, options.contrast()) {
      unlike.push(at)
    }
  }

  is_even = mask.grown(smooth.is_core, picture.width)
  var is_text = List.filled(picture.size(), false)
  for color in [black, white] {
    pen = Pen { color, picture, grounds, is_surface: grainy.is_surface, is_jpeg, options }
    inked = unlike.filter(at => pen.cover(at) >= least_cover)
    solid = inked.filter(at => pen.cover(at) >= solid_cover)
    pure = inked.filter(at => pen.is_pure(at) and not smooth.is_cell[at])
    words = Marks(pen, :inked, inked, solid, is_even).find_words(inked)
      + Marks(pen, :pure, pure, pure, is_even).find_words(pure)

    // Only the ink itself is text where strokes meet, and make a little surface.
    for at in words {
      if picture.color(at).is_gray() or not smooth.is_surface[at] { is_text[at] = true }
    }
  }

  is_text
}

// The pixels that may be strokes of one ink, and those of them that are too thick for that.
data Marks { pen: Pen, sight: Sight, is_mark: List<Bool>, is_thick: List<Bool> }

fn Marks.new(pen: Pen, sight: Sight, marked: [Int], solid: [Int], is_even: [Bool]) -> Marks {
  (size, width, stroke) = (pen.picture.size(), pen.picture.width, u8(pen.options.widest_stroke))
  is_mark = mask.of_indexes(marked, size)
  var is_thick = copy is_even

  // Soft edges may add a pixel to a stroke.
  for (indexes, side) in [(solid, stroke + 1), (marked, stroke + 2)] {
    if indexes.is_empty() { continue }
    is_broad = mask.in_squares(mask.of_indexes(indexes, size), width, side)
    for at in indexes { is_thick[at] |= is_broad[at] }
  }

  Marks { pen, sight, is_mark, is_thick }
}

// Returns the indexes of the marks that make words, and of their soft edges.
fn Marks.find_words(self, seeds: [Int]) -> List<Int> {
  var unseen = copy @is_mark, words = List<Int>()
  steps = mask.steps_within(@sight.gap)
  for seed in seeds {
    if not unseen[seed] { continue }
    word = mask.take_region(edit unseen, @pen.picture.width, seed, steps)
    if not @has_strokes(word) or not @stands_clear(word) or not @has_calm_around(word) { continue }
    words.append(word + @soft_edges(word))
  }

  words
}

// Returns the pixels beside a word that have some of its ink. One that's all pure has none, though
// steep data may look that way, as it's drifted from its ground.
fn Marks.soft_edges(self, word: [Int]) -> List<Int> {
  var edges = List<Int>()
  for at in word {
    for (dx, dy) in sides {
      next = @pen.step(at, dx, dy) else continue
      if not @is_mark[next] and @pen.is_soft_edge(next, dx, dy) { edges.push(next) }
    }
  }

  is_soft = word.any(at => not @pen.is_pure(at)) or edges.any(at => @pen.cover(at) >= least_cover)
  if is_soft { edges } else { [] }
}

// A word may be thick where its strokes meet, but a cell is thick all over.
fn Marks.has_strokes(self, word: [Int]) -> Bool {
  if 4 * word.count(at => @is_thick[at]) > word.size { return false }
  if @sight is :inked { return word.any(at => @pen.is_plain_at(at)) }

  // Noise has specks of pure black and white, but seldom a long run of them. A table may have a
  // thin cell of one, but that fills its box.
  (width, height) = mask.extent(word, @pen.picture.width)
  max(width, height) > 2 * @pen.options.widest_stroke and word.size < width * height
}

// Whether enough of a word's outline is a sharp edge against the data. Noise passes that by chance
// where the outline is short, so a speck needs all of its own to be.
fn Marks.stands_clear(self, word: [Int]) -> Bool {
  var outline = 0, clear = 0, groundless = 0
  for at in word {
    for (dx, dy) in sides {
      next = @pen.step(at, dx, dy) else continue
      if @is_mark[next] { continue }
      outline += 1
      if @pen.grounds[next] is some(under) {
        if @is_clear_beside(at, dx, dy, under) { clear += 1 }
      } else {
        groundless += 1
      }
    }
  }

  // Marks that run on to where there's no ground are the edge of a field of noise.
  200 * groundless <= outline and clear >= min(outline, outline * @sight.clear_percent / 100 + 4)
}

// Whether the data around a word mostly keeps to its ground. A mosaic of small cells doesn't,
// though its black or white ones may run together like letters.
fn Marks.has_calm_around(self, word: [Int]) -> Bool {
  stroke = @pen.options.widest_stroke
  var seen = 0, calm = 0, on_surface = 0
  for at in word {
    for (dx, dy) in sides {
      for distance in 3 * stroke..=11 * stroke by 2 * stroke {
        next = @pen.step(at, distance * dx, distance * dy) else break
        under = @pen.grounds[next] else break
        if @is_mark[next] { continue }
        seen += 1
        if @pen.is_bare(next, under) { calm += 1 }
        if @pen.is_surface[next] { on_surface += 1 }
      }
    }
  }

  100 * calm >= calm_percent * seen and 100 * on_surface >= surface_percent * seen
}

// Whether the data that's on one side of a mark is soon clear of ink.
fn Marks.is_clear_beside(self, at: Int, dx: Int, dy: Int, under: Ground) -> Bool {
  if 2 * (@pen.cover_over(under, at) else 0) < least_cover { return false }
  var lowest = 100
  for distance in 1..=edge_length {
    next = @pen.step(at, distance * dx, distance * dy) else break
    if @is_mark[next] { break }
    if @sight is :inked {
      lowest = min(lowest, @pen.cover_over(under, next) else return false)
    } else if distance < edge_length {
      if not @pen.picture.color(next).is_near(@pen.color, 5 * @pen.options.contrast()) {
        return true
      }
    }
  }

  // The side of a peak would go on falling past its ground.
  lowest.abs() <= clear_cover
}
