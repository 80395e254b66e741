// Finds the frame and the grid lines by their straightness. That works even over data that's too
// noisy to have a surface for them to interrupt.

import ./mask { is_within }
import ./options { Options }
import ./picture { Picture }

// Noisy data may repeat a gray by chance, but not for this many stroke widths in a row.
const strokes_per_line = 8

// Flags the long rows and columns of one gray that aren't part of a surface.
pub fn find_lines(picture: Picture, is_surface: [Bool], options: Options) -> List<Bool> {
  claim result.size == picture.size()
  claim every at, flag in result { not (flag and is_surface[at]) }

  may_be_line =
    List.filled_by(picture.size(), at => not is_surface[at] and picture.color(at).is_gray())
  var is_line = List.filled(picture.size(), false)
  for y in 0..picture.height {
    invariant is_within(is_line, may_be_line)

    row = Track { start: picture.index(0, y), step: 1, length: picture.width }
    flag_long_runs(edit is_line, picture, may_be_line, row, options)
  }

  for x in 0..picture.width {
    column = Track { start: x, step: picture.width, length: picture.height }
    flag_long_runs(edit is_line, picture, may_be_line, column, options)
  }

  is_line
}

// A row or a column of pixels.
data Track { start: Int, step: Int, length: Int }

fn Track.index(self, position: Int) -> Int { @start + position * @step }

fn flag_long_runs(
  edit is_line: [Bool],
  picture: Picture,
  may_be_line: [Bool],
  track: Track,
  options: Options,
) {
  claim if is_within(old is_line, may_be_line) { is_within(is_line, may_be_line) }

  var first = 0
  while first < track.length {
    var end = first + 1
    if may_be_line[track.index(first)] {
      gray = picture.color(track.index(first))
      while end < track.length
          and may_be_line[track.index(end)]
          and picture.color(track.index(end)).is_near(gray, options.noise()) {
        invariant every position in first..end { may_be_line.get(track.index(position)) == true }

        end += 1
      }
    }

    if end - first >= strokes_per_line * options.widest_stroke {
      for position in first..end { is_line[track.index(position)] = true }
    }

    first = end
  }
}
