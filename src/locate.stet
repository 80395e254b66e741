// Says what a color stands for.
//
// Only the path gives a value. Five steps then weigh the bar's doubts, and each either leaves the
// answer as it is or turns it into a range:
//
// 1. `check_hues` and 2. `check_cycle` only act on a value, so the first to object settles it. The
//    hues go first since they know the color's places, and a cycle can only give the whole bar.
// 3. `join_across_seams` makes a band of a range that only seams have scattered. It follows those
//    two since it judges their ranges too.
// 4. `take_in_flats` does that job for a JPEG, so a bar never gets both.
// 5. `add_passes` looks for places that the answer so far has left out. It's last so that no step
//    can make a band of a color that the scale really comes back to.

part of bar

pub fn Bar.locate(self, color: Color) -> Match {
  claim project.fits(result, @scale.last)
  claim project.is_inside(result, @extent())
  claim if @repeats(color) { result is :band(_) | :scattered(_) }
  claim if @separates(color) { result is not :at(_) }

  // No doubt ever gives a value, or moves one.
  claim if result is :at(_) {
    result == project.locate(@path, color, @tolerance, @separation)
  }

  claim every own: Color {
    if @has_color(own) and own.is_near(color, @tolerance) { result is not :nowhere }
  }

  // No answer leaves out a place where the bar has the color.
  claim every place: Int {
    if @has(color, place) {
      result is not :nowhere and project.allows(result, place, @separation)
    }
  }

  var found = project.locate(@path, color, @tolerance, @separation)
  found = @check_hues(found, color)
  found = @check_cycle(found, color)
  found = @join_across_seams(found, color)
  found = @take_in_flats(found, color)
  @add_passes(found, color)
}

// Whether a step has left the answer as it was, or has given a range that suits the color.
spec fn Bar.only_doubts(self, color: Color, before: Match, after: Match) -> Bool {
  after == before or match after {
    :nowhere | :at(_) => false
    :band(range) => @is_range_for(color, range) and @extent().takes_in(range)
    :scattered(range) => @is_range_for(color, range)
  }
}

// Whether a range is on the bar, and takes in each of the path's points that has this color.
spec fn Bar.is_range_for(self, color: Color, range: Span) -> Bool {
  (every point in @path { point.color != color or range.takes_in(point.span) })
    and range.low <= range.high <= @scale.last
}

// A thin stripe in a darker or paler form of its surroundings may be a line or may be the bar's
// own. The path leaves it out, so that it gives no values, but it does count against one.
fn Bar.check_hues(self, found: Match, color: Color) -> Match {
  claim @only_doubts(color, found, result)
  claim if @doubts.hues.get(color) is some(span) and span.high - span.low > @separation {
    result is not :at(_)
  }

  if found is :at(_) and @doubts.hues.get(color) is some(span) and span.is_wider(@separation) {
    return :scattered(span.joined(project.span_within(@path, color, 0)))
  }

  found
}

// What's at one end of a cyclic bar is at the other too, even if that's hidden.
fn Bar.check_cycle(self, found: Match, color: Color) -> Match {
  claim @only_doubts(color, found, result)

  if found is :at(_) and @doubts.is_cyclic and project.is_at_end(@path, color) {
    whole = @extent()
    if whole.is_wider(@separation) { return :scattered(whole) }
  }

  found
}

// One stretch of color is a band, if it's only seams or marks that have broken it up.
fn Bar.join_across_seams(self, found: Match, color: Color) -> Match {
  claim @only_doubts(color, found, result)

  // A JPEG's noise can make a faint turn look level, so its stretches are found as flats.
  if found is not :scattered(_) or @is_jpeg { return found }
  :band(band) = project.locate(@doubts.bare_path, color, @tolerance, @separation) else return found
  range = @widened(found, band, color) else return found
  if range.is_wider(Int(band.high) - band.low + @separation) { found } else { :band(range) }
}

// A JPEG's noise may have matched the color with one end of a long stretch that has it all along.
fn Bar.take_in_flats(self, matched: Match, color: Color) -> Match {
  claim @only_doubts(color, matched, result)

  var found = matched
  for flat in @doubts.flats {
    if flat.is_missed_by(found, color) and @widened(found, flat.span, color) is some(range) {
      found = if flat.is_beside(found) { :band(range) } else { :scattered(range) }
    }
  }

  found
}

// This is the one step that can give a range to a color that the path isn't near, since a short bar
// may pass through it twice between its pixels.
fn Bar.add_passes(self, found: Match, color: Color) -> Match {
  claim @only_doubts(color, found, result)

  course = Course {
    bare_path: @doubts.bare_path,
    detours: @doubts.detours,
    is_jpeg: @is_jpeg,
    separation: @separation,
  }

  repeats = course.find_repeats(color, found.span()) else return found
  :scattered(@widened(found, repeats, color) else return found)
}

// Spans the path's points that are in a match or in some more places, or have exactly this color.
fn Bar.widened(self, found: Match, more: Span, color: Color) -> Span? {
  claim if result is some(range) { @is_range_for(color, range) and @extent().takes_in(range) }

  both = more.joined(found.span() else more)
  points = @path.filter(point => point.span.overlaps(both) or point.color == color)
  scale.around(points.map(point => point.span))
}
