// Guesses how much height each line gains or loses by moving sideways.
//
// A line's bumps are how far its heights are from their parabola, at each section of a window. A
// guess is the part of them that's put down to sideways moves, and so stays in the trend. An edge
// drops where the road widens, but a crown that shifts may stay level, so there are two kinds:
// - By the strips. One line that keeps its offset is the anchor, and each other line rises or falls
//   as the strips between them change width.
// - By a slope of its own. The line moves along whatever slope fits its bumps best.

import /src/road { Road, Section }
import ./parabola { Shapes }
import ./series { dot, less, misfit }
import ./windows { keeps_offset, mean_slope, window_around }

// Returns what sideways moves add to each line's fitted rise over the span before `end`.
// `widenings` has the `widening_rises` of each of the window's spans.
pub fn sideways_rises(
  window: [Section],
  widenings: [List<F64>],
  end: Int,
  shapes: Shapes,
) -> List<F64> {
  is_unmoved = unmoved_lines(window)

  // On most of a road no line moves, so this saves most of the work.
  if not is_unmoved.has(false) { return List.filled(is_unmoved.size, 0.0) }

  lines = Lines.measure(window, is_unmoved, shapes)
  guesses = if lines.unmoved.is_empty() {
    lines.guesses_without_anchor()
  } else {
    lines.guesses_with_anchor(guesses_from_left_edge(widenings, shapes))
  }

  guesses.map(guess => guess[end] - guess[end - 1])
}

fn unmoved_lines(sections: [Section]) -> List<Bool> {
  List.filled_by(sections[0].points.size, line => keeps_offset(sections, line))
}

// What the survey shows of the lines in a window.
type Lines {
  window: [Section],
  bumps: List<List<F64>>,
  // How far each line's offsets are from their own parabola. The fit already follows a steady
  // taper, so only this part of a move counts.
  swerves: List<List<F64>>,
  // The lines that keep their offsets. No other can be the anchor, or it would pass its scatter on
  // to all the rest.
  unmoved: List<Int>,
  // The mean slope of the steepest strip, as a fraction.
  steepest: F64,
}

fn Lines.measure(window: [Section], is_unmoved: [Bool], shapes: Shapes) -> Lines {
  lines = List.filled_by(is_unmoved.size, line => line)
  bumps = lines.map(line => shapes.departures(at => F64(window[at].points[line].height)))
  swerves = lines.map(line => {
    if is_unmoved[line] { return List.filled(window.size, 0.0) }
    shapes.departures(at => F64(window[at].points[line].offset))
  })

  steepest = lines[..lines.size - 1].map(strip => mean_slope(window, strip).abs()).max()
    else panic("a section has a strip")
  Lines { window, bumps, swerves, unmoved: lines.filter(line => is_unmoved[line]), steepest }
}

// Where every line moves, each can only have a slope of its own.
fn Lines.guesses_without_anchor(self) -> List<List<F64>> {
  List.filled_by(@bumps.size, line => @guess_by_own_slope(line, @bumps[line]))
}

fn Lines.guesses_with_anchor(self, from_left_edge: [List<F64>]) -> List<List<F64>> {
  anchor = @best_anchor(from_left_edge)
  List.filled_by(@bumps.size, line => {
    by_strips = less(from_left_edge[line], from_left_edge[anchor])
    @better_guess(line, anchor, by_strips)
  })
}

// Returns the line that the strips should hang from, so that the road as a whole is smoothest.
// Keeping its offset isn't enough, since an edge rises where a lane takes over its shoulder.
fn Lines.best_anchor(self, from_left_edge: [List<F64>]) -> Int {
  // The anchor's guess is taken off every line's, so the best is the nearest to their mean excess.
  var excess = List.filled(@window.size, 0.0)
  for line, guess in from_left_edge {
    for at, bump in @bumps[line] { excess[at] += (guess[at] - bump) / F64(from_left_edge.size) }
  }

  // Lines with no change of width between them tie on that, and then their own bumps decide.
  @unmoved.min_by(
    line => (@roughness(excess, from_left_edge[line]), dot(@bumps[line], @bumps[line]))
  ) else panic("some line keeps its offset")
}

// Returns a line's guess by the strips, unless a slope of its own leaves it smoother.
fn Lines.better_guess(self, line: Int, anchor: Int, take by_strips: List<F64>) -> List<F64> {
  // Bumps that the line shares with the anchor, as where a crest begins, are taken off first, or a
  // slope of its own would take part of them for a step. A dip in the anchor alone isn't shared.
  apart = less(@bumps[line], @bumps[anchor])
  are_shared = misfit(apart, by_strips) < misfit(@bumps[line], by_strips)
  bumps = if are_shared { apart[..] } else { @bumps[line][..] }
  by_own_slope = @guess_by_own_slope(line, bumps)

  // A wrong guess can make gentle bumps lower, or a dip less rough, but it seldom does both.
  is_own_better = misfit(bumps, by_own_slope) < misfit(bumps, by_strips)
    and @roughness(bumps, by_own_slope) < @roughness(bumps, by_strips)
  if is_own_better { by_own_slope } else { by_strips }
}

// Returns the part of these bumps that the line would get from swerving along one slope.
fn Lines.guess_by_own_slope(self, line: Int, bumps: [F64]) -> List<F64> {
  swerve = @swerves[line]
  spread = dot(swerve, swerve)

  // Without a limit, a pothole that was surveyed 1 mm off its line would pass for a slope.
  slope = if spread == 0.0 {
    0.0
  } else {
    (dot(bumps, swerve) / spread).clamp(-@steepest, @steepest)
  }

  swerve.map(move => slope * move)
}

// Measures what a fit leaves by its grades, and by the changes in those. The end of a vertical
// curve leaves high but gentle bumps, which by height alone can hide a step. The changes show a
// sudden step best, and the grades show a gradual one on a worn road, so the two are multiplied.
fn Lines.roughness(self, values: [F64], fit: [F64]) -> F64 {
  var grades = 0.0, changes = 0.0, before = 0.0
  for at in 1..@window.size {
    rise = (values[at] - fit[at]) - (values[at - 1] - fit[at - 1])
    grade = rise / F64(@window[at].station - @window[at - 1].station)
    grades += rise * grade
    if at > 1 { changes += (grade - before) * (grade - before) }
    before = grade
  }

  grades * changes
}

// Returns each line's guess by the strips, as if the left edge were the anchor. Only this window's
// spans are added up, so that lines which rise alike there get just the same guess, and really tie.
fn guesses_from_left_edge(widenings: [List<F64>], shapes: Shapes) -> List<List<F64>> {
  List.filled_by(widenings[0].size, line => {
    var heights = List.filled(widenings.size + 1, 0.0)
    for span, rises in widenings { heights[span + 1] = heights[span] + rises[line] }
    shapes.departures(at => heights[at])
  })
}

// Returns how much more each line rises than the left edge in the span before `end`, just from the
// strips between them that change width.
pub fn widening_rises(road: Road, end: Int) -> List<F64> {
  span = road.sections[end - 1..=end]
  var rises = List.filled(span[0].points.size, 0.0)

  // If no line moves, no strip changes width. If they all do, there's no anchor to follow.
  is_unmoved = unmoved_lines(span)
  if not is_unmoved.has(false) or not is_unmoved.has(true) { return rises }

  (first, last) = window_around(road, end)
  window = road.sections[first..=last]
  fitted = Shapes.over(window)
  for strip in 0..rises.size - 1 {
    rises[strip + 1] = rises[strip]
    added_width = span[1].strip_width(strip) - span[0].strip_width(strip)
    if added_width == 0 { continue }

    slope = match fitted {
      some(shapes) => shapes.strip_slope(window, strip, end - first)
      none => mean_slope(span, strip)
    }

    rises[strip + 1] += F64(added_width) * slope
  }

  rises
}
