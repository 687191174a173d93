// Guesses how much height each line gains or loses by moving sideways.

import /src/road { Road, Section }
import ./parabola { Shapes }
import ./series { dot, less, misfit }
import ./windows { keeps_offset, mean_slope, window_around }

// Returns what sideways moves add to each line's fitted rise over the span before `end`. An edge
// drops where the road widens, and that isn't a bump to be evened out. But a crown that shifts may
// stay level. So a line either follows the strips, or moves along a slope of its own.
pub fn sideways_rises(
  window: [Section],
  gains: [List<F64>],
  end: Int,
  shapes: Shapes,
) -> List<F64> {
  lines = List.filled_by(window[0].points.size, line => line)
  is_unmoved = lines.map(line => keeps_offset(window, line))

  // On most of a road no line moves, so this saves most of the work.
  if not is_unmoved.has(false) { return List.filled(lines.size, 0.0) }

  // The parabola already follows a steady taper, so only the rest of the movement counts.
  swerves = lines.map(line => {
    if is_unmoved[line] { return List.filled(window.size, 0.0) }
    shapes.departures(at => F64(window[at].points[line].offset))
  })

  bumps = lines.map(line => shapes.departures(at => F64(window[at].points[line].height)))
  steepest = lines[..lines.size - 1].map(strip => mean_slope(window, strip).abs()).max()
    else panic("a section has a strip")

  // A line that moves can't be the anchor, or it would pass its scatter on to all the others.
  if not is_unmoved.has(true) {
    steps = lines.map(line => along_own_slope(swerves[line], bumps[line], steepest))
    return steps.map(each => each[end] - each[end - 1])
  }

  // Only this window's gains are added up, so that lines with the same ones get just the same
  // lifts.
  lifts = lines.map(line => {
    var totals = List.filled(window.size, 0.0)
    for span, gain in gains { totals[span + 1] = totals[span] + gain[line] }
    shapes.departures(at => totals[at])
  })

  anchor = best_anchor(window, lines.filter(line => is_unmoved[line]), bumps, lifts)
  lines.map(line => {
    following = less(lifts[line], lifts[anchor])
    steps = smoother_way(window, bumps[line], bumps[anchor], following, swerves[line], steepest)
    steps[end] - steps[end - 1]
  })
}

// Returns a line's steps from following the strips, unless a slope of its own leaves it smoother.
fn smoother_way(
  window: [Section],
  bumps: [F64],
  anchor_bumps: [F64],
  following: [F64],
  swerve: [F64],
  steepest: F64,
) -> List<F64> {
  // Bumps that the line shares with the anchor, as where a crest begins, are taken off first, or a
  // slope of its own would take part of them for a step. A dip in the anchor alone isn't shared.
  apart = less(bumps, anchor_bumps)
  own_bumps = if misfit(apart, following) < misfit(bumps, following) { apart[..] } else { bumps }
  own = along_own_slope(swerve, own_bumps, steepest)

  // A wrong step can make gentle bumps lower, or a dip less rough, but it seldom does both.
  is_own = misfit(own_bumps, own) < misfit(own_bumps, following)
    and roughness(window, own_bumps, own) < roughness(window, own_bumps, following)
  if is_own { own } else { following }
}

// Returns the part of a line's bumps that comes from swerving along one slope.
fn along_own_slope(swerve: [F64], bumps: [F64], steepest: F64) -> List<F64> {
  spread = dot(swerve, swerve)

  // Without a limit, a pothole that was surveyed 1 mm off its line would pass for a slope.
  slope = if spread == 0.0 { 0.0 } else { (dot(bumps, swerve) / spread).clamp(-steepest, steepest) }
  swerve.map(move => slope * move)
}

// Returns the line that the strips should hang from, so that the road as a whole is smoothest.
// Keeping its offset isn't enough, since an edge rises where a lane takes over its shoulder.
fn best_anchor(
  window: [Section],
  candidates: [Int],
  bumps: [List<F64>],
  lifts: [List<F64>],
) -> Int {
  // The anchor's lift is taken off every line's, so the best is the nearest to their mean excess.
  var excess = List.filled(bumps[0].size, 0.0)
  for line, lift in lifts {
    for at, bump in bumps[line] { excess[at] += (lift[at] - bump) / F64(lifts.size) }
  }

  // Lines with no change of width between them tie on that, and then their own bumps decide.
  candidates.min_by(line => (roughness(window, excess, lifts[line]), dot(bumps[line], bumps[line])))
    else panic("there's a candidate")
}

// Measures what a fit leaves by its grades, and by the changes in those. The end of a vertical
// curve leaves high but gentle bumps, which by height alone can hide a step. The changes show a
// sudden step best, and the grades show a gradual one on a worn road, so the two are multiplied.
fn roughness(window: [Section], values: [F64], fit: [F64]) -> F64 {
  var grades = 0.0, changes = 0.0, before = 0.0
  for at in 1..window.size {
    rise = (values[at] - fit[at]) - (values[at - 1] - fit[at - 1])
    grade = rise / F64(window[at].station - window[at - 1].station)
    grades += rise * grade
    if at > 1 { changes += (grade - before) * (grade - before) }
    before = grade
  }

  grades * changes
}

// Returns the height that each line gains on the left edge in the span before `end`, just from
// strips that change width.
pub fn widening_gains(road: Road, end: Int) -> List<F64> {
  span = road.sections[end - 1..=end]
  var gains = List.filled(span[0].points.size, 0.0)

  // Where every line moves there's no anchor, so nothing follows the strips.
  is_unmoved = List.filled_by(gains.size, line => keeps_offset(span, line))
  if is_unmoved.has(false) and is_unmoved.has(true) {
    for strip, gain in strip_gains(road, end) { gains[strip + 1] = gains[strip] + gain }
  }

  gains
}

// Returns how much more each strip rises for having changed width in the span before `end`.
fn strip_gains(road: Road, end: Int) -> List<F64> {
  (first, last) = window_around(road, end)
  (window, span) = (road.sections[first..=last], road.sections[end - 1..=end])
  widenings = List.filled_by(
    span[0].points.size - 1,
    at => F64(span[1].strip_width(at) - span[0].strip_width(at)),
  )
  if window.size < 4 {
    return List.filled_by(widenings.size, strip => widenings[strip] * mean_slope(span, strip))
  }

  shapes = Shapes.over(window)
  List.filled_by(widenings.size, strip => {
    if widenings[strip] == 0.0 { return 0.0 }
    widenings[strip] * shapes.strip_slope(window, strip, end - first)
  })
}
