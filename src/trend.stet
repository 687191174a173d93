// Works out the old road's trend, which is its hills and dips without its bumps.
//
// Around each span between two sections, a parabola is fitted to each line of points by least
// squares. Roads are designed from straight grades and parabolas, so that doesn't flatten either,
// though it does round off the place where one meets the other.

import ./road { Road, Section }

// Returns the height of each line's trend at each section, above its height at the first.
pub fn trend_heights(road: Road) -> List<List<Int>> {
  claim result.size == road.sections.size
  claim every heights in result { heights.size == road.sections[0].points.size }

  line_count = road.sections[0].points.size
  gains = List.filled_by(road.sections.size - 1, span => widening_gains(road, span + 1))
  var trend: List<List<Int>> = [List.filled(line_count, 0)]

  // What's lost in rounding is carried to the next span, or a gentle grade would come out level.
  var carried = List.filled(line_count, 0.0)
  for end in 1..road.sections.size {
    (first, last) = window_around(road, end)
    window = road.sections[first..=last]

    // A parabola goes through any three points, so there's nothing to fit, or to round.
    if window.size < 4 {
      (before, after) = (road.sections[end - 1].points, road.sections[end].points)
      rises = List.filled_by(line_count, line => after[line].height - before[line].height)
      trend.push(List.filled_by(line_count, line => trend[end - 1][line] + rises[line]))
      continue
    }

    shapes = Shapes.over(window)
    weights = shapes.rise_weights(end - first)
    sideways = sideways_rises(window, gains[first..last], end - first, shapes)

    var heights = List<Int>()
    for line in 0..line_count {
      exact = carried[line] + weighted_height(window, weights, line) + sideways[line]

      // Halves always go up. If they went away from 0, a carried half would zigzag on level road.
      rise = (exact + 0.5).floor().to_int()
        else panic("a fit stays near the heights that it's fitted to")
      carried[line] = exact - F64(rise)
      heights.push(trend[end - 1][line] + rise)
    }

    trend.push(heights)
  }

  trend
}

// Returns the first and last of the sections that set the trend of the span before `end`. The
// window is centered on the span, except that it slides inward at the ends of the road.
fn window_around(road: Road, end: Int) -> (Int, Int) {
  sections = road.sections
  (road_start, road_end) = (sections[0].station, sections[sections.size - 1].station)
  length = min(road.smoothness.trend_length, road_end - road_start)
  centered = (sections[end - 1].station + sections[end].station - length).floor_div(2)
  start = centered.clamp(road_start, road_end - length)

  first = sections.partition_point(section => section.station < start)
  last = sections.partition_point(section => section.station <= start + length) - 1
  (min(first, end - 1), max(last, end))
}

// A straight grade and a vertical curve, with a value for each section of a window. They're
// orthogonal to each other and to a level line, so fitting a parabola has no system to solve. A
// spread is the sum of a shape's squares.
type Shapes { tilt: List<F64>, bend: List<F64>, tilt_spread: F64, bend_spread: F64 }

fn Shapes.over(window: [Section]) -> Shapes {
  (start, end) = (window[0].station, window[window.size - 1].station)
  tilt = less_mean(window.map(section => F64(section.station - start)))

  // This parabola is 0 at both ends. Any other can be so nearly straight at the stations that
  // taking away its tilt leaves mostly rounding error.
  arch = window.map(section => F64(section.station - start) * F64(end - section.station))
  bend = less_shape(less_mean(arch), tilt)
  Shapes { tilt, bend, tilt_spread: dot(tilt, tilt), bend_spread: dot(bend, bend) }
}

// Returns how much each section's height adds to the fitted rise over the span before `end`.
fn Shapes.rise_weights(self, end: Int) -> List<F64> {
  tilt_share = (@tilt[end] - @tilt[end - 1]) / @tilt_spread
  bend_share = (@bend[end] - @bend[end - 1]) / @bend_spread
  List.filled_by(@tilt.size, at => @tilt[at] * tilt_share + @bend[at] * bend_share)
}

// Returns how far a measure of each section is from the parabola that fits it best.
fn Shapes.departures(self, measure: fn(Int) -> F64) -> List<F64> {
  datum = measure(0)
  var values = List.filled_by(@tilt.size, at => measure(at) - datum)

  // Where lines move, much of a call's time is spent here, so the sums share one pass.
  var total = 0.0, tilted = 0.0, bent = 0.0
  for at, value in values {
    total += value
    tilted += value * @tilt[at]
    bent += value * @bend[at]
  }

  (mean, grade, curve) = (total / F64(values.size), tilted / @tilt_spread, bent / @bend_spread)
  for at, edit value in values { value -= mean + grade * @tilt[at] + curve * @bend[at] }
  values
}

// Returns what sideways moves add to each line's fitted rise over the span before `end`. An edge
// drops where the road widens, and that isn't a bump to be evened out. But a crown that shifts may
// stay level. So a line either follows the strips, or moves along a slope of its own.
fn sideways_rises(window: [Section], gains: [List<F64>], end: Int, shapes: Shapes) -> List<F64> {
  lines = List.filled_by(window[0].points.size, line => line)
  is_unmoved = lines.map(line => keeps_offset(window, line))

  // On most of a road no line moves, so this saves most of the work.
  if not is_unmoved.has(false) { return List.filled(lines.size, 0.0) }

  // The parabola already follows a steady taper, so only the rest of the movement counts.
  swerves = lines.map(line => {
    if is_unmoved[line] { return List.filled(window.size, 0.0) }
    shapes.departures(at => F64(window[at].points[line].offset))
  })

  bumps = lines.map(line => shapes.departures(at => F64(window[at].points[line].height)))
  steepest = lines[..lines.size - 1].map(strip => mean_slope(window, strip).abs()).max()
    else panic("a section has a strip")

  // A line that moves can't be the anchor, or it would pass its scatter on to all the others.
  if not is_unmoved.has(true) {
    steps = lines.map(line => along_own_slope(swerves[line], bumps[line], steepest))
    return steps.map(each => each[end] - each[end - 1])
  }

  // Only this window's gains are added up, so that lines with the same ones get just the same
  // lifts.
  lifts = lines.map(line => {
    var totals = List.filled(window.size, 0.0)
    for span, gain in gains { totals[span + 1] = totals[span] + gain[line] }
    shapes.departures(at => totals[at])
  })

  anchor = best_anchor(window, lines.filter(line => is_unmoved[line]), bumps, lifts)
  lines.map(line => {
    following = less(lifts[line], lifts[anchor])
    steps = smoother_way(window, bumps[line], bumps[anchor], following, swerves[line], steepest)
    steps[end] - steps[end - 1]
  })
}

// Returns a line's steps from following the strips, unless a slope of its own leaves it smoother.
fn smoother_way(
  window: [Section],
  bumps: [F64],
  anchor_bumps: [F64],
  following: [F64],
  swerve: [F64],
  steepest: F64,
) -> List<F64> {
  // Bumps that the line shares with the anchor, as where a crest begins, are taken off first, or a
  // slope of its own would take part of them for a step. A dip in the anchor alone isn't shared.
  apart = less(bumps, anchor_bumps)
  own_bumps = if misfit(apart, following) < misfit(bumps, following) { apart[..] } else { bumps }
  own = along_own_slope(swerve, own_bumps, steepest)

  // A wrong step can make gentle bumps lower, or a dip less rough, but it seldom does both.
  is_own = misfit(own_bumps, own) < misfit(own_bumps, following)
    and roughness(window, own_bumps, own) < roughness(window, own_bumps, following)
  if is_own { own } else { following }
}

fn keeps_offset(window: [Section], line: Int) -> Bool {
  start = window[0].points[line].offset
  window.all(section => section.points[line].offset == start)
}

// Returns the old road's mean slope across a strip, as a fraction.
fn mean_slope(sections: [Section], strip: Int) -> F64 {
  rise = sections.sum(section => section.strip_rise(strip))
  F64(rise) / F64(sections.sum(section => section.strip_width(strip)))
}

// Returns the height that each line gains on the left edge in the span before `end`, just from
// strips that change width.
fn widening_gains(road: Road, end: Int) -> List<F64> {
  span = road.sections[end - 1..=end]
  var gains = List.filled(span[0].points.size, 0.0)

  // Where every line moves there's no anchor, so nothing follows the strips.
  is_unmoved = List.filled_by(gains.size, line => keeps_offset(span, line))
  if is_unmoved.has(false) and is_unmoved.has(true) {
    for strip, gain in strip_gains(road, end) { gains[strip + 1] = gains[strip] + gain }
  }

  gains
}

// Returns how much more each strip rises for having changed width in the span before `end`.
fn strip_gains(road: Road, end: Int) -> List<F64> {
  (first, last) = window_around(road, end)
  (window, span) = (road.sections[first..=last], road.sections[end - 1..=end])
  widenings = List.filled_by(
    span[0].points.size - 1,
    at => F64(span[1].strip_width(at) - span[0].strip_width(at)),
  )
  if window.size < 4 {
    return List.filled_by(widenings.size, strip => widenings[strip] * mean_slope(span, strip))
  }

  shapes = Shapes.over(window)
  List.filled_by(widenings.size, strip => {
    if widenings[strip] == 0.0 { return 0.0 }
    widenings[strip] * shapes.strip_slope(window, strip, end - first)
  })
}

// Returns a strip's slope in the span before `end`, as a fraction. The slope at those two sections
// may be a dip's, and the mean slope is far off where a curve is banked, so this fits a parabola to
// its slopes. A narrow strip says little about its slope, so each section counts for its width.
fn Shapes.strip_slope(self, window: [Section], strip: Int, end: Int) -> F64 {
  widths = window.map(section => F64(section.strip_width(strip)))
  (tilt, bend) = (less_weighted_mean(@tilt, widths), less_weighted_mean(@bend, widths))

  // With those weights the two shapes aren't orthogonal, so there are two equations to solve.
  var tilt_spread = 0.0, bend_spread = 0.0, overlap = 0.0, tilted = 0.0, bent = 0.0
  for at, width in widths {
    rise = F64(window[at].strip_rise(strip))
    tilt_spread += width * tilt[at] * tilt[at]
    bend_spread += width * bend[at] * bend[at]
    overlap += width * tilt[at] * bend[at]
    tilted += rise * tilt[at]
    bent += rise * bend[at]
  }

  determinant = tilt_spread * bend_spread - overlap * overlap
  grade = (tilted * bend_spread - bent * overlap) / determinant
  curve = (bent * tilt_spread - tilted * overlap) / determinant
  span = widths[end - 1..=end]
  mean_slope(window, strip)
    + grade * weighted_mean(tilt[end - 1..=end], span)
    + curve * weighted_mean(bend[end - 1..=end], span)
}

// Returns the line that the strips should hang from, so that the road as a whole is smoothest.
// Keeping its offset isn't enough, since an edge rises where a lane takes over its shoulder.
fn best_anchor(
  window: [Section],
  candidates: [Int],
  bumps: [List<F64>],
  lifts: [List<F64>],
) -> Int {
  // The anchor's lift is taken off every line's, so the best is the nearest to their mean excess.
  var excess = List.filled(bumps[0].size, 0.0)
  for line, lift in lifts {
    for at, bump in bumps[line] { excess[at] += (lift[at] - bump) / F64(lifts.size) }
  }

  // Lines with no change of width between them tie on that, and then their own bumps decide.
  candidates.min_by(line => (roughness(window, excess, lifts[line]), dot(bumps[line], bumps[line])))
    else panic("there's a candidate")
}

// Measures what a fit leaves by its grades, and by the changes in those. The end of a vertical
// curve leaves high but gentle bumps, which by height alone can hide a step. The changes show a
// sudden step best, and the grades show a gradual one on a worn road, so the two are multiplied.
fn roughness(window: [Section], values: [F64], fit: [F64]) -> F64 {
  var grades = 0.0, changes = 0.0, before = 0.0
  for at in 1..window.size {
    rise = (values[at] - fit[at]) - (values[at - 1] - fit[at - 1])
    grade = rise / F64(window[at].station - window[at - 1].station)
    grades += rise * grade
    if at > 1 { changes += (grade - before) * (grade - before) }
    before = grade
  }

  grades * changes
}

// Returns the part of a line's bumps that comes from swerving along one slope.
fn along_own_slope(swerve: [F64], bumps: [F64], steepest: F64) -> List<F64> {
  spread = dot(swerve, swerve)

  // Without a limit, a pothole that was surveyed 1 mm off its line would pass for a slope.
  slope = if spread == 0.0 { 0.0 } else { (dot(bumps, swerve) / spread).clamp(-steepest, steepest) }
  swerve.map(move => slope * move)
}

// Heights are taken from the line's first one, so that the datum can't affect the rounding.
fn weighted_height(window: [Section], weights: [F64], line: Int) -> F64 {
  datum = window[0].points[line].height
  var total = 0.0
  for at, section in window {
    total += weights[at] * F64(section.points[line].height - datum)
  }

  total
}

// Takes away the multiple of a shape that fits the values best.
fn less_shape(values: [F64], shape: [F64]) -> List<F64> {
  share = dot(values, shape) / dot(shape, shape)
  List.filled_by(values.size, at => values[at] - share * shape[at])
}

fn less(a: [F64], b: [F64]) -> List<F64> { List.filled_by(a.size, at => a[at] - b[at]) }

fn misfit(values: [F64], fit: [F64]) -> F64 {
  var total = 0.0
  for at, value in values { total += (value - fit[at]) * (value - fit[at]) }
  total
}

fn less_mean(values: [F64]) -> List<F64> {
  mean = values.sum() / F64(values.size)
  values.map(value => value - mean)
}

fn less_weighted_mean(values: [F64], weights: [F64]) -> List<F64> {
  mean = weighted_mean(values, weights)
  values.map(value => value - mean)
}

fn weighted_mean(values: [F64], weights: [F64]) -> F64 { dot(values, weights) / weights.sum() }

fn dot(a: [F64], b: [F64]) -> F64 {
  var total = 0.0
  for at, value in a { total += value * b[at] }
  total
}
