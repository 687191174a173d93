// Works out the old road's trend, which is its hills and dips without its bumps.
//
// Around each span between two sections, a parabola is fitted to each line of points by least
// squares. Roads are designed from straight grades and parabolas, so that doesn't flatten either.

import ./accepted { is_accepted_section }
import ./road { Road, Section, rise_over, to_whole_mm }

// Returns how far the trend of each line rises from the section before, for each section. The
// first section's rises are 0.
pub fn trend_rises(road: Road) -> List<List<Int>> {
  claim result.size == road.sections.size
  claim every rises in result { rises.size == road.sections[0].points.size }

  line_count = road.sections[0].points.size
  drifts = List.filled_by(line_count, line => sideways_drift(road.sections, line))
  var trend: List<List<Int>> = [List.filled(line_count, 0)]

  // What's lost in rounding is carried to the next span, or a gentle grade would come out level.
  var carried = List.filled(line_count, 0.0)
  for end in 1..road.sections.size {
    (first, last) = window_around(road, end)
    window = road.sections[first..=last]

    // A parabola goes through any three points, so there's nothing to fit, or to round.
    if window.size < 4 {
      (before, after) = (road.sections[end - 1].points, road.sections[end].points)
      trend.push(List.filled_by(line_count, line => after[line].height - before[line].height))
      continue
    }

    weights = rise_weights(window, end - first)

    var rises = List<Int>()
    for line in 0..line_count {
      drift = drifts[line]
      exact = carried[line] + weighted_height(window, drift[first..=last], weights, line)

      // Halves always go up. If they went away from 0, a carried half would zigzag on level road.
      rise = (exact + 0.5).floor().to_int()
        else panic("a fit stays near the heights that it's fitted to")
      carried[line] = exact - F64(rise)
      rises.push(rise + drift[end] - drift[end - 1])
    }

    trend.push(rises)
  }

  trend
}

// Returns the height that a line has gained by each section just from moving sideways on the
// drainage slope. An edge drops where the road widens, and that isn't a bump to be evened out.
fn sideways_drift(sections: [Section], line: Int) -> List<Int> {
  claim result.size == max(sections.size, 1)
  claim every end in 1..sections.size {
    follows_ground(result[end] - result[end - 1], sections[end - 1], sections[end], line)
  }

  var drift: List<Int> = [0]
  for end in 1..sections.size {
    invariant drift.size == end

    (from, to) = (sections[end - 1].points[line].offset, sections[end].points[line].offset)

    // The ground that it crossed is a part of the section where it's farther out.
    wider = sections[if to.abs() > from.abs() { end } else { end - 1 }]
    rise = rise_over(to - from, slope_inside(wider, line))
    prove follows_ground(rise, sections[end - 1], sections[end], line) by {
      if is_accepted_section(wider) { offsets_increase(wider) }
    }

    drift.push(drift[end - 1] + rise)
  }

  drift
}

// Says that if a line crosses just one strip of the section where it's farther out, it rises by the
// middle of that strip's slopes.
spec fn follows_ground(rise: Int, before: Section, after: Section, line: Int) -> Bool {
  if not 0 <= line < min(before.points.size, after.points.size) { return true }
  (from, to) = (before.points[line].offset, after.points[line].offset)
  wider = if to.abs() > from.abs() { after } else { before }
  not is_accepted_section(wider) or every strip, slope in wider.slopes {
    if wider.points[strip].offset <= min(from, to)
        and max(from, to) <= wider.points[strip + 1].offset {
      rise == to_whole_mm((to - from) * ((slope.least + slope.most) / 2))
    }
  }
}

proof fn offsets_increase(section: Section) {
  require is_accepted_section(section)
  claim every at, point in section.points {
    every left in 0..at { section.points[left].offset < point.offset }
  }
}

// Returns the middle of the slopes allowed beside a point, on the center line's side if it has one.
fn slope_inside(section: Section, line: Int) -> Int {
  uses_left_strip = line == section.slopes.size or (line > 0 and section.points[line].offset > 0)
  slope = section.slopes[if uses_left_strip { line - 1 } else { line }]
  (slope.least + slope.most) / 2
}

// Returns the first and last of the sections that set the trend of the span before `end`. The
// window is centered on the span, except that it slides inward at the ends of the road.
fn window_around(road: Road, end: Int) -> (Int, Int) {
  sections = road.sections
  (road_start, road_end) = (sections[0].station, sections[sections.size - 1].station)
  length = min(road.smoothness.trend_length, road_end - road_start)
  centered = (sections[end - 1].station + sections[end].station - length).floor_div(2)
  start = centered.clamp(road_start, road_end - length)

  first = sections.partition_point(section => section.station < start)
  last = sections.partition_point(section => section.station <= start + length) - 1
  (min(first, end - 1), max(last, end))
}

// Returns how much each section's height adds to the fitted rise over the span before `end`. The
// fit is a sum of shapes that are orthogonal over these stations, so there's no system to solve.
fn rise_weights(window: [Section], end: Int) -> List<F64> {
  tilt = less_mean(window.map(section => F64(section.station - window[0].station)))
  tilt_share = (tilt[end] - tilt[end - 1]) / dot(tilt, tilt)

  squares = less_mean(tilt.map(x => x * x))
  skew = dot(squares, tilt) / dot(tilt, tilt)
  bend = List.filled_by(window.size, at => squares[at] - skew * tilt[at])
  bend_share = (bend[end] - bend[end - 1]) / dot(bend, bend)
  List.filled_by(window.size, at => tilt[at] * tilt_share + bend[at] * bend_share)
}

// Heights are taken from the line's first one, so that the datum can't affect the rounding.
fn weighted_height(window: [Section], drift: [Int], weights: [F64], line: Int) -> F64 {
  datum = window[0].points[line].height - drift[0]
  var total = 0.0
  for at, section in window {
    total += weights[at] * F64(section.points[line].height - drift[at] - datum)
  }

  total
}

fn less_mean(values: [F64]) -> List<F64> {
  mean = values.sum() / F64(values.size)
  values.map(value => value - mean)
}

fn dot(a: [F64], b: [F64]) -> F64 {
  var total = 0.0
  for at, value in a { total += value * b[at] }
  total
}
