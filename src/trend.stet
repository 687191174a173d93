// Works out the old road's trend, which is its hills and dips without its bumps.
//
// Around each span between two sections, a parabola is fitted to each line of points by least
// squares. Roads are designed from straight grades and parabolas, so that doesn't flatten either,
// though it does round off the place where one meets the other.

import ./road { Road, Section }

// Returns how far the trend of each line rises from the section before, for each section. The
// first section's rises are 0.
pub fn trend_rises(road: Road) -> List<List<Int>> {
  claim result.size == road.sections.size
  claim every rises in result { rises.size == road.sections[0].points.size }

  line_count = road.sections[0].points.size
  var trend: List<List<Int>> = [List.filled(line_count, 0)]

  // What's lost in rounding is carried to the next span, or a gentle grade would come out level.
  var carried = List.filled(line_count, 0.0)
  for end in 1..road.sections.size {
    (first, last) = window_around(road, end)
    window = road.sections[first..=last]

    // A parabola goes through any three points, so there's nothing to fit, or to round.
    if window.size < 4 {
      (before, after) = (road.sections[end - 1].points, road.sections[end].points)
      trend.push(List.filled_by(line_count, line => after[line].height - before[line].height))
      continue
    }

    shapes = Shapes.over(window)
    weights = shapes.rise_weights(end - first)
    steepest = steepest_slope(window)

    var rises = List<Int>()
    for line in 0..line_count {
      exact = carried[line]
        + weighted_height(window, weights, line)
        + sideways_rise(window, end - first, line, shapes, steepest)

      // Halves always go up. If they went away from 0, a carried half would zigzag on level road.
      rise = (exact + 0.5).floor().to_int()
        else panic("a fit stays near the heights that it's fitted to")
      carried[line] = exact - F64(rise)
      rises.push(rise)
    }

    trend.push(rises)
  }

  trend
}

// Returns the first and last of the sections that set the trend of the span before `end`. The
// window is centered on the span, except that it slides inward at the ends of the road.
fn window_around(road: Road, end: Int) -> (Int, Int) {
  sections = road.sections
  (road_start, road_end) = (sections[0].station, sections[sections.size - 1].station)
  length = min(road.smoothness.trend_length, road_end - road_start)
  centered = (sections[end - 1].station + sections[end].station - length).floor_div(2)
  start = centered.clamp(road_start, road_end - length)

  first = sections.partition_point(section => section.station < start)
  last = sections.partition_point(section => section.station <= start + length) - 1
  (min(first, end - 1), max(last, end))
}

// A straight grade and a vertical curve, with a value for each section of a window. They're
// orthogonal to each other and to a level line, so fitting a parabola has no system to solve.
type Shapes { tilt: List<F64>, bend: List<F64> }

fn Shapes.over(window: [Section]) -> Shapes {
  (start, end) = (window[0].station, window[window.size - 1].station)
  tilt = less_mean(window.map(section => F64(section.station - start)))

  // This parabola is 0 at both ends. Any other can be so nearly straight at the stations that
  // taking away its tilt leaves mostly rounding error.
  arch = window.map(section => F64(section.station - start) * F64(end - section.station))
  Shapes { tilt, bend: less_shape(less_mean(arch), tilt) }
}

// Returns how much each section's height adds to the fitted rise over the span before `end`.
fn Shapes.rise_weights(self, end: Int) -> List<F64> {
  tilt_share = (@tilt[end] - @tilt[end - 1]) / dot(@tilt, @tilt)
  bend_share = (@bend[end] - @bend[end - 1]) / dot(@bend, @bend)
  List.filled_by(@tilt.size, at => @tilt[at] * tilt_share + @bend[at] * bend_share)
}

// Returns how far some values are from the parabola that fits them best.
fn Shapes.less_parabola(self, values: [F64]) -> List<F64> {
  less_shape(less_shape(less_mean(values), @tilt), @bend)
}

// Returns what moving sideways adds to a line's fitted rise over the span before `end`. An edge
// drops where the road widens, and that isn't a bump to be evened out. But a crown that shifts may
// stay level, so the slope that a line moves along is fitted to its heights too.
fn sideways_rise(window: [Section], end: Int, line: Int, shapes: Shapes, steepest: F64) -> F64 {
  // Most lines don't move, so this saves most of the work.
  start = window[0].points[line].offset
  if window.all(section => section.points[line].offset == start) { return 0.0 }

  // The parabola already follows a steady taper, so only the rest of the movement counts.
  swerve = shapes.less_parabola(window.map(section => F64(section.points[line].offset - start)))
  spread = dot(swerve, swerve)
  if spread == 0.0 { return 0.0 }

  // Without a limit, a pothole that was surveyed 1 mm off its line would pass for a slope.
  slope = (weighted_height(window, swerve, line) / spread).clamp(-steepest, steepest)
  slope * (swerve[end] - swerve[end - 1])
}

// Returns the old road's mean slope across its steepest strip, as a positive fraction.
fn steepest_slope(window: [Section]) -> F64 {
  var steepest = 0.0
  for strip in 0..window[0].points.size - 1 {
    rise = window.sum(section => section.points[strip + 1].height - section.points[strip].height)
    width = window.sum(section => section.strip_width(strip))
    steepest = max(steepest, F64(rise.abs()) / F64(width))
  }

  steepest
}

// Heights are taken from the line's first one, so that the datum can't affect the rounding.
fn weighted_height(window: [Section], weights: [F64], line: Int) -> F64 {
  datum = window[0].points[line].height
  var total = 0.0
  for at, section in window {
    total += weights[at] * F64(section.points[line].height - datum)
  }

  total
}

// Takes away the multiple of a shape that fits the values best.
fn less_shape(values: [F64], shape: [F64]) -> List<F64> {
  share = dot(values, shape) / dot(shape, shape)
  List.filled_by(values.size, at => values[at] - share * shape[at])
}

fn less_mean(values: [F64]) -> List<F64> {
  mean = values.sum() / F64(values.size)
  values.map(value => value - mean)
}

fn dot(a: [F64], b: [F64]) -> F64 {
  var total = 0.0
  for at, value in a { total += value * b[at] }
  total
}
