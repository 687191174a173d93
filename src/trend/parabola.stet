// Fits a parabola to the sections of a window, by least squares.

import /src/road { Section }
import ./series { dot, less_mean, less_shape, less_weighted_mean, weighted_mean }
import ./windows { mean_slope }

// A straight grade and a vertical curve, with a value for each section of a window. They're
// orthogonal to each other and to a level line, so fitting a parabola has no system to solve. A
// spread is the sum of a shape's squares.
pub type Shapes { tilt: List<F64>, bend: List<F64>, tilt_spread: F64, bend_spread: F64 }

// Returns none if there's nothing to fit, since a parabola goes through any three points.
pub fn Shapes.over(window: [Section]) -> Shapes? {
  if window.size <= 3 { return none }

  (start, end) = (window[0].station, window[window.size - 1].station)
  tilt = less_mean(window.map(section => F64(section.station - start)))

  // This parabola is 0 at both ends. Any other can be so nearly straight at the stations that
  // taking away its tilt leaves mostly rounding error.
  arch = window.map(section => F64(section.station - start) * F64(end - section.station))
  bend = less_shape(less_mean(arch), tilt)
  Shapes { tilt, bend, tilt_spread: dot(tilt, tilt), bend_spread: dot(bend, bend) }
}

// Returns how much each section's height adds to the fitted rise over the span before `end`.
pub fn Shapes.rise_weights(self, end: Int) -> List<F64> {
  tilt_share = (@tilt[end] - @tilt[end - 1]) / @tilt_spread
  bend_share = (@bend[end] - @bend[end - 1]) / @bend_spread
  List.filled_by(@tilt.size, at => @tilt[at] * tilt_share + @bend[at] * bend_share)
}

// Returns how far a measure of each section is from the parabola that fits it best.
pub fn Shapes.departures(self, measure: fn(Int) -> F64) -> List<F64> {
  datum = measure(0)
  var values = List.filled_by(@tilt.size, at => measure(at) - datum)

  // Where lines move, much of a call's time is spent here, so the sums share one pass.
  var total = 0.0, tilted = 0.0, bent = 0.0
  for at, value in values {
    total += value
    tilted += value * @tilt[at]
    bent += value * @bend[at]
  }

  (mean, grade, curve) = (total / F64(values.size), tilted / @tilt_spread, bent / @bend_spread)
  for at, edit value in values { value -= mean + grade * @tilt[at] + curve * @bend[at] }
  values
}

// Returns a strip's slope in the span before `end`, as a fraction. The slope at those two sections
// may be a dip's, and the mean slope is far off where a curve is banked, so this fits a parabola to
// its slopes. A narrow strip says little about its slope, so each section counts for its width.
pub fn Shapes.strip_slope(self, window: [Section], strip: Int, end: Int) -> F64 {
  widths = window.map(section => F64(section.strip_width(strip)))
  (tilt, bend) = (less_weighted_mean(@tilt, widths), less_weighted_mean(@bend, widths))

  // With those weights the two shapes aren't orthogonal, so there are two equations to solve.
  var tilt_spread = 0.0, bend_spread = 0.0, overlap = 0.0, tilted = 0.0, bent = 0.0
  for at, width in widths {
    rise = F64(window[at].strip_rise(strip))
    tilt_spread += width * tilt[at] * tilt[at]
    bend_spread += width * bend[at] * bend[at]
    overlap += width * tilt[at] * bend[at]
    tilted += rise * tilt[at]
    bent += rise * bend[at]
  }

  determinant = tilt_spread * bend_spread - overlap * overlap
  grade = (tilted * bend_spread - bent * overlap) / determinant
  curve = (bent * tilt_spread - tilted * overlap) / determinant
  span = widths[end - 1..=end]
  mean_slope(window, strip)
    + grade * weighted_mean(tilt[end - 1..=end], span)
    + curve * weighted_mean(bend[end - 1..=end], span)
}
