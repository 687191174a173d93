// Works out the old road's trend, which is its hills and dips without its bumps.
//
// Around each span between two sections, a parabola is fitted to each line of points by least
// squares. Roads are designed from straight grades and parabolas, so that doesn't flatten either,
// though it does round off the place where one meets the other.
//
// A line also gains or loses height by moving sideways, as an edge does where the road widens.
// That isn't a bump, but the survey doesn't say which is which. So trend/sideways.stet guesses, and
// its guess is added to the parabola's rise.

import ./road { Road }
import ./trend/parabola { Shapes }
import ./trend/sideways { sideways_rises, widening_rises }
import ./trend/windows { weighted_height, window_around }

// Says that a trend has a height for each line at each section.
pub spec fn has_every_height(trend: [List<Int>], road: Road) -> Bool {
  road.sections.size > 0
    and trend.size == road.sections.size
    and every heights in trend { heights.size == road.sections[0].points.size }
}

// Returns the height of each line's trend at each section, above its height at the first.
pub fn trend_heights(road: Road) -> List<List<Int>> {
  claim has_every_height(result, road)

  line_count = road.sections[0].points.size
  widenings = List.filled_by(road.sections.size - 1, span => widening_rises(road, span + 1))
  var trend: List<List<Int>> = [List.filled(line_count, 0)]

  // What's lost in rounding is carried to the next span, or a gentle grade would come out level.
  var carried = List.filled(line_count, 0.0)
  for end in 1..road.sections.size {
    (first, last) = window_around(road, end)
    window = road.sections[first..=last]
    shapes = Shapes.over(window) else {
      // With nothing to fit, the trend is the old surface, which needs no rounding.
      (before, after) = (road.sections[end - 1].points, road.sections[end].points)
      rises = List.filled_by(line_count, line => after[line].height - before[line].height)
      trend.push(List.filled_by(line_count, line => trend[end - 1][line] + rises[line]))
      continue
    }

    weights = shapes.rise_weights(end - first)
    sideways = sideways_rises(window, widenings[first..last], end - first, shapes)

    var heights = List<Int>()
    for line in 0..line_count {
      exact = carried[line] + weighted_height(window, weights, line) + sideways[line]

      // Halves always go up. If they went away from 0, a carried half would zigzag on level road.
      rise = (exact + 0.5).floor().to_int()
        else panic("a fit stays near the heights that it's fitted to")
      carried[line] = exact - F64(rise)
      heights.push(trend[end - 1][line] + rise)
    }

    trend.push(heights)
  }

  trend
}
