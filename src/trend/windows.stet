// Picks out the sections around a span, which are called its window, and measures them.

import /src/road { Road, Section }

// Returns the first and last of the sections that set the trend of the span before `end`. The
// window is centered on the span, except that it slides inward at the ends of the road.
pub fn window_around(road: Road, end: Int) -> (Int, Int) {
  sections = road.sections
  (road_start, road_end) = (sections[0].station, sections[sections.size - 1].station)
  length = min(road.smoothness.trend_length, road_end - road_start)
  centered = (sections[end - 1].station + sections[end].station - length).floor_div(2)
  start = centered.clamp(road_start, road_end - length)

  first = sections.partition_point(section => section.station < start)
  last = sections.partition_point(section => section.station <= start + length) - 1
  (min(first, end - 1), max(last, end))
}

pub fn keeps_offset(window: [Section], line: Int) -> Bool {
  start = window[0].points[line].offset
  window.all(section => section.points[line].offset == start)
}

// Returns the old road's mean slope across a strip, as a fraction.
pub fn mean_slope(sections: [Section], strip: Int) -> F64 {
  rise = sections.sum(section => section.strip_rise(strip))
  F64(rise) / F64(sections.sum(section => section.strip_width(strip)))
}

// Adds up a line's heights, each times its weight. They're taken from the line's first one, so that
// the datum can't affect the rounding.
pub fn weighted_height(window: [Section], weights: [F64], line: Int) -> F64 {
  datum = window[0].points[line].height
  var total = 0.0
  for at, section in window {
    total += weights[at] * F64(section.points[line].height - datum)
  }

  total
}
