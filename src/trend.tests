// Changes of width are tested in tests/widths.tests, and points that are surveyed off their lines
// in tests/potholes.tests.

import random
import ./samples { between, every_tie, level_road, trend_rises, uneven_road, with_ties }

// Returns the trend of a line that has these heights at these stations. Lengths are in meters.
fn trend_of(stations: [Int], heights: [Int], trend_length: Int) -> List<Int> {
  var road = level_road(stations.size)
  road.smoothness.trend_length = trend_length * 1000
  for at, station in stations {
    road.sections[at].station = station * 1000
    road.sections[at].points[0].height = heights[at]
  }

  trend_rises(road).map(rises => rises[0])
}

test "a straight grade and a vertical curve are kept, however the sections are spaced" {
  stations = [0, 7, 10, 24, 30, 31, 45, 60, 62, 80]
  curvature = each(0, 1, -2)
  heights = stations.map(x => 30 * x + curvature * x * x)
  rises = trend_of(stations, heights, each(1, 30, 50, 1000))
  for at in 1..stations.size { expect rises[at] == heights[at] - heights[at - 1] }
}

test "five evenly spaced heights get the textbook smoothing" {
  // Savitzky and Golay's weights for five points are -3, 12, 17, 12 and -3, over 35.
  expect trend_of([0, 10, 20, 30, 40], [0, 0, 35, 0, 0], 40) == [0, 15, 5, -5, -15]
}

test "the trend runs level across a pothole, and has no kink anywhere else" {
  heights = List.filled_by(41, at => if at == 20 { -60 } else { 0 })
  rises = trend_of(List.filled_by(41, at => at * 5), heights, 100)
  expect rises[17..25].all(rise => rise == 0)
  for at in 2..rises.size { expect (rises[at] - rises[at - 1]).abs() <= 2 }
}

test "a grade of less than 1 mm a span isn't rounded away" {
  rises = trend_of(List.filled_by(301, at => at), List.filled_by(301, at => at / 3), 30)
  expect rises.sum() == 100
}

test "with fewer than four sections the trend is the old surface, however they're spaced" {
  var road = level_road(3)
  road.smoothness.trend_length = Int.max_value()
  for at, station in each(
    [0, 1, 10_000_000_000],
    [-10_000_000_000, 9_999_999_998, 10_000_000_000],
  ) {
    road.sections[at].station = station
  }

  road.sections[1].points[0].height += 9_000_000
  expect trend_rises(road).map(rises => rises[0]) == [0, 9_000_000, -9_000_000]
}

test "a straight grade is kept between two pairs of sections that are far apart" {
  var road = level_road(4)
  road.smoothness.trend_length = Int.max_value()
  for at, station in [-10_000_000_000, -9_999_999_999, 9_999_999_999, 10_000_000_000] {
    road.sections[at].station = station
    road.sections[at].points[0].height = station.sign() * 9_000_000
  }

  expect trend_rises(road).map(rises => rises[0]) == [0, 0, 18_000_000, 0]
}

test "a straight grade is kept, with spans of any length that's accepted" (seed: u64) {
  var rng = random.new(seed), station = -10_000_000_000
  var road = level_road(4 + rng.below(5))
  road.smoothness.trend_length = Int.max_value()
  (gap, scale) = (rng.below(road.sections.size - 1), 1000.pow(rng.below(3)))
  for at, edit section in road.sections {
    section.station = station
    section.points[0].height = station.floor_div(1000)
    station += 1 + 1000 * rng.below(if at == gap { 13_000_000 } else { scale })
  }

  trend = trend_rises(road)
  for end in 1..trend.size {
    rise = road.sections[end].points[0].height - road.sections[end - 1].points[0].height
    expect trend[end][0] == rise
  }
}

test "half a mm that's left over from rounding doesn't disturb a trend that's the old surface" {
  // The first four sections are fitted together, and the others are too far apart for that.
  heights = [0, each(0..20), each(0..20), 0, 7, 3, 3, 9]
  rises = trend_of([0, 10, 20, 30, 130, 230, 330, 430], heights, each(30, 40, 60))
  expect rises[4..] == [7, -4, 0, 6]
}

test "half a mm that's left over from rounding doesn't make a level road's trend zigzag" {
  heights = [0, each(0..20), each(0..20)] + List.filled(9, 0)
  rises = trend_of(List.filled_by(12, at => at * 10), heights, 30)
  expect rises[5..].all(rise => rise == 0)
}

// With the trend fixed, the claims on `estimate` show that a wider limit never costs more.
test "the trend doesn't depend on the limits, or on where the center line is" (seed: u64) {
  var rng = random.new(seed)
  var road = uneven_road(edit rng, 30)
  trend = trend_rises(road)

  shift = rng.below(40_000) - 20_000
  road.smoothness.grade_tolerance = rng.below(100)
  road.layers.max_leveling_layers = rng.below(10)
  for edit section in road.sections {
    section.slopes = List.filled_by(2, _ => between(-rng.below(10_000), rng.below(10_000)))
    section.grinding = between(0, rng.below(1000))
    section.points[rng.below(3)].fixed_height = rng.below(1000)
    for edit point in section.points { point.offset += shift }
  }

  for ties in every_tie { expect trend_rises(with_ties(road, ties)) == trend }
}
