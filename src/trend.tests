import random
import ./road { Point }
import ./samples { between, level_road, trend_rises }

// Returns the trend of a line that has these heights at these stations. Lengths are in meters.
fn trend_of(stations: [Int], heights: [Int], trend_length: Int) -> List<Int> {
  var road = level_road(stations.size)
  road.smoothness.trend_length = trend_length * 1000
  for at, station in stations {
    road.sections[at].station = station * 1000
    road.sections[at].points[0].height = heights[at]
  }

  trend_rises(road).map(rises => rises[0])
}

test "a straight grade and a vertical curve are kept, however the sections are spaced" {
  stations = [0, 7, 10, 24, 30, 31, 45, 60, 62, 80]
  curvature = each(0, 1, -2)
  heights = stations.map(x => 30 * x + curvature * x * x)
  rises = trend_of(stations, heights, each(1, 30, 50, 1000))
  for at in 1..stations.size { expect rises[at] == heights[at] - heights[at - 1] }
}

test "five evenly spaced heights get the textbook smoothing" {
  // Savitzky and Golay's weights for five points are -3, 12, 17, 12 and -3, over 35.
  expect trend_of([0, 10, 20, 30, 40], [0, 0, 35, 0, 0], 40) == [0, 15, 5, -5, -15]
}

test "the trend runs level across a pothole, and has no kink anywhere else" {
  heights = List.filled_by(41, at => if at == 20 { -60 } else { 0 })
  rises = trend_of(List.filled_by(41, at => at * 5), heights, 100)
  expect rises[17..25].all(rise => rise == 0)
  for at in 2..rises.size { expect (rises[at] - rises[at - 1]).abs() <= 2 }
}

test "a grade of less than 1 mm a span isn't rounded away" {
  rises = trend_of(List.filled_by(301, at => at), List.filled_by(301, at => at / 3), 30)
  expect rises.sum() == 100
}

test "where the road suddenly widens, the edges' trends drop with the drainage slope" {
  var road = level_road(8)
  for at in 3..5 {
    road.sections[at].points[0] = Point { offset: -7000, height: 925 }
    road.sections[at].points[2] = Point { offset: 6000, height: 950 }
  }

  trend = trend_rises(road)
  expect trend.map(rises => rises[0]) == [0, 0, 0, -75, 0, 75, 0, 0]
  expect trend.map(rises => rises[1]) == [0, 0, 0, 0, 0, 0, 0, 0]
  expect trend.map(rises => rises[2]) == [0, 0, 0, -50, 0, 50, 0, 0]
}

test "an inner line that moves sideways follows the strip that widens" {
  // Each lane falls 2% from the crown, and each shoulder falls 5% from its lane.
  var road = level_road(8)
  for at, edit section in road.sections {
    lane = if 3 <= at < 5 { 4500 } else { 3500 }
    (lane_edge, edge) = (-lane / 50, -lane / 50 - 100)
    section.points = [
      (-lane - 2000, edge),
      (-lane, lane_edge),
      (0, 0),
      (lane, lane_edge),
      (lane + 2000, edge),
    ].map(((offset, height)) => Point { offset, height })
    section.slopes = [500, 200, -200, -500].map(slope => between(slope - 50, slope + 50))
  }

  line = each(1, 3)
  expect trend_rises(road).map(rises => rises[line]) == [0, 0, 0, -20, 0, 20, 0, 0]
}

test "on a road that's all to one side of the center line, either edge drops where it widens" {
  (shift, line, widening) = (each(5000, -5000), each(0, 2), 800)
  var road = level_road(8)
  road.sections[3].points[line].offset += (line - 1) * widening
  road.sections[3].points[line].height -= 20
  for edit section in road.sections {
    for edit point in section.points { point.offset += shift }
  }

  expect trend_rises(road).map(rises => rises[line]) == [0, 0, 0, -20, 20, 0, 0, 0]
}

test "a pothole that was surveyed a little off its line is still evened out" {
  var road = level_road(41)
  road.sections[20].points[0] = Point { offset: -4000 + each(-10, -1, 1, 10), height: 940 }
  expect trend_rises(road)[17..25].all(rises => rises[0].abs() <= 1)
}

test "with fewer than four sections the trend is the old surface, however they're spaced" {
  var road = level_road(3)
  road.smoothness.trend_length = Int.max_value()
  for at, station in each(
    [0, 1, 10_000_000_000],
    [-10_000_000_000, 9_999_999_998, 10_000_000_000],
  ) {
    road.sections[at].station = station
  }

  road.sections[1].points[0].height += 9_000_000
  expect trend_rises(road).map(rises => rises[0]) == [0, 9_000_000, -9_000_000]
}

test "a straight grade is kept between two pairs of sections that are far apart" {
  var road = level_road(4)
  road.smoothness.trend_length = Int.max_value()
  for at, station in [-10_000_000_000, -9_999_999_999, 9_999_999_999, 10_000_000_000] {
    road.sections[at].station = station
    road.sections[at].points[0].height = station.sign() * 9_000_000
  }

  expect trend_rises(road).map(rises => rises[0]) == [0, 0, 18_000_000, 0]
}

test "a straight grade is kept, with spans of any length that's accepted" (seed: u64) {
  var rng = random.new(seed), station = -10_000_000_000
  var road = level_road(4 + rng.below(5))
  road.smoothness.trend_length = Int.max_value()
  (gap, scale) = (rng.below(road.sections.size - 1), 1000.pow(rng.below(3)))
  for at, edit section in road.sections {
    section.station = station
    section.points[0].height = station.floor_div(1000)
    station += 1 + 1000 * rng.below(if at == gap { 13_000_000 } else { scale })
  }

  trend = trend_rises(road)
  for end in 1..trend.size {
    rise = road.sections[end].points[0].height - road.sections[end - 1].points[0].height
    expect trend[end][0] == rise
  }
}

test "half a mm that's left over from rounding doesn't disturb a trend that's the old surface" {
  // The first four sections are fitted together, and the others are too far apart for that.
  heights = [0, each(0..20), each(0..20), 0, 7, 3, 3, 9]
  rises = trend_of([0, 10, 20, 30, 130, 230, 330, 430], heights, each(30, 40, 60))
  expect rises[4..] == [7, -4, 0, 6]
}

test "half a mm that's left over from rounding doesn't make a level road's trend zigzag" {
  heights = [0, each(0..20), each(0..20)] + List.filled(9, 0)
  rises = trend_of(List.filled_by(12, at => at * 10), heights, 30)
  expect rises[5..].all(rise => rise == 0)
}
