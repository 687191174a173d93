import ./samples { level_road }

// Returns the trend of a line that has these heights at these stations. Lengths are in meters.
fn trend_of(stations: [Int], heights: [Int], trend_length: Int) -> List<Int> {
  var road = level_road(stations.size)
  road.smoothness.trend_length = trend_length * 1000
  for at, station in stations {
    road.sections[at].station = station * 1000
    road.sections[at].points[0].height = heights[at]
  }

  trend_rises(road).map(rises => rises[0])
}

test "a straight grade and a vertical curve are kept, however the sections are spaced" {
  stations = [0, 7, 10, 24, 30, 31, 45, 60, 62, 80]
  curvature = each(0, 1, -2)
  heights = stations.map(x => 30 * x + curvature * x * x)
  rises = trend_of(stations, heights, each(1, 30, 50, 1000))
  for at in 1..stations.size { expect rises[at] == heights[at] - heights[at - 1] }
}

test "five evenly spaced heights get the textbook smoothing" {
  // Savitzky and Golay's weights for five points are -3, 12, 17, 12 and -3, over 35.
  expect trend_of([0, 10, 20, 30, 40], [0, 0, 35, 0, 0], 40) == [0, 15, 5, -5, -15]
}

test "the trend runs level across a pothole, and has no kink anywhere else" {
  heights = List.filled_by(41, at => if at == 20 { -60 } else { 0 })
  rises = trend_of(List.filled_by(41, at => at * 5), heights, 100)
  expect rises[17..25].all(rise => rise == 0)
  for at in 2..rises.size { expect (rises[at] - rises[at - 1]).abs() <= 2 }
}

test "a grade of less than 1 mm a span isn't rounded away" {
  rises = trend_of(List.filled_by(301, at => at), List.filled_by(301, at => at / 3), 30)
  expect rises.sum() == 100
}

test "where the road suddenly widens, the edges' trends drop with the drainage slope" {
  var road = level_road(8)
  for at in 3..5 {
    road.sections[at].points[0] = road.Point { offset: -7000, height: 925 }
    road.sections[at].points[2] = road.Point { offset: 6000, height: 950 }
  }

  trend = trend_rises(road)
  expect trend.map(rises => rises[0]) == [0, 0, 0, -75, 0, 75, 0, 0]
  expect trend.map(rises => rises[1]) == [0, 0, 0, 0, 0, 0, 0, 0]
  expect trend.map(rises => rises[2]) == [0, 0, 0, -50, 0, 50, 0, 0]
}
