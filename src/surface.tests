import ./heights { height_rows }
import ./samples { level_road }

// Fits a road to a level trend, and returns the new heights of one line.
fn lowest_line(road: Road, line: Int) -> List<Int>? {
  trend = List.filled(road.sections.size, List.filled(3, 0))
  plan = try lowest_plan(road, trend, height_rows(road, trend), 0, road.sections.size - 1)
  plan.map(work => work[line].new_height)
}

test "the lowest surface is a thin layer over the deepest grinding" {
  expect lowest_line(level_road(2), 1) == some([1090, 1090])
}

test "the surface ramps up to a fixed height from both sides, and takes the edges with it" {
  var road = level_road(7)
  road.sections[3].points[1].fixed_height = 1125
  expect lowest_line(road, 1) == some([1095, 1105, 1115, 1125, 1115, 1105, 1095])
  expect lowest_line(road, each(0, 2)) == some([990, 990, 995, 1005, 995, 990, 990])
}

test "there's no plan if the ramp between two fixed heights would be too steep" {
  var road = level_road(3)
  road.sections[0].points[1].fixed_height = 1100
  road.sections[2].points[1].fixed_height = 1120
  expect lowest_line(road, 1) == some([1100, 1110, 1120])
  road.sections[2].points[1].fixed_height = 1121
  expect lowest_line(road, 1) is none
}
