import ./heights { height_rows }
import ./samples { between, level_road }
import ./surface { lowest_plan }

// Fits a road to a level trend, and returns the grinding along its crown.
fn crown_grinding(road: Road) -> List<Int> {
  trend = List.filled(road.sections.size, List.filled(3, 0))
  rows = height_rows(road, trend)
  plan = lowest_plan(road, trend, rows, 0, rows.size - 1) else panic("the limits conflict")
  with_least_grinding(plan, 0, road, trend, rows).map(work => work[1].grinding)
}

test "a road in good shape is only ground where the caller demands it" {
  var road = level_road(4)
  expect crown_grinding(road) == [0, 0, 0, 0]
  road.sections[0].grinding = between(15, 50)
  expect crown_grinding(road) == [15, 5, 0, 0]
}

test "grinding tapers down to a bridge that stays at its old height" {
  var road = level_road(6)
  road.sections[5].points[1].fixed_height = 1100
  expect crown_grinding(road) == [0, 0, 10, 20, 30, 40]
}

test "a bump is ground just enough to be smooth" {
  var road = level_road(3)
  road.sections[1].points[1].height += 18
  expect crown_grinding(road) == [0, 8, 0]
}
