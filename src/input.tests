import ./samples { between, level_road }

test "a road needs two sections" {
  check_road(level_road(2))
  expect check_road(level_road(each(0, 1))) fails :too_few_sections
}

test "a station that's repeated, out of order or out of range is refused" {
  var road = level_road(3)
  road.sections[2].station = each(10_000, 9999, 10_000_000_001)
  expect check_road(road) fails :station(2)
}

test "a section with a point or a slope missing is refused" {
  var road = level_road(3)
  road.sections[1].slopes.truncate(1)
  expect check_road(road) fails :slope_count(1)
  road.sections[1].points.truncate(2)
  expect check_road(road) fails :point_count(1)
  road.sections[0].points.truncate(each(0, 1))
  expect check_road(road) fails :point_count(0)
}

test "an offset that's repeated, out of order or out of range is refused" {
  var road = level_road(3)
  road.sections[1].points[2].offset = each(0, -1, 1_000_001)
  expect check_road(road) fails :offset(Place { section: 1, index: 2 })
}

test "an old or a fixed height that's out of range is refused" {
  var road = level_road(3)
  height = each(10_000_001, Int.min_value())
  road.sections[2].points[1].fixed_height = height
  expect check_road(road) fails :height(Place { section: 2, index: 1 })
  road.sections[1].points[0].height = height
  expect check_road(road) fails :height(Place { section: 1, index: 0 })
}

test "a section's limits are refused if they're backward or out of range" {
  var road = level_road(3)
  road.sections[2].slopes[1] = each(between(-200, -300), between(-10_001, 0), between(0, 10_001))
  expect check_road(road) fails :slope(Place { section: 2, index: 1 })
  road.sections[1].grinding = each(between(-1, 50), between(50, 49), between(0, 1001))
  expect check_road(road) fails :grinding(1)
}

test "layers that can't be laid are refused" {
  road = level_road(2)
  layers = each(
    LayerLimits { ..road.layers, surface: between(0, 40) },
    LayerLimits { ..road.layers, leveling: between(80, 50) },
    LayerLimits { ..road.layers, max_leveling_layers: -1 },
    LayerLimits { ..road.layers, max_leveling_layers: 101 },
  )
  expect check_road(Road { ..road, layers }) fails :layers
}

test "smoothness needs a length and a tolerance" {
  var road = level_road(2)
  (road.smoothness.trend_length, road.smoothness.grade_tolerance) =
    each((0, 10), (1, -1), (1, 10_001))
  expect check_road(road) fails :smoothness
}

expect BadInput.height(Place { section: 4, index: 1 }).message()
  == "sections[4].points[1]: heights must be within 10000000 mm of 0"
