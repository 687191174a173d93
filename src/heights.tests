import ./samples { between, level_road, total }

test "slopes and the tolerance become totals" {
  row = height_rows(level_road(2), [[0, 0, 0], [5, 0, -30]])[1]
  expect row.across == [total(0, 0), total(80, 120), total(-40, 40)]
  expect row.along == [total(-5, 15), total(-10, 10), total(-40, -20)]
}

// Returns the lowest height that's allowed at a point which is now at 1000.
fn lowest_allowed(fixed_height: Int?, is_tied: Bool = false) -> Int? {
  point = Point { offset: 0, height: 1000, fixed_height }
  allowed_heights(point, is_tied, between(0, 50), level_road(2).layers).lowest_from(0)
}

test "a fixed height is allowed only if grinding and layers can reach it" {
  expect lowest_allowed(none) == 990
  expect lowest_allowed(990) == 990 and lowest_allowed(1210) == 1210
  expect lowest_allowed(989) is none and lowest_allowed(1211) is none
}

test "a tied point is allowed just its old height, unless it's fixed at another" {
  expect lowest_allowed(none, is_tied: true) == 1000
  expect lowest_allowed(1000, is_tied: true) == 1000
  expect lowest_allowed(each(0, 999, 1001), is_tied: true) is none
}
