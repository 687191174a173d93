const limits = LayerLimits {
  surface: Range { least: 30, most: 40 },
  leveling: Range { least: 50, most: 80 },
  max_leveling_layers: 3,
}

// Returns the grinding, leveling and surface that raise a point by `lift`.
fn depths(lift: Int, least_grinding: Int, most_grinding: Int) -> (Int, List<Int>, Int) {
  work = treat(1000, 1000 + lift, Range { least: least_grinding, most: most_grinding }, limits)
  (work.grinding, work.leveling, work.surface)
}

test "a point that stays low is ground to make room for the surface layer" {
  expect depths(0, 0, 50) == (30, [], 30)
  expect depths(-20, 0, 50) == (50, [], 30)
}

test "a point isn't ground more than it has to be" {
  expect depths(35, 0, 50) == (0, [], 35)
  expect depths(35, 5, 50) == (5, [], 40)
}

test "a fill that's too thick for one layer and too thin for two is made deeper by grinding" {
  expect depths(41, 0, 50) == (39, [50], 30)
}

test "without enough grinding, that height can't be reached" {
  expect reachable_heights(1000, Range { least: 0, most: 10 }, limits).lowest_from(1041) == 1070
}

test "a deep fill is divided evenly among the fewest layers" {
  expect depths(120, 0, 0) == (0, [80], 40)
  expect depths(131, 0, 0) == (0, [51, 50], 30)
  expect depths(203, 0, 0) == (0, [58, 58, 57], 30)
  expect depths(280, 0, 0) == (0, [80, 80, 80], 40)
}
