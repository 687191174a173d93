// A road that's already smooth, and drains, needs just the thinnest surface layer. These check that
// this still holds where its lines move sideways.

import /resurfacing { estimate }
import /src/road { Point, Road }
import /src/samples { between, level_road, materials }

// Returns the most that any point is ground, and the most that any is filled.
fn deepest_work(road: Road) -> (Int, Int)? {
  :itemized(work) = estimate(road, [], materials)[0].outcome else return none
  points = work.depths.flat_map(section => section)
  grinding = try points.map(each => each.grinding).max()
  (grinding, try points.map(each => each.leveling.sum() + each.surface).max())
}

test "allowing a steeper slope doesn't add work where the road widens" {
  var road = level_road(40)
  steepest = each(300, 600, 2000, 10_000)
  for at, edit section in road.sections {
    section.slopes = [between(200, steepest), between(-steepest, -200)]
    if at >= 20 { section.points[2] = Point { offset: 7000, height: 925 } }
  }

  expect deepest_work(road) == (0, 40)
}

test "a level crown that moves sideways stays level" {
  var road = level_road(40)
  for at, edit section in road.sections {
    section.points[1].offset = if at < 20 { -500 } else { 500 }
  }

  expect deepest_work(road) == (0, 40)
}

test "a level road that moves away from the center line stays level" {
  var road = level_road(40)
  for edit section in road.sections[20..] {
    for edit point in section.points { point.offset += 3000 }
  }

  expect deepest_work(road) == (0, 40)
}

test "a shoulder drops with the lane that widens inside it, and not by its own steeper slope" {
  var road = level_road(40)
  for at, edit section in road.sections {
    if at >= 20 { section.points[2] = Point { offset: 7000, height: 925 } }
    lane = section.points[2]
    section.points.push(Point { offset: lane.offset + 2000, height: lane.height - 100 })
    section.slopes.push(between(-550, -450))
  }

  expect deepest_work(road) == (0, 40)
}
