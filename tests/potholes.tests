// A pothole that's surveyed off its line may pass for a sideways slope.

import /src/road { Point }
import /src/samples { between, level_road, road_of, trend_rises }
import ./answers { whole_job }

test "a pothole that was surveyed a little off its line is still evened out" {
  var road = level_road(41)
  road.sections[20].points[0] = Point { offset: -4000 + each(-10, -1, 1, 10), height: 940 }
  expect trend_rises(road)[17..25].all(rises => rises[0].abs() <= 1)
}

// Returns how much of a 50 mm pothole stays in the new surface, if it's surveyed off its line.
fn pothole_depth_left(off_line: Int, has_curb: Bool) -> Int {
  var road = road_of(level_road(41).sections, 10)
  for edit section in road.sections {
    section.points = [Point { offset: 0, height: 1000 }, Point { offset: 4000, height: 900 }]
    (section.slopes, section.grinding) = ([between(-500, 0)], between(0, 0))
    if has_curb {
      section.points.push(Point { offset: 4200, height: 1050 })
      section.slopes.push(between(5000, 10_000))
    }
  }

  road.sections[20].points[0] = Point { offset: off_line, height: 950 }
  work = whole_job(road)
  work.depths[19][0].new_height - work.depths[20][0].new_height
}

test "a pothole that's surveyed off its line keeps as much of its depth as README.md says" {
  expect pothole_depth_left(0, each(false, true)) == 10
  expect pothole_depth_left(100, has_curb: false) == 13
  expect pothole_depth_left(20, has_curb: true) == 25
  expect pothole_depth_left(100, has_curb: true) == 50
}
