// A road that's already smooth, and drains, needs just the thinnest surface layer. These check that
// this still holds where its lines move sideways.

import random
import /resurfacing { estimate }
import /src/road { Point, Road }
import /src/samples {
  between, every_tie, level_road, materials, road_of, trend_rises, uneven_road, with_ties,
}
import ./answers { whole_job }

// Returns the most that any point is ground, and the most that any is filled.
fn deepest_work(road: Road) -> (Int, Int)? {
  :itemized(work) = estimate(road, [], materials)[0].outcome else return none
  points = work.depths.flat_map(section => section)
  grinding = try points.map(each => each.grinding).max()
  (grinding, try points.map(each => each.leveling.sum() + each.surface).max())
}

test "allowing a steeper slope doesn't add work where the road widens" {
  var road = level_road(40)
  steepest = each(300, 600, 2000, 10_000)
  for at, edit section in road.sections {
    section.slopes = [between(200, steepest), between(-steepest, -200)]
    if at >= 20 { section.points[2] = Point { offset: 7000, height: 925 } }
  }

  expect deepest_work(road) == (0, 40)
}

test "a level crown that moves sideways stays level" {
  var road = level_road(40)
  for at, edit section in road.sections {
    section.points[1].offset = if at < 20 { -500 } else { 500 }
  }

  expect deepest_work(road) == (0, 40)
}

test "a level road that moves away from the center line stays level" {
  var road = level_road(40)
  for edit section in road.sections[20..] {
    for edit point in section.points { point.offset += 3000 }
  }

  expect deepest_work(road) == (0, 40)
}

test "a shoulder drops with the lane that widens inside it, and not by its own steeper slope" {
  var road = level_road(40)
  for at, edit section in road.sections {
    if at >= 20 { section.points[2] = Point { offset: 7000, height: 925 } }
    lane = section.points[2]
    section.points.push(Point { offset: lane.offset + 2000, height: lane.height - 100 })
    section.slopes.push(between(-550, -450))
  }

  expect deepest_work(road) == (0, 40)
}

// These are the ways that a road's lines move. One strip widens, and pushes out the lines beyond
// it, or else some lines shift and keep their heights.
type Change = widens_left | widens_right | shifts

test "a smooth road is its own trend, wherever its lines move" (change: Change, seed: u64) {
  var rng = random.new(seed), station = 0
  var road = level_road(4 + rng.below(30))
  road.smoothness.trend_length = 1 + rng.below(300_000)

  // Lengths are in meters here, and slopes are in mm a meter. Each strip starts out 4 m wide.
  slopes = List.filled_by(4, _ => rng.below(161) - 80)
  (strip, first, count, left_edge) = (rng.below(4), rng.below(5), 1 + rng.below(5), -rng.below(20))
  for edit section in road.sections {
    station += 1 + rng.below(20)
    move = rng.below(4)
    section.station = 1000 * station
    section.slopes = List.filled(4, between(-1000, 1000))
    section.points = List.filled_by(5, line => {
      (moved, slope) = match change {
        :widens_left if line <= strip => (-move, slopes[strip])
        :widens_right if line > strip => (move, slopes[strip])
        :shifts if first <= line < first + count => (move, 0)
        else => (0, 0)
      }

      Point {
        offset: 1000 * (left_edge + 4 * line + moved),
        height: 30 * station - station * station + 4 * slopes[..line].sum() + moved * slope,
      }
    })
  }

  trend = trend_rises(road)
  for end in 1..trend.size {
    (before, after) = (road.sections[end - 1].points, road.sections[end].points)
    expect trend[end] == List.filled_by(5, line => after[line].height - before[line].height)
  }
}

// With the trend fixed, the claims on `estimate` show that a wider limit never costs more.
test "the trend doesn't depend on the limits, or on where the center line is" (seed: u64) {
  var rng = random.new(seed)
  var road = uneven_road(edit rng, 30)
  trend = trend_rises(road)

  shift = rng.below(40_000) - 20_000
  road.smoothness.grade_tolerance = rng.below(100)
  road.layers.max_leveling_layers = rng.below(10)
  for edit section in road.sections {
    section.slopes = List.filled_by(2, _ => between(-rng.below(10_000), rng.below(10_000)))
    section.grinding = between(0, rng.below(1000))
    section.points[rng.below(3)].fixed_height = rng.below(1000)
    for edit point in section.points { point.offset += shift }
  }

  for ties in every_tie { expect trend_rises(with_ties(road, ties)) == trend }
}

// Returns how much of a 50 mm pothole stays in the new surface, if it's surveyed off its line.
fn pothole_depth_left(off_line: Int, has_curb: Bool) -> Int {
  var road = road_of(level_road(41).sections, 10)
  for edit section in road.sections {
    section.points = [Point { offset: 0, height: 1000 }, Point { offset: 4000, height: 900 }]
    (section.slopes, section.grinding) = ([between(-500, 0)], between(0, 0))
    if has_curb {
      section.points.push(Point { offset: 4200, height: 1050 })
      section.slopes.push(between(5000, 10_000))
    }
  }

  road.sections[20].points[0] = Point { offset: off_line, height: 950 }
  work = whole_job(road)
  work.depths[19][0].new_height - work.depths[20][0].new_height
}

test "a pothole that's surveyed off its line keeps as much of its depth as README.md says" {
  expect pothole_depth_left(0, each(false, true)) == 10
  expect pothole_depth_left(100, has_curb: false) == 13
  expect pothole_depth_left(20, has_curb: true) == 25
  expect pothole_depth_left(100, has_curb: true) == 50
}
