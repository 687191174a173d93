// Tests of roads whose strips change width, or whose lines shift sideways. Every such test belongs
// here, whether it looks at the trend or at the estimate.

import random
import /resurfacing { Work }
import /src/quantities { Amount }
import /src/road { Point, Road }
import /src/samples { between, level_road, trend_rises, with_grinding }
import /src/trend { trend_heights }
import ./answers { fill_of, outcome_of, whole_job }
import ./strips { banked, lane_and_shoulder, over_crest, sound_road, taken_over }

fn expect_own_trend(road: Road) {
  trend = trend_rises(road)
  for end in 1..trend.size {
    (before, after) = (road.sections[end - 1].points, road.sections[end].points)
    rises = List.filled_by(after.size, line => after[line].height - before[line].height)
    expect trend[end] == rises
  }
}

fn is_just_surface(work: Work) -> Bool {
  work.depths
    .flat_map(section => section)
    .all(each => each.grinding == 0 and each.leveling.is_empty() and each.surface == 40)
}

fn expect_like_grinding(work: Work, other: Work) {
  for at, section in work.depths {
    for line, each in section {
      expect (each.grinding - other.depths[at][line].grinding).abs() <= 2
    }
  }
}

// On a level road, a change of width stays in the trend and adds no work.

test "where the road suddenly widens, the edges' trends drop with the drainage slope" {
  var road = level_road(8)
  for at in 3..5 {
    road.sections[at].points[0] = Point { offset: -7000, height: 925 }
    road.sections[at].points[2] = Point { offset: 6000, height: 950 }
  }

  trend = trend_rises(road)
  expect trend.map(rises => rises[0]) == [0, 0, 0, -75, 0, 75, 0, 0]
  expect trend.map(rises => rises[1]) == [0, 0, 0, 0, 0, 0, 0, 0]
  expect trend.map(rises => rises[2]) == [0, 0, 0, -50, 0, 50, 0, 0]
}

test "an inner line that moves sideways follows the strip that widens" {
  // Each lane falls 2% from the crown, and each shoulder falls 5% from its lane.
  var road = level_road(8)
  for at, edit section in road.sections {
    lane = if 3 <= at < 5 { 4500 } else { 3500 }
    (lane_edge, edge) = (-lane / 50, -lane / 50 - 100)
    section.points = [
      (-lane - 2000, edge),
      (-lane, lane_edge),
      (0, 0),
      (lane, lane_edge),
      (lane + 2000, edge),
    ].map(((offset, height)) => Point { offset, height })
    section.slopes = [500, 200, -200, -500].map(slope => between(slope - 50, slope + 50))
  }

  line = each(1, 3)
  expect trend_rises(road).map(rises => rises[line]) == [0, 0, 0, -20, 0, 20, 0, 0]
}

test "on a road that's all to one side of the center line, either edge drops where it widens" {
  (shift, line, widening) = (each(5000, -5000), each(0, 2), 800)
  var road = level_road(8)
  road.sections[3].points[line].offset += (line - 1) * widening
  road.sections[3].points[line].height -= 20
  for edit section in road.sections {
    for edit point in section.points { point.offset += shift }
  }

  expect trend_rises(road).map(rises => rises[line]) == [0, 0, 0, -20, 20, 0, 0, 0]
}

test "allowing a steeper slope doesn't add work where the road widens" {
  var road = level_road(40)
  steepest = each(300, 600, 2000, 10_000)
  for at, edit section in road.sections {
    section.slopes = [between(200, steepest), between(-steepest, -200)]
    if at >= 20 { section.points[2] = Point { offset: 7000, height: 925 } }
  }

  expect is_just_surface(whole_job(road))
}

test "a level crown that moves sideways stays level" {
  var road = level_road(40)
  for at, edit section in road.sections {
    section.points[1].offset = if at < 20 { -500 } else { 500 }
  }

  expect is_just_surface(whole_job(road))
}

test "a level road that moves away from the center line stays level" {
  var road = level_road(40)
  for edit section in road.sections[20..] {
    for edit point in section.points { point.offset += 3000 }
  }

  expect is_just_surface(whole_job(road))
}

test "a shoulder drops with the lane that widens inside it, and not by its own steeper slope" {
  var road = level_road(40)
  for at, edit section in road.sections {
    if at >= 20 { section.points[2] = Point { offset: 7000, height: 925 } }
    lane = section.points[2]
    section.points.push(Point { offset: lane.offset + 2000, height: lane.height - 100 })
    section.slopes.push(between(-550, -450))
  }

  expect is_just_surface(whole_job(road))
}

fn both_widen(at: Int) -> (Int, Int) {
  (if at <= 25 { 3600 } else { 6600 }, if at <= 30 { 1000 } else { 2500 })
}

fn turning_lane(at: Int) -> (Int, Int) {
  lane = 3600 + 1000 * (at - 25).clamp(0, 3)
  (lane, 7100 - lane)
}

test "a lane and then its shoulder widen" {
  work = whole_job(lane_and_shoulder(both_widen))
  expect is_just_surface(work)
  expect work.quantities.surface == Amount { kilograms: 423_750, truckloads: 22 }
}

test "a turning lane takes over the shoulder" {
  work = whole_job(lane_and_shoulder(turning_lane))
  expect is_just_surface(work)
  expect work.quantities.surface == Amount { kilograms: 426_000, truckloads: 22 }
}

test "a dip between two widenings is evened out" {
  var road = with_grinding(lane_and_shoulder(both_widen), 0, 0)
  road.sections[28].points[2].height = 778
  dip = whole_job(road).depths[28][2]
  expect fill_of(dip) >= 55
}

test "a dip is evened out on any line, anywhere near a change of width" {
  var road =
    with_grinding(each(lane_and_shoulder(both_widen), lane_and_shoulder(turning_lane)), 0, 0)
  (at, line) = (each(18..38), each(0..3))
  road.sections[at].points[line].height -= 30
  dip = whole_job(road).depths[at][line]
  expect fill_of(dip) >= 60
}

// Near a crest or a banked curve, it costs about what a constant width does.

test "a shoulder that widens just before a crest is ground as at a constant width" {
  (work, wide) = (whole_job(over_crest(10_000, 180)), whole_job(over_crest(10_000, -1)))
  expect work.quantities.surface.kilograms == 338_250 and work.quantities.leveling.is_empty()
  expect 3000 < wide.quantities.millings.kilograms < 4000
  expect_like_grinding(work, wide)
}

test "it gets a quantity if it widens where the curve begins, too" {
  expect outcome_of(over_crest(10_000, each(190, 200, 210))) is :itemized(_)
}

test "a shoulder that widens within 1 m, near a crest, gets no step" {
  road = over_crest(1000, 180, slack: 200)
  work = whole_job(road)
  for at in 178..=183 {
    for line, point in road.sections[at].points {
      expect work.depths[at][line].new_height == point.height + 40
    }
  }

  expect work.quantities.surface.kilograms == 338_925
  expect 2250 < work.quantities.millings.kilograms < 2350
}

test "a shoulder that narrows on a banked curve gets a quantity" {
  expect outcome_of(banked(10_000, meters => if meters <= 260 { 2500 } else { 1000 }))
    is :itemized(_)
}

test "so does one that widens or narrows anywhere near the curve, at once or by degrees" {
  (spacing, taper, is_widening) = (each(10_000, 5000), each(5, 30), each(false, true))
  for start in 150..350 by 10 {
    road = banked(spacing, meters => {
      change = 1500 * (meters - start).clamp(0, taper) / taper
      if is_widening { 1000 + change } else { 2500 - change }
    })

    expect outcome_of(road) is :itemized(_)
  }
}

// The edge keeps its offset just as the crown does, but it's the edge that has a step.
test "a lane that takes over its shoulder near a crest is ground as at a constant width" {
  (spacing, gain) = (each(10_000, 5000), each(1000, 3000))
  constant = whole_job(over_crest(spacing, -1))
  for start in 150..450 by 10 {
    road = taken_over(spacing, meters => if meters <= start { 0 } else { gain })
    expect_like_grinding(whole_job(road), constant)
  }
}

test "one that takes it over by degrees, just where the crest begins, gets a quantity" {
  work = whole_job(taken_over(10_000, meters => 100 * (meters - 180).clamp(0, 30)))
  expect work.quantities.surface.kilograms == 426_000 and work.quantities.leveling.is_empty()
}

test "a dip near a widening on a crest is evened out" {
  var road = with_grinding(over_crest(10_000, 180), 0, 0)
  (at, line) = (each(14..24), each(0..3))
  road.sections[at].points[line].height -= 40
  dip = whole_job(road).depths[at][line]
  expect fill_of(dip) >= 60
}

// These try generated roads, whose lines may move at any section.

// These are the ways that a road's lines move. One strip widens, and pushes out the lines beyond
// it, or else some lines shift and keep their heights.
type Change = widens_left | widens_right | shifts

test "a smooth road is its own trend, wherever its lines move" (change: Change, seed: u64) {
  var rng = random.new(seed), station = 0
  var road = level_road(4 + rng.below(30))
  road.smoothness.trend_length = 1 + rng.below(300_000)

  // Lengths are in meters here, and slopes are in mm a meter. Each strip starts out 4 m wide.
  slopes = List.filled_by(4, _ => rng.below(161) - 80)
  (strip, first, count, left_edge) = (rng.below(4), rng.below(5), 1 + rng.below(5), -rng.below(20))
  for edit section in road.sections {
    station += 1 + rng.below(20)
    move = rng.below(4)
    section.station = 1000 * station
    section.slopes = List.filled(4, between(-1000, 1000))
    section.points = List.filled_by(5, line => {
      (moved, slope) = match change {
        :widens_left if line <= strip => (-move, slopes[strip])
        :widens_right if line > strip => (move, slopes[strip])
        :shifts if first <= line < first + count => (move, 0)
        else => (0, 0)
      }

      Point {
        offset: 1000 * (left_edge + 4 * line + moved),
        height: 30 * station - station * station + 4 * slopes[..line].sum() + moved * slope,
      }
    })
  }

  expect_own_trend(road)
}

test "a sound road is its own trend, and gets just the surface, whichever strips change" (
  seed: u64,
) {
  var rng = random.new(seed)
  for (along, across) in [(100, 100), (10_000, 500)] {
    road = sound_road(edit rng, along, across)
    expect_own_trend(road)
    expect is_just_surface(whole_job(road))
  }
}

test "however a road climbs and falls, the trends of all its lines depart from it alike" (
  seed: u64,
) {
  var rng = random.new(seed)
  var road = sound_road(edit rng, [100, 10_000][rng.below(2)], 100), height = 0, climb = 0
  roughness = 1 + rng.below(200)
  for edit section in road.sections {
    if rng.below(4) == 0 { climb += rng.below(2 * roughness + 1) - roughness }
    height += climb
    for edit point in section.points { point.height += height }
  }

  for at, heights in trend_heights(road) {
    (start, here) = (road.sections[0].points, road.sections[at].points)
    departures =
      List.filled_by(here.size, line => heights[line] - (here[line].height - start[line].height))
    expect departures.all(each => departures.all(other => each - other <= 1))
  }
}
