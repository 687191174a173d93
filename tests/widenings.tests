// A sound road needs just the thinnest surface layer, however many of its strips change width.

import random
import /resurfacing { Work }
import /src/quantities { Amount }
import /src/road { Point, Road, Section }
import /src/samples { between, road_of, trend_rises, with_grinding }
import ./answers { fill_of, whole_job }
import /src/trend { trend_heights }

// A level road of 600 m, with a section every 10 m. To the right of its crown a lane falls 2%, and
// then a shoulder falls 6%. `widths` gives those two strips' widths at each section.
fn lane_and_shoulder(widths: fn(Int) -> (Int, Int)) -> Road {
  sections = List.filled_by(61, at => {
    (lane, shoulder) = widths(at)
    Section {
      station: at * 10_000,
      points: [
        Point { offset: 0, height: 1000 },
        Point { offset: lane, height: 1000 - lane / 50 },
        Point { offset: lane + shoulder, height: 1000 - lane / 50 - shoulder * 3 / 50 },
      ],
      slopes: [between(-250, -150), between(-650, -550)],
      grinding: between(0, 50),
    }
  })

  road_of(sections, 5)
}

fn both_widen(at: Int) -> (Int, Int) {
  (if at <= 25 { 3600 } else { 6600 }, if at <= 30 { 1000 } else { 2500 })
}

fn turning_lane(at: Int) -> (Int, Int) {
  lane = 3600 + 1000 * (at - 25).clamp(0, 3)
  (lane, 7100 - lane)
}

fn is_just_surface(work: Work) -> Bool {
  work.depths
    .flat_map(section => section)
    .all(each => each.grinding == 0 and each.leveling.is_empty() and each.surface == 40)
}

test "a lane and then its shoulder widen" {
  work = whole_job(lane_and_shoulder(both_widen))
  expect is_just_surface(work)
  expect work.quantities.surface == Amount { kilograms: 423_750, truckloads: 22 }
}

test "a turning lane takes over the shoulder" {
  work = whole_job(lane_and_shoulder(turning_lane))
  expect is_just_surface(work)
  expect work.quantities.surface == Amount { kilograms: 426_000, truckloads: 22 }
}

test "a dip between two widenings is evened out" {
  var road = with_grinding(lane_and_shoulder(both_widen), 0, 0)
  road.sections[28].points[2].height = 778
  dip = whole_job(road).depths[28][2]
  expect fill_of(dip) >= 55
}

test "a dip is evened out on any line, anywhere near a change of width" {
  var road =
    with_grinding(each(lane_and_shoulder(both_widen), lane_and_shoulder(turning_lane)), 0, 0)
  (at, line) = (each(18..38), each(0..3))
  road.sections[at].points[line].height -= 30
  dip = whole_job(road).depths[at][line]
  expect fill_of(dip) >= 60
}

// Returns a road where one line keeps its offset and its grade, and each strip keeps its slope.
// Stations are multiples of `along`, and widths of `across`. Both of those are multiples of 100,
// and slopes are whole percents, so that every height is exact.
fn sound_road(edit rng: random.Rng, along: Int, across: Int) -> Road {
  slopes = List.filled_by(1 + rng.below(7), _ => rng.below(17) - 8)
  limits = slopes.map(slope => between(100 * slope - rng.below(50), 100 * slope + rng.below(50)))
  (steady, grade, rarity) = (rng.below(slopes.size + 1), rng.below(13) - 6, 1 + rng.below(20))
  var widths = slopes.map(_ => across * (1 + rng.below(60))), station = -along * rng.below(1000)
  sections = List.filled_by(2 + rng.below(40), _ => {
    station += along * (1 + rng.below(if rng.below(4) == 0 { 2 } else { 200 }))
    for strip in 0..widths.size {
      if rng.below(rarity) > 0 { continue }
      gain = across * (1 + rng.below(60)) - widths[strip]
      widths[strip] += gain

      // A strip often takes its width from another, so that the lines beyond both stay in place.
      other = rng.below(widths.size)
      if rng.below(3) > 0 and widths[other] > gain { widths[other] -= gain }
    }

    rises = List.filled_by(widths.size, strip => widths[strip] * slopes[strip] / 100)
    points = List.filled_by(widths.size + 1, line => Point {
      offset: 1234 + widths[..line].sum() - widths[..steady].sum(),
      height: station * grade / 100 + rises[..line].sum() - rises[..steady].sum(),
    })

    Section { station, points, slopes: limits, grinding: between(0, 50) }
  })

  var road = road_of(sections, rng.below(10))
  road.smoothness.trend_length = 1 + along * rng.below(3000)
  road
}

test "a sound road is its own trend, and gets just the surface, whichever strips change" (
  seed: u64,
) {
  var rng = random.new(seed)
  for (along, across) in [(100, 100), (10_000, 500)] {
    road = sound_road(edit rng, along, across)
    trend = trend_rises(road)
    for end in 1..trend.size {
      (before, after) = (road.sections[end - 1].points, road.sections[end].points)
      expect trend[end]
        == List.filled_by(after.size, line => after[line].height - before[line].height)
    }

    expect is_just_surface(whole_job(road))
  }
}

test "however a road climbs and falls, the trends of all its lines depart from it alike" (
  seed: u64,
) {
  var rng = random.new(seed)
  var road = sound_road(edit rng, [100, 10_000][rng.below(2)], 100), height = 0, climb = 0
  roughness = 1 + rng.below(200)
  for edit section in road.sections {
    if rng.below(4) == 0 { climb += rng.below(2 * roughness + 1) - roughness }
    height += climb
    for edit point in section.points { point.height += height }
  }

  for at, heights in trend_heights(road) {
    (start, here) = (road.sections[0].points, road.sections[at].points)
    departures =
      List.filled_by(here.size, line => heights[line] - (here[line].height - start[line].height))
    expect departures.all(each => departures.all(other => each - other <= 1))
  }
}
