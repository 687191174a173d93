// A sound road needs just the thinnest surface layer, however many of its strips change width.

import /resurfacing { Work, estimate }
import /src/quantities { Amount }
import /src/road { Point, Road, Section }
import /src/samples { between, like_materials, road_of }

// A level road of 600 m, with a section every 10 m. To the right of its crown a lane falls 2%, and
// then a shoulder falls 6%. `widths` gives those two strips' widths at each section.
fn lane_and_shoulder(widths: fn(Int) -> (Int, Int)) -> Road {
  sections = List.filled_by(61, at => {
    (lane, shoulder) = widths(at)
    Section {
      station: at * 10_000,
      points: [
        Point { offset: 0, height: 1000 },
        Point { offset: lane, height: 1000 - lane / 50 },
        Point { offset: lane + shoulder, height: 1000 - lane / 50 - shoulder * 3 / 50 },
      ],
      slopes: [between(-250, -150), between(-650, -550)],
      grinding: between(0, 50),
    }
  })

  road_of(sections, 5)
}

fn both_widen(at: Int) -> (Int, Int) {
  (if at <= 25 { 3600 } else { 6600 }, if at <= 30 { 1000 } else { 2500 })
}

fn turning_lane(at: Int) -> (Int, Int) {
  lane = 3600 + 1000 * (at - 25).clamp(0, 3)
  (lane, 7100 - lane)
}

fn work_on(road: Road) -> Work {
  :itemized(work) =
    estimate(road, [], like_materials)[0].outcome else panic("the stretch is in conflict")
  work
}

fn is_just_surface(work: Work) -> Bool {
  work.depths
    .flat_map(section => section)
    .all(each => each.grinding == 0 and each.leveling.is_empty() and each.surface == 40)
}

test "a lane and then its shoulder widen" {
  work = work_on(lane_and_shoulder(both_widen))
  expect is_just_surface(work)
  expect work.quantities.surface == Amount { kilograms: 423_750, truckloads: 22 }
}

test "a turning lane takes over the shoulder" {
  work = work_on(lane_and_shoulder(turning_lane))
  expect is_just_surface(work)
  expect work.quantities.surface == Amount { kilograms: 426_000, truckloads: 22 }
}

test "a dip between two widenings is evened out" {
  var road = lane_and_shoulder(both_widen)
  for edit section in road.sections { section.grinding = between(0, 0) }
  road.sections[28].points[2].height = 778
  dip = work_on(road).depths[28][2]
  expect dip.leveling.sum() + dip.surface >= 55
}
