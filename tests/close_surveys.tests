// The grade tolerance holds between any two sections, so a ramp has the same room however closely
// the road is surveyed.

import random
import /resurfacing { estimate, trouble_spots }
import /src/quantities { Amount, Quantities }
import /src/remedy { Remedy }
import /src/road { Road }
import /src/samples { applied, flat_road, like_materials, with_fixed }
import ./answers { conflict, new_heights, outcome_of, spot, whole_job, work_of }

// A flat road that begins at a bridge joint.
fn from_bridge(spacing: Int, length: Int, start: Int = 0) -> Road {
  var road = flat_road(length / spacing + 1, spacing)
  for edit section in road.sections { section.station += start }
  with_fixed(road, [(0, 1000)])
}

test "sections every 250 mm leave room for a ramp, even to a fixed height" {
  var road = from_bridge(250, 1_000_000)
  if each(false, true) { road = with_fixed(road, [(4000, 1040)]) }
  work = whole_job(road)
  expect new_heights(work, 0)[..7] == [1000, 1001, 1001, 1001, 1001, 1002, 1002]
  expect new_heights(work, 0).find(1040) == 39_250 / 250
  expect work.quantities == Quantities {
    millings: Amount { kilograms: 7850, truckloads: 1 },
    leveling: [],
    surface: Amount { kilograms: 400_000, truckloads: 20 },
  }
}

test "sections every 500 mm don't allow a ramp that's steeper than the tolerance" {
  road = with_fixed(from_bridge(500, 20_000), [(40, each(1021, 1040))])
  expect outcome_of(road) == conflict(0, 40)
}

test "sections every 500 mm allow a ramp that's as steep as the tolerance" {
  road = with_fixed(from_bridge(500, 20_000), [(40, 1020)])
  quantities = whole_job(road).quantities
  expect quantities.millings.kilograms == 5950 and quantities.surface.kilograms == 8000
}

test "a ramp may be less than 1 mm ahead of the tolerance, wherever the road begins" {
  work = whole_job(from_bridge(500, 1500, start: each(-300, 0, 700)))
  expect new_heights(work, 0) == [1000, 1001, 1001, 1002]
  expect work.quantities.millings.kilograms == 585 and work.quantities.surface.kilograms == 600
}

test "sections every 10 m get a ramp at just the tolerance" {
  work = whole_job(from_bridge(10_000, 1_000_000))
  expect new_heights(work, 0)[..5] == [1000, 1010, 1020, 1030, 1040]
  expect work.quantities.millings.kilograms == 8000 and work.quantities.surface.kilograms == 400_000
}

test "a ramp doesn't gain another millimeter at a boundary" {
  var road = with_fixed(flat_road(9, 250), [(3, 1000)])
  if each(false, true) { road = with_fixed(road, [(0, 0)]) }
  work = work_of(estimate(road, [4], like_materials)[1])
  expect new_heights(work, 0) == [1001, 1001, 1001, 1001, 1002]
}

test "two fixed heights can be joined just when the ramp is under 1 mm too steep, in any survey" (
  seed: u64,
) {
  var rng = random.new(seed), station = rng.below(20_000) - 10_000
  longest = 1 + rng.below(1000)
  stations = List.filled_by(2 + rng.below(40), _ => {
    station += 1 + rng.below(longest)
    station
  })

  var road = flat_road(stations.size)
  for at, edit section in road.sections { section.station = stations[at] }
  tolerance = rng.below(30)
  road.smoothness.grade_tolerance = tolerance
  to = 1 + rng.below(stations.size - 1)
  from = rng.below(to)
  room = ((stations[to] - stations[from]) * tolerance).ceil_div(10_000)

  // Any ramp from 1150 is within reach of the layers.
  for (direction, excess) in [(1, 0), (1, 1), (-1, 0), (-1, 1)] {
    fixed = with_fixed(road, [(from, 1150), (to, 1150 + direction * (room + excess))])
    expect (outcome_of(fixed) is :itemized(_)) == (excess == 0)
  }
}

// A road of 200 m on one grade, with a bridge from 100 to 120 m that stays at its old height.
fn bridge_on_grade(spacing: Int, grade: Int) -> Road {
  var road = flat_road(200_000 / spacing + 1, spacing)
  for edit section in road.sections {
    height = 1000 + (section.station * grade + 5000) / 10_000
    for edit point in section.points {
      point.height = height
      if 100_000 <= section.station <= 120_000 { point.fixed_height = height }
    }
  }

  road
}

test "a bridge on a plain grade gets a quantity with sections every 250 mm" {
  quantities = whole_job(bridge_on_grade(250, 35)).quantities
  expect quantities.millings.kilograms == 23_800 and quantities.surface.kilograms == 80_000
}

test "so does a bridge on any grade up to 3%" {
  set_time_limit(120s)
  spacing = each(250, 500)
  for grade in 1..=300 {
    expect outcome_of(bridge_on_grade(spacing, grade)) is :itemized(_)
  }
}

test "a slight dip makes no conflict on the level pavement around it" {
  var road = flat_road(401, 500)
  for edit section in road.sections[100..=120] { section.points[1].height = 995 }
  all = estimate(road, [100, 200, 300], like_materials).map(each => work_of(each).quantities)
  expect all.map(each => each.millings.kilograms) == [107, 357, 0, 0]
  expect all.map(each => each.surface.kilograms) == List.filled(4, 20_000)
}

test "a tolerance remedy, or more than that, costs no other stretch its quantity" {
  road = with_fixed(flat_road(41, 500), [(2, 1040), (4, 1042), (15, 0), (24, 1040), (25, 1041)])
  remedy = Remedy { kind: :tolerance, tolerance: 1, first_section: 0, last_section: 40 }
  expect trouble_spots(road) == [spot(2, 4, [remedy]), spot(15, 15, [])]

  looser = applied(road, Remedy { ..remedy, tolerance: each(1, 3) })
  stretches = estimate(looser, [10, 18], like_materials)
  expect work_of(stretches[0]).quantities.surface.kilograms == 2020
  expect stretches[1].outcome is :in_conflict(_)
  expect work_of(stretches[2]).quantities.surface.kilograms == 4405
}
