// Examples of roads whose ends are tied in to the old pavement.

import /resurfacing { Work, estimate, trouble_spots }
import /src/layers { Treatment }
import /src/remedy { Remedy }
import /src/road { Road }
import /src/samples { applied, flat_road, like_materials, with_grinding }
import ./answers {
  conflict, grinding_depths, masses, new_heights, outcome_of, spot, whole_job, work_of,
}

test "neither end is tied unless the caller asks" {
  work = whole_job(flat_road())
  expect new_heights(work, each(0, 1)) == List.filled(21, 1040)
  expect masses(work) == (0, 0, 80_000)
}

test "a sound road is ground down to its tied start, and a tied end is the mirror image" {
  work = whole_job(Road { ..flat_road(), is_start_tied: true })
  line = each(0, 1)
  expect grinding_depths(work, line) == [40, 30, 20, 10] + List.filled(17, 0)
  expect new_heights(work, line) == [1000, 1010, 1020, 1030] + List.filled(17, 1040)
  expect masses(work) == (8000, 0, 80_000)
  expect whole_job(Road { ..flat_road(), is_end_tied: true })
    == Work { ..work, depths: work.depths.reversed() }
}

test "with no tolerance there's no room for a ramp, so the whole road keeps its old height" {
  var road = Road { ..flat_road(), is_start_tied: true }
  road.smoothness.grade_tolerance = 0
  work = whole_job(road)
  line = each(0, 1)
  expect grinding_depths(work, line) == List.filled(21, 40)
  expect new_heights(work, line) == List.filled(21, 1000)
  expect masses(work) == (80_000, 0, 80_000)
}

test "a boundary between stretches isn't tied" {
  road = Road { ..flat_road(), is_start_tied: true, is_end_tied: true }
  works = estimate(road, [2, 10], like_materials).map(work_of)
  expect works.map(masses) == [(6000, 0, 8000), (2000, 0, 32_000), (8000, 0, 40_000)]
  expect new_heights(works[1], each(0, 1)) == [1020, 1030] + List.filled(7, 1040)
}

test "a tied end that has to be ground deep is filled back up to the old road" {
  road = Road { ..with_grinding(flat_road(), 70, 70), is_start_tied: true }
  work = whole_job(road)
  line = each(0, 1)
  expect work.depths[..4].map(section => section[line]) == [
    Treatment { grinding: 70, leveling: [30], surface: 40, new_height: 1000 },
    Treatment { grinding: 70, leveling: [], surface: 60, new_height: 990 },
    Treatment { grinding: 70, leveling: [], surface: 50, new_height: 980 },
    Treatment { grinding: 70, leveling: [], surface: 40, new_height: 970 },
  ]
  expect masses(work) == (140_000, 1500, 83_000)
}

test "a road of two sections can be tied at one end or at both" {
  one = whole_job(Road { ..flat_road(2), is_start_tied: true })
  both = whole_job(Road { ..flat_road(2), is_start_tied: true, is_end_tied: true })
  line = each(0, 1)
  expect grinding_depths(one, line) == [40, 30] and masses(one) == (3500, 0, 4000)
  expect grinding_depths(both, line) == [40, 40] and masses(both) == (4000, 0, 4000)
}

test "ties that need deeper grinding cost only their own stretches, and stay tied in the remedy" {
  road = Road { ..with_grinding(flat_road(), 0, 15), is_start_tied: true, is_end_tied: true }
  before = estimate(road, [5, 15], like_materials)
  expect before[0].outcome == conflict(0, 0) and before[2].outcome == conflict(20, 20)
  expect masses(work_of(before[1])) == (0, 0, 40_000)

  first = Remedy { kind: :grinding, grinding: 25, first_section: 0, last_section: 2 }
  last = Remedy { ..first, first_section: 18, last_section: 20 }
  expect trouble_spots(road) == [spot(0, 0, [first]), spot(20, 20, [last])]

  after = estimate(applied(applied(road, first), last), [5, 15], like_materials).map(work_of)
  expect after.map(masses) == [(8000, 0, 20_000), (0, 0, 40_000), (8000, 0, 20_000)]
}

test "an end whose old surface doesn't drain is a spot only if it's tied" {
  var road = flat_road()
  road.sections[20].points[1].height = 990
  wider = Remedy { kind: :slopes, slopes: 23, first_section: 20, last_section: 20 }
  expect trouble_spots(Road { ..road, is_end_tied: true }) == [spot(20, 20, [wider])]
  expect trouble_spots(Road { ..road, is_start_tied: true }) == []
}

test "a tie may need another layer" {
  var road = Road { ..with_grinding(flat_road(), 70, 70), is_end_tied: true }
  road.layers.max_leveling_layers = 0
  more = Remedy { kind: :layers, layers: 1, first_section: 0, last_section: 20 }
  expect trouble_spots(road) == [spot(20, 20, [more])]
}

test "a tie that's too near a high bridge needs a larger tolerance" {
  var road = Road { ..flat_road(), is_start_tied: true }
  road.sections[2].points[0].fixed_height = 1040
  larger = Remedy { kind: :tolerance, tolerance: 10, first_section: 0, last_section: 20 }
  expect trouble_spots(road) == [spot(0, 2, [larger])]
}

test "a tied end may be fixed at its old height, but nothing clears any other" {
  var road = Road { ..flat_road(), is_start_tied: true, is_end_tied: true }
  (end, line) = (each(0, 20), each(0, 1))
  just_tied = whole_job(road)
  road.sections[end].points[line].fixed_height = 1000
  expect whole_job(road) == just_tied

  road.sections[end].points[line].fixed_height = each(999, 1001, 1040)
  expect outcome_of(road) == conflict(end, end)
  expect trouble_spots(road) == [spot(end, end, [])]
}

test "a stretch leaves out the ramp to a tied end that's in conflict" {
  var road = Road { ..flat_road(), is_start_tied: true }
  road.sections[0].grinding.most = 15
  stretches = estimate(road, [1], like_materials)
  expect stretches[0].outcome == conflict(0, 0)
  expect masses(work_of(stretches[1])) == (0, 0, 76_000)
}
