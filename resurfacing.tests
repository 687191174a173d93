import ./src/quantities { Amount }
import ./src/samples { flat_road, level_road, like_materials, materials, with_fixed }
import ./tests/answers { conflict, masses, new_heights, work_of }

// Returns the first and last sections of each conflict in each stretch.
fn conflicts_by_stretch(road: Road, boundaries: [Int]) -> List<List<(Int, Int)>> {
  estimate(road, boundaries, materials).map(stretch => match stretch.outcome {
    :itemized(_) => List<(Int, Int)>()
    :in_conflict(found) => found.map(conflict => (conflict.first_section, conflict.last_section))
  })
}

test "a road in good shape gets just the thinnest surface layer" {
  stretches = estimate(level_road(16), [10], materials)
  expect stretches.map(each => (each.first_section, each.last_section)) == [(0, 10), (10, 15)]
  for at, (kilograms, truckloads) in [(76_800, 4), (38_400, 2)] {
    expect work_of(stretches[at]).quantities == Quantities {
      millings: Amount { kilograms: 0, truckloads: 0 },
      leveling: [],
      surface: Amount { kilograms, truckloads },
    }
  }
}

test "the ramp down to a bridge begins in the stretch before it" {
  var road = level_road(7)
  road.sections[5].points[1].fixed_height = 1100
  crowns = estimate(road, [3], materials).map(each => new_heights(work_of(each), 1))
  expect crowns == [[1140, 1140, 1130, 1120], [1120, 1110, 1100, 1110]]
}

test "a fixed height that's out of reach costs only the stretches that have its section" {
  var road = level_road(10)
  road.sections[4].points[1].fixed_height = 1000
  expect conflicts_by_stretch(road, [3, 6]) == [[], [(4, 4)], []]
  expect conflicts_by_stretch(road, [4, 6]) == [[(4, 4)], [(4, 4)], []]
}

test "bridges that can't be joined cost the stretches between them, though each alone would fit" {
  var road = level_road(9)
  road.sections[2].points[1].fixed_height = 1100
  road.sections[6].points[1].fixed_height = 1141
  expect conflicts_by_stretch(road, [2, 3, 5, 6]) == [[], [(2, 6)], [(2, 6)], [(2, 6)], []]
}

test "a stretch keeps its ramp to a bridge, though the bridge's own stretch has a conflict elsewhere" {
  var road = level_road(21)
  for joint in [5, 15] { road.sections[joint].points[1].fixed_height = 1100 }
  before = estimate(road, [4, 16], materials)

  road.sections[10].points[1].fixed_height = 0
  after = estimate(road, [4, 16], materials)
  expect after[1].outcome is :in_conflict(_)
  expect after[0] == before[0] and after[2] == before[2]
}

test "a stretch keeps its ramp to a bridge that's in conflict only if that's at its boundary" {
  road = with_fixed(flat_road(), [(10, 1000), (11, 1040)])
  (boundary, millings, surface) = each((10, 8000, 40_000), (9, 0, 36_000))
  stretches = estimate(road, [boundary], like_materials)
  expect masses(work_of(stretches[0])) == (millings, 0, surface)
  expect stretches[1].outcome == conflict(10, 11)
}

test "boundaries have to increase, and lie inside the road" {
  expect estimate(level_road(5), [each(0, -1, 4, Int.max_value())], materials) fails :boundary(0)
  expect estimate(level_road(5), [2, each(1, 2)], materials) fails :boundary(1)
}

test "a material needs a density and a truck" {
  var odd = copy materials
  (odd.leveling.density, odd.leveling.truck_payload) = each((0, 1), (100_001, 1), (2300, 0))
  expect estimate(level_road(2), [], odd) fails :materials
}

expect estimate(level_road(0), [], materials) fails :too_few_sections

fn refusal(road: Road, boundaries: [Int], mixes: Materials) -> Text? {
  _ = estimate(road, boundaries, mixes) catch problem { return problem.message() }
  none
}

test "a fault in the road is reported first, then one in the materials, and then a boundary" {
  var road = flat_road(), weightless = copy like_materials
  road.sections[3].station = 0
  (weightless.millings.density, weightless.leveling.density, weightless.surface.density) = (0, 0, 0)
  expect refusal(road, [0], weightless)
    == "sections[3]: stations must increase, within 10000000000 mm of 0"
  expect refusal(flat_road(), [0], weightless)
    == "a material needs a density of 1 to 100000 kg/m3, and a positive payload"
  expect refusal(flat_road(), [0], like_materials)
    == "boundaries[0]: these must increase, between the first and last sections"
}
