// Examples of how a road's fill is divided into layers, and of what each layer weighs.

import /src/layers { Treatment }
import /src/quantities { Amount, Quantities }
import /src/samples { between, flat_road, with_fixed, with_grinding }
import ./answers { masses, whole_job }

test "the ramps to a high bridge get two leveling layers, which are hauled separately" {
  work = whole_job(with_fixed(flat_road(), [(10, 1163)]))
  expect work.depths[10].all(point => point.leveling == [62, 61] and point.surface == 40)
  expect work.depths[0].all(point => point.leveling == [23] and point.surface == 40)
  expect work.quantities == Quantities {
    millings: Amount { kilograms: 0, truckloads: 0 },
    leveling: [
      Amount { kilograms: 115_300, truckloads: 6 },
      Amount { kilograms: 27_500, truckloads: 2 },
    ],
    surface: Amount { kilograms: 83_200, truckloads: 5 },
  }
}

test "a road that can't be ground is raised until no fill is in a gap between counts of layers" {
  var road = with_grinding(flat_road(2), 0, 0)
  for edit section in road.sections { section.points[1].height = 975 }

  // No fill can be from 51 to 89.
  (road.layers.surface, road.layers.leveling) = (between(40, 50), between(50, 80))
  work = whole_job(road)
  left = Treatment { grinding: 0, leveling: [50], surface: 40, new_height: 1090 }
  right = Treatment { ..left, leveling: [75] }
  expect work.depths == [[left, right], [left, right]]
  expect masses(work) == (0, 6250, 4000)
}
