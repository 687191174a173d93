import ./samples { level_road, materials }

fn work(grinding: Int, leveling: List<Int>, surface: Int) -> Treatment {
  Treatment { grinding, leveling, surface, new_height: 0 }
}

test "even depths make slabs" {
  // The road is 100 m by 8 m, so each mm of depth is 0.8 cubic meters.
  plan = List.filled(11, List.filled(3, work(25, [60, 50], 40)))
  expect itemize(level_road(11).sections, plan, materials) == Quantities {
    millings: Amount { kilograms: 44_000, truckloads: 3 },
    leveling: [
      Amount { kilograms: 110_400, truckloads: 6 },
      Amount { kilograms: 92_000, truckloads: 5 },
    ],
    surface: Amount { kilograms: 76_800, truckloads: 4 },
  }
}

test "a layer at one point covers the ground halfway to that point's neighbors" {
  var sections = level_road(3).sections
  sections[2].station = 40_000
  sections[1].points[2].offset = 6000
  var plan = List.filled(3, List.filled(3, work(0, [], 40)))
  plan[1][1].leveling = [50]

  // That's 20 m by 5 m, so it takes 5 cubic meters.
  quantities = itemize(sections, plan, materials)
  expect quantities.leveling == [Amount { kilograms: 11_500, truckloads: 1 }]
  expect quantities.millings == Amount { kilograms: 0, truckloads: 0 }
}

test "the least bit more than a full truck takes another" {
  full = i128(10 * units_per_cubic_meter)
  expect haul(full, materials.surface) == Amount { kilograms: 24_000, truckloads: 1 }
  expect haul(full + 1, materials.surface) == Amount { kilograms: 24_001, truckloads: 2 }
}
