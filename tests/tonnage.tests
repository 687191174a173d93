// Works out each stretch's tonnage again from the depths that it came with. Here each point is
// given the patch of road around it, which is another way to the average end area.

import random
import /resurfacing { Stretch, estimate }
import /src/layers { Treatment }
import /src/quantities { Amount, Material }
import /src/road { Road }
import /src/samples { materials, uneven_road }
import ./answers { work_of }

fn amount_of(
  stretch: Stretch,
  road: Road,
  material: Material,
  depth: fn(Treatment) -> Int,
) -> Amount {
  work = work_of(stretch)
  sections = road.sections[stretch.first_section..=stretch.last_section]

  // A patch reaches halfway to each neighbor, so these are twice its length and twice its width.
  var quarters = 0
  for at, section in sections {
    length = sections[min(at + 1, sections.size - 1)].station - sections[max(at - 1, 0)].station
    for line in 0..3 {
      width = section.points[min(line + 1, 2)].offset - section.points[max(line - 1, 0)].offset
      quarters += length * width * depth(work.depths[at][line])
    }
  }

  kilograms = (quarters * material.density).ceil_div(4 * 1000 * 1000 * 1000)
  Amount { kilograms, truckloads: kilograms.ceil_div(material.truck_payload) }
}

test "each stretch of an uneven road is measured with its own depths, stations and widths" {
  var rng = random.new(11), leveled = 0
  for _ in 0..50 {
    var road = uneven_road(edit rng, 30)

    // The stretches after this conflict are cut from a plan that doesn't begin where the road does.
    road.sections[9].points[1].fixed_height = -1_000_000
    for stretch in estimate(road, [3, 7, 12, 13, 22], materials) {
      :itemized(work) = stretch.outcome else continue
      expect work.quantities.millings
        == amount_of(stretch, road, materials.millings, each => each.grinding)
      expect work.quantities.surface
        == amount_of(stretch, road, materials.surface, each => each.surface)

      leveling = List.filled_by(road.layers.max_leveling_layers, layer => {
        amount_of(stretch, road, materials.leveling, each => each.leveling.get(layer) else 0)
      })

      expect work.quantities.leveling == leveling.filter(amount => amount.kilograms > 0)
      if not work.quantities.leveling.is_empty() { leveled += 1 }
    }
  }

  expect leveled > 50
}
