// Turns depths into tonnage and truckloads.

import ./layers { Treatment }
import ./road { Section }

pub data Material {
  // The mass of a cubic meter as it lies in the road, compacted, in kg.
  density: Int,
  // The mass of it that one truck carries, in kg.
  truck_payload: Int,
}

// The old pavement that's hauled away, and the two mixes that are brought in.
pub data Materials { millings: Material, leveling: Material, surface: Material }

// How much of a material there is to haul. Both numbers are rounded up.
pub data Amount { kilograms: Int, truckloads: Int }

pub data Quantities {
  millings: Amount,
  // An amount for each leveling layer, from the bottom up, since each is laid in a pass of its own.
  leveling: List<Amount>,
  surface: Amount,
}

// Volumes are kept in quarters of a cubic mm, in which they're exact.
const units_per_cubic_meter = 4_000_000_000

// Returns the quantities from the first of these sections to the last.
pub fn itemize(sections: [Section], plan: [List<Treatment>], materials: Materials) -> Quantities {
  var layer_count = 0
  for section in plan {
    for work in section { layer_count = max(layer_count, work.leveling.size) }
  }

  Quantities {
    millings: haul(volume(sections, plan, work => work.grinding), materials.millings),
    leveling: List.filled_by(layer_count, layer => {
      // A point with fewer layers has none of this one.
      haul(volume(sections, plan, work => work.leveling.get(layer) else 0), materials.leveling)
    }),
    surface: haul(volume(sections, plan, work => work.surface), materials.surface),
  }
}

// Measures a volume by the average end area method.
fn volume(sections: [Section], plan: [List<Treatment>], depth: fn(Treatment) -> Int) -> i128 {
  var total: i128 = 0, doubled_area_before = 0
  for at, section in sections {
    var doubled_area = 0
    for strip in 0..section.points.size - 1 {
      doubled_area += section.strip_width(strip)
        * (depth(plan[at][strip]) + depth(plan[at][strip + 1]))
    }

    if at > 0 {
      run = section.station - sections[at - 1].station
      total += i128(doubled_area_before + doubled_area) * i128(run)
    }

    doubled_area_before = doubled_area
  }

  total
}

fn haul(units: i128, material: Material) -> Amount {
  require material.truck_payload > 0

  // The mass is never short, and is less than 1 kg over.
  claim 0 <= result.kilograms * 4_000_000_000 - units * material.density < 4_000_000_000

  // The trucks can carry it all, and one fewer couldn't.
  claim result.truckloads * material.truck_payload >= result.kilograms
  claim (result.truckloads - 1) * material.truck_payload < result.kilograms

  mass = units * i128(material.density)
  kilograms = Int((mass + units_per_cubic_meter - 1).floor_div(units_per_cubic_meter))
  Amount { kilograms, truckloads: kilograms.ceil_div(material.truck_payload) }
}
