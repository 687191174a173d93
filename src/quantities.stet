// Turns depths into tonnage and truckloads.

import ./layers { Treatment }
import ./road { Section }

pub data Material {
  // The mass of a cubic meter as it lies in the road, compacted, in kg.
  density: Int,
  // The mass of it that one truck carries, in kg.
  truck_payload: Int,
}

// The old pavement that's hauled away, and the two mixes that are brought in.
pub data Materials { millings: Material, leveling: Material, surface: Material }

// How much of a material there is to haul. Both numbers are rounded up.
pub data Amount { kilograms: Int, truckloads: Int }

pub data Quantities {
  millings: Amount,
  // An amount for each leveling layer, from the bottom up, since each is laid in a pass of its own.
  leveling: List<Amount>,
  surface: Amount,
}

// One pass of a machine over the road. Leveling layers are counted from the bottom.
type Pass = grinding | leveling(Int) | surface

fn Pass.depth(self, work: Treatment) -> Int {
  match self {
    :grinding => work.grinding
    // A point with fewer layers has none of it.
    :leveling(layer) => work.leveling.get(layer) else 0
    :surface => work.surface
  }
}

// Volumes are kept in quarters of a cubic mm, in which they're exact.
const units_per_cubic_meter = 4_000_000_000

// Returns the quantities from the first of these sections to the last.
pub fn itemize(sections: [Section], plan: [List<Treatment>], materials: Materials) -> Quantities {
  proved require has_every_point(plan, sections)
  claim result.covers(sections, plan, materials)

  Quantities {
    millings: haul(volume(sections, plan, :grinding), materials.millings),
    leveling: List.filled_by(
      most_layers(plan),
      layer => haul(volume(sections, plan, :leveling(layer)), materials.leveling),
    ),
    surface: haul(volume(sections, plan, :surface), materials.surface),
  }
}

fn most_layers(plan: [List<Treatment>]) -> Int {
  claim is_most_layers(result, plan)

  var count = 0
  for section in plan {
    count = max(count, section.max_by(work => work.leveling.size)?.leveling.size else 0)
  }

  count
}

// Measures a volume by the average end area method.
fn volume(sections: [Section], plan: [List<Treatment>], pass: Pass) -> i128 {
  proved require has_every_point(plan, sections)
  claim result == exact_volume(sections, plan, pass)

  var total: i128 = 0, doubled_area_before = 0
  for at, section in sections {
    invariant total == range_list(1, at).sum(end => span_volume(sections, plan, end, pass))
    invariant at == 0
      or doubled_area_before == doubled_end_area(sections[at - 1], plan[at - 1], pass)

    var doubled_area = 0
    for strip in 0..section.points.size - 1 {
      invariant doubled_area
        == range_list(0, strip).sum(each => doubled_strip_area(section, plan[at], each, pass))

      doubled_area += section.strip_width(strip)
        * (pass.depth(plan[at][strip]) + pass.depth(plan[at][strip + 1]))
    }

    if at > 0 {
      run = section.station - sections[at - 1].station
      total += i128(doubled_area_before + doubled_area) * i128(run)
    }

    doubled_area_before = doubled_area
  }

  total
}

fn haul(units: i128, material: Material) -> Amount {
  require material.truck_payload > 0
  claim result.carries(units, material)

  mass = units * i128(material.density)
  kilograms = Int((mass + units_per_cubic_meter - 1).floor_div(units_per_cubic_meter))
  Amount { kilograms, truckloads: kilograms.ceil_div(material.truck_payload) }
}

// Says that these are the quantities of a plan, measured over the sections that it's for.
pub spec fn Quantities.covers(
  self,
  sections: [Section],
  plan: [List<Treatment>],
  materials: Materials,
) -> Bool {
  opaque
  has_every_point(plan, sections)
    and @millings.carries(exact_volume(sections, plan, :grinding), materials.millings)
    and @surface.carries(exact_volume(sections, plan, :surface), materials.surface)
    and is_most_layers(@leveling.size, plan)
    and every layer, amount in @leveling {
      amount.carries(exact_volume(sections, plan, :leveling(layer)), materials.leveling)
    }
}

// Says that the mass is never short and is less than 1 kg over, and that the trucks can carry it
// all, though one fewer couldn't. The volume is in quarters of a cubic mm.
spec fn Amount.carries(self, volume: Int, material: Material) -> Bool {
  opaque
  0 <= @kilograms * 4_000_000_000 - volume * material.density < 4_000_000_000
    and @truckloads * material.truck_payload >= @kilograms
    and (@truckloads - 1) * material.truck_payload < @kilograms
}

// Says that no point has more than `count` leveling layers, and that none of them goes unused.
spec fn is_most_layers(count: Int, plan: [List<Treatment>]) -> Bool {
  every section in plan {
    every work in section { work.leveling.size <= count }
  }
    and (count == 0 or any section in plan {
      any work in section { work.leveling.size == count }
    })
}

pub spec fn has_every_point(plan: [List<Treatment>], sections: [Section]) -> Bool {
  plan.size == sections.size
    and every at, section in sections { plan[at].size == section.points.size }
}

// The average end area method, in quarters of a cubic mm.
spec fn exact_volume(sections: [Section], plan: [List<Treatment>], pass: Pass) -> Int {
  opaque
  range_list(1, sections.size).sum(end => span_volume(sections, plan, end, pass))
}

spec fn span_volume(sections: [Section], plan: [List<Treatment>], end: Int, pass: Pass) -> Int {
  if not 1 <= end < min(sections.size, plan.size) { return 0 }
  (
    doubled_end_area(sections[end - 1], plan[end - 1], pass)
      + doubled_end_area(sections[end], plan[end], pass)
  ) * (sections[end].station - sections[end - 1].station)
}

spec fn doubled_end_area(section: Section, work: [Treatment], pass: Pass) -> Int {
  range_list(0, section.points.size - 1)
    .sum(strip => doubled_strip_area(section, work, strip, pass))
}

spec fn doubled_strip_area(section: Section, work: [Treatment], strip: Int, pass: Pass) -> Int {
  if not 0 <= strip < min(section.points.size, work.size) - 1 { return 0 }
  (section.points[strip + 1].offset - section.points[strip].offset)
    * (depth_of(work[strip], pass) + depth_of(work[strip + 1], pass))
}

spec fn depth_of(work: Treatment, pass: Pass) -> Int {
  match pass {
    :grinding => work.grinding
    :leveling(layer) => if 0 <= layer < work.leveling.size { work.leveling[layer] } else { 0 }
    :surface => work.surface
  }
}
