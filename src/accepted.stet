// Says which input is accepted, as README.md's table does. Only claims use this. It repeats the
// numbers that the checks have, so that a slip in one of those is caught.

import ./quantities { Material, Materials }
import ./ranges { Range }
import ./road { Road, Section }

pub spec fn is_accepted_road(road: Road) -> Bool {
  opaque
  road.sections.size >= 2
    and lies_within(road.layers.surface, 1, 1000)
    and lies_within(road.layers.leveling, 1, 1000)
    and 0 <= road.layers.max_leveling_layers <= 100
    and road.smoothness.trend_length > 0
    and 0 <= road.smoothness.grade_tolerance <= 10_000
    and every at, section in road.sections {
      section.station.abs() <= 10_000_000_000
        and (at == 0 or road.sections[at - 1].station < section.station)
        and section.points.size == road.sections[0].points.size
        and is_accepted_section(section)
    }
}

pub spec fn is_accepted_section(section: Section) -> Bool {
  section.points.size >= 2
    and section.slopes.size == section.points.size - 1
    and lies_within(section.grinding, 0, 1000)
    and every slope in section.slopes { lies_within(slope, -10_000, 10_000) }
    and every at, point in section.points {
      point.offset.abs() <= 1_000_000
        and (at == 0 or section.points[at - 1].offset < point.offset)
        and point.height.abs() <= 10_000_000
        and (point.fixed_height else 0).abs() <= 10_000_000
    }
}

pub spec fn are_accepted_materials(materials: Materials) -> Bool {
  is_accepted_material(materials.millings)
    and is_accepted_material(materials.leveling)
    and is_accepted_material(materials.surface)
}

spec fn is_accepted_material(material: Material) -> Bool {
  1 <= material.density <= 100_000 and material.truck_payload >= 1
}

pub spec fn are_accepted_boundaries(boundaries: [Int], section_count: Int) -> Bool {
  every at, boundary in boundaries {
    0 < boundary < section_count - 1 and (at == 0 or boundaries[at - 1] < boundary)
  }
}

spec fn lies_within(range: Range, low: Int, high: Int) -> Bool {
  low <= range.least <= range.most <= high
}
