// Roads and materials for the tests to start from.

import ./layers { LayerLimits }
import ./quantities { Material, Materials }
import ./ranges { Range }
import ./road { Point, Road, Section, Smoothness }

pub fn between(least: Int, most: Int) -> Range { Range { least, most } }

// A level road, 8 m wide, with a section every 10 m. Its crown is at 1100 and its edges are at
// 1000, which is a fall of 2.5%. The new fall may be 80 to 120 mm, and the new surface may gain or
// lose 10 mm on the trend from one section to the next.
pub fn level_road(section_count: Int) -> Road {
  sections = List.filled_by(section_count, at => Section {
    station: at * 10_000,
    points: [
      Point { offset: -4000, height: 1000 },
      Point { offset: 0, height: 1100 },
      Point { offset: 4000, height: 1000 },
    ],
    slopes: [between(200, 300), between(-300, -200)],
    grinding: between(0, 50),
  })

  Road {
    sections,
    layers: LayerLimits {
      surface: between(40, 50),
      leveling: between(50, 80),
      max_leveling_layers: 2,
    },
    smoothness: Smoothness { trend_length: 200_000, grade_tolerance: 10 },
  }
}

pub const materials = Materials {
  millings: Material { density: 2200, truck_payload: 18_000 },
  leveling: Material { density: 2300, truck_payload: 20_000 },
  surface: Material { density: 2400, truck_payload: 24_000 },
}
