// Roads and materials for the tests to start from.

import random
import ./layers { LayerLimits }
import ./quantities { Material, Materials }
import ./ranges { Range }
import ./remedy { Remedy }
import ./rises { Total }
import ./road { Point, Road, Section, Smoothness }
import ./trend { trend_heights }

pub fn between(least: Int, most: Int) -> Range { Range { least, most } }

// A total that comes to whole millimeters.
pub fn total(least: Int, most: Int) -> Total {
  Total { least: 10_000 * least, most: 10_000 * most }
}

// A level road, 8 m wide, with a section every 10 m. Its crown is at 1100 and its edges are at
// 1000, which is a fall of 2.5%. The new fall may be 80 to 120 mm, and the new surface may gain or
// lose 10 mm on the trend from one section to the next.
pub fn level_road(section_count: Int) -> Road {
  sections = List.filled_by(section_count, at => Section {
    station: at * 10_000,
    points: [
      Point { offset: -4000, height: 1000 },
      Point { offset: 0, height: 1100 },
      Point { offset: 4000, height: 1000 },
    ],
    slopes: [between(200, 300), between(-300, -200)],
    grinding: between(0, 50),
  })

  Road {
    sections,
    layers: LayerLimits {
      surface: between(40, 50),
      leveling: between(50, 80),
      max_leveling_layers: 2,
    },
    smoothness: Smoothness { trend_length: 200_000, grade_tolerance: 10 },
  }
}

// A worn road on a hill, with `level_road`'s limits. No two spans or strips are alike, and it has
// some sunken points that need leveling.
pub fn uneven_road(edit rng: random.Rng, section_count: Int) -> Road {
  var road = level_road(section_count), station = -50_000
  for edit section in road.sections {
    station += 6000 + rng.below(14_000)
    section.station = station
    section.points[0].offset = -3000 - rng.below(3000)
    section.points[2].offset = 3000 + rng.below(3000)

    crown = station / 50 - station * station / 20_000_000
    for edit point in section.points {
      wear = rng.below(if rng.below(10) == 0 { 140 } else { 15 })
      point.height = crown - point.offset.abs() / 40 - wear
    }
  }

  road
}

// A road with these sections, whose layers can make any fill from 40 to 300 mm.
pub fn road_of(sections: [Section], grade_tolerance: Int) -> Road {
  Road {
    sections,
    layers: LayerLimits {
      surface: between(40, 60),
      leveling: between(20, 80),
      max_leveling_layers: 3,
    },
    smoothness: Smoothness { trend_length: 150_000, grade_tolerance },
  }
}

// A road that's 4 m wide and has to stay flat across. It's all at 1000, it may be ground by 50 mm,
// and its tolerance is 0.1%.
pub fn flat_road(section_count: Int = 21, spacing: Int = 10_000) -> Road {
  sections = List.filled_by(section_count, at => Section {
    station: at * spacing,
    points: [0, 4000].map(offset => Point { offset, height: 1000 }),
    slopes: [between(0, 0)],
    grinding: between(0, 50),
  })

  road_of(sections, 10)
}

// Fixes every point of each of these sections at a height.
pub fn with_fixed(take road: Road, heights: [(Int, Int)]) -> Road {
  for (at, height) in heights {
    for edit point in road.sections[at].points { point.fixed_height = height }
  }

  road
}

pub fn with_grinding(take road: Road, least: Int, most: Int) -> Road {
  for edit section in road.sections { section.grinding = between(least, most) }
  road
}

// Returns how far the trend of each line rises from the section before, which is 0 for the first.
pub fn trend_rises(road: Road) -> List<List<Int>> {
  trend = trend_heights(road)
  List.filled_by(trend.size, at => {
    List.filled_by(trend[at].size, line => trend[at][line] - trend[max(at - 1, 0)][line])
  })
}

// Whether the start is tied, and whether the end is.
pub const every_tie = [(false, false), (true, false), (false, true), (true, true)]

pub fn with_ties(road: Road, ties: (Bool, Bool)) -> Road {
  Road { ..road, is_start_tied: ties.0, is_end_tied: ties.1 }
}

// Applies a remedy as a caller would, without any of the library's code.
pub fn applied(road: Road, remedy: Remedy) -> Road {
  var changed = road
  changed.layers.max_leveling_layers += remedy.layers
  changed.smoothness.grade_tolerance += remedy.tolerance
  for edit section in changed.sections[remedy.first_section..=remedy.last_section] {
    section.grinding.most = min(section.grinding.most + remedy.grinding, 1000)
    for edit slope in section.slopes {
      slope.least = max(slope.least - remedy.slopes, -10_000)
      slope.most = min(slope.most + remedy.slopes, 10_000)
    }
  }

  changed
}

pub const materials = Materials {
  millings: Material { density: 2200, truck_payload: 18_000 },
  leveling: Material { density: 2300, truck_payload: 20_000 },
  surface: Material { density: 2400, truck_payload: 24_000 },
}

// A cubic meter of each of these is 2.5 t, and a load is 8 cubic meters.
pub const like_materials = Materials { millings: asphalt, leveling: asphalt, surface: asphalt }

const asphalt = Material { density: 2500, truck_payload: 20_000 }
