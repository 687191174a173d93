// Says what it means for a remedy to clear a spot. Only claims use this. It repeats the numbers
// that the search has, so that a slip in one of those is caught.

import ./accepted { is_accepted_road }
import ./layers { LayerLimits }
import ./ranges { Range }
import ./remedy { Remedy }
import ./road { Road, Section, Smoothness }
import ./rules { is_impossible }

// Says that a remedy only loosens limits, and asks for no more layers or tolerance than are
// accepted.
pub spec fn can_apply(remedy: Remedy, road: Road) -> Bool {
  is_accepted_road(road)
    and remedy.grinding >= 0
    and remedy.slopes >= 0
    and 0 <= remedy.layers <= 100 - road.layers.max_leveling_layers
    and 0 <= remedy.tolerance <= 10_000 - road.smoothness.grade_tolerance
}

// Returns the road with a remedy applied, as README.md tells a caller to.
pub spec fn with_remedy(road: Road, remedy: Remedy) -> Road {
  require can_apply(remedy, road)
  claim is_accepted_road(result)

  Road {
    sections: range_list(0, road.sections.size).map(at => {
      section = road.sections[at]
      if remedy.first_section <= at <= remedy.last_section {
        loosened(section, remedy)
      } else {
        section
      }
    }),
    layers: LayerLimits {
      ..road.layers,
      max_leveling_layers: road.layers.max_leveling_layers + remedy.layers,
    },
    smoothness: Smoothness {
      ..road.smoothness,
      grade_tolerance: road.smoothness.grade_tolerance + remedy.tolerance,
    },
  }
}

pub spec fn loosened(section: Section, remedy: Remedy) -> Section {
  require remedy.grinding >= 0 and remedy.slopes >= 0

  Section {
    ..section,
    grinding: Range {
      ..section.grinding,
      most: min(section.grinding.most + remedy.grinding, 1000),
    },
    slopes: section.slopes.map(slope => Range {
      least: max(slope.least - remedy.slopes, -10_000),
      most: min(slope.most + remedy.slopes, 10_000),
    }),
  }
}

// Says that with a remedy applied, some plan keeps every limit throughout a run of sections.
pub spec fn clears(remedy: Remedy, run: Range, road: Road, trend: [List<Int>]) -> Bool {
  opaque
  can_apply(remedy, road)
    and 0 <= run.least <= run.most < road.sections.size
    and not is_impossible(run.least, run.most, with_remedy(road, remedy), trend)
}

// Says that a remedy changes only what its kind names, and clears the surroundings of a spot.
pub spec fn works(remedy: Remedy, around: Range, road: Road, trend: [List<Int>]) -> Bool {
  keeps_to_its_kind(remedy, around, road) and clears(remedy, around, road, trend)
}

spec fn keeps_to_its_kind(remedy: Remedy, around: Range, road: Road) -> Bool {
  is_local = around.least <= remedy.first_section <= remedy.last_section <= around.most
    and remedy.layers == 0
    and remedy.tolerance == 0
  is_whole = remedy.first_section == 0
    and remedy.last_section == road.sections.size - 1
    and remedy.grinding == 0
    and remedy.slopes == 0
  match remedy.kind {
    :grinding => is_local and remedy.slopes == 0
    :slopes => is_local and remedy.grinding == 0
    :layers => is_whole and remedy.tolerance == 0
    :tolerance => is_whole and remedy.layers == 0
    :grinding_and_slopes => is_local
  }
}
