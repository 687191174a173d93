// Says what it means for a remedy to clear a spot. Only claims use this. It repeats the numbers
// that the search has, so that a slip in one of those is caught.

part proofs/remedy_rules

import ./accepted { is_accepted_road }
import ./layers { LayerLimits }
import ./ranges { Range }
import ./remedy { Remedy, RemedyKind }
import ./road { Road, Section, Smoothness }
import ./rules { impossible_widens, is_impossible, looser_makes_no_conflict }
import ./runs { Run }

// Says that a remedy only loosens limits, and asks for no more layers or tolerance than are
// accepted.
pub spec fn can_apply(remedy: Remedy, road: Road) -> Bool {
  is_accepted_road(road)
    and remedy.grinding >= 0
    and remedy.slopes >= 0
    and 0 <= remedy.layers <= 100 - road.layers.max_leveling_layers
    and 0 <= remedy.tolerance <= 10_000 - road.smoothness.grade_tolerance
}

// Returns the road with a remedy applied, as README.md tells a caller to.
pub spec fn with_remedy(road: Road, remedy: Remedy) -> Road {
  require can_apply(remedy, road)
  claim is_accepted_road(result)

  Road {
    ..road,
    sections: range_list(0, road.sections.size).map(at => {
      section = road.sections[at]
      if remedy.first_section <= at <= remedy.last_section {
        loosened(section, remedy)
      } else {
        section
      }
    }),
    layers: LayerLimits {
      ..road.layers,
      max_leveling_layers: road.layers.max_leveling_layers + remedy.layers,
    },
    smoothness: Smoothness {
      ..road.smoothness,
      grade_tolerance: road.smoothness.grade_tolerance + remedy.tolerance,
    },
  }
}

pub spec fn loosened(section: Section, remedy: Remedy) -> Section {
  require remedy.grinding >= 0 and remedy.slopes >= 0

  Section {
    ..section,
    grinding: Range {
      ..section.grinding,
      most: min(section.grinding.most + remedy.grinding, 1000),
    },
    slopes: section.slopes.map(slope => Range {
      least: max(slope.least - remedy.slopes, -10_000),
      most: min(slope.most + remedy.slopes, 10_000),
    }),
  }
}

// Says that with a remedy applied, some plan keeps every limit throughout a run of sections.
pub spec fn clears(remedy: Remedy, run: Run, road: Road, trend: [List<Int>]) -> Bool {
  opaque
  can_apply(remedy, road)
    and run.is_among(road.sections.size)
    and not is_impossible(run.first_section, run.last_section, with_remedy(road, remedy), trend)
}

// Says that these are the remedies for the spot whose surroundings are `around`: the least of each
// kind that's called for, in order.
pub spec fn are_remedies(listed: [Remedy], around: Run, road: Road, trend: [List<Int>]) -> Bool {
  opaque
  every at, remedy in listed {
    works(remedy, around, road, trend)
      and is_least(remedy, around, road, trend)
      and every earlier in 0..at { rank(listed[earlier].kind) < rank(remedy.kind) }
  }
    and every kind: RemedyKind {
      is_called_for(kind, around, road, trend) == any remedy in listed { remedy.kind == kind }
    }
}

pub spec fn rank(kind: RemedyKind) -> Int {
  match kind {
    :grinding => 1
    :slopes => 2
    :layers => 3
    :tolerance => 4
    :grinding_and_slopes => 5
  }
}

// Grinding and slopes together are only for a spot that nothing clears alone.
spec fn is_called_for(kind: RemedyKind, around: Run, road: Road, trend: [List<Int>]) -> Bool {
  can_clear(kind, around, road, trend)
    and (kind != :grinding_and_slopes
      or every alone: RemedyKind { alone == kind or not can_clear(alone, around, road, trend) })
}

pub spec fn can_clear(kind: RemedyKind, around: Run, road: Road, trend: [List<Int>]) -> Bool {
  opaque
  any remedy: Remedy { remedy.kind == kind and works(remedy, around, road, trend) }
}

// Says that no other remedy of the same kind works and gives up less.
pub spec fn is_least(remedy: Remedy, around: Run, road: Road, trend: [List<Int>]) -> Bool {
  opaque
  every other: Remedy {
    if other.kind == remedy.kind and works(other, around, road, trend) {
      not gives_up_less(other, remedy)
    }
  }
}

// The amounts count first, with slopes before grinding. Then a later start, and then an earlier
// end.
pub spec fn gives_up_less(remedy: Remedy, other: Remedy) -> Bool {
  if remedy.slopes != other.slopes { return remedy.slopes < other.slopes }
  if remedy.grinding != other.grinding { return remedy.grinding < other.grinding }
  if remedy.layers != other.layers { return remedy.layers < other.layers }
  if remedy.tolerance != other.tolerance { return remedy.tolerance < other.tolerance }
  if remedy.first_section != other.first_section {
    return remedy.first_section > other.first_section
  }

  remedy.last_section < other.last_section
}

// Says that a remedy changes only what its kind names, and clears the surroundings of a spot.
pub spec fn works(remedy: Remedy, around: Run, road: Road, trend: [List<Int>]) -> Bool {
  keeps_to_its_kind(remedy, around, road) and clears(remedy, around, road, trend)
}

spec fn keeps_to_its_kind(remedy: Remedy, around: Run, road: Road) -> Bool {
  is_local = around.first_section
      <= remedy.first_section
      <= remedy.last_section
      <= around.last_section
    and remedy.layers == 0
    and remedy.tolerance == 0
  is_whole = remedy.first_section == 0
    and remedy.last_section == road.sections.size - 1
    and remedy.grinding == 0
    and remedy.slopes == 0
  match remedy.kind {
    :grinding => is_local and remedy.slopes == 0
    :slopes => is_local and remedy.grinding == 0
    :layers => is_whole and remedy.tolerance == 0
    :tolerance => is_whole and remedy.layers == 0
    :grinding_and_slopes => is_local
  }
}
