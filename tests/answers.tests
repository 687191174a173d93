// Helpers that read the library's answers, or write out the ones that a test expects.

import /resurfacing { Outcome, Spot, Stretch, Work, estimate }
import /src/conflicts { Conflict }
import /src/layers { Treatment }
import /src/remedy { Remedy }
import /src/road { Road }
import /src/samples { like_materials }

// Estimates a road as one stretch.
fn only_stretch(road: Road) -> Stretch { estimate(road, [], like_materials)[0] }

pub fn outcome_of(road: Road) -> Outcome { only_stretch(road).outcome }

pub fn whole_job(road: Road) -> Work { work_of(only_stretch(road)) }

pub fn work_of(stretch: Stretch) -> Work {
  :itemized(work) = stretch.outcome else panic("the stretch is in conflict")
  work
}

pub fn new_heights(work: Work, line: Int) -> List<Int> {
  work.depths.map(section => section[line].new_height)
}

pub fn grinding_depths(work: Work, line: Int) -> List<Int> {
  work.depths.map(section => section[line].grinding)
}

pub fn fill_of(point: Treatment) -> Int { point.leveling.sum() + point.surface }

// Returns the kilograms of millings, leveling and surface.
pub fn masses(work: Work) -> (Int, Int, Int) {
  all = work.quantities
  (all.millings.kilograms, all.leveling.sum(layer => layer.kilograms), all.surface.kilograms)
}

pub fn conflict(first_section: Int, last_section: Int) -> Outcome {
  :in_conflict([Conflict { first_section, last_section }])
}

pub fn spot(first_section: Int, last_section: Int, remedies: [Remedy]) -> Spot {
  Spot { first_section, last_section, remedies }
}
