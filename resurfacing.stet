// Fits a smooth new surface over a surveyed road, and itemizes the work for each stretch.

import ./src/conflicts { find_conflicts }
import ./src/grid { Row }
import ./src/heights { height_rows, restates }
import ./src/input { BadInput, are_ends, check_materials, check_road, stretch_ends }
import ./src/layers { Treatment }
import ./src/quantities { Materials, Quantities, has_every_point, itemize }
import ./src/road { Road }
import ./src/rules { Plan, is_impossible, keeps_limits }
import ./src/surface { conflict_is_real, fit }
import ./src/trend { trend_rises }

// A part of the road, from one section to a later one. The next begins at this one's last section.
pub data Stretch { first_section: Int, last_section: Int, outcome: Outcome }

pub type Outcome = itemized(Work) | in_conflict(List<Conflict>)

pub data Work {
  // The depths at each point of each of the stretch's sections, including the first and the last.
  depths: List<List<Treatment>>,
  quantities: Quantities,
}

// Sections whose limits no surface can keep, though one could without the first or the last of
// them.
pub data Conflict { first_section: Int, last_section: Int }

// Fits the new surface, and returns the road's stretches in order. `boundaries` has the index of
// each section where one stretch ends and the next begins, and is empty for a single stretch.
export fn estimate(road: Road, boundaries: [Int], materials: Materials) -> List<Stretch>
    fails BadInput {
  claim if succeeds {
    are_cut_at(result, [0] + boundaries + [road.sections.size - 1])
  }

  claim if succeeds {
    every stretch in result { stretch.is_right(road, trend_rises(road)) }
  }

  claim if succeeds { meet_without_steps(result) }
  claim if succeeds {
    every stretch in result { stretch.is_measured(road, materials) }
  }

  check_road(road)
  check_materials(materials)
  ends = stretch_ends(boundaries, road.sections.size)

  trend = trend_rises(road)
  rows = height_rows(road, trend)
  conflicts = road_conflicts(road, trend, rows)
  affecting = List.filled_by(
    ends.size - 1,
    at => conflicts.filter(conflict => conflict.affects(ends[at], ends[at + 1])),
  )

  var stretches = List<Stretch>()
  while stretches.size < affecting.size {
    // Neighbors that have no conflict are fitted as one surface, so two fits never meet.
    invariant if 0 < stretches.size < affecting.size and affecting[stretches.size].is_empty() {
      stretches[stretches.size - 1].outcome is :in_conflict(_)
    }

    at = stretches.size
    if affecting[at].is_empty() {
      var stop = at + 1
      while stop < affecting.size and affecting[stop].is_empty() { stop += 1 }

      // The fit goes on into the stretches on either side, as far as their conflicts, so that the
      // ramp to a bridge there isn't left out of these quantities.
      var first = ends[at], last = ends[stop]
      if at > 0 and affecting[at - 1].last() is some(behind) {
        first = min(first, behind.last_section + 1)
      }

      if stop < affecting.size { last = max(last, affecting[stop][0].first_section - 1) }

      plan = fit(road, trend, rows, first, last) else panic("a conflict was missed")
      stretches.append(cut_plan(plan, first, ends[at..=stop], road, materials))
    } else {
      outcome = Outcome.in_conflict(affecting[at])
      stretches.push(Stretch { first_section: ends[at], last_section: ends[at + 1], outcome })
    }
  }

  stretches
}

fn road_conflicts(road: Road, trend: [List<Int>], rows: [Row]) -> List<Conflict> {
  proved require restates(rows, road, trend)
  claim every conflict in result {
    is_impossible(conflict.first_section, conflict.last_section, road, trend)
  } by {
    conflict_is_real(conflict.first_section, conflict.last_section, road, trend, rows)
  }

  find_conflicts(rows).map(run => Conflict { first_section: run.least, last_section: run.most })
}

// A conflict affects the stretches that it runs through. One that's within a single section affects
// each stretch that has that section.
fn Conflict.affects(self, first: Int, last: Int) -> Bool {
  if @first_section == @last_section { return first <= @first_section <= last }
  @first_section < last and first < @last_section
}

// Cuts stretches out of a plan that begins at section `start`, and itemizes each.
fn cut_plan(
  plan: Plan,
  start: Int,
  ends: [Int],
  road: Road,
  materials: Materials,
) -> List<Stretch> {
  proved require ends.size >= 2 and start <= ends[0] and are_ends(ends, start + plan.size)
  proved require 0 <= start and start + plan.size <= road.sections.size
  proved require has_every_point(plan, road.sections[start..start + plan.size])
  claim are_cut_at(result, ends) and meet_without_steps(result)
  claim every stretch in result { stretch.is_measured(road, materials) }
  claim every trend: List<List<Int>> {
    if keeps_limits(plan, start, road, trend) {
      every stretch in result { stretch.is_right(road, trend) }
    }
  }

  List.filled_by(ends.size - 1, at => {
    (first, last) = (ends[at], ends[at + 1])
    depths = copy plan[first - start..=last - start]
    quantities = itemize(road.sections[first..=last], depths, materials)
    Stretch {
      first_section: first,
      last_section: last,
      outcome: :itemized(Work { depths, quantities }),
    }
  })
}

// Says that a stretch's depths keep every limit, or else that it's affected by a real conflict.
spec fn Stretch.is_right(self, road: Road, trend: [List<Int>]) -> Bool {
  match @outcome {
    :itemized(work) => work.depths.size == @last_section - @first_section + 1
      and keeps_limits(work.depths, @first_section, road, trend)
    :in_conflict(conflicts) => conflicts.size > 0 and every conflict in conflicts {
      conflict.affects(@first_section, @last_section)
        and is_impossible(conflict.first_section, conflict.last_section, road, trend)
    }
  }
}

// Says that a stretch's quantities are those of its own depths, stations and widths.
spec fn Stretch.is_measured(self, road: Road, materials: Materials) -> Bool {
  :itemized(work) = @outcome else return true
  0 <= @first_section <= @last_section < road.sections.size
    and work.quantities.covers(
      road.sections[@first_section..=@last_section],
      work.depths,
      materials,
    )
}

spec fn are_cut_at(stretches: [Stretch], ends: [Int]) -> Bool {
  stretches.size == ends.size - 1 and every at, stretch in stretches {
    stretch.first_section == ends[at] and stretch.last_section == ends[at + 1]
  }
}

// Says that neighboring stretches agree on the section that they share.
spec fn meet_without_steps(stretches: [Stretch]) -> Bool {
  every at in 1..stretches.size {
    if stretches[at - 1].outcome is :itemized(before)
        and stretches[at].outcome is :itemized(after) {
      before.depths.last() == after.depths.first()
    }
  }
}
