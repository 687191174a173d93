// Fits a smooth new surface over a surveyed road, and itemizes the work for each stretch. Where the
// limits conflict, it says what would clear them.

part src/stretch_rules, src/spot_rules, src/proofs/stretches

import ./src/accepted { are_accepted_boundaries, are_accepted_materials, is_accepted_road }
import ./src/conflicts {
  Conflict, all_shortest_conflicts, are_shortest, conflict_widens, holds_a_shortest, is_shortest,
  misses_none, never_nest,
}
import ./src/grid { Row }
import ./src/heights { height_rows, restates }
import ./src/input { BadInput, are_ends, check_materials, check_road, stretch_ends }
import ./src/layers { Treatment }
import ./src/quantities { Materials, Quantities, has_every_point, itemize }
import ./src/remedies { find_remedies }
import ./src/remedy { Remedy }
import ./src/remedy_rules { are_remedies }
import ./src/road { Road }
import ./src/rules { Plan, is_impossible, is_shortest_conflict, is_well_divided, keeps_limits }
import ./src/runs { Run }
import ./src/spots { are_apart, cover, join_touching, surroundings }
import ./src/surface { conflicts_match, fills_no_more, fit, is_best, shortest_conflicts_match }
import ./src/trend { trend_heights }

// A part of the road, from one section to a later one. The next begins at this one's last section.
pub data Stretch { first_section: Int, last_section: Int, outcome: Outcome }

pub type Outcome = itemized(Work) | in_conflict(List<Conflict>)

pub data Work {
  // The depths at each point of each of the stretch's sections, including the first and the last.
  depths: List<List<Treatment>>,
  quantities: Quantities,
}

// A longest run of sections that are each part of some conflict.
pub data Spot {
  first_section: Int,
  last_section: Int,
  // Any one of these leaves no conflict between the spots on either side. There may be none.
  remedies: List<Remedy>,
}

// Fits the new surface, and returns the road's stretches in order. `boundaries` has the index of
// each section where one stretch ends and the next begins, and is empty for a single stretch.
export fn estimate(road: Road, boundaries: [Int], materials: Materials) -> List<Stretch>
    fails BadInput {
  claim succeeds
    == (is_accepted_road(road)
      and are_accepted_boundaries(boundaries, road.sections.size)
      and are_accepted_materials(materials))

  claim if succeeds {
    are_cut_at(result, [0] + boundaries + [road.sections.size - 1])
  }

  claim if succeeds {
    every stretch in result { stretch.keeps_limits(road, trend_heights(road)) }
  }

  claim if succeeds {
    every stretch in result { stretch.has_its_conflicts(road, trend_heights(road)) }
  }

  claim if succeeds { meet_without_steps(result) }
  claim if succeeds { leave_no_lip(result, road) }
  claim if succeeds {
    every stretch in result { stretch.is_measured(road, materials) }
  }

  claim if succeeds {
    every stretch in result { stretch.is_well_divided(road) }
  }

  claim if succeeds { take_the_least(result, road, trend_heights(road)) }

  // If the whole road can be paved, nothing is left out of the bid, and nobody can do with less
  // asphalt.
  claim if succeeds { underbid_every_plan(result, road, trend_heights(road)) }

  check_road(road)
  check_materials(materials)
  ends = stretch_ends(boundaries, road.sections.size)

  trend = trend_heights(road)
  rows = height_rows(road, trend)
  conflicts = conflicts_of_each_stretch(ends, road, trend, rows)

  var stretches = List<Stretch>()
  while stretches.size < conflicts.size {
    // Neighbors that have no conflict are fitted as one surface, so two fits never meet.
    invariant if 0 < stretches.size < conflicts.size and conflicts[stretches.size].is_empty() {
      stretches[stretches.size - 1].outcome is :in_conflict(_)
    }

    // Each run of itemized stretches so far is cut from its own best plan.
    invariant take_the_least(stretches, road, trend)

    stretch = stretches.size
    if conflicts[stretch].is_empty() {
      next_in_conflict = next_stretch_in_conflict(stretch, conflicts)
      reach = sections_to_fit(stretch, next_in_conflict, ends, conflicts)
      proof stops_at_conflicts(reach, conflicts, ends, stretch, next_in_conflict, road, trend)
      clear = fit_stretches(ends[stretch..=next_in_conflict], reach, road, trend, rows, materials)
      stretches.append(clear)
    } else {
      stretches.push(stretch_in_conflict(ends[stretch], ends[stretch + 1], conflicts[stretch]))
    }
  }

  proof least_underbids(stretches, ends, road, trend, rows)
  stretches
}

// Returns the conflicts that affect each of the stretches between `ends`.
fn conflicts_of_each_stretch(
  ends: [Int],
  road: Road,
  trend: [List<Int>],
  rows: [Row],
) -> List<List<Conflict>> {
  proved require restates(rows, road, trend) and ends.size >= 2 and are_ends(ends, rows.size)
  claim result.size == ends.size - 1
  claim every stretch, listed in result {
    are_conflicts_of(listed, ends[stretch], ends[stretch + 1], road, trend)
  }

  all = road_conflicts(road, trend, rows)
  List.filled_by(ends.size - 1, stretch => {
    proof filter_finds_all(all, ends[stretch], ends[stretch + 1], road, trend)
    all.filter(conflict => conflict.affects(ends[stretch], ends[stretch + 1]))
  })
}

// Returns the first stretch after this one that has a conflict, or else the count of stretches.
fn next_stretch_in_conflict(stretch: Int, conflicts: [List<Conflict>]) -> Int {
  var next = stretch + 1
  while next < conflicts.size and conflicts[next].is_empty() { next += 1 }
  next
}

// Returns the sections to fit for the clear stretches `stretch..next_in_conflict`. They go on into
// the stretches on either side, as far as their conflicts, so that the ramp to a bridge there isn't
// left out of these quantities.
fn sections_to_fit(
  stretch: Int,
  next_in_conflict: Int,
  ends: [Int],
  conflicts: [List<Conflict>],
) -> Run {
  var reach = Run(ends[stretch], ends[next_in_conflict])
  if stretch > 0 and conflicts[stretch - 1].last() is some(behind) {
    reach.first_section = min(reach.first_section, behind.last_section + 1)
  }

  if next_in_conflict < conflicts.size {
    ahead = conflicts[next_in_conflict][0]
    reach.last_section = max(reach.last_section, ahead.first_section - 1)
  }

  reach
}

fn stretch_in_conflict(first_section: Int, last_section: Int, conflicts: [Conflict]) -> Stretch {
  Stretch { first_section, last_section, outcome: :in_conflict(conflicts) }
}

// Fits one surface over the sections of `reach`, and itemizes the stretches between `ends`.
fn fit_stretches(
  ends: [Int],
  reach: Run,
  road: Road,
  trend: [List<Int>],
  rows: [Row],
  materials: Materials,
) -> List<Stretch> {
  spec from = ends[0]
  spec to = ends[ends.size - 1]

  proved require restates(rows, road, trend) and ends.size >= 2 and are_ends(ends, rows.size)
  proved require is_clear(from, to, road, trend)
  proved require reaches_back(reach.first_section, from, road, trend)
    and reaches_on(to, reach.last_section, road, trend)
  claim are_cut_at(result, ends)
    and meet_without_steps(result)
    and are_cut_from_best(result, road, trend)
  claim every stretch in result {
    stretch.outcome is :itemized(_)
      and stretch.keeps_limits(road, trend)
      and stretch.is_measured(road, materials)
      and stretch.is_well_divided(road)
  }

  (first, last) = (reach.first_section, reach.last_section)
  fitted = fit(road, trend, rows, first, last)

  // This rules out the panic below, which would abort the caller.
  prove fitted is not none by { reach_is_possible(first, from, to, last, road, trend, rows) }
  plan = fitted else panic("a conflict was missed")
  cut_plan(plan, first, ends, road, materials)
}

// Cuts stretches out of a plan that begins at section `start`, and itemizes each.
fn cut_plan(
  plan: Plan,
  start: Int,
  ends: [Int],
  road: Road,
  materials: Materials,
) -> List<Stretch> {
  proved require ends.size >= 2 and start <= ends[0] and are_ends(ends, start + plan.size)
  proved require 0 <= start and start + plan.size <= road.sections.size
  proved require has_every_point(plan, road.sections[start..start + plan.size])
  claim are_cut_at(result, ends) and meet_without_steps(result)
  claim every stretch in result {
    stretch.is_cut_from(plan, start) and stretch.is_measured(road, materials)
  }

  claim every trend: List<List<Int>> {
    if keeps_limits(plan, start, road, trend) {
      every stretch in result { stretch.keeps_limits(road, trend) }
    }
  }

  List.filled_by(ends.size - 1, at => {
    (first, last) = (ends[at], ends[at + 1])
    depths = copy plan[first - start..=last - start]
    quantities = itemize(road.sections[first..=last], depths, materials)
    Stretch {
      first_section: first,
      last_section: last,
      outcome: :itemized(Work { depths, quantities }),
    }
  })
}

// Returns the rows' conflicts, which are just those of the road's own limits.
fn road_conflicts(road: Road, trend: [List<Int>], rows: [Row]) -> List<Conflict> {
  proved require restates(rows, road, trend)
  claim are_conflicts_of(result, 0, road.sections.size - 1, road, trend)

  conflicts = all_shortest_conflicts(rows)
  proof conflicts_carry_over(conflicts, road, trend, rows)
  conflicts
}

// Returns the road's trouble spots in order, each with the least changes that would clear it.
export fn trouble_spots(road: Road) -> List<Spot> fails BadInput {
  claim succeeds == is_accepted_road(road)
  claim if succeeds { cover_the_conflicts(result, road, trend_heights(road)) }
  claim if succeeds { have_their_remedies(result, road, trend_heights(road)) }

  check_road(road)

  trend = trend_heights(road)
  spots = spot_places(road, trend, height_rows(road, trend))
  List.filled_by(spots.size, at => Spot {
    first_section: spots[at].first_section,
    last_section: spots[at].last_section,
    remedies: find_remedies(road, trend, spots[at], surroundings(spots, at, road.sections.size)),
  })
}

fn spot_places(road: Road, trend: [List<Int>], rows: [Row]) -> List<Run> {
  proved require restates(rows, road, trend)
  claim are_apart(result) and every place in result { place.is_among(road.sections.size) }

  claim every section: Int {
    cover(result, section) == is_in_conflict(section, road, trend)
  }

  join_touching(road_conflicts(road, trend, rows))
}
