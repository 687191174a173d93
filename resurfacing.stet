// Fits a smooth new surface over a surveyed road, and itemizes the work for each stretch.

part src/proofs/stretches

import ./src/conflicts {
  conflict_widens, find_conflicts, holds_a_shortest, is_shortest, never_nest,
}
import ./src/grid { Row }
import ./src/heights { height_rows, restates }
import ./src/input { BadInput, are_ends, check_materials, check_road, stretch_ends }
import ./src/layers { Treatment }
import ./src/quantities { Materials, Quantities, has_every_point, itemize }
import ./src/road { Road }
import ./src/rules { Plan, is_impossible, is_shortest_conflict, keeps_limits }
import ./src/surface { conflicts_match, fills_no_more, fit, is_best, shortest_conflicts_match }
import ./src/trend { trend_rises }

// A part of the road, from one section to a later one. The next begins at this one's last section.
pub data Stretch { first_section: Int, last_section: Int, outcome: Outcome }

pub type Outcome = itemized(Work) | in_conflict(List<Conflict>)

pub data Work {
  // The depths at each point of each of the stretch's sections, including the first and the last.
  depths: List<List<Treatment>>,
  quantities: Quantities,
}

// Sections whose limits no surface can keep, though one could without the first or the last of
// them.
pub data Conflict { first_section: Int, last_section: Int }

// Fits the new surface, and returns the road's stretches in order. `boundaries` has the index of
// each section where one stretch ends and the next begins, and is empty for a single stretch.
export fn estimate(road: Road, boundaries: [Int], materials: Materials) -> List<Stretch>
    fails BadInput {
  claim if succeeds {
    are_cut_at(result, [0] + boundaries + [road.sections.size - 1])
  }

  claim if succeeds {
    every stretch in result { stretch.keeps_limits(road, trend_rises(road)) }
  }

  claim if succeeds {
    every stretch in result { stretch.has_its_conflicts(road, trend_rises(road)) }
  }

  claim if succeeds { meet_without_steps(result) }
  claim if succeeds {
    every stretch in result { stretch.is_measured(road, materials) }
  }

  claim if succeeds { take_the_least(result, road, trend_rises(road)) }

  // If the whole road can be paved, nothing is left out of the bid, and nobody can do with less
  // asphalt.
  claim if succeeds { underbid_every_plan(result, road, trend_rises(road)) }

  check_road(road)
  check_materials(materials)
  ends = stretch_ends(boundaries, road.sections.size)

  trend = trend_rises(road)
  rows = height_rows(road, trend)
  conflicts = road_conflicts(road, trend, rows)
  affecting = List.filled_by(
    ends.size - 1,
    at => conflicts.filter(conflict => conflict.affects(ends[at], ends[at + 1])),
  )

  prove every at in 0..affecting.size {
    are_conflicts_of(affecting[at], ends[at], ends[at + 1], road, trend)
  } by {
    filter_finds_all(conflicts, ends[at], ends[at + 1], road, trend)
  }

  prove every at in 0..affecting.size {
    if affecting[at].is_empty() { is_clear(ends[at], ends[at + 1], road, trend) }
  }

  var stretches = List<Stretch>()
  while stretches.size < affecting.size {
    // Neighbors that have no conflict are fitted as one surface, so two fits never meet.
    invariant if 0 < stretches.size < affecting.size and affecting[stretches.size].is_empty() {
      stretches[stretches.size - 1].outcome is :in_conflict(_)
    }

    invariant every stretch in stretches { stretch.has_its_conflicts(road, trend) }
    invariant take_the_least(stretches, road, trend)

    at = stretches.size
    if affecting[at].is_empty() {
      var stop = at + 1
      while stop < affecting.size and affecting[stop].is_empty() {
        invariant at < stop <= affecting.size and is_clear(ends[at], ends[stop], road, trend)

        proof clear_runs_join(ends[at], ends[stop], ends[stop + 1], road, trend)
        stop += 1
      }

      // The fit goes on into the stretches on either side, as far as their conflicts, so that the
      // ramp to a bridge there isn't left out of these quantities.
      var first = ends[at], last = ends[stop]
      if at > 0 and affecting[at - 1].last() is some(behind) {
        first = min(first, behind.last_section + 1)
      }

      if stop < affecting.size { last = max(last, affecting[stop][0].first_section - 1) }

      proof stops_at_conflicts(first, last, affecting, ends, at, stop, road, trend)
      neighbors = fit_stretches(ends[at..=stop], first, last, road, trend, rows, materials)
      prove every index, stretch in neighbors {
        affecting[at + index].is_empty() and stretch.has_its_conflicts(road, trend)
      }

      proof neighbors_join(stretches, neighbors, road, trend)
      stretches.append(neighbors)
    } else {
      outcome = Outcome.in_conflict(affecting[at])
      stretch = Stretch { first_section: ends[at], last_section: ends[at + 1], outcome }
      proof conflict_joins(stretches, stretch, road, trend)
      stretches.push(stretch)
    }
  }

  proof least_underbids(stretches, ends, road, trend, rows)
  stretches
}

fn road_conflicts(road: Road, trend: [List<Int>], rows: [Row]) -> List<Conflict> {
  proved require restates(rows, road, trend)
  claim are_conflicts_of(result, 0, road.sections.size - 1, road, trend)

  runs = find_conflicts(rows)
  prove every at, run in runs {
    every earlier in 0..at { runs[earlier].most < run.most }
  } by {
    never_nest(rows, run.least, run.most, runs[earlier].least, runs[earlier].most)
  }

  prove every run in runs { is_shortest_conflict(run.least, run.most, road, trend) } by {
    shortest_conflicts_match(run.least, run.most, road, trend, rows)
  }

  prove every first in 0..rows.size {
    every last in first..rows.size {
      if is_shortest_conflict(first, last, road, trend) {
        any run in runs { run.least == first and run.most == last }
      }
    }
  } by {
    shortest_conflicts_match(first, last, road, trend, rows)
  }

  runs.map(run => Conflict { first_section: run.least, last_section: run.most })
}

// A conflict affects the stretches that it runs through. One that's within a single section affects
// each stretch that has that section.
fn Conflict.affects(self, first: Int, last: Int) -> Bool {
  if @first_section == @last_section { return first <= @first_section <= last }
  @first_section < last and first < @last_section
}

// Fits one surface over sections `first` to `last`, and itemizes the stretches between `ends`.
fn fit_stretches(
  ends: [Int],
  first: Int,
  last: Int,
  road: Road,
  trend: [List<Int>],
  rows: [Row],
  materials: Materials,
) -> List<Stretch> {
  spec from = ends[0]
  spec to = ends[ends.size - 1]

  proved require restates(rows, road, trend) and ends.size >= 2 and are_ends(ends, rows.size)
  proved require is_clear(from, to, road, trend)
  proved require reaches_back(first, from, road, trend) and reaches_on(to, last, road, trend)
  claim are_cut_at(result, ends)
    and meet_without_steps(result)
    and are_cut_from_best(result, road, trend)
  claim every stretch in result {
    stretch.outcome is :itemized(_)
      and stretch.keeps_limits(road, trend)
      and stretch.is_measured(road, materials)
  }

  fitted = fit(road, trend, rows, first, last)

  // This rules out the panic below, which would abort the caller.
  prove fitted is not none by { reach_is_possible(first, from, to, last, road, trend, rows) }
  plan = fitted else panic("a conflict was missed")
  stretches = cut_plan(plan, first, ends, road, materials)
  prove is_best_for(plan, first, stretches, road, trend)
  stretches
}

// Cuts stretches out of a plan that begins at section `start`, and itemizes each.
fn cut_plan(
  plan: Plan,
  start: Int,
  ends: [Int],
  road: Road,
  materials: Materials,
) -> List<Stretch> {
  proved require ends.size >= 2 and start <= ends[0] and are_ends(ends, start + plan.size)
  proved require 0 <= start and start + plan.size <= road.sections.size
  proved require has_every_point(plan, road.sections[start..start + plan.size])
  claim are_cut_at(result, ends) and meet_without_steps(result)
  claim every stretch in result {
    stretch.is_cut_from(plan, start) and stretch.is_measured(road, materials)
  }

  claim every trend: List<List<Int>> {
    if keeps_limits(plan, start, road, trend) {
      every stretch in result { stretch.keeps_limits(road, trend) }
    }
  }

  List.filled_by(ends.size - 1, at => {
    (first, last) = (ends[at], ends[at + 1])
    depths = copy plan[first - start..=last - start]
    quantities = itemize(road.sections[first..=last], depths, materials)
    Stretch {
      first_section: first,
      last_section: last,
      outcome: :itemized(Work { depths, quantities }),
    }
  })
}

// Says that a stretch's depths keep every limit.
spec fn Stretch.keeps_limits(self, road: Road, trend: [List<Int>]) -> Bool {
  :itemized(work) = @outcome else return true
  work.depths.size == @last_section - @first_section + 1
    and keeps_limits(work.depths, @first_section, road, trend)
}

// Says that a stretch goes without a quantity just when conflicts affect it, and then lists them.
spec fn Stretch.has_its_conflicts(self, road: Road, trend: [List<Int>]) -> Bool {
  match @outcome {
    :itemized(_) => is_clear(@first_section, @last_section, road, trend)
    :in_conflict(listed) =>
      listed.size > 0 and are_conflicts_of(listed, @first_section, @last_section, road, trend)
  }
}

// Says that no conflict affects sections `from` to `to`.
spec fn is_clear(from: Int, to: Int, road: Road, trend: [List<Int>]) -> Bool {
  opaque
  every first in 0..road.sections.size {
    every last in first..road.sections.size {
      not (is_shortest_conflict(first, last, road, trend) and runs_through(first, last, from, to))
    }
  }
}

// Says that these are all the conflicts that affect sections `from` to `to`, in order.
spec fn are_conflicts_of(
  listed: [Conflict],
  from: Int,
  to: Int,
  road: Road,
  trend: [List<Int>],
) -> Bool {
  opaque
  every at, each in listed {
    0 <= each.first_section <= each.last_section < road.sections.size
      and is_shortest_conflict(each.first_section, each.last_section, road, trend)
      and runs_through(each.first_section, each.last_section, from, to)
      and every earlier in 0..at {
        listed[earlier].first_section < each.first_section
          and listed[earlier].last_section < each.last_section
      }
  }
    and every first in 0..road.sections.size {
      every last in first..road.sections.size {
        if is_shortest_conflict(first, last, road, trend) and runs_through(first, last, from, to) {
          any each in listed { each.first_section == first and each.last_section == last }
        }
      }
    }
}

// Says that sections `first` to `last` lie within `from` to `to`, or have a span in common with
// them.
spec fn runs_through(first: Int, last: Int, from: Int, to: Int) -> Bool {
  (from <= first and last <= to) or max(first, from) < min(last, to)
}

// Says that each run of itemized stretches, between conflicts or the road's ends, has the best
// plan.
spec fn take_the_least(stretches: [Stretch], road: Road, trend: [List<Int>]) -> Bool {
  opaque
  every at in 0..stretches.size {
    every stop in at + 1..=stretches.size {
      if is_itemized_run(stretches, at, stop) {
        are_cut_from_best(stretches[at..stop], road, trend)
      }
    }
  }
}

spec fn is_itemized_run(stretches: [Stretch], at: Int, stop: Int) -> Bool {
  0 <= at < stop <= stretches.size
    and (at == 0 or stretches[at - 1].outcome is :in_conflict(_))
    and (stop == stretches.size or stretches[stop].outcome is :in_conflict(_))
    and every each in at..stop { stretches[each].outcome is :itemized(_) }
}

spec fn are_cut_from_best(run: [Stretch], road: Road, trend: [List<Int>]) -> Bool {
  opaque
  any first in 0..road.sections.size {
    any plan: Plan { is_best_for(plan, first, run, road, trend) }
  }
}

// Says that stretches are cut from the best plan for their sections, and for those on either side
// as far as a conflict.
spec fn is_best_for(
  plan: Plan,
  first: Int,
  run: [Stretch],
  road: Road,
  trend: [List<Int>],
) -> Bool {
  run.size > 0
    and reaches_back(first, run[0].first_section, road, trend)
    and reaches_on(run[run.size - 1].last_section, first + plan.size - 1, road, trend)
    and is_best(plan, first, road, trend)
    and every stretch in run { stretch.is_cut_from(plan, first) }
}

spec fn Stretch.is_cut_from(self, plan: Plan, start: Int) -> Bool {
  :itemized(work) = @outcome else return false
  start <= @first_section <= @last_section < start + plan.size
    and work.depths == plan[@first_section - start..=@last_section - start]
}

// Says that if any plan keeps the whole road's limits, every stretch is itemized, with no more
// asphalt than that plan at any point.
spec fn underbid_every_plan(stretches: [Stretch], road: Road, trend: [List<Int>]) -> Bool {
  opaque
  every rival: Plan {
    if rival.size == road.sections.size and keeps_limits(rival, 0, road, trend) {
      every stretch in stretches { stretch.underbids(rival) }
    }
  }
}

spec fn Stretch.underbids(self, rival: Plan) -> Bool {
  :itemized(work) = @outcome else return false
  0 <= @first_section
    and @first_section + work.depths.size <= rival.size
    and every at, section in work.depths { fills_no_more(section, rival[@first_section + at]) }
}

// Says that going back from section `from`, `first` is as far as one gets before meeting a conflict
// or the road's start.
spec fn reaches_back(first: Int, from: Int, road: Road, trend: [List<Int>]) -> Bool {
  0 <= first <= from
    and (first == 0 or is_in_conflict(first - 1, road, trend))
    and every section in first..from { not is_in_conflict(section, road, trend) }
}

// Says the same of going on from section `to` as far as `last`.
spec fn reaches_on(to: Int, last: Int, road: Road, trend: [List<Int>]) -> Bool {
  to <= last < road.sections.size
    and (last == road.sections.size - 1 or is_in_conflict(last + 1, road, trend))
    and every section in to + 1..=last { not is_in_conflict(section, road, trend) }
}

spec fn is_in_conflict(section: Int, road: Road, trend: [List<Int>]) -> Bool {
  any first in 0..=section {
    any last in section..road.sections.size { is_shortest_conflict(first, last, road, trend) }
  }
}

// Says that a stretch's quantities are those of its own depths, stations and widths.
spec fn Stretch.is_measured(self, road: Road, materials: Materials) -> Bool {
  :itemized(work) = @outcome else return true
  0 <= @first_section <= @last_section < road.sections.size
    and work.quantities.covers(
      road.sections[@first_section..=@last_section],
      work.depths,
      materials,
    )
}

spec fn are_cut_at(stretches: [Stretch], ends: [Int]) -> Bool {
  stretches.size == ends.size - 1 and every at, stretch in stretches {
    stretch.first_section == ends[at] and stretch.last_section == ends[at + 1]
  }
}

// Says that neighboring stretches agree on the section that they share.
spec fn meet_without_steps(stretches: [Stretch]) -> Bool {
  every at in 1..stretches.size {
    if stretches[at - 1].outcome is :itemized(before)
        and stretches[at].outcome is :itemized(after) {
      before.depths.last() == after.depths.first()
    }
  }
}
