// Fits the new surface over a run of sections.

part proofs/surface

import ./conflicts { is_conflict, is_shortest }
import ./grid { Grid, Row, lowest_solution, solves }
import ./grinding { grinds_no_more, has_same_fills, with_least_grinding }
import ./heights { restates, restates_from, restates_section }
import ./layers { LayerLimits, Treatment, can_lift_is_complete, some_treatment, treat }
import ./road { Road, Section }
import ./rules {
  Plan, is_impossible, is_shortest_conflict, is_tied_end, is_well_divided, keeps_limits,
  suits_section,
}

// Returns the best plan for sections `first` to `last`, or none if their limits conflict.
pub fn fit(road: Road, trend: [List<Int>], rows: [Row], first: Int, last: Int) -> Plan? {
  require 0 <= first <= last < rows.size
  proved require restates(rows, road, trend)
  claim match result {
    some(plan) => plan.size == last - first + 1 and is_best(plan, first, road, trend)
    none => is_impossible(first, last, road, trend)
  }

  claim if result is some(plan) { is_well_divided(plan, road.layers) }

  with_least_grinding(try lowest_plan(road, trend, rows, first, last), first, road, trend, rows)
}

// Says that a plan keeps the limits, that no other which does has less asphalt at any point, and
// that none with the same asphalt has less grinding at any point.
pub spec fn is_best(plan: Plan, first: Int, road: Road, trend: [List<Int>]) -> Bool {
  keeps_limits(plan, first, road, trend) and every other: Plan {
    if other.size == plan.size and keeps_limits(other, first, road, trend) {
      every at in 0..plan.size {
        fills_no_more(plan[at], other[at])
          and (not has_same_fills(other, plan) or grinds_no_more(plan[at], other[at]))
      }
    }
  }
}

// Returns the plan whose surface is lowest, and so takes the least asphalt at every point.
pub fn lowest_plan(road: Road, trend: [List<Int>], rows: [Row], first: Int, last: Int) -> Plan? {
  require 0 <= first <= last < rows.size
  proved require restates(rows, road, trend)
  claim if result is some(plan) {
    plan.size == last - first + 1
      and keeps_limits(plan, first, road, trend)
      and is_well_divided(plan, road.layers)
  }

  claim every other: Plan {
    if other.size == last - first + 1 and keeps_limits(other, first, road, trend) {
      result is some(plan) and every at in 0..plan.size { fills_no_more(plan[at], other[at]) }
    }
  } by {
    plan_solves_rows(other, first, road, trend, rows, 0)
    prove solves(heights_of(other), rows[first..=last], other.size)
  }

  heights = lowest_solution(rows[first..=last]) catch _ { return none }
  List.filled_by(heights.size, at => {
    is_tied = road.is_tied_at(first + at)
    treat_section(road.sections[first + at], is_tied, road.layers, rows[first + at], heights[at])
  })
}

fn treat_section(
  section: Section,
  is_tied: Bool,
  layers: LayerLimits,
  row: Row,
  heights: [Int],
) -> List<Treatment> {
  proved require restates_section(row, section, is_tied, layers) and row.accepts(heights)
  claim suits_section(result, section, is_tied, layers)
  claim every at, work in result {
    work.new_height == heights[at] and work.is_well_divided(layers)
  }

  claim every other: List<Treatment> {
    if suits_section(other, section, is_tied, layers)
        and every at, work in other { heights[at] <= work.new_height } {
      fills_no_more(result, other)
    }
  }

  List.filled_by(
    heights.size,
    at => treat(section.points[at].height, heights[at], section.grinding, layers),
  )
}

pub spec fn fills_no_more(work: [Treatment], other: [Treatment]) -> Bool {
  work.size == other.size and every at in 0..work.size { work[at].fill() <= other[at].fill() }
}
