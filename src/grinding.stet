// Takes out of a plan the grinding that it doesn't need.
//
// The lowest surface takes the least asphalt, but is ground as deep as the limits allow. Here its
// layers are kept, and the same search that found it finds the lowest grid of grinding depths.

part proofs/grinding

import ./grid { Grid, Row, lowest_solution, solves }
import ./heights { restates, restates_section }
import ./layers { LayerLimits, Treatment }
import ./ranges { Ladder }
import ./rises { Total, parts_per_mm }
import ./road { Road, Section }
import ./rules { Plan, is_tied_end, is_well_divided, keeps_limits, suits_section }

pub fn with_least_grinding(
  plan: Plan,
  first: Int,
  road: Road,
  trend: [List<Int>],
  rows: [Row],
) -> Plan {
  proved require restates(rows, road, trend) and keeps_limits(plan, first, road, trend)
  claim has_same_fills(result, plan) and keeps_limits(result, first, road, trend)
  claim if is_well_divided(plan, road.layers) { is_well_divided(result, road.layers) }
  claim every other: Plan {
    if has_same_fills(other, plan) and keeps_limits(other, first, road, trend) {
      every at in 0..plan.size { grinds_no_more(result[at], other[at]) }
    }
  }

  depth_rows = List.filled_by(plan.size, at => {
    is_tied = road.is_tied_at(first + at)
    depth_row(rows[first + at], road.sections[first + at], is_tied, plan[at])
  })

  depths = lowest_solution(depth_rows) catch _ {
    // This rules out the panic, which would abort the caller.
    prove false by {
      plan_is_solution(plan, depth_rows, plan, first, road, trend, rows)
    }

    panic("the plan's own grinding is a solution")
  }

  raised = List.filled_by(plan.size, at => regrind(plan[at], depths[at]))

  proof solution_keeps_limits(raised, depths, depth_rows, plan, first, road, trend, rows)
  prove every other: Plan {
    if has_same_fills(other, plan) and keeps_limits(other, first, road, trend) {
      every at in 0..plan.size { grinds_no_more(raised[at], other[at]) }
    }
  } by {
    plan_is_solution(other, depth_rows, plan, first, road, trend, rows)
  }

  raised
}

// Turns the limits on a section's heights into limits on its grinding, given its layers.
fn depth_row(heights: Row, section: Section, is_tied: Bool, work: [Treatment]) -> Row {
  require work.size == heights.allowed.size and work.size == section.points.size
  claim limits_depths(result, heights, section, is_tied, work)

  allowed = List.filled_by(work.size, at => {
    if section.points[at].fixed_height is none and not is_tied {
      Ladder.between(section.grinding.least, section.grinding.most)
    } else {
      Ladder.between(work[at].grinding, work[at].grinding)
    }
  })

  across = List.filled_by(work.size, at => depth_total(work[at], heights.across[at]))
  along = List.filled_by(work.size, at => depth_total(work[at], heights.along[at]))
  Row { allowed, across, along }
}

// Turns a total of the surface's rises into one of the grinding's. Grinding deeper lowers the
// surface, so the least and the most change places.
fn depth_total(work: Treatment, heights: Total) -> Total {
  claim is_depth_total(result, work, heights)

  unground = parts_per_mm * (work.new_height + work.grinding)
  Total { least: unground - heights.most, most: unground - heights.least }
}

// Changes the grinding at each point, and moves the surface to match.
fn regrind(work: [Treatment], depths: [Int]) -> List<Treatment> {
  require depths.size == work.size
  claim is_reground(result, work, depths)

  List.filled_by(work.size, at => {
    new_height = work[at].new_height + work[at].grinding - depths[at]
    Treatment { ..work[at], grinding: depths[at], new_height }
  })
}

pub spec fn has_same_fills(a: Plan, b: Plan) -> Bool {
  a.size == b.size and every at in 0..a.size { fills_the_same(a[at], b[at]) }
}

spec fn fills_the_same(a: [Treatment], b: [Treatment]) -> Bool {
  a.size == b.size and every at in 0..a.size { a[at].fill() == b[at].fill() }
}

pub spec fn grinds_no_more(work: [Treatment], other: [Treatment]) -> Bool {
  work.size == other.size and every at in 0..work.size { work[at].grinding <= other[at].grinding }
}
