// Shows that the solutions of the grid of depths are just the plans that keep the road's limits.

part of grinding

spec fn depths_of(plan: Plan) -> Grid { plan.map(section => section.map(work => work.grinding)) }

spec fn limits_depths(
  depths: Row,
  heights: Row,
  section: Section,
  is_tied: Bool,
  work: [Treatment],
) -> Bool {
  opaque
  work.size == depths.allowed.size
    and work.size == heights.allowed.size
    and work.size == section.points.size
    and every at in 0..work.size {
      is_depth_total(depths.across[at], work[at], heights.across[at])
    }
    and every at in 0..work.size {
      is_depth_total(depths.along[at], work[at], heights.along[at])
    }
    and every at, point in section.points {
      every depth: Int {
        is_free = point.fixed_height is none and not is_tied
        depths.allowed[at].has(depth)
          == if is_free { section.grinding.has(depth) } else { depth == work[at].grinding }
      }
    }
}

spec fn is_depth_total(depths: Total, work: Treatment, heights: Total) -> Bool {
  unground = 10_000 * (work.new_height + work.grinding)
  depths.least + heights.most == unground and depths.most + heights.least == unground
}

spec fn is_reground(moved: [Treatment], work: [Treatment], depths: [Int]) -> Bool {
  moved.size == work.size and depths.size == work.size and every at, each in moved {
    each.grinding == depths[at]
      and each.new_height + each.grinding == work[at].new_height + work[at].grinding
      and each.leveling == work[at].leveling
      and each.surface == work[at].surface
  }
}

spec fn limits_all_depths(
  depth_rows: [Row],
  plan: Plan,
  first: Int,
  road: Road,
  rows: [Row],
) -> Bool {
  0 <= first
    and first + plan.size <= rows.size
    and rows.size == road.sections.size
    and depth_rows.size == plan.size
    and every at in 0..plan.size {
      limits_depths(
        depth_rows[at],
        rows[first + at],
        road.sections[first + at],
        is_tied_end(road, first + at),
        plan[at],
      )
    }
}

proof fn solution_keeps_limits(
  raised: Plan,
  depths: Grid,
  depth_rows: [Row],
  plan: Plan,
  first: Int,
  road: Road,
  trend: [List<Int>],
  rows: [Row],
) {
  require restates(rows, road, trend) and keeps_limits(plan, first, road, trend)
  require limits_all_depths(depth_rows, plan, first, road, rows)
  require solves(depths, depth_rows, plan.size) and raised.size == plan.size
  require every at in 0..plan.size { is_reground(raised[at], plan[at], depths[at]) }
  claim keeps_limits(raised, first, road, trend)

  prove every at in 0..plan.size {
    suits_section(raised[at], road.sections[first + at], is_tied_end(road, first + at), road.layers)
  } by {
    accepted_depths_suit(
      raised[at],
      depths[at],
      depth_rows[at],
      rows[first + at],
      road.sections[first + at],
      is_tied_end(road, first + at),
      road.layers,
      plan[at],
    )
  }
}

proof fn accepted_depths_suit(
  moved: [Treatment],
  depths: [Int],
  limits: Row,
  heights: Row,
  section: Section,
  is_tied: Bool,
  layers: LayerLimits,
  work: [Treatment],
) {
  require restates_section(heights, section, is_tied, layers)
    and suits_section(work, section, is_tied, layers)
  require limits_depths(limits, heights, section, is_tied, work)
  require limits.accepts(depths) and is_reground(moved, work, depths)
  claim suits_section(moved, section, is_tied, layers)
}

proof fn plan_is_solution(
  other: Plan,
  depth_rows: [Row],
  plan: Plan,
  first: Int,
  road: Road,
  trend: [List<Int>],
  rows: [Row],
) {
  require restates(rows, road, trend) and keeps_limits(plan, first, road, trend)
  require limits_all_depths(depth_rows, plan, first, road, rows)
  require has_same_fills(other, plan) and keeps_limits(other, first, road, trend)
  claim solves(depths_of(other), depth_rows, plan.size)

  prove every at in 0..plan.size { depth_rows[at].accepts(depths_of(other)[at]) }
}
