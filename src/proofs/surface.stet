// Shows that the solutions of the rows are just the heights of the plans that keep the road's
// limits, and so that the two conflict in the same places.

part of surface

spec fn heights_of(plan: Plan) -> Grid { plan.map(section => section.map(work => work.new_height)) }

// Here and below, the rows begin at section `start`, and `first` and `last` count rows.
proof fn plan_solves_rows(
  plan: Plan,
  first: Int,
  road: Road,
  trend: [List<Int>],
  rows: [Row],
  start: Int,
) {
  require restates_from(start, rows, road, trend) and 0 <= first and first + plan.size <= rows.size
  require keeps_limits(plan, start + first, road, trend)
  claim solves(heights_of(plan), rows[first..], plan.size)

  prove every at in 0..plan.size { rows[first + at].accepts(heights_of(plan)[at]) } by {
    index = start + first + at
    work_suits_row(
      plan[at],
      road.sections[index],
      is_tied_end(road, index),
      road.layers,
      rows[first + at],
    )
  }
}

proof fn work_suits_row(
  work: [Treatment],
  section: Section,
  is_tied: Bool,
  layers: LayerLimits,
  row: Row,
) {
  require restates_section(row, section, is_tied, layers)
    and suits_section(work, section, is_tied, layers)
  claim row.accepts(work.map(each => each.new_height))

  prove every at in 0..work.size { row.allowed[at].has(work[at].new_height) } by {
    can_lift_is_complete(work[at], section.points[at].height, section.grinding, layers)
  }
}

// A conflict among the rows is a conflict among the road's own limits.
proof fn conflict_is_real(
  first: Int,
  last: Int,
  road: Road,
  trend: [List<Int>],
  rows: [Row],
  start: Int,
) {
  require restates_from(start, rows, road, trend) and is_conflict(rows, first, last)
  claim is_impossible(start + first, start + last, road, trend)

  prove every plan: Plan {
    if plan.size == last - first + 1 { not keeps_limits(plan, start + first, road, trend) }
  } by {
    plan_solves_rows(plan, first, road, trend, rows, start)
  }
}

spec fn some_work(
  section: Section,
  is_tied: Bool,
  layers: LayerLimits,
  row: Row,
  heights: [Int],
) -> List<Treatment> {
  opaque

  require restates_section(row, section, is_tied, layers) and row.accepts(heights)
  claim suits_section(result, section, is_tied, layers)
  claim every at, work in result { work.new_height == heights[at] }

  range_list(0, heights.size)
    .map(at => some_treatment(section.points[at].height, heights[at], section.grinding, layers))
}

// Any solution of the rows can be built.
proof fn solution_is_possible(
  heights: Grid,
  first: Int,
  last: Int,
  road: Road,
  trend: [List<Int>],
  rows: [Row],
  start: Int,
) {
  require restates_from(start, rows, road, trend) and 0 <= first <= last < rows.size
  require solves(heights, rows[first..], last - first + 1)
  claim not is_impossible(start + first, start + last, road, trend)

  plan = range_list(0, last - first + 1).map(
    at => some_work(
      road.sections[start + first + at],
      is_tied_end(road, start + first + at),
      road.layers,
      rows[first + at],
      heights[at],
    )
  )
  prove keeps_limits(plan, start + first, road, trend)
}

// The rows conflict just where the road's own limits do.
pub proof fn conflicts_match_from(
  first: Int,
  last: Int,
  road: Road,
  trend: [List<Int>],
  rows: [Row],
  start: Int,
) {
  require restates_from(start, rows, road, trend) and 0 <= first <= last < rows.size
  claim is_impossible(start + first, start + last, road, trend) == is_conflict(rows, first, last)

  if is_conflict(rows, first, last) { conflict_is_real(first, last, road, trend, rows, start) }
  if is_impossible(start + first, start + last, road, trend) {
    prove every heights: Grid { not solves(heights, rows[first..], last - first + 1) } by {
      solution_is_possible(heights, first, last, road, trend, rows, start)
    }
  }
}

pub proof fn conflicts_match(first: Int, last: Int, road: Road, trend: [List<Int>], rows: [Row]) {
  require restates(rows, road, trend)
  claim is_impossible(first, last, road, trend) == is_conflict(rows, first, last)

  if 0 <= first <= last < rows.size { conflicts_match_from(first, last, road, trend, rows, 0) }
}

pub proof fn shortest_conflicts_match(
  first: Int,
  last: Int,
  road: Road,
  trend: [List<Int>],
  rows: [Row],
) {
  require restates(rows, road, trend) and 0 <= first <= last < rows.size
  claim is_shortest_conflict(first, last, road, trend) == is_shortest(rows, first, last)

  conflicts_match(first, last, road, trend, rows)
}
