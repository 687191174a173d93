// Carries what's proved of the conflicts and of a fit over to the stretches that the caller gets.

part of resurfacing

proof fn filter_finds_all(
  conflicts: [Conflict],
  from: Int,
  to: Int,
  road: Road,
  trend: [List<Int>],
) {
  require 0 <= from < to < road.sections.size
  require are_conflicts_of(conflicts, 0, road.sections.size - 1, road, trend)
  claim are_conflicts_of(
    conflicts.filter(conflict => conflict.affects(from, to)),
    from,
    to,
    road,
    trend,
  )
}

proof fn clear_runs_join(from: Int, middle: Int, to: Int, road: Road, trend: [List<Int>]) {
  require from < middle < to
    and is_clear(from, middle, road, trend)
    and is_clear(middle, to, road, trend)
  claim is_clear(from, to, road, trend)
}

// `listed` is the conflicts of the stretch that runs from `before` to `from`.
proof fn stops_at_last_conflict(
  listed: [Conflict],
  before: Int,
  first: Int,
  from: Int,
  to: Int,
  road: Road,
  trend: [List<Int>],
) {
  require 0 <= before < from < to and is_clear(from, to, road, trend)
  require listed.size > 0 and are_conflicts_of(listed, before, from, road, trend)
  require first == min(from, listed[listed.size - 1].last_section + 1)
  claim reaches_back(first, from, road, trend)
}

// `listed` is the conflicts of the stretch that runs from `to` to `after`.
proof fn stops_at_first_conflict(
  listed: [Conflict],
  from: Int,
  to: Int,
  last: Int,
  after: Int,
  road: Road,
  trend: [List<Int>],
) {
  require from < to < after < road.sections.size and is_clear(from, to, road, trend)
  require listed.size > 0 and are_conflicts_of(listed, to, after, road, trend)
  require last == max(to, listed[0].first_section - 1)
  claim reaches_on(to, last, road, trend)
}

proof fn reach_is_possible(
  first: Int,
  from: Int,
  to: Int,
  last: Int,
  road: Road,
  trend: [List<Int>],
  rows: [Row],
) {
  require restates(rows, road, trend) and from < to and is_clear(from, to, road, trend)
  require reaches_back(first, from, road, trend) and reaches_on(to, last, road, trend)
  claim not is_impossible(first, last, road, trend)

  prove every start in first..=last {
    every end in start..=last { not is_shortest(rows, start, end) }
  } by {
    shortest_conflicts_match(start, end, road, trend, rows)
    prove is_in_conflict(start, road, trend) and is_in_conflict(end, road, trend)
  }

  conflicts_match(first, last, road, trend, rows)
  if is_impossible(first, last, road, trend) { holds_a_shortest(rows, first, last) }
}
