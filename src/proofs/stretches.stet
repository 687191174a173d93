// Carries what's proved of the conflicts and of a fit over to the stretches that the caller gets.

part of resurfacing

proof fn filter_finds_all(
  conflicts: [Conflict],
  from: Int,
  to: Int,
  road: Road,
  trend: [List<Int>],
) {
  require 0 <= from < to < road.sections.size
  require are_conflicts_of(conflicts, 0, road.sections.size - 1, road, trend)
  claim are_conflicts_of(
    conflicts.filter(conflict => conflict.affects(from, to)),
    from,
    to,
    road,
    trend,
  )
}
