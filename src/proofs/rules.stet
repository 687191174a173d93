// Shows that a run of sections which contains an impossible one is impossible too.

part of rules

pub proof fn impossible_widens(
  first: Int,
  last: Int,
  from: Int,
  to: Int,
  road: Road,
  trend: [List<Int>],
) {
  require is_impossible(first, last, road, trend)
  require 0 <= from <= first and last <= to < road.sections.size
  claim is_impossible(from, to, road, trend)

  prove every plan: Plan {
    if plan.size == to - from + 1 { not keeps_limits(plan, from, road, trend) }
  } by {
    piece: Plan = plan[first - from..=last - from]
    prove keeps_limits(piece, first, road, trend)
  }
}
