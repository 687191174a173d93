// Adds up the limits on single spans, to get those between any two sections.

part of rules

proof fn leeways_add_up(road: Road, from: Int, to: Int) {
  require from <= to
  decreases to - from
  claim ramp_room(road, from, to) == allowance(road, to) - allowance(road, from)

  if from < to { leeways_add_up(road, from, to - 1) }
}

pub proof fn limits_keep_grade(
  plan: [List<Treatment>],
  first: Int,
  road: Road,
  trend: [List<Int>],
) {
  require keeps_limits(plan, first, road, trend)
  require road.smoothness.grade_tolerance >= 0
  require every at in 1..road.sections.size {
    road.sections[at - 1].station < road.sections[at].station
  }

  claim keeps_grade(plan, first, road, trend)

  prove every from in 0..plan.size {
    every to in from..plan.size {
      every line in 0..plan[from].size { is_gentle(plan, from, to, line, first, road, trend) }
    }
  } by {
    stays_in_allowance(plan, from, to, line, first, road, trend)
    is_past_start(road, first + from)
  }
}

proof fn is_past_start(road: Road, at: Int) {
  require 0 <= at < road.sections.size
  require every end in 1..road.sections.size {
    road.sections[end - 1].station < road.sections[end].station
  }

  claim road.sections[0].station <= road.sections[at].station

  if at > 0 { is_past_start(road, at - 1) }
}

proof fn stays_in_allowance(
  plan: [List<Treatment>],
  from: Int,
  to: Int,
  line: Int,
  first: Int,
  road: Road,
  trend: [List<Int>],
) {
  require keeps_limits(plan, first, road, trend)
  require 0 <= from <= to < plan.size and 0 <= line < plan[from].size
  claim line < plan[to].size
    and (
      plan[to][line].new_height
        - plan[from][line].new_height
        - total_rise(trend, first + from, first + to, line)
    ).abs() <= allowance(road, first + to) - allowance(road, first + from)

  if from < to {
    stays_in_allowance(plan, from, to - 1, line, first, road, trend)
  }
}

pub proof fn impossible_widens(
  first: Int,
  last: Int,
  from: Int,
  to: Int,
  road: Road,
  trend: [List<Int>],
) {
  require is_impossible(first, last, road, trend)
  require 0 <= from <= first and last <= to < road.sections.size
  claim is_impossible(from, to, road, trend)

  prove every plan: Plan {
    if plan.size == to - from + 1 { not keeps_limits(plan, from, road, trend) }
  } by {
    piece: Plan = plan[first - from..=last - from]
    prove keeps_limits(piece, first, road, trend)
  }
}
