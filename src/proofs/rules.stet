// Shows that a plan keeps the limits in each part of its run, and as those limits are loosened.

part of rules

pub proof fn impossible_widens(
  first: Int,
  last: Int,
  from: Int,
  to: Int,
  road: Road,
  trend: [List<Int>],
) {
  require is_impossible(first, last, road, trend)
  require 0 <= from <= first and last <= to < road.sections.size
  claim is_impossible(from, to, road, trend)

  prove every plan: Plan {
    if plan.size == to - from + 1 { not keeps_limits(plan, from, road, trend) }
  } by {
    piece: Plan = plan[first - from..=last - from]
    prove keeps_limits(piece, first, road, trend)
  }
}

proof fn still_keeps_limits(plan: Plan, first: Int, loose: Road, tight: Road, trend: [List<Int>]) {
  require is_accepted_road(tight) and is_looser_road(loose, tight)
  require keeps_limits(plan, first, tight, trend)
  claim keeps_limits(plan, first, loose, trend)

  prove every at in 0..plan.size {
    suits_section(
      plan[at],
      loose.sections[first + at],
      is_tied_end(loose, first + at),
      loose.layers,
    )
  } by {
    still_suits(
      plan[at],
      is_tied_end(loose, first + at),
      tight.sections[first + at],
      tight.layers,
      loose.sections[first + at],
      loose.layers,
    )
  }
}

proof fn still_suits(
  work: [Treatment],
  is_tied: Bool,
  tight: Section,
  few: LayerLimits,
  loose: Section,
  many: LayerLimits,
) {
  require suits_section(work, tight, is_tied, few) and is_accepted_section(tight)
  require is_looser_section(loose, tight) and are_looser_layers(many, few)
  claim suits_section(work, loose, is_tied, many)

  prove every to in 0..work.size {
    every from in 0..to {
      least_rise(loose, from, to) <= least_rise(tight, from, to)
        and most_rise(loose, from, to) >= most_rise(tight, from, to)
    }
  } by {
    rises_widen(tight, loose, from, to)
  }
}

proof fn rises_widen(tight: Section, loose: Section, from: Int, to: Int) {
  require is_accepted_section(tight) and is_looser_section(loose, tight)
  require 0 <= from <= to < tight.points.size
  claim least_rise(loose, from, to) <= least_rise(tight, from, to)
    and most_rise(loose, from, to) >= most_rise(tight, from, to)

  if from < to { rises_widen(tight, loose, from, to - 1) }
}
