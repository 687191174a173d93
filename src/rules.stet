// Says what it means for a plan of work to keep within a road's limits. Only claims use this.

part proofs/rules

import ./accepted { is_accepted_road, is_accepted_section }
import ./layers { LayerLimits, Treatment }
import ./ranges { Range }
import ./road { Road, Section }

// The work at each point of each of some consecutive sections.
pub type Plan = List<List<Treatment>>

// Says that the rise from one point to a later one is less than 1 mm outside the range that the
// strips between them add up to.
pub spec fn drains(section: Section, from: Int, to: Int, rise: Int) -> Bool {
  least_rise(section, from, to) - 10_000 < 10_000 * rise < most_rise(section, from, to) + 10_000
}

// Adds up the least rises of the strips between two points, in 10,000ths of a mm.
pub spec fn least_rise(section: Section, from: Int, to: Int) -> Int {
  if not 0 <= from < to <= section.slopes.size < section.points.size { return 0 }
  width = section.points[to].offset - section.points[to - 1].offset
  least_rise(section, from, to - 1) + width * section.slopes[to - 1].least
}

pub spec fn most_rise(section: Section, from: Int, to: Int) -> Int {
  if not 0 <= from < to <= section.slopes.size < section.points.size { return 0 }
  width = section.points[to].offset - section.points[to - 1].offset
  most_rise(section, from, to - 1) + width * section.slopes[to - 1].most
}

// Says that from one section to a later one, a line's rise differs from the trend's by less than
// the tolerance times their distance, plus 1 mm.
pub spec fn is_smooth(road: Road, from: Int, to: Int, rise: Int, trend_rise: Int) -> Bool {
  if not 0 <= from < to < road.sections.size { return false }
  distance = road.sections[to].station - road.sections[from].station
  10_000 * (rise - trend_rise).abs() < road.smoothness.grade_tolerance * distance + 10_000
}

// Says that a section has to be flush with the old road. It doesn't call `Road.is_tied_at`, so that
// a slip there is caught.
pub spec fn is_tied_end(road: Road, at: Int) -> Bool {
  (at == 0 and road.is_start_tied) or (at + 1 == road.sections.size and road.is_end_tied)
}

pub spec fn suits_section(
  work: [Treatment],
  section: Section,
  is_tied: Bool,
  layers: LayerLimits,
) -> Bool {
  work.size == section.points.size
    and every at, point in section.points {
      work[at].is_buildable(point.height, section.grinding, layers)
    }
    and every at, point in section.points {
      point.fixed_height is none or point.fixed_height == work[at].new_height
    }
    and every at, point in section.points { not is_tied or work[at].new_height == point.height }
    and every at in 0..work.size {
      every left in 0..at {
        drains(section, left, at, work[at].new_height - work[left].new_height)
      }
    }
}

// Says that each line is smooth between the work at section `from` and that at section `to`.
pub spec fn joins_smoothly(
  before: [Treatment],
  after: [Treatment],
  from: Int,
  to: Int,
  road: Road,
  trend: [List<Int>],
) -> Bool {
  0 <= from < to < trend.size
    and before.size == after.size
    and trend[from].size == after.size
    and trend[to].size == after.size
    and every line in 0..after.size {
      rise = after[line].new_height - before[line].new_height
      is_smooth(road, from, to, rise, trend[to][line] - trend[from][line])
    }
}

// Says that a plan which begins at section `first` keeps every limit.
pub spec fn keeps_limits(
  plan: [List<Treatment>],
  first: Int,
  road: Road,
  trend: [List<Int>],
) -> Bool {
  0 <= first
    and first + plan.size <= road.sections.size
    and trend.size == road.sections.size
    and every at in 0..plan.size {
      suits_section(plan[at], road.sections[first + at], is_tied_end(road, first + at), road.layers)
    }
    and every at in 0..plan.size {
      every earlier in 0..at {
        joins_smoothly(plan[earlier], plan[at], first + earlier, first + at, road, trend)
      }
    }
}

pub spec fn is_well_divided(plan: [List<Treatment>], layers: LayerLimits) -> Bool {
  every section in plan {
    every work in section { work.is_well_divided(layers) }
  }
}

// Says that no plan for these sections keeps every limit.
pub spec fn is_impossible(first: Int, last: Int, road: Road, trend: [List<Int>]) -> Bool {
  opaque
  0 <= first <= last < road.sections.size and every plan: Plan {
    plan.size != last - first + 1 or not keeps_limits(plan, first, road, trend)
  }
}

// Says that these sections are impossible, but wouldn't be without the first or the last of them.
pub spec fn is_shortest_conflict(first: Int, last: Int, road: Road, trend: [List<Int>]) -> Bool {
  opaque
  is_impossible(first, last, road, trend)
    and not is_impossible(first + 1, last, road, trend)
    and not is_impossible(first, last - 1, road, trend)
}

// A looser limit never makes a conflict: sections that are impossible with it were so already.
pub proof fn looser_makes_no_conflict(
  loose: Road,
  tight: Road,
  first: Int,
  last: Int,
  trend: [List<Int>],
) {
  require is_accepted_road(tight) and is_looser_road(loose, tight)
  claim if is_impossible(first, last, loose, trend) { is_impossible(first, last, tight, trend) }

  prove every plan: Plan {
    if keeps_limits(plan, first, tight, trend) { keeps_limits(plan, first, loose, trend) }
  } by {
    still_keeps_limits(plan, first, loose, tight, trend)
  }
}

// Says that two roads have the same survey, and that no limit of `loose` is the tighter.
spec fn is_looser_road(loose: Road, tight: Road) -> Bool {
  loose.sections.size == tight.sections.size
    and every at, section in loose.sections { is_looser_section(section, tight.sections[at]) }
    and are_looser_layers(loose.layers, tight.layers)
    and loose.smoothness.grade_tolerance >= tight.smoothness.grade_tolerance
    and (tight.is_start_tied or not loose.is_start_tied)
    and (tight.is_end_tied or not loose.is_end_tied)
}

spec fn is_looser_section(loose: Section, tight: Section) -> Bool {
  loose.station == tight.station
    and loose.points.size == tight.points.size
    and loose.slopes.size == tight.slopes.size
    and takes_in(loose.grinding, tight.grinding)
    and every at, slope in loose.slopes { takes_in(slope, tight.slopes[at]) }
    and every at, point in loose.points {
      point.offset == tight.points[at].offset
        and point.height == tight.points[at].height
        and (point.fixed_height is none or point.fixed_height == tight.points[at].fixed_height)
    }
}

spec fn are_looser_layers(loose: LayerLimits, tight: LayerLimits) -> Bool {
  takes_in(loose.surface, tight.surface)
    and takes_in(loose.leveling, tight.leveling)
    and loose.max_leveling_layers >= tight.max_leveling_layers
}

spec fn takes_in(wide: Range, narrow: Range) -> Bool {
  wide.least <= narrow.least and narrow.most <= wide.most
}
