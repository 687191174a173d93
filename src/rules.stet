// Says what it means for a plan of work to keep within a road's limits. Only claims use this.

part proofs/rules

import ./layers { LayerLimits, Treatment }
import ./road { Road, Section, to_whole_mm }

// The work at each point of each of some consecutive sections.
pub type Plan = List<List<Treatment>>

pub spec fn drains(section: Section, strip: Int, rise: Int) -> Bool {
  if not (0 <= strip < section.slopes.size < section.points.size) { return false }
  width = section.points[strip + 1].offset - section.points[strip].offset
  slope = section.slopes[strip]
  to_whole_mm(width * slope.least) <= rise <= to_whole_mm(width * slope.most)
}

// Returns the grade tolerance times a section's distance from the road's first, to the nearest mm.
spec fn allowance(road: Road, at: Int) -> Int {
  if not 0 <= at < road.sections.size { return 0 }
  distance = road.sections[at].station - road.sections[0].station
  to_whole_mm(distance * road.smoothness.grade_tolerance)
}

// Returns how far a line's rise may be from the trend's, over the span before section `end`.
pub spec fn leeway(road: Road, end: Int) -> Int { allowance(road, end) - allowance(road, end - 1) }

// Says that a line's rise to section `end`, from the one before, is close enough to the trend's.
pub spec fn is_smooth(road: Road, end: Int, rise: Int, trend_rise: Int) -> Bool {
  if not 1 <= end < road.sections.size { return false }
  trend_rise - leeway(road, end) <= rise <= trend_rise + leeway(road, end)
}

// Returns the most that a line may gain or lose on the trend, from one section to a later one.
spec fn ramp_room(road: Road, from: Int, to: Int) -> Int {
  decreases max(to - from, 0)

  if to <= from { 0 } else { ramp_room(road, from, to - 1) + leeway(road, to) }
}

// Two surveys that begin at the same station leave the same room for a ramp between any two
// stations that they share, whatever other sections they have.
pub proof fn room_ignores_other_sections(
  road: Road,
  from: Int,
  to: Int,
  other: Road,
  other_from: Int,
  other_to: Int,
) {
  require 0 <= from <= to < road.sections.size and 0 <= other_from <= other_to < other.sections.size
  require road.smoothness.grade_tolerance == other.smoothness.grade_tolerance
  require road.sections[0].station == other.sections[0].station
  require road.sections[from].station == other.sections[other_from].station
  require road.sections[to].station == other.sections[other_to].station
  claim ramp_room(road, from, to) == ramp_room(other, other_from, other_to)

  // The room is the difference between two allowances.
  leeways_add_up(road, from, to)

  // In the other survey, it's the difference between the same two.
  leeways_add_up(other, other_from, other_to)
}

// Says that a section has to be flush with the old road. It doesn't call `Road.is_tied_at`, so that
// a slip there is caught.
pub spec fn is_tied_end(road: Road, at: Int) -> Bool {
  (at == 0 and road.is_start_tied) or (at + 1 == road.sections.size and road.is_end_tied)
}

pub spec fn suits_section(
  work: [Treatment],
  section: Section,
  is_tied: Bool,
  layers: LayerLimits,
) -> Bool {
  work.size == section.points.size
    and every at, point in section.points {
      work[at].is_buildable(point.height, section.grinding, layers)
    }
    and every at, point in section.points {
      point.fixed_height is none or point.fixed_height == work[at].new_height
    }
    and every at, point in section.points { not is_tied or work[at].new_height == point.height }
    and every at in 0..work.size - 1 {
      drains(section, at, work[at + 1].new_height - work[at].new_height)
    }
}

pub spec fn joins_smoothly(
  before: [Treatment],
  after: [Treatment],
  road: Road,
  end: Int,
  trend: [Int],
) -> Bool {
  before.size == trend.size and after.size == trend.size and every line in 0..trend.size {
    is_smooth(road, end, after[line].new_height - before[line].new_height, trend[line])
  }
}

// Says that a plan which begins at section `first` keeps every limit.
pub spec fn keeps_limits(
  plan: [List<Treatment>],
  first: Int,
  road: Road,
  trend: [List<Int>],
) -> Bool {
  0 <= first
    and first + plan.size <= road.sections.size
    and trend.size == road.sections.size
    and every at in 0..plan.size {
      suits_section(plan[at], road.sections[first + at], is_tied_end(road, first + at), road.layers)
    }
    and every at in 1..plan.size {
      joins_smoothly(plan[at - 1], plan[at], road, first + at, trend[first + at])
    }
}

// Says that between any two sections of a plan, each line's rise differs from the trend's by less
// than the tolerance times their distance, plus 1 mm.
pub spec fn keeps_grade(
  plan: [List<Treatment>],
  first: Int,
  road: Road,
  trend: [List<Int>],
) -> Bool {
  opaque
  every from in 0..plan.size {
    every to in from..plan.size {
      every line in 0..plan[from].size { is_gentle(plan, from, to, line, first, road, trend) }
    }
  }
}

spec fn is_gentle(
  plan: [List<Treatment>],
  from: Int,
  to: Int,
  line: Int,
  first: Int,
  road: Road,
  trend: [List<Int>],
) -> Bool {
  if not (0 <= from <= to < plan.size and 0 <= first < road.sections.size - to) { return false }
  if not 0 <= line < min(plan[from].size, plan[to].size) { return false }
  rise = plan[to][line].new_height - plan[from][line].new_height
  distance = road.sections[first + to].station - road.sections[first + from].station
  10_000 * (rise - total_rise(trend, first + from, first + to, line)).abs()
    < road.smoothness.grade_tolerance * distance + 10_000
}

// Returns how far a line's trend rises from one section to a later one.
spec fn total_rise(trend: [List<Int>], from: Int, to: Int, line: Int) -> Int {
  if not (0 <= from < to < trend.size and 0 <= line < trend[to].size) { return 0 }
  total_rise(trend, from, to - 1, line) + trend[to][line]
}

pub spec fn is_well_divided(plan: [List<Treatment>], layers: LayerLimits) -> Bool {
  every section in plan {
    every work in section { work.is_well_divided(layers) }
  }
}

// Says that no plan for these sections keeps every limit.
pub spec fn is_impossible(first: Int, last: Int, road: Road, trend: [List<Int>]) -> Bool {
  opaque
  0 <= first <= last < road.sections.size and every plan: Plan {
    plan.size != last - first + 1 or not keeps_limits(plan, first, road, trend)
  }
}

// Says that these sections are impossible, but wouldn't be without the first or the last of them.
pub spec fn is_shortest_conflict(first: Int, last: Int, road: Road, trend: [List<Int>]) -> Bool {
  opaque
  is_impossible(first, last, road, trend)
    and not is_impossible(first + 1, last, road, trend)
    and not is_impossible(first, last - 1, road, trend)
}
