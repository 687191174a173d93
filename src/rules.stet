// Says what it means for a plan of work to keep within a road's limits. Only claims use this.

import ./layers { LayerLimits, Treatment }
import ./road { Road, Section, to_whole_mm }

// The work at each point of each of some consecutive sections.
pub type Plan = List<List<Treatment>>

pub spec fn drains(section: Section, strip: Int, rise: Int) -> Bool {
  if not (0 <= strip < section.slopes.size < section.points.size) { return false }
  width = section.points[strip + 1].offset - section.points[strip].offset
  slope = section.slopes[strip]
  to_whole_mm(width * slope.least) <= rise <= to_whole_mm(width * slope.most)
}

// Says that a line's rise to section `end`, from the one before, is close enough to the trend's.
pub spec fn is_smooth(road: Road, end: Int, rise: Int, trend_rise: Int) -> Bool {
  if not 1 <= end < road.sections.size { return false }
  run = road.sections[end].station - road.sections[end - 1].station
  leeway = to_whole_mm(run * road.smoothness.grade_tolerance)
  trend_rise - leeway <= rise <= trend_rise + leeway
}

pub spec fn suits_section(work: [Treatment], section: Section, layers: LayerLimits) -> Bool {
  work.size == section.points.size
    and every at, point in section.points {
      work[at].is_buildable(point.height, section.grinding, layers)
    }
    and every at, point in section.points {
      point.fixed_height is none or point.fixed_height == work[at].new_height
    }
    and every at in 0..work.size - 1 {
      drains(section, at, work[at + 1].new_height - work[at].new_height)
    }
}

pub spec fn joins_smoothly(
  before: [Treatment],
  after: [Treatment],
  road: Road,
  end: Int,
  trend: [Int],
) -> Bool {
  before.size == trend.size and after.size == trend.size and every line in 0..trend.size {
    is_smooth(road, end, after[line].new_height - before[line].new_height, trend[line])
  }
}

// Says that a plan which begins at section `first` keeps every limit.
pub spec fn keeps_limits(
  plan: [List<Treatment>],
  first: Int,
  road: Road,
  trend: [List<Int>],
) -> Bool {
  0 <= first
    and first + plan.size <= road.sections.size
    and trend.size == road.sections.size
    and every at in 0..plan.size {
      suits_section(plan[at], road.sections[first + at], road.layers)
    }
    and every at in 1..plan.size {
      joins_smoothly(plan[at - 1], plan[at], road, first + at, trend[first + at])
    }
}

pub spec fn is_well_divided(plan: [List<Treatment>], layers: LayerLimits) -> Bool {
  every section in plan {
    every work in section { work.is_well_divided(layers) }
  }
}

// Says that no plan for these sections keeps every limit.
pub spec fn is_impossible(first: Int, last: Int, road: Road, trend: [List<Int>]) -> Bool {
  opaque
  0 <= first <= last < road.sections.size and every plan: Plan {
    plan.size != last - first + 1 or not keeps_limits(plan, first, road, trend)
  }
}

// Says that these sections are impossible, but wouldn't be without the first or the last of them.
pub spec fn is_shortest_conflict(first: Int, last: Int, road: Road, trend: [List<Int>]) -> Bool {
  opaque
  is_impossible(first, last, road, trend)
    and not is_impossible(first + 1, last, road, trend)
    and not is_impossible(first, last - 1, road, trend)
}
