// Restates a road's limits as limits on a grid of new heights, with a row for each section.

import ./grid { Row, is_rectangle }
import ./layers { LayerLimits, reachable_heights }
import ./ranges { Ladder, Range }
import ./rises { Total, parts_per_mm }
import ./road { Point, Road, Section }
import ./rules { is_tied_end, least_rise, most_rise }
import ./trend { has_every_height }

pub fn height_rows(road: Road, trend: [List<Int>]) -> List<Row> {
  proved require road.is_sound() and has_every_height(trend, road)
  claim restates(result, road, trend)

  tolerance = road.smoothness.grade_tolerance
  List.filled_by(road.sections.size, at => {
    height_row(road, at, trend[at], road.sections[at], road.layers, tolerance)
  })
}

// Says that the rows allow just the heights that the whole road's limits do.
pub spec fn restates(rows: [Row], road: Road, trend: [List<Int>]) -> Bool {
  rows.size == road.sections.size and restates_from(0, rows, road, trend)
}

// Says the same of rows for just some sections, which begin at section `start`.
pub spec fn restates_from(start: Int, rows: [Row], road: Road, trend: [List<Int>]) -> Bool {
  road.is_sound()
    and is_rectangle(rows)
    and 0 <= start
    and start + rows.size <= road.sections.size
    and trend.size == road.sections.size
    and every at, row in rows {
      restates_section(row, road.sections[start + at], is_tied_end(road, start + at), road.layers)
    }
    and every at, row in rows {
      restates_smoothness(
        row.along,
        road,
        start + at,
        trend[start + at],
        road.smoothness.grade_tolerance,
      )
    }
}

pub spec fn restates_section(
  row: Row,
  section: Section,
  is_tied: Bool,
  layers: LayerLimits,
) -> Bool {
  section.is_sound()
    and layers.is_sound()
    and row.allowed.size == section.points.size
    and every at, point in section.points {
      restates_point(row.allowed[at], point, is_tied, section.grinding, layers)
    }
    and restates_slopes(row.across, section)
}

spec fn restates_slopes(across: [Total], section: Section) -> Bool {
  every at, total in across {
    every left in 0..at {
      total.least - across[left].least == least_rise(section, left, at)
        and total.most - across[left].most == most_rise(section, left, at)
    }
  }
}

spec fn restates_point(
  allowed: Ladder,
  point: Point,
  is_tied: Bool,
  grinding: Range,
  layers: LayerLimits,
) -> Bool {
  every height: Int {
    is_free = (point.fixed_height is none or point.fixed_height == height)
      and (not is_tied or height == point.height)
    allowed.has(height) == (is_free and layers.can_lift(height - point.height, grinding))
  }
}

pub spec fn restates_smoothness(
  along: [Total],
  road: Road,
  at: Int,
  trend: [Int],
  tolerance: Int,
) -> Bool {
  if not 0 <= at < road.sections.size { return false }
  distance = road.sections[at].station - road.sections[0].station
  follows_trend(along, trend, tolerance * distance)
}

spec fn follows_trend(along: [Total], trend: [Int], room: Int) -> Bool {
  along.size == trend.size and every line, height in trend {
    along[line].least == 10_000 * height - room and along[line].most == 10_000 * height + room
  }
}

// Returns the row for the road's section `at`. The limits are passed by themselves, in `section`,
// `layers` and `tolerance`, so that a remedy can loosen them without copying the road.
pub fn height_row(
  road: Road,
  at: Int,
  trend: [Int],
  section: Section,
  layers: LayerLimits,
  tolerance: Int,
) -> Row {
  proved require 0 <= at < road.sections.size
  proved require section.is_sound() and layers.is_sound() and trend.size == section.points.size
  claim restates_section(result, section, is_tied_end(road, at), layers)
  claim restates_smoothness(result.along, road, at, trend, tolerance)

  is_tied = road.is_tied_at(at)
  allowed = section.points.map(point => allowed_heights(point, is_tied, section.grinding, layers))

  // Since the road's first section, each line may have gained or lost this much on its trend.
  room = tolerance * (road.sections[at].station - road.sections[0].station)
  along = trend.map(height => Total {
    least: parts_per_mm * height - room,
    most: parts_per_mm * height + room,
  })

  Row { allowed, across: slope_totals(section), along }
}

// Adds up a section's slope limits, from its left edge to each point.
fn slope_totals(section: Section) -> List<Total> {
  proved require section.is_sound()
  claim result.size == section.points.size and restates_slopes(result, section)

  var totals = List.filled(section.points.size, Total { least: 0, most: 0 })
  for strip, slope in section.slopes {
    width = section.strip_width(strip)
    totals[strip + 1] = Total {
      least: totals[strip].least + width * slope.least,
      most: totals[strip].most + width * slope.most,
    }
  }

  totals
}

fn allowed_heights(point: Point, is_tied: Bool, grinding: Range, layers: LayerLimits) -> Ladder {
  proved require layers.is_sound() and grinding.least <= grinding.most
  claim restates_point(result, point, is_tied, grinding, layers)

  var allowed = reachable_heights(point.height, grinding, layers)
  if point.fixed_height is some(fixed) { allowed = allowed.only(fixed) }
  if is_tied { allowed = allowed.only(point.height) }
  allowed
}
