// Restates a road's limits as limits on a grid of new heights, with a row for each section.

import ./grid { Row, is_rectangle }
import ./layers { LayerLimits, reachable_heights }
import ./ranges { Ladder, Range }
import ./road { Point, Road, Section, rise_over, to_whole_mm }
import ./rules { is_tied_end, leeway }

pub fn height_rows(road: Road, trend: [List<Int>]) -> List<Row> {
  proved require road.is_sound() and trend.size == road.sections.size
  proved require every rises in trend { rises.size == road.sections[0].points.size }
  claim restates(result, road, trend)

  List.filled_by(road.sections.size, at => height_row(road, at, trend[at]))
}

// Says that the rows allow just the heights that the road's limits do.
pub spec fn restates(rows: [Row], road: Road, trend: [List<Int>]) -> Bool {
  road.is_sound()
    and is_rectangle(rows)
    and rows.size == road.sections.size
    and trend.size == road.sections.size
    and every at, row in rows {
      restates_section(row, road.sections[at], is_tied_end(road, at), road.layers)
    }
    and every at in 1..rows.size { restates_smoothness(rows[at].along, road, at, trend[at]) }
}

// Says the same of rows for just some sections, which begin at section `start`.
pub spec fn restates_from(start: Int, rows: [Row], road: Road, trend: [List<Int>]) -> Bool {
  road.is_sound()
    and is_rectangle(rows)
    and 0 <= start
    and start + rows.size <= road.sections.size
    and trend.size == road.sections.size
    and every at, row in rows {
      restates_section(row, road.sections[start + at], is_tied_end(road, start + at), road.layers)
    }
    and every at in 1..rows.size {
      restates_smoothness(rows[at].along, road, start + at, trend[start + at])
    }
}

pub spec fn restates_section(
  row: Row,
  section: Section,
  is_tied: Bool,
  layers: LayerLimits,
) -> Bool {
  section.is_sound()
    and layers.is_sound()
    and row.allowed.size == section.points.size
    and every at, point in section.points {
      restates_point(row.allowed[at], point, is_tied, section.grinding, layers)
    }
    and every at, slope in section.slopes {
      width = section.points[at + 1].offset - section.points[at].offset
      row.across[at].least == to_whole_mm(width * slope.least)
        and row.across[at].most == to_whole_mm(width * slope.most)
    }
}

spec fn restates_point(
  allowed: Ladder,
  point: Point,
  is_tied: Bool,
  grinding: Range,
  layers: LayerLimits,
) -> Bool {
  every height: Int {
    is_free = (point.fixed_height is none or point.fixed_height == height)
      and (not is_tied or height == point.height)
    allowed.has(height) == (is_free and layers.can_lift(height - point.height, grinding))
  }
}

pub spec fn restates_smoothness(along: [Range], road: Road, end: Int, trend: [Int]) -> Bool {
  if not 1 <= end < road.sections.size or along.size != trend.size { return false }
  every line, rise in trend {
    along[line].least == rise - leeway(road, end) and along[line].most == rise + leeway(road, end)
  }
}

fn height_row(road: Road, at: Int, trend: [Int]) -> Row {
  require 0 <= at < road.sections.size
  proved require road.is_sound() and trend.size == road.sections[at].points.size
  claim restates_section(result, road.sections[at], is_tied_end(road, at), road.layers)
  claim at == 0 or restates_smoothness(result.along, road, at, trend)

  room = room_before(road, at, road.smoothness.grade_tolerance)
  section_row(road.sections[at], road.is_tied_at(at), road.layers, trend, room)
}

// Returns the row for a section whose lines may each rise by `room` more or less than their trend.
pub fn section_row(
  section: Section,
  is_tied: Bool,
  layers: LayerLimits,
  trend: [Int],
  room: Int,
) -> Row {
  proved require section.is_sound() and layers.is_sound() and trend.size == section.points.size
  claim restates_section(result, section, is_tied, layers)
  claim every line, rise in trend {
    result.along[line].least == rise - room and result.along[line].most == rise + room
  }

  allowed = section.points.map(point => allowed_heights(point, is_tied, section.grinding, layers))
  across = List.filled_by(section.slopes.size, strip => {
    (width, slope) = (section.strip_width(strip), section.slopes[strip])
    Range { least: rise_over(width, slope.least), most: rise_over(width, slope.most) }
  })

  along = trend.map(rise => Range { least: rise - room, most: rise + room })
  Row { allowed, across, along }
}

// Returns the room that a grade tolerance leaves in the span before a section.
pub fn room_before(road: Road, at: Int, tolerance: Int) -> Int {
  if at == 0 {
    0
  } else {
    allowance_at(road, at, tolerance) - allowance_at(road, at - 1, tolerance)
  }
}

// Returns what a grade tolerance adds up to, from the road's first section to this one. It's this
// total that's rounded, since the errors of rounding each span would add up too.
fn allowance_at(road: Road, at: Int, tolerance: Int) -> Int {
  rise_over(road.sections[at].station - road.sections[0].station, tolerance)
}

fn allowed_heights(point: Point, is_tied: Bool, grinding: Range, layers: LayerLimits) -> Ladder {
  proved require layers.is_sound() and grinding.least <= grinding.most
  claim restates_point(result, point, is_tied, grinding, layers)

  var allowed = reachable_heights(point.height, grinding, layers)
  if point.fixed_height is some(fixed) { allowed = allowed.only(fixed) }
  if is_tied { allowed = allowed.only(point.height) }
  allowed
}
