// Compares the trend with a model that's written from NOTES.md. It solves the normal equations of
// each fit in whole numbers, and shares no code with the library.

import random
import /src/road { Point, Road, Section }
import /src/samples { between, level_road }
import /src/trend { trend_rises }

// A bumpy road whose five lines all wander. Stations and offsets are whole meters.
fn wandering_road(edit rng: random.Rng) -> Road {
  var road = level_road(2 + rng.below(30)), station = -100_000
  road.smoothness.trend_length = 2000 * (1 + rng.below(100))
  for edit section in road.sections {
    station += 1000 * (1 + rng.below(20))
    section.station = station
    section.points = [-9, -5, -1, 3, 7].map(meters => Point {
      offset: 1000 * (meters + rng.below(3)),
      height: station / 30 + rng.below(200),
    })

    section.slopes = List.filled_by(4, _ => {
      (middle, spread) = (10 * rng.below(120) - 600, rng.below(50))
      between(middle - spread, middle + spread)
    })
  }

  road
}

// Returns the sections within the trend length around the span before `end`.
fn window(road: Road, end: Int) -> List<Int> {
  stations = road.sections.map(section => section.station)
  (middle, half) = ((stations[end - 1] + stations[end]) / 2, road.smoothness.trend_length / 2)

  // What sticks out past one end of the road is made up on the other side.
  from = middle - half - max(middle + half - stations[stations.size - 1], 0)
  to = middle + half + max(stations[0] - (middle - half), 0)
  List
    .filled_by(stations.size, at => at)
    .filter(at => from <= stations[at] <= to or at == end - 1 or at == end)
}

fn determinant(rows: [List<i128>]) -> i128 {
  if rows.is_empty() { return 1 }
  var total: i128 = 0
  for at, value in rows[0] {
    minor = determinant(rows[1..].map(row => row[..at] + row[at + 1..]))
    total += if at % 2 == 0 { value * minor } else { -value * minor }
  }

  total
}

// Returns the multiples of these terms whose sum is nearest to the values, by Cramer's rule, or
// none if several are as near.
fn least_squares(terms: [List<Int>], values: [Int]) -> List<F64>? {
  normal = terms.map(term => products(terms, term))
  whole = determinant(normal)
  if whole == 0 { return none }
  List.filled_by(terms.size, at => {
    F64(determinant(normal[..at] + [products(terms, values)] + normal[at + 1..])) / F64(whole)
  })
}

fn products(terms: [List<Int>], values: [Int]) -> List<i128> {
  terms.map(term => i128(List.filled_by(values.size, at => term[at] * values[at]).sum()))
}

// Returns the mean slope of the steepest strip, in mm a meter.
fn steepest(sections: [Section]) -> F64 {
  heights = List.filled_by(5, line => sections.sum(each => each.points[line].height))
  offsets = List.filled_by(5, line => sections.sum(each => each.points[line].offset / 1000))
  List
      .filled_by(
        4,
        at => F64(heights[at + 1] - heights[at]).abs() / F64(offsets[at + 1] - offsets[at]),
      )
      .max()
    else panic("there are four strips")
}

// Returns how far the fit to some sections rises between two of them.
fn fitted_rise(sections: [Section], before: Section, after: Section, line: Int) -> F64 {
  (from, to) = (before.points[line], after.points[line])
  if sections.size < 4 { return F64(to.height - from.height) }

  powers =
    List.filled_by(3, n => sections.map(each => ((each.station - before.station) / 1000).pow(n)))
  heights = sections.map(each => each.points[line].height)
  offsets = sections.map(each => each.points[line].offset / 1000)
  slope = match least_squares(powers + [offsets], heights) {
    some(fit) => fit[3].clamp(-steepest(sections), steepest(sections))
    none => 0.0
  }

  // The parabola is fitted to the heights less what that slope accounts for.
  (of_heights, of_offsets) = (
    least_squares(powers, heights) else panic("the stations differ"),
    least_squares(powers, offsets) else panic("the stations differ"),
  )
  parabola = List.filled_by(3, n => of_heights[n] - slope * of_offsets[n])
  run = F64(after.station - before.station) / 1000.0
  parabola[1] * run + parabola[2] * run * run + slope * F64(to.offset - from.offset) / 1000.0
}

// Returns the height of a line's trend at each section, above its height at the first.
fn exact_trend(road: Road, line: Int) -> List<F64> {
  sections = road.sections
  var heights: List<F64> = [0.0]
  for end in 1..sections.size {
    nearby = window(road, end).map(at => sections[at])
    heights.push(heights[end - 1] + fitted_rise(nearby, sections[end - 1], sections[end], line))
  }

  heights
}

test "the trend of a wandering road stays within half a mm of the exact one" (seed: u64) {
  var rng = random.new(seed)
  road = wandering_road(edit rng)
  trend = trend_rises(road)
  for line in 0..5 {
    var height = 0
    for at, exact in exact_trend(road, line) {
      height += trend[at][line]
      expect (F64(height) - exact).abs() < 0.500_001
    }
  }
}
