// Compares the trend with a model that's written from NOTES.md. It solves the normal equations of
// each fit in whole numbers, and shares no code with the library.

import random
import /src/road { Point, Road, Section }
import /src/samples { between, level_road }
import /src/trend { trend_heights }

// A bumpy road whose five lines wander, apart from the `unmoved` ones. Stations and offsets are
// whole meters, and it falls away from the center line by `fall` mm a meter.
fn wandering_road(edit rng: random.Rng, unmoved: [Int], fall: Int) -> Road {
  var road = level_road(2 + rng.below(30)), station = -100_000
  road.smoothness.trend_length = 2000 * (1 + rng.below(100))
  for edit section in road.sections {
    station += 1000 * (1 + rng.below(20))
    section.station = station
    section.points = List.filled_by(5, line => {
      meters = 4 * line - 9 + if unmoved.has(line) { 1 } else { rng.below(3) }
      Point { offset: 1000 * meters, height: station / 30 - fall * meters.abs() + rng.below(200) }
    })

    section.slopes = List.filled_by(4, _ => {
      (middle, spread) = (10 * rng.below(120) - 600, rng.below(50))
      between(middle - spread, middle + spread)
    })
  }

  road
}

// Returns the sections within the trend length around the span before `end`.
fn window(road: Road, end: Int) -> List<Int> {
  stations = road.sections.map(section => section.station)
  (middle, half) = ((stations[end - 1] + stations[end]) / 2, road.smoothness.trend_length / 2)

  // What sticks out past one end of the road is made up on the other side.
  from = middle - half - max(middle + half - stations[stations.size - 1], 0)
  to = middle + half + max(stations[0] - (middle - half), 0)
  List
    .filled_by(stations.size, at => at)
    .filter(at => from <= stations[at] <= to or at == end - 1 or at == end)
}

fn determinant(rows: [List<i128>]) -> i128 {
  if rows.is_empty() { return 1 }
  var total: i128 = 0
  for at, value in rows[0] {
    minor = determinant(rows[1..].map(row => row[..at] + row[at + 1..]))
    total += if at % 2 == 0 { value * minor } else { -value * minor }
  }

  total
}

// Returns the multiples of these terms whose sum is nearest to the values, by Cramer's rule, or
// none if several are as near.
fn least_squares(terms: [List<Int>], values: [Int]) -> List<F64>? {
  normal = terms.map(term => products(terms, term))
  whole = determinant(normal)
  if whole == 0 { return none }
  List.filled_by(terms.size, at => {
    F64(determinant(normal[..at] + [products(terms, values)] + normal[at + 1..])) / F64(whole)
  })
}

fn products(terms: [List<Int>], values: [Int]) -> List<i128> {
  terms.map(term => i128(List.filled_by(values.size, at => term[at] * values[at]).sum()))
}

// Returns the mean slope of each strip, in mm a meter.
fn mean_slopes(sections: [Section]) -> List<F64> {
  heights = List.filled_by(5, line => sections.sum(each => each.points[line].height))
  offsets = List.filled_by(5, line => sections.sum(each => each.points[line].offset / 1000))
  List.filled_by(4, at => F64(heights[at + 1] - heights[at]) / F64(offsets[at + 1] - offsets[at]))
}

fn powers(sections: [Section]) -> List<List<Int>> {
  List.filled_by(3, n => sections.map(each => ((each.station - sections[0].station) / 1000).pow(n)))
}

// Returns what's left of a measure at each section, once its parabola is taken away.
fn residuals(sections: [Section], measure: fn(Section) -> Int) -> List<F64> {
  (terms, values) = (powers(sections), sections.map(each => measure(each)))
  fit = least_squares(terms, values) else panic("the stations differ")
  List.filled_by(
    values.size,
    at => F64(values[at]) - [0, 1, 2].sum(n => fit[n] * F64(terms[n][at])),
  )
}

// Returns the bumps that are left on a line if it moves along a slope of its own.
fn bumps_by_own_slope(sections: [Section], line: Int) -> List<F64> {
  heights = sections.map(each => each.points[line].height)
  offsets = sections.map(each => each.points[line].offset / 1000)
  steepest = mean_slopes(sections).map(each => each.abs()).max() else panic("there are four strips")
  slope = match least_squares(powers(sections) + [offsets], heights) {
    some(fit) => fit[3].clamp(-steepest, steepest)
    none => 0.0
  }

  var bumps = residuals(sections, each => each.points[line].height)
  for at, move in residuals(sections, each => each.points[line].offset / 1000) {
    bumps[at] -= slope * move
  }

  bumps
}

// Returns the bumps that are left on a line if it follows the strips between it and an anchor.
fn bumps_by_strips(sections: [Section], line: Int, anchor: Int) -> List<F64> {
  var bumps = residuals(sections, each => each.points[line].height)
  for strip in min(line, anchor)..max(line, anchor) {
    outward = mean_slopes(sections)[strip] * F64((line - anchor).sign())
    gains = residuals(
      sections,
      each => (each.points[strip + 1].offset - each.points[strip].offset) / 1000,
    )
    for at, gain in gains { bumps[at] -= outward * gain }
  }

  bumps
}

fn squares(bumps: [F64]) -> F64 { bumps.sum(bump => bump * bump) }

fn least_bumps(sections: [Section], line: Int) -> List<F64> {
  own = bumps_by_own_slope(sections, line)
  lines = [0, 1, 2, 3, 4]
  unmoved = lines.filter(at => Set.of(sections.map(each => each.points[at].offset)).size == 1)
  anchor = unmoved.min_by(at => lines.sum(each => squares(bumps_by_strips(sections, each, at))))
    else return own
  by_strips = bumps_by_strips(sections, line, anchor)
  if squares(by_strips) < squares(own) { by_strips } else { own }
}

// Returns the height of a line's trend at each section, above its height at the first.
fn exact_trend(road: Road, line: Int) -> List<F64> {
  sections = road.sections
  var heights: List<F64> = [0.0]
  for end in 1..sections.size {
    var rise = F64(sections[end].points[line].height - sections[end - 1].points[line].height)
    nearby = window(road, end)
    if nearby.size >= 4 {
      bumps = least_bumps(nearby.map(at => sections[at]), line)
      rise -= bumps[end - nearby[0]] - bumps[end - 1 - nearby[0]]
    }

    heights.push(heights[end - 1] + rise)
  }

  heights
}

fn expect_exact_trend(road: Road) {
  trend = trend_heights(road)
  for line in 0..5 {
    for at, exact in exact_trend(road, line) {
      expect (F64(trend[at][line]) - exact).abs() < 0.500_001
    }
  }
}

test "the trend of a wandering road stays within half a mm of the exact one" (seed: u64) {
  var rng = random.new(seed)
  expect_exact_trend(wandering_road(edit rng, [], 0))
}

test "so does that of a crowned road where some lines keep their offsets" (seed: u64) {
  var rng = random.new(seed)
  unmoved = List.filled_by(1 + rng.below(8), _ => rng.below(5))
  fall = rng.below(100)
  expect_exact_trend(wandering_road(edit rng, unmoved, fall))
}

test "so does that of a road whose offsets never change" (seed: u64) {
  var rng = random.new(seed)
  expect_exact_trend(wandering_road(edit rng, [0, 1, 2, 3, 4], 25))
}
