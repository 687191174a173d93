// Compares the trend with a model that's written from NOTES.md. It solves the normal equations of
// each fit in whole numbers, and shares no code with the library.

import random
import /src/road { Point, Road, Section }
import /src/samples { between, level_road }
import /src/trend { trend_heights }

// A bumpy road whose five lines wander, apart from the `unmoved` ones. Stations and offsets are
// whole meters, and it falls away from the center line by `fall` mm a meter.
fn wandering_road(edit rng: random.Rng, unmoved: [Int], fall: Int) -> Road {
  var road = level_road(2 + rng.below(30)), station = -100_000
  road.smoothness.trend_length = 2000 * (1 + rng.below(100))
  for edit section in road.sections {
    station += 1000 * (1 + rng.below(20))
    section.station = station
    section.points = List.filled_by(5, line => {
      meters = 4 * line - 9 + if unmoved.has(line) { 1 } else { rng.below(3) }
      Point { offset: 1000 * meters, height: station / 30 - fall * meters.abs() + rng.below(200) }
    })

    section.slopes = List.filled_by(4, _ => {
      (middle, spread) = (10 * rng.below(120) - 600, rng.below(50))
      between(middle - spread, middle + spread)
    })
  }

  road
}

// Returns the sections within the trend length around the span before `end`.
fn window(road: Road, end: Int) -> List<Int> {
  stations = road.sections.map(section => section.station)
  (middle, half) = ((stations[end - 1] + stations[end]) / 2, road.smoothness.trend_length / 2)

  // What sticks out past one end of the road is made up on the other side.
  from = middle - half - max(middle + half - stations[stations.size - 1], 0)
  to = middle + half + max(stations[0] - (middle - half), 0)
  List
    .filled_by(stations.size, at => at)
    .filter(at => from <= stations[at] <= to or at == end - 1 or at == end)
}

fn determinant(rows: [List<i128>]) -> i128 {
  if rows.is_empty() { return 1 }
  var total: i128 = 0
  for at, value in rows[0] {
    minor = determinant(rows[1..].map(row => row[..at] + row[at + 1..]))
    total += if at % 2 == 0 { value * minor } else { -value * minor }
  }

  total
}

// Returns the multiples of these terms whose sum is nearest to the values, by Cramer's rule, or
// none if several are as near. Each value's square counts for its weight.
fn least_squares(terms: [List<Int>], values: [F64], weights: [Int]) -> List<F64>? {
  indexes = List.filled_by(values.size, at => at)
  normal = terms.map(a => terms.map(b => i128(indexes.sum(at => weights[at] * a[at] * b[at]))))
  whole = determinant(normal)
  if whole == 0 { return none }
  List.filled_by(terms.size, row => {
    var total = 0.0
    for column, term in terms {
      unit = List.filled_by(terms.size, at => i128(Int(at == column)))
      cofactor = determinant(normal[..row] + [unit] + normal[row + 1..])
      total += F64(cofactor) * indexes.sum(at => F64(weights[at] * term[at]) * values[at])
    }

    total / F64(whole)
  })
}

// Returns the mean slope of each strip, in mm a meter.
fn mean_slopes(sections: [Section]) -> List<F64> {
  heights = List.filled_by(5, line => sections.sum(each => each.points[line].height))
  offsets = List.filled_by(5, line => sections.sum(each => each.points[line].offset / 1000))
  List.filled_by(4, at => F64(heights[at + 1] - heights[at]) / F64(offsets[at + 1] - offsets[at]))
}

fn powers(sections: [Section]) -> List<List<Int>> {
  List.filled_by(3, n => sections.map(each => ((each.station - sections[0].station) / 1000).pow(n)))
}

// Returns the value at each section of the parabola that's nearest to these.
fn parabola(sections: [Section], values: [F64], weights: [Int]) -> List<F64> {
  terms = powers(sections)
  fit = least_squares(terms, values, weights) else panic("the stations differ")
  List.filled_by(values.size, at => [0, 1, 2].sum(n => fit[n] * F64(terms[n][at])))
}

// Returns what's left of the values, once their parabola is taken away.
fn residuals(sections: [Section], values: [F64]) -> List<F64> {
  minus(values, parabola(sections, values, List.filled(values.size, 1)))
}

fn minus(a: [F64], b: [F64]) -> List<F64> { List.filled_by(a.size, at => a[at] - b[at]) }

fn heights_of(sections: [Section], line: Int) -> List<F64> {
  sections.map(each => F64(each.points[line].height))
}

// Returns the height that a strip gains by changing width, in the span before `end`.
fn span_gain(road: Road, end: Int, strip: Int) -> F64 {
  nearby = window(road, end)
  sections = nearby.map(at => road.sections[at])
  widths = sections.map(each => (each.points[strip + 1].offset - each.points[strip].offset) / 1000)
  rises = minus(heights_of(sections, strip + 1), heights_of(sections, strip))
  var slopes = List.filled_by(widths.size, at => rises[at] / F64(widths[at]))
  if nearby.size >= 4 { slopes = parabola(sections, slopes, widths) }

  after = end - nearby[0]
  (near, far) = (F64(widths[after - 1]), F64(widths[after]))
  F64(widths[after] - widths[after - 1]) * (near * slopes[after - 1] + far * slopes[after])
    / (near + far)
}

// Some sections, and what each strip gains in the span before each of them.
data Window { sections: [Section], gains: [List<F64>] }

// Returns the bumps that are left on a line if it moves along a slope of its own, which is fitted
// to its heights above a base.
fn Window.bumps_by_own_slope(self, line: Int, base: [F64]) -> List<F64> {
  heights = heights_of(@sections, line)
  offsets = @sections.map(each => each.points[line].offset / 1000)
  steepest =
    mean_slopes(@sections).map(each => each.abs()).max() else panic("there are four strips")
  weights = List.filled(offsets.size, 1)
  slope = match least_squares(powers(@sections) + [offsets], minus(heights, base), weights) {
    some(fit) => fit[3].clamp(-steepest, steepest)
    none => 0.0
  }

  residuals(@sections, minus(heights, offsets.map(offset => slope * F64(offset))))
}

// Returns the bumps that are left on a line if it follows the strips between it and an anchor.
fn Window.bumps_by_strips(self, line: Int, anchor: Int) -> List<F64> {
  lifts = List.filled_by(@gains.size, at => {
    gain = @gains[1..at + 1].sum(strips => strips[min(line, anchor)..max(line, anchor)].sum())
    gain * F64((line - anchor).sign())
  })

  residuals(@sections, minus(heights_of(@sections, line), lifts))
}

fn squares(bumps: [F64]) -> F64 { bumps.sum(bump => bump * bump) }

fn Window.roughness(self, bumps: [F64]) -> F64 {
  spans = List.filled_by(bumps.size - 1, at => at)
  lengths = spans.map(at => F64(@sections[at + 1].station - @sections[at].station))
  grades = spans.map(at => (bumps[at + 1] - bumps[at]) / lengths[at])
  spans.sum(at => lengths[at] * grades[at].powi(2))
    * spans[1..].sum(at => (grades[at] - grades[at - 1]).powi(2))
}

fn Window.anchor(self) -> Int? {
  lines = [0, 1, 2, 3, 4]
  unmoved = lines.filter(at => Set.of(@sections.map(each => each.points[at].offset)).size == 1)
  unmoved.min_by(anchor => {
    all = lines.map(line => @bumps_by_strips(line, anchor))
    mean = List.filled_by(@sections.size, at => all.sum(bumps => bumps[at]) / 5.0)
    (@roughness(mean), squares(all[anchor]))
  })
}

fn Window.least_bumps(self, line: Int) -> List<F64> {
  level = List.filled(@sections.size, 0.0)
  anchor = @anchor() else return @bumps_by_own_slope(line, level)
  (by_strips, anchor_bumps) = (@bumps_by_strips(line, anchor), @bumps_by_strips(anchor, anchor))
  is_shared = squares(minus(by_strips, anchor_bumps)) < squares(by_strips)
  shared = if is_shared { anchor_bumps } else { level }
  own = @bumps_by_own_slope(line, shared)
  (left, rival) = (minus(own, shared), minus(by_strips, shared))
  is_own = squares(left) < squares(rival) and @roughness(left) < @roughness(rival)
  if is_own { own } else { by_strips }
}

// Returns the height of a line's trend at each section, above its height at the first.
fn exact_trend(road: Road, line: Int) -> List<F64> {
  sections = road.sections
  gains =
    List.filled_by(sections.size, end => List.filled_by(4, at => span_gain(road, max(end, 1), at)))
  var heights: List<F64> = [0.0]
  for end in 1..sections.size {
    var rise = F64(sections[end].points[line].height - sections[end - 1].points[line].height)
    nearby = window(road, end)
    if nearby.size >= 4 {
      (first, stop) = (nearby[0], nearby[0] + nearby.size)
      bumps =
        Window { sections: sections[first..stop], gains: gains[first..stop] }.least_bumps(line)
      rise -= bumps[end - first] - bumps[end - 1 - first]
    }

    heights.push(heights[end - 1] + rise)
  }

  heights
}

fn expect_exact_trend(road: Road) {
  trend = trend_heights(road)
  for line in 0..5 {
    for at, exact in exact_trend(road, line) {
      expect (F64(trend[at][line]) - exact).abs() < 0.500_001
    }
  }
}

test "the trend of a wandering road stays within half a mm of the exact one" (seed: u64) {
  var rng = random.new(seed)
  expect_exact_trend(wandering_road(edit rng, [], 0))
}

fn crowned_road(seed: u64) -> Road {
  var rng = random.new(seed)
  unmoved = List.filled_by(1 + rng.below(8), _ => rng.below(5))
  fall = rng.below(100)
  wandering_road(edit rng, unmoved, fall)
}

test "so does that of a crowned road where some lines keep their offsets" (seed: u64) {
  expect_exact_trend(crowned_road(seed))
}

test "so does that of one where two anchors tie, though one of them moved further back" {
  expect_exact_trend(crowned_road(16_684_264_389_190_605_751))
}

test "so does that of a road whose offsets never change" (seed: u64) {
  var rng = random.new(seed)
  expect_exact_trend(wandering_road(edit rng, [0, 1, 2, 3, 4], 25))
}
