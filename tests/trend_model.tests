// Compares the trend with a model that's written from NOTES.md. It solves the normal equations of
// each fit in whole numbers, and shares no code with the library.

import random
import /src/road { Point, Road, Section }
import /src/samples { between, level_road }
import /src/trend { trend_rises }

// A bumpy road whose five lines all wander, and whose slopes differ from each strip and section to
// the next. Stations and offsets are whole meters and slopes are tenths of a percent, so a sideways
// move rises by whole mm.
fn wandering_road(edit rng: random.Rng) -> Road {
  var road = level_road(2 + rng.below(30)), station = -100_000
  road.smoothness.trend_length = 2000 * (1 + rng.below(100))
  for edit section in road.sections {
    station += 1000 * (1 + rng.below(20))
    section.station = station
    section.points = [-9, -5, -1, 3, 7].map(meters => Point {
      offset: 1000 * (meters + rng.below(3)),
      height: station / 30 + rng.below(200),
    })

    section.slopes = List.filled_by(4, _ => {
      (middle, spread) = (10 * rng.below(120) - 600, rng.below(50))
      between(middle - spread, middle + spread)
    })
  }

  road
}

// Returns what a line gains by moving sideways, on the strip that it crosses in the section where
// it's farther out.
fn sideways_rise(before: Section, after: Section, line: Int) -> Int {
  (from, to) = (before.points[line].offset, after.points[line].offset)
  if from == to { return 0 }
  wider = if to.abs() > from.abs() { after } else { before }
  halfway = (from + to) / 2
  next =
    wider.points.find_where(point => point.offset > halfway) else panic("it moved off the road")
  slope = wider.slopes[next - 1]
  (to - from) * (slope.least + slope.most) / 20_000
}

// Returns the sections within the trend length around the span before `end`.
fn window(road: Road, end: Int) -> List<Int> {
  stations = road.sections.map(section => section.station)
  (middle, half) = ((stations[end - 1] + stations[end]) / 2, road.smoothness.trend_length / 2)

  // What sticks out past one end of the road is made up on the other side.
  from = middle - half - max(middle + half - stations[stations.size - 1], 0)
  to = middle + half + max(stations[0] - (middle - half), 0)
  List
    .filled_by(stations.size, at => at)
    .filter(at => from <= stations[at] <= to or at == end - 1 or at == end)
}

fn determinant(a: [i128], b: [i128], c: [i128]) -> i128 {
  a[0] * (b[1] * c[2] - b[2] * c[1])
    - a[1] * (b[0] * c[2] - b[2] * c[0])
    + a[2] * (b[0] * c[1] - b[1] * c[0])
}

// Returns how far the least squares parabola through some points rises from x = 0 to x = `run`.
fn parabola_rise(points: [(Int, Int)], run: Int) -> F64 {
  powers = List.filled_by(5, n => i128(points.sum(((x, _)) => x.pow(n))))
  moments = List.filled_by(3, n => i128(points.sum(((x, y)) => x.pow(n) * y)))
  (constant, linear, square) = (powers[0..3], powers[1..4], powers[2..5])
  rise = determinant(constant, moments, square) * i128(run)
    + determinant(constant, linear, moments) * i128(run * run)
  F64(rise) / F64(determinant(constant, linear, square))
}

// Returns the height of a line's trend at each section, above its height at the first.
fn exact_trend(road: Road, line: Int) -> List<F64> {
  sections = road.sections
  var drift: List<Int> = [0], heights: List<F64> = [0.0]
  for end in 1..sections.size {
    drift.push(drift[end - 1] + sideways_rise(sections[end - 1], sections[end], line))
  }

  for end in 1..sections.size {
    (before, after) = (sections[end - 1], sections[end])
    points = window(road, end).map(
      at => (
        (sections[at].station - before.station) / 1000,
        sections[at].points[line].height - drift[at],
      )
    )
    rise = if points.size < 4 {
      F64(after.points[line].height - before.points[line].height)
    } else {
      parabola_rise(points, (after.station - before.station) / 1000)
        + F64(drift[end] - drift[end - 1])
    }

    heights.push(heights[end - 1] + rise)
  }

  heights
}

test "the trend of a wandering road stays within half a mm of the exact one" (seed: u64) {
  var rng = random.new(seed)
  road = wandering_road(edit rng)
  trend = trend_rises(road)
  for line in 0..5 {
    var height = 0
    for at, exact in exact_trend(road, line) {
      height += trend[at][line]
      expect (F64(height) - exact).abs() < 0.500_001
    }
  }
}
