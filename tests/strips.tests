// Builds roads from strips whose widths may change, for widths.tests.

import random
import /src/road { Point, Road, Section }
import /src/samples { between, road_of }

// A slope is in hundredths of a percent, and its limits are `slack` either way.
data Strip { width: Int, slope: Int, slack: Int = 50 }

// A road of 600 m with a crown at offset 0, and strips to its right. Heights are rounded.
fn road_with(spacing: Int, crown: fn(Int) -> Int, strips: fn(Int) -> List<Strip>) -> Road {
  sections = List.filled_by(600_000 / spacing + 1, at => {
    (meters, across) = (at * spacing / 1000, strips(at * spacing / 1000))
    points = List.filled_by(across.size + 1, line => Point {
      offset: across[..line].sum(each => each.width),
      height: crown(meters)
        + (across[..line].sum(each => each.width * each.slope) + 5000).floor_div(10_000),
    })

    slopes = across.map(each => between(each.slope - each.slack, each.slope + each.slack))
    Section { station: at * spacing, points, slopes, grinding: between(0, 50) }
  })

  road_of(sections, 10)
}

// A level road with a section every 10 m, and a tolerance of 0.05%. A lane falls 2%, and then a
// shoulder falls 6%. `widths` gives those two strips' widths at each section.
pub fn lane_and_shoulder(widths: fn(Int) -> (Int, Int)) -> Road {
  var road = road_with(
    10_000,
    _ => 1000,
    meters => {
      (lane, shoulder) = widths(meters / 10)
      [Strip { width: lane, slope: -200 }, Strip { width: shoulder, slope: -600 }]
    },
  )

  road.smoothness.grade_tolerance = 5
  road
}

// It climbs at 1% to 200 m, curves over to 400 m, and then falls at 1%.
fn crest(meters: Int) -> Int {
  if meters > 400 { return 16_000 - 10 * meters }
  10_000 + 10 * meters + (10 - max(meters - 200, 0).pow(2)).floor_div(20)
}

// The shoulder is 1000 wide up to `narrow_until` meters, and 2500 after that.
pub fn over_crest(spacing: Int, narrow_until: Int, slack: Int = 50) -> Road {
  road_with(spacing, crest, meters => [
    Strip { width: 3600, slope: -200 },
    Strip { width: if meters <= narrow_until { 1000 } else { 2500 }, slope: -400, slack },
  ])
}

// On that crest, the lane takes `taken` from the shoulder at each station, so the edge stays at
// 7100.
pub fn taken_over(spacing: Int, taken: fn(Int) -> Int) -> Road {
  road_with(spacing, crest, meters => [
    Strip { width: 3600 + taken(meters), slope: -200 },
    Strip { width: 3500 - taken(meters), slope: -400 },
  ])
}

// The lane's slope goes from -2% at 200 m to 6% at 300 m, and the shoulder's is 2% less.
pub fn banked(spacing: Int, shoulder: fn(Int) -> Int) -> Road {
  road_with(
    spacing,
    _ => 10_000,
    meters => {
      slope = -200 + 8 * (meters - 200).clamp(0, 100)
      [Strip { width: 3600, slope }, Strip { width: shoulder(meters), slope: slope - 200 }]
    },
  )
}

// Returns a road where one line keeps its offset and its grade, and each strip keeps its slope.
// Stations are multiples of `along`, and widths of `across`. Both of those are multiples of 100,
// and slopes are whole percents, so that every height is exact.
pub fn sound_road(edit rng: random.Rng, along: Int, across: Int) -> Road {
  slopes = List.filled_by(1 + rng.below(7), _ => rng.below(17) - 8)
  limits = slopes.map(slope => between(100 * slope - rng.below(50), 100 * slope + rng.below(50)))
  (steady, grade, rarity) = (rng.below(slopes.size + 1), rng.below(13) - 6, 1 + rng.below(20))
  var widths = slopes.map(_ => across * (1 + rng.below(60))), station = -along * rng.below(1000)
  sections = List.filled_by(2 + rng.below(40), _ => {
    station += along * (1 + rng.below(if rng.below(4) == 0 { 2 } else { 200 }))
    for strip in 0..widths.size {
      if rng.below(rarity) > 0 { continue }
      gain = across * (1 + rng.below(60)) - widths[strip]
      widths[strip] += gain

      // A strip often takes its width from another, so that the lines beyond both stay in place.
      other = rng.below(widths.size)
      if rng.below(3) > 0 and widths[other] > gain { widths[other] -= gain }
    }

    rises = List.filled_by(widths.size, strip => widths[strip] * slopes[strip] / 100)
    points = List.filled_by(widths.size + 1, line => Point {
      offset: 1234 + widths[..line].sum() - widths[..steady].sum(),
      height: station * grade / 100 + rises[..line].sum() - rises[..steady].sum(),
    })

    Section { station, points, slopes: limits, grinding: between(0, 50) }
  })

  var road = road_of(sections, rng.below(10))
  road.smoothness.trend_length = 1 + along * rng.below(3000)
  road
}
