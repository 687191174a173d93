// A strip that changes width near a crest or a banked curve costs no more than at a constant width.

import /resurfacing { Work }
import /src/road { Point, Road, Section }
import /src/samples { between, road_of, with_grinding }
import ./answers { fill_of, outcome_of, whole_job }

// A slope is in hundredths of a percent, and its limits are `slack` either way.
data Strip { width: Int, slope: Int, slack: Int = 50 }

// A road of 600 m with a crown at offset 0, and strips to its right. Heights are rounded.
fn road_with(spacing: Int, crown: fn(Int) -> Int, strips: fn(Int) -> List<Strip>) -> Road {
  sections = List.filled_by(600_000 / spacing + 1, at => {
    (meters, across) = (at * spacing / 1000, strips(at * spacing / 1000))
    points = List.filled_by(across.size + 1, line => Point {
      offset: across[..line].sum(each => each.width),
      height: crown(meters)
        + (across[..line].sum(each => each.width * each.slope) + 5000).floor_div(10_000),
    })

    slopes = across.map(each => between(each.slope - each.slack, each.slope + each.slack))
    Section { station: at * spacing, points, slopes, grinding: between(0, 50) }
  })

  road_of(sections, 10)
}

// It climbs at 1% to 200 m, curves over to 400 m, and then falls at 1%.
fn crest(meters: Int) -> Int {
  if meters > 400 { return 16_000 - 10 * meters }
  10_000 + 10 * meters + (10 - max(meters - 200, 0).pow(2)).floor_div(20)
}

// The shoulder is 1000 wide up to `narrow_until` meters, and 2500 after that.
fn over_crest(spacing: Int, narrow_until: Int, slack: Int = 50) -> Road {
  road_with(spacing, crest, meters => [
    Strip { width: 3600, slope: -200 },
    Strip { width: if meters <= narrow_until { 1000 } else { 2500 }, slope: -400, slack },
  ])
}

// The lane's slope goes from -2% at 200 m to 6% at 300 m, and the shoulder's is 2% less.
fn banked(spacing: Int, shoulder: fn(Int) -> Int) -> Road {
  road_with(
    spacing,
    _ => 10_000,
    meters => {
      slope = -200 + 8 * (meters - 200).clamp(0, 100)
      [Strip { width: 3600, slope }, Strip { width: shoulder(meters), slope: slope - 200 }]
    },
  )
}

fn expect_like_grinding(work: Work, other: Work) {
  for at, section in work.depths {
    for line, each in section {
      expect (each.grinding - other.depths[at][line].grinding).abs() <= 2
    }
  }
}

test "a shoulder that widens just before a crest is ground as at a constant width" {
  (work, wide) = (whole_job(over_crest(10_000, 180)), whole_job(over_crest(10_000, -1)))
  expect work.quantities.surface.kilograms == 338_250 and work.quantities.leveling.is_empty()
  expect 3000 < wide.quantities.millings.kilograms < 4000
  expect_like_grinding(work, wide)
}

test "it gets a quantity if it widens where the curve begins, too" {
  expect outcome_of(over_crest(10_000, each(190, 200, 210))) is :itemized(_)
}

test "a shoulder that widens within 1 m, near a crest, gets no step" {
  road = over_crest(1000, 180, slack: 200)
  work = whole_job(road)
  for at in 178..=183 {
    for line, point in road.sections[at].points {
      expect work.depths[at][line].new_height == point.height + 40
    }
  }

  expect work.quantities.surface.kilograms == 338_925
  expect 2250 < work.quantities.millings.kilograms < 2350
}

test "a shoulder that narrows on a banked curve gets a quantity" {
  expect outcome_of(banked(10_000, meters => if meters <= 260 { 2500 } else { 1000 }))
    is :itemized(_)
}

test "so does one that widens or narrows anywhere near the curve, at once or by degrees" {
  (spacing, taper, is_widening) = (each(10_000, 5000), each(5, 30), each(false, true))
  for start in 150..350 by 10 {
    road = banked(spacing, meters => {
      change = 1500 * (meters - start).clamp(0, taper) / taper
      if is_widening { 1000 + change } else { 2500 - change }
    })

    expect outcome_of(road) is :itemized(_)
  }
}

// The edge keeps its offset just as the crown does, but it's the edge that has a step.
test "a lane that takes over its shoulder near a crest is ground as at a constant width" {
  (spacing, gain) = (each(10_000, 5000), each(1000, 3000))
  constant = whole_job(over_crest(spacing, -1))
  for start in 150..450 by 10 {
    road = road_with(spacing, crest, meters => {
      taken = if meters <= start { 0 } else { gain }
      [Strip { width: 3600 + taken, slope: -200 }, Strip { width: 3500 - taken, slope: -400 }]
    })

    expect_like_grinding(whole_job(road), constant)
  }
}

test "a dip near a widening on a crest is evened out" {
  var road = with_grinding(over_crest(10_000, 180), 0, 0)
  (at, line) = (each(14..24), each(0..3))
  road.sections[at].points[line].height -= 40
  dip = whole_job(road).depths[at][line]
  expect fill_of(dip) >= 60
}
