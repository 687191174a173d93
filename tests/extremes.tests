// A panic would abort the caller, so these look for one at the edges of what the library accepts.

import random
import /resurfacing { estimate, trouble_spots }
import /src/layers { LayerLimits }
import /src/quantities { Amount, Material, Materials, Quantities }
import /src/ranges { Range }
import /src/road { Point, Road, Section, Smoothness }
import /src/samples { applied, between, every_tie, level_road, with_ties }
import ./answers { work_of }

const heavy = Material { density: 100_000, truck_payload: 1 }

const materials = Materials {
  millings: heavy,
  leveling: heavy,
  surface: Material { ..heavy, truck_payload: Int.max_value() },
}

test "the longest, widest and deepest road doesn't overflow" {
  points = [-1_000_000, 1_000_000].map(offset => Point {
    offset,
    height: 9_900_000,
    fixed_height: 10_000_000,
  })

  sections = [-10_000_000_000, 10_000_000_000].map(station => Section {
    station,
    points,
    slopes: [between(-10_000, 10_000)],
    grinding: between(1000, 1000),
  })

  meter = between(1000, 1000)
  road = Road {
    sections,
    layers: LayerLimits { surface: meter, leveling: meter, max_leveling_layers: 100 },
    smoothness: Smoothness { trend_length: Int.max_value(), grade_tolerance: 10_000 },
  }

  work = work_of(estimate(road, [], materials)[0])
  kilograms = 20_000_000 * 2000 * 100_000
  expect work.quantities.leveling == List.filled(100, Amount { kilograms, truckloads: kilograms })
  expect work.quantities.surface == Amount { kilograms, truckloads: 1 }
}

fn pick(edit rng: random.Rng, values: [Int]) -> Int { values[rng.below(values.size)] }

fn pick_range(edit rng: random.Rng, values: [Int]) -> Range {
  (a, b) = (pick(edit rng, values), pick(edit rng, values))
  between(min(a, b), max(a, b))
}

// Returns increasing positions, which are either 1 mm apart or as far apart as they can be.
fn pick_positions(edit rng: random.Rng, limit: Int, count: Int) -> List<Int> {
  var positions: List<Int> = [-limit, 1 - limit, 2 - limit, -1, 0, 1, limit - 1, limit]
  rng.shuffle(edit positions)
  positions[..count].sorted()
}

fn extreme_road(edit rng: random.Rng) -> Road {
  point_count = 2 + rng.below(2)
  stations = pick_positions(edit rng, 10_000_000_000, 3 + rng.below(3))
  sections = stations.map(station => Section {
    station,
    points: pick_positions(edit rng, 1_000_000, point_count).map(offset => Point {
      offset,
      height: pick(edit rng, [0, 0, 0, 0, 1, 500, -10_000_000, 10_000_000]),
    }),
    slopes: List.filled_by(point_count - 1, _ => pick_range(edit rng, [-10_000, 0, 10_000])),
    grinding: pick_range(edit rng, [0, 1, 1000]),
  })

  layers = LayerLimits {
    surface: pick_range(edit rng, [1, 1000]),
    leveling: pick_range(edit rng, [1, 1000]),
    max_leveling_layers: pick(edit rng, [0, 1, 100]),
  }

  smoothness = Smoothness {
    trend_length: pick(edit rng, [1, 3, Int.max_value()]),
    grade_tolerance: pick(edit rng, [0, 10_000]),
  }

  Road { sections, layers, smoothness }
}

test "any mix of extreme values gets an answer" {
  ties = each(every_tie)
  var rng = random.new(3), itemized = 0
  for _ in 0..3000 {
    stretches = estimate(with_ties(extreme_road(edit rng), ties), [1], materials)
    itemized += stretches.count(each => each.outcome is :itemized(_))
  }

  expect itemized > 100
}

test "any mix of extreme values gets its spots, and a lone spot's remedies get it a quantity" {
  ties = each(every_tie)
  var rng = random.new(4), tried = 0
  for _ in 0..3000 {
    road = with_ties(extreme_road(edit rng), ties)
    if trouble_spots(road) is [spot] {
      for remedy in spot.remedies {
        expect estimate(applied(road, remedy), [], materials)[0].outcome is :itemized(_)
        tried += 1
      }
    }
  }

  expect tried > 100
}

test "arbitrary input is answered or refused" (road: Road, boundaries: List<Int>) {
  _ = estimate(road, boundaries, materials) catch problem {
    expect not problem.message().is_empty()
  }
}

test "an arbitrary road's spots are listed, or it's refused as it is by the estimate" (road: Road) {
  _ = trouble_spots(road) catch problem {
    _ = estimate(road, [], materials) catch same {
      expect same == problem
      return
    }

    panic("only the spots were refused")
  }

  _ = estimate(road, [], materials)
}

test "a road with conflicts among its stretches gets the same outcomes from either end" {
  ties = each(every_tie)
  var rng = random.new(5), mixed = 0
  for _ in 0..500 {
    var road = with_ties(level_road(30), ties)
    road.smoothness.trend_length = 1  // A longer trend is rounded in the direction of travel.
    for _ in 0..6 {
      edit point = road.sections[rng.below(30)].points[rng.below(3)]
      point.fixed_height = point.height - 20 + rng.below(120)
    }

    boundaries = List.filled_by(28, at => at + 1).filter(_ => rng.below(3) == 0)
    sections = road.sections.reversed().map(each => Section { ..each, station: -each.station })
    forward = quantities_of(road, boundaries)
    backward = with_ties(Road { ..road, sections }, (ties.1, ties.0))
    expect quantities_of(backward, boundaries.reversed().map(at => 29 - at)) == forward.reversed()
    if 0 < forward.count(each => each is none) < forward.size { mixed += 1 }
  }

  expect mixed > 250
}

fn quantities_of(road: Road, boundaries: [Int]) -> List<Quantities?> {
  estimate(road, boundaries, materials).map(stretch => match stretch.outcome {
    :itemized(work) => some(work.quantities)
    :in_conflict(_) => none
  })
}
