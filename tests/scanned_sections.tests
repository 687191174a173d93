// The slope limits hold between any two points, so a section drains however many points it has.

import random
import /resurfacing { Work }
import /src/ranges { Range }
import /src/road { Point, Road, Section }
import /src/samples { between, road_of }
import ./answers { outcome_of, whole_job }

// A level road of 200 m that's 3600 wide, and lies on one cross slope.
fn scanned_road(old_slope: Int, least: Int, most: Int, spacing: Int) -> Road {
  points = List.filled_by(3600 / spacing + 1, at => Point {
    offset: at * spacing,
    height: 1000 + (at * spacing * old_slope + 5000) / 10_000,
  })

  slopes = List.filled(points.size - 1, between(least, most))
  road_of(
    List.filled_by(21, at => Section {
      station: at * 10_000,
      points,
      slopes,
      grinding: between(0, 50),
    }),
    10,
  )
}

fn new_edges(work: Work) -> List<(Int, Int)> {
  work.depths.map(section => (section[0].new_height, section[section.size - 1].new_height))
}

test "a scanned road that drains keeps its slope" {
  (road, right_edge) = each(
    (scanned_road(150, 150, 250, 100), 1094),
    (scanned_road(125, 100, 150, 50), 1085),
    (scanned_road(200, 200, 300, 25), 1112),
  )

  work = whole_job(road)
  expect new_edges(work) == List.filled(21, (1040, right_edge))
  expect work.quantities.millings.kilograms == 0 and work.quantities.surface.kilograms == 72_000
}

test "a scanned road that's flat is made to drain" {
  work = whole_job(scanned_road(0, 150, 250, 25))
  expect new_edges(work) == List.filled(21, (990, 1044))
  expect work.quantities.millings.kilograms == 42_400
  expect work.quantities.surface.kilograms == 72_213
}

// A flat road with strips as narrow as 1 mm, whose limits all differ. Its layers can reach any
// surface that drains.
fn ragged_road(edit rng: random.Rng) -> Road {
  var offset = -rng.below(5000)
  widest = [3, 30, 300][rng.below(3)]
  points = List.filled_by(2 + rng.below(30), _ => {
    offset += 1 + rng.below(widest)
    Point { offset, height: 1000 }
  })

  slopes = List.filled_by(points.size - 1, _ => {
    least = rng.below(1200) - 600
    between(least, least + rng.below(3) * rng.below(100))
  })

  var road = road_of(
    [0, 10_000].map(station => Section { station, points, slopes, grinding: between(0, 1000) }),
    10,
  )
  road.layers.max_leveling_layers = 100
  road
}

// Returns the whole rises from one point to another that are less than 1 mm outside their limits.
fn draining_rises(section: Section, from: Int, to: Int) -> Range {
  var least = 0, most = 0
  for strip in from..to {
    width = section.points[strip + 1].offset - section.points[strip].offset
    least += width * section.slopes[strip].least
    most += width * section.slopes[strip].most
  }

  between(least.floor_div(10_000), most.ceil_div(10_000))
}

test "a new section drains between every two of its points" (seed: u64) {
  var rng = random.new(seed)
  road = ragged_road(edit rng)
  heights = whole_job(road).depths[0].map(each => each.new_height)
  for to in 0..heights.size {
    for from in 0..to {
      rises = draining_rises(road.sections[0], from, to)
      expect rises.least <= heights[to] - heights[from] <= rises.most
    }
  }
}

test "two points can be fixed just when their rise is under 1 mm outside the limits" (seed: u64) {
  var rng = random.new(seed)
  var road = ragged_road(edit rng)
  to = 1 + rng.below(road.sections[0].points.size - 1)
  from = rng.below(to)
  rises = draining_rises(road.sections[0], from, to)
  road.sections[0].points[from].fixed_height = 1500
  for rise in [rises.least - 1, rises.least, rises.most, rises.most + 1] {
    road.sections[0].points[to].fixed_height = 1500 + rise
    is_itemized = outcome_of(road) is :itemized(_)
    expect is_itemized == (rises.least <= rise <= rises.most)
  }
}
