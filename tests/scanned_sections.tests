// The slope limits hold between any two points, so a section drains however many points it has.

import /resurfacing { Work, estimate }
import /src/road { Point, Road, Section }
import /src/samples { between, like_materials, road_of }

// A level road of 200 m that's 3600 wide, and lies on one cross slope.
fn scanned_road(old_slope: Int, least: Int, most: Int, spacing: Int) -> Road {
  points = List.filled_by(3600 / spacing + 1, at => Point {
    offset: at * spacing,
    height: 1000 + (at * spacing * old_slope + 5000) / 10_000,
  })

  slopes = List.filled(points.size - 1, between(least, most))
  road_of(
    List.filled_by(21, at => Section {
      station: at * 10_000,
      points,
      slopes,
      grinding: between(0, 50),
    }),
    10,
  )
}

fn work_on(road: Road) -> Work {
  :itemized(work) =
    estimate(road, [], like_materials)[0].outcome else panic("the stretch is in conflict")
  work
}

fn new_edges(work: Work) -> List<(Int, Int)> {
  work.depths.map(section => (section[0].new_height, section[section.size - 1].new_height))
}

test "a scanned road that drains keeps its slope" {
  (road, right_edge) = each(
    (scanned_road(150, 150, 250, 100), 1094),
    (scanned_road(125, 100, 150, 50), 1085),
    (scanned_road(200, 200, 300, 25), 1112),
  )

  work = work_on(road)
  expect new_edges(work) == List.filled(21, (1040, right_edge))
  expect work.quantities.millings.kilograms == 0 and work.quantities.surface.kilograms == 72_000
}

test "a scanned road that's flat is made to drain" {
  work = work_on(scanned_road(0, 150, 250, 25))
  expect new_edges(work) == List.filled(21, (990, 1044))
  expect work.quantities.millings.kilograms == 42_400
  expect work.quantities.surface.kilograms == 72_213
}
