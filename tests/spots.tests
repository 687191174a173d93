// Examples of trouble spots, and of what would clear them.

import /resurfacing { trouble_spots }
import /src/road { Point, Road, Section }
import /src/samples { between, road_of }

// A road that's 4 m wide and has to stay flat across. It's all at 1000, and may be ground by 15 mm.
fn flat_road(section_count: Int = 21, spacing: Int = 10_000) -> Road {
  sections = List.filled_by(section_count, at => Section {
    station: at * spacing,
    points: [0, 4000].map(offset => Point { offset, height: 1000 }),
    slopes: [between(0, 0)],
    grinding: between(0, 15),
  })

  road_of(sections, 10)
}

// Fixes both points of each of these sections at a height.
fn with_fixed(take road: Road, heights: [(Int, Int)]) -> Road {
  var fixed = road
  for (at, height) in heights {
    for edit point in fixed.sections[at].points { point.fixed_height = height }
  }

  fixed
}

fn places(road: Road) -> List<(Int, Int)> {
  trouble_spots(road).map(spot => (spot.first_section, spot.last_section))
}

test "a road without conflicts has no spots" { expect trouble_spots(flat_road()) == [] }

test "a bad road is refused as it is by the estimate" {
  expect trouble_spots(flat_road(1)) fails :too_few_sections
  _ = trouble_spots(flat_road(1)) catch problem {
    expect problem.message() == "a road needs at least 2 sections"
  }

  var road = flat_road()
  road.sections[3].grinding.most = 1001
  road.sections[5].station = 0
  expect trouble_spots(road) fails :grinding(3)
}

test "conflicts are one spot if they overlap or lie side by side" {
  expect places(with_fixed(flat_road(), [(10, 1000)])) == [(10, 10)]
  expect places(with_fixed(flat_road(), [(10, 1000), (11, 1005)])) == [(10, 11)]
  expect places(with_fixed(flat_road(), [(10, 1000), (12, 1022)])) == [(10, 10), (12, 12)]
  expect places(with_fixed(flat_road(), [(0, 1030), (3, 1100), (6, 1030)])) == [(0, 6)]
}
