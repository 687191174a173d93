// Examples of trouble spots, and of what would clear them.

import /resurfacing { trouble_spots }
import /src/remedy { Remedy }
import /src/road { Road }
import /src/samples { applied, between, flat_road, with_fixed, with_grinding }
import ./answers { conflict, outcome_of, spot, whole_job }

// A flat road that may be ground by only 15 mm, which is too little for a joint at its old height.
fn shallow_road(section_count: Int = 21, spacing: Int = 10_000) -> Road {
  with_grinding(flat_road(section_count, spacing), 0, 15)
}

fn places(road: Road) -> List<(Int, Int)> {
  trouble_spots(road).map(spot => (spot.first_section, spot.last_section))
}

test "a road without conflicts has no spots" { expect trouble_spots(shallow_road()) == [] }

test "a bad road is refused as it is by the estimate" {
  expect trouble_spots(shallow_road(1)) fails :too_few_sections
  _ = trouble_spots(shallow_road(1)) catch problem {
    expect problem.message() == "a road needs at least 2 sections"
  }

  var road = shallow_road()
  road.sections[3].grinding.most = 1001
  road.sections[5].station = 0
  expect trouble_spots(road) fails :grinding(3)
}

test "conflicts are one spot if they overlap or lie side by side" {
  expect places(with_fixed(shallow_road(), [(10, 1000)])) == [(10, 10)]
  expect places(with_fixed(shallow_road(), [(10, 1000), (11, 1005)])) == [(10, 11)]
  expect places(with_fixed(shallow_road(), [(10, 1000), (12, 1022)])) == [(10, 10), (12, 12)]
  expect places(with_fixed(shallow_road(), [(0, 1030), (3, 1100), (6, 1030)])) == [(0, 6)]
}

fn grinding(by: Int, first_section: Int, last_section: Int) -> Remedy {
  Remedy { kind: :grinding, grinding: by, first_section, last_section }
}

fn slopes(by: Int, first_section: Int, last_section: Int) -> Remedy {
  Remedy { kind: :slopes, slopes: by, first_section, last_section }
}

fn layers(by: Int) -> Remedy {
  Remedy { kind: :layers, layers: by, first_section: 0, last_section: 20 }
}

fn tolerance(by: Int) -> Remedy {
  Remedy { kind: :tolerance, tolerance: by, first_section: 0, last_section: 20 }
}

test "a low bridge joint needs deeper grinding, for its ramps too" {
  road = with_fixed(shallow_road(), [(10, 1000)])
  expect trouble_spots(road) == [spot(10, 10, [grinding(25, 8, 12)])]

  work = whole_job(applied(road, grinding(25, 8, 12)))
  expect work.quantities.millings.kilograms == 16_000
  expect work.quantities.surface.kilograms == 80_000

  expect trouble_spots(with_fixed(road, [(11, 1005)])) == [spot(10, 11, [grinding(25, 8, 12)])]
}

test "a run stops at the road's end" {
  expect trouble_spots(with_fixed(shallow_road(), [(0, 1000), (20, 1000)]))
    == [spot(0, 0, [grinding(25, 0, 2)]), spot(20, 20, [grinding(25, 18, 20)])]
}

test "a sunken point can be cleared in several ways" {
  var road = shallow_road()
  road.layers.max_leveling_layers = 0
  road.sections[10].points[1].height = 960
  expect trouble_spots(road) == [spot(10, 10, [grinding(5, 10, 10), slopes(11, 10, 10), layers(1)])]
}

test "remedies for two spots may leave a conflict that reaches from one to the other" {
  road = with_fixed(shallow_road(), [(10, 1000), (12, 1022)])
  (first, second) = (grinding(25, 8, 11), grinding(3, 12, 12))
  expect trouble_spots(road) == [spot(10, 10, [first]), spot(12, 12, [second])]
  expect outcome_of(applied(applied(road, first), second)) == conflict(10, 12)
}

test "grinding stops at 1 m in each section, and what's required stays" {
  var road = with_fixed(shallow_road(), [(10, 40)])
  road.smoothness.grade_tolerance = 990
  road.sections[9].grinding = between(20, 900)
  road.sections[10].grinding = between(0, 0)
  expect trouble_spots(road) == [spot(10, 10, [grinding(1000, 10, 10)])]
  expect trouble_spots(with_fixed(road, [(10, 39)])) == [spot(10, 10, [])]
}

test "a slope can widen from 100% one way to 100% the other, and no further" {
  var road = shallow_road(2)
  for edit section in road.sections {
    section.points[1].height = 5000
    section.points[0].fixed_height = 1040
    section.points[1].fixed_height = 5040
    section.slopes[0] = between(-10_000, -10_000)
  }

  // A slope of 99.98% rises by 3,999.2 mm, which is less than 1 mm short.
  expect trouble_spots(road) == [spot(0, 1, [slopes(19_998, 0, 1)])]

  for edit section in road.sections { section.points[1].fixed_height = 5041 }
  expect trouble_spots(road) == [spot(0, 1, [])]
}

test "a spot that nothing clears is listed, and doesn't hold up the next" {
  expect trouble_spots(with_fixed(shallow_road(), [(4, 0), (15, 1320)]))
    == [spot(4, 4, []), spot(15, 15, [layers(1)])]
}

test "there may be 100 leveling layers in all, and no more" {
  var road = shallow_road()
  road.smoothness.grade_tolerance = 10_000
  expect trouble_spots(with_fixed(road, [(10, 9060)])) == [spot(10, 10, [layers(97)])]
  expect trouble_spots(with_fixed(road, [(10, 9061)])) == [spot(10, 10, [])]
}

test "the least tolerance is given, and any larger one clears the spot too" {
  var road = with_fixed(shallow_road(spacing: 500), [(3, 0), (18, 1040), (19, 1042)])
  road.smoothness.grade_tolerance = 2

  // A tolerance of 0.2% comes to just 1 mm, which leaves the step a whole mm too high.
  expect trouble_spots(road) == [spot(3, 3, []), spot(18, 19, [tolerance(19)])]
  expect places(applied(road, tolerance(each(19..=45)))) == [(3, 3)]
}

test "a tolerance that clears a spot's own sections makes no conflict near them" {
  var road = with_fixed(shallow_road(spacing: 500), [(3, 1040), (4, 1041), (18, 1040), (19, 1042)])
  road.smoothness.grade_tolerance = 3
  expect trouble_spots(road) == [spot(18, 19, [tolerance(18)])]
  expect places(applied(road, tolerance(each(18..=45)))) == []
}

test "the tolerance may go up to 100%, and no further" {
  var road = with_fixed(shallow_road(), [(10, 1040)])
  road.layers.leveling.most = 1000
  road.layers.max_leveling_layers = 100
  expect trouble_spots(with_fixed(road, [(11, 11_040)])) == [spot(10, 11, [tolerance(9990)])]
  expect trouble_spots(with_fixed(road, [(11, 11_041)])) == [spot(10, 11, [])]
}

test "a tilted bridge joint needs grinding and slopes together" {
  var road = with_fixed(shallow_road(), [(10, 1000)])
  road.sections[10].points[1].fixed_height = 1010
  both = Remedy { ..grinding(25, 8, 12), kind: :grinding_and_slopes, slopes: 23 }
  expect trouble_spots(road) == [spot(10, 10, [both])]
}

test "a twist between two fixed points needs wider slopes or more tolerance" {
  var road = flat_road()
  road.sections[10].points[0].fixed_height = 1000
  road.sections[11].points[1].fixed_height = 1030
  expect trouble_spots(road) == [spot(10, 11, [slopes(48, 10, 11), tolerance(20)])]
}
