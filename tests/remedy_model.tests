// Compares the spots and remedies with those that an estimator would get by hand: by trying every
// amount and every run in turn, and estimating again each time.

import random
import /resurfacing { estimate, trouble_spots }
import /src/conflicts { Conflict }
import /src/layers { LayerLimits }
import /src/ranges { Range }
import /src/remedy { Remedy }
import /src/road { Point, Road, Section, Smoothness }
import /src/samples { applied, between, every_tie, materials, with_ties }

// Its spans are short enough for rounding to matter, and its layers may have gaps.
fn troubled_road(edit rng: random.Rng) -> Road {
  var station = rng.below(1000)
  (point_count, longest) = (2 + rng.below(2), [300, 1500, 12_000][rng.below(3)])
  sections = List.filled_by([2, 6, 12, 20, 45][rng.below(5)], at => {
    station += 1 + rng.below(longest)
    is_joint = rng.below(7) == 0
    Section {
      station,
      points: List.filled_by(point_count, line => Point {
        offset: line * 4000,
        height: at + rng.below(3) - if rng.below(25) == 0 { rng.below(15) } else { 0 },
        fixed_height: if is_joint and rng.below(3) > 0 { at + rng.below(10) } else { none },
      }),
      slopes: List.filled_by(point_count - 1, _ => between(-rng.below(8), rng.below(8))),
      grinding: between(rng.below(2), 1 + rng.below(3)),
    }
  })

  Road {
    sections,
    layers: LayerLimits {
      surface: between(3, 4 + rng.below(3)),
      leveling: between(2 + rng.below(5), 6),
      max_leveling_layers: rng.below(3),
    },
    smoothness: Smoothness {
      trend_length: 1 + rng.below(10 * longest),
      grade_tolerance: rng.below(80_000 / longest),
    },
  }
}

fn conflicts_of(road: Road) -> List<Conflict> {
  match estimate(road, [], materials)[0].outcome {
    :itemized(_) => []
    :in_conflict(found) => found
  }
}

fn model_places(road: Road) -> List<Range> {
  var is_troubled = List.filled(road.sections.size, false)
  for conflict in conflicts_of(road) {
    for at in conflict.first_section..=conflict.last_section { is_troubled[at] = true }
  }

  var places = List<Range>()
  for at in 0..is_troubled.size {
    if is_troubled[at] and (at == 0 or not is_troubled[at - 1]) { places.push(between(at, at)) }
    if is_troubled[at] { places[places.size - 1].most = at }
  }

  places
}

// A road, and the surroundings of one of its spots.
data Model { road: Road, from: Int, to: Int }

fn Model.clears(self, remedy: Remedy) -> Bool {
  not conflicts_of(applied(@road, remedy))
    .any(conflict => @from <= conflict.first_section and conflict.last_section <= @to)
}

// Tries each amount from 0 up. It would take too long to try them all where the last one fails.
fn Model.first_that_clears(self, most: Int, with_amount: fn(Int) -> Remedy) -> Remedy? {
  if not @clears(with_amount(most)) { return none }
  var amount = 0
  while not @clears(with_amount(amount)) { amount += 1 }
  with_amount(amount)
}

fn Model.with_run(self, amounts: Remedy?) -> Remedy? {
  var remedy = try amounts
  remedy.first_section = @to
  while not @clears(remedy) { remedy.first_section -= 1 }
  remedy.last_section = remedy.first_section
  while not @clears(remedy) { remedy.last_section += 1 }
  remedy
}

fn Model.remedies(self) -> List<Remedy> {
  local = Remedy { kind: :grinding, first_section: @from, last_section: @to }
  whole = Remedy { kind: :layers, first_section: 0, last_section: @road.sections.size - 1 }
  alone: List<Remedy?> = [
    @with_run(@first_that_clears(1000, grinding => Remedy { ..local, grinding })),
    @with_run(@first_that_clears(20_000, slopes => Remedy { ..local, kind: :slopes, slopes })),
    @first_that_clears(100 - @road.layers.max_leveling_layers, layers => Remedy {
      ..whole,
      layers,
    }),
    @first_that_clears(10_000 - @road.smoothness.grade_tolerance, tolerance => Remedy {
      ..whole,
      kind: :tolerance,
      tolerance,
    }),
  ]

  if alone.any(remedy => remedy is not none) { return alone.filter_map(remedy => remedy) }

  deep = Remedy { ..local, kind: :grinding_and_slopes, grinding: 1000 }
  wide = @first_that_clears(20_000, slopes => Remedy { ..deep, slopes }) else return []
  both = @with_run(@first_that_clears(1000, grinding => Remedy { ..wide, grinding }))
  [both else panic("it cleared with 1 m of grinding")]
}

test "a road gets the spots and remedies that trying every change finds" {
  ties = each(every_tie)
  var rng = random.new(each(1..=4)), tally = Map<Text, Int>()
  for _ in 0..250 {
    road = with_ties(troubled_road(edit rng), ties)
    places = model_places(road)
    spots = trouble_spots(road)
    expect spots.map(spot => between(spot.first_section, spot.last_section)) == places

    for at, spot in spots {
      from = if at == 0 { 0 } else { places[at - 1].most + 1 }
      to = (places.get(at + 1)?.least else road.sections.size) - 1
      model = Model { road, from, to }
      expect spot.remedies == model.remedies()

      if spot.remedies.is_empty() { tally.increment("no remedy") }
      for remedy in spot.remedies {
        tally.increment(remedy.kind.name)
        if spots.size == 1 { expect conflicts_of(applied(road, remedy)).is_empty() }
      }
    }
  }

  // Each of the five kinds has come up, and so has a spot that nothing clears.
  expect tally.size == 6 and tally.all((_, count) => count > 10)
}

test "a looser limit never makes a conflict" (seed: u64) {
  var rng = random.new(seed)
  road = with_ties(troubled_road(edit rng), every_tie[rng.below(4)])
  before = conflicts_of(road)
  whole = Remedy { kind: :tolerance, first_section: 0, last_section: road.sections.size - 1 }
  for by in 1..=5 {
    for remedy in [
      Remedy { ..whole, tolerance: by },
      Remedy { ..whole, kind: :slopes, slopes: by },
      Remedy { ..whole, kind: :grinding, grinding: by },
      Remedy { ..whole, kind: :layers, layers: by },
    ] {
      for left in conflicts_of(applied(road, remedy)) {
        expect before.any(
          each => left.first_section <= each.first_section
            and each.last_section <= left.last_section
        )
      }
    }
  }
}
