// Compares the library with a model that tries every way to grind and pave a tiny road.
//
// The road has two points in each section. They're 10 m apart, so a slope is also its rise in mm,
// and the trend length is so short that the trend is the old surface itself.

import random
import /resurfacing { estimate }
import /src/layers { LayerLimits }
import /src/ranges { Range }
import /src/road { Point, Road, Section, Smoothness }
import /src/samples { between, every_tie, materials, with_ties }
import ./answers { fill_of }

pub data Choice { grinding: Int, fill: Int }

pub fn Choice.lift(self) -> Int { @fill - @grinding }

fn random_range(edit rng: random.Rng, from: Int, spread: Int) -> Range {
  least = from + rng.below(spread)
  between(least, least + rng.below(spread))
}

fn tiny_road(edit rng: random.Rng) -> Road {
  // On half of the roads, the tolerance doesn't come to whole millimeters.
  scatter = [1, 10_000][rng.below(2)]
  sections = List.filled_by(4, at => Section {
    station: at * 10_000 + rng.below(scatter),
    points: List.filled_by(2, line => Point {
      offset: line * 10_000,
      height: rng.below(3),
      fixed_height: if rng.below(10) == 0 { 1 + rng.below(5) } else { none },
    }),
    slopes: [random_range(edit rng, -2, 3)],
    grinding: random_range(edit rng, 0, 2),
  })

  layers = LayerLimits {
    surface: random_range(edit rng, 1, 2),
    leveling: random_range(edit rng, 2, 2),
    max_leveling_layers: rng.below(3),
  }

  Road {
    sections,
    layers,
    smoothness: Smoothness { trend_length: 1, grade_tolerance: 1 + rng.below(4) },
  }
}

// Returns every depth that a stack of layers can have.
fn every_fill(layers: LayerLimits) -> List<Int> {
  var fills = Set<Int>()
  for surface in layers.surface.least..=layers.surface.most { fills.add(surface) }
  for _ in 0..layers.max_leveling_layers {
    for fill in fills.keys() {
      for layer in layers.leveling.least..=layers.leveling.most { fills.add(fill + layer) }
    }
  }

  fills.keys()
}

pub fn every_choice(road: Road, at: Int, line: Int) -> List<Choice> {
  section = road.sections[at]
  point = section.points[line]
  is_flush = if at == 0 {
    road.is_start_tied
  } else {
    at + 1 == road.sections.size and road.is_end_tied
  }

  var choices = List<Choice>()
  for grinding in section.grinding.least..=section.grinding.most {
    for fill in every_fill(road.layers) {
      if is_flush and fill != grinding { continue }
      if point.fixed_height is none or point.fixed_height == point.height - grinding + fill {
        choices.push(Choice { grinding, fill })
      }
    }
  }

  choices
}

// Says whether section `at` can follow each section of a plan that ends just before it.
fn follows_smoothly(road: Road, plan: [Choice], at: Int, next: [Choice]) -> Bool {
  for index, earlier in plan {
    distance = road.sections[at].station - road.sections[at - plan.size / 2 + index / 2].station
    change = (next[index % 2].lift() - earlier.lift()).abs()
    if 10_000 * change >= road.smoothness.grade_tolerance * distance + 10_000 { return false }
  }

  true
}

// Returns every plan for some sections, each as one list of all their points' choices.
fn every_plan(road: Road, first: Int, last: Int) -> List<List<Choice>> {
  var plans: List<List<Choice>> = [[]]
  for at in first..=last {
    section = road.sections[at]
    var longer = List<List<Choice>>()
    rights = every_choice(road, at, 1)
    for left in every_choice(road, at, 0) {
      for right in rights {
        rise = section.points[1].height + right.lift() - section.points[0].height - left.lift()
        if not section.slopes[0].least <= rise <= section.slopes[0].most { continue }
        for plan in plans {
          if follows_smoothly(road, plan, at, [left, right]) { longer.push(plan + [left, right]) }
        }
      }
    }

    plans = longer
  }

  plans
}

fn smallest_conflicts(road: Road) -> List<(Int, Int)> {
  var impossible = List<(Int, Int)>()
  for first in 0..4 {
    for last in first..4 {
      if every_plan(road, first, last).is_empty() { impossible.push((first, last)) }
    }
  }

  impossible.filter(
    ((first, last)) => not impossible.has((first + 1, last))
      and not impossible.has((first, last - 1))
  )
}

test "a tiny road gets the plan with the least asphalt and then grinding, or else its conflicts" {
  ties = each(every_tie)
  var rng = random.new(7), itemized = 0

  // Only about one end in five can be tied, so it takes more roads to compare as many plans.
  road_count = 400 * (if ties.0 { 5 } else { 1 }) * (if ties.1 { 5 } else { 1 })
  for _ in 0..road_count {
    road = with_ties(tiny_road(edit rng), ties)
    best = every_plan(road, 0, 3)
      .min_by(plan => (plan.sum(each => each.fill), plan.sum(each => each.grinding)))
    match estimate(road, [], materials)[0].outcome {
      :itemized(work) => {
        choices = work.depths.flat_map(section => section.map(each => Choice {
          grinding: each.grinding,
          fill: fill_of(each),
        }))

        expect best == choices
        itemized += 1
      }
      :in_conflict(found) => {
        expect best is none
        expect found.map(each => (each.first_section, each.last_section))
          == smallest_conflicts(road)
      }
    }
  }

  expect 100 < itemized < 300
}

test "a stretch of a tiny road goes without a quantity just when a conflict reaches it" {
  ties = each(every_tie)
  var rng = random.new(8)
  for _ in 0..400 {
    road = with_ties(tiny_road(edit rng), ties)
    var is_affected = [false; 3]
    for (first, last) in smallest_conflicts(road) {
      (from, to) = if first == last { (max(first - 1, 0), min(last + 1, 3)) } else { (first, last) }
      for span in from..to { is_affected[span] = true }
    }

    stretches = estimate(road, [1, 2], materials)
    expect stretches.map(each => each.outcome is :in_conflict(_)) == is_affected
  }
}
