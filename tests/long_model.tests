// Compares the library with a model on roads that are long enough for each way of searching for
// conflicts, and that have a real trend. The model lists all that can be done at each point, and
// strikes out what clashes with any other point of its line or its section.

import random
import /resurfacing { estimate }
import /src/layers { LayerLimits }
import /src/ranges { Range }
import /src/road { Point, Road, Section, Smoothness }
import /src/samples { between, every_tie, materials, with_ties }
import ./answers { fill_of }
import /src/trend { trend_heights }
import ./model { Choice, every_choice }

// The tolerance allows 1 mm in 10 m, which is 12 to 200 spans. So ramps are slow, and fixed heights
// can conflict from far away. Half of the roads have strips whose limits aren't whole millimeters.
fn long_road(edit rng: random.Rng) -> Road {
  var station = 0
  offsets: List<Int> = if rng.below(2) == 0 {
    [0, 10_000]
  } else {
    [0, 1 + rng.below(7000), 7001 + rng.below(7000)]
  }

  (rarity, size) = ([5, 15, 40, 80][rng.below(4)], 10 + rng.below(190))
  sections = List.filled_by(size, at => {
    station += (2000 + rng.below(4000)) / rarity

    // Many roads run from bridge to bridge, which makes for the longest conflicts.
    odds = if at == 0 or at == size - 1 { 3 } else { 2 * rarity }
    Section {
      station,
      points: offsets.map(offset => Point {
        offset,
        height: at + rng.below(2),
        fixed_height: if rng.below(odds) == 0 { at + 1 + rng.below(5) } else { none },
      }),
      slopes: List.filled(offsets.size - 1, between(-2, 2)),
      grinding: between(0, 1),
    }
  })

  Road {
    sections,
    layers: LayerLimits { surface: between(1, 2), leveling: between(3, 3), max_leveling_layers: 1 },
    smoothness: Smoothness {
      trend_length: (20_000 + rng.below(60_000)) / rarity,
      grade_tolerance: 1,
    },
  }
}

data Place { at: Int, line: Int }

// What can still be done at each point of each section, with the best first.
type Options = List<List<List<Choice>>>

// `options` begins with each point's lowest choice.
data Model { road: Road, trend: List<List<Int>>, options: Options }

fn Model.of(road: Road) -> Model {
  lines = List.filled_by(road.sections[0].points.size, line => line)
  options = List.filled_by(road.sections.size, at => lines.map(line => {
    every_choice(road, at, line).sorted_by(choice => (choice.lift(), choice.fill))
  }))

  Model { road, trend: trend_heights(road), options }
}

// Returns -1 if the rise from a point to a later one is too small, 1 if it's too large, or else 0.
fn Model.excess(self, options: Options, from: Place, to: Place) -> Int {
  (start, end) = (@road.sections[from.at], @road.sections[to.at])
  rise = end.points[to.line].height
    + options[to.at][to.line][0].lift()
    - start.points[from.line].height
    - options[from.at][from.line][0].lift()
  if from.at == to.at {
    // Every strip has the same limits.
    width = start.points[to.line].offset - start.points[from.line].offset
    if 10_000 * rise <= width * start.slopes[0].least - 10_000 { return -1 }
    return if 10_000 * rise >= width * start.slopes[0].most + 10_000 { 1 } else { 0 }
  }

  gain = rise - (@trend[to.at][to.line] - @trend[from.at][from.line])
  room = @road.smoothness.grade_tolerance * (end.station - start.station)
  if 10_000 * gain.abs() < room + 10_000 { 0 } else { gain.sign() }
}

// Brings section `added` into a run whose other sections agree already. Wherever two points clash,
// the lower one gives up its best choice, or else the higher. Returns false if a point runs out.
fn Model.add(self, edit options: Options, run: Range, added: Int, is_raising: Bool = true) -> Bool {
  if options[added].any(choices => choices.is_empty()) { return false }
  line_count = options[added].size
  var changed = List.filled_by(line_count, line => Place { at: added, line })
  while changed.pop() is some(place) {
    for index in run.least..=run.most + line_count {
      other = if index <= run.most {
        Place { ..place, at: index }
      } else {
        Place { ..place, line: index - run.most - 1 }
      }

      if other == place { continue }
      is_later = other.at > place.at or other.line > place.line
      (from, to) = if is_later { (place, other) } else { (other, place) }
      excess = @excess(options, from, to)
      if excess == 0 { continue }

      loser = if (excess < 0) == is_raising { to } else { from }
      _ = options[loser.at][loser.line].remove(0)
      if options[loser.at][loser.line].is_empty() { return false }
      changed.push(from)
      changed.push(to)
      break
    }
  }

  true
}

// Goes on until a section can't be added, and then back from there until another can't.
fn Model.shortest_conflicts(self) -> List<(Int, Int)> {
  var conflicts = List<(Int, Int)>(), from = 0, last = 0, options = copy @options
  while last < @road.sections.size {
    if @add(edit options, between(from, last), last) {
      last += 1
      continue
    }

    options = @options
    var first = last
    while @add(edit options, between(first, last), first) { first -= 1 }
    conflicts.push((first, last))
    (from, last, options) = (first + 1, first + 1, @options)
  }

  conflicts
}

// Takes the least fill that each point has in any plan, and then the least grinding.
fn Model.best_plan(self, first: Int, last: Int) -> List<List<Choice>> {
  var options = copy @options
  for at in first..=last { expect @add(edit options, between(first, at), at) }
  for at in first..=last {
    for edit choices in options[at] {
      least = choices.map(choice => choice.fill).min()
      choices = choices.filter(choice => least == choice.fill).sorted_by(choice => choice.grinding)
    }

    expect @add(edit options, between(first, at), at, is_raising: false)
  }

  options[first..=last].map(section => section.map(choices => choices[0]))
}

fn affects(conflict: (Int, Int), from: Int, to: Int) -> Bool {
  (first, last) = conflict
  (from <= first and last <= to) or (first < to and from < last)
}

test "each stretch of a long road gets the model's conflicts, or else its plan" {
  set_time_limit(120s)
  ties = each(every_tie)
  var rng = random.new(9), lengths = List<Int>(), beside_conflict = 0

  // Most bridges at an end rule out its tie, so it takes more roads to get long conflicts.
  road_count = if ties == (true, true) { 240 } else { 80 }
  for _ in 0..road_count {
    road = with_ties(long_road(edit rng), ties)
    size = road.sections.size
    model = Model.of(road)
    conflicts = model.shortest_conflicts()
    lengths.append(conflicts.map(((first, last)) => last - first + 1))

    boundaries = List.filled_by(size - 2, at => at + 1).filter(_ => rng.below(6) == 0)
    stretches = estimate(road, boundaries, materials)
    var plans = Map<(Int, Int), List<List<Choice>>>()
    for stretch in stretches {
      expected =
        conflicts.filter(each => affects(each, stretch.first_section, stretch.last_section))
      match stretch.outcome {
        :in_conflict(found) => {
          expect not found.is_empty()
          expect found.map(each => (each.first_section, each.last_section)) == expected
        }
        :itemized(work) => {
          expect expected.is_empty()

          // The fit stops short of the conflicts on either side, but takes in the section where one
          // ends if an itemized stretch begins there.
          var first = 0, last = size - 1
          for (start, end) in conflicts {
            if end <= stretch.first_section {
              is_shared =
                stretches.any(each => each.first_section == end and each.outcome is :itemized(_))
              first = if is_shared { end } else { end + 1 }
            } else {
              is_shared =
                stretches.any(each => each.last_section == start and each.outcome is :itemized(_))
              last = min(last, if is_shared { start } else { start - 1 })
            }
          }

          plan = plans.get_or_insert_by((first, last), () => model.best_plan(first, last))
          for at, section in work.depths {
            choices = section.map(each => Choice { grinding: each.grinding, fill: fill_of(each) })

            expect choices == plan[stretch.first_section - first + at]
          }

          if not conflicts.is_empty() { beside_conflict += 1 }
        }
      }
    }
  }

  // The search looks for conflicts of up to 32 sections, in runs of 64, and then for longer ones.
  expect lengths.count(n => n <= 8) > 20 and lengths.count(n => 8 < n <= 64) > 20
  expect lengths.count(n => n > 64) > 2 and beside_conflict > 100
}
