// Compares the library with a model on roads that are long enough for each way of searching for
// conflicts, and that have a real trend. The model lists all that can be done at each section, and
// strikes out what its neighbors can't be joined to.

import random
import /resurfacing { estimate }
import /src/layers { LayerLimits }
import /src/road { Point, Road, Section, Smoothness }
import /src/samples { between, every_tie, materials, with_ties }
import /src/trend { trend_rises }
import ./model { Choice, every_choice }

// The work at a section's two points, which are 10 m apart.
type Pair = [Choice; 2]

// The tolerance allows 1 mm in 10 m, which is 12 to 200 spans. So ramps are slow, and fixed heights
// can conflict from far away.
fn long_road(edit rng: random.Rng) -> Road {
  var station = 0
  (rarity, size) = ([5, 15, 40, 80][rng.below(4)], 10 + rng.below(190))
  sections = List.filled_by(size, at => {
    station += (2000 + rng.below(4000)) / rarity

    // Many roads run from bridge to bridge, which makes for the longest conflicts.
    odds = if at == 0 or at == size - 1 { 3 } else { 2 * rarity }
    Section {
      station,
      points: List.filled_by(2, line => Point {
        offset: line * 10_000,
        height: at + rng.below(2),
        fixed_height: if rng.below(odds) == 0 { at + 1 + rng.below(5) } else { none },
      }),
      slopes: [between(-2, 2)],
      grinding: between(0, 1),
    }
  })

  Road {
    sections,
    layers: LayerLimits { surface: between(1, 2), leveling: between(3, 3), max_leveling_layers: 1 },
    smoothness: Smoothness {
      trend_length: (20_000 + rng.below(60_000)) / rarity,
      grade_tolerance: 1,
    },
  }
}

data Model { road: Road, trend: List<List<Int>> }

fn Model.height(self, at: Int, pair: Pair, line: Int) -> Int {
  @road.sections[at].points[line].height + pair[line].lift()
}

fn Model.every_pair(self, at: Int) -> List<Pair> {
  section = @road.sections[at]
  var pairs = List<Pair>()
  for left in every_choice(@road, at, 0) {
    for right in every_choice(@road, at, 1) {
      rise = @height(at, [left, right], 1) - @height(at, [left, right], 0)
      if section.slopes[0].least <= rise <= section.slopes[0].most { pairs.push([left, right]) }
    }
  }

  pairs
}

fn Model.allowance(self, at: Int) -> Int {
  (@road.sections[at].station - @road.sections[0].station + 5000) / 10_000
}

fn Model.joins(self, before: Pair, after: Pair, end: Int) -> Bool {
  leeway = @allowance(end) - @allowance(end - 1)
  [0, 1].all(
    line => (@height(end, after, line) - @height(end - 1, before, line) - @trend[end][line]).abs()
      <= leeway
  )
}

fn Model.able_to_follow(self, behind: [Pair], pairs: [Pair], end: Int) -> List<Pair> {
  pairs.filter(after => behind.any(before => @joins(before, after, end)))
}

fn Model.shortest_conflicts(self) -> List<(Int, Int)> {
  pairs = List.filled_by(@road.sections.size, at => @every_pair(at))

  // This has the first section that can't be reached from each one, or else the count of sections.
  dead_ends = List.filled_by(pairs.size + 1, first => {
    var last = first, reached: List<Pair> = pairs.get(first) else []
    while not reached.is_empty() {
      last += 1
      reached = @able_to_follow(reached, pairs.get(last) else [], last)
    }

    last
  })

  List
    .filled_by(pairs.size, first => (first, dead_ends[first]))
    .filter(((first, last)) => last < dead_ends[first + 1])
}

// Leaves just the pairs that are part of some plan for all the sections from `first` on.
fn Model.strike_out(self, edit pairs: List<List<Pair>>, first: Int) {
  for at in 1..pairs.size {
    pairs[at] = @able_to_follow(pairs[at - 1], pairs[at], first + at)
  }

  for at in reverse 1..pairs.size {
    pairs[at - 1] =
      pairs[at - 1].filter(before => pairs[at].any(after => @joins(before, after, first + at)))
  }
}

// Takes the least fill that each point has in any plan, and then the least grinding.
fn Model.best_plan(self, first: Int, last: Int) -> List<Pair> {
  var pairs = List.filled_by(last - first + 1, at => @every_pair(first + at))
  @strike_out(edit pairs, first)
  for edit options in pairs {
    least = [0, 1].map(line => options.map(pair => pair[line].fill).min())
    options.retain(pair => least[0] == pair[0].fill and least[1] == pair[1].fill)
  }

  @strike_out(edit pairs, first)
  pairs.map(
    options => options.min_by(pair => pair[0].grinding + pair[1].grinding)
      else panic("no plan has the least fill everywhere")
  )
}

fn affects(conflict: (Int, Int), from: Int, to: Int) -> Bool {
  (first, last) = conflict
  (from <= first and last <= to) or (first < to and from < last)
}

test "each stretch of a long road gets the model's conflicts, or else its plan" {
  set_time_limit(120s)
  ties = each(every_tie)
  var rng = random.new(9), lengths = List<Int>(), beside_conflict = 0

  // Most bridges at an end rule out its tie, so it takes more roads to get long conflicts.
  road_count = if ties == (true, true) { 240 } else { 80 }
  for _ in 0..road_count {
    road = with_ties(long_road(edit rng), ties)
    size = road.sections.size
    model = Model { road, trend: trend_rises(road) }
    conflicts = model.shortest_conflicts()
    lengths.append(conflicts.map(((first, last)) => last - first + 1))

    boundaries = List.filled_by(size - 2, at => at + 1).filter(_ => rng.below(6) == 0)
    stretches = estimate(road, boundaries, materials)
    for stretch in stretches {
      expected =
        conflicts.filter(each => affects(each, stretch.first_section, stretch.last_section))
      match stretch.outcome {
        :in_conflict(found) => {
          expect not found.is_empty()
          expect found.map(each => (each.first_section, each.last_section)) == expected
        }
        :itemized(work) => {
          expect expected.is_empty()

          // The fit stops short of the conflicts on either side, but takes in the section where one
          // ends if an itemized stretch begins there.
          var first = 0, last = size - 1
          for (start, end) in conflicts {
            if end <= stretch.first_section {
              is_shared =
                stretches.any(each => each.first_section == end and each.outcome is :itemized(_))
              first = if is_shared { end } else { end + 1 }
            } else {
              is_shared =
                stretches.any(each => each.last_section == start and each.outcome is :itemized(_))
              last = min(last, if is_shared { start } else { start - 1 })
            }
          }

          plan = model.best_plan(first, last)
          for at, section in work.depths {
            choices = section.map(each => Choice {
              grinding: each.grinding,
              fill: each.leveling.sum() + each.surface,
            })

            expect choices == plan[stretch.first_section - first + at]
          }

          if not conflicts.is_empty() { beside_conflict += 1 }
        }
      }
    }
  }

  // The search looks for conflicts of up to 8 sections, then 64, and then 512.
  expect lengths.count(n => n <= 8) > 20 and lengths.count(n => 8 < n <= 64) > 20
  expect lengths.count(n => n > 64) > 2 and beside_conflict > 100
}
