import random
import ./ranges { Ladder }
import ./rises { Total }
import ./samples { total }

type Level = Int where 0 <= it <= 6

// Returns rows of one cell each, which lies between two bounds and may change by 1 a row.
fn corridor(bounds: [(Level, Level)]) -> List<Row> {
  List.filled_by(bounds.size, at => {
    (a, b) = bounds[at]
    corridor_row(at, min(a, b), max(a, b))
  })
}

fn corridor_row(at: Int, least: Int, most: Int) -> Row {
  Row { allowed: [Ladder.between(least, most)], across: [total(0, 0)], along: [total(-at, at)] }
}

fn conflicts_in(bounds: [(Level, Level)]) -> List<(Int, Int)> {
  all_shortest_conflicts(corridor(bounds))
    .map(conflict => (conflict.first_section, conflict.last_section))
}

test "a conflict is narrowed to the rows that cause it" {
  expect conflicts_in([(0, 6), (0, 0), (0, 6), (2, 2), (0, 6)]) == []
  expect conflicts_in([(0, 6), (0, 0), (0, 6), (3, 3), (0, 6)]) == [(1, 3)]
}

test "one conflict doesn't hide another that overlaps it" {
  expect conflicts_in([(0, 0), (0, 6), (3, 3), (0, 6), (0, 0)]) == [(0, 2), (2, 4)]
}

test "a long conflict is found wherever it lies, alone or between two short ones" {
  (first, length) =
    (each(1, 7, 8, 9, 31, 32, 33, 63, 64), each(8, 9, 16, 17, 32, 33, 64, 65, 129, 600, 1025))
  last = first + length - 1
  var rows = List.filled_by(last + 5, at => corridor_row(at, -9999, 9999))
  rows[first].allowed[0] = Ladder.between(0, 0)
  rows[last].allowed[0] = Ladder.between(length, length)
  expect all_shortest_conflicts(rows) == [Conflict { first_section: first, last_section: last }]
  expect one_shortest_conflict(rows) == Conflict { first_section: first, last_section: last }
  expect one_shortest_conflict(rows[..last]) is none

  for at in [first - 1, last + 1] { rows[at].allowed[0] = Ladder.between(-2, -2) }
  found =
    all_shortest_conflicts(rows).map(conflict => (conflict.first_section, conflict.last_section))
  expect found == [(first - 1, first), (first, last), (last, last + 1)]
}

// Follows the range of values that can be reached along the corridor.
fn is_passable(bounds: [(Level, Level)]) -> Bool {
  var low = 0, high = 6
  for (a, b) in bounds {
    (low, high) = (max(low - 1, min(a, b)), min(high + 1, max(a, b)))
    if low > high { return false }
  }

  true
}

test "the conflicts are those that trying every run finds" (cells: List<(Level, Level, Bool)>) {
  bounds = cells.map(((a, b, is_pinned)) => (a, if is_pinned { a } else { b }))
  var expected = List<(Int, Int)>()
  for first in 0..bounds.size {
    for last in first..bounds.size {
      is_smallest = is_passable(bounds[first..last]) and is_passable(bounds[first + 1..last + 1])
      if is_smallest and not is_passable(bounds[first..=last]) { expected.push((first, last)) }
    }
  }

  expect conflicts_in(bounds) == expected
  if not bounds.is_empty() {
    match one_shortest_conflict(corridor(bounds)) {
      some(found) => expect expected.has((found.first_section, found.last_section))
      none => expect expected.is_empty()
    }
  }
}

type Width = Int where 2 <= it <= 6

// Returns rows whose cells may each be anything from 0 to `top`, and whose other limits are tight.
fn tangled_rows(seed: u64, width: Int, top: Int) -> List<Row> {
  var rng = random.new(seed), along = List.filled(width, total(0, 0))
  List.filled_by(2 + rng.below(30), _ => {
    along = along.map(before => tight_step(edit rng, before))
    var across: List<Total> = [total(0, 0)]
    for at in 1..width { across.push(tight_step(edit rng, across[at - 1])) }
    Row { allowed: List.filled(width, Ladder.between(0, top)), across, along }
  })
}

fn tight_step(edit rng: random.Rng, before: Total) -> Total {
  least = rng.below(30_000) - 20_000
  Total { least: before.least + least, most: before.most + least + rng.below(20_000) }
}

// No solution needs to go as high as 1000, so more room than that can't change the answer.
test "limits that chase each other upward are given up on, however much room they have" (
  seed: u64,
  width: Width,
) {
  roomy = tangled_rows(seed, width, 1_000_000_000_000)
  expect all_shortest_conflicts(roomy) == all_shortest_conflicts(tangled_rows(seed, width, 1000))
}
