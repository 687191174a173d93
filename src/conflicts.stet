// Finds the rows of a grid whose limits can't be met together.
//
// Solving a long run of rows is slow if it has a conflict. Cells that push each other across the
// gaps in their ladders drag all the rows around them along, until they run out of rungs. So the
// searches here work in passes, and try short runs before long ones.

part proofs/conflicts

import ./grid { Grid, Row, is_rectangle, lowest_solution, solves }
import ./runs { Run }

// Sections whose limits no surface can keep, though one could without the first or the last of
// them.
pub data Conflict { first_section: Int, last_section: Int }

// A conflict affects the stretches that it runs through. One that's within a single section affects
// each stretch that has that section.
pub fn Conflict.affects(self, first: Int, last: Int) -> Bool {
  if @first_section == @last_section { return first <= @first_section <= last }
  @first_section < last and first < @last_section
}

// The first pass finds conflicts of up to this many rows, and each later one goes this many times
// as far. It's a compromise for speed. A larger number lets a conflict drag more rows along, and a
// smaller one takes more passes: with 4, the highway in hosts/c/tests.c took twice as long.
const pass_growth = 32

pub spec fn is_conflict(rows: [Row], first: Int, last: Int) -> Bool {
  opaque
  0 <= first <= last < rows.size
    and every values: Grid { not solves(values, rows[first..], last - first + 1) }
}

// Says that a run of rows has no solution, but would have one without its first or its last row.
pub spec fn is_shortest(rows: [Row], first: Int, last: Int) -> Bool {
  opaque
  is_conflict(rows, first, last)
    and not is_conflict(rows, first + 1, last)
    and not is_conflict(rows, first, last - 1)
}

// Says that these are shortest conflicts that begin in `start..stop`, in order and without repeats.
pub spec fn are_shortest(found: [Conflict], rows: [Row], start: Int, stop: Int) -> Bool {
  every at, each in found {
    is_shortest(rows, each.first_section, each.last_section)
      and start <= each.first_section < stop
      and every earlier in 0..at { found[earlier].first_section < each.first_section }
  }
}

// Says that these include each shortest conflict that begins in `start..stop`, ends before `end`
// and has at most `length` rows.
pub spec fn misses_none(
  found: [Conflict],
  rows: [Row],
  start: Int,
  stop: Int,
  end: Int,
  length: Int,
) -> Bool {
  every first in start..stop {
    every last in first..min(first + length, end) {
      if is_shortest(rows, first, last) {
        any each in found { each.first_section == first and each.last_section == last }
      }
    }
  }
}

// Returns all the shortest conflicts, in order. These may overlap.
pub fn all_shortest_conflicts(rows: [Row]) -> List<Conflict> {
  proved require is_rectangle(rows)
  claim are_shortest(result, rows, 0, rows.size)
  claim misses_none(result, rows, 0, rows.size, rows.size, rows.size)

  // Each pass stays out of the conflicts that are known already.
  var conflicts = List<Conflict>(), length = 1
  loop {
    length *= pass_growth
    conflicts = with_short_conflicts(rows, conflicts, length)
    if length >= rows.size { return conflicts }
  }
}

// Returns one of the shortest conflicts, without searching for the rest. A remedy is checked by
// this, and often leaves none, so each run is solved whole, and only one that fails is narrowed.
pub fn one_shortest_conflict(rows: [Row]) -> Conflict? {
  require rows.size > 0
  proved require is_rectangle(rows)
  claim match result {
    some(run) => is_conflict(rows, run.first_section, run.last_section)
    none => not is_conflict(rows, 0, rows.size - 1)
  }

  run = try unsolvable_run(rows)
  last = first_dead_end(rows, run.first_section, run.first_section - 1, run.last_section)
    else run.last_section
  Conflict { first_section: latest_start(rows, run.first_section, last), last_section: last }
}

// Returns a run of rows that has no solution, and may be much longer than the conflict in it.
fn unsolvable_run(rows: [Row]) -> Run? {
  require rows.size > 0
  proved require is_rectangle(rows)
  claim match result {
    some(run) => is_conflict(rows, run.first_section, run.last_section)
    none => not is_conflict(rows, 0, rows.size - 1)
  }

  // A pass's runs have twice its length, and overlap by half. Once two of them would cover all the
  // rows, they're hardly shorter than the whole, and a pass costs more than it can save.
  var length = pass_growth
  while 2 * (2 * length) < rows.size {
    for first in 0..rows.size - length by length {
      last = min(first + 2 * length, rows.size) - 1
      if not is_solvable(rows, first, last) { return Run(first, last) }
    }

    length *= pass_growth
  }

  if is_solvable(rows, 0, rows.size - 1) { return none }
  Run(0, rows.size - 1)
}

// Searches between the known conflicts for all others that have at most `length` rows.
fn with_short_conflicts(rows: [Row], conflicts: [Conflict], length: Int) -> List<Conflict> {
  require length > 0
  proved require is_rectangle(rows) and are_shortest(conflicts, rows, 0, rows.size)
  claim are_shortest(result, rows, 0, rows.size)
  claim misses_none(result, rows, 0, rows.size, rows.size, length)

  var more = List<Conflict>(), start = 0
  for known in conflicts {
    // Shortest conflicts never nest, so none is missed by stopping inside a known one.
    invariant misses_none(more, rows, 0, start, rows.size, length)

    between = short_conflicts(rows, start, known.last_section, length)
    proof adds_up_to_known(more, between, known, rows, start, length)
    more.append(between)
    more.push(known)
    start = known.first_section + 1
  }

  rest = short_conflicts(rows, start, rows.size, length)
  more + rest
}

// Returns conflicts between `start` and `end`, including all that have at most `length` rows.
fn short_conflicts(rows: [Row], start: Int, end: Int, length: Int) -> List<Conflict> {
  require length > 0
  proved require is_rectangle(rows) and 0 <= start and end <= rows.size
  claim are_shortest(result, rows, start, end) and every each in result { each.last_section < end }
  claim misses_none(result, rows, start, end, end, length)

  // The rows from `from` to `reached` are known to have a solution.
  var conflicts = List<Conflict>(), from = start, reached = start - 1
  while from < end {
    invariant start <= from and not is_conflict(rows, from, reached)

    // Each search covers twice the length, and moves on by at most half of that if it finds
    // nothing.
    invariant misses_none(conflicts, rows, start, from, end, length)

    if first_dead_end(rows, from, reached, min(from + 2 * length, end)) is some(last) {
      first = latest_start(rows, from, last)
      proof is_next_conflict(rows, from, first, last)
      spec before = conflicts
      found = Conflict { first_section: first, last_section: last }
      conflicts.push(found)
      proof lists_join(before, [found], rows, start, from, first + 1, end, length)
      (from, reached) = (first + 1, last)
    } else {
      from += length
      reached = from - 1
    }
  }

  conflicts
}

// Returns the first row before `end` that a solution from `start` can't get past, given that one
// gets as far as `reached`.
fn first_dead_end(rows: [Row], start: Int, reached: Int, end: Int) -> Int? {
  require 0 <= start <= reached + 1 <= end <= rows.size
  proved require is_rectangle(rows) and not is_conflict(rows, start, reached)
  claim match result {
    some(last) => start <= last < end
      and is_conflict(rows, start, last)
      and not is_conflict(rows, start, last - 1)
    none => not is_conflict(rows, start, end - 1)
  }

  // The steps grow until one hits a conflict, and the rest is bisection.
  var solvable = reached, stuck = end
  while stuck - solvable > 1 {
    // The dead end, if there is one, is after `solvable` and no later than `stuck`.
    invariant not is_conflict(rows, start, solvable)
      and (stuck == end or is_conflict(rows, start, stuck))

    step = 1 + 3 * (solvable - reached)
    last = if stuck == end { min(solvable + step, end - 1) } else { (solvable + stuck) / 2 }
    if is_solvable(rows, start, last) { solvable = last } else { stuck = last }
  }

  if stuck < end { stuck } else { none }
}

// Narrows a conflict from the front. Where conflicts overlap, each begins soon after the one
// before, so the first steps are short.
fn latest_start(rows: [Row], start: Int, last: Int) -> Int {
  proved require is_rectangle(rows) and is_conflict(rows, start, last)
  claim start <= result <= last
    and is_conflict(rows, result, last)
    and not is_conflict(rows, result + 1, last)

  var stuck = start, solvable = last + 1
  while solvable - stuck > 1 {
    // The rows from `stuck` on always conflict, so the search can't narrow too far.
    invariant is_conflict(rows, stuck, last) and not is_conflict(rows, solvable, last)

    step = 1 + 3 * (stuck - start)
    first = min(stuck + step, (stuck + solvable) / 2)
    if is_solvable(rows, first, last) { solvable = first } else { stuck = first }
  }

  stuck
}

pub fn is_solvable(rows: [Row], first: Int, last: Int) -> Bool {
  require 0 <= first <= last < rows.size
  proved require is_rectangle(rows)
  claim result == not is_conflict(rows, first, last)

  _ = lowest_solution(rows[first..=last]) catch _ { return false }
  true
}
