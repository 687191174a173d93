// Finds the rows of a grid whose limits can't be met together.

part proofs/conflicts

import ./grid { Grid, Row, is_rectangle, lowest_solution, solves }
import ./ranges { Range }

pub spec fn is_conflict(rows: [Row], first: Int, last: Int) -> Bool {
  opaque
  0 <= first <= last < rows.size
    and every values: Grid { not solves(values, rows[first..], last - first + 1) }
}

// Says that a run of rows has no solution, but would have one without its first or its last row.
pub spec fn is_shortest(rows: [Row], first: Int, last: Int) -> Bool {
  opaque
  is_conflict(rows, first, last)
    and not is_conflict(rows, first + 1, last)
    and not is_conflict(rows, first, last - 1)
}

// Says that these are shortest conflicts that begin in `start..stop`, in order and without repeats.
pub spec fn are_shortest(found: [Range], rows: [Row], start: Int, stop: Int) -> Bool {
  every at, each in found {
    is_shortest(rows, each.least, each.most)
      and start <= each.least < stop
      and every earlier in 0..at { found[earlier].least < each.least }
  }
}

// Says that these include each shortest conflict that begins in `start..stop`, ends before `end`
// and has at most `length` rows.
pub spec fn misses_none(
  found: [Range],
  rows: [Row],
  start: Int,
  stop: Int,
  end: Int,
  length: Int,
) -> Bool {
  every first in start..stop {
    every last in first..min(first + length, end) {
      if is_shortest(rows, first, last) {
        any each in found { each.least == first and each.most == last }
      }
    }
  }
}

// Returns all the shortest conflicts, in order. These may overlap.
pub fn find_conflicts(rows: [Row]) -> List<Range> {
  proved require is_rectangle(rows)
  claim are_shortest(result, rows, 0, rows.size)
  claim misses_none(result, rows, 0, rows.size, rows.size, rows.size)

  // Cells that push each other across the gaps in their ladders drag all the rows around them
  // along, until they run out of rungs. So short conflicts are found first, and longer searches
  // stay out of them.
  var conflicts = List<Range>(), length = 1
  loop {
    length *= 32
    conflicts = with_short_conflicts(rows, conflicts, length)
    if length >= rows.size { return conflicts }
  }
}

// Returns a run of rows that has no solution, or none if they all have one. It tries short runs
// first, for the same reason.
fn any_conflict(rows: [Row]) -> Range? {
  require rows.size > 0
  proved require is_rectangle(rows)
  claim match result {
    some(run) => is_conflict(rows, run.least, run.most)
    none => not is_conflict(rows, 0, rows.size - 1)
  }

  var length = 32
  while 4 * length < rows.size {
    for first in 0..rows.size - length by length {
      last = min(first + 2 * length, rows.size) - 1
      if has_conflict(rows, first, last) { return Range { least: first, most: last } }
    }

    length *= 32
  }

  if has_conflict(rows, 0, rows.size - 1) { Range { least: 0, most: rows.size - 1 } } else { none }
}

// Returns one of the shortest conflicts, without searching for the rest.
pub fn one_conflict(rows: [Row]) -> Range? {
  require rows.size > 0
  proved require is_rectangle(rows)
  claim match result {
    some(run) => is_conflict(rows, run.least, run.most)
    none => not is_conflict(rows, 0, rows.size - 1)
  }

  run = try any_conflict(rows)
  last = first_dead_end(rows, run.least, run.least - 1, run.most) else run.most
  Range { least: latest_start(rows, run.least, last), most: last }
}

// Searches between the known conflicts for all others that have at most `length` rows.
fn with_short_conflicts(rows: [Row], conflicts: [Range], length: Int) -> List<Range> {
  require length > 0
  proved require is_rectangle(rows) and are_shortest(conflicts, rows, 0, rows.size)
  claim are_shortest(result, rows, 0, rows.size)
  claim misses_none(result, rows, 0, rows.size, rows.size, length)

  var more = List<Range>(), start = 0
  for known in conflicts {
    // Shortest conflicts never nest, so none is missed by stopping inside a known one.
    invariant misses_none(more, rows, 0, start, rows.size, length)

    between = short_conflicts(rows, start, known.most, length)
    proof adds_up_to_known(more, between, known, rows, start, length)
    more.append(between)
    more.push(known)
    start = known.least + 1
  }

  rest = short_conflicts(rows, start, rows.size, length)
  more + rest
}

// Returns conflicts between `start` and `end`, including all that have at most `length` rows.
fn short_conflicts(rows: [Row], start: Int, end: Int, length: Int) -> List<Range> {
  require length > 0
  proved require is_rectangle(rows) and 0 <= start and end <= rows.size
  claim are_shortest(result, rows, start, end) and every each in result { each.most < end }
  claim misses_none(result, rows, start, end, end, length)

  // The rows from `from` to `reached` are known to have a solution.
  var conflicts = List<Range>(), from = start, reached = start - 1
  while from < end {
    invariant start <= from and not is_conflict(rows, from, reached)

    // Each search covers twice the length, and moves on by at most half of that if it finds
    // nothing.
    invariant misses_none(conflicts, rows, start, from, end, length)

    if first_dead_end(rows, from, reached, min(from + 2 * length, end)) is some(last) {
      first = latest_start(rows, from, last)
      proof is_next_conflict(rows, from, first, last)
      spec before = conflicts
      conflicts.push(Range { least: first, most: last })
      proof lists_join(
        before,
        [Range { least: first, most: last }],
        rows,
        start,
        from,
        first + 1,
        end,
        length,
      )
      (from, reached) = (first + 1, last)
    } else {
      from += length
      reached = from - 1
    }
  }

  conflicts
}

// Returns the first row before `end` that a solution from `start` can't get past, given that one
// gets as far as `reached`.
fn first_dead_end(rows: [Row], start: Int, reached: Int, end: Int) -> Int? {
  require 0 <= start <= reached + 1 <= end <= rows.size
  proved require is_rectangle(rows) and not is_conflict(rows, start, reached)
  claim match result {
    some(last) => start <= last < end
      and is_conflict(rows, start, last)
      and not is_conflict(rows, start, last - 1)
    none => not is_conflict(rows, start, end - 1)
  }

  // The steps grow until one hits a conflict, and the rest is bisection.
  var solvable = reached, stuck = end
  while stuck - solvable > 1 {
    // The dead end, if there is one, is after `solvable` and no later than `stuck`.
    invariant not is_conflict(rows, start, solvable)
      and (stuck == end or is_conflict(rows, start, stuck))

    step = 1 + 3 * (solvable - reached)
    last = if stuck == end { min(solvable + step, end - 1) } else { (solvable + stuck) / 2 }
    if has_conflict(rows, start, last) { stuck = last } else { solvable = last }
  }

  if stuck < end { stuck } else { none }
}

// Narrows a conflict from the front. Where conflicts overlap, each begins soon after the one
// before, so the first steps are short.
fn latest_start(rows: [Row], start: Int, last: Int) -> Int {
  proved require is_rectangle(rows) and is_conflict(rows, start, last)
  claim start <= result <= last
    and is_conflict(rows, result, last)
    and not is_conflict(rows, result + 1, last)

  var stuck = start, solvable = last + 1
  while solvable - stuck > 1 {
    // The rows from `stuck` on always conflict, so the search can't narrow too far.
    invariant is_conflict(rows, stuck, last) and not is_conflict(rows, solvable, last)

    step = 1 + 3 * (stuck - start)
    first = min(stuck + step, (stuck + solvable) / 2)
    if has_conflict(rows, first, last) { stuck = first } else { solvable = first }
  }

  stuck
}

pub fn has_conflict(rows: [Row], first: Int, last: Int) -> Bool {
  require 0 <= first <= last < rows.size
  proved require is_rectangle(rows)
  claim result == is_conflict(rows, first, last)

  _ = lowest_solution(rows[first..=last]) catch _ { return true }
  false
}
