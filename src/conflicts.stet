// Finds the rows of a grid whose limits can't be met together.

import ./grid { Grid, Row, is_rectangle, lowest, solves }
import ./ranges { Range }

pub spec fn is_conflict(rows: [Row], first: Int, last: Int) -> Bool {
  0 <= first <= last < rows.size
    and every values: Grid { not solves(values, rows[first..], last - first + 1) }
}

// Returns, in order, every run of rows that has no solution, but would have one without its first
// or its last row. These may overlap. Any run of rows that contains none of them has a solution.
pub fn find_conflicts(rows: [Row]) -> List<Range> {
  proved require is_rectangle(rows)
  claim every conflict in result { is_conflict(rows, conflict.least, conflict.most) }

  // Limits that chase each other upward drag all the rows around them along, bit by bit, until they
  // run out of room. So short conflicts are found first, and longer searches stay out of them.
  var conflicts = List<Range>(), length = 1
  loop {
    invariant every conflict in conflicts { is_conflict(rows, conflict.least, conflict.most) }

    length *= 8
    var more = List<Range>(), start = 0
    for known in conflicts {
      more.append(short_conflicts(rows, start, known.most, length))
      more.push(known)
      start = known.least + 1
    }

    conflicts = more + short_conflicts(rows, start, rows.size, length)
    if length >= rows.size { return conflicts }
  }
}

// Returns conflicts between `start` and `end`, including all that have at most `length` rows.
fn short_conflicts(rows: [Row], start: Int, end: Int, length: Int) -> List<Range> {
  require length > 0
  proved require is_rectangle(rows)
  claim every conflict in result { is_conflict(rows, conflict.least, conflict.most) }

  var conflicts = List<Range>(), from = start
  while from < end {
    if first_dead_end(rows, from, min(from + 2 * length, end)) is some(last) {
      first = latest_start(rows, from, last)
      conflicts.push(Range { least: first, most: last })
      from = first + 1
    } else {
      from += length
    }
  }

  conflicts
}

// Returns the first row before `end` that a solution from `start` can't get past.
fn first_dead_end(rows: [Row], start: Int, end: Int) -> Int? {
  require 0 <= start <= end <= rows.size
  proved require is_rectangle(rows)
  claim if result is some(last) { last < end and is_conflict(rows, start, last) }

  _ = lowest(rows[start..end]) catch stuck { return start + stuck.last_row }
  none
}

// Narrows a conflict from the front, by bisection.
fn latest_start(rows: [Row], start: Int, last: Int) -> Int {
  proved require is_rectangle(rows) and is_conflict(rows, start, last)
  claim is_conflict(rows, result, last)

  var stuck = start, solvable = last + 1
  while solvable - stuck > 1 {
    // The rows from `stuck` on always conflict, so the search can't narrow too far.
    invariant is_conflict(rows, stuck, last)

    middle = (stuck + solvable) / 2
    if first_dead_end(rows, middle, last + 1) is none { solvable = middle } else { stuck = middle }
  }

  stuck
}
