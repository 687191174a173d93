// Shows that the search for conflicts misses none. It all follows from one fact: a run of rows that
// contains a conflict is a conflict too.

part of conflicts

pub proof fn conflict_widens(rows: [Row], first: Int, last: Int, from: Int, to: Int) {
  require is_conflict(rows, first, last) and 0 <= from <= first and last <= to < rows.size
  claim is_conflict(rows, from, to)

  prove every values: Grid { not solves(values, rows[from..], to - from + 1) } by {
    prove solves(values[first - from..], rows[first..], last - first + 1)
  }
}

// A shortest conflict contains no other conflict.
pub proof fn never_nest(rows: [Row], first: Int, last: Int, from: Int, to: Int) {
  require is_conflict(rows, first, last) and is_shortest(rows, from, to)
  claim if from <= first and last <= to { from == first and last == to }

  if from < first and last <= to { conflict_widens(rows, first, last, from + 1, to) }

  // The same goes for the other end.
  if from <= first and last < to { conflict_widens(rows, first, last, from, to - 1) }
}

// The first dead end after `from`, narrowed from the front, is the next shortest conflict.
proof fn is_next_conflict(rows: [Row], from: Int, first: Int, last: Int) {
  require 0 <= from <= first and not is_conflict(rows, from, last - 1)
  require is_conflict(rows, first, last) and not is_conflict(rows, first + 1, last)
  claim is_shortest(rows, first, last)
  claim every start in from..=first {
    every end in start..rows.size {
      if is_shortest(rows, start, end) { start == first and end == last }
    }
  }

  if is_conflict(rows, first, last - 1) { conflict_widens(rows, first, last - 1, from, last - 1) }
}

proof fn lists_join(
  front: [Conflict],
  back: [Conflict],
  rows: [Row],
  start: Int,
  middle: Int,
  stop: Int,
  end: Int,
  length: Int,
) {
  require start <= middle <= stop
  require are_shortest(front, rows, start, middle)
    and misses_none(front, rows, start, middle, end, length)
  require are_shortest(back, rows, middle, stop)
    and misses_none(back, rows, middle, stop, end, length)
  claim are_shortest(front + back, rows, start, stop)
  claim misses_none(front + back, rows, start, stop, end, length)
}

// The conflicts that begin before a known one are just those that end before it.
proof fn adds_up_to_known(
  more: [Conflict],
  between: [Conflict],
  known: Conflict,
  rows: [Row],
  start: Int,
  length: Int,
) {
  require 0 <= start <= known.first_section
    and is_shortest(rows, known.first_section, known.last_section)
  require are_shortest(more, rows, 0, start)
    and misses_none(more, rows, 0, start, rows.size, length)
  require are_shortest(between, rows, start, known.last_section)
    and every each in between { each.last_section < known.last_section }
  require misses_none(between, rows, start, known.last_section, known.last_section, length)
  claim are_shortest(more + between + [known], rows, 0, known.first_section + 1)
  claim misses_none(more + between + [known], rows, 0, known.first_section + 1, rows.size, length)

  prove every each in between { each.first_section < known.first_section } by {
    never_nest(rows, each.first_section, each.last_section, known.first_section, known.last_section)
  }
}

pub proof fn holds_a_shortest(rows: [Row], from: Int, to: Int) {
  require is_conflict(rows, from, to)
  decreases to - from
  claim any first in from..=to {
    any last in first..=to { is_shortest(rows, first, last) }
  }

  if is_conflict(rows, from + 1, to) {
    holds_a_shortest(rows, from + 1, to)
  } else if is_conflict(rows, from, to - 1) {
    holds_a_shortest(rows, from, to - 1)
  }
}
