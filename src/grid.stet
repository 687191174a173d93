// Finds the lowest grid of numbers that meets limits on each number, and on the differences within
// each row and each column.
//
// If two grids meet such limits, so does the one that takes the lower number in each cell. So if
// there's any solution, one is lowest in every cell. It's found by starting from the bottom, and
// raising a cell only when it's forced up.

import ./chase { Cause, Cell, is_chasing }
import ./ranges { Ladder }
import ./rises { Direction, Leader, Total, can_rise }

// The limits on one row of the grid.
pub data Row {
  // The values that each cell may have.
  allowed: List<Ladder>,
  // How far this row may rise, from its start to each cell.
  across: List<Total>,
  // How far each column may rise, from some fixed row to this one.
  along: List<Total>,
} where allowed.size > 0 and across.size == allowed.size and along.size == allowed.size

pub type Grid = List<List<Int>>

pub data NoSolution {}

pub spec fn is_rectangle(rows: [Row]) -> Bool {
  every row in rows { row.allowed.size == rows[0].allowed.size }
}

pub spec fn Row.accepts(self, values: [Int]) -> Bool {
  values.size == @allowed.size
    and every at in 0..values.size { @allowed[at].has(values[at]) }
    and every at in 0..values.size {
      every left in 0..at {
        can_rise(@across[left], @across[at], values[at] - values[left])
      }
    }
}

pub spec fn Row.can_follow(self, earlier: Row, before: [Int], values: [Int]) -> Bool {
  earlier.along.size == @along.size
    and before.size == @along.size
    and values.size == @along.size
    and every at in 0..@along.size {
      can_rise(earlier.along[at], @along[at], values[at] - before[at])
    }
}

// Says that a grid meets the limits of the first `count` rows.
pub spec fn solves(grid: [List<Int>], rows: [Row], count: Int) -> Bool {
  count <= grid.size
    and count <= rows.size
    and every at in 0..count { rows[at].accepts(grid[at]) }
    and every at in 0..count {
      every earlier in 0..at { rows[at].can_follow(rows[earlier], grid[earlier], grid[at]) }
    }
}

pub spec fn is_under(low: [Int], high: [Int]) -> Bool {
  low.size == high.size and every at in 0..low.size { low[at] <= high[at] }
}

// Returns the lowest solution.
pub fn lowest(rows: [Row]) -> Grid fails NoSolution {
  proved require is_rectangle(rows)
  claim if succeeds { result.size == rows.size and solves(result, rows, rows.size) }
  claim every other: Grid {
    if solves(other, rows, rows.size) {
      succeeds and every at in 0..rows.size { is_under(result[at], other[at]) }
    }
  }

  if rows.is_empty() { return [] }

  var grid = rows.map(row => row.allowed.map(ladder => raise(ladder, ladder.first.least)))
  var causes = rows.map(row => List.filled(row.allowed.size, Cause.own_limit))
  for at, row in rows { row.settle(edit grid[at], edit causes[at]) }

  // A sweep meets every limit in its own direction, so the search ends when the next raises
  // nothing.
  var direction = Direction.forward
  _ = sweep(edit grid, edit causes, rows, :backward)
  while sweep(edit grid, edit causes, rows, direction) is some(raised) {
    if is_chasing(raised, causes, rows) { fail NoSolution {} }
    direction = direction.reversed()
  }

  grid
}

// Raises each row in turn as far as those before it demand. Returns the last cell that it had to
// raise for that.
fn sweep(
  edit grid: Grid,
  edit causes: List<List<Cause>>,
  rows: [Row],
  direction: Direction,
) -> Cell? fails NoSolution {
  start = direction.index(0, rows.size)
  var leaders = List.filled_by(grid[start].size, column => {
    Leader(start, grid[start][column], direction.limit(rows[start].along[column]))
  })

  var raised: Cell? = none
  for step in 1..rows.size {
    at = direction.index(step, rows.size)
    row = rows[at]
    edit values = grid[at]
    for column, leader in leaders {
      if leader.floor_above(values[column], direction.limit(row.along[column])) is some(floor) {
        values[column] = raise(row.allowed[column], floor)
        causes[at][column] = :row(leader.index)
        raised = Cell { row: at, column }
      }
    }

    if raised is some(cell) and cell.row == at { row.settle(edit values, edit causes[at]) }
    for column, edit leader in leaders {
      leader.pass(Leader(at, values[column], direction.limit(row.along[column])))
    }
  }

  raised
}

// Raises a row's values to the lowest that it accepts.
fn Row.settle(self, edit values: List<Int>, edit causes: List<Cause>) fails NoSolution {
  _ = @sweep(edit values, edit causes, :backward)
  while @sweep(edit values, edit causes, :forward)
    and @sweep(edit values, edit causes, :backward) {}
}

// Raises each cell in turn as far as those before it demand. Returns whether any was raised.
inline fn Row.sweep(
  self,
  edit values: List<Int>,
  edit causes: List<Cause>,
  direction: Direction,
) -> Bool fails NoSolution {
  start = direction.index(0, values.size)
  var leader = Leader(start, values[start], direction.limit(@across[start])), is_raised = false
  for step in 1..values.size {
    at = direction.index(step, values.size)
    limit = direction.limit(@across[at])
    if leader.floor_above(values[at], limit) is some(floor) {
      values[at] = raise(@allowed[at], floor)
      causes[at] = :column(leader.index)
      is_raised = true
    }

    leader.pass(Leader(at, values[at], limit))
  }

  is_raised
}

fn raise(allowed: Ladder, floor: Int) -> Int fails NoSolution {
  allowed.lowest_from(floor) else fail NoSolution {}
}
