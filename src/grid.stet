// Finds the lowest grid of numbers that meets limits on each number, and on the differences within
// each row and each column.
//
// If two grids meet such limits, so does the one that takes the lower number in each cell. So if
// there's any solution, one is lowest in every cell. It's found by starting from the bottom, and
// raising a cell only when it's forced up.
//
// A sweep raises each cell of a line as far as those before it demand. A sweep across goes from
// cell to cell in one row. A sweep along goes from row to row in all the columns at once, and
// sweeps across each row that it raises. Both go back and forth until they raise nothing.

part proofs/grid

import ./chase { Cause, Cell, is_chasing }
import ./ranges { Ladder }
import ./rises { Direction, Leader, Total, can_rise, keeps_up }

// The limits on one row of the grid.
pub data Row {
  // The values that each cell may have.
  allowed: List<Ladder>,
  // How far this row may rise, from its start to each cell.
  across: List<Total>,
  // How far each column may rise, from some fixed row to this one.
  along: List<Total>,
} where allowed.size > 0 and across.size == allowed.size and along.size == allowed.size

pub type Grid = List<List<Int>>

pub data NoSolution {}

pub spec fn is_rectangle(rows: [Row]) -> Bool {
  every row in rows { row.allowed.size == rows[0].allowed.size }
}

pub spec fn Row.accepts(self, values: [Int]) -> Bool {
  values.size == @allowed.size
    and every at in 0..values.size { @allowed[at].has(values[at]) }
    and every at in 0..values.size {
      every left in 0..at {
        can_rise(@across[left], @across[at], values[at] - values[left])
      }
    }
}

pub spec fn Row.can_follow(self, earlier: Row, before: [Int], values: [Int]) -> Bool {
  earlier.along.size == @along.size
    and before.size == @along.size
    and values.size == @along.size
    and every at in 0..@along.size {
      can_rise(earlier.along[at], @along[at], values[at] - before[at])
    }
}

// Says that a grid meets the limits of the first `count` rows.
pub spec fn solves(grid: [List<Int>], rows: [Row], count: Int) -> Bool {
  count <= grid.size
    and count <= rows.size
    and every at in 0..count { rows[at].accepts(grid[at]) }
    and every at in 0..count {
      every earlier in 0..at { rows[at].can_follow(rows[earlier], grid[earlier], grid[at]) }
    }
}

pub spec fn is_under(low: [Int], high: [Int]) -> Bool {
  low.size == high.size and every at in 0..low.size { low[at] <= high[at] }
}

// Returns the lowest solution.
pub fn lowest_solution(rows: [Row]) -> Grid fails NoSolution {
  proved require is_rectangle(rows)
  claim if succeeds { result.size == rows.size and solves(result, rows, rows.size) }
  claim every other: Grid {
    if solves(other, rows, rows.size) {
      succeeds and every at in 0..rows.size { is_under(result[at], other[at]) }
    }
  }

  if rows.is_empty() { return [] }

  var grid = Grid(), causes = rows.map(row => List.filled(row.allowed.size, Cause.own_limit))
  for at, row in rows {
    invariant grid.size == at and is_lower_bound(grid, rows)

    grid.push(row.lowest_across(edit causes[at]))
  }

  // A sweep meets every limit in its own direction, so the search ends when the next raises
  // nothing.
  var direction = Direction.forward
  _ = sweep_along(edit grid, edit causes, rows, :backward)
  while sweep_along(edit grid, edit causes, rows, direction) is some(raised) {
    invariant grid.size == rows.size and is_lower_bound(grid, rows)
    invariant is_swept_along(grid, rows, direction.reversed(), rows.size)

    if is_chasing(raised, causes, rows) { fail NoSolution {} }
    direction = direction.reversed()
  }

  grid
}

// Raises each row in turn as far as those before it demand. Returns the last cell that it had to
// raise for that.
fn sweep_along(
  edit grid: Grid,
  edit causes: List<List<Cause>>,
  rows: [Row],
  direction: Direction,
) -> Cell? fails NoSolution {
  proved require is_rectangle(rows) and grid.size == rows.size > 0 and is_lower_bound(grid, rows)
  claim if succeeds {
    grid.size == rows.size
      and is_lower_bound(grid, rows)
      and is_swept_along(grid, rows, direction, rows.size)
      and (result is not none or grid == old grid)
  }

  claim if fails {
    every other: Grid { not solves(other, rows, rows.size) }
  }

  start = direction.index_at(0, rows.size)
  var leaders = List.filled_by(grid[start].size, column => {
    Leader(start, grid[start][column], direction.limit(rows[start].along[column]))
  })

  var raised: Cell? = none
  for step in 1..rows.size {
    invariant grid.size == rows.size and is_lower_bound(grid, rows)

    // A row that keeps up with the leaders keeps up with every row that the sweep has passed.
    invariant is_swept_along(grid, rows, direction, step)
      and are_leaders_along(leaders, grid, rows, direction, step)

    at = direction.index_at(step, rows.size)
    proof solutions_keep_up(leaders, grid, rows, direction, at)
    spec before = grid
    spec earlier = leaders
    if rows[at].raise_to_leaders(leaders, direction, edit grid[at], edit causes[at])
        is some(column) {
      raised = Cell { row: at, column }
    }

    rows[at].update_leaders(edit leaders, direction, at, grid[at])
    proof sweep_goes_on(earlier, before, leaders, grid, rows, direction, at)
  }

  raised
}

// Raises a row's values as far as the leaders of its columns demand, and then settles them. Returns
// the last column whose leader raised one.
fn Row.raise_to_leaders(
  self,
  leaders: [Leader],
  direction: Direction,
  edit values: List<Int>,
  edit causes: List<Cause>,
) -> Int? fails NoSolution {
  proved require @accepts(values) and leaders.size == values.size
  claim if succeeds {
    @accepts(values)
      and @meets_leaders(values, leaders, direction)
      and (result is not none or values == old values)
  }

  claim every other: List<Int> {
    if @accepts(other)
        and is_under(old values, other)
        and @meets_leaders(other, leaders, direction) {
      succeeds and is_under(values, other)
    }
  }

  var raised: Int? = none
  for column, leader in leaders {
    invariant every other: List<Int> {
      if @accepts(other)
          and is_under(old values, other)
          and @meets_leaders(other, leaders, direction) {
        is_under(values, other)
      }
    }

    if leader.floor_above(values[column], direction.limit(@along[column])) is some(floor) {
      values[column] = raise(@allowed[column], floor)
      causes[column] = :row(leader.index)
      raised = column
    }
  }

  if raised is not none { @settle_across(edit values, edit causes) }
  raised
}

// Makes each of a row's cells the leader of its column, if it has the larger lead.
fn Row.update_leaders(
  self,
  edit leaders: List<Leader>,
  direction: Direction,
  at: Int,
  values: [Int],
) {
  proved require leaders.size == values.size == @along.size
  claim @has_updated_leaders(old leaders, leaders, direction, at, values)

  for column, edit leader in leaders {
    leader.update(Leader(at, values[column], direction.limit(@along[column])))
  }
}

// Returns the lowest values that a row accepts by itself.
fn Row.lowest_across(self, edit causes: List<Cause>) -> List<Int> fails NoSolution {
  claim if succeeds { @accepts(result) }
  claim every other: List<Int> {
    if @accepts(other) { succeeds and is_under(result, other) }
  }

  var values = @allowed.map(ladder => raise(ladder, ladder.first.least))
  @settle_across(edit values, edit causes)
  values
}

// Sweeps back and forth across a row, to raise its values to the lowest that it accepts.
fn Row.settle_across(self, edit values: List<Int>, edit causes: List<Cause>) fails NoSolution {
  proved require @allows(values)
  claim if succeeds { @accepts(values) and is_under(old values, values) }
  claim every other: List<Int> {
    if @accepts(other) and is_under(old values, other) { succeeds and is_under(values, other) }
  }

  _ = @sweep_across(edit values, edit causes, :backward)
  loop {
    invariant @allows(values) and is_under(old values, values)
    invariant @is_swept_across(values, :backward, values.size)
    invariant every other: List<Int> {
      if @accepts(other) and is_under(old values, other) { is_under(values, other) }
    }

    if not @sweep_across(edit values, edit causes, :forward) { return }
    if not @sweep_across(edit values, edit causes, :backward) { return }
  }
}

// Raises each cell in turn as far as those before it demand. Returns whether any was raised.
inline fn Row.sweep_across(
  self,
  edit values: List<Int>,
  edit causes: List<Cause>,
  direction: Direction,
) -> Bool fails NoSolution {
  proved require @allows(values)
  claim if succeeds {
    @allows(values)
      and is_under(old values, values)
      and @is_swept_across(values, direction, values.size)
      and (result or values == old values)
  }

  claim every other: List<Int> {
    if @accepts(other) and is_under(old values, other) { succeeds and is_under(values, other) }
  }

  start = direction.index_at(0, values.size)
  var leader = Leader(start, values[start], direction.limit(@across[start])), is_raised = false
  for step in 1..values.size {
    invariant @is_swept_across(values, direction, step)
      and @is_leader_across(leader, values, direction, step)
    invariant every other: List<Int> {
      if @accepts(other) and is_under(old values, other) { is_under(values, other) }
    }

    at = direction.index_at(step, values.size)
    limit = direction.limit(@across[at])
    if leader.floor_above(values[at], limit) is some(floor) {
      values[at] = raise(@allowed[at], floor)
      causes[at] = :column(leader.index)
      is_raised = true
    }

    leader.update(Leader(at, values[at], limit))
  }

  is_raised
}

fn raise(allowed: Ladder, floor: Int) -> Int fails NoSolution {
  allowed.lowest_from(floor) else fail NoSolution {}
}
