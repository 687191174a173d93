// Finds the lowest grid of numbers that meets limits on each number, and on the differences between
// neighbors.
//
// If two grids meet such limits, so does the one that takes the lower number in each cell. So if
// there's any solution, one is lowest in every cell. It's found by starting from the bottom, and
// raising a cell only when it's forced up.

import ./ranges { Ladder, Range }

// The limits on one row of the grid.
pub data Row {
  // The values that each cell may have.
  allowed: List<Ladder>,
  // How far the value may rise from each cell to the next in this row.
  across: List<Range>,
  // How far each cell may be above the same cell of the row before. A first row ignores this.
  along: List<Range>,
} where across.size == allowed.size - 1 and along.size == allowed.size

pub type Grid = List<List<Int>>

pub data NoSolution {}

pub spec fn is_rectangle(rows: [Row]) -> Bool {
  every row in rows { row.allowed.size == rows[0].allowed.size }
}

pub spec fn Row.accepts(self, values: [Int]) -> Bool {
  values.size == @allowed.size
    and every at in 0..values.size { @allowed[at].has(values[at]) }
    and every at in 0..@across.size { @across[at].has(values[at + 1] - values[at]) }
}

pub spec fn Row.can_follow(self, before: [Int], values: [Int]) -> Bool {
  before.size == @along.size
    and values.size == @along.size
    and every at in 0..@along.size { @along[at].has(values[at] - before[at]) }
}

// Says that a grid meets the limits of the first `count` rows.
pub spec fn solves(grid: [List<Int>], rows: [Row], count: Int) -> Bool {
  count <= grid.size
    and count <= rows.size
    and every at in 0..count { rows[at].accepts(grid[at]) }
    and every at in 1..count { rows[at].can_follow(grid[at - 1], grid[at]) }
}

pub spec fn is_under(low: [Int], high: [Int]) -> Bool {
  low.size == high.size and every at in 0..low.size { low[at] <= high[at] }
}

// Returns the lowest solution.
pub fn lowest(rows: [Row]) -> Grid fails NoSolution {
  proved require is_rectangle(rows)
  claim if succeeds { result.size == rows.size and solves(result, rows, rows.size) }
  claim every other: Grid {
    if solves(other, rows, rows.size) {
      succeeds and every at in 0..rows.size { is_under(result[at], other[at]) }
    }
  }

  var grid = rows.map(row => row.allowed.map(ladder => ladder.first.least))

  // Without this pass, a long climb would drag up all the rows behind it again at each new row.
  for at in reverse 0..rows.size {
    invariant grid.size == rows.size and is_lower_bound(grid, rows)

    grid[at] = rows[at].lowest_from(floor_of(grid, rows, at)) else fail NoSolution {}
  }

  // A row that's raised may force up the one before it, so the search steps back to that.
  var at = 0
  while at < rows.size {
    invariant 0 <= at <= grid.size and grid.size == rows.size and is_lower_bound(grid, rows)
    invariant every done in 0..at { is_settled(grid, rows, done) }

    raised = rows[at].lowest_from(floor_of(grid, rows, at)) else fail NoSolution {}
    if raised == grid[at] {
      at += 1
    } else {
      grid[at] = raised
      at = max(at - 1, 0)
    }
  }

  grid
}

// Says that no solution is below the grid in any cell.
spec fn is_lower_bound(grid: [List<Int>], rows: [Row]) -> Bool {
  grid.size <= rows.size
    and every at in 0..grid.size { grid[at].size == rows[0].allowed.size }
    and every other: Grid {
      if solves(other, rows, grid.size) {
        every at in 0..grid.size { is_under(grid[at], other[at]) }
      }
    }
}

// Says that nothing forces a row any higher.
spec fn is_settled(grid: [List<Int>], rows: [Row], at: Int) -> Bool {
  0 <= at < grid.size <= rows.size
    and rows[at].accepts(grid[at])
    and clears_neighbors(grid[at], grid, rows, at)
}

spec fn clears_neighbors(values: [Int], grid: [List<Int>], rows: [Row], at: Int) -> Bool {
  0 <= at < grid.size <= rows.size
    and (at == 0 or rises_enough(rows[at].along, grid[at - 1], values))
    and (at + 1 == grid.size or rises_no_more(rows[at + 1].along, values, grid[at + 1]))
}

spec fn rises_enough(along: [Range], before: [Int], after: [Int]) -> Bool {
  before.size == along.size
    and after.size == along.size
    and every at in 0..along.size { after[at] - before[at] >= along[at].least }
}

spec fn rises_no_more(along: [Range], before: [Int], after: [Int]) -> Bool {
  before.size == along.size
    and after.size == along.size
    and every at in 0..along.size { after[at] - before[at] <= along[at].most }
}

// Returns a row's values, raised as far as the rows on either side of it demand.
fn floor_of(grid: [List<Int>], rows: [Row], at: Int) -> List<Int> {
  proved require is_rectangle(rows) and is_lower_bound(grid, rows) and 0 <= at < grid.size
  claim is_under(grid[at], result) and clears_neighbors(result, grid, rows, at)
  claim every other: Grid {
    if solves(other, rows, grid.size) { is_under(result, other[at]) }
  }

  List.filled_by(grid[at].size, cell => {
    var floor = grid[at][cell]
    if at > 0 {
      floor = max(floor, grid[at - 1][cell] + rows[at].along[cell].least)
    }

    if at + 1 < grid.size {
      floor = max(floor, grid[at + 1][cell] - rows[at + 1].along[cell].most)
    }

    floor
  })
}

// Returns the lowest values that the row accepts, among those that are nowhere below `floor`.
fn Row.lowest_from(self, take floor: List<Int>) -> List<Int>? {
  proved require floor.size == @allowed.size
  claim if result is some(values) { @accepts(values) and is_under(old floor, values) }
  claim every other: List<Int> {
    if @accepts(other) and is_under(old floor, other) {
      result is some(values) and is_under(values, other)
    }
  }

  // As in `lowest`, raising a cell steps back to the one before it.
  var values = floor, at = 0
  while at < values.size {
    // Each cell before `at` has an allowed value, and neither of its neighbors forces it higher.
    invariant every done in 0..at { @allowed[done].has(values[done]) }
    invariant every gap in 0..at - 1 { values[gap + 1] - values[gap] >= @across[gap].least }
    invariant every gap in 0..min(at, @across.size) {
      values[gap + 1] - values[gap] <= @across[gap].most
    }

    invariant every other: List<Int> {
      if @accepts(other) and is_under(old floor, other) { is_under(values, other) }
    }

    var needed = values[at]
    if at > 0 { needed = max(needed, values[at - 1] + @across[at - 1].least) }
    if at < @across.size { needed = max(needed, values[at + 1] - @across[at].most) }
    raised = try @allowed[at].lowest_from(needed)
    if raised == values[at] {
      at += 1
    } else {
      values[at] = raised
      at = max(at - 1, 0)
    }
  }

  values
}
