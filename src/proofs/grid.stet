// Describes a sweep that's under way, and shows that each step keeps that true.

part of grid

spec fn Row.allows(self, values: [Int]) -> Bool {
  values.size == @allowed.size and every at in 0..values.size { @allowed[at].has(values[at]) }
}

// Says that each of these rows accepts its values, and that no solution is below them in any cell.
spec fn is_lower_bound(grid: [List<Int>], rows: [Row]) -> Bool {
  grid.size <= rows.size
    and every at in 0..grid.size { rows[at].accepts(grid[at]) }
    and every other: Grid {
      if solves(other, rows, rows.size) {
        every at in 0..grid.size { is_under(grid[at], other[at]) }
      }
    }
}

// Says that no cell which a sweep has passed in so many steps forces a later one of them higher.
spec fn Row.is_swept_across(self, values: [Int], direction: Direction, steps: Int) -> Bool {
  values.size == @across.size and every from in 0..values.size {
    every to in 0..values.size {
      if direction.step_of(from, values.size) < direction.step_of(to, values.size) < steps {
        keeps_up(
          direction.lead(values[to], @across[to]),
          direction.lead(values[from], @across[from]),
        )
      }
    }
  }
}

// Says that a leader is one of the cells that a sweep has passed, and that none has a larger lead.
spec fn Row.is_leader_across(
  self,
  leader: Leader,
  values: [Int],
  direction: Direction,
  steps: Int,
) -> Bool {
  values.size == @across.size
    and 0 <= leader.index < values.size
    and direction.step_of(leader.index, values.size) < steps
    and leader.lead == direction.lead(values[leader.index], @across[leader.index])
    and every at in 0..values.size {
      if direction.step_of(at, values.size) < steps {
        direction.lead(values[at], @across[at]) <= leader.lead
      }
    }
}

// The rest say the same of a sweep along all the columns at once.
spec fn lead_along(
  grid: [List<Int>],
  rows: [Row],
  direction: Direction,
  at: Int,
  column: Int,
) -> Int {
  if not (0 <= at < min(grid.size, rows.size)) { return 0 }
  if not (0 <= column < min(grid[at].size, rows[at].along.size)) { return 0 }
  direction.lead(grid[at][column], rows[at].along[column])
}

spec fn is_swept_along(grid: [List<Int>], rows: [Row], direction: Direction, steps: Int) -> Bool {
  every from in 0..rows.size {
    every to in 0..rows.size {
      if direction.step_of(from, rows.size) < direction.step_of(to, rows.size) < steps {
        every column in 0..rows[0].allowed.size {
          keeps_up(
            lead_along(grid, rows, direction, to, column),
            lead_along(grid, rows, direction, from, column),
          )
        }
      }
    }
  }
}

spec fn are_leaders_along(
  leaders: [Leader],
  grid: [List<Int>],
  rows: [Row],
  direction: Direction,
  steps: Int,
) -> Bool {
  rows.size > 0 and leaders.size == rows[0].allowed.size and every column, leader in leaders {
    0 <= leader.index < rows.size
      and direction.step_of(leader.index, rows.size) < steps
      and leader.lead == lead_along(grid, rows, direction, leader.index, column)
      and every at in 0..rows.size {
        if direction.step_of(at, rows.size) < steps {
          lead_along(grid, rows, direction, at, column) <= leader.lead
        }
      }
  }
}

spec fn Row.meets_leaders(self, values: [Int], leaders: [Leader], direction: Direction) -> Bool {
  values.size == @along.size and leaders.size == @along.size and every column, leader in leaders {
    keeps_up(direction.lead(values[column], @along[column]), leader.lead)
  }
}

spec fn Row.has_updated_leaders(
  self,
  before: [Leader],
  after: [Leader],
  direction: Direction,
  at: Int,
  values: [Int],
) -> Bool {
  before.size == @along.size
    and after.size == @along.size
    and values.size == @along.size
    and every column, leader in after {
      lead = direction.lead(values[column], @along[column])
      leader.lead == max(lead, before[column].lead)
        and leader.index == if lead > before[column].lead { at } else { before[column].index }
    }
}

// Every solution is at least as high as the leaders demand of row `at`, which is the next.
proof fn solutions_keep_up(
  leaders: [Leader],
  grid: Grid,
  rows: [Row],
  direction: Direction,
  at: Int,
) {
  spec step = direction.step_of(at, rows.size)

  require is_rectangle(rows) and 0 < step < rows.size and grid.size == rows.size
  require is_lower_bound(grid, rows) and are_leaders_along(leaders, grid, rows, direction, step)

  claim every other: Grid {
    if solves(other, rows, rows.size) { rows[at].meets_leaders(other[at], leaders, direction) }
  }
}

// Raising row `at`, and then updating the leaders, takes the sweep one step further.
proof fn sweep_goes_on(
  earlier: [Leader],
  before: Grid,
  leaders: [Leader],
  grid: Grid,
  rows: [Row],
  direction: Direction,
  at: Int,
) {
  spec step = direction.step_of(at, rows.size)

  require is_rectangle(rows) and 0 < step < rows.size
  require grid.size == rows.size and before.size == rows.size
  require every other in 0..rows.size { other == at or grid[other] == before[other] }
  require is_swept_along(before, rows, direction, step)
    and are_leaders_along(earlier, before, rows, direction, step)
  require rows[at].meets_leaders(grid[at], earlier, direction)
  require rows[at].has_updated_leaders(earlier, leaders, direction, at, grid[at])

  claim is_swept_along(grid, rows, direction, step + 1)
    and are_leaders_along(leaders, grid, rows, direction, step + 1)
}
