// Spots cells of a grid that force each other up in a circle, as where a road has to twist faster
// than its lines can move apart.
//
// `lowest_solution` would find these conflicts anyway, but only by going around the circle until
// the cells run out of room. That can take thousands of sweeps.

import ./grid { Grid, Row, is_rectangle, solves }
import ./rises { Direction }

pub data Cell { row: Int, column: Int }

// What last raised a cell: its column's cell in another row, or its row's cell in another column.
pub type Cause = own_limit | row(Int) | column(Int)

// Follows the causes back from a cell, and says whether they lead to a circle whose limits would
// put a cell above itself. It adds those up afresh, so it doesn't matter if a cause is out of date.
pub fn is_chasing(raised: Cell, causes: [List<Cause>], rows: [Row]) -> Bool {
  proved require is_rectangle(rows)
  claim if result {
    every grid: Grid { not solves(grid, rows, rows.size) }
  }

  // The mark moves up to the cell after 1, 2, 4 and more steps, so it soon lies on any circle.
  var cell = raised, steps = 1
  loop {
    mark = cell
    var gain = 0
    for _ in 0..steps {
      invariant every grid: Grid {
        if solves(grid, rows, rows.size) { gain <= value_at(grid, mark) - value_at(grid, cell) }
      }

      match causes[cell.row][cell.column] {
        :own_limit => return false
        :row(from) => {
          (start, end) = (rows[from].along[cell.column], rows[cell.row].along[cell.column])
          gain += Direction.toward(from, cell.row).least_rise(start, end)
          cell.row = from
        }
        :column(from) => {
          (start, end) = (rows[cell.row].across[from], rows[cell.row].across[cell.column])
          gain += Direction.toward(from, cell.column).least_rise(start, end)
          cell.column = from
        }
      }

      if cell == mark { return gain > 0 }
    }

    steps *= 2
  }
}

spec fn value_at(grid: Grid, cell: Cell) -> Int {
  if not (0 <= cell.row < grid.size and 0 <= cell.column < grid[cell.row].size) { return 0 }
  grid[cell.row][cell.column]
}
