// Spots a gap between two columns of a grid that has to change faster than they can move apart.
//
// `lowest` finds these conflicts too, but only by raising each column in turn to catch up with the
// other, until they run out of room. Over many rows, that takes minutes.

import ./grid { Grid, Row, is_rectangle, solves }

pub fn twists_too_fast(rows: [Row]) -> Bool {
  require rows.size > 0
  proved require is_rectangle(rows)
  claim if result {
    every grid: Grid { not solves(grid, rows, rows.size) }
  }

  for gap in 0..rows[0].across.size {
    if gap_twists_too_fast(rows, gap) { return true }
  }

  false
}

// Follows the range of rises that one gap can have, from each row to the next.
fn gap_twists_too_fast(rows: [Row], gap: Int) -> Bool {
  proved require is_rectangle(rows) and rows.size > 0 and 0 <= gap < rows[0].across.size
  claim if result {
    every grid: Grid { not solves(grid, rows, rows.size) }
  }

  var least = rows[0].across[gap].least, most = rows[0].across[gap].most
  for at in 1..rows.size {
    invariant every grid: Grid {
      if solves(grid, rows, rows.size) {
        least <= grid[at - 1][gap + 1] - grid[at - 1][gap] <= most
      }
    }

    (left, right, across) = (rows[at].along[gap], rows[at].along[gap + 1], rows[at].across[gap])
    least = max(least + right.least - left.most, across.least)
    most = min(most + right.most - left.least, across.most)
    if least > most { return true }
  }

  false
}
