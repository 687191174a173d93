import ./grid { NoSolution, lowest_solution }
import ./ranges { Ladder }
import ./samples { total }

// Each cell may change by 1 a row, so a gap may change by 2. There's too much room to climb.
fn row_with_second_gap(at: Int, least: Int, most: Int) -> Row {
  Row {
    allowed: List.filled(3, Ladder.between(0, 1_000_000_000_000)),
    across: [total(0, 0), total(-9, 9), total(least - 9, most + 9)],
    along: List.filled(3, total(-at, at)),
  }
}

test "a gap may change only as fast as its columns can move apart" {
  rise = each(-6..=6)
  rows = [
    row_with_second_gap(0, 0, 0),
    row_with_second_gap(1, -9, 9),
    row_with_second_gap(2, rise, rise),
  ]
  if rise.abs() > 4 {
    expect lowest_solution(rows) fails NoSolution {}
  } else {
    _ = lowest_solution(rows)
  }
}

test "a circle of causes is a chase only if it gains height" {
  rise = each(0..=4)
  rows = [row_with_second_gap(0, 0, 0), row_with_second_gap(1, rise, rise)]
  causes: List<List<Cause>> = [[:column(1), :column(2), :row(1)], [:own_limit, :row(0), :column(1)]]
  expect is_chasing(Cell { row: 0, column: each(0..3) }, causes, rows) == (rise > 2)
  expect not is_chasing(Cell { row: 1, column: 0 }, causes, rows)
}
