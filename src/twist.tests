import ./ranges { Ladder, Range }

// Each cell may change by 1 a row, so a gap may change by 2.
fn row_with_second_gap(least: Int, most: Int) -> Row {
  Row {
    allowed: List.filled(3, Ladder.between(0, 1000)),
    across: [Range { least: -9, most: 9 }, Range { least, most }],
    along: List.filled(3, Range { least: -1, most: 1 }),
  }
}

test "a gap may change only as fast as its columns can move apart" {
  rise = each(-6..=6)
  rows = [row_with_second_gap(0, 0), row_with_second_gap(-9, 9), row_with_second_gap(rise, rise)]
  expect twists_too_fast(rows) == (rise.abs() > 4)
}
