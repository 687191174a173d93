import random
import ./ranges { Range }
import ./samples { between, total }

// Returns rows of one cell each, which may all rise by the same range from the row before.
fn column(allowed: [Ladder], least: Int, most: Int) -> List<Row> {
  List.filled_by(allowed.size, at => Row {
    allowed: [allowed[at]],
    across: [total(0, 0)],
    along: [total(at * least, at * most)],
  })
}

test "a high cell pulls up the rows on both sides of it" {
  (free, peak) = (Ladder.between(0, 100), Ladder.between(10, 10))
  expect lowest_solution(column([free, free, free, peak, free, free], -3, 4))
    == [[0], [2], [6], [10], [7], [4]]
}

test "rows that are too far apart have no solution" {
  rows = column([0, 1, 5, 5].map(value => Ladder.between(value, value)), -1, 1)
  expect lowest_solution(rows) fails NoSolution {}
}

test "limits that chase each other upward have no solution" {
  row = Row {
    allowed: List.filled(2, Ladder.between(0, 1000)),
    across: [total(0, 0), total(0, 0)],
    along: List.filled(2, total(0, 0)),
  }

  expect lowest_solution([
    row,
    Row { ..row, across: [total(0, 0), total(1, 1)] },
  ]) fails NoSolution {}
}

fn random_total(edit rng: random.Rng, after: Total) -> Total {
  least = rng.below(40_000) - 25_000
  Total { least: after.least + least, most: after.most + least + rng.below(30_000) }
}

// Its values are all below 8.
fn random_row(edit rng: random.Rng, before: [Total]) -> Row {
  allowed = List.filled_by(2, _ => {
    (least, step) = (rng.below(3), 1 + rng.below(4))
    Ladder { first: between(least, least + rng.below(2)), step: between(step, step), max_steps: 1 }
  })

  Row {
    allowed,
    across: [total(0, 0), random_total(edit rng, total(0, 0))],
    along: before.map(each => random_total(edit rng, each)),
  }
}

fn is_in(range: Range, value: Int) -> Bool { range.least <= value <= range.most }

fn is_near(from: Total, to: Total, rise: Int) -> Bool {
  (to.least - from.least).floor_div(10_000) <= rise <= (to.most - from.most).ceil_div(10_000)
}

fn every_filling(row: Row) -> List<List<Int>> {
  List.filled_by<List<Int>>(64, code => [code / 8, code % 8]).filter(
    values => is_near(row.across[0], row.across[1], values[1] - values[0]) and [0, 1].all(at => {
      ladder = row.allowed[at]
      is_in(ladder.first, values[at]) or is_in(ladder.first, values[at] - ladder.step.least)
    })
  )
}

test "small grids agree with trying every value" {
  var rng = random.new(1), solved = 0
  for _ in 0..2000 {
    first = random_row(edit rng, List.filled(2, total(0, 0)))
    rows = [first, random_row(edit rng, first.along)]
    var solutions = List<Grid>()
    for top in every_filling(rows[0]) {
      for bottom in every_filling(rows[1]) {
        if [0, 1].all(at => is_near(rows[0].along[at], rows[1].along[at], bottom[at] - top[at])) {
          solutions.push([top, bottom])
        }
      }
    }

    if solutions.min_by(grid => grid[0].sum() + grid[1].sum()) is some(best) {
      expect lowest_solution(rows) == best
      solved += 1
    } else {
      expect lowest_solution(rows) fails NoSolution {}
    }
  }

  expect 400 < solved < 1600
}
