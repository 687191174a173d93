import random

fn within(least: Int, most: Int) -> Range { Range { least, most } }

fn single(allowed: Ladder, along: Range) -> Row {
  Row { allowed: [allowed], across: [], along: [along] }
}

test "a high cell pulls up the rows on both sides of it" {
  free = single(Ladder.between(0, 100), within(-3, 4))
  peak = single(Ladder.between(10, 10), within(-3, 4))
  expect lowest([free, free, free, peak, free, free]) == [[0], [2], [6], [10], [7], [4]]
}

test "rows that are too far apart have no solution" {
  rows = [0, 1, 5, 5].map(value => single(Ladder.between(value, value), within(-1, 1)))
  expect lowest(rows) fails NoSolution {}
}

test "limits that chase each other upward have no solution" {
  row = Row {
    allowed: List.filled(2, Ladder.between(0, 1000)),
    across: [within(0, 0)],
    along: List.filled(2, within(0, 0)),
  }

  expect lowest([row, Row { ..row, across: [within(1, 1)] }]) fails NoSolution {}
}

fn random_rise(edit rng: random.Rng) -> Range {
  least = rng.below(5) - 3
  within(least, least + rng.below(5))
}

// Its values are all below 8.
fn random_row(edit rng: random.Rng) -> Row {
  allowed = List.filled_by(2, _ => {
    (least, step) = (rng.below(3), 1 + rng.below(4))
    Ladder { first: within(least, least + rng.below(2)), step: within(step, step), max_steps: 1 }
  })

  Row {
    allowed,
    across: [random_rise(edit rng)],
    along: List.filled_by(2, _ => random_rise(edit rng)),
  }
}

fn is_in(range: Range, value: Int) -> Bool { range.least <= value <= range.most }

fn every_filling(row: Row) -> List<List<Int>> {
  List.filled_by<List<Int>>(64, code => [code / 8, code % 8]).filter(
    values => is_in(row.across[0], values[1] - values[0]) and [0, 1].all(at => {
      ladder = row.allowed[at]
      is_in(ladder.first, values[at]) or is_in(ladder.first, values[at] - ladder.step.least)
    })
  )
}

test "small grids agree with trying every value" {
  var rng = random.new(1), solved = 0
  for _ in 0..2000 {
    rows = List.filled_by(2, _ => random_row(edit rng))
    var solutions = List<Grid>()
    for top in every_filling(rows[0]) {
      for bottom in every_filling(rows[1]) {
        if [0, 1].all(at => is_in(rows[1].along[at], bottom[at] - top[at])) {
          solutions.push([top, bottom])
        }
      }
    }

    if solutions.min_by(grid => grid[0].sum() + grid[1].sum()) is some(best) {
      expect lowest(rows) == best
      solved += 1
    } else {
      expect lowest(rows) fails NoSolution {}
    }
  }

  expect 400 < solved < 1600
}
