// Its rungs are 30 to 40, 80 to 120, and 130 to 200.
const gapped = Ladder {
  first: Range { least: 30, most: 40 },
  step: Range { least: 50, most: 80 },
  max_steps: 2,
}

test "a number on a rung stays where it is" {
  value = each(30, 40, 80, 120, 130, 200)
  expect gapped.lowest_from(value) == value
}

test "a number in a gap goes up to the next rung" {
  expect gapped.lowest_from(-5) == 30
  expect gapped.lowest_from(41) == 80
  expect gapped.lowest_from(121) == 130
}

test "there's nothing above the last rung" {
  expect gapped.lowest_from(201) is none
  expect Ladder.between(3, 7).lowest_from(8) is none
}
