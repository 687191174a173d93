// Sets of whole numbers that a limit allows.

// The numbers from `least` to `most`, including both.
pub data Range { least: Int, most: Int }

pub spec fn Range.has(self, value: Int) -> Bool { @least <= value <= @most }

// The sums of one number from `first` and up to `max_steps` numbers from `step`, such as the depths
// that a stack of layers can have. Each count of steps gives a range, called a rung. Rungs may
// overlap or have gaps between them.
pub data Ladder { first: Range, step: Range, max_steps: Int }
  where first.least <= first.most and 1 <= step.least <= step.most and max_steps >= -1

// A ladder with just one rung.
pub fn Ladder.between(least: Int, most: Int) -> Ladder {
  require least <= most
  claim every value: Int { result.has(value) == (least <= value <= most) }

  Ladder { first: Range { least, most }, step: Range { least: 1, most: 1 }, max_steps: 0 }
}

// A ladder with no rungs.
pub fn Ladder.empty() -> Ladder {
  claim every value: Int { not result.has(value) }

  Ladder { ..Ladder.between(0, 0), max_steps: -1 }
}

pub spec fn Ladder.rung_has(self, steps: Int, value: Int) -> Bool {
  @first.least + steps * @step.least <= value <= @first.most + steps * @step.most
}

pub spec fn Ladder.has(self, value: Int) -> Bool {
  any steps in 0..=@max_steps { @rung_has(steps, value) }
}

// Returns the fewest steps that get as high as `value`, which may be more than `max_steps`.
pub fn Ladder.steps_to_reach(self, value: Int) -> Int {
  claim result >= 0 and value <= @first.most + result * @step.most
  claim result == 0 or value > @first.most + (result - 1) * @step.most
  claim if @has(value) { result <= @max_steps and @rung_has(result, value) }

  if value <= @first.most { 0 } else { (value - @first.most).ceil_div(@step.most) }
}

// Returns the ladder's lowest number that's at least `floor`.
pub fn Ladder.lowest_from(self, floor: Int) -> Int? {
  claim if result is some(lowest) { lowest >= floor and @has(lowest) }
  claim every value: Int {
    if value >= floor and @has(value) { result is some(lowest) and lowest <= value }
  }

  steps = @steps_to_reach(floor)
  if steps > @max_steps { return none }
  max(floor, @first.least + steps * @step.least)
}

// Returns a ladder with just this number, or an empty one if this ladder doesn't have it.
pub fn Ladder.only(self, kept: Int) -> Ladder {
  claim every value: Int { result.has(value) == (value == kept and @has(value)) }

  if @lowest_from(kept) == kept { Ladder.between(kept, kept) } else { Ladder.empty() }
}
