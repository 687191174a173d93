// Limits on how far a line of whole numbers may rise, which aren't themselves whole.
//
// Rounding each step's limits would add up along the line. So each number comes with a total: the
// least and the most that the line may rise from its start to there, exactly. The rise between any
// two numbers has to be less than 1 outside the difference of their totals.

// A slope is in 10,000ths, so a length in mm times a slope is a whole number of these parts. Only
// the code uses this name. Spec functions write out 10_000, so that a slip here is caught.
pub const parts_per_mm = 10_000

// Both ends are in parts of a mm.
pub data Total { least: Int, most: Int }

// Says that a line may rise so far from one number to a later one.
pub spec fn can_rise(from: Total, to: Total, rise: Int) -> Bool {
  to.least - from.least - 10_000 < 10_000 * rise < to.most - from.most + 10_000
}

// The order in which a sweep visits a line's numbers.
pub type Direction = forward | backward

pub fn Direction.toward(from: Int, to: Int) -> Direction {
  if from < to { :forward } else { :backward }
}

pub fn Direction.reversed(self) -> Direction {
  if self == :forward { :backward } else { :forward }
}

// Returns the index that's so many steps into a sweep.
pub fn Direction.index_at(self, step: Int, size: Int) -> Int {
  if self == :forward { step } else { size - 1 - step }
}

// Returns how many steps into a sweep an index is, which undoes `index_at`.
pub spec fn Direction.step_of(self, index: Int, size: Int) -> Int {
  if self == :forward { index } else { size - 1 - index }
}

// Returns how far a number is above its limit, in parts.
pub spec fn Direction.lead(self, value: Int, total: Total) -> Int {
  10_000 * value - if self == :forward { total.least } else { total.most }
}

// Says that a number needn't be any higher, since its lead is less than 1 mm short of an earlier
// number's.
pub spec fn keeps_up(lead: Int, earlier_lead: Int) -> Bool { earlier_lead - lead < 10_000 }

// Returns the end of a total that holds up the numbers further on. Going backward, that's its most.
pub fn Direction.limit(self, total: Total) -> Int {
  if self == :forward { total.least } else { total.most }
}

// Returns the least that a line may rise from one number to another that's further on.
pub fn Direction.least_rise(self, from: Total, to: Total) -> Int {
  (@limit(to) - @limit(from)).floor_div(parts_per_mm)
}

// Of the numbers that a sweep has passed, the one that's furthest above its limit. No other holds
// up any number further on by more, so the sweep needn't remember them.
pub data Leader { index: Int, lead: Int }

pub fn Leader.new(index: Int, value: Int, limit: Int) -> Leader {
  Leader { index, lead: parts_per_mm * value - limit }
}

// Returns the least that a number further on can be, if that's more than it is. Most aren't raised,
// so this saves them a division.
pub fn Leader.floor_above(self, value: Int, limit: Int) -> Int? {
  if @lead - (parts_per_mm * value - limit) < parts_per_mm { return none }
  (@lead + limit).floor_div(parts_per_mm)
}

// Makes the next number the leader, if its lead is larger.
pub fn Leader.update(edit self, next: Leader) {
  if next.lead > @lead { self = next }
}
