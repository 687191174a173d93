// Arithmetic on series of floats, which have a value for each section of a window.

pub fn dot(a: [F64], b: [F64]) -> F64 {
  var total = 0.0
  for at, value in a { total += value * b[at] }
  total
}

pub fn weighted_mean(values: [F64], weights: [F64]) -> F64 { dot(values, weights) / weights.sum() }

// Returns the sum of the squares of what a fit leaves.
pub fn misfit(values: [F64], fit: [F64]) -> F64 {
  var total = 0.0
  for at, value in values { total += (value - fit[at]) * (value - fit[at]) }
  total
}

pub fn less(a: [F64], b: [F64]) -> List<F64> { List.filled_by(a.size, at => a[at] - b[at]) }

pub fn less_mean(values: [F64]) -> List<F64> {
  mean = values.sum() / F64(values.size)
  values.map(value => value - mean)
}

pub fn less_weighted_mean(values: [F64], weights: [F64]) -> List<F64> {
  mean = weighted_mean(values, weights)
  values.map(value => value - mean)
}

// Takes away the multiple of a shape that fits the values best.
pub fn less_shape(values: [F64], shape: [F64]) -> List<F64> {
  share = dot(values, shape) / dot(shape, shape)
  List.filled_by(values.size, at => values[at] - share * shape[at])
}
