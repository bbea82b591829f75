// Sums over repeated readings of one figure.

pub fn mean(values: [F64]) -> F64 { values.sum() / F64(values.size) }

// Of two that are in the middle, it's the lower.
pub fn middle(values: [F64]) -> F64 { values.sorted_by(value => value)[(values.size - 1) / 2] }

// The sum of the squares of their distances from their mean.
pub fn sum_of_squares(values: [F64]) -> F64 {
  center = mean(values)
  values.sum(value => (value - center).powi(2))
}

pub fn variance(values: [F64]) -> F64 {
  if values.size < 2 { 0.0 } else { sum_of_squares(values) / F64(values.size - 1) }
}

pub data Agreement { middle: F64, values: List<F64> }

// Keeps the values that are near the middle one, in their order. An application can do something of
// its own in one launch, so an odd one out is left out. Trials and watches each have their own
// leeway, which depends on the middle value.
pub fn agreement(values: [F64], leeway_at: fn(F64) -> F64) -> Agreement {
  require values.size > 0

  center = middle(values)
  leeway = leeway_at(center)
  Agreement { middle: center, values: values.filter(value => (value - center).abs() <= leeway) }
}
