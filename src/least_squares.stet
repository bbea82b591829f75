// Weighted least squares for columns of zeros and ones, by Gram-Schmidt.
//
// Columns may depend on each other, as those of inseparable plug-ins do. So a fit is asked for a
// sum of coefficients, and answers only if the data determines that sum.

// `error` is one standard error.
pub data Estimate { value: F64, error: F64 }

pub type Fit {
  weights: List<F64>,    // One over each row's standard deviation.
  residuals: List<F64>,  // In standard deviations.
  axes: List<Axis> = [],
  columns: List<Column> = [],
}

// One of an orthonormal basis for the weighted columns, and how far the values reach along it.
type Axis { direction: List<F64>, reach: F64 }

// A column's coordinates on the axes before it, and on its own. It has no axis of its own if it
// depends on earlier columns.
type Column { on_earlier: List<F64>, on_own: F64? }

// Anything this much smaller than what it came from is only rounding.
const rounding = 1e-6

pub fn Fit.new(values: [F64], deviations: [F64]) -> Fit {
  require values.size == deviations.size

  Fit {
    weights: deviations.map(deviation => 1.0 / deviation),
    residuals: List.filled_by(values.size, row => values[row] / deviations[row]),
  }
}

// Adds a column that has ones in these rows.
pub fn Fit.add(edit self, rows: [Int]) {
  var rest = List.filled(@weights.size, 0.0), on_earlier = List<F64>()
  for row in rows { rest[row] = @weights[row] }
  full_length = dot(rest, rest).sqrt()
  for axis in @axes { on_earlier.push(remove_along(edit rest, axis.direction)) }

  length = dot(rest, rest).sqrt()
  if length <= rounding * full_length {
    @columns.push(Column { on_earlier, on_own: none })
    return
  }

  direction = rest.map(part => part / length)
  reach = remove_along(edit @residuals, direction)
  @axes.push(Axis { direction, reach })
  @columns.push(Column { on_earlier, on_own: length })
}

// The coefficient that such a column would get if it were added, in standard errors. It's 0 for one
// that depends on the others.
pub fn Fit.score(self, rows: [Int]) -> F64 {
  full_square = @weighted_sum(@weights, rows)
  var square = full_square
  for axis in @axes { square -= @weighted_sum(axis.direction, rows).powi(2) }
  if square <= rounding * rounding * full_square { return 0.0 }
  @weighted_sum(@residuals, rows) / square.sqrt()
}

// Estimates the sum of each column's coefficient times its multiplier.
pub fn Fit.estimate(self, multipliers: [F64]) -> Estimate? {
  require multipliers.size == @columns.size

  var shares = List<F64>(), value = 0.0
  for index, column in @columns {
    left = multipliers[index] - dot(column.on_earlier, shares)
    if column.on_own is some(length) {
      value += left / length * @axes[shares.size].reach
      shares.push(left / length)
    } else if left.abs() > rounding {
      return none
    }
  }

  Estimate { value, error: dot(shares, shares).sqrt() }
}

// How many times larger the residuals are than their deviations would explain, and at least 1.
pub fn Fit.misfit(self) -> F64 {
  spare_rows = @weights.size - @axes.size
  if spare_rows <= 0 { return 1.0 }
  max((dot(@residuals, @residuals) / F64(spare_rows)).sqrt(), 1.0)
}

// The part of the residuals' sum of squares that's more than their deviations would explain.
pub fn Fit.excess_squares(self) -> F64 {
  max(dot(@residuals, @residuals) - F64(@weights.size - @axes.size), 0.0)
}

// In standard deviations.
pub fn Fit.largest_residual(self) -> F64 {
  @residuals.map(residual => residual.abs()).max() else 0.0
}

fn Fit.weighted_sum(self, vector: [F64], rows: [Int]) -> F64 {
  var total = 0.0
  for row in rows { total += vector[row] * @weights[row] }
  total
}

// Subtracts the vector's part along a direction of length 1, and returns how long that part was.
fn remove_along(edit vector: [F64], direction: [F64]) -> F64 {
  length = dot(vector, direction)
  for at, part in direction { vector[at] -= length * part }
  length
}

fn dot(left: [F64], right: [F64]) -> F64 {
  require left.size == right.size

  var total = 0.0
  for at, part in left { total += part * right[at] }
  total
}
