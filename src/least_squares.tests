fn is_near(actual: F64, expected: F64) -> Bool { (actual - expected).abs() < 1e-6 }

fn is_estimate(estimate: Estimate?, value: F64, error: F64) -> Bool {
  estimate is some(found) and is_near(found.value, value) and is_near(found.error, error)
}

test "a difference of two means, worked by hand" {
  var fit = Fit([9.0, 11.0, 14.0, 16.0], [0.5, 0.5, 0.5, 0.5])
  fit.add([0, 1, 2, 3])
  expect is_near(fit.score([2, 3]), 10.0)
  fit.add([2, 3])
  expect is_estimate(fit.estimate([0.0, 1.0]), 5.0, 0.5)
  expect is_estimate(fit.estimate([1.0, 1.0]), 15.0, 0.5 / 2.0.sqrt())
  expect is_near(fit.misfit(), 8.0.sqrt())
}

test "a precise row counts for more" {
  var fit = Fit([0.0, 10.0], [1.0, 2.0])
  fit.add([0, 1])
  expect is_estimate(fit.estimate([1.0]), 2.0, 0.8.sqrt())
}

test "columns that are always together have a sum, and no split" {
  var fit = Fit([1.0, 8.0], [1.0, 1.0])
  fit.add([0, 1])
  fit.add([1])
  expect fit.score([1]) == 0.0
  fit.add([1])
  fit.add([])
  expect is_estimate(fit.estimate([0.0, 1.0, 1.0, 0.0]), 7.0, 2.0.sqrt())
  expect fit.estimate([0.0, 1.0, 0.0, 0.0]) is none
  expect fit.estimate([0.0, 0.0, 1.0, 0.0]) is none
  expect fit.estimate([0.0, 0.0, 0.0, 1.0]) is none
}

test "with exact values, any answer is right, and every row has one" (
  rows: List<([Bool; 5], u8)>,
  costs: [u8; 5],
  asked: [Bool; 5],
) {
  var fit = Fit(rows.map(row => total(row.0, costs)), rows.map(row => 0.1 + F64(row.1)))
  for column in 0..5 {
    fit.add(List.filled_by(rows.size, at => at).filter(at => rows[at].0[column]))
  }

  if fit.estimate(ones(asked)) is some(estimate) {
    expect is_near(estimate.value, total(asked, costs))
  }

  for row in rows {
    expect fit.estimate(ones(row.0)) is some(estimate)
      and is_near(estimate.value, total(row.0, costs))
  }
}

fn ones(flags: [Bool]) -> List<F64> {
  flags.map(flag => if flag { 1.0 } else { 0.0 })
}

fn total(flags: [Bool], costs: [u8]) -> F64 {
  var sum = 0
  for at, flag in flags {
    if flag { sum += costs[at] }
  }

  F64(sum)
}
