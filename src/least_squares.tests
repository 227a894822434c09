import random

test "exact observations give back the unknowns" (seed: u32) {
  var rng = random.new(seed), equations = Equations(5)
  truth = List.filled_by(5, _ => rng.normal())
  for _ in 0..30 {
    terms = List.filled_by(5, _ => rng.normal())
    equations.observe(terms, dot(terms, truth), 0.1 + rng.float())
  }

  for i, value in try equations.solve() { expect (value - truth[i]).abs() < 1e-9 }
}

test "a heavier observation counts for more" {
  var equations = Equations(1)
  equations.observe([1.0], 10.0, 3.0)
  equations.observe([1.0], 2.0, 1.0)
  expect equations.solve() == [8.0]
}

test "an undetermined system has no solution until it's damped" {
  var equations = Equations(2)
  equations.observe([1.0, 1.0], 2.0, 1.0)
  expect equations.solve() is none
  equations.damp(1e-8)
  expect (try equations.solve()).all(value => (value - 1.0).abs() < 1e-6)
}

test "the quadratic form is the observations' weighted squares" {
  var equations = Equations(2)
  equations.observe([1.0, 2.0], 0.0, 3.0)
  expect equations.quadratic([4.0, 5.0]) == 3.0 * 14.0 * 14.0
}
