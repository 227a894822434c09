// Linear least squares, by the normal equations.

import math { dot }
import ./patch { Patch }

// `matrix * solution = target`. The matrix is symmetric, so row i holds only columns 0 to i.
pub data Equations { matrix: List<List<F64>>, target: List<F64> }

pub fn Equations.new(unknowns: Size) -> Equations {
  Equations {
    matrix: List.filled_by(unknowns, i => List.filled(i + 1, 0.0)),
    target: List.filled(unknowns, 0.0),
  }
}

// Adds the observation that `dot(terms, solution)` should be `value`.
pub fn Equations.observe(edit self, terms: [F64], value: F64, weight: F64) {
  for i, term in terms { add_scaled(edit @matrix[i], terms[..i + 1], weight * term) }
  add_scaled(edit @target, terms, weight * value)
}

// The equations for the mixture of shapes that's most like `light`.
pub fn mixture_of(shapes: [Patch], light: Patch, precision: Patch) -> Equations {
  var equations = Equations(shapes.size)
  for i, shape in shapes {
    weighted = shape.times(precision)
    equations.matrix[i] = shapes[..=i].map(other => other.dot(weighted))
    equations.target[i] = light.dot(weighted)
  }

  equations
}

// In a fit of shapes, a pixel that's this many standard deviations off counts for half, since a ray
// may have hit it, or its light may be a neighbor's.
pub const half_weight_deviation = 3.0

// Pulls toward zero any unknowns that the observations leave free. The strength is relative to the
// mean of the diagonal.
pub fn Equations.damp(edit self, strength: F64) {
  var total = 0.0
  for i, row in @matrix { total += row[i] }
  ridge = strength * total / F64(@matrix.size)
  for i in 0..@matrix.size { @matrix[i][i] += ridge }
}

// The same observations, each with `factor` times its weight.
pub fn Equations.scaled(self, factor: F64) -> Equations {
  Equations {
    matrix: @matrix.map(row => row.map(item => factor * item)),
    target: @target.map(item => factor * item),
  }
}

// The matrix, multiplied by `terms`.
pub fn Equations.times(self, terms: [F64]) -> List<F64> {
  var product = List<F64>()
  for i, row in @matrix {
    add_scaled(edit product, row[..i], terms[i])
    product.push(dot(row, terms[..=i]))
  }

  product
}

// The matrix, multiplied by `terms` on both sides.
pub fn Equations.quadratic(self, terms: [F64]) -> F64 {
  var total = 0.0
  for i, row in @matrix {
    total += terms[i] * (2.0 * dot(row[..i], terms[..i]) + row[i] * terms[i])
  }

  total
}

// Returns none if the observations don't determine a solution.
pub fn Equations.solve(self) -> List<F64>? { (try @factor()).solve(@target) }

// A matrix's Cholesky factor.
pub type Factor { lower: List<List<F64>> }

// A pivot that has shrunk to this much of its diagonal entry is only rounding error.
const min_pivot = 1e-13

pub fn Equations.factor(self) -> Factor? {
  var lower = List<List<F64>>()
  for i, source in @matrix {
    var row = List<F64>()
    for j, earlier in lower { row.push((source[j] - dot(row, earlier[..j])) / earlier[j]) }
    pivot = source[i] - dot(row, row)
    if not (pivot > min_pivot * source[i]) { return none }
    row.push(pivot.sqrt())
    lower.push(row)
  }

  Factor { lower }
}

pub fn Factor.solve(self, target: [F64]) -> List<F64> {
  var solution = List<F64>()
  for i, row in @lower {
    solution.push((target[i] - dot(row[..i], solution)) / row[i])
  }

  for i, row in reverse @lower {
    value = solution[i] / row[i]
    solution[i] = value
    add_scaled(edit solution[..i], row[..i], -value)
  }

  solution
}

// The variance of `dot(terms, solution)`, if each observation's weight was one over its variance.
pub fn Factor.variance_of(self, terms: [F64]) -> F64 { dot(terms, @solve(terms)) }

// Columns 0 to i of row i of the matrix's inverse.
pub fn Factor.inverse_row(self, i: Int) -> List<F64> {
  @solve(List.filled_by(@lower.size, j => F64(Int(j == i))))[..=i]
}

pub simd fn add_scaled(edit sums: [F64], values: [F64], scale: F64) {
  require sums.size == values.size

  for i in 0..sums.size { sums[i] += scale * values[i] }
}
