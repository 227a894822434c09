// Lets the kernel's shape drift across the field only in the ways that the stars show. Otherwise it
// follows the noise of the faint stars wherever there's no bright one to hold it, and leaves rings
// around any bright star there that wasn't fitted.

import math { dot }
import ./doubt { Doubt }
import ./fit { Evidence, Fit, mix, spread }
import ./gain { Gauge }
import ./kernel { Kernel, Surface }
import ./least_squares { Equations, add_scaled }
import ./patch { Patch }

// A weighted sum of the fit's unknowns, and how far it's to be moved. `pull` is the change in the
// unknowns that moves it at the least cost to the fit.
data Lever { terms: List<F64>, pull: List<F64>, move: F64 }

// Returns the fitted kernel with its lost detail, and without the drifts that may be only noise.
// Its gain stays as it is.
pub fn settle(fit: Fit, evidence: [Evidence], gauge: Gauge, doubt: Doubt, misfit: F64) -> Kernel? {
  claim if result is some(kernel) { kernel.radius == fit.kernel.radius }

  var solution = fit.kernel.coefficients.flat_map(part => fit.amounts_in(part))

  // A low misfit means that the noise is overstated, or that the two pictures share it.
  detail = fit.lost_detail(evidence, min(misfit, 1.0))
  add_scaled(edit solution, detail, 1.0)

  // These take back the gain that came with the detail.
  var levers = levers_of(fit, fit.amounts_in(gauge.response), detail)
  for feature in features(fit, evidence, gauge.sigma) {
    terms = levers_of(fit, feature, solution)
    levers.extend(terms[(try count_shown(terms, fit.kernel.surface, doubt))..])
  }

  equations = equations_of(levers, lever => lever.terms)
  for at, amount in try equations.solve() { add_scaled(edit solution, levers[at].pull, amount) }
  Kernel { ..fit.kernel, coefficients: mix(solution, fit.shapes, fit.kernel.radius) }
}

// The levers that take each term of a feature's polynomial to zero.
fn levers_of(fit: Fit, feature: [F64], solution: [F64]) -> List<Lever> {
  count = fit.kernel.surface.term_count()
  List.filled_by(count, term => {
    terms = spread(feature, List.filled_by(count, other => F64(Int(other == term))))
    Lever { terms, pull: fit.factor.solve(terms), move: -dot(terms, solution) }
  })
}

// The matrix is each lever's `row_of` times each one's pull, and the target is their moves.
fn equations_of(levers: [Lever], row_of: fn(Lever) -> List<F64>) -> Equations {
  matrix = List.filled_by(levers.size, at => {
    row = row_of(levers[at])
    levers[..=at].map(other => dot(row, other.pull))
  })

  Equations { matrix, target: levers.map(lever => lever.move) }
}

// A term is kept if that saves this much chi-square. It's high because there are dozens of
// features.
const term_cost = 7.0

// How many of a polynomial's terms, up to a whole degree, stand out from their errors.
fn count_shown(terms: [Lever], surface: Surface, doubt: Doubt) -> Size? {
  var best = (F64.infinity(), terms.size)
  for degree in 0..=surface.degree {
    count = Surface { ..surface, degree }.term_count()
    errors = equations_of(terms[count..], lever => doubt.scatter.times(lever.pull))
    cost = term_cost * F64(count) + (try errors.factor()).variance_of(errors.target)
    if cost < best.0 { best = (cost, count) }
  }

  best.1
}

// A mode with less than this much that's new is only rounding error away from the earlier ones.
const min_novelty = 1e-5

// Weighted sums of a kernel's amounts, which are all zero if it has the shape that the strongest
// star asks for. A typical star measures them independently, and the first few are the ones that
// usually drift, so that a real drift isn't shared out among many and lost in their noise.
fn features(fit: Fit, evidence: [Evidence], sigma: F64) -> List<List<F64>> {
  order = List.filled_by(evidence.size, at => at).sorted_by(at => -evidence[at].strength())
  strongest = evidence[order[0]].stamp.star
  typical = evidence[order[order.size / 2]].equations
  seeds =
    [fit.kernel.at(strongest.x, strongest.y)] + usual_drifts(fit.kernel.radius, sigma) + fit.shapes
  var modes = List<List<F64>>(), found = List<List<F64>>()
  for seed in seeds {
    var mode = fit.amounts_in(seed)
    original = typical.quadratic(mode).sqrt()
    for at, feature in found { add_scaled(edit mode, modes[at], -dot(mode, feature)) }
    remaining = typical.quadratic(mode).sqrt()
    if not (remaining > min_novelty * original) { continue }
    unit = mode.map(amount => amount / remaining)
    found.push(typical.times(unit))
    modes.push(unit)
  }

  found.last_items(max(found.size - 1, 0))
}

// What's added to a kernel to make stars wider, to move them and to stretch them.
fn usual_drifts(radius: Size, sigma: F64) -> List<Patch> {
  List.filled_by(5, kind => Patch.filled_by(radius, (dx, dy) => {
    (x, y) = (F64(dx) / sigma, F64(dy) / sigma)
    [x * x + y * y - 1.0, x, y, x * x - y * y, x * y][kind] * (-x * x - y * y).exp()
  }))
}
