// How wrong a fitted kernel may be. Its errors leave rings around any star that's much brighter
// than the ones that it was fitted to.

import ./fit { Evidence, Fit, add_star, spread }
import ./gain { Consensus, Gauge }
import ./kernel { blur }
import ./least_squares { Equations, add_scaled }
import ./patch { Patch }
import ./stars { Stamp }

// The matrix of `scatter` is the covariance of the errors in the fit's target.
pub type Doubt {
  fit: Fit,
  pub readonly scatter: Equations,
  gauge: Gauge,
  pub readonly consensus: Consensus,
}

// `fit` has been fitted to the evidence, and leveled to the consensus.
pub fn Doubt.new(evidence: [Evidence], fit: Fit, gauge: Gauge, consensus: Consensus) -> Doubt {
  Fit { kernel, shapes, .. } = fit
  var scatter = Equations(kernel.surface.term_count() * shapes.size)
  var pull = List.filled(kernel.surface.term_count(), 0.0)
  for item in evidence {
    star = item.stamp.star
    terms = kernel.surface.terms_at(star.x, star.y)
    add_star(edit scatter, item.scatter, terms)
    weights = kernel.at(star.x, star.y)
    add_scaled(edit pull, terms, item.dilution * weights.dot(weights).sqrt())
  }

  // Dilution pulls the same way at every star, so it doesn't average out. It also hides how much of
  // each shape the true kernel has, so any of them may be as large as the whole kernel.
  for shape in shapes {
    scatter.observe(spread(shapes.map(other => other.dot(shape)), pull), 0.0, 1.0)
  }

  Doubt { fit, scatter, gauge, consensus }
}

// The variance of `light` times the kernel's weights at (x, y).
pub fn Doubt.variance_of(self, light: Patch, x: Int, y: Int) -> F64 {
  Fit { kernel, shapes, factor } = @fit
  weights = kernel.at(x, y)
  total = weights.dot(light)

  // The part of the light that's like a centered star depends only on the gain, which the consensus
  // gave. The rest depends on the kernel's shape.
  var rest = copy light
  add_scaled(edit rest.values, @gauge.response.values, -total / @gauge.gain_of(weights))
  terms = spread(shapes.map(shape => shape.dot(rest)), kernel.surface.terms_at(x, y))
  total * total * @consensus.relative_variance_at(x, y) + @scatter.quadratic(factor.solve(terms))
}

// Where a stamp is searched, each way, as fractions of its radius.
const offsets = [-0.8, -0.4, 0.0, 0.4, 0.8]

// The significance of the strongest spot that the kernel leaves around a star that it wasn't fitted
// to.
pub fn Doubt.surprise_at(self, stamp: Stamp, tolerance: F64) -> F64 {
  Stamp { star, reference, exposure } = stamp
  radius = exposure.light.radius
  weights = @fit.kernel.at(star.x, star.y)
  var top = 0.0
  for y in offsets {
    for x in offsets {
      window = Patch.gaussian(radius, @gauge.sigma, x * F64(radius), y * F64(radius))
      light = blur(reference.light, window)
      model = weights.dot(light)
      variance = stamp.variance_through(window)
        + @variance_of(light, star.x, star.y)
        + (tolerance * model).powi(2)
      top = top.max_ignoring_nan((window.dot(exposure.light) - model).abs() / variance.sqrt())
    }
  }

  top
}
