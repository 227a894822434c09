// Fits the kernel to a set of stars, and measures how well it matches each one.

import ./gain { Consensus, Gauge, GainReading }
import ./kernel { Kernel, Surface, blend, blur }
import ./least_squares { Equations, Factor, add_scaled }
import ./patch { Patch }
import ./stars { Stamp }

// What one star says about the mixture of basis shapes at its own position.
pub data Evidence {
  stamp: Stamp,
  equations: Equations,
  // This one's matrix is the covariance that noise gives to the other's target.
  scatter: Equations,
  // What the reference's noise adds to the equations' diagonal, which pulls each shape toward zero.
  dilution: F64,
}

// No pixel is taken to be known better than this much of its light, or the brightest star would
// decide the kernel's sum alone.
const precision_floor = 0.01

// Smooth stars say nothing about a kernel's finest detail, which this keeps at zero.
const damping = 1e-11

pub fn weigh(take stamp: Stamp, shapes: [Patch]) -> Evidence {
  claim identical(result.stamp, old stamp)

  responses = shapes.map(shape => blur(stamp.reference.light, shape))

  // The fit would rather smooth away the reference's noise than match it, which leaves rings around
  // bright stars. Faint stars bring most of that noise, so they count for less.
  trust = stamp.reference.height() / stamp.reference.variance.at(0, 0).sqrt()
  variance = stamp.variance()
  reference_variance = stamp.reference.variance.cropped(variance.radius)
  var equations = Equations(shapes.size), scatter = Equations(shapes.size)
  var sky_terms = List.filled(shapes.size, 0.0), dilution = 0.0
  for at, light in stamp.exposure.light.values {
    weight = trust / (stamp.exposure.variance.values[at] + (precision_floor * light).powi(2))
    terms = responses.map(response => response.values[at])
    equations.observe(terms, light, weight)
    scatter.observe(terms, 0.0, weight * weight * variance.values[at])
    add_scaled(edit sky_terms, terms, weight)
    dilution += weight * reference_variance.values[at]
  }

  scatter.observe(sky_terms, 0.0, stamp.sky_variance())
  Evidence { stamp, equations, scatter, dilution }
}

// How hard this star pulls on the fit, compared with others.
pub fn Evidence.strength(self) -> F64 { @equations.matrix[0][0] }

// A kernel, and the factored equations that gave it.
pub data Fit { kernel: Kernel, shapes: List<Patch>, factor: Factor }

// Finds the kernel that best matches all of the stars, or none if they don't determine one.
pub fn fit_kernel(evidence: [Evidence], shapes: [Patch], radius: Size, surface: Surface) -> Fit? {
  var equations = Equations(surface.term_count() * shapes.size)
  for item in evidence {
    add_star(edit equations, item.equations, surface.terms_at(item.stamp.star.x, item.stamp.star.y))
  }

  equations.damp(damping)
  factor = try equations.factor()
  coefficients = mix(factor.solve(equations.target), shapes, radius)
  Fit { kernel: Kernel { radius, surface, coefficients }, shapes, factor }
}

// How much of each of the shapes there is in `patch`.
pub fn Fit.amounts_in(self, patch: Patch) -> List<F64> { @shapes.map(shape => shape.dot(patch)) }

pub fn mix(solution: [F64], shapes: [Patch], radius: Size) -> List<Patch> {
  solution.chunks(shapes.size).map(amounts => blend(radius, shapes, amounts))
}

// Fits the same stars again, with each one's light scaled to the consensus. The bright stars still
// decide the kernel's shape, but not its gain.
pub fn Fit.level(
  edit self,
  evidence: [Evidence],
  readings: [GainReading],
  gauge: Gauge,
  consensus: Consensus,
) {
  wanted = readings.map(reading => consensus.gain_at(reading.star.x, reading.star.y))
  var scales = List.filled_by(readings.size, at => wanted[at] / readings[at].gain)
  @refit(evidence, scales)

  // Smoothing away the reference's noise has lost some of that gain, so the stars ask for more.
  for at, reading in readings {
    scales[at] *= wanted[at] / gauge.gain_of(@kernel.at(reading.star.x, reading.star.y))
  }

  @refit(evidence, scales)
}

fn Fit.refit(edit self, evidence: [Evidence], scales: [F64]) {
  var target = List.filled(@kernel.surface.term_count() * @shapes.size, 0.0)
  for at, item in evidence {
    terms = @kernel.surface.terms_at(item.stamp.star.x, item.stamp.star.y)
    add_scaled(edit target, spread(item.equations.target, terms), scales[at])
  }

  @kernel.coefficients = mix(@factor.solve(target), @shapes, @kernel.radius)
}

// What dilution has taken from the field's unknowns, to first order, if this share of the noise is
// real. Undoing all of it would fill the kernel with noise.
pub fn Fit.lost_detail(self, evidence: [Evidence], noise_share: F64) -> List<F64> {
  var pull = List.filled(@kernel.surface.term_count() * @shapes.size, 0.0)
  for item in evidence {
    star = item.stamp.star
    amounts = @amounts_in(@kernel.at(star.x, star.y))
    add_scaled(edit pull, spread(amounts, @kernel.surface.terms_at(star.x, star.y)), item.dilution)
  }

  @factor.solve(pull).map(amount => noise_share * amount)
}

// Turns a number for each shape, at one place, into one for each of the field's unknowns.
pub fn spread(amounts: [F64], terms: [F64]) -> List<F64> {
  terms.flat_map(term => amounts.map(amount => term * amount))
}

// The field's unknowns are a block of the star's for each term. The kernel is taken to be constant
// across one stamp, so each pair of terms gets a multiple of the star's own matrix.
pub fn add_star(edit field: Equations, local: Equations, terms: [F64]) {
  count = local.target.size
  for i in 0..count {
    local_row = List.filled_by(count, j => local.matrix[max(i, j)][min(i, j)])
    for block, term in terms {
      field.target[block * count + i] += term * local.target[i]
      edit row = field.matrix[block * count + i]
      for other in 0..=block {
        columns = if other == block { i + 1 } else { count }
        add_scaled(edit row[other * count..][..columns], local_row[..columns], term * terms[other])
      }
    }
  }
}

// The mean squared residual over a stamp, in units of its variance, so a good match gives about 1.
// The variance includes an error of `tolerance` times the star's light.
pub fn misfit(stamp: Stamp, fitted: Kernel, tolerance: F64) -> F64 {
  weights = fitted.at(stamp.star.x, stamp.star.y)
  model = blur(stamp.reference.light, weights).values
  model_variance = blur(stamp.reference.variance, weights.map(weight => weight * weight)).values
  var total = 0.0
  for at, light in stamp.exposure.light.values {
    variance =
      stamp.exposure.variance.values[at] + model_variance[at] + (tolerance * model[at]).powi(2)
    total += (light - model[at]).powi(2) / variance
  }

  total / F64(model.size)
}
