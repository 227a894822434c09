// Finds how much brighter stars are in the exposure, across the field, and which of them disagree.
// No star's light is trusted beyond the tolerance, so the brightest can't outvote the rest.

import math { dot }
import ./kernel { Kernel, Surface, blur }
import ./least_squares { Equations, Factor }
import ./patch { Patch, median }
import ./stars { Stamp, Star, exposure_sigma, reference_sigma }

// A star's light is measured through `window`, a Gaussian of width `sigma`. A kernel's gain is the
// light that it makes of a typical star, which is its weights times `response`. That's known far
// better than its sum.
pub data Gauge { sigma: F64, window: Patch, response: Patch }

pub fn Gauge.new(stamps: [Stamp]) -> Gauge {
  require not stamps.is_empty()

  sigma = exposure_sigma(stamps)
  window = Patch.gaussian(stamps[0].exposure.light.radius, sigma)
  typical = Patch.gaussian(stamps[0].reference.light.radius, reference_sigma(stamps))
  Gauge { sigma, window, response: blur(typical, window) }
}

pub fn Gauge.gain_of(self, weights: Patch) -> F64 { @response.dot(weights) }

// The gain that one star asks for, and the square of its error as a fraction.
pub data GainReading { star: Star, gain: F64, relative_variance: F64 }

// Only the shape of `rough` matters, so a star that has changed may have bent its gain.
pub fn Gauge.measure(self, stamp: Stamp, rough: Kernel, tolerance: F64) -> GainReading {
  weights = rough.at(stamp.star.x, stamp.star.y)
  light = @window.dot(stamp.exposure.light)
  GainReading {
    star: stamp.star,
    gain: @gain_of(weights) * light / @window.dot(blur(stamp.reference.light, weights)),
    relative_variance: stamp.variance_through(@window) / (light * light) + tolerance * tolerance,
  }
}

// The gain that most stars agree on, as a polynomial over the field.
pub type Consensus {
  surface: Surface,
  coefficients: List<F64>,
  factor: Factor,
  // The indexes of the readings that disagree, in order.
  pub readonly outliers: List<Int>,
  cost: F64,
}

// A consensus costs its chi-square, and this much for each term and for each star that it leaves
// out. So a star is left out if it's about 3.5 standard deviations from what the others predict.
const term_cost = 4.0
const outlier_cost = 12.0

// Keeps a star that decides a term alone from being judged by rounding errors.
const min_visible_share = 1e-9

// Returns the cheapest consensus of any degree up to the surface's. A term that the stars don't
// call for would let the gain bend toward a changed star in a corner.
pub fn find_consensus(readings: [GainReading], surface: Surface) -> Consensus? {
  var best: Consensus? = none
  for degree in reverse 0..=surface.degree {
    budget = best?.cost else F64.infinity()
    if agree(readings, Surface { ..surface, degree }, budget) is some(cheaper) { best = cheaper }
  }

  best
}

// Leaves out the star that disagrees most, until all agree. Gives up if that's over the budget.
fn agree(readings: [GainReading], surface: Surface, budget: F64) -> Consensus? {
  typical = median(readings.map(reading => reading.gain))
  places = readings.map(reading => surface.terms_at(reading.star.x, reading.star.y))
  var kept = List.filled_by(readings.size, at => at), outliers = List<Int>()
  var cost = term_cost * F64(surface.term_count())
  while cost < budget {
    var equations = Equations(surface.term_count())
    for at in kept {
      equations.observe(places[at], readings[at].gain, 1.0 / readings[at].relative_variance)
    }

    factor = try equations.factor()
    coefficients = factor.solve(equations.target)
    var chi_square = 0.0, savings = List<F64>()
    for at in kept {
      GainReading { gain, relative_variance, .. } = readings[at]
      square = ((gain - dot(coefficients, places[at])) / typical).powi(2) / relative_variance
      leverage = factor.variance_of(places[at]) / relative_variance
      chi_square += square
      savings.push(square / (1.0 - leverage + min_visible_share))
    }

    worst = try savings.find_max_by(saving => saving)
    if savings[worst] <= outlier_cost {
      cost += chi_square
      if not (cost < budget) { break }
      return Consensus { surface, coefficients, factor, outliers: outliers.sorted(), cost }
    }

    outliers.push(kept.remove(worst))
    cost += outlier_cost
  }

  none
}

pub fn Consensus.gain_at(self, x: Int, y: Int) -> F64 {
  dot(@coefficients, @surface.terms_at(x, y))
}

// How far the gain curves away from a plane across the field, as a fraction.
pub fn Consensus.bend(self) -> F64 {
  if @surface.degree < 2 { return 0.0 }
  squares = @coefficients.last_items(3)
  dot(squares, squares).sqrt() / @coefficients[0].abs()
}

// The square of the gain's error, as a fraction.
pub fn Consensus.relative_variance_at(self, x: Int, y: Int) -> F64 {
  @factor.variance_of(@surface.terms_at(x, y))
}
