// The shape of a star in the exposure, wings included, and how it drifts across the field.

import math { tau }
import ./fit { add_star, spread }
import ./image { Pair }
import ./kernel { Surface }
import ./least_squares { Equations, Factor, add_scaled, half_weight_deviation, mixture_of }
import ./patch { Patch, median }
import ./stars { Stamp }

// A Moffat profile has these features, in this order: the logarithm of its core's Gaussian width,
// the two parts of its stretch, and one over its beta, which is 0 for a Gaussian.
const feature_count = 4

// Each feature is a polynomial over the field. `amounts` has all of the features for each term in
// turn, and `factor` gives their errors.
pub type Profile { surface: Surface, amounts: List<F64>, factor: Factor }

// A star whose total light is 1, and how it changes with its x and y, and with each feature.
pub data Model { light: Patch, shifts: List<Patch>, changes: List<Patch> }

// The star that's at an offset from the pixel (x, y).
pub fn Profile.model_at(self, x: Int, y: Int, radius: Size, x_offset: F64, y_offset: F64) -> Model {
  @shape_at(x, y).model(radius, x_offset, y_offset)
}

// Just that star's light.
pub fn Profile.light_at(self, x: Int, y: Int, radius: Size, x_offset: F64, y_offset: F64) -> Patch {
  @shape_at(x, y).light(radius, x_offset, y_offset)
}

pub fn Profile.shape_at(self, x: Int, y: Int) -> Moffat {
  Moffat(features_at(@amounts, @surface.terms_at(x, y)))
}

// The variance that the profile's errors give to the model's light, summed with these weights.
pub fn Profile.variance_of(self, model: Model, weights: Patch, x: Int, y: Int) -> F64 {
  slopes = model.changes.map(change => change.dot(weights))
  @factor.variance_of(spread(slopes, @surface.terms_at(x, y)))
}

fn features_at(amounts: [F64], terms: [F64]) -> List<F64> {
  var features = List.filled(feature_count, 0.0)
  for at, block in amounts.chunks(feature_count) { add_scaled(edit features, block, terms[at]) }
  features
}

// With a beta of 1, a star's light would be infinite. No air gives one under 1 over this.
const max_wings = 0.65

// The formulas divide by the last feature, so one that's nearer to 0 is taken as this.
const min_wings = 1e-4

// The features, with the width as a variance, and the height of a star whose light is 1.
pub type Moffat { variance: F64, plus: F64, cross: F64, wings: F64, peak: F64 }

fn Moffat.new(features: [F64]) -> Moffat {
  (variance, plus, cross) = ((2.0 * features[0]).exp(), features[1], features[2])
  wings = if features[3].abs() < min_wings { min_wings } else { min(features[3], max_wings) }
  peak = (1.0 - wings) * (1.0 - plus * plus - cross * cross).sqrt() / (tau * variance)
  Moffat { variance, plus, cross, wings, peak }
}

// Half of the square of an offset's distance, in units of the star's width that way.
fn Moffat.fall_at(self, u: F64, v: F64) -> F64 {
  0.5 * ((1.0 - @plus) * u * u + (1.0 + @plus) * v * v - 2.0 * @cross * u * v) / @variance
}

pub fn Moffat.light(self, radius: Size, x: F64, y: F64) -> Patch {
  Patch.filled_by(radius, (dx, dy) => {
    base = 1.0 + @wings * @fall_at(F64(dx) - x, F64(dy) - y)

    // A star that's blunter than a Gaussian has an edge.
    if base <= 0.0 { 0.0 } else { @peak * (-base.ln() / @wings).exp() }
  })
}

pub fn Moffat.model(self, radius: Size, x: F64, y: F64) -> Model {
  Moffat { variance, plus, cross, wings, .. } = self
  roundness = 1.0 - plus * plus - cross * cross
  light = @light(radius, x, y)
  var shifts = List.filled(2, Patch.blank(radius))
  var changes = List.filled(feature_count, Patch.blank(radius))
  var at = -1
  for dy in -radius..=radius {
    for dx in -radius..=radius {
      at += 1
      (level, u, v) = (light.values[at], F64(dx) - x, F64(dy) - y)
      if level == 0.0 { continue }
      fall = @fall_at(u, v)
      base = 1.0 + wings * fall
      slope = level / (base * variance)
      shifts[0].values[at] = slope * ((1.0 - plus) * u - cross * v)
      shifts[1].values[at] = slope * ((1.0 + plus) * v - cross * u)
      changes[0].values[at] = 2.0 * level * (fall / base - 1.0)
      changes[1].values[at] = 0.5 * slope * (u * u - v * v) - level * plus / roundness
      changes[2].values[at] = slope * u * v - level * cross / roundness
      changes[3].values[at] =
        level * ((base.ln() / wings - fall / base) / wings - 1.0 / (1.0 - wings))
    }
  }

  Model { light, shifts, changes }
}

// The sky under a star has a level, a slope and a curve.
pub fn sky_shapes(radius: Size) -> List<Patch> {
  List.filled_by(4, kind => Patch.filled_by(radius, (dx, dy) => {
    F64([1, dx, dy, dx * dx + dy * dy][kind])
  }))
}

// The fitted stars come brightest first, from each part of the field in turn. This many are plenty.
pub const max_examples = 128

// A star's wings are followed for this many times its Gaussian width, if its stamp reaches so far.
const wing_sigmas = 8.0

// Each round of the fit takes the last one's model to be good to this much of its light.
const model_errors = [0.5, 0.2, 0.05, 0.02, 0.02]

// The first guess is a beta of 4, whose core is this much as wide as the star measures.
const usual_wings = 0.25
const usual_core = 0.9

// Fits the stars of the stamps, whose Gaussian width is about `sigma`. Only wild pixels leave no
// fit.
pub fn Profile.new(pair: Pair, stamps: [Stamp], sigma: F64) -> Profile? {
  surface = Surface { width: pair.width, height: pair.height, degree: 2 }
  radius = (wing_sigmas * sigma).to_int_clamped(0, stamps[0].reference.light.radius)
  sky = sky_shapes(radius)
  var examples = stamps.first_items(max_examples).map(stamp => Example(pair, stamp, radius, sigma))
  var guess = List.filled(feature_count * surface.term_count(), 0.0)
  guess[..feature_count].copy_from([(usual_core * sigma).ln(), 0.0, 0.0, usual_wings])

  var profile: Profile? = none
  for model_error in model_errors {
    amounts = copy (profile?.amounts else guess)
    var votes = List<Vote>()
    for edit example in examples {
      terms = surface.terms_at(example.x, example.y)
      votes.push(example.refit(features_at(amounts, terms), terms, sky, model_error) else continue)
    }

    profile = try count_votes(votes, surface, guess, amounts)
  }

  profile
}

// The exposure around a fitted star, and that star's place, light and sky as far as they're known.
data Example {
  x: Int,
  y: Int,
  pixels: Patch,
  variance: Patch,
  x_offset: F64 = 0.0,
  y_offset: F64 = 0.0,
  flux: F64,
  sky: Patch,
}

// The pixels within the stamp's reach are all good.
fn Example.new(pair: Pair, stamp: Stamp, radius: Size, sigma: F64) -> Example {
  (x, y) = (stamp.star.x, stamp.star.y)
  Example {
    x,
    y,
    pixels: Patch.filled_by(radius, (dx, dy) => pair.exposure.pixel_at(x + dx, y + dy)),
    variance: Patch.filled_by(radius, (dx, dy) => pair.exposure.variance_at(x + dx, y + dy)),
    flux: tau * sigma * sigma * stamp.exposure.height(),
    sky: Patch.filled_by(radius, (_, _) => stamp.exposure.sky),
  }
}

// The features that one star asks for, and the equations that they solve.
data Vote { terms: List<F64>, features: List<F64>, equations: Equations }

// No star's features are trusted beyond this, so the brightest can't outvote the rest.
const feature_floor = 0.01

// Improves the star's place, light and sky, and returns its vote.
fn Example.refit(
  edit self,
  features: [F64],
  terms: [F64],
  sky: [Patch],
  model_error: F64,
) -> Vote? {
  radius = @pixels.radius
  Model { light, shifts, changes } = take Moffat(features).model(radius, @x_offset, @y_offset)
  rest = @pixels.less(@sky).less(light, @flux)
  precision = Patch {
    radius,
    values: List.filled_by(rest.values.size, at => {
      1.0 / (
        @variance.values[at] + (model_error * @flux * light.values[at]).powi(2)
          + (rest.values[at] / half_weight_deviation).powi(2)
      )
    }),
  }

  // The features come last, so the equations before them are those for a star of the given shape.
  var shapes: List<Patch> = [light]
  shapes.append(shifts)
  shapes.extend(sky)
  shapes.append(changes)
  own = shapes.size - feature_count
  equations = mixture_of(shapes, rest, precision)
  steps = try Equations { matrix: equations.matrix[..own], target: equations.target[..own] }.solve()
  @flux += steps[0]
  @x_offset += steps[1] / @flux
  @y_offset += steps[2] / @flux
  for at, shape in sky { add_scaled(edit @sky.values, shape.values, steps[3 + at]) }

  factor = try equations.factor()
  moves = factor.solve(equations.target)[own..].map(move => move / @flux)
  var covariance = Equations(feature_count)
  for i in 0..feature_count {
    covariance.matrix[i] = factor.inverse_row(own + i)[own..].map(item => item / (@flux * @flux))
    covariance.matrix[i][i] += feature_floor * feature_floor
  }

  inverse = try covariance.factor()
  wanted = List.filled_by(feature_count, i => features[i] + moves[i])
  Vote {
    terms,
    features: wanted,
    equations: Equations {
      matrix: List.filled_by(feature_count, i => inverse.inverse_row(i)),
      target: inverse.solve(wanted),
    },
  }
}

// How far each feature may be from the first guess, for the terms of each degree.
const leeways = [[0.5, 0.3, 0.3, 0.2], [0.06, 0.05, 0.05, 0.01], [0.02, 0.02, 0.02, 0.005]]
const term_degrees = [0, 1, 1, 2, 2, 2]

// A star whose chi-square is this many times the median counts for a quarter. It may be a small
// galaxy, or a close pair.
const doubtful_misfit = 5.0

const recounts = 5

// Finds the polynomials that most of the votes agree on, starting from `amounts`.
fn count_votes(votes: [Vote], surface: Surface, guess: [F64], amounts: [F64]) -> Profile? {
  if votes.is_empty() { return none }
  var profile: Profile? = none
  for _ in 0..recounts {
    misfits = votes.map(vote => {
      var misses = features_at(profile?.amounts else amounts, vote.terms)
      add_scaled(edit misses, vote.features, -1.0)
      vote.equations.quadratic(misses)
    })

    limit = doubtful_misfit * max(median(misfits), F64(feature_count))
    var equations = Equations(guess.size)
    for at, vote in votes {
      weight = (1.0 + misfits[at] / limit).powi(-2)
      add_star(edit equations, vote.equations.scaled(weight), vote.terms)
    }

    for at, usual in guess {
      strength = leeways[term_degrees[at / feature_count]][at % feature_count].powi(-2)
      equations.matrix[at][at] += strength
      equations.target[at] += strength * usual
    }

    factor = try equations.factor()
    profile = Profile { surface, amounts: factor.solve(equations.target), factor }
  }

  profile
}
