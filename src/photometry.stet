// Measures a star's whole light in the difference, and how wrong that may be.

import math { dot }
import ./aperture { Aperture }
import ./change { Change }
import ./detector { Detector }
import ./difference { Difference }
import ./glow { Glow, smooth_shapes }
import ./kernel { blend, blur }
import ./least_squares { add_scaled, mixture_of }
import ./patch { Patch, median }
import ./profile { Model, Profile, max_examples, sky_shapes }
import ./spots { Spot }
import ./stars { Stamp }

// What's been learned from the fitted stars. The kernel can't move all of a star's wings, so a
// steady star seems to gain the fraction `leftover` of its light, give or take `scatter`.
pub type Photometer {
  pub readonly profile: Profile,
  sky: List<Patch>,
  smooth: List<Patch>,
  leftover: F64,
  pub readonly scatter: F64,
  // How much of the reference's variance reaches a star's sum, through a kernel that sums to 1.
  reference_share: F64,
}

// Only wild pixels leave none.
pub fn Photometer.new(detector: Detector, stamps: [Stamp], profile: Profile) -> Photometer? {
  difference = detector.difference
  radius = detector.square_radius()
  sky = sky_shapes(radius)
  blurring = detector.kernel.at(difference.pair.width / 2, difference.pair.height / 2)
  bell = detector.bell()
  seen = blur(bell.padded(bell.radius + 2 * blurring.radius), blurring)
  reference_share = seen.dot(seen) / bell.dot(bell) / blurring.sum().powi(2)
  stars = stamps.first_items(max_examples).filter_map(stamp => {
    (x, y) = (stamp.star.x, stamp.star.y)
    star = profile.light_at(x, y, radius, 0.0, 0.0)
    aperture = try aperture_for(star, sky, difference, x, y)
    light = aperture.steady_signal(difference)
    variance = pixel_variance(aperture, reference_share, detector)
    Leftover { share: aperture.signal(difference) / light, variance: variance / (light * light) }
  })

  leftover = try mean_leftover(stars, detector.tolerance)
  Photometer {
    profile,
    sky,
    smooth: smooth_shapes(radius),
    leftover,
    scatter: scatter_of(stars, leftover, detector.tolerance),
    reference_share,
  }
}

// The variance that the pictures' noise gives an aperture's signal. Following each pixel through
// the kernel would be a little more exact, and far slower.
fn pixel_variance(aperture: Aperture, reference_share: F64, detector: Detector) -> F64 {
  pair = detector.difference.pair
  excess = detector.excess_at(aperture.x, aperture.y)
  gain = detector.gain_at(aperture.x, aperture.y)
  excess.exposure * aperture.variance(pair.exposure)
    + excess.reference * reference_share * gain * gain * aperture.variance(pair.reference)
}

// The fraction of its light that a steady star seems to have gained, and that one's variance.
data Leftover { share: F64, variance: F64 }

// A star that's this many standard deviations from the median has something else beside it.
const max_deviation = 4.0

fn mean_leftover(stars: [Leftover], tolerance: F64) -> F64? {
  if stars.is_empty() { return none }
  middle = median(stars.map(star => star.share))
  var total = 0.0, total_weight = 0.0
  for Leftover { share, variance } in stars {
    weight = 1.0 / (variance + tolerance * tolerance)
    if (share - middle).powi(2) * weight > max_deviation * max_deviation { continue }
    total += weight * share
    total_weight += weight
  }

  total / total_weight
}

const scatter_steps = 10

// Calibration errors may be of any size up to the tolerance. This is the root mean square of those
// sizes, with each counted by how well it explains the stars' leftovers.
fn scatter_of(stars: [Leftover], leftover: F64, tolerance: F64) -> F64 {
  squares =
    List.filled_by(scatter_steps + 1, at => (tolerance * F64(at) / F64(scatter_steps)).powi(2))
  costs = squares.map(square => stars.sum(star => {
    variance = star.variance + square
    variance.ln() + min((star.share - leftover).powi(2) / variance, max_deviation.powi(2))
  }))

  var least = F64.infinity()
  for cost in costs { least = least.min_ignoring_nan(cost) }
  odds = costs.map(cost => (0.5 * (least - cost)).exp())
  (dot(odds, squares) / odds.sum()).sqrt()
}

// The weights that give the amount of `star` in the unmasked pixels, whatever the sky under it.
fn aperture_for(star: Patch, sky: [Patch], difference: Difference, x: Int, y: Int) -> Aperture? {
  usable = Aperture(difference, sky[0], x, y).weights
  shapes = sky + [star]
  factor = try mixture_of(shapes, star, usable).factor()
  Aperture(difference, blend(star.radius, shapes, factor.inverse_row(sky.size)), x, y)
}

// Those weights for a star at a change's place.
fn Photometer.aperture_on(self, change: Change, radius: Size, difference: Difference) -> Aperture? {
  Change { x, y, x_offset, y_offset, .. } = change
  aperture_for(@profile.light_at(x, y, radius, x_offset, y_offset), @sky, difference, x, y)
}

// An amount of light, and its standard deviation.
pub data Light { flux: F64, error: F64 }

// No real star has quite the fitted profile, which may put its flux off by this much.
const profile_error = 0.025

// A star is measured against the glow around it if that may add this much of the error that it
// would have there.
const max_halo = 0.2

// The light that's known may be off by this much in each pixel.
const pixel_error = 0.02

// The kernel's errors don't matter unless the steady light is this many times the noise.
const min_steady = 5.0

// `others` is the known light around the change. Only wild pixels leave no answer.
pub fn Photometer.measure(self, detector: Detector, change: Change, others: Patch) -> Light? {
  difference = detector.difference
  Change { x, y, x_offset, y_offset, .. } = change
  model = @profile.model_at(x, y, others.radius, x_offset, y_offset)
  plain = try aperture_for(model.light, @sky, difference, x, y)
  steady = plain.steady_signal(difference)
  var variance = pixel_variance(plain, @reference_share, detector)
  if steady * steady > min_steady * min_steady * variance {
    core = Aperture { x, y, weights: plain.weights.cropped(detector.bell().radius) }
    variance += core.kernel_variance(detector) + (@scatter * steady).powi(2)
  }

  flux = plain.signal(difference) - plain.weights.dot(others) - @leftover * steady
  light = try @with_profile_errors(flux, variance, plain, model)
  halo = halo_under(change, model.light, others.less(model.light, -steady - flux), detector)
  if halo <= max_halo * light.error.hypot(detector.tolerance * steady) { return light }

  // The glow's fit adds the square of `sigma` times this to each pixel's variance.
  unsure = others.less(model.light, -flux).scaled(pixel_error / detector.sigma)
  glow = try Glow(detector, @smooth, unsure, x, y)
  (weights, glow_variance) = glow.weights_for(model.light)
  aperture = Aperture(difference, weights, x, y)
  @with_profile_errors(
    aperture.signal(difference) - weights.dot(others),
    aperture.noise_variance(detector) + glow_variance,
    aperture,
    model,
  )
}

// The most that a change's flux can be put off by light that's wrong by `errors` in each pixel.
pub fn Photometer.worst_error(self, difference: Difference, change: Change, errors: Patch) -> F64? {
  if errors.is_blank() { return 0.0 }
  aperture = try @aperture_on(change, errors.radius, difference)
  aperture.weights.times(errors).values.sum(error => error.abs())
}

fn Photometer.with_profile_errors(
  self,
  flux: F64,
  variance: F64,
  aperture: Aperture,
  model: Model,
) -> Light? {
  Aperture { x, y, weights } = aperture
  total =
    variance + flux * flux * (profile_error.powi(2) + @profile.variance_of(model, weights, x, y))
  if not (flux.is_finite() and total.is_finite()) { return none }
  Light { flux, error: total.sqrt() }
}

// How much halos and glows may add to a flux. The `known` light of the exposure doesn't count,
// since what the star's own leaves is in the leftover. Past that patch, only steady light counts.
fn halo_under(change: Change, star: Patch, known: Patch, detector: Detector) -> F64 {
  core = Aperture(detector.difference, detector.bell(), change.x, change.y)
  halo = core.halo(detector, (x, y) => {
    if change.steps_to(x, y) > known.radius { return detector.difference.pixel_at(x, y) }
    known.at(x - change.x, y - change.y)
  })

  halo / core.weights.dot(star.cropped(core.weights.radius))
}

// A change that's waiting to be measured, so that its flux is only rough. `foreign` is the light
// around it that's known to be no star's.
pub data Target { change: Change, rough_error: F64, foreign: Patch }

pub fn Target.new(spot: Spot, take foreign: Patch) -> Target {
  Target { change: spot.change(), rough_error: spot.flux_error, foreign }
}

// Returns each target's whole light. If wild pixels prevent that, it's the rough one.
pub fn measure_stars(
  detector: Detector,
  stamps: [Stamp],
  profile: Profile?,
  targets: [Target],
) -> List<Light> {
  var lights = targets.map(target => Light { flux: target.change.flux, error: target.rough_error })
  if targets.is_empty() { return lights }
  fitted = profile else return lights
  photometer = Photometer(detector, stamps, fitted) else return lights
  neighbors = List.filled_by(targets.size, at => neighbors_of(targets, at))

  // Stars that are close need better fluxes than the rough ones, to take each other's light off.
  for at, Target { change, .. } in targets {
    if neighbors[at].is_empty() { continue }
    known = photometer.light_around(targets, lights, at, neighbors[at])
    aperture = photometer.aperture_on(change, known.radius, detector.difference) else continue
    flux = aperture.signal(detector.difference) - aperture.weights.dot(known)
    if flux * change.flux > 0.0 and flux.is_finite() { lights[at].flux = flux }
  }

  for at, Target { change, .. } in targets {
    known = photometer.light_around(targets, lights, at, neighbors[at])
    light = photometer.measure(detector, change, known) else continue

    // A fit can turn the sign of something that's nothing like a star, such as a comet's edge.
    lights[at] = if light.flux * change.flux > 0.0 {
      light
    } else {
      Light { flux: change.flux, error: light.error.hypot(light.flux - change.flux) }
    }
  }

  lights
}

// The indexes of the other targets whose light may reach one's square.
fn neighbors_of(targets: [Target], at: Int) -> List<Int> {
  Target { change, foreign, .. } = targets[at]
  var near = List<Int>()
  for index, other in targets {
    if index != at and other.change.steps_to(change.x, change.y) <= 2 * foreign.radius {
      near.push(index)
    }
  }

  near
}

// The light in one target's square that isn't its own, with that of its neighbors.
fn Photometer.light_around(
  self,
  targets: [Target],
  lights: [Light],
  at: Int,
  neighbors: [Int],
) -> Patch {
  Target { change, foreign, .. } = targets[at]
  stars = neighbors.map(other => Change { ..targets[other].change, flux: lights[other].flux })
  @with_stars(foreign, change, stars)
}

// Adds the stars to some `light` that's centered on a change's pixel.
pub fn Photometer.with_stars(self, take light: Patch, change: Change, stars: [Change]) -> Patch {
  for Change { x, y, x_offset, y_offset, flux } in stars {
    (dx, dy) = (F64(x - change.x) + x_offset, F64(y - change.y) + y_offset)
    add_scaled(edit light.values, @profile.light_at(x, y, light.radius, dx, dy).values, flux)
  }

  light
}
