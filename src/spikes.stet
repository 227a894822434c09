// Tells a spike from a star, by what's left of a spot once the thin light has been taken out.

import ./aperture { Aperture, Detector, is_unmasked }
import ./difference { Difference }
import ./excess { Factors }
import ./glow { Glow, peaks_in, smooth_shapes }
import ./image { Image, Pair }
import ./kernel { blur_both_ways }
import ./patch { Patch, median }
import ./photometry { Target }
import ./spots { Spot }
import ./thin { is_beyond_noise, thin_light, thin_margin }
import ./wings { halo_reach, starlight_around }

// Returns none if the spot is a spike. Otherwise it returns the star to measure, which a cosmic ray
// may have drawn the spot away from. `spots` are all that were found.
pub fn star_under(
  spot: Spot,
  spots: [Spot],
  pair: Pair,
  change: Difference,
  detector: Detector,
) -> Target? {
  square = Square(spot, pair, change, detector)
  if not square.may_have_made(spot, pair, change, detector) {
    return Target { spot, foreign: square.thin }
  }

  Remnant { x, y, flux } = try square.remnant(spots, pair, change, detector)
  Target { spot: Spot { ..spot, x_offset: F64(x), y_offset: F64(y), flux }, foreign: square.thin }
}

// The difference around the pixel (x, y).
data Square {
  x: Int,
  y: Int,
  // The thin light in it, and the rest of it, which is NaN where it's masked.
  thin: Patch,
  rest: Patch,
  // The exposure's own thin light.
  hits: Patch,
}

fn Square.new(spot: Spot, pair: Pair, change: Difference, detector: Detector) -> Square {
  (x, y, radius) = (spot.x, spot.y, detector.square_radius())
  excess = detector.excess.at(pair, x, y)
  light = unmasked(pair, change, x, y, radius + thin_margin, at => F64(change.pixels[at]))
  variance = unmasked(
    pair,
    change,
    x,
    y,
    light.radius,
    at => excess.exposure * F64(change.noise[at]).powi(2),
  )

  // The exposure's is sought in the difference, where the steady stars don't hide it.
  var hits = thin_light(light, variance, detector.sigma)

  // But a pixel that's beside the mask has all of its neighbors only in the exposure itself.
  if light.values.any(level => level.is_nan()) {
    (pixels, noise) = picture_around(pair.exposure, pair, x, y, light.radius)
    own = thin_light(pixels, noise.scaled(excess.exposure), detector.sigma)
    hits = Patch.filled_by(radius, (dx, dy) => {
      if light.at(dx, dy).is_nan() { return 0.0 }
      is_at_edge = light.around(dx, dy, 1).sum().is_nan()
      if is_at_edge and hits.at(dx, dy) == 0.0 { own.at(dx, dy) } else { hits.at(dx, dy) }
    })
  }

  core = hits.cropped(detector.bell().radius)
  if not core.is_blank()
      and not is_beyond_noise(
        core,
        light.cropped(core.radius),
        variance.cropped(core.radius),
        detector.sigma,
        spot.x_offset,
        spot.y_offset,
      ) {
    hits = hits.less(core.padded(radius))
  }

  Square { x, y, thin: hits, rest: light.cropped(radius).less(hits), hits }
}

// A value for each unmasked pixel around (x, y), by its index, and NaN for the others.
fn unmasked(
  pair: Pair,
  change: Difference,
  x: Int,
  y: Int,
  radius: Size,
  value_at: fn(Int) -> F64,
) -> Patch {
  Patch.filled_by(radius, (dx, dy) => {
    if not is_unmasked(change.mask, pair, x + dx, y + dy) { return F64.nan() }
    value_at((y + dy) * pair.width + x + dx)
  })
}

// One of the pair's pictures around (x, y), and its variance. Both are NaN at a bad pixel.
fn picture_around(picture: Image, pair: Pair, x: Int, y: Int, radius: Size) -> (Patch, Patch) {
  pixels = Patch.filled_by(radius, (dx, dy) => {
    if pair.is_good(x + dx, y + dy) { picture.pixel_at(x + dx, y + dy) } else { F64.nan() }
  })

  (
    pixels,
    Patch.filled_by(radius, (dx, dy) => {
      if pixels.at(dx, dy).is_nan() { F64.nan() } else { picture.variance_at(x + dx, y + dy) }
    }),
  )
}

// Thin light may have made a spot that owes it this much of its rough flux.
const min_thin_share = 1.0 / 3.0

// It also bends a glow's fit, which leaves a dip beside it. A spot that's this significant can be
// judged again without any risk of losing a real change.
const min_dip = 9.0

fn Square.may_have_made(
  self,
  spot: Spot,
  pair: Pair,
  change: Difference,
  detector: Detector,
) -> Bool {
  bell = Patch.gaussian(detector.bell().radius, detector.sigma, spot.x_offset, spot.y_offset)
  weights = Aperture(pair, change, bell, @x, @y).weights
  core = @thin.cropped(bell.radius)
  weights.dot(core) * bell.sum() / weights.dot(weights) / spot.flux >= min_thin_share
    or spot.significance >= min_dip and core.sum() / spot.flux <= -1.0
}

// A change that's left at an offset in the square, and its rough flux.
data Remnant { x: Int, y: Int, flux: F64 }

// A remnant's flux has to be that of a change of this many standard deviations, which one of 10
// nearly always passes. A track through its core makes it less sure, and it then needs at least the
// second number by its own error.
const min_remnant = 6.3
const min_contrast = 4.6

// The strongest real change that's left, unless another spot stands for it.
fn Square.remnant(
  self,
  spots: [Spot],
  pair: Pair,
  change: Difference,
  detector: Detector,
) -> Remnant? {
  bell = detector.bell()
  gain = detector.kernel.at(@x, @y).sum()
  usable = Patch.filled_by(@rest.radius, (dx, dy) => {
    if @rest.at(dx, dy).is_nan() or @hits.at(dx, dy) != 0.0 { 0.0 } else { 1.0 }
  })

  level = median(@rest.known())
  rises = Patch.filled_by(usable.radius, (dx, dy) => if usable.at(dx, dy) == 0.0 {
    0.0
  } else {
    @rest.at(dx, dy) - level
  })

  excess = least_excess(rises, @x, @y, pair, change, detector)
  variance = Patch.filled_by(usable.radius, (dx, dy) => {
    if usable.at(dx, dy) == 0.0 { 0.0 } else { excess.variance_at(pair, @x + dx, @y + dy, gain) }
  })

  signals = blur_both_ways(rises, bell.row(0))
  variances = blur_both_ways(variance, bell.row(0).map(weight => weight * weight))
  contrasts = Patch.filled_by(signals.radius, (dx, dy) => {
    (signals.at(dx, dy).abs() / variances.at(dx, dy).sqrt()).max_ignoring_nan(0.0)
  })

  if contrasts.values.all(contrast => contrast < min_contrast) { return none }
  for (u, v) in peaks_in(contrasts, min_contrast).sorted_by(((u, v)) => -contrasts.at(u, v)) {
    if not @is_nearest(u, v, spots) or @rest.at(u, v).is_nan() { continue }
    seen = bell.times(usable.around(u, v, bell.radius)).dot(bell) / bell.dot(bell)
    allowance = @allowance(Aperture(pair, change, bell, @x + u, @y + v), pair, change, detector)
    error = (variances.at(u, v) + seen * seen * allowance).sqrt()
    if signals.at(u, v).abs() < max(min_remnant * seen.sqrt(), min_contrast) * error { continue }
    return Remnant { x: u, y: v, flux: signals.at(u, v) / seen * bell.sum() / bell.dot(bell) }
  }

  @remnant_on_glow(spots, pair, change, detector)
}

// Half of a normal distribution's squares are under this.
const median_square = 0.455

// Pixels that have under this much of their stated variance show that it's overstated.
const max_overstated = 0.7

// Many cosmic rays can hide from the detector that the noise is overstated, and then a change under
// one would seem weaker than it is. So this also looks at the scatter of the `rises` around (x, y).
fn least_excess(
  rises: Patch,
  x: Int,
  y: Int,
  pair: Pair,
  change: Difference,
  detector: Detector,
) -> Factors {
  excess = detector.excess.at(pair, x, y)
  noise = unmasked(pair, change, x, y, rises.radius, at => F64(change.noise[at]))
  share = median(rises.times(noise.map(level => 1.0 / level)).known().map(rise => rise * rise))
    / median_square
  if not (share < max_overstated) { return excess }
  Factors { exposure: min(excess.exposure, share), reference: min(excess.reference, share) }
}

// Whether no spot is nearer to an offset than the square's own.
fn Square.is_nearest(self, u: Int, v: Int, spots: [Spot]) -> Bool {
  spots.all(spot => (spot.x - @x - u).pow(2) + (spot.y - @y - v).pow(2) >= u * u + v * v)
}

// The variance that steady light may add to an aperture's signal.
fn Square.allowance(
  self,
  aperture: Aperture,
  pair: Pair,
  change: Difference,
  detector: Detector,
) -> F64 {
  starlight =
    starlight_around(pair, aperture.x, aperture.y, aperture.weights.radius + detector.kernel.radius)
  steady = aperture.steady_light(pair, change)
  hits = @hits.padded(@hits.radius + halo_reach(detector.kernel.radius))
  (detector.tolerance * steady).powi(2)
    + aperture.kernel_variance_on(starlight, detector)
    + aperture.glow_variance(pair, detector.kernel)
    + aperture.halo(pair, detector, (x, y) => hits.at(x - @x, y - @y)).powi(2)
}

// The same search, once the glow of a galaxy or a bright star has been fitted.
fn Square.remnant_on_glow(
  self,
  spots: [Spot],
  pair: Pair,
  change: Difference,
  detector: Detector,
) -> Remnant? {
  var glow = try Glow(pair, change, detector, smooth_shapes(@rest.radius), @hits, @x, @y)
  glow.remove(@thin)
  rest = @rest.map(level => if level.is_nan() { 0.0 } else { level })
  for lead in glow.leads(detector, min_remnant).sorted_by(lead => -lead.contrast) {
    (u, v) = (lead.x - @x, lead.y - @y)
    if not @is_nearest(u, v, spots) { continue }
    star = Patch.moffat(rest.radius, detector.sigma, F64(u), F64(v))
    (weights, variance) = glow.weights_for(star.scaled(1.0 / star.sum()))
    noise_variance = Aperture(pair, change, weights, @x, @y).noise_variance(pair, detector)
    flux = weights.dot(rest)
    if flux.abs() >= min_remnant * (variance + noise_variance).sqrt() {
      return Remnant { x: u, y: v, flux }
    }
  }

  none
}
