// Tells a spike from a star, by what's left of a spot once the thin light has been taken out.

import ./aperture { Aperture, Detector }
import ./difference { Difference }
import ./excess { Factors }
import ./glow { Glow, LeftOut, peaks_in, smooth_shapes }
import ./hits { Hits, unmasked }
import ./image { Pair }
import ./kernel { blur_both_ways }
import ./patch { Patch, median }
import ./photometry { Target }
import ./spots { Spot }
import ./wings { halo_reach, starlight_around }

// Returns none if the spot is a spike. Otherwise it returns the star to measure, which a cosmic ray
// may have drawn the spot away from. `spots` are all that were found, and `streaks` is the light of
// any trails in the detector's square.
pub fn star_under(
  spot: Spot,
  spots: [Spot],
  streaks: Patch,
  pair: Pair,
  change: Difference,
  detector: Detector,
) -> Target? {
  hits = Hits(spot, pair, change, detector)
  foreign = hits.light.plus(streaks)
  if not may_have_made(hits.light, spot, pair, change, detector) { return Target { spot, foreign } }

  square = Square(
    spot,
    Hits { ..hits, light: foreign, rest: hits.rest.less(streaks) },
    streaks,
    pair,
    change,
    detector,
  )
  Remnant { x, y, flux } = try square.remnant(spots, pair, change, detector)
  Target { spot: Spot { ..spot, x_offset: F64(x), y_offset: F64(y), flux }, foreign }
}

// Thin light may have made a spot that owes it this much of its rough flux.
const min_thin_share = 1.0 / 3.0

// It also bends a glow's fit, which leaves a dip beside it. A spot that's this significant can be
// judged again without any risk of losing a real change.
const min_dip = 9.0

fn may_have_made(
  thin: Patch,
  spot: Spot,
  pair: Pair,
  change: Difference,
  detector: Detector,
) -> Bool {
  bell = Patch.gaussian(detector.bell().radius, detector.sigma, spot.x_offset, spot.y_offset)
  weights = Aperture(pair, change, bell, spot.x, spot.y).weights
  core = thin.cropped(bell.radius)
  weights.dot(core) * bell.sum() / weights.dot(weights) / spot.flux >= min_thin_share
    or spot.significance >= min_dip and core.sum() / spot.flux <= -1.0
}

// The difference around the pixel (x, y), without its thin light.
data Square {
  x: Int,
  y: Int,
  hits: Hits,
  // The trails' light, which is out of it too, but is only roughly known.
  streaks: Patch,
  // Each pixel's rise above the median, and the variance that it adds to a smooth sum. Both are 0
  // where the mask or the exposure's thin light hides it.
  rises: Patch,
  variance: Patch,
}

fn Square.new(
  spot: Spot,
  hits: Hits,
  streaks: Patch,
  pair: Pair,
  change: Difference,
  detector: Detector,
) -> Square {
  (x, y, radius) = (spot.x, spot.y, hits.rest.radius)
  level = median(hits.rest.known())
  excess = least_excess(hits.rest.map(light => light - level), x, y, pair, change, detector)
  gain = detector.kernel.at(x, y).sum()

  // The reference's thin light takes its own noise with it, and leaves that of the pixels around.
  around = Patch.filled_by(2, (dx, dy) => {
    if pair.is_good(x + dx, y + dy) {
      pair.reference.variance_at(x + dx, y + dy)
    } else {
      F64.nan()
    }
  })

  usual = median(around.known())
  variance = Patch.filled_by(radius, (dx, dy) => {
    if hits.rest.at(dx, dy).is_nan() or hits.exposure.at(dx, dy) != 0.0 { return 0.0 }
    old = if hits.reference.at(dx, dy) == 0.0 {
      pair.reference.variance_at(x + dx, y + dy)
    } else {
      usual
    }

    excess.exposure * pair.exposure.variance_at(x + dx, y + dy)
      + excess.reference * gain * gain * old
  })

  rises = Patch.filled_by(radius, (dx, dy) => {
    if variance.at(dx, dy) == 0.0 { 0.0 } else { hits.rest.at(dx, dy) - level }
  })

  Square { x, y, hits, streaks, rises, variance }
}

// Half of a normal distribution's squares are under this.
const median_square = 0.455

// Pixels that have under this much of their stated variance show that it's overstated.
const max_overstated = 0.7

// Many cosmic rays can hide from the detector that the noise is overstated, and then a change under
// one would seem weaker than it is. So this also looks at the scatter of the `rises` around (x, y).
fn least_excess(
  rises: Patch,
  x: Int,
  y: Int,
  pair: Pair,
  change: Difference,
  detector: Detector,
) -> Factors {
  excess = detector.excess.at(pair, x, y)
  precision = unmasked(pair, change, x, y, rises.radius, at => F64(change.noise[at]).powi(-2))
  squares = rises.times(rises).times(precision).known()
  if squares.is_empty() { return excess }
  share = median(squares) / median_square
  if not (0.0 < share < max_overstated) { return excess }
  Factors { exposure: min(excess.exposure, share), reference: min(excess.reference, share) }
}

// A change that's left at an offset in the square, and its rough flux.
data Remnant { x: Int, y: Int, flux: F64 }

// A remnant's flux has to be that of a change of this many standard deviations, which one of 10
// nearly always passes. A track through its core makes it less sure, and it then needs at least the
// second number by its own error.
const min_remnant = 6.3
const min_contrast = 4.6

// The strongest real change that's left, unless another spot stands for it.
fn Square.remnant(
  self,
  spots: [Spot],
  pair: Pair,
  change: Difference,
  detector: Detector,
) -> Remnant? {
  bell = detector.bell()
  squares = bell.row(0).map(weight => weight * weight)
  signals = blur_both_ways(@rises, bell.row(0))
  variances = blur_both_ways(@variance, squares)
  contrasts = Patch.filled_by(signals.radius, (dx, dy) => {
    (signals.at(dx, dy).abs() / variances.at(dx, dy).sqrt()).max_ignoring_nan(0.0)
  })

  if contrasts.values.all(contrast => contrast < min_contrast) { return none }
  usable = blur_both_ways(@variance.map(variance => F64(Int(variance != 0.0))), squares)
  for (u, v) in peaks_in(contrasts, min_contrast).sorted_by(((u, v)) => -contrasts.at(u, v)) {
    if not @is_nearest(u, v, spots) or @hits.rest.at(u, v).is_nan() { continue }
    seen = usable.at(u, v) / bell.dot(bell)
    allowance = @allowance(Aperture(pair, change, bell, @x + u, @y + v), pair, detector)
    error = (variances.at(u, v) + seen * seen * allowance).sqrt()
    if signals.at(u, v).abs() < max(min_remnant * seen.sqrt(), min_contrast) * error { continue }
    return Remnant { x: u, y: v, flux: signals.at(u, v) * bell.sum() / usable.at(u, v) }
  }

  @remnant_on_glow(spots, pair, change, detector)
}

// Whether no spot is nearer to an offset than the square's own.
fn Square.is_nearest(self, u: Int, v: Int, spots: [Spot]) -> Bool {
  spots.all(spot => (spot.x - @x - u).pow(2) + (spot.y - @y - v).pow(2) >= u * u + v * v)
}

// A trail's light at one place may differ from its usual profile by this much.
const streak_error = 0.2

// The variance that steady light and trails may add to the signal of an aperture inside the square.
fn Square.allowance(self, aperture: Aperture, pair: Pair, detector: Detector) -> F64 {
  steady = aperture.above_sky((x, y) => {
    pair.exposure.pixel_at(x, y) - @hits.exposure.at(x - @x, y - @y) - @hits.rest.at(x - @x, y - @y)
  })

  thin = @hits.exposure.padded(@hits.exposure.radius + halo_reach(detector.kernel.radius))
  streak =
    aperture.weights.dot(@streaks.around(aperture.x - @x, aperture.y - @y, aperture.weights.radius))
  (detector.tolerance * steady).powi(2)
    + (streak_error * streak).powi(2)
    + @kernel_variance(aperture, pair, detector)
    + aperture.glow_variance(pair, detector.kernel)
    + aperture.halo(pair, detector, (x, y) => thin.at(x - @x, y - @y)).powi(2)
}

fn Square.kernel_variance(self, aperture: Aperture, pair: Pair, detector: Detector) -> F64 {
  Aperture { x, y, weights } = aperture
  reach = weights.radius + detector.kernel.radius
  starlight =
    starlight_around(pair, x, y, reach).less(@hits.reference.around(x - @x, y - @y, reach))
  aperture.kernel_variance_on(starlight, detector)
}

// The same search, once the glow of a galaxy or a bright star has been fitted.
fn Square.remnant_on_glow(
  self,
  spots: [Spot],
  pair: Pair,
  change: Difference,
  detector: Detector,
) -> Remnant? {
  radius = @rises.radius
  left_out = LeftOut { difference: @hits.light, reference: @hits.reference }
  glow = try Glow(
    pair,
    change,
    detector,
    smooth_shapes(radius),
    @hits.exposure.plus(@streaks.scaled(streak_error)),
    @x,
    @y,
    left_out,
  )
  rest = @hits.rest.map(light => if light.is_nan() { 0.0 } else { light })
  for lead in glow.leads(detector, min_remnant).sorted_by(lead => -lead.contrast) {
    (u, v) = (lead.x - @x, lead.y - @y)
    if not @is_nearest(u, v, spots) { continue }
    star = Patch.moffat(radius, detector.sigma, F64(u), F64(v))
    (weights, glow_variance) = glow.weights_for(star.scaled(1.0 / star.sum()))
    variance = glow_variance
      + weights.times(weights).dot(@variance)
      + @kernel_variance(Aperture { x: @x, y: @y, weights }, pair, detector)
    flux = weights.dot(rest)
    if flux.abs() >= min_remnant * variance.sqrt() { return Remnant { x: u, y: v, flux } }
  }

  none
}
