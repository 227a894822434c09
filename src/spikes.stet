// Tells a spike from a star, by what's left of a spot once the thin light has been taken out.

import ./aperture { Aperture, Detector }
import ./difference { Difference }
import ./excess { Factors }
import ./glow { Glow, LeftOut, peaks_in, smooth_shapes }
import ./hits { Hits, neighbor_error, unmasked }
import ./image { Pair }
import ./kernel { blur_both_ways }
import ./patch { Patch, median }
import ./photometry { Target }
import ./spots { Spot }
import ./wings { halo_reach, starlight_around }

// The smooth light around a spot that's known to be something else's. That of the trails covers the
// detector's square. That of the changes beside it reaches as much further as halos do.
pub data Backdrop { streaks: Patch, neighbors: Patch }

pub fn backdrop_radius(detector: Detector) -> Size {
  detector.square_radius() + halo_reach(detector.kernel.radius)
}

// A trail's light at one place may differ from its usual profile by this much.
const streak_error = 0.2

// How wrong the backdrop may be, in the detector's square.
fn Backdrop.error(self) -> Patch {
  @streaks.scaled(streak_error).plus(neighbor_error(@neighbors.cropped(@streaks.radius)))
}

pub data Verdict {
  // The star to measure, which a cosmic ray may have drawn the spot away from. A spike has none.
  target: Target?,
  // The pixels around the spot that have thin light, in either picture.
  thin: List<(Int, Int)>,
}

// A change that's nearer to one of the `rivals` than to this spot is left to that one.
pub fn Verdict.new(
  spot: Spot,
  rivals: [Spot],
  backdrop: Backdrop,
  pair: Pair,
  change: Difference,
  detector: Detector,
) -> Verdict {
  hits = Hits(spot, backdrop.neighbors, pair, change, detector)
  Verdict {
    target: star_under(spot, rivals, hits, backdrop, pair, change, detector),
    thin: hits.offsets().map(((dx, dy)) => (spot.x + dx, spot.y + dy)),
  }
}

fn star_under(
  spot: Spot,
  rivals: [Spot],
  hits: Hits,
  backdrop: Backdrop,
  pair: Pair,
  change: Difference,
  detector: Detector,
) -> Target? {
  foreign = hits.light.plus(backdrop.streaks)
  is_suspect = may_have_made(hits.light, spot, pair, change, detector)

  // Beside a bright change, even a ray that misses a spot can make one out of that change's wings.
  is_hemmed_in = not hits.light.is_blank() and not backdrop.neighbors.is_blank()
  if not (is_suspect or is_hemmed_in) { return Target { spot, foreign } }

  square = Square(spot, hits, backdrop, pair, change, detector)
  if not is_suspect and square.has_light_of(spot, pair, change, detector) {
    return Target { spot, foreign }
  }

  Remnant { x, y, flux } = try square.remnant(rivals, pair, change, detector)
  Target { spot: Spot { ..spot, x_offset: F64(x), y_offset: F64(y), flux }, foreign }
}

// Thin light may have made a spot that owes it this much of its rough flux.
const min_thin_share = 1.0 / 3.0

// It also bends a glow's fit, which leaves a dip beside it. A spot that's this significant can be
// judged again without any risk of losing a real change.
const min_dip = 9.0

fn may_have_made(
  thin: Patch,
  spot: Spot,
  pair: Pair,
  change: Difference,
  detector: Detector,
) -> Bool {
  bell = Patch.gaussian(detector.bell().radius, detector.sigma, spot.x_offset, spot.y_offset)
  weights = Aperture(pair, change, bell, spot.x, spot.y).weights
  core = thin.cropped(bell.radius)
  weights.dot(core) * bell.sum() / weights.dot(weights) / spot.flux >= min_thin_share
    or spot.significance >= min_dip and core.sum() / spot.flux <= -1.0
}

// The difference around the pixel (x, y), without its thin light or its backdrop.
data Square {
  x: Int,
  y: Int,
  hits: Hits,
  backdrop: Backdrop,
  // What's left, which is NaN where it's masked.
  rest: Patch,
  // Each pixel's rise above the median, and the variance that it adds to a smooth sum. Both are 0
  // where the mask or the exposure's thin light hides it.
  rises: Patch,
  variance: Patch,
}

fn Square.new(
  spot: Spot,
  hits: Hits,
  backdrop: Backdrop,
  pair: Pair,
  change: Difference,
  detector: Detector,
) -> Square {
  (x, y, radius) = (spot.x, spot.y, hits.rest.radius)
  rest = hits.rest.less(backdrop.streaks)
  level = median(rest.known())
  excess = least_excess(rest.map(light => light - level), x, y, pair, change, detector)
  gain = detector.kernel.at(x, y).sum()

  // The reference's thin light takes its own noise with it, and leaves that of the pixels around.
  around = Patch.filled_by(2, (dx, dy) => {
    if pair.is_good(x + dx, y + dy) {
      pair.reference.variance_at(x + dx, y + dy)
    } else {
      F64.nan()
    }
  })

  usual = median(around.known())
  variance = Patch.filled_by(radius, (dx, dy) => {
    if rest.at(dx, dy).is_nan() or hits.exposure.at(dx, dy) != 0.0 { return 0.0 }
    old = if hits.reference.at(dx, dy) == 0.0 {
      pair.reference.variance_at(x + dx, y + dy)
    } else {
      usual
    }

    excess.exposure * pair.exposure.variance_at(x + dx, y + dy)
      + excess.reference * gain * gain * old
  })

  rises = Patch.filled_by(radius, (dx, dy) => {
    if variance.at(dx, dy) == 0.0 { 0.0 } else { rest.at(dx, dy) - level }
  })

  Square { x, y, hits, backdrop, rest, rises, variance }
}

// Half of a normal distribution's squares are under this.
const median_square = 0.455

// Pixels that have under this much of their stated variance show that it's overstated.
const max_overstated = 0.7

// Many cosmic rays can hide from the detector that the noise is overstated, and then a change under
// one would seem weaker than it is. So this also looks at the scatter of the `rises` around (x, y).
fn least_excess(
  rises: Patch,
  x: Int,
  y: Int,
  pair: Pair,
  change: Difference,
  detector: Detector,
) -> Factors {
  excess = detector.excess.at(pair, x, y)
  precision = unmasked(pair, change, x, y, rises.radius, at => F64(change.noise[at]).powi(-2))
  squares = rises.times(rises).times(precision).known()
  if squares.is_empty() { return excess }
  share = median(squares) / median_square
  if not (0.0 < share < max_overstated) { return excess }
  Factors { exposure: min(excess.exposure, share), reference: min(excess.reference, share) }
}

// A spot is a star's if this much of its rough flux is left, or this many standard deviations.
const min_own_share = 1.0 / 3.0
const min_own_contrast = 3.5

// Whether the square's own spot still shows.
fn Square.has_light_of(
  self,
  spot: Spot,
  pair: Pair,
  change: Difference,
  detector: Detector,
) -> Bool {
  bell = Patch.gaussian(detector.bell().radius, detector.sigma, spot.x_offset, spot.y_offset)
  aperture = Aperture(pair, change, bell, @x, @y)
  squares = aperture.weights.times(aperture.weights)
  signal = spot.flux.sign() * bell.dot(@rises.cropped(bell.radius))
  variance = squares.dot(@variance.cropped(bell.radius)) + @allowance(aperture, pair, detector)
  signal * bell.sum() / squares.sum() >= min_own_share * spot.flux.abs()
    or signal >= min_own_contrast * variance.sqrt()
}

// A change that's left at an offset in the square, and its rough flux.
data Remnant { x: Int, y: Int, flux: F64 }

// A remnant's flux has to be that of a change of this many standard deviations, which one of 10
// nearly always passes. A track through its core makes it less sure, and it then needs at least the
// second number by its own error.
const min_remnant = 6.3
const min_contrast = 4.6

// The strongest real change that's left, unless another spot stands for it.
fn Square.remnant(
  self,
  rivals: [Spot],
  pair: Pair,
  change: Difference,
  detector: Detector,
) -> Remnant? {
  bell = detector.bell()
  squares = bell.row(0).map(weight => weight * weight)
  signals = blur_both_ways(@rises, bell.row(0))
  variances = blur_both_ways(@variance, squares)
  contrasts = Patch.filled_by(signals.radius, (dx, dy) => {
    (signals.at(dx, dy).abs() / variances.at(dx, dy).sqrt()).max_ignoring_nan(0.0)
  })

  if contrasts.values.all(contrast => contrast < min_contrast) { return none }
  usable = blur_both_ways(@variance.map(variance => F64(Int(variance != 0.0))), squares)
  for (u, v) in peaks_in(contrasts, min_contrast).sorted_by(((u, v)) => -contrasts.at(u, v)) {
    if not @is_nearest(u, v, rivals) or @rest.at(u, v).is_nan() { continue }
    seen = usable.at(u, v) / bell.dot(bell)
    allowance = @allowance(Aperture(pair, change, bell, @x + u, @y + v), pair, detector)
    error = (variances.at(u, v) + seen * seen * allowance).sqrt()
    if signals.at(u, v).abs() < max(min_remnant * seen.sqrt(), min_contrast) * error { continue }
    return Remnant { x: u, y: v, flux: signals.at(u, v) * bell.sum() / usable.at(u, v) }
  }

  @remnant_on_glow(rivals, pair, change, detector)
}

// Whether no spot is nearer to an offset than the square's own.
fn Square.is_nearest(self, u: Int, v: Int, rivals: [Spot]) -> Bool {
  rivals.all(spot => (spot.x - @x - u).pow(2) + (spot.y - @y - v).pow(2) >= u * u + v * v)
}

// The variance that steady light and the backdrop may add to the signal of an aperture inside the
// square.
fn Square.allowance(self, aperture: Aperture, pair: Pair, detector: Detector) -> F64 {
  gained = @hits.exposure.padded(@backdrop.neighbors.radius).plus(@backdrop.neighbors)
  steady = aperture.above_sky((x, y) => {
    pair.exposure.pixel_at(x, y) - gained.at(x - @x, y - @y) - @rest.at(x - @x, y - @y)
  })

  unsure = @backdrop.error().around(aperture.x - @x, aperture.y - @y, aperture.weights.radius)
  (detector.tolerance * steady).powi(2)
    + aperture.weights.dot(unsure).powi(2)
    + @kernel_variance(aperture, pair, detector)
    + aperture.glow_variance(pair, detector.kernel)
    + aperture.halo(pair, detector, (x, y) => gained.at(x - @x, y - @y)).powi(2)
}

fn Square.kernel_variance(self, aperture: Aperture, pair: Pair, detector: Detector) -> F64 {
  Aperture { x, y, weights } = aperture
  reach = weights.radius + detector.kernel.radius
  starlight =
    starlight_around(pair, x, y, reach).less(@hits.reference.around(x - @x, y - @y, reach))
  aperture.kernel_variance_on(starlight, detector)
}

// The same search, once the glow of a galaxy or a bright star has been fitted.
fn Square.remnant_on_glow(
  self,
  rivals: [Spot],
  pair: Pair,
  change: Difference,
  detector: Detector,
) -> Remnant? {
  radius = @rises.radius
  known = @hits.light.plus(@backdrop.streaks).plus(@backdrop.neighbors.cropped(radius))
  left_out = LeftOut { difference: known, reference: @hits.reference }
  glow = try Glow(
    pair,
    change,
    detector,
    smooth_shapes(radius),
    @hits.exposure.plus(@backdrop.error()),
    @x,
    @y,
    left_out,
  )
  rest = @rest.map(light => if light.is_nan() { 0.0 } else { light })
  for lead in glow.leads(detector, min_remnant).sorted_by(lead => -lead.contrast) {
    (u, v) = (lead.x - @x, lead.y - @y)
    if not @is_nearest(u, v, rivals) { continue }
    star = Patch.moffat(radius, detector.sigma, F64(u), F64(v))
    (weights, glow_variance) = glow.weights_for(star.scaled(1.0 / star.sum()))
    variance = glow_variance
      + weights.times(weights).dot(@variance)
      + @kernel_variance(Aperture { x: @x, y: @y, weights }, pair, detector)
    flux = weights.dot(rest)
    if flux.abs() >= min_remnant * variance.sqrt() { return Remnant { x: u, y: v, flux } }
  }

  none
}
