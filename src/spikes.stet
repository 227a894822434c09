// Tells a spike from a star, by what's left of a spot once the thin light has been taken out.

import ./aperture { Aperture }
import ./change { Change }
import ./detector { Detector }
import ./difference { Difference }
import ./excess { Factors }
import ./glow { Glow, LeftOut, smooth_shapes }
import ./hits { Hits, neighbor_error }
import ./image { Image, Pair }
import ./kernel { blur_both_ways }
import ./patch { Patch, median, median_square, vertex }
import ./photometry { Target }
import ./spots { Spot }
import ./thin { thin_margin }
import ./trails { streak_error }
import ./wings { halo_reach, starlight_around }

// The smooth light around a spot that's known to be something else's. That of the trails covers the
// detector's square. That of the changes beside it reaches as much further as halos do.
pub data Backdrop { streaks: Patch, neighbors: Patch }

pub fn backdrop_radius(detector: Detector) -> Size {
  detector.square_radius() + max(halo_reach(detector.kernel.radius), thin_margin)
}

// How wrong the backdrop may be, in the detector's square.
fn Backdrop.error(self) -> Patch {
  @streaks.scaled(streak_error).plus(neighbor_error(@neighbors.cropped(@streaks.radius)))
}

pub type Finding =
  // The star to measure, which a cosmic ray may have drawn the spot away from.
  | star(Target)
  | spike
  // A spike that may have swallowed the spot of a change at this place.
  | spike_beside(Spot)

pub data Verdict { finding: Finding, has_ray: Bool }

// A change that's nearer to one of the `rivals` than to this spot is left to that one.
pub fn Verdict.new(spot: Spot, rivals: [Spot], backdrop: Backdrop, detector: Detector) -> Verdict {
  hits = Hits(spot.change(), backdrop.neighbors, detector)
  Verdict {
    finding: look_under(spot, rivals, hits, backdrop, detector),
    has_ray: has_ray(spot, hits, detector.difference),
  }
}

// Noise often gives a square two thin pixels. A ray has this many times a pixel's noise in all.
const min_ray = 15.0

fn has_ray(spot: Spot, hits: Hits, difference: Difference) -> Bool {
  noise = difference.noise_at(spot.x, spot.y)
  hits.light.values.sum(light => light.abs()) >= min_ray * noise
}

fn look_under(
  spot: Spot,
  rivals: [Spot],
  hits: Hits,
  backdrop: Backdrop,
  detector: Detector,
) -> Finding {
  foreign = hits.light.plus(backdrop.streaks)
  is_suspect = may_have_made(hits.light, spot, detector)

  // Beside a bright change, even a ray that misses a spot can make one out of that change's wings.
  is_hemmed_in = has_ray(spot, hits, detector.difference) and not backdrop.neighbors.is_blank()
  if not (is_suspect or is_hemmed_in) { return :star(Target(spot, foreign)) }

  remains = Remains(spot, hits, backdrop, detector)
  if not is_suspect and remains.has_light_of(spot, detector) { return :star(Target(spot, foreign)) }

  remnant = remains.remnant(rivals, detector)
    else return :spike_beside(remains.far_lead(rivals, detector) else return :spike)

  (u, v) = (remnant.x - spot.x, remnant.y - spot.y)
  if is_apart(u, v, hits) { return :spike_beside(remnant) }
  change = Change { x: spot.x, y: spot.y, x_offset: F64(u), y_offset: F64(v), flux: remnant.flux }
  :star(Target { change, rough_error: spot.flux_error, foreign })
}

// A spot stands for a change that's under this many pixels from it.
pub const max_stray = 3.5

// So it does for one that's under this many from its ray. That's 6, less the error of its place.
const max_miss = 5.0

// Whether a change at this offset is clear of the spot and of its ray.
fn is_apart(u: Int, v: Int, hits: Hits) -> Bool {
  F64(u).hypot(F64(v)) >= max_stray
    and hits.offsets().all(((dx, dy)) => F64(dx - u).hypot(F64(dy - v)) >= max_miss)
}

// A change whose own spot a ray had swallowed, with a new one to list it by.
pub data Uncovered { spot: Spot, target: Target }

// Looks again around a `lead`, and returns the change that's there.
pub fn uncover(lead: Spot, backdrop: Backdrop, detector: Detector) -> Uncovered? {
  if not detector.difference.is_unmasked(lead.x, lead.y) { return none }
  hits = Hits(lead.change(), backdrop.neighbors, detector)
  spot = try Remains(lead, hits, backdrop, detector).remnant([], detector)
  if spot.steps_to(lead.x, lead.y) > 1 { return none }
  foreign = hits.light.plus(backdrop.streaks)
  centered =
    foreign.padded(foreign.radius + 1).around(spot.x - lead.x, spot.y - lead.y, foreign.radius)
  Uncovered { spot, target: Target(spot, centered) }
}

// Thin light may have made a spot that owes it this much of its rough flux.
const min_thin_share = 1.0 / 3.0

// It also bends a glow's fit, which leaves a dip beside it. A spot that's this significant can be
// judged again without any risk of losing a real change.
const min_dip = 9.0

fn may_have_made(thin: Patch, spot: Spot, detector: Detector) -> Bool {
  bell = Patch.gaussian(detector.bell().radius, detector.sigma, spot.x_offset, spot.y_offset)
  weights = Aperture(detector.difference, bell, spot.x, spot.y).weights
  core = thin.cropped(bell.radius)
  weights.dot(core) * bell.sum() / weights.dot(weights) / spot.flux >= min_thin_share
    or spot.significance >= min_dip and core.sum() / spot.flux <= -1.0
}

// The difference around the pixel (x, y), without its thin light or its backdrop.
data Remains {
  x: Int,
  y: Int,
  hits: Hits,
  backdrop: Backdrop,
  // What's left, which is NaN where it's masked.
  rest: Patch,
  // Each pixel's rise above the median, and the variance that it adds to a smooth sum. Both are 0
  // where the mask or the exposure's thin light hides it.
  rises: Patch,
  variance: Patch,
}

fn Remains.new(spot: Spot, hits: Hits, backdrop: Backdrop, detector: Detector) -> Remains {
  pair = detector.difference.pair
  (x, y, radius) = (spot.x, spot.y, hits.rest.radius)
  rest = hits.rest.less(backdrop.streaks)
  level = median(rest.known())
  excess = least_excess(rest.map(light => light - level), x, y, detector)
  gain = detector.gain_at(x, y)

  // A shared track, or the reference's thin light, takes its own noise with it.
  (usual_new, usual_old) = (
    variance_around(pair.exposure, hits.shared_tracks, x, y, pair),
    variance_around(pair.reference, hits.reference, x, y, pair),
  )
  variance = Patch.filled_by(radius, (dx, dy) => {
    is_on_track = hits.shared_tracks.at(dx, dy) != 0.0
    if rest.at(dx, dy).is_nan() or hits.exposure.at(dx, dy) != 0.0 and not is_on_track {
      return 0.0
    }

    new = if is_on_track { usual_new } else { pair.exposure.variance_at(x + dx, y + dy) }
    old = if hits.reference.at(dx, dy) == 0.0 {
      pair.reference.variance_at(x + dx, y + dy)
    } else {
      usual_old
    }

    excess.exposure * new + excess.reference * gain * gain * old
  })

  rises = Patch.filled_by(radius, (dx, dy) => {
    if variance.at(dx, dy) == 0.0 { 0.0 } else { rest.at(dx, dy) - level }
  })

  Remains { x, y, hits, backdrop, rest, rises, variance }
}

// A picture's usual variance around the unmasked pixel (x, y), where it has no `hits` if it can be.
fn variance_around(picture: Image, hits: Patch, x: Int, y: Int, pair: Pair) -> F64 {
  (_, around) = pair.picture_around(picture, x, y, 2)
  clear =
    around.plus(hits.cropped(2).map(light => if light == 0.0 { 0.0 } else { F64.nan() })).known()
  median(if clear.is_empty() { around.known() } else { clear })
}

// Pixels that have under this much of their stated variance show that it's overstated.
const max_overstated = 0.7

// Many cosmic rays can hide from the detector that the noise is overstated, and then a change under
// one would seem weaker than it is. So this also looks at the scatter of the `rises` around (x, y).
fn least_excess(rises: Patch, x: Int, y: Int, detector: Detector) -> Factors {
  excess = detector.excess_at(x, y)
  precision = detector.difference.noise_around(x, y, rises.radius).map(noise => noise.powi(-2))
  squares = rises.times(rises).times(precision).known()
  if squares.is_empty() { return excess }
  share = median(squares) / median_square
  if not (0.0 < share < max_overstated) { return excess }
  Factors { exposure: min(excess.exposure, share), reference: min(excess.reference, share) }
}

// A spot is a star's if this much of its rough flux is left, or this many standard deviations.
const min_own_share = 1.0 / 3.0
const min_own_contrast = 3.5

// Whether the square's own spot still shows.
fn Remains.has_light_of(self, spot: Spot, detector: Detector) -> Bool {
  bell = Patch.gaussian(detector.bell().radius, detector.sigma, spot.x_offset, spot.y_offset)
  aperture = Aperture(detector.difference, bell, @x, @y)
  squares = aperture.weights.times(aperture.weights)
  signal = spot.flux.sign() * bell.dot(@rises.cropped(bell.radius))
  variance = squares.dot(@variance.cropped(bell.radius)) + @allowance(aperture, detector)
  signal * bell.sum() / squares.sum() >= min_own_share * spot.flux.abs()
    or signal >= min_own_contrast * variance.sqrt()
}

// A change that's left at an offset in the square, with its rough flux.
fn Remains.spot_at(self, u: Int, v: Int, flux: F64, significance: F64) -> Spot {
  Spot {
    x: @x + u,
    y: @y + v,
    x_offset: 0.0,
    y_offset: 0.0,
    flux,
    significance,
    is_near_mask: @rest.sum().is_nan(),
    flux_error: flux.abs() / significance,
  }
}

// A star's sum at each offset, its variance, and the one over the other's root.
data Sums { signals: Patch, variances: Patch, contrasts: Patch }

// They're narrower than the `rises` by the bell's radius.
fn Sums.new(rises: Patch, variance: Patch, bell: Patch) -> Sums {
  signals = blur_both_ways(rises, bell.row(0))
  variances = blur_both_ways(variance, bell.row(0).map(weight => weight * weight))
  contrasts = Patch.filled_by(signals.radius, (dx, dy) => {
    (signals.at(dx, dy).abs() / variances.at(dx, dy).sqrt()).max_ignoring_nan(0.0)
  })

  Sums { signals, variances, contrasts }
}

// A remnant's flux has to be that of a change of this many standard deviations, which one of 10
// nearly always passes. A track through its core makes it less sure, and it then needs at least the
// second number by its own error.
const min_remnant = 6.3
const min_contrast = 4.6

// The strongest real change that's left, unless another spot stands for it.
fn Remains.remnant(self, rivals: [Spot], detector: Detector) -> Spot? {
  bell = detector.bell()
  Sums { signals, variances, contrasts } = Sums(@rises, @variance, bell)
  if contrasts.values.all(contrast => contrast < min_contrast) { return none }
  squares = bell.row(0).map(weight => weight * weight)
  usable = blur_both_ways(@variance.map(variance => F64(Int(variance != 0.0))), squares)
  for (u, v) in contrasts.peaks(min_contrast).sorted_by(((u, v)) => -contrasts.at(u, v)) {
    if not @may_claim(u, v, rivals) or @rest.at(u, v).is_nan() { continue }
    seen = usable.at(u, v) / bell.dot(bell)
    allowance = @allowance(Aperture(detector.difference, bell, @x + u, @y + v), detector)
    error = (variances.at(u, v) + seen * seen * allowance).sqrt()
    if signals.at(u, v).abs() < max(min_remnant * seen.sqrt(), min_contrast) * error { continue }
    flux = signals.at(u, v) * bell.sum() / usable.at(u, v)
    return Spot {
      ..@spot_at(u, v, flux, signals.at(u, v).abs() / error),
      x_offset: vertex(contrasts.at(u - 1, v), contrasts.at(u, v), contrasts.at(u + 1, v)),
      y_offset: vertex(contrasts.at(u, v - 1), contrasts.at(u, v), contrasts.at(u, v + 1)),
    }
  }

  @remnant_on_glow(rivals, detector)
}

// A bright track's spot can lie far along it from a change that it has hit. This is the strongest
// peak that's too near the square's edge for `remnant` to judge.
fn Remains.far_lead(self, rivals: [Spot], detector: Detector) -> Spot? {
  bell = detector.bell()
  reach = @rises.radius + bell.radius
  Sums { signals, contrasts, .. } = Sums(@rises.padded(reach), @variance.padded(reach), bell)
  (u, v) = try contrasts.peaks(min_remnant)
    .filter(((dx, dy)) => max(dx.abs(), dy.abs()) >= bell.radius and @may_claim(dx, dy, rivals))
    .max_by(((dx, dy)) => contrasts.at(dx, dy))
  @spot_at(u, v, signals.at(u, v) * bell.sum() / bell.dot(bell), contrasts.at(u, v))
}

// Whether a change at an offset is this spot's to stand for, or is one that no spot stands for.
fn Remains.may_claim(self, u: Int, v: Int, rivals: [Spot]) -> Bool {
  @is_nearest(u, v, rivals)
    or is_apart(u, v, @hits)
      and rivals.all(spot => F64(spot.x - @x - u).hypot(F64(spot.y - @y - v)) >= max_stray)
}

// Whether no spot is nearer to an offset than the square's own.
fn Remains.is_nearest(self, u: Int, v: Int, rivals: [Spot]) -> Bool {
  rivals.all(spot => (spot.x - @x - u).pow(2) + (spot.y - @y - v).pow(2) >= u * u + v * v)
}

// The variance that steady light and the backdrop may add to the signal of an aperture inside the
// square.
fn Remains.allowance(self, aperture: Aperture, detector: Detector) -> F64 {
  gained = @hits.exposure.padded(@backdrop.neighbors.radius).plus(@backdrop.neighbors)
  steady = aperture.above_sky((x, y) => {
    detector.difference.pair.exposure.pixel_at(x, y)
      - gained.at(x - @x, y - @y)
      - @rest.at(x - @x, y - @y)
  })

  unsure = @backdrop.error().around(aperture.x - @x, aperture.y - @y, aperture.weights.radius)
  (detector.tolerance * steady).powi(2)
    + aperture.weights.dot(unsure).powi(2)
    + @kernel_variance(aperture, detector)
    + aperture.glow_variance(detector)
    + aperture.halo(detector, (x, y) => gained.at(x - @x, y - @y)).powi(2)
}

fn Remains.kernel_variance(self, aperture: Aperture, detector: Detector) -> F64 {
  Aperture { x, y, weights } = aperture
  reach = weights.radius + detector.kernel.radius
  starlight = starlight_around(detector.difference.pair, x, y, reach)
    .less(@hits.reference.around(x - @x, y - @y, reach))
  aperture.kernel_variance_on(starlight, detector)
}

// The same search, once the glow of a galaxy or a bright star has been fitted.
fn Remains.remnant_on_glow(self, rivals: [Spot], detector: Detector) -> Spot? {
  radius = @rises.radius
  known = @hits.light.plus(@backdrop.streaks).plus(@backdrop.neighbors.cropped(radius))
  left_out = LeftOut { difference: known, reference: @hits.reference }
  glow = try Glow(
    detector,
    smooth_shapes(radius),
    @hits.exposure.plus(@backdrop.error()),
    @x,
    @y,
    left_out,
  )
  rest = @rest.known_or_zero()
  for lead in glow.leads(detector, min_remnant).sorted_by(lead => -lead.contrast) {
    (u, v) = (lead.x - @x, lead.y - @y)
    if not @is_nearest(u, v, rivals) { continue }
    star = Patch.moffat(radius, detector.sigma, F64(u), F64(v))
    (weights, glow_variance) = glow.weights_for(star.scaled(1.0 / star.sum()))
    variance = glow_variance
      + weights.times(weights).dot(@variance)
      + @kernel_variance(Aperture { x: @x, y: @y, weights }, detector)
    flux = weights.dot(rest)
    if glow.is_borrowed(star, flux / star.sum(), u, v) { continue }
    if flux.abs() >= min_remnant * variance.sqrt() {
      return @spot_at(u, v, flux, flux.abs() / variance.sqrt())
    }
  }

  none
}
