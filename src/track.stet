// Finds a cosmic ray's straight track, whose light is shared between the pixels that it passes. It
// may be two or three pixels wide, so no one pixel shows that it's thin, but its whole length does.

import ./kernel { blur_both_ways }
import ./least_squares { Equations, add_scaled, half_weight_deviation, mixture_of }
import ./patch { Patch, median, median_square, whole_pixels }
import ./profile { sky_shapes }
import ./stars { min_star_sigma }

// A square seldom has more than this many.
const max_tracks = 2

// The tracks' light in each pixel, which is 0 in most. `picture` is NaN where it isn't known, and
// its stars have the Gaussian width `sigma`. `thin` is the light that's one pixel wide, and a track
// that has no other is left to that.
pub fn shared_track_light(picture: Patch, variance: Patch, thin: Patch, sigma: F64) -> Patch {
  var light = Patch.blank(picture.radius)
  known = picture.known()
  if sigma < min_star_sigma or known.is_empty() { return light }
  sky = median(known)
  var rises = picture.map(level => level - sky)
  for _ in 0..max_tracks {
    chain = best_chain(rises, variance, sigma) else break
    found = fitted_light(chain, rises, variance, thin, sigma) else break
    (light, rises) = (light.plus(found), rises.less(found))
  }

  light
}

// Two pixels side by side that stand further above their flanks than a star's would. It's `step`
// pixels along the way that its track runs, and `strength` is in standard deviations.
data Crest { step: Int, x: F64, y: F64, light: F64, strength: F64 }

// A crest's light is this many standard deviations.
const min_crest = 3.0

// A star may be this many times as steep as a typical one.
const max_steepness = 1.15

// No crest counts for more than this, or a hot pixel would decide.
const max_strength = 3.0

// The crests of tracks that run across the patch, or else down it, in order.
fn crests_in(rises: Patch, variance: Patch, sigma: F64, runs_down: Bool) -> List<Crest> {
  steepness = max_steepness * sigma.powi(-2).exp()
  (forward, sideways) = if runs_down { (rises.side(), 1) } else { (1, rises.side()) }
  var crests = List<Crest>()
  for step in 0..rises.side() {
    for across in 1..rises.side() - 2 {
      at = step * forward + across * sideways
      (first, second) = (rises.values[at], rises.values[at + sideways])
      (light, squares) = (first + second, variance.values[at] + variance.values[at + sideways])
      if not (light > 0.0 and light * light > min_crest * min_crest * squares) { continue }
      (before, after) = (rises.values[at - sideways], rises.values[at + 2 * sideways])
      if not (first > after and second >= before) { continue }
      strength =
        (light - steepness * (before + after).abs()) / (steepness.hypot(1.0) * squares.sqrt())
      if not (strength > 0.0) { continue }
      (u, v) = (F64(step - rises.radius), F64(across - rises.radius) + second / light)
      (x, y) = if runs_down { (v, u) } else { (u, v) }
      crests.push(Crest { step, x, y, light, strength: min(strength, max_strength) })
    }
  }

  crests
}

// Noise may hide this many of a track's crests in a row.
const max_missing = 2

// A track has this many crests, and their strengths add up to the second number.
const min_crests = 4
const min_chain = 5.0

// The strongest run of crests that may be one track.
fn best_chain(rises: Patch, variance: Patch, sigma: F64) -> List<Crest>? {
  var chains = List<List<Crest>>()
  for runs_down in [false, true] {
    start = chains.size
    for crest in crests_in(rises, variance, sigma, runs_down) {
      earlier = chains[start..]
          .filter(chain => chain[chain.size - 1].leads_to(crest))
          .max_by(strength_of)
        else []
      chains.push(earlier + [crest])
    }
  }

  copy try chains
    .filter(chain => chain.size >= min_crests and strength_of(chain) >= min_chain)
    .max_by(strength_of)
}

fn strength_of(chain: [Crest]) -> F64 { chain.sum(crest => crest.strength) }

// Its track runs more along the steps than across them, give or take half a pixel.
fn Crest.leads_to(self, next: Crest) -> Bool {
  steps = next.step - @step
  1 <= steps <= max_missing + 1
    and max((next.x - @x).abs(), (next.y - @y).abs()) <= F64(steps) + 0.5
}

// An even track, with the x and y of each end in turn, and the smooth light that's `under` it. Its
// light in a pixel may be off by the fraction `misfit`.
data Track { ends: List<F64>, light: F64, under: Patch, misfit: F64 }

// The fit starts by trusting the track's pixels this little, and never trusts them more than the
// second number.
const first_misfit = 0.5
const least_misfit = 0.03

// A crest with under this much of the usual light is noise, or the track's last bit.
const min_crest_share = 0.4

// The first guess runs along the crests' line.
fn Track.new(chain: [Crest], radius: Size) -> Track? {
  usual = median(chain.map(crest => crest.light))
  crests = chain.filter(crest => crest.light >= min_crest_share * usual)
  var across = Equations(2), down = Equations(2)
  for Crest { step, x, y, .. } in crests {
    across.observe([1.0, F64(step)], x, 1.0)
    down.observe([1.0, F64(step)], y, 1.0)
  }

  [x, dx] = try across.solve() else return none
  [y, dy] = try down.solve() else return none
  (first, last) = (F64(crests[0].step) - 0.5, F64(crests[crests.size - 1].step) + 0.5)
  Track {
    ends: [x + first * dx, y + first * dy, x + last * dx, y + last * dy],
    light: usual / dx.hypot(dy),
    under: Patch.blank(radius),
    misfit: first_misfit,
  }
}

const fit_rounds = 6

// A star is fitted under the track if it's this many standard deviations, since anything in doubt
// is a star.
const min_star = 3.0

// A track has to stand this many from a streak that's as wide as a star.
const min_thinness = 5.0

// Fits a track to the chain and a star under it, and returns the light that's the track's.
fn fitted_light(
  chain: [Crest],
  picture: Patch,
  variance: Patch,
  thin: Patch,
  sigma: F64,
) -> Patch? {
  var track = try Track(chain, picture.radius)
  square = Square { pixels: picture.known_or_zero(), variance, sigma }

  for round in 0..fit_rounds { track = try track.refitted(square, round == fit_rounds - 1) }

  // A fit that's no better than the first guess has taken something else, such as a star's core.
  if not (track.misfit < first_misfit) { return none }
  if not (track.is_thin(square) and track.is_shared(square, thin)) { return none }

  // Where the track's own light is unsure, what's left is only that of the fit under it.
  (shape, misses) = (shape_of(track.ends, picture.radius), track.misses(square))
  precision = track.precision(square)
  usual = median(variance.known())
  Patch {
    radius: picture.radius,
    values: List.filled_by(shape.values.size, at => {
      if shape.values[at] == 0.0 or precision.values[at] == 0.0 { return 0.0 }
      track.light * shape.values[at]
        + max(1.0 - usual * precision.values[at], 0.0) * misses.values[at]
    }),
  }
}

// The pixels are 0 where the variance is NaN.
data Square { pixels: Patch, variance: Patch, sigma: F64 }

// A track is drawn as this many points.
const point_count = 200

// A track whose light is 1 for each pixel of its length.
fn shape_of(ends: [F64], radius: Size) -> Patch {
  (dx, dy) = (ends[2] - ends[0], ends[3] - ends[1])
  light = dx.hypot(dy) / F64(point_count)
  var shape = Patch.blank(radius)
  for point in 0..point_count {
    share = (F64(point) + 0.5) / F64(point_count)
    (x, y) = (ends[0] + share * dx, ends[1] + share * dy)
    left = x.floor().to_int(-radius - 1, radius) else continue
    top = y.floor().to_int(-radius - 1, radius) else continue
    for v in max(top, -radius)..=min(top + 1, radius) {
      for u in max(left, -radius)..=min(left + 1, radius) {
        nearness = (1.0 - (F64(u) - x).abs()) * (1.0 - (F64(v) - y).abs())
        shape.set(u, v, shape.at(u, v) + light * nearness)
      }
    }
  }

  shape
}

fn Square.bell(self) -> List<F64> { Patch.gaussian(whole_pixels(3.0 * @sigma), @sigma).row(0) }

// The sum around each pixel, with these weights each way.
fn smoothed(patch: Patch, weights: [F64]) -> Patch {
  blur_both_ways(patch.padded(patch.radius + weights.size / 2), weights)
}

fn Track.misses(self, square: Square) -> Patch {
  square.pixels.less(@under).less(shape_of(@ends, @under.radius), @light)
}

// A pixel with under this share of the track's light is at its edge, and is less sure.
const edge_share = 0.3

// No star has quite the fitted shape, and may be off by this much in each pixel.
const star_misfit = 0.05

// One over the variance of each pixel that's within a star's reach of the track, and 0 elsewhere.
fn Track.precision(self, square: Square) -> Patch {
  (shape, misses) = (shape_of(@ends, @under.radius), @misses(square))
  reach = smoothed(shape, square.bell())
  Patch {
    radius: shape.radius,
    values: List.filled_by(shape.values.size, at => {
      if reach.values[at] == 0.0 { return 0.0 }
      share = max(shape.values[at], (edge_share * shape.values[at]).sqrt())
      total = square.variance.values[at]
        + (@misfit * @light * share).powi(2)
        + (star_misfit * @under.values[at]).powi(2)
        + (misses.values[at] / half_weight_deviation).powi(2)
      (1.0 / total).max_ignoring_nan(0.0)
    }),
  }
}

// The sky's level and slopes, and then the star that best fits what the track leaves.
fn Track.smooth_shapes(self, square: Square, precision: Patch) -> (List<Patch>, List<Patch>) {
  (radius, bell) = (precision.radius, square.bell())
  rest = square.pixels.less(shape_of(@ends, radius), @light)
  signals = smoothed(rest.times(precision), bell)
  weights = smoothed(precision, bell.map(weight => weight * weight))
  best = List
      .filled_by(rest.values.size, at => at)
      .filter(at => precision.values[at] > 0.0)
      .max_by(at => signals.values[at].powi(2) / weights.values[at])
    else 0
  (x, y) = (best % rest.side() - radius, best / rest.side() - radius)
  star = Patch.moffat(radius, square.sigma, F64(x), F64(y))
  height = signals.values[best] / weights.values[best]
  details = List.filled_by(3, kind => Patch.filled_by(radius, (dx, dy) => {
    (u, v) = (F64(dx - x) / square.sigma, F64(dy - y) / square.sigma)
    height * star.at(dx, dy) * [0.4 * u, 0.4 * v, 0.05 * (u * u + v * v)][kind]
  }))

  (sky_shapes(radius)[..3] + [star], details)
}

// The equations for a mixture of some free shapes, and then of others whose amounts are about 1.
fn mixture_with(free: [Patch], held: [Patch], light: Patch, precision: Patch) -> Equations {
  var equations = mixture_of(free + held, light, precision)
  for at in free.size..free.size + held.size { equations.matrix[at][at] += 1.0 }
  equations
}

// How many standard deviations one of the amounts is.
fn deviation_of(equations: Equations, at: Int) -> F64? {
  factor = try equations.factor()
  factor.solve(equations.target)[at] / factor.inverse_row(at)[at].sqrt()
}

// An end is moved by this much, to see what that does.
const nudge = 0.05

fn Track.refitted(self, square: Square, is_last: Bool) -> Track? {
  radius = @under.radius
  (shape, precision) = (shape_of(@ends, radius), @precision(square))
  moves = List.filled_by(@ends.size, moved => {
    ends = List.filled_by(@ends.size, at => @ends[at] + if at == moved { nudge } else { 0.0 })
    shape_of(ends, radius).less(shape).scaled(@light / nudge)
  })

  var (smooth, details) = @smooth_shapes(square, precision)
  var equations = mixture_with([shape] + smooth, details + moves, square.pixels, precision)
  if is_last and (try deviation_of(equations, smooth.size)).abs() < min_star {
    smooth.truncate(smooth.size - 1)
    details.clear()
    equations = mixture_with([shape] + smooth, moves, square.pixels, precision)
  }

  amounts = try equations.solve()
  var under = Patch.blank(radius)
  for at, part in smooth + details { add_scaled(edit under.values, part.values, amounts[1 + at]) }
  steps = amounts.last_items(@ends.size)
  track = Track {
    ends: List.filled_by(@ends.size, at => @ends[at] + steps[at].clamp(-1.0, 1.0)),
    light: amounts[0],
    under,
    misfit: @misfit,
  }

  if not (track.light > 0.0) { return none }
  Track { ..track, misfit: try track.scatter(square) }
}

// The fraction by which the track's own pixels miss the fit, beyond their noise.
fn Track.scatter(self, square: Square) -> F64? {
  (shape, misses) = (shape_of(@ends, @under.radius), @misses(square))
  squares = List
    .filled_by(shape.values.size, at => at)
    .filter(at => shape.values[at] > edge_share and not square.variance.values[at].is_nan())
    .map(at => {
      (misses.values[at].powi(2) / median_square - square.variance.values[at])
        / (@light * shape.values[at]).powi(2)
    })

  if squares.is_empty() { return none }
  median(squares).clamp(least_misfit.powi(2), first_misfit.powi(2)).sqrt()
}

// A shorter track could be the core of a faint star.
const min_length = 4.5

// Whether the track shows even beside a wide streak.
fn Track.is_thin(self, square: Square) -> Bool {
  if not ((@ends[2] - @ends[0]).hypot(@ends[3] - @ends[1]) >= min_length) { return false }
  (shape, precision) = (shape_of(@ends, @under.radius), @precision(square))
  (smooth, details) = @smooth_shapes(square, precision)
  free = [shape, smoothed(shape, square.bell())] + smooth
  (deviation_of(mixture_with(free, details, square.pixels, precision), 0) else 0.0) >= min_thinness
}

// One that's drawn in whole pixels misses the fit by more than this, unless it runs along them.
const max_shared_misfit = 0.15

// Otherwise it's shared if the pixels that aren't thin have this much of the light that they would,
// and that's this many standard deviations.
const min_shared = 0.5
const min_sharing = 2.5

fn Track.is_shared(self, square: Square, thin: Patch) -> Bool {
  if @misfit <= max_shared_misfit { return true }
  is_wide = thin.map(level => F64(Int(level == 0.0))).padded(@under.radius)
  shape = shape_of(@ends, @under.radius).times(is_wide)
  variance = square.variance.plus(@under.map(level => (star_misfit * level).powi(2)))
  weights = shape.times(variance.map(total => (1.0 / total).max_ignoring_nan(0.0)))
  (signal, strength) =
    (weights.dot(square.pixels.less(@under.map(level => max(level, 0.0)))), weights.dot(shape))
  signal > max(min_shared * @light * strength, min_sharing * strength.sqrt())
}
