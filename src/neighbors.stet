// Fits the changes beside a spot or a watched place, so that their light can be taken off it.

import ./change { Change }
import ./detector { Detector }
import ./difference { Difference }
import ./image { Pair }
import ./least_squares { add_scaled, half_weight_deviation, mixture_of }
import ./patch { Patch }
import ./photometry { Target }
import ./profile { Moffat, Profile }
import ./spikes { max_stray }
import ./spots { Spot }

// A change whose place and flux have been fitted, and the shape that a star has there.
pub data Neighbor { change: Change, shape: Moffat }

// A ray across a star can split it into two spots, and then both stand for it.
pub fn Neighbor.stands_for(self, spot: Spot) -> Bool {
  spot.change().distance_to(@change) < max_stray
}

// A target's own place and flux won't do, since a ray beside it pulls them its way.
pub fn Neighbor.new(
  target: Target,
  others: [Neighbor],
  profile: Profile?,
  difference: Difference,
) -> Neighbor? {
  fit_neighbor(target.change, target.foreign, others, try profile, difference)
}

const centering_rounds = 4

// A star is within this many pixels of the middle of those that it saturates.
const max_centering_error = 1.2

// A change that saturates has no spot, but its wings reach past the mask. This fits one in the
// middle of the bad pixels that are nearest to `near`, if their mask reaches its square.
pub fn masked_neighbor(
  near: Change,
  others: [Neighbor],
  profile: Profile?,
  detector: Detector,
) -> Neighbor? {
  difference = detector.difference
  radius = detector.square_radius()
  var (x, y) = try bad_pixels(difference.pair, near.x, near.y, radius + detector.kernel.radius)
    .min_by(((u, v)) => (u - near.x).pow(2) + (v - near.y).pow(2))
  for _ in 0..centering_rounds {
    bad = bad_pixels(difference.pair, x, y, radius)
    if bad.is_empty() { return none }
    (x, y) = (
      (2 * bad.sum(pixel => pixel.0) / bad.size + 1) / 2,
      (2 * bad.sum(pixel => pixel.1) / bad.size + 1) / 2,
    )
  }

  foreign = Patch.blank(near.steps_to(x, y) + radius)
  guess = Change { x, y, flux: 0.0 }
  star = try fit_neighbor(guess, foreign, others, try profile, difference)

  // Around a steady star, the fit has no wings to follow, and drifts toward any change outside.
  if star.change.distance_to(guess) < max_centering_error { star } else { none }
}

// That change's light, out to `radius` from the pixel of `near`.
pub fn masked_light(near: Change, radius: Size, profile: Profile, detector: Detector) -> Patch {
  star = masked_neighbor(near, [], profile, detector) else return Patch.blank(radius)
  neighbor_light([star], near.x, near.y, radius)
}

// Those in the field that are up to `radius` steps from (x, y).
fn bad_pixels(pair: Pair, x: Int, y: Int, radius: Size) -> List<(Int, Int)> {
  var bad = List<(Int, Int)>()
  for v in max(y - radius, 0)..min(y + radius + 1, pair.height) {
    for u in max(x - radius, 0)..min(x + radius + 1, pair.width) {
      if not pair.is_good(u, v) { bad.push((u, v)) }
    }
  }

  bad
}

const fit_rounds = 6

// What was taken off a pixel may be wrong by this much.
const foreign_error = 0.2

// The first guess may be this many pixels from its star.
const max_shift = 3.0

// Fits the square that the `foreign` light covers, around the guess's pixel. Returns none if no
// star is there.
fn fit_neighbor(
  guess: Change,
  foreign: Patch,
  others: [Neighbor],
  profile: Profile,
  difference: Difference,
) -> Neighbor? {
  (x, y, radius) = (guess.x, guess.y, foreign.radius)
  known = foreign.plus(neighbor_light(others, x, y, radius))
  light = difference.pixels_around(x, y, radius).less(known).known_or_zero()
  variance = difference.noise_around(x, y, radius)
    .map(noise => noise.powi(2))
    .plus(known.map(level => (foreign_error * level).powi(2)))

  shape = profile.shape_at(x, y)
  (first_x, first_y) = guess.place()
  var star_x = first_x, star_y = first_y, flux = guess.flux
  for _ in 0..fit_rounds {
    model = shape.model(radius, star_x - F64(x), star_y - F64(y))
    misses = light.less(model.light, flux).scaled(1.0 / half_weight_deviation)
    precision =
      variance.plus(misses.times(misses)).map(total => (1.0 / total).max_ignoring_nan(0.0))
    shapes: List<Patch> = [model.light, model.shifts[0], model.shifts[1], light.map(_ => 1.0)]
    amounts = try mixture_of(shapes, light, precision).solve()
    flux = amounts[0]
    star_x += amounts[1] / flux
    star_y += amounts[2] / flux
    if not ((star_x - first_x).hypot(star_y - first_y) < max_shift) { return none }
  }

  Neighbor { change: try Change.at(star_x, star_y, flux), shape }
}

// The neighbors' light around (x, y).
pub fn neighbor_light(neighbors: [Neighbor], x: Int, y: Int, radius: Size) -> Patch {
  var light = Patch.blank(radius)
  for Neighbor { change, shape } in neighbors {
    (star_x, star_y) = change.place()
    star = shape.light(radius, star_x - F64(x), star_y - F64(y))
    add_scaled(edit light.values, star.values, change.flux)
  }

  light
}
