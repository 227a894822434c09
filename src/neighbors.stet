// Judges each spot with the light of the real changes beside it taken off. Left on, their wings
// would pass for a star under a spike.

import ./aperture { Aperture }
import ./change { Change }
import ./detector { Detector }
import ./difference { Difference }
import ./image { Pair }
import ./least_squares { add_scaled, half_weight_deviation, mixture_of }
import ./patch { Patch }
import ./photometry { Target }
import ./profile { Moffat, Profile }
import ./spikes { Backdrop, Finding, Uncovered, Verdict, backdrop_radius, max_stray, uncover }
import ./spots { Spot }
import ./trails { Trail, trail_light }

pub data Judgment {
  // The star to measure for each spot. A spike has none, and nor has a piece of a trail.
  targets: List<Target?>,
  // The changes whose own spots a ray has swallowed.
  uncovered: List<Uncovered>,
}

// Only wild pixels leave no `profile`.
pub fn judge_spots(
  spots: [Spot],
  trails: [Trail],
  profile: Profile?,
  detector: Detector,
) -> Judgment {
  difference = detector.difference
  (radius, reach) = (detector.square_radius(), backdrop_radius(detector))
  is_piece = spots.map(spot => trails.any(trail => trail.has(spot)))

  // A first look at each spot by itself shows which are the brightest changes.
  verdicts = List.filled_by(spots.size, at => {
    if is_piece[at] { return Verdict { finding: :spike, has_ray: false } }
    Verdict(spots[at], spots, backdrop_of(spots[at], trails, [], detector), detector)
  })

  sizes = verdicts.map(verdict => brightness(verdict.finding, difference, detector.sigma))
  indexes = List.filled_by(spots.size, at => at).filter(at => not is_piece[at])
  near = spots.map(spot => indexes.filter(other => spots[other].steps_to(spot.x, spot.y) <= reach))

  // Thin light may be hidden on the slope of a brighter change that's in the same square.
  is_in_doubt = List.filled_by(spots.size, at => {
    verdicts[at].has_ray or near[at].any(other => {
      sizes[other] > sizes[at] and spots[other].steps_to(spots[at].x, spots[at].y) <= radius
    })
  })

  var targets: List<Target?> = List.filled(spots.size, none), uncovered = List<Uncovered>()
  var fitted = List.filled(spots.size, List<Neighbor>())
  for at in indexes.sorted_by(at => -sizes[at]) {
    spot = spots[at]
    rivals = near[at].filter(other => fitted[other].is_empty()).map(other => spots[other])
    var beside = near[at].flat_map(other => fitted[other]), finding = verdicts[at].finding
    if verdicts[at].has_ray and finding is not :spike {
      if masked_neighbor(spot.change(), beside, profile, detector) is some(star) {
        beside.push(star)
      }
    }

    if is_in_doubt[at]
        and not beside.is_empty()
        and not beside.any(neighbor => neighbor.stands_for(spot)) {
      backdrop = backdrop_of(spot, trails, beside, detector)
      finding = Verdict(spot, rivals, backdrop, detector).finding
    }

    if finding is :spike_beside(lead) and not trails.any(trail => trail.has(lead)) {
      star = uncover(lead, backdrop_of(lead, trails, beside, detector), detector) else continue
      uncovered.push(star)
      fitted[at].push(Neighbor(star.target, beside, profile, difference) else continue)

      // The ray may have hit a fainter change too.
      beside.extend(fitted[at])
      backdrop = backdrop_of(spot, trails, beside, detector)
      finding = Verdict(spot, rivals, backdrop, detector).finding
    }

    :star(target) = finding else continue
    targets[at] = target
    if near[at].any(other => other != at and is_in_doubt[other] and sizes[other] <= sizes[at]) {
      fitted[at].push(Neighbor(target, beside, profile, difference) else continue)
    }
  }

  Judgment { targets, uncovered }
}

// Roughly the size of the change that was found. A spot's own flux won't do, since a glow's fit can
// give one on a star's wings more than that star has.
fn brightness(finding: Finding, difference: Difference, sigma: F64) -> F64 {
  match finding {
    :spike => 0.0
    :spike_beside(lead) => lead.flux.abs()
    :star(Target { change, foreign, .. }) => {
      bell = Patch.gaussian(foreign.radius, sigma, change.x_offset, change.y_offset)
      aperture = Aperture(difference, bell, change.x, change.y)
      signal = aperture.signal(difference) - aperture.weights.dot(foreign)
      signal.abs() * bell.sum() / aperture.weights.dot(bell)
    }
  }
}

fn backdrop_of(spot: Spot, trails: [Trail], neighbors: [Neighbor], detector: Detector) -> Backdrop {
  Backdrop {
    streaks: trail_light(trails, spot.x, spot.y, detector.square_radius()),
    neighbors: neighbor_light(neighbors, spot.x, spot.y, backdrop_radius(detector)),
  }
}

// A change whose place and flux have been fitted, and the shape that a star has there.
data Neighbor { change: Change, shape: Moffat }

// A ray across a star can split it into two spots, and then both stand for it.
fn Neighbor.stands_for(self, spot: Spot) -> Bool { spot.change().distance_to(@change) < max_stray }

// A target's own place and flux won't do, since a ray beside it pulls them its way.
fn Neighbor.new(
  target: Target,
  others: [Neighbor],
  profile: Profile?,
  difference: Difference,
) -> Neighbor? {
  fit_neighbor(target.change, target.foreign, others, try profile, difference)
}

const centering_rounds = 4

// A star is within this many pixels of the middle of those that it saturates.
const max_centering_error = 1.2

// A change that saturates has no spot, but its wings reach past the mask. This fits one in the
// middle of the bad pixels that are nearest to `near`, if their mask reaches its square.
fn masked_neighbor(
  near: Change,
  others: [Neighbor],
  profile: Profile?,
  detector: Detector,
) -> Neighbor? {
  difference = detector.difference
  radius = detector.square_radius()
  var (x, y) = try bad_pixels(difference.pair, near.x, near.y, radius + detector.kernel.radius)
    .min_by(((u, v)) => (u - near.x).pow(2) + (v - near.y).pow(2))
  for _ in 0..centering_rounds {
    bad = bad_pixels(difference.pair, x, y, radius)
    if bad.is_empty() { return none }
    (x, y) = (
      (2 * bad.sum(pixel => pixel.0) / bad.size + 1) / 2,
      (2 * bad.sum(pixel => pixel.1) / bad.size + 1) / 2,
    )
  }

  foreign = Patch.blank(near.steps_to(x, y) + radius)
  guess = Change { x, y, flux: 0.0 }
  star = try fit_neighbor(guess, foreign, others, try profile, difference)

  // Around a steady star, the fit has no wings to follow, and drifts toward any change outside.
  if star.change.distance_to(guess) < max_centering_error { star } else { none }
}

// That change's light, out to `radius` from the pixel of `near`.
pub fn masked_light(near: Change, radius: Size, profile: Profile, detector: Detector) -> Patch {
  star = masked_neighbor(near, [], profile, detector) else return Patch.blank(radius)
  neighbor_light([star], near.x, near.y, radius)
}

// Those in the field that are up to `radius` steps from (x, y).
fn bad_pixels(pair: Pair, x: Int, y: Int, radius: Size) -> List<(Int, Int)> {
  var bad = List<(Int, Int)>()
  for v in max(y - radius, 0)..min(y + radius + 1, pair.height) {
    for u in max(x - radius, 0)..min(x + radius + 1, pair.width) {
      if not pair.is_good(u, v) { bad.push((u, v)) }
    }
  }

  bad
}

const fit_rounds = 6

// What was taken off a pixel may be wrong by this much.
const foreign_error = 0.2

// The first guess may be this many pixels from its star.
const max_shift = 3.0

// Fits the square that the `foreign` light covers, around the guess's pixel. Returns none if no
// star is there.
fn fit_neighbor(
  guess: Change,
  foreign: Patch,
  others: [Neighbor],
  profile: Profile,
  difference: Difference,
) -> Neighbor? {
  (x, y, radius) = (guess.x, guess.y, foreign.radius)
  known = foreign.plus(neighbor_light(others, x, y, radius))
  light = difference.pixels_around(x, y, radius).less(known).known_or_zero()
  variance = difference.noise_around(x, y, radius)
    .map(noise => noise.powi(2))
    .plus(known.map(level => (foreign_error * level).powi(2)))

  shape = profile.shape_at(x, y)
  (first_x, first_y) = guess.place()
  var star_x = first_x, star_y = first_y, flux = guess.flux
  for _ in 0..fit_rounds {
    model = shape.model(radius, star_x - F64(x), star_y - F64(y))
    misses = light.less(model.light, flux).scaled(1.0 / half_weight_deviation)
    precision =
      variance.plus(misses.times(misses)).map(total => (1.0 / total).max_ignoring_nan(0.0))
    shapes: List<Patch> = [model.light, model.shifts[0], model.shifts[1], light.map(_ => 1.0)]
    amounts = try mixture_of(shapes, light, precision).solve()
    flux = amounts[0]
    star_x += amounts[1] / flux
    star_y += amounts[2] / flux
    if not ((star_x - first_x).hypot(star_y - first_y) < max_shift) { return none }
  }

  Neighbor { change: try Change.at(star_x, star_y, flux), shape }
}

// The neighbors' light around (x, y).
fn neighbor_light(neighbors: [Neighbor], x: Int, y: Int, radius: Size) -> Patch {
  var light = Patch.blank(radius)
  for Neighbor { change, shape } in neighbors {
    (star_x, star_y) = change.place()
    star = shape.light(radius, star_x - F64(x), star_y - F64(y))
    add_scaled(edit light.values, star.values, change.flux)
  }

  light
}
