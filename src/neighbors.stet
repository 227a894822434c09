// Judges each spot with the light of the real changes beside it taken off. Left on, their wings
// would pass for a star under a spike.

import ./aperture { Aperture }
import ./detector { Detector }
import ./difference { Difference }
import ./image { Pair }
import ./least_squares { add_scaled, half_weight_deviation, mixture_of }
import ./patch { Patch }
import ./photometry { Target }
import ./profile { Moffat, Profile }
import ./spikes { Backdrop, Finding, Verdict, backdrop_radius, max_stray, uncover }
import ./spots { Spot }
import ./trails { Trail, trail_light }

pub data Judgment {
  // The star to measure for each spot. A spike has none, and nor has a piece of a trail.
  targets: List<Target?>,
  // The changes whose own spots a ray has swallowed.
  uncovered: List<Target>,
}

// Only wild pixels leave no `profile`.
pub fn judge_spots(
  spots: [Spot],
  trails: [Trail],
  profile: Profile?,
  detector: Detector,
) -> Judgment {
  difference = detector.difference
  (radius, reach) = (detector.square_radius(), backdrop_radius(detector))
  is_piece = spots.map(spot => trails.any(trail => trail.has(spot)))

  // A first look at each spot by itself shows which are the brightest changes.
  verdicts = List.filled_by(spots.size, at => {
    if is_piece[at] { return Verdict { finding: :spike, has_ray: false } }
    Verdict(spots[at], spots, backdrop_of(spots[at], trails, [], detector), detector)
  })

  sizes = verdicts.map(verdict => brightness(verdict.finding, difference, detector.sigma))
  indexes = List.filled_by(spots.size, at => at).filter(at => not is_piece[at])
  near = spots.map(spot => indexes.filter(other => spots[other].steps_to(spot.x, spot.y) <= reach))

  // Thin light may be hidden on the slope of a brighter change that's in the same square.
  is_in_doubt = List.filled_by(spots.size, at => {
    verdicts[at].has_ray or near[at].any(other => {
      sizes[other] > sizes[at] and spots[other].steps_to(spots[at].x, spots[at].y) <= radius
    })
  })

  var targets: List<Target?> = List.filled(spots.size, none), uncovered = List<Target>()
  var fitted = List.filled(spots.size, List<Neighbor>())
  for at in indexes.sorted_by(at => -sizes[at]) {
    spot = spots[at]
    rivals = near[at].filter(other => fitted[other].is_empty()).map(other => spots[other])
    var beside = near[at].flat_map(other => fitted[other]), finding = verdicts[at].finding
    if verdicts[at].has_ray and finding is not :spike {
      if masked_neighbor(spot, beside, profile, detector) is some(star) { beside.push(star) }
    }

    if is_in_doubt[at] and not beside.is_empty() and not beside.any(star => star.has(spot)) {
      backdrop = backdrop_of(spot, trails, beside, detector)
      finding = Verdict(spot, rivals, backdrop, detector).finding
    }

    if finding is :spike_beside(lead) and not trails.any(trail => trail.has(lead)) {
      star = uncover(lead, backdrop_of(lead, trails, beside, detector), detector) else continue
      uncovered.push(star)
      fitted[at].push(Neighbor(star, beside, profile, difference) else continue)

      // The ray may have hit a fainter change too.
      beside.extend(fitted[at])
      backdrop = backdrop_of(spot, trails, beside, detector)
      finding = Verdict(spot, rivals, backdrop, detector).finding
    }

    :star(target) = finding else continue
    targets[at] = target
    if near[at].any(other => other != at and is_in_doubt[other] and sizes[other] <= sizes[at]) {
      fitted[at].push(Neighbor(target, beside, profile, difference) else continue)
    }
  }

  Judgment { targets, uncovered }
}

// Roughly the size of the change that was found. A spot's own flux won't do, since a glow's fit can
// give one on a star's wings more than that star has.
fn brightness(finding: Finding, difference: Difference, sigma: F64) -> F64 {
  match finding {
    :spike => 0.0
    :spike_beside(lead) => lead.flux.abs()
    :star(Target { spot, foreign }) => {
      bell = Patch.gaussian(foreign.radius, sigma, spot.x_offset, spot.y_offset)
      aperture = Aperture(difference, bell, spot.x, spot.y)
      signal = aperture.signal(difference) - aperture.weights.dot(foreign)
      signal.abs() * bell.sum() / aperture.weights.dot(bell)
    }
  }
}

fn backdrop_of(spot: Spot, trails: [Trail], neighbors: [Neighbor], detector: Detector) -> Backdrop {
  Backdrop {
    streaks: trail_light(trails, spot.x, spot.y, detector.square_radius()),
    neighbors: light_of(neighbors, spot.x, spot.y, backdrop_radius(detector)),
  }
}

// A star's exact place, and the light that it has gained.
data Neighbor { x: F64, y: F64, flux: F64, shape: Moffat }

// A ray across a star can split it into two spots, and then both stand for it.
fn Neighbor.has(self, spot: Spot) -> Bool {
  (x, y) = spot.place()
  (x - @x).hypot(y - @y) < max_stray
}

// A spot's own place and flux won't do, since a ray beside it pulls them its way.
fn Neighbor.new(
  target: Target,
  others: [Neighbor],
  profile: Profile?,
  difference: Difference,
) -> Neighbor? {
  Target { spot, foreign } = target
  shape = (try profile).shape_at(spot.x, spot.y)
  Neighbor { x: spot.place().0, y: spot.place().1, flux: spot.flux, shape }.refitted(
    spot.x, spot.y, foreign, others, difference,
  )
}

const centering_rounds = 4

// A star is within this many pixels of the middle of those that it saturates.
const max_centering_error = 1.2

// A change that saturates has no spot, but its wings reach past the mask. This fits one in the
// middle of the bad pixels that are nearest to a spot, if their mask reaches the spot's square.
fn masked_neighbor(
  spot: Spot,
  others: [Neighbor],
  profile: Profile?,
  detector: Detector,
) -> Neighbor? {
  difference = detector.difference
  radius = detector.square_radius()
  var (x, y) = try bad_pixels(difference.pair, spot.x, spot.y, radius + detector.kernel.radius)
    .min_by(((u, v)) => (u - spot.x).pow(2) + (v - spot.y).pow(2))
  for _ in 0..centering_rounds {
    bad = bad_pixels(difference.pair, x, y, radius)
    if bad.is_empty() { return none }
    (x, y) = (
      (2 * bad.sum(pixel => pixel.0) / bad.size + 1) / 2,
      (2 * bad.sum(pixel => pixel.1) / bad.size + 1) / 2,
    )
  }

  foreign = Patch.blank(spot.steps_to(x, y) + radius)
  guess = Neighbor { x: F64(x), y: F64(y), flux: 0.0, shape: (try profile).shape_at(x, y) }
  star = try guess.refitted(x, y, foreign, others, difference)

  // Around a steady star, the fit has no wings to follow, and drifts toward any change outside.
  if (star.x - guess.x).hypot(star.y - guess.y) < max_centering_error { star } else { none }
}

// That change's light, out to `radius` from the spot's pixel.
pub fn masked_light(spot: Spot, radius: Size, profile: Profile, detector: Detector) -> Patch {
  star = masked_neighbor(spot, [], profile, detector) else return Patch.blank(radius)
  light_of([star], spot.x, spot.y, radius)
}

// Those in the field that are up to `radius` steps from (x, y).
fn bad_pixels(pair: Pair, x: Int, y: Int, radius: Size) -> List<(Int, Int)> {
  var bad = List<(Int, Int)>()
  for v in max(y - radius, 0)..min(y + radius + 1, pair.height) {
    for u in max(x - radius, 0)..min(x + radius + 1, pair.width) {
      if not pair.is_good(u, v) { bad.push((u, v)) }
    }
  }

  bad
}

const fit_rounds = 6

// What was taken off a pixel may be wrong by this much.
const foreign_error = 0.2

// The first guess may be this many pixels from its star.
const max_shift = 3.0

// Fits the square that the `foreign` light covers, around (x, y). Returns none if no star is there.
fn Neighbor.refitted(
  self,
  x: Int,
  y: Int,
  foreign: Patch,
  others: [Neighbor],
  difference: Difference,
) -> Neighbor? {
  radius = foreign.radius
  known = foreign.plus(light_of(others, x, y, radius))
  light = difference.pixels_around(x, y, radius).less(known).known_or_zero()
  variance = difference.noise_around(x, y, radius)
    .map(noise => noise.powi(2))
    .plus(known.map(level => (foreign_error * level).powi(2)))

  var star = self
  for _ in 0..fit_rounds {
    model = star.shape.model(radius, star.x - F64(x), star.y - F64(y))
    misses = light.less(model.light, star.flux).scaled(1.0 / half_weight_deviation)
    precision =
      variance.plus(misses.times(misses)).map(total => (1.0 / total).max_ignoring_nan(0.0))
    shapes: List<Patch> = [model.light, model.shifts[0], model.shifts[1], light.map(_ => 1.0)]
    amounts = try mixture_of(shapes, light, precision).solve()
    star.flux = amounts[0]
    star.x += amounts[1] / star.flux
    star.y += amounts[2] / star.flux
    if not ((star.x - @x).hypot(star.y - @y) < max_shift) { return none }
  }

  star
}

// The neighbors' light around (x, y).
fn light_of(neighbors: [Neighbor], x: Int, y: Int, radius: Size) -> Patch {
  var light = Patch.blank(radius)
  for star in neighbors {
    shape = star.shape.light(radius, star.x - F64(x), star.y - F64(y))
    add_scaled(edit light.values, shape.values, star.flux)
  }

  light
}
