// Judges each spot with the light of the real changes beside it taken off. Left on, their wings
// would pass for a star under a spike.

import ./aperture { Detector }
import ./difference { Difference }
import ./hits { unmasked }
import ./image { Pair }
import ./least_squares { add_scaled }
import ./patch { Patch }
import ./photometry { Target }
import ./profile { Profile, mixture_of }
import ./spikes { Backdrop, Verdict, backdrop_radius }
import ./spots { Spot }
import ./trails { Trail, trail_light }

// Returns a verdict for each spot. A piece of a trail has no star under it. Only wild pixels leave
// no `profile`.
pub fn judge_spots(
  spots: [Spot],
  trails: [Trail],
  profile: Profile?,
  pair: Pair,
  change: Difference,
  detector: Detector,
) -> List<Verdict> {
  (radius, reach) = (detector.square_radius(), backdrop_radius(detector))
  is_piece = spots.map(spot => trails.any(trail => trail.has(spot)))

  // A first look at each spot by itself shows which are the brightest changes.
  var verdicts = List.filled_by(spots.size, at => {
    if is_piece[at] { return Verdict { target: none, thin: [] } }
    streaks = trail_light(trails, spots[at].x, spots[at].y, radius, detector.sigma)
    backdrop = Backdrop { streaks, neighbors: Patch.blank(reach) }
    Verdict(spots[at], spots, backdrop, pair, change, detector)
  })

  shape = profile else return verdicts
  indexes = List.filled_by(spots.size, at => at).filter(at => not is_piece[at])
  near = spots.map(spot => indexes.filter(other => spots[other].steps_to(spot.x, spot.y) <= reach))

  // Thin light may be hidden on the slope of a change that's in the same square.
  is_in_doubt = List.filled_by(spots.size, at => {
    not verdicts[at].thin.is_empty()
      or near[at].count(other => spots[other].steps_to(spots[at].x, spots[at].y) <= radius) > 1
  })

  var fitted: List<Neighbor?> = List.filled(spots.size, none)
  for at in indexes.sorted_by(at => -(verdicts[at].target?.spot.flux else 0.0).abs()) {
    (spot, brighter) = (spots[at], near[at].filter_map(other => fitted[other]))
    if is_in_doubt[at] and not brighter.is_empty() and not brighter.any(star => star.has(spot)) {
      backdrop = Backdrop {
        streaks: trail_light(trails, spot.x, spot.y, radius, detector.sigma),
        neighbors: light_of(brighter, shape, spot.x, spot.y, reach),
      }

      rivals = near[at].filter(other => fitted[other] is none).map(other => spots[other])
      verdicts[at] = Verdict(spot, rivals, backdrop, pair, change, detector)
    }

    if verdicts[at].target is some(target) and near[at].any(other => is_in_doubt[other]) {
      fitted[at] = Neighbor(target, brighter, shape, pair, change)
    }
  }

  verdicts
}

// A star's exact place, and the light that it has gained.
data Neighbor { x: F64, y: F64, flux: F64 }

// A ray across a star can split it into two spots, each up to this many pixels from it.
const max_split = 3.5

fn Neighbor.has(self, spot: Spot) -> Bool {
  (x, y) = spot.place()
  (x - @x).hypot(y - @y) < max_split
}

const fit_rounds = 4

// What was taken off a pixel may be wrong by this much.
const foreign_error = 0.2

// A ray may have drawn a spot this many pixels from its star.
const max_shift = 3.0

// A spot's own place and flux won't do, since a ray beside it pulls them its way. Returns none if
// there's no star there.
fn Neighbor.new(
  target: Target,
  others: [Neighbor],
  profile: Profile,
  pair: Pair,
  change: Difference,
) -> Neighbor? {
  Target { spot, foreign } = target
  (x, y, radius) = (spot.x, spot.y, foreign.radius)
  known = foreign.plus(light_of(others, profile, x, y, radius))
  light = unmasked(pair, change, x, y, radius, at => F64(change.pixels[at]))
    .less(known)
    .map(level => if level.is_nan() { 0.0 } else { level })
  precision = unmasked(pair, change, x, y, radius, at => F64(change.noise[at]).powi(2))
    .plus(known.map(level => (foreign_error * level).powi(2)))
    .map(variance => (1.0 / variance).max_ignoring_nan(0.0))

  var u = spot.x_offset, v = spot.y_offset, flux = 0.0
  for _ in 0..fit_rounds {
    model = profile.model_at(x, y, radius, u, v)
    shapes: List<Patch> = [model.light, model.shifts[0], model.shifts[1], light.map(_ => 1.0)]
    amounts = try mixture_of(shapes, light, precision).solve()
    (u, v, flux) = (u + amounts[1] / amounts[0], v + amounts[2] / amounts[0], amounts[0])
    if not ((u - spot.x_offset).hypot(v - spot.y_offset) < max_shift) { return none }
  }

  Neighbor { x: F64(x) + u, y: F64(y) + v, flux }
}

// The neighbors' light around (x, y).
fn light_of(neighbors: [Neighbor], profile: Profile, x: Int, y: Int, radius: Size) -> Patch {
  var light = Patch.blank(radius)
  for star in neighbors {
    shape = profile.light_at(x, y, radius, star.x - F64(x), star.y - F64(y))
    add_scaled(edit light.values, shape.values, star.flux)
  }

  light
}
