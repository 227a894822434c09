// Measures the places on the caller's watch list, whether or not anything was found there.

import ./aperture { Aperture, Detector, is_unmasked }
import ./difference { Difference }
import ./hits { Hits }
import ./image { Pair }
import ./patch { Patch }
import ./photometry { Light, Photometer }
import ./profile { Profile }
import ./spikes { max_stray }
import ./spots { Spot }
import ./stars { Stamp }
import ./thin { thin_margin }
import ./trails { Trail, trail_light }

// A place in the pictures. The middle of the first pixel is (0, 0).
pub data Place { x: F64, y: F64 }

// What the rest of the job has found. `stamps` are the fitted stars', and `changes` are the stars
// that have changed, with their whole light.
pub data Findings {
  detector: Detector,
  stamps: List<Stamp>,
  changes: List<Spot>,
  trails: List<Trail>,
}

// Returns a spot for each place that can be measured, in order.
pub fn measure_places(
  places: [Place],
  pair: Pair,
  change: Difference,
  findings: Findings,
) -> List<Spot> {
  if places.is_empty() { return [] }
  Findings { detector, stamps, .. } = findings
  profile = Profile(pair, stamps, detector.sigma) else return []
  photometer = Photometer(pair, change, detector, stamps, profile) else return []
  var watched = List<Spot>()
  for number, place in places {
    spot = unmeasured_spot(place, number, pair, change, detector) else continue
    watched.push(measured(spot, photometer, pair, change, findings) else continue)
  }

  watched
}

// The place's spot, with no light yet. There's none unless its nearest pixel is an unmasked one.
fn unmeasured_spot(
  place: Place,
  number: Int,
  pair: Pair,
  change: Difference,
  detector: Detector,
) -> Spot? {
  (x, y) = (try place.x.round().to_int(), try place.y.round().to_int())
  if not is_unmasked(change.mask, pair, x, y) { return none }
  Spot {
    x,
    y,
    x_offset: place.x - F64(x),
    y_offset: place.y - F64(y),
    flux: 0.0,
    significance: 0.0,
    is_near_mask: Aperture(pair, change, detector.bell(), x, y).weights.values.has(0.0),
    flux_error: 0.0,
    kind: :watched,
    watch_number: number,
  }
}

// The fitted light of a change, and that of a trail, may be off by this much, if each pixel is
// taken to be off in the worst way.
const star_misfit = 0.007
const trail_misfit = 0.03

// Gives a spot its light, without that of spikes, trails and other changes. A change that's under
// `max_stray` pixels away is the place's own. Only wild pixels leave no answer.
fn measured(
  spot: Spot,
  photometer: Photometer,
  pair: Pair,
  change: Difference,
  findings: Findings,
) -> Spot? {
  Findings { detector, changes, trails, .. } = findings
  radius = detector.square_radius()
  neighbors = changes.filter(star => {
    star.steps_to(spot.x, spot.y) <= 2 * radius and distance(star, spot) >= max_stray
  })

  wide = photometer.with_stars(Patch.blank(radius + thin_margin), spot, neighbors)
  beside = wide.cropped(radius)
  streaks = trail_light(trails, spot.x, spot.y, radius, detector.sigma)
  others = Hits(spot, wide, pair, change, detector).light.plus(streaks).plus(beside)
  Light { flux, error } = try photometer.measure(pair, change, detector, spot, others)

  // What's left of those is nothing to a star that's listed, but may outshine a faint one.
  unsure = beside.map(level => star_misfit * level.abs()).plus(streaks.scaled(trail_misfit))
  flux_error = error.hypot(try photometer.worst_error(pair, change, spot, unsure))
  Spot { ..spot, flux, flux_error, significance: flux.abs() / flux_error }
}

fn distance(one: Spot, other: Spot) -> F64 {
  ((x1, y1), (x2, y2)) = (one.place(), other.place())
  (x1 - x2).hypot(y1 - y2)
}
