// Measures the places on the caller's watch list, whether or not anything was found there.

import ./aperture { Aperture }
import ./change { Change }
import ./detector { Detector }
import ./difference { Difference }
import ./hits { Hits }
import ./neighbors { masked_light }
import ./patch { Patch, median }
import ./photometry { Light, Photometer }
import ./profile { Profile }
import ./spikes { max_stray }
import ./spots { Spot }
import ./stars { Stamp }
import ./thin { thin_margin }
import ./trails { Trail, trail_error, trail_light }
import ./veil { Veil, clear_sky }

// A place in the pictures. The middle of the first pixel is (0, 0).
pub data Place { x: F64, y: F64 }

// What the rest of the job has found. `stamps` are the fitted stars', and `changes` are the stars
// that have changed, with their whole light.
pub data Findings { stamps: List<Stamp>, changes: List<Change>, trails: List<Trail> }

// Whether the spot is a watched one, exactly at the place that has its number.
pub spec fn is_watching(spot: Spot, places: [Place]) -> Bool {
  spot.kind == :watched
    and spot.watch_number is some(number)
    and 0 <= number < places.size
    and places[number].x.round().to_int() == spot.x
    and places[number].y.round().to_int() == spot.y
    and identical(spot.x_offset, places[number].x - F64(spot.x))
    and identical(spot.y_offset, places[number].y - F64(spot.y))
}

pub spec fn is_rated(spot: Spot) -> Bool {
  identical(spot.significance, spot.flux.abs() / spot.flux_error)
}

spec fn is_sound(spot: Spot, places: [Place], difference: Difference) -> Bool {
  is_watching(spot, places) and is_rated(spot) and difference.is_unmasked(spot.x, spot.y)
}

// Whether the numbers rise, so that none comes twice.
pub spec fn are_in_order(watched: [Spot]) -> Bool {
  every at in 1..watched.size {
    (watched[at - 1].watch_number else 0) < (watched[at].watch_number else 0)
  }
}

// In a row of faint stars, each round leaves under a third of the light that they share.
const crowd_rounds = 2

// Returns a spot for each place that can be measured, in order.
pub fn measure_places(places: [Place], detector: Detector, findings: Findings) -> List<Spot> {
  claim every spot in result { is_sound(spot, places, detector.difference) }
  claim are_in_order(result)

  difference = detector.difference
  if places.is_empty() { return [] }
  Findings { stamps, trails, .. } = findings
  profile = Profile(difference.pair, stamps, detector.sigma) else return []
  photometer = Photometer(detector, stamps, profile) else return []
  veil = Veil(detector, trails, photometer.scatter)
  var watched = List<Spot>()
  for number, place in places {
    invariant every item in watched {
      is_sound(item, places, difference) and (item.watch_number else 0) < number
    }

    invariant are_in_order(watched)

    spot = unmeasured_spot(place, number, detector) else continue
    watched.push(measured(spot, [], photometer, veil, detector, findings) else continue)
  }

  // Places that are close take each other's light off, even if it's too faint to be listed.
  for _ in 0..crowd_rounds {
    invariant every item in watched { is_sound(item, places, difference) }
    invariant are_in_order(watched)

    crowd = Crowd(watched, findings.changes, detector)
    watched = watched.map(spot => {
      faint = crowd.beside(spot.change())
      if faint.is_empty() { return spot }
      measured(spot, faint, photometer, veil, detector, findings) else spot
    })
  }

  watched
}

// The place's spot, with no light yet. There's none unless its nearest pixel is an unmasked one.
fn unmeasured_spot(place: Place, number: Int, detector: Detector) -> Spot? {
  (x, y) = (try place.x.round().to_int(), try place.y.round().to_int())
  if not detector.difference.is_unmasked(x, y) { return none }
  Spot {
    x,
    y,
    x_offset: place.x - F64(x),
    y_offset: place.y - F64(y),
    flux: 0.0,
    significance: 0.0,
    is_near_mask: Aperture(detector.difference, detector.bell(), x, y).weights.values.has(0.0),
    flux_error: 0.0,
    kind: :watched,
    watch_number: number,
  }
}

// The fitted light of a change, and that of a trail, may be off by this much, if each pixel is
// taken to be off in the worst way.
const star_misfit = 0.007
const trail_misfit = 0.03

// Gives a spot its light, without that of spikes, trails and other changes, whether those are
// listed, saturated or `faint`, and without what a cloud has done. A listed change that's under
// `max_stray` pixels away is the place's own. Only wild pixels leave no answer.
fn measured(
  spot: Spot,
  faint: [Change],
  photometer: Photometer,
  veil: Veil,
  detector: Detector,
  findings: Findings,
) -> Spot? {
  claim if result is some(lit) {
    is_rated(lit) and identical(lit, Spot {
      ..spot,
      flux: lit.flux,
      flux_error: lit.flux_error,
      significance: lit.significance,
    })
  }

  Findings { changes, trails, .. } = findings
  (own, radius) = (spot.change(), detector.square_radius())
  neighbors = changes.filter(star => {
    star.steps_to(spot.x, spot.y) <= 2 * radius and star.distance_to(own) >= max_stray
  })

  masked = masked_light(own, radius + thin_margin, photometer.profile, detector)
  wide = photometer.with_stars(masked, own, neighbors + faint)
  beside = wide.cropped(radius)
  streaks = trail_light(trails, spot.x, spot.y, radius)
  (shade, shade_error) = shade_around(spot, radius, veil, detector.difference)
  others = Hits(own, wide, detector).light.plus(streaks).plus(beside).plus(shade)
  Light { flux, error } = try photometer.measure(detector, own, others)

  // What's left of those is nothing to a star that's listed, but may outshine a faint one.
  unsure = beside
    .map(level => star_misfit * level.abs())
    .plus(trail_error(trails, spot.x, spot.y, radius, trail_misfit))
    .plus(shade_error)
  flux_error = error.hypot(try photometer.worst_error(detector.difference, own, unsure))
  Spot { ..spot, flux, flux_error, significance: flux.abs() / flux_error }
}

// What a cloud has added to the steady light around a spot, and how wrong that may be.
fn shade_around(spot: Spot, radius: Size, veil: Veil, difference: Difference) -> (Patch, Patch) {
  shade = veil.shade_at(spot.x, spot.y)
  if shade == clear_sky { return (Patch.blank(radius), Patch.blank(radius)) }
  steady = difference.steady_around(spot.x, spot.y, radius)
  sky = median(steady.known())
  light = steady.map(level => if level.is_nan() { 0.0 } else { level - sky })
  (light.scaled(shade.change), light.scaled(shade.error))
}

// Two stars can be told apart if they're this many times their Gaussian width from each other.
const min_spacing = 3.0

// The watched places that stand for light of their own, so that none is taken off twice. Each is
// `spacing` from the others and from the listed changes. A cell is `reach` pixels each way.
type Crowd { spacing: F64, reach: Size, cells: Map<(Int, Int), List<Change>> }

fn Crowd.new(watched: [Spot], changes: [Change], detector: Detector) -> Crowd {
  (spacing, reach) = (min_spacing * detector.sigma, 3 * detector.bell().radius)
  var crowd = Crowd { spacing, reach, cells: Map() }
  for spot in watched {
    // Beside the mask, a flux may rest on too few pixels to say what lies around them.
    if spot.is_near_mask { continue }
    own = spot.change()
    if crowd.around(own).any(other => crowd.are_blended(own, other)) { continue }
    if changes.any(star => crowd.are_blended(own, star)) { continue }
    crowd.cells.get_or_insert((own.x / reach, own.y / reach), []).push(own)
  }

  crowd
}

fn Crowd.are_blended(self, one: Change, other: Change) -> Bool { one.distance_to(other) < @spacing }

// Those that reach a place's square, and aren't its own light.
fn Crowd.beside(self, own: Change) -> List<Change> {
  @around(own).filter(other => not @are_blended(own, other))
}

fn Crowd.around(self, own: Change) -> List<Change> {
  var near = List<Change>()
  for v in -1..=1 {
    for u in -1..=1 {
      near.extend(@cells.get((own.x / @reach + u, own.y / @reach + v)) else continue)
    }
  }

  near.filter(other => other.steps_to(own.x, own.y) <= @reach)
}
