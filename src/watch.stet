// Measures the places on the caller's watch list, whether or not anything was found there.

import ./aperture { Aperture, Detector, is_unmasked }
import ./difference { Difference }
import ./image { Pair }
import ./patch { Patch }
import ./photometry { Light, Photometer }
import ./profile { Profile }
import ./spots { Spot }
import ./stars { Stamp }

// A place in the pictures. The middle of the first pixel is (0, 0).
pub data Place { x: F64, y: F64 }

// Returns a spot for each place that can be measured, in order. `stamps` are the fitted stars'.
pub fn measure_places(
  places: [Place],
  pair: Pair,
  change: Difference,
  detector: Detector,
  stamps: [Stamp],
) -> List<Spot> {
  if places.is_empty() { return [] }
  profile = Profile(pair, stamps, detector.sigma) else return []
  photometer = Photometer(pair, change, detector, stamps, profile) else return []
  var watched = List<Spot>()
  for number, place in places {
    spot = unmeasured_spot(place, number, pair, change, detector) else continue
    Light { flux, error } = photometer.measure(
      pair,
      change,
      detector,
      spot,
      Patch.blank(detector.square_radius()),
    ) else continue
    watched.push(Spot { ..spot, flux, flux_error: error, significance: flux.abs() / error })
  }

  watched
}

// The place's spot, with no light yet. There's none unless its nearest pixel is an unmasked one.
fn unmeasured_spot(
  place: Place,
  number: Int,
  pair: Pair,
  change: Difference,
  detector: Detector,
) -> Spot? {
  (x, y) = (try place.x.round().to_int(), try place.y.round().to_int())
  if not is_unmasked(change.mask, pair, x, y) { return none }
  Spot {
    x,
    y,
    x_offset: place.x - F64(x),
    y_offset: place.y - F64(y),
    flux: 0.0,
    significance: 0.0,
    is_near_mask: Aperture(pair, change, detector.bell(), x, y).weights.values.has(0.0),
    flux_error: 0.0,
    kind: :watched,
    watch_number: number,
  }
}
