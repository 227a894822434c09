// Turns the spots that were found into the list that's reported: each gets its kind, each trail's
// pieces become one spot, and each star gets its whole light.

import ./change { Change }
import ./detector { Detector }
import ./neighbors { judge_spots }
import ./photometry { Target, measure_stars }
import ./profile { Profile }
import ./spikes { Uncovered }
import ./spots { Spot, is_listable }
import ./stars { Stamp }
import ./trails { Trail }

pub data Catalog {
  spots: List<Spot>,
  // Each star with its whole light, at the place where it was measured. That's not its spot's, if a
  // ray has drawn that away.
  changes: List<Change>,
}

// `spots` and the result's come most significant first. `stamps` are the fitted stars'.
pub fn describe_spots(
  detector: Detector,
  stamps: [Stamp],
  spots: [Spot],
  trails: [Trail],
) -> Catalog {
  proved require every spot in spots { is_listable(spot, detector) }
  claim every spot in result.spots { is_listable(spot, detector) }

  // A star keeps the place and the significance that it was found with. One that a ray had hidden
  // is added only where no spot was found.
  claim every spot in result.spots { is_as_found(spot, spots) }

  difference = detector.difference
  if spots.is_empty() { return Catalog { spots: [], changes: [] } }
  profile = Profile(difference.pair, stamps, detector.sigma)
  judgment = judge_spots(spots, trails, profile, detector)
  var is_listed = List.filled(trails.size, false)
  var described = List<Spot>(), places = List<Int>(), targets = List<Target>()
  for number, spot in spots {
    invariant every item in described { is_listable(item, detector) and is_as_found(item, spots) }

    if trails.find_where(trail => trail.has(spot)) is some(at) {
      if not is_listed[at] { described.push(trails[at].spot(spot, difference)) }
      is_listed[at] = true
      continue
    }

    if judgment.targets[number] is some(target) {
      places.push(described.size)
      targets.push(target)
      described.push(spot)
    } else {
      described.push(Spot { ..spot, kind: :spike })
    }
  }

  for Uncovered { spot: found, target } in judgment.uncovered {
    invariant every item in described { is_listable(item, detector) and is_as_found(item, spots) }

    spot = Spot { ..found, kind: :star }
    if not (difference.is_unmasked(spot.x, spot.y) and spot.significance >= detector.threshold) {
      continue
    }

    if not (is_unlisted(spot, spots) and is_unlisted(spot, described)) { continue }
    places.push(described.size)
    targets.push(target)
    described.push(spot)
  }

  var changes = List<Change>()
  for index, light in measure_stars(detector, stamps, profile, targets) {
    invariant every item in described { is_listable(item, detector) and is_as_found(item, spots) }

    at = places[index]
    described[at] = Spot { ..described[at], flux: light.flux, flux_error: light.error }
    changes.push(Change { ..targets[index].change, flux: light.flux })
  }

  listed = described.filter(spot => not is_trails_echo(spot, trails))
  Catalog { spots: listed.sorted_by(spot => -spot.significance), changes }
}

spec fn is_as_found(star: Spot, found: [Spot]) -> Bool {
  star.kind != :star or is_unlisted(star, found) or any spot in found {
    spot.x == star.x
      and spot.y == star.y
      and identical((spot.x_offset, spot.y_offset), (star.x_offset, star.y_offset))
      and identical(spot.significance, star.significance)
  }
}

// Whether none of the spots is within two pixels of the star, each way.
fn is_unlisted(star: Spot, spots: [Spot]) -> Bool {
  spots.all(spot => spot.steps_to(star.x, star.y) > 2)
}

// A real change's flux is more errors from 0 than the lesser of this number, and this share of its
// significance.
const min_real_errors = 4.0
const min_real_share = 0.45

// A trail misleads the measure of the sky beside it, which can lift noise over the threshold. Such
// a spot has no light of its own once the trail's has been taken off, so it's one more piece.
fn is_trails_echo(spot: Spot, trails: [Trail]) -> Bool {
  spot.kind == :star
    and spot.flux.abs() < min(min_real_errors, min_real_share * spot.significance) * spot.flux_error
    and trails.any(trail => trail.is_beside(spot))
}
