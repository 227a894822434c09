// Turns the spots that were found into the list that's reported: each gets its kind, each trail's
// pieces become one spot, and each star gets its whole light.

import ./change { Change }
import ./detector { Detector }
import ./photometry { Target, measure_stars }
import ./profile { Profile }
import ./roles { Judgment, judge_spots }
import ./spikes { Uncovered }
import ./spots { Spot, is_listable }
import ./stars { Stamp }
import ./trails { Trail }

pub data Catalog {
  spots: List<Spot>,
  // Each star with its whole light, at the place where it was measured. That's not its spot's, if a
  // ray has drawn that away.
  changes: List<Change>,
}

// `spots` and the result's come most significant first. `stamps` are the fitted stars'.
pub fn describe_spots(
  detector: Detector,
  stamps: [Stamp],
  spots: [Spot],
  trails: [Trail],
) -> Catalog {
  proved require every spot in spots { is_listable(spot, detector) }
  claim every spot in result.spots { is_listable(spot, detector) }

  // A star keeps the place and the significance that it was found with. One that a ray had hidden
  // is added only where no spot was found.
  claim every spot in result.spots { is_as_found(spot, spots) }

  if spots.is_empty() { return Catalog { spots: [], changes: [] } }
  profile = Profile(detector.difference.pair, stamps, detector.sigma)
  judgment = judge_spots(spots, trails, profile, detector)
  var (described, stars) = list_spots(judgment, spots, trails, detector)
  var changes = List<Change>()
  for index, light in measure_stars(detector, stamps, profile, stars.map(star => star.target)) {
    invariant every item in described { is_listable(item, detector) and is_as_found(item, spots) }

    Unmeasured { at, target } = stars[index]
    described[at] = Spot { ..described[at], flux: light.flux, flux_error: light.error }
    changes.push(Change { ..target.change, flux: light.flux })
  }

  listed = described.filter(spot => not is_trails_echo(spot, trails))
  Catalog { spots: listed.sorted_by(spot => -spot.significance), changes }
}

// A star that's at this index in the list, and still has its rough flux.
data Unmeasured { at: Int, target: Target }

// Lists the spots by their roles, and adds the uncovered ones. Returns that list, and its stars.
fn list_spots(
  take judgment: Judgment,
  spots: [Spot],
  trails: [Trail],
  detector: Detector,
) -> (List<Spot>, List<Unmeasured>) {
  proved require every spot in spots { is_listable(spot, detector) }
  claim every spot in result.0 { is_listable(spot, detector) and is_as_found(spot, spots) }

  var listed = List<Spot>(), stars = List<Unmeasured>(), listed_trails = Set<Int>()
  for number, role in take judgment.roles {
    invariant every item in listed { is_listable(item, detector) and is_as_found(item, spots) }

    spot = spots[number]
    match take role {
      :piece(at) => {
        // A trail's first piece is its strongest.
        if not listed_trails.has(at) { listed.push(trails[at].spot(spot, detector.difference)) }
        listed_trails.add(at)
      }
      :spike => listed.push(Spot { ..spot, kind: :spike })
      :star(target) => {
        stars.push(Unmeasured { at: listed.size, target })
        listed.push(spot)
      }
    }
  }

  for Uncovered { spot: found, target } in judgment.uncovered {
    invariant every item in listed { is_listable(item, detector) and is_as_found(item, spots) }

    spot = Spot { ..found, kind: :star }
    if detector.difference.is_unmasked(spot.x, spot.y)
        and spot.significance >= detector.threshold
        and is_unlisted(spot, spots)
        and is_unlisted(spot, listed) {
      stars.push(Unmeasured { at: listed.size, target })
      listed.push(spot)
    }
  }

  (listed, stars)
}

spec fn is_as_found(star: Spot, found: [Spot]) -> Bool {
  star.kind != :star or is_unlisted(star, found) or any spot in found {
    spot.x == star.x
      and spot.y == star.y
      and identical((spot.x_offset, spot.y_offset), (star.x_offset, star.y_offset))
      and identical(spot.significance, star.significance)
  }
}

// Whether none of the spots is within two pixels of the star, each way.
fn is_unlisted(star: Spot, spots: [Spot]) -> Bool {
  spots.all(spot => spot.steps_to(star.x, star.y) > 2)
}

// A real change's flux is more errors from 0 than the lesser of this number, and this share of its
// significance.
const min_real_errors = 4.0
const min_real_share = 0.45

// A trail misleads the measure of the sky beside it, which can lift noise over the threshold. Such
// a spot has no light of its own once the trail's has been taken off, so it's one more piece.
fn is_trails_echo(spot: Spot, trails: [Trail]) -> Bool {
  spot.kind == :star
    and spot.flux.abs() < min(min_real_errors, min_real_share * spot.significance) * spot.flux_error
    and trails.any(trail => trail.has_in_wings(spot.x, spot.y))
}
