// Turns the spots that were found into the list that's reported: each gets its kind, and each star
// its whole light.

import ./aperture { Detector }
import ./difference { Difference }
import ./image { Pair }
import ./photometry { Target, measure_stars }
import ./spikes { star_under }
import ./spots { Spot }
import ./stars { Stamp }

// `stamps` are the fitted stars'.
pub fn describe_spots(
  pair: Pair,
  change: Difference,
  detector: Detector,
  stamps: [Stamp],
  spots: [Spot],
) -> List<Spot> {
  var described = copy spots, places = List<Int>(), targets = List<Target>()
  for at, spot in spots {
    if star_under(spot, spots, pair, change, detector) is some(target) {
      places.push(at)
      targets.push(target)
    } else {
      described[at].kind = :spike
    }
  }

  for index, light in measure_stars(pair, change, detector, stamps, targets) {
    edit star = described[places[index]]
    (star.flux, star.flux_error) = (light.flux, light.error)
  }

  described
}
