// Tells a jump of the telescope from real change. After a jump, every star has a copy at the same
// offset and with the same share of its light.

import ./aperture { Aperture }
import ./detector { Detector }
import ./image { Pair }
import ./kernel { blur_both_ways }
import ./patch { Patch, median }
import ./spots { Spot }
import ./stars { Stamp, Star }
import ./trails { Trail, trail_light }

// Copies are sought this many pixels each way, which allows for a jump of 20 and for noise.
const max_offset = 22

// They're sought around this many of the brightest fitted stars.
const max_jurors = 100

// Whether a listed star is where most stars have a copy, and is about as bright as that would be.
pub fn are_doubled(detector: Detector, stamps: [Stamp], spots: [Spot], trails: [Trail]) -> Bool {
  stars = spots.filter(spot => spot.kind == :star)
  if stars.is_empty() { return false }
  jurors = stamps
    .sorted_by(stamp => -stamp.exposure.height())
    .first_items(max_jurors)
    .map(stamp => Juror(stamp.star, trails, detector))
  bell = detector.bell()
  echoes_of(jurors, detector.kernel.radius)
    .any(echo => stars.any(star => echo.explains(star, trails, detector.difference.pair, bell)))
}

// What a star's bell finds at each offset from a star, less what it finds at the opposite one, so
// that halos and rings cancel. That's as a share of the star's light, and in standard deviations.
// Both are NaN near the mask.
data Juror { shares: Patch, deviations: Patch }

fn Juror.new(star: Star, trails: [Trail], detector: Detector) -> Juror {
  difference = detector.difference
  Star { x, y } = star
  bell = detector.bell()
  (excess, gain) = (detector.excess_at(x, y), detector.gain_at(x, y))
  reach = max_offset + bell.radius
  pixels = difference.pixels_around(x, y, reach).less(trail_light(trails, x, y, reach))
  noise =
    difference.values_around(x, y, reach, (u, v) => excess.variance_at(difference.pair, u, v, gain))
  sums = blur_both_ways(pixels, bell.row(0))
  variances = blur_both_ways(noise, bell.row(0).map(weight => weight * weight))
  gains = sums.less(sums.mirrored())
  Juror {
    shares: gains.scaled(1.0 / Aperture(difference, bell, x, y).steady_above_sky(difference)),
    deviations: gains.times(variances.plus(variances.mirrored()).map(total => 1.0 / total.sqrt())),
  }
}

// The share of its light that a typical star has gained at an offset.
data Echo { dx: Int, dy: Int, share: F64 }

// The stars have to agree by this many standard deviations. That's high, because a real change
// beside a brilliant star would match the faintest of echoes.
const min_agreement = 4.6

// Where the kernel reaches the copies, it leaves only a little of them, and of either sign.
const min_near_agreement = 3.3

// The offsets where that share peaks, and is more than noise.
fn echoes_of(jurors: [Juror], kernel_radius: Size) -> List<Echo> {
  shares = Patch.filled_by(max_offset, (dx, dy) => {
    agreement = agreement_of(jurors.map(juror => juror.deviations.at(dx, dy)))
    is_near = max(dx.abs(), dy.abs()) <= kernel_radius + 1
    if not (agreement > min_agreement or is_near and agreement.abs() > min_near_agreement) {
      return 0.0
    }

    median(jurors.map(juror => juror.shares.at(dx, dy)).filter(share => not share.is_nan()))
  })

  shares
    .map(share => share.abs())
    .peaks(0.0)
    .map(((dx, dy)) => Echo { dx, dy, share: shares.at(dx, dy) })
    .filter(echo => echo.share != 0.0)
}

// No star counts for more standard deviations than this.
const max_vote = 3.0

// Where masks leave fewer stars than this to vote, a real change beside one could decide.
const min_voters = 5

// How many standard deviations the stars have in common. A sky that curves can scatter them by more
// than their noise, which counts against that.
fn agreement_of(deviations: [F64]) -> F64 {
  votes = deviations.filter(vote => not vote.is_nan()).map(vote => vote.clamp(-max_vote, max_vote))
  if votes.size < min_voters { return 0.0 }
  (total, count) = (votes.sum(), F64(votes.size))
  total / max(votes.sum(vote => (vote - total / count).powi(2)), count).sqrt()
}

// Noise, and the kernel's drift, can make a copy brighter than most. So its core only has to
// account for this much of a spot's whole light.
const min_part = 0.3

fn Echo.explains(self, spot: Spot, trails: [Trail], pair: Pair, bell: Patch) -> Bool {
  (x, y) = (spot.x - @dx, spot.y - @dy)

  // A trail is bright enough to account for anything, and its copy would be no star.
  if trails.any(trail => trail.has_in_wings(x, y)) { return false }
  if not pair.is_good(x, y) {
    return @share * spot.flux > 0.0 and is_brilliant(pair, x, y, 2 * bell.radius)
  }

  weights = Patch.filled_by(bell.radius, (dx, dy) => {
    if pair.is_good(x + dx, y + dy) { bell.at(dx, dy) } else { 0.0 }
  })

  original = Aperture { x, y, weights }.above_sky((u, v) => pair.exposure.pixel_at(u, v))
  @share * original * bell.sum() / bell.dot(bell) / spot.flux >= min_part
}

// Beside its saturated pixels, a star is over this many times the sky's noise.
const min_brilliance = 100.0

// Whether the bad pixel (x, y) is in a star that saturates, and so is bright enough for any copy.
fn is_brilliant(pair: Pair, x: Int, y: Int, radius: Size) -> Bool {
  (pixels, variances) = pair.picture_around(pair.exposure, x, y, radius)
  levels = pixels.known()
  noise = (variances.known().min() else return false).sqrt()
  sky = median(levels)
  levels.any(level => level - sky > min_brilliance * noise)
}
