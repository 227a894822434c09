// Finds the light in a picture that's one pixel wide, and so can't have come through the air.

import ./least_squares { mixture_of }
import ./patch { Patch }
import ./stars { min_star_sigma }

// The steps to four of a pixel's neighbors. The other four are opposite them.
const directions = [(1, 0), (0, 1), (1, 1), (1, -1)]

// The light around a pixel is read this far from it.
const rim = 3

// So this much of a patch's border is only looked at, and isn't judged.
pub const thin_margin = rim + 1

// A pixel is thin if it stands this many standard deviations above anything that a star could give.
// The second number is enough if one of its neighbors does too.
const min_alone = 6.5
const min_in_track = 3.5

// A star may be this many times as steep as a typical one, where the seeing is best.
const max_steepness = 1.5

// On the brink of the pit that a vanished star leaves, a pixel rises above its flanks too, by less
// than this many times their depth.
const min_brink = 1.5

// The thin light in each pixel, which is 0 in most. `picture` is NaN where it isn't known, and its
// stars have the Gaussian width `sigma`.
pub fn thin_light(picture: Patch, variance: Patch, sigma: F64) -> Patch {
  if sigma < min_star_sigma { return Patch.blank(picture.radius - thin_margin) }

  steepness = max_steepness / Patch.gaussian(1, sigma).at(1, 1)
  bright = stand_outs(picture, variance, steepness)
  if bright.is_blank() { return bright }

  // A bright track hides a faint one that runs into it.
  faint = stand_outs(picture.less(bright.padded(picture.radius)), variance, steepness)
  bright.plus(faint)
}

// A star's peak is at most `steepness` times as high as its diagonal neighbors.
fn stand_outs(picture: Patch, variance: Patch, steepness: F64) -> Patch {
  var scores = Patch.blank(picture.radius), suspects = List<(Int, Int)>()
  reach = picture.radius - rim
  for y in -reach..=reach {
    (above, row, below, squares) =
      (picture.row(y - 1), picture.row(y), picture.row(y + 1), variance.row(y))
    for at in rim..row.size - rim {
      rise = row[at] - flanks_in(above, row, below, at)
      if not (rise > 0.0 and rise * rise > min_in_track * min_in_track * squares[at]) { continue }

      (x, noise, flanks) = (at - picture.radius, squares[at].sqrt(), row[at] - rise)
      (floor, middle) = levels_around(picture, x, y) else continue

      // Noise alone puts the flanks a standard deviation or so from each of those.
      on_peak = (steepness - 1.0) * (flanks - floor - noise)
      on_brink = max(steepness - 1.0, min_brink) * (middle - flanks - 1.5 * noise)
      score = (rise - max(max(on_peak, on_brink), 0.0)) / noise
      scores.set(x, y, score)
      if score > min_in_track and max(x.abs(), y.abs()) < reach { suspects.push((x, y)) }
    }
  }

  var thin = Patch.blank(picture.radius - thin_margin)
  for (x, y) in suspects {
    is_in_track = directions.any(((u, v)) => {
      scores.at(x + u, y + v) > min_in_track or scores.at(x - u, y - v) > min_in_track
    })

    if not (is_in_track or scores.at(x, y) > min_alone) { continue }
    sides = [(x - 1, y), (x + 1, y), (x, y - 1), (x, y + 1)]
      .filter(((u, v)) => scores.at(u, v) <= min_in_track and not picture.at(u, v).is_nan())
      .map(((u, v)) => picture.at(u, v))
    under = if sides.is_empty() {
      flanks_in(picture.row(y - 1), picture.row(y), picture.row(y + 1), x + picture.radius)
    } else {
      sides.sum() / F64(sides.size)
    }

    thin.set(x, y, picture.at(x, y) - under)
  }

  thin
}

// The mean of the two pixels on either side of one in the middle row, in the direction where that's
// lowest. That's across any track.
inline fn flanks_in(above: [F64], row: [F64], below: [F64], at: Int) -> F64 {
  var lowest = F64.infinity()
  for pair in [
    row[at - 1] + row[at + 1],
    above[at] + below[at],
    above[at - 1] + below[at + 1],
    above[at + 1] + below[at - 1],
  ] {
    if pair < lowest { lowest = pair }
  }

  0.5 * lowest
}

// The level that a star at this pixel would stand on, even if a neighbor lights up most of the rim,
// and the rim's median.
fn levels_around(picture: Patch, x: Int, y: Int) -> (F64, F64)? {
  var levels = List<F64>()
  for along in -rim..rim {
    for (u, v) in [(along, -rim), (rim, along), (-along, rim), (-rim, -along)] {
      if not picture.at(x + u, y + v).is_nan() { levels.push(picture.at(x + u, y + v)) }
    }
  }

  levels.sort_by(level => level)
  if levels.is_empty() { none } else { (levels[levels.size / 4], levels[levels.size / 2]) }
}

// Each thin pixel has to save this much chi-square, and all of them together the second amount
// more.
pub const pixel_cost = 8.0
pub const spike_cost = 15.0

// Noise can make a faint star's peak look thin. This says whether a star at the offset (x, y) fits
// the picture so badly, with the thin pixels, that they must be something else.
pub fn is_beyond_noise(
  thin: Patch,
  picture: Patch,
  variance: Patch,
  sigma: F64,
  x: F64,
  y: F64,
) -> Bool {
  shapes =
    [sigma, 0.8 * sigma, F64.infinity()].map(width => Patch.gaussian(thin.radius, width, x, y))
  light = picture.known_or_zero()
  precision = variance.map(square => if square.is_nan() { 0.0 } else { 1.0 / square })
  without = precision.times(thin.map(level => if level == 0.0 { 1.0 } else { 0.0 }))
  saving = chi_square(shapes, light, precision) - chi_square(shapes, light, without)
  saving > spike_cost + pixel_cost * F64(thin.values.count(level => level != 0.0))
}

// Of the best mixture of the shapes. It's NaN if too few pixels count to fit one.
fn chi_square(shapes: [Patch], light: Patch, precision: Patch) -> F64 {
  equations = mixture_of(shapes, light, precision)
  factor = equations.factor() else return F64.nan()
  light.times(precision).dot(light) - factor.variance_of(equations.target)
}
