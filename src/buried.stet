// Finds thin light that's buried in starlight. Nothing can be subtracted from the reference to show
// it. But light that came through the air is so smooth that each pixel can be predicted from the
// others, whatever stars and galaxies it holds.

import math { dot }
import ./kernel { blur_both_ways }
import ./least_squares { Equations, add_scaled }
import ./patch { Patch }
import ./thin { pixel_cost, spike_cost }

// The light is smoothed over this many pixels each way, to see how bright it is.
pub const buried_margin = 3

// A square whose mean chi-square is under this has nothing thin in it.
const max_misfit = 1.1

// The thin light in each pixel of a picture that has had its sky taken off, and whose stars have
// the Gaussian width `sigma`. `obvious` is what's been found so far, which is judged again. The
// variance and the result are narrower than those two by the margin, where a pixel may be NaN.
pub fn buried_light(picture: Patch, obvious: Patch, variance: Patch, sigma: F64) -> Patch {
  var thin = Patch.blank(variance.radius)
  bell = Patch.gaussian(buried_margin, sigma)
  known = picture.less(obvious).known_or_zero()
  sizes = blur_both_ways(known, bell.row(0)).map(level => level.abs() / bell.sum())

  // Where there's no starlight, nothing is buried.
  if sizes.times(sizes).less(variance).values.all(excess => excess < 0.0) {
    return obvious.cropped(variance.radius)
  }

  factor = covariance_of(sizes.values, variance, sigma).factor() else return thin
  light = picture.cropped(variance.radius).values
  pulls = factor.solve(light)
  if not (dot(pulls, light) > max_misfit * F64(light.size)) { return thin }

  inverse =
    List.filled_by(light.size, i => factor.solve(List.filled_by(light.size, j => F64(Int(i == j)))))
  seen = obvious.cropped(variance.radius).values
  var suspects = List.filled_by(light.size, at => at).filter(at => seen[at] != 0.0)

  // A track covers a small part of the square.
  while suspects.size < light.size / 3 {
    suspects.push(next_suspect(suspects, inverse, pulls) else break)
  }

  loop {
    equations = equations_of(suspects, inverse, pulls)
    errors = equations.factor() else return thin
    amounts = errors.solve(equations.target)
    scores = List.filled_by(amounts.size, i => amounts[i] / errors.inverse_row(i)[i].sqrt())
    weakest = scores.find_min_by(score => score) else return thin
    if not (scores[weakest] > pixel_cost.sqrt()) {
      _ = suspects.remove(weakest)
      continue
    }

    if dot(amounts, equations.target) > spike_cost + pixel_cost * F64(suspects.size) {
      for i, at in suspects { thin.values[at] = amounts[i] }
    }

    return thin
  }
}

// A star over its own smoothed light is this many times as wide as the star.
const detail_width = 1.4

// No pixel is predicted better than this much of its smoothed light. With much less, the core of a
// bright star that's sharper than most could pass for a hot pixel.
const prediction_floor = 0.025

// How much the pixels may differ from 0, given the `sizes` of their smoothed light, and how closely
// each follows the others.
fn covariance_of(sizes: [F64], variance: Patch, sigma: F64) -> Equations {
  likeness = Patch.moffat(2 * variance.radius, 2.0.sqrt() * detail_width * sigma)
  side = variance.side()

  // The sky is known to about a pixel's noise.
  sky_variance = variance.sky()
  matrix = List.filled_by(sizes.size, i => List.filled_by(i + 1, j => {
    own = if i == j { variance.values[i] + (prediction_floor * sizes[i]).powi(2) } else { 0.0 }
    sizes[i] * sizes[j] * likeness.at(i % side - j % side, i / side - j / side) + sky_variance + own
  }))

  Equations { matrix, target: [] }
}

// The equations for the thin light in the suspects' pixels. `inverse` is that of the covariance,
// and `pulls` is that times the picture.
fn equations_of(suspects: [Int], inverse: [List<F64>], pulls: [F64]) -> Equations {
  Equations {
    matrix: List.filled_by(suspects.size, i => suspects[..=i].map(at => inverse[suspects[i]][at])),
    target: suspects.map(at => pulls[at]),
  }
}

// The pixel that's furthest above what the others predict, leaving out the suspects, if that's more
// than noise.
fn next_suspect(suspects: [Int], inverse: [List<F64>], pulls: [F64]) -> Int? {
  equations = equations_of(suspects, inverse, pulls)
  factor = try equations.factor()
  var rest = copy pulls
  for i, amount in factor.solve(equations.target) {
    add_scaled(edit rest, inverse[suspects[i]], -amount)
  }

  var best: Int? = none, top = pixel_cost
  for at, pull in rest {
    if pull <= 0.0 or suspects.has(at) { continue }
    saving = pull * pull
      / (inverse[at][at] - factor.variance_of(suspects.map(other => inverse[at][other])))
    if saving > top { (best, top) = (at, saving) }
  }

  best
}
