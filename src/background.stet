// Measures what's left of the sky, or of a brilliant star's far wings, under a spot.

import math { pi, sum }
import ./aperture { Aperture }
import ./difference { Difference }
import ./kernel { blur_both_ways }
import ./patch { Patch, median }

// A level has to be this many standard deviations from 0 to be believed.
const min_level = 2.0

// What the difference's own level adds to the signal, or 0 if that may be only noise. It's measured
// in a square twice as wide as the aperture, whose own pixel has to be unmasked.
pub fn background(aperture: Aperture, difference: Difference) -> F64 {
  near = Level(aperture, difference, 2 * aperture.weights.radius)
  if not near.is_real { return 0.0 }

  // Where the sky curves, a square that's twice as wide again is four times as far off.
  far = Level(aperture, difference, 4 * aperture.weights.radius)
  near.signal + (near.signal - far.signal) / 3.0
}

// What a square's level adds to an aperture's signal, and whether it shows outside the aperture.
data Level { signal: F64, is_real: Bool }

// A mask or the field's edge may leave the square all on one side, so its slope is followed.
fn Level.new(aperture: Aperture, difference: Difference, radius: Size) -> Level {
  Aperture { x, y, weights } = aperture
  square = Aperture(difference, Patch.filled_by(radius, (_, _) => 1.0), x, y)
  across = slope(square, difference, radius / 2, 0)
  down = slope(square, difference, 0, radius / 2)
  flat = Patch.filled_by(radius, (dx, dy) => {
    if square.weights.at(dx, dy) == 0.0 { return F64.nan() }
    difference.pixel_at(x + dx, y + dy) - across * F64(dx) - down * F64(dy)
  })

  // Another change would shift the median, and so make a dip of the sky beside it.
  bumps = bumps_in(flat, weights.radius)
  limit = max_bump * median(bumps.known())
  var inside = List<F64>(), outside = List<F64>()
  for dy in -radius..=radius {
    for dx in -radius..=radius {
      if square.weights.at(dx, dy) == 0.0 { continue }
      if dx * dx + dy * dy <= weights.radius.pow(2) {
        inside.push(flat.at(dx, dy))
      } else if bumps.at(dx, dy) <= limit {
        outside.push(flat.at(dx, dy))
      }
    }
  }

  tilt = sum(aperture.map((u, v, weight) => weight * (across * F64(u - x) + down * F64(v - y))))
  signal = weights.sum() * median(inside + outside) + tilt
  if outside.is_empty() { return Level { signal, is_real: false } }

  noise = median(square.map((u, v, _) => difference.noise_at(u, v)))
  error = weights.sum() * noise * (pi / 2.0 / F64(outside.size)).sqrt()
  Level { signal, is_real: (weights.sum() * median(outside) + tilt).abs() > min_level * error }
}

// A change stands this many times as far from the level as half of a square does, which is 3 sigma.
const max_bump = 4.5

// How far a star's sum is from the median at each place. Where a level is NaN, so is that.
fn bumps_in(levels: Patch, star_radius: Size) -> Patch {
  middle = median(levels.known())
  rises = levels.map(level => if level.is_nan() { 0.0 } else { level - middle })
  bell = Patch.gaussian(star_radius, F64(star_radius) / 3.0)
  sums = blur_both_ways(rises.padded(levels.radius + star_radius), bell.row(0))
  Patch.filled_by(levels.radius, (dx, dy) => {
    if levels.at(dx, dy).is_nan() { F64.nan() } else { sums.at(dx, dy).abs() }
  })
}

// The difference's median rise for each pixel, between those with a weight that are this far apart.
fn slope(square: Aperture, difference: Difference, dx: Size, dy: Size) -> F64 {
  var rises = List<F64>()
  for v in -square.weights.radius..=square.weights.radius - dy {
    for u in -square.weights.radius..=square.weights.radius - dx {
      if square.weights.at(u, v) == 0.0 or square.weights.at(u + dx, v + dy) == 0.0 { continue }
      (x, y) = (square.x + u, square.y + v)
      rises.push(difference.pixel_at(x + dx, y + dy) - difference.pixel_at(x, y))
    }
  }

  if rises.is_empty() { 0.0 } else { median(rises) / F64(dx + dy) }
}
