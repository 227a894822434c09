// Adds up the difference through a set of weights, and works out how wrong that sum may be.

import math { dot, sum }
import ./detector { Detector }
import ./difference { Difference }
import ./image { Image }
import ./kernel { blur }
import ./patch { Patch, median }
import ./wings { halo_at, halo_reach, sky_around }

// A weight for each pixel around (x, y), which is 0 if it's masked or outside the field.
pub data Aperture { x: Int, y: Int, weights: Patch }

pub fn Aperture.new(difference: Difference, bell: Patch, x: Int, y: Int) -> Aperture {
  weights = Patch.filled_by(bell.radius, (dx, dy) => {
    if difference.is_unmasked(x + dx, y + dy) { bell.at(dx, dy) } else { 0.0 }
  })

  Aperture { x, y, weights }
}

// Calls `term` with each pixel that has a weight, and that weight.
pub fn Aperture.map(self, term: fn(Int, Int, F64) -> F64) -> List<F64> {
  var terms = List<F64>()
  for dy in -@weights.radius..=@weights.radius {
    for dx in -@weights.radius..=@weights.radius {
      weight = @weights.at(dx, dy)
      if weight != 0.0 { terms.push(term(@x + dx, @y + dy, weight)) }
    }
  }

  terms
}

pub fn Aperture.signal(self, difference: Difference) -> F64 {
  sum(@map((x, y, weight) => weight * difference.pixel_at(x, y)))
}

pub fn Aperture.variance(self, picture: Image) -> F64 {
  sum(@map((x, y, weight) => weight * weight * picture.variance_at(x, y)))
}

// Blurring shares each reference pixel's noise among its neighbors, so adding up the difference's
// variances would give too little. This follows each pixel through the kernel and the aperture.
pub fn Aperture.reference_variance(self, detector: Detector) -> F64 {
  (pair, fitted) = (detector.difference.pair, detector.kernel)
  padded = @weights.padded(@weights.radius + 2 * fitted.radius)
  mirrored = fitted.at(@x, @y).mirrored()

  // No unmasked pixel's kernel reaches one that's bad or outside the field, so those get no weight.
  Aperture { x: @x, y: @y, weights: blur(padded, mirrored) }.variance(pair.reference)
}

// The variance that the pictures' noise gives, both directly and through the kernel's errors.
pub fn Aperture.noise_variance(self, detector: Detector) -> F64 {
  excess = detector.excess_at(@x, @y)
  excess.exposure * @variance(detector.difference.pair.exposure)
    + excess.reference * @reference_variance(detector)
    + @kernel_variance(detector)
}

// The variance that the kernel's own errors add, which grows with the starlight in its reach.
pub fn Aperture.kernel_variance(self, detector: Detector) -> F64 {
  pair = detector.difference.pair
  sky = median(@map((x, y, _) => pair.reference.pixel_at(x, y)))

  // As above, the pixels that are bad or outside the field get no weight.
  starlight = Patch.filled_by(@weights.radius + detector.kernel.radius, (dx, dy) => {
    if pair.is_good(@x + dx, @y + dy) {
      pair.reference.pixel_at(@x + dx, @y + dy) - sky
    } else {
      0.0
    }
  })

  @kernel_variance_on(starlight, detector)
}

// The same for some `starlight`, which reaches as far past the weights as the kernel does.
pub fn Aperture.kernel_variance_on(self, starlight: Patch, detector: Detector) -> F64 {
  light = blur(starlight, @weights)
  detector.doubt.variance_of(light, @x, @y) + detector.ripple_variance(light, @x, @y)
}

// The weighted sum of some levels, less their median.
pub fn Aperture.above_sky(self, level_at: fn(Int, Int) -> F64) -> F64 {
  levels = @map((x, y, _) => level_at(x, y))
  dot(@map((_, _, weight) => weight), levels) - @weights.sum() * median(levels)
}

// The starlight that the blurred reference puts here.
pub fn Aperture.steady_above_sky(self, difference: Difference) -> F64 {
  @above_sky((x, y) => difference.steady_at(x, y))
}

// The same for weights that are blind to the sky already, so that no median has to be taken off.
pub fn Aperture.steady_signal(self, difference: Difference) -> F64 {
  @map((x, y, weight) => weight * difference.pair.exposure.pixel_at(x, y)).sum()
    - @signal(difference)
}

// The signal that the halos of the exposure's light may leave here, if `gained_at` each pixel is
// left out of that light.
pub fn Aperture.halo(self, detector: Detector, gained_at: fn(Int, Int) -> F64) -> F64 {
  blur_variance = detector.blur_variance.abs() + detector.stretch_at(@x, @y).size()
  @weights.sum()
    * halo_at(detector.difference.pair, @x, @y, detector.kernel.radius, blur_variance, gained_at)
}

// A stretched halo is steepest at the edge of its mask, where what a fit misses of it can pass for
// a star that's partly hidden. This is how high that may be, if the aperture is the detector's
// bell.
pub fn Aperture.edge_error(self, detector: Detector) -> F64 {
  if not @weights.values.has(0.0) { return 0.0 }
  hidden = 1.0 - @weights.sum() / detector.bell().sum()
  stretch = detector.stretch_at(@x, @y).size()
  hidden * halo_at(detector.difference.pair, @x, @y, detector.kernel.radius, stretch, (_, _) => 0.0)
}

// The kernel matches the cores of stars, so its sum may be off by about this much, mostly for the
// wings that lie beyond it.
const sum_error = 0.05

// The square of the signal that this leaves on light that's wider than the aperture, like a galaxy.
pub fn Aperture.glow_variance(self, detector: Detector) -> F64 {
  pair = detector.difference.pair
  reach = halo_reach(detector.kernel.radius)
  here = median(@map((x, y, _) => pair.reference.pixel_at(x, y)))
  var level = here - sky_around(pair, @x, @y, 2 * reach)

  // A clearing in a crowd is darker than the stars around it, but is no hole in a glow.
  if level < 0.0 {
    level = (here - sky_around(pair, @x, @y, reach)).clamp(level, 0.0)
  }

  (sum_error * detector.gain_at(@x, @y) * level * @weights.sum()).powi(2)
}
