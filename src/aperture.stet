// Adds up the difference through a set of weights, and works out how wrong that sum may be.

import math { dot, sum }
import ./difference { Difference }
import ./doubt { Doubt }
import ./excess { Excess }
import ./image { Image, Pair }
import ./kernel { Kernel, blur }
import ./patch { Patch, median, whole_pixels }
import ./stretch { Stretch }
import ./wings { halo_at, halo_reach, sky_around }

// What a spot is measured against. `sigma` is a star's Gaussian width in the exposure, and
// `blur_variance` is how much its square has grown since the reference.
pub data Detector {
  kernel: Kernel,
  doubt: Doubt,
  excess: Excess,
  sigma: F64,
  blur_variance: F64,
  threshold: F64,
  tolerance: F64,
}

// The filter that stars are searched for with.
pub fn Detector.bell(self) -> Patch { Patch.gaussian(whole_pixels(3.0 * @sigma), @sigma) }

// A spot's kind and its light are judged in a square that reaches this far.
pub fn Detector.square_radius(self) -> Size { 2 * @bell().radius }

pub fn Detector.reference_sigma(self) -> F64 { (@sigma * @sigma - @blur_variance).sqrt() }

pub fn Detector.stretch_at(self, x: Int, y: Int) -> Stretch {
  Stretch(@kernel.at(x, y), @sigma, @blur_variance)
}

// A weight for each pixel around (x, y), which is 0 if it's masked or outside the field.
pub data Aperture { x: Int, y: Int, weights: Patch }

pub fn Aperture.new(difference: Difference, bell: Patch, x: Int, y: Int) -> Aperture {
  weights = Patch.filled_by(bell.radius, (dx, dy) => {
    if difference.is_unmasked(x + dx, y + dy) { bell.at(dx, dy) } else { 0.0 }
  })

  Aperture { x, y, weights }
}

// Calls `term` with each pixel that has a weight, and that weight.
pub fn Aperture.map(self, term: fn(Int, Int, F64) -> F64) -> List<F64> {
  var terms = List<F64>()
  for dy in -@weights.radius..=@weights.radius {
    for dx in -@weights.radius..=@weights.radius {
      weight = @weights.at(dx, dy)
      if weight != 0.0 { terms.push(term(@x + dx, @y + dy, weight)) }
    }
  }

  terms
}

pub fn Aperture.signal(self, difference: Difference) -> F64 {
  sum(@map((x, y, weight) => weight * difference.pixel_at(x, y)))
}

pub fn Aperture.variance(self, picture: Image) -> F64 {
  sum(@map((x, y, weight) => weight * weight * picture.variance_at(x, y)))
}

// Blurring shares each reference pixel's noise among its neighbors, so adding up the difference's
// variances would give too little. This follows each pixel through the kernel and the aperture.
pub fn Aperture.reference_variance(self, pair: Pair, fitted: Kernel) -> F64 {
  padded = @weights.padded(@weights.radius + 2 * fitted.radius)
  mirrored = fitted.at(@x, @y).mirrored()

  // No unmasked pixel's kernel reaches one that's bad or outside the field, so those get no weight.
  Aperture { x: @x, y: @y, weights: blur(padded, mirrored) }.variance(pair.reference)
}

// The variance that the pictures' noise gives, both directly and through the kernel's errors.
pub fn Aperture.noise_variance(self, pair: Pair, detector: Detector) -> F64 {
  excess = detector.excess.at(pair, @x, @y)
  excess.exposure * @variance(pair.exposure)
    + excess.reference * @reference_variance(pair, detector.kernel)
    + @kernel_variance(pair, detector)
}

// The variance that the kernel's own errors add, which grows with the starlight in its reach.
pub fn Aperture.kernel_variance(self, pair: Pair, detector: Detector) -> F64 {
  sky = median(@map((x, y, _) => pair.reference.pixel_at(x, y)))

  // As above, the pixels that are bad or outside the field get no weight.
  starlight = Patch.filled_by(@weights.radius + detector.kernel.radius, (dx, dy) => {
    if pair.is_good(@x + dx, @y + dy) {
      pair.reference.pixel_at(@x + dx, @y + dy) - sky
    } else {
      0.0
    }
  })

  @kernel_variance_on(starlight, detector)
}

// The same for some `starlight`, which reaches as far past the weights as the kernel does.
pub fn Aperture.kernel_variance_on(self, starlight: Patch, detector: Detector) -> F64 {
  light = blur(starlight, @weights)
  detector.doubt.variance_of(light, @x, @y) + detector.ripple_variance(light, @x, @y)
}

// The kernel's shapes are round, and follow a stretch only roughly. That leaves a ripple in its
// outer weights, of about this much of the stretch over the cube of its radius.
const ripple_size = 0.07

// The variance that the ripple adds to `light` times the kernel's weights at (x, y).
fn Detector.ripple_variance(self, light: Patch, x: Int, y: Int) -> F64 {
  radius = F64(@kernel.radius)
  outer = Patch.filled_by(light.radius, (dx, dy) => {
    light.at(dx, dy) * min(F64(dx * dx + dy * dy) / (0.5 * radius).powi(2), 1.0)
  })

  ripple = ripple_size * @stretch_at(x, y).size() / radius.powi(3) * @kernel.at(x, y).sum()
  ripple * ripple * outer.dot(outer)
}

// The weighted sum of some levels, less their median.
pub fn Aperture.above_sky(self, level_at: fn(Int, Int) -> F64) -> F64 {
  levels = @map((x, y, _) => level_at(x, y))
  dot(@map((_, _, weight) => weight), levels) - @weights.sum() * median(levels)
}

// The starlight that the blurred reference puts here.
pub fn Aperture.steady_above_sky(self, difference: Difference) -> F64 {
  @above_sky((x, y) => difference.steady_at(x, y))
}

// The same for weights that are blind to the sky already, so that no median has to be taken off.
pub fn Aperture.steady_signal(self, difference: Difference) -> F64 {
  @map((x, y, weight) => weight * difference.pair.exposure.pixel_at(x, y)).sum()
    - @signal(difference)
}

// The signal that the halos of the exposure's light may leave here, if `gained_at` each pixel is
// left out of that light.
pub fn Aperture.halo(self, pair: Pair, detector: Detector, gained_at: fn(Int, Int) -> F64) -> F64 {
  blur_variance = detector.blur_variance.abs() + detector.stretch_at(@x, @y).size()
  @weights.sum() * halo_at(pair, @x, @y, detector.kernel.radius, blur_variance, gained_at)
}

// A stretched halo is steepest at the edge of its mask, where what a fit misses of it can pass for
// a star that's partly hidden. This is how high that may be, if the aperture is the detector's
// bell.
pub fn Aperture.edge_error(self, pair: Pair, detector: Detector) -> F64 {
  if not @weights.values.has(0.0) { return 0.0 }
  hidden = 1.0 - @weights.sum() / detector.bell().sum()
  stretch = detector.stretch_at(@x, @y).size()
  hidden * halo_at(pair, @x, @y, detector.kernel.radius, stretch, (_, _) => 0.0)
}

// The kernel matches the cores of stars, so its sum may be off by about this much, mostly for the
// wings that lie beyond it.
const sum_error = 0.05

// The square of the signal that this leaves on light that's wider than the aperture, like a galaxy.
pub fn Aperture.glow_variance(self, pair: Pair, fitted: Kernel) -> F64 {
  reach = halo_reach(fitted.radius)
  here = median(@map((x, y, _) => pair.reference.pixel_at(x, y)))
  var level = here - sky_around(pair, @x, @y, 2 * reach)

  // A clearing in a crowd is darker than the stars around it, but is no hole in a glow.
  if level < 0.0 {
    level = (here - sky_around(pair, @x, @y, reach)).clamp(level, 0.0)
  }

  (sum_error * fitted.at(@x, @y).sum() * level * @weights.sum()).powi(2)
}
