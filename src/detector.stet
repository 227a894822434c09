// A difference, with all that's needed to judge the light in it. Code that only reads the
// difference takes that alone.

import ./difference { Difference }
import ./doubt { Doubt }
import ./excess { Excess, Factors }
import ./kernel { Kernel }
import ./patch { Patch, whole_pixels }
import ./stretch { Stretch }

// `sigma` is a star's Gaussian width in the exposure, and `blur_variance` is how much its square
// has grown since the reference.
pub data Detector {
  difference: Difference,
  kernel: Kernel,
  doubt: Doubt,
  excess: Excess,
  sigma: F64,
  blur_variance: F64,
  threshold: F64,
  tolerance: F64,
}

// The filter that stars are searched for with.
pub fn Detector.bell(self) -> Patch { Patch.gaussian(whole_pixels(3.0 * @sigma), @sigma) }

// A spot's kind and its light are judged in a square that reaches this far.
pub fn Detector.square_radius(self) -> Size { 2 * @bell().radius }

pub fn Detector.reference_sigma(self) -> F64 { (@sigma * @sigma - @blur_variance).sqrt() }

pub fn Detector.stretch_at(self, x: Int, y: Int) -> Stretch {
  Stretch(@kernel.at(x, y), @sigma, @blur_variance)
}

// The exposure's light for one unit of the reference's, which is the kernel's sum.
pub fn Detector.gain_at(self, x: Int, y: Int) -> F64 { @kernel.at(x, y).sum() }

// How much noisier than stated each picture is, around the good pixel (x, y).
pub fn Detector.excess_at(self, x: Int, y: Int) -> Factors { @excess.at(@difference.pair, x, y) }

// The kernel's shapes are round, and follow a stretch only roughly. That leaves a ripple in its
// outer weights, of about this much of the stretch over the cube of its radius.
const ripple_size = 0.07

// The variance that the ripple adds to `light` times the kernel's weights at (x, y).
pub fn Detector.ripple_variance(self, light: Patch, x: Int, y: Int) -> F64 {
  radius = F64(@kernel.radius)
  outer = Patch.filled_by(light.radius, (dx, dy) => {
    light.at(dx, dy) * min(F64(dx * dx + dy * dy) / (0.5 * radius).powi(2), 1.0)
  })

  ripple = ripple_size * @stretch_at(x, y).size() / radius.powi(3) * @kernel.at(x, y).sum()
  ripple * ripple * outer.dot(outer)
}
