// Wind, tracking and the optics draw stars out, so a kernel often blurs more in one direction than
// in another. Its halos are then brighter on two sides.

import ./patch { Patch }

// How a blur's variance changes with direction, in square pixels. At an angle a from the x axis,
// it's the mean variance plus `plus * cos(2a) + cross * sin(2a)`.
pub data Stretch { plus: F64, cross: F64 }

// Measures a kernel's weights, or a star's light, through a Gaussian of width `sigma`, since their
// own moments are mostly noise. `blur_variance` is their mean variance.
pub fn Stretch.new(weights: Patch, sigma: F64, blur_variance: F64) -> Stretch {
  seen = weights.times(Patch.gaussian(weights.radius, sigma))
  (x, y) = (mean_of(seen, (u, _) => u), mean_of(seen, (_, v) => v))

  // Seen that way, a wide blur looks rounder than it is.
  scale = (1.0 + blur_variance / (sigma * sigma)).powi(2)
  Stretch {
    plus: scale * mean_of(seen, (u, v) => 0.5 * ((u - x).powi(2) - (v - y).powi(2))),
    cross: scale * mean_of(seen, (u, v) => (u - x) * (v - y)),
  }
}

// What it adds to the variance in the longest direction, and takes from it in the shortest.
pub fn Stretch.size(self) -> F64 { @plus.hypot(@cross) }

pub fn Stretch.scaled(self, factor: F64) -> Stretch {
  Stretch { plus: factor * @plus, cross: factor * @cross }
}

fn mean_of(weights: Patch, value_at: fn(F64, F64) -> F64) -> F64 {
  weights.dot(Patch.filled_by(weights.radius, (dx, dy) => value_at(F64(dx), F64(dy))))
    / weights.sum()
}
