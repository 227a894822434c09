// Real stars have wide, faint wings, and a small kernel can't move light as far as the air does.
// That leaves a halo around a very bright star, just past the kernel's reach and so just outside
// its mask. This estimates how bright such a halo may be, so that it isn't listed as a change.

import math { pi }
import ./image { Pair }
import ./patch { median }

// The size of the halos at (x, y), as light in each pixel. `blur_variance` is how much the squares
// of the two pictures' star widths differ.
pub fn halo_at(pair: Pair, x: Int, y: Int, kernel_radius: Size, blur_variance: F64) -> F64 {
  reach = 3 * kernel_radius
  var levels = List<F64>(), total = 0.0, total_share = 0.0
  for dy in -reach..=reach {
    for dx in -reach..=reach {
      if not pair.is_good(x + dx, y + dy) { continue }
      level = pair.exposure.pixel_at(x + dx, y + dy)
      share = halo_profile(dx, dy, kernel_radius)
      levels.push(level)
      total += share * level
      total_share += share
    }
  }

  // By Chebyshev's inequality, a blur puts at most this much of its light past the kernel's radius.
  spilled = 2.0 * blur_variance / F64(kernel_radius * kernel_radius)

  // Smooth light, such as the sky or a large galaxy, gains as much as it spills.
  spilled * (total - total_share * median(levels)).abs()
}

// A ring that's brightest at the kernel's radius, falls as the fourth power outside, and sums to 1.
fn halo_profile(dx: Int, dy: Int, kernel_radius: Size) -> F64 {
  area = F64(kernel_radius * kernel_radius)
  fourth = (F64(dx * dx + dy * dy) / area).powi(2)
  fourth / (1.0 + fourth).powi(2) * 4.0 / (pi * pi * area)
}
