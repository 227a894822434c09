// Lists the significant spots in a difference image, with a filter shaped like a star.

import math { dot, tau }
import ./difference { Difference }
import ./image { Pair }
import ./kernel { Kernel, blur }
import ./patch { Patch, is_peak, median }
import ./stars { Stamp }

// Something that has changed.
pub data Spot {
  // The pixel that it's centered on, which is never masked.
  x: Int,
  y: Int,
  // From that pixel's middle to the spot's, at most half a pixel each way.
  x_offset: F64,
  y_offset: F64,
  // The light that was gained, or lost if it's negative, in the exposure's unit.
  flux: F64,
  // The size of `flux`, in standard deviations.
  significance: F64,
  // Part of it is masked, so its flux and position are less sure.
  is_near_mask: Bool,
}

// What a spot is measured against. `sigma` is the Gaussian width of a star in the exposure.
pub data Detector { kernel: Kernel, sigma: F64, threshold: F64, tolerance: F64 }

// The median Gaussian width of these stars in the exposure.
pub fn star_sigma(stamps: [Stamp]) -> F64 {
  median(stamps.map(stamp => {
    // For a Gaussian, this ratio of sums is 2 pi sigma^2. Unlike a second moment, it's barely
    // moved by noise in the wings.
    squares = stamp.exposure.light.map(light => light * light)
    (squares.sum().powi(2) / dot(squares.values, squares.values) / tau).sqrt()
  }))
}

pub fn is_unmasked(mask: [u8], pair: Pair, x: Int, y: Int) -> Bool {
  0 <= x < pair.width and 0 <= y < pair.height and mask[y * pair.width + x] == 0
}

// Returns the spots, the most significant first.
pub fn find_spots(pair: Pair, change: Difference, detector: Detector) -> List<Spot> {
  claim every spot in result { is_unmasked(change.mask, pair, spot.x, spot.y) }
  claim every spot in result { spot.significance >= detector.threshold }

  radius = (3.0 * detector.sigma).ceil().to_int() else panic("a star is no wider than its stamp")
  bell = Patch.gaussian(radius, detector.sigma)
  response = Response(change.pixels, pair.width, pair.height, bell.row(0))

  // Measuring is slow, so it's kept for peaks that come near the threshold by the exposure's noise
  // alone. The margin allows for a peak's own pixel being noisier than those around it.
  screen = 0.5 * detector.threshold * dot(bell.values, bell.values).sqrt()
  var spots = List<Spot>()
  for y in 0..pair.height {
    for x in 0..pair.width {
      if not is_unmasked(change.mask, pair, x, y) { continue }
      top = response.at(x, y)
      if top * top < screen * screen * pair.exposure.variance_at(x, y) { continue }
      if not is_peak(radius / 2, (dx, dy) => top.sign() * response.at(x + dx, y + dy)) { continue }

      x_offset = vertex(response.at(x - 1, y), top, response.at(x + 1, y))
      y_offset = vertex(response.at(x, y - 1), top, response.at(x, y + 1))
      centered = Patch.gaussian(radius, detector.sigma, x_offset, y_offset)
      (flux, error) = measure(pair, change, detector, centered, x, y)
      significance = flux.abs() / error
      if not (significance >= detector.threshold) { continue }

      is_near_mask = window(pair, change, x, y, radius, (_, _) => 1.0).values.has(0.0)
      spots.push(Spot { x, y, x_offset, y_offset, flux, significance, is_near_mask })
    }
  }

  spots.sorted_by(spot => -spot.significance)
}

// Fits the bell to the unmasked pixels around (x, y), and returns its flux and that flux's error.
fn measure(
  pair: Pair,
  change: Difference,
  detector: Detector,
  bell: Patch,
  x: Int,
  y: Int,
) -> (F64, F64) {
  radius = bell.radius
  filter = window(pair, change, x, y, radius, (u, v) => bell.at(u - x, v - y))
  changed = window(pair, change, x, y, radius, (u, v) => F64(change.pixels[v * pair.width + u]))
  own_variance = window(pair, change, x, y, radius, (u, v) => {
    filter.at(u - x, v - y).powi(2) * pair.exposure.variance_at(u, v)
  })

  variance = own_variance.sum()
    + reference_variance(pair, detector.kernel.at(x, y), filter, x, y)
    + (detector.tolerance * steady_light(pair, changed, filter, x, y)).powi(2)
  to_flux = bell.sum() / dot(filter.values, filter.values)
  (to_flux * dot(filter.values, changed.values), to_flux * variance.sqrt())
}

// The values at the pixels around (x, y), with 0 for those that are masked or outside the field.
fn window(
  pair: Pair,
  change: Difference,
  x: Int,
  y: Int,
  radius: Size,
  value_at: fn(Int, Int) -> F64,
) -> Patch {
  Patch.filled_by(radius, (dx, dy) => {
    if is_unmasked(change.mask, pair, x + dx, y + dy) { value_at(x + dx, y + dy) } else { 0.0 }
  })
}

// Blurring shares each reference pixel's noise among its neighbors, so adding up the difference's
// variances would give too little. This follows each pixel through the kernel and the filter.
fn reference_variance(pair: Pair, weights: Patch, filter: Patch, x: Int, y: Int) -> F64 {
  padded = Patch.filled_by(filter.radius + 2 * weights.radius, (dx, dy) => {
    if max(dx.abs(), dy.abs()) <= filter.radius { filter.at(dx, dy) } else { 0.0 }
  })

  gains = blur(padded, Patch { radius: weights.radius, values: weights.values.reversed() })

  // No unmasked pixel's kernel reaches a pixel that's bad or outside the field, so those have no
  // gain.
  Patch
    .filled_by(gains.radius, (dx, dy) => {
      gain = gains.at(dx, dy)
      if gain == 0.0 { 0.0 } else { gain * gain * pair.reference.variance_at(x + dx, y + dy) }
    })
    .sum()
}

// The filter's response to the light that was here already, above the local sky.
fn steady_light(pair: Pair, changed: Patch, filter: Patch, x: Int, y: Int) -> F64 {
  var levels = List<F64>(), weights = List<F64>()
  for dy in -filter.radius..=filter.radius {
    for dx in -filter.radius..=filter.radius {
      if filter.at(dx, dy) == 0.0 { continue }
      levels.push(pair.exposure.pixel_at(x + dx, y + dy) - changed.at(dx, dy))
      weights.push(filter.at(dx, dy))
    }
  }

  dot(weights, levels) - filter.sum() * median(levels)
}

// Where a parabola through three values turns, relative to the middle one, which is the peak.
fn vertex(before: F64, peak: F64, after: F64) -> F64 {
  (rise, fall) = (peak - before, peak - after)
  0.5 * (rise - fall) / (rise + fall)
}

// An image after a filter that's the same across and down. It's 0 outside the field.
type Response { width: Int, height: Int, values: List<F32> }

fn Response.new(pixels: [F32], width: Int, height: Int, profile: [F64]) -> Response {
  radius = profile.size / 2
  var values = List.filled(pixels.size, F32(0)), line = List.filled(width + 2 * radius, F32(0))
  for y in 0..height {
    line.fill(0.0)
    for row in max(y - radius, 0)..min(y + radius + 1, height) {
      add_row(
        edit line[radius..][..width],
        pixels[row * width..][..width],
        F32(profile[row - y + radius]),
      )
    }

    for at, weight in profile {
      add_row(edit values[y * width..][..width], line[at..][..width], F32(weight))
    }
  }

  Response { width, height, values }
}

fn Response.at(self, x: Int, y: Int) -> F64 {
  if 0 <= x < @width and 0 <= y < @height { @values[y * @width + x] } else { 0.0 }
}

simd fn add_row(edit sums: [F32], values: [F32], weight: F32) {
  require sums.size == values.size

  for i in 0..sums.size { sums[i] += weight * values[i] }
}
