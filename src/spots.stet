// Lists the significant spots in a difference image, with a filter shaped like a star.

import math { dot, sum }
import ./difference { Difference }
import ./doubt { Doubt }
import ./image { Image, Pair }
import ./kernel { Kernel, blur }
import ./patch { Patch, is_peak, median }
import ./wings { halo_at }

// Something that has changed.
pub data Spot {
  // The pixel that it's centered on, which is never masked.
  x: Int,
  y: Int,
  // From that pixel's middle to the spot's, at most half a pixel each way.
  x_offset: F64,
  y_offset: F64,
  // The light that was gained, or lost if it's negative, in the exposure's unit.
  flux: F64,
  // The size of `flux` over its error, which includes what bright stars may leave behind.
  significance: F64,
  // Part of it is masked, so its flux and position are less sure.
  is_near_mask: Bool,
}

// What a spot is measured against. `sigma` is a star's Gaussian width in the exposure, and
// `blur_variance` is how much its square has grown since the reference.
pub data Detector {
  kernel: Kernel,
  doubt: Doubt,
  sigma: F64,
  blur_variance: F64,
  threshold: F64,
  tolerance: F64,
}

fn is_unmasked(mask: [u8], pair: Pair, x: Int, y: Int) -> Bool {
  0 <= x < pair.width and 0 <= y < pair.height and mask[y * pair.width + x] == 0
}

// Returns the spots, the most significant first.
pub fn find_spots(pair: Pair, change: Difference, detector: Detector) -> List<Spot> {
  claim every spot in result { is_unmasked(change.mask, pair, spot.x, spot.y) }
  claim every spot in result { spot.significance >= detector.threshold }

  radius = (3.0 * detector.sigma).ceil().to_int() else panic("a star is no wider than its stamp")
  bell = Patch.gaussian(radius, detector.sigma)
  response = Response(change.pixels, pair.width, pair.height, bell.row(0))

  // Measuring is slow, so it's kept for peaks that come near the threshold by the exposure's noise
  // alone. The margin allows for a peak's own pixel being noisier than those around it.
  screen = 0.5 * detector.threshold * dot(bell.values, bell.values).sqrt()
  var spots = List<Spot>()
  for y in 0..pair.height {
    for x in 0..pair.width {
      if not is_unmasked(change.mask, pair, x, y) { continue }
      top = response.at(x, y)
      if top * top < screen * screen * pair.exposure.variance_at(x, y) { continue }
      if not is_peak(radius / 2, (dx, dy) => top.sign() * response.at(x + dx, y + dy)) { continue }

      if measure_peak(pair, change, detector, response, radius, x, y) is some(spot) {
        spots.push(spot)
      }
    }
  }

  spots.sorted_by(spot => -spot.significance)
}

// Fits a star's shape to the peak at (x, y), and returns it if it's significant.
fn measure_peak(
  pair: Pair,
  change: Difference,
  detector: Detector,
  response: Response,
  radius: Size,
  x: Int,
  y: Int,
) -> Spot? {
  claim if result is some(spot) {
    spot.x == x and spot.y == y and spot.significance >= detector.threshold
  }

  x_offset = vertex(response.at(x - 1, y), response.at(x, y), response.at(x + 1, y))
  y_offset = vertex(response.at(x, y - 1), response.at(x, y), response.at(x, y + 1))
  bell = Patch.gaussian(radius, detector.sigma, x_offset, y_offset)
  aperture = Aperture(pair, change, bell, x, y)
  signal = aperture.signal(pair, change)
  own_variance = aperture.variance(pair.exposure)

  // Most peaks are only noise, and can be told from that before the slower errors are worked out.
  if signal.abs() < detector.threshold * own_variance.sqrt() { return none }
  variance = own_variance
    + aperture.reference_variance(pair, detector.kernel)
    + aperture.kernel_variance(pair, detector)
    + aperture.residue_variance(pair, change, detector)
  significance = signal.abs() / variance.sqrt()
  if not (significance >= detector.threshold) { return none }

  weights = aperture.weights.values
  flux = signal * bell.sum() / dot(weights, weights)
  Spot { x, y, x_offset, y_offset, flux, significance, is_near_mask: weights.has(0.0) }
}

// A weight for each pixel around (x, y), which is 0 if it's masked or outside the field.
data Aperture { x: Int, y: Int, weights: Patch }

fn Aperture.new(pair: Pair, change: Difference, bell: Patch, x: Int, y: Int) -> Aperture {
  weights = Patch.filled_by(bell.radius, (dx, dy) => {
    if is_unmasked(change.mask, pair, x + dx, y + dy) { bell.at(dx, dy) } else { 0.0 }
  })

  Aperture { x, y, weights }
}

// Calls `term` with each pixel that has a weight, and that weight.
fn Aperture.map(self, term: fn(Int, Int, F64) -> F64) -> List<F64> {
  var terms = List<F64>()
  for dy in -@weights.radius..=@weights.radius {
    for dx in -@weights.radius..=@weights.radius {
      weight = @weights.at(dx, dy)
      if weight != 0.0 { terms.push(term(@x + dx, @y + dy, weight)) }
    }
  }

  terms
}

fn Aperture.signal(self, pair: Pair, change: Difference) -> F64 {
  sum(@map((x, y, weight) => weight * F64(change.pixels[y * pair.width + x])))
}

fn Aperture.variance(self, picture: Image) -> F64 {
  sum(@map((x, y, weight) => weight * weight * picture.variance_at(x, y)))
}

// Blurring shares each reference pixel's noise among its neighbors, so adding up the difference's
// variances would give too little. This follows each pixel through the kernel and the aperture.
fn Aperture.reference_variance(self, pair: Pair, fitted: Kernel) -> F64 {
  padded = Patch.filled_by(@weights.radius + 2 * fitted.radius, (dx, dy) => {
    if max(dx.abs(), dy.abs()) <= @weights.radius { @weights.at(dx, dy) } else { 0.0 }
  })

  mirrored = Patch { radius: fitted.radius, values: fitted.at(@x, @y).values.reversed() }

  // No unmasked pixel's kernel reaches one that's bad or outside the field, so those get no weight.
  Aperture { x: @x, y: @y, weights: blur(padded, mirrored) }.variance(pair.reference)
}

// The variance that the kernel's own errors add, which grows with the starlight in its reach.
fn Aperture.kernel_variance(self, pair: Pair, detector: Detector) -> F64 {
  sky = median(@map((x, y, _) => pair.reference.pixel_at(x, y)))

  // As above, the pixels that are bad or outside the field get no weight.
  starlight = Patch.filled_by(@weights.radius + detector.kernel.radius, (dx, dy) => {
    if pair.is_good(@x + dx, @y + dy) {
      pair.reference.pixel_at(@x + dx, @y + dy) - sky
    } else {
      0.0
    }
  })

  detector.doubt.variance_of(blur(starlight, @weights), @x, @y)
}

// The square of the signal that unchanged stars may leave, here and from nearby.
fn Aperture.residue_variance(self, pair: Pair, change: Difference, detector: Detector) -> F64 {
  levels = @map((x, y, _) => pair.exposure.pixel_at(x, y) - F64(change.pixels[y * pair.width + x]))
  steady_light = dot(@map((_, _, weight) => weight), levels) - @weights.sum() * median(levels)
  halo =
    @weights.sum() * halo_at(pair, @x, @y, detector.kernel.radius, detector.blur_variance.abs())
  (detector.tolerance * steady_light).powi(2) + halo * halo
}

// Where a parabola through three values turns, relative to the middle one, which is the peak.
fn vertex(before: F64, peak: F64, after: F64) -> F64 {
  (rise, fall) = (peak - before, peak - after)
  0.5 * (rise - fall) / (rise + fall)
}

// An image after a filter that's the same across and down. It's 0 outside the field.
type Response { width: Int, height: Int, values: List<F32> }

fn Response.new(pixels: [F32], width: Int, height: Int, profile: [F64]) -> Response {
  radius = profile.size / 2
  var values = List.filled(pixels.size, F32(0)), line = List.filled(width + 2 * radius, F32(0))
  for y in 0..height {
    line.fill(0.0)
    for row in max(y - radius, 0)..min(y + radius + 1, height) {
      add_row(
        edit line[radius..][..width],
        pixels[row * width..][..width],
        F32(profile[row - y + radius]),
      )
    }

    for at, weight in profile {
      add_row(edit values[y * width..][..width], line[at..][..width], F32(weight))
    }
  }

  Response { width, height, values }
}

fn Response.at(self, x: Int, y: Int) -> F64 {
  if 0 <= x < @width and 0 <= y < @height { @values[y * @width + x] } else { 0.0 }
}

simd fn add_row(edit sums: [F32], values: [F32], weight: F32) {
  require sums.size == values.size

  for i in 0..sums.size { sums[i] += weight * values[i] }
}
