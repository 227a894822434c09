// Lists the significant spots in a difference image, with a filter shaped like a star.

import math { dot }
import ./aperture { Aperture, Detector, is_unmasked }
import ./difference { Difference }
import ./image { Pair }
import ./patch { Patch, is_peak, vertex }

// Something that has changed.
pub data Spot {
  // The pixel that it's centered on, which is never masked.
  x: Int,
  y: Int,
  // From that pixel's middle to the spot's, at most half a pixel each way.
  x_offset: F64,
  y_offset: F64,
  // The light that was gained, or lost if it's negative, in the exposure's unit.
  flux: F64,
  // The size of `flux` over its error, which includes what bright stars may leave behind.
  significance: F64,
  // Part of it is masked, so its flux and position are less sure.
  is_near_mask: Bool,
}

// Returns the spots, the most significant first.
pub fn find_spots(pair: Pair, change: Difference, detector: Detector) -> List<Spot> {
  claim every spot in result { is_unmasked(change.mask, pair, spot.x, spot.y) }
  claim every spot in result { spot.significance >= detector.threshold }

  bell = detector.bell()
  radius = bell.radius
  response = Response(change.pixels, pair.width, pair.height, bell.row(0))

  // Measuring is slow, so it's kept for peaks that come near the threshold by the exposure's noise
  // alone. The margin allows for a peak's own pixel being noisier than those around it.
  screen = 0.5 * detector.threshold * dot(bell.values, bell.values).sqrt()
  var spots = List<Spot>()
  for y in 0..pair.height {
    for x in 0..pair.width {
      if not is_unmasked(change.mask, pair, x, y) { continue }
      top = response.at(x, y)
      if top * top < screen * screen * pair.exposure.variance_at(x, y) { continue }
      if not is_peak(radius / 2, (dx, dy) => top.sign() * response.at(x + dx, y + dy)) { continue }

      if measure_peak(pair, change, detector, response, radius, x, y) is some(spot) {
        spots.push(spot)
      }
    }
  }

  spots.sorted_by(spot => -spot.significance)
}

// Fits a star's shape to the peak at (x, y), and returns it if it's significant.
fn measure_peak(
  pair: Pair,
  change: Difference,
  detector: Detector,
  response: Response,
  radius: Size,
  x: Int,
  y: Int,
) -> Spot? {
  claim if result is some(spot) {
    spot.x == x and spot.y == y and spot.significance >= detector.threshold
  }

  x_offset = vertex(response.at(x - 1, y), response.at(x, y), response.at(x + 1, y))
  y_offset = vertex(response.at(x, y - 1), response.at(x, y), response.at(x, y + 1))
  bell = Patch.gaussian(radius, detector.sigma, x_offset, y_offset)
  aperture = Aperture(pair, change, bell, x, y)
  signal = aperture.signal(pair, change)
  own_variance = aperture.variance(pair.exposure)

  // Most peaks are only noise, and can be told from that before the slower errors are worked out.
  if signal.abs() < detector.threshold * own_variance.sqrt() { return none }
  variance = own_variance
    + aperture.reference_variance(pair, detector.kernel)
    + aperture.kernel_variance(pair, detector)
    + aperture.residue_variance(pair, change, detector)
    + aperture.glow_variance(pair, detector.kernel)
  significance = signal.abs() / variance.sqrt()
  if not (significance >= detector.threshold) { return none }

  weights = aperture.weights.values
  flux = signal * bell.sum() / dot(weights, weights)
  Spot { x, y, x_offset, y_offset, flux, significance, is_near_mask: weights.has(0.0) }
}

// An image after a filter that's the same across and down. It's 0 outside the field.
type Response { width: Int, height: Int, values: List<F32> }

fn Response.new(pixels: [F32], width: Int, height: Int, profile: [F64]) -> Response {
  radius = profile.size / 2
  var values = List.filled(pixels.size, F32(0)), line = List.filled(width + 2 * radius, F32(0))
  for y in 0..height {
    line.fill(0.0)
    for row in max(y - radius, 0)..min(y + radius + 1, height) {
      add_row(
        edit line[radius..][..width],
        pixels[row * width..][..width],
        F32(profile[row - y + radius]),
      )
    }

    for at, weight in profile {
      add_row(edit values[y * width..][..width], line[at..][..width], F32(weight))
    }
  }

  Response { width, height, values }
}

fn Response.at(self, x: Int, y: Int) -> F64 {
  if 0 <= x < @width and 0 <= y < @height { @values[y * @width + x] } else { 0.0 }
}

simd fn add_row(edit sums: [F32], values: [F32], weight: F32) {
  require sums.size == values.size

  for i in 0..sums.size { sums[i] += weight * values[i] }
}
