// A blurring kernel that varies smoothly across the field, and how it's applied.

import ./image { Image }
import ./least_squares { add_scaled }
import ./patch { Patch }

pub type Degree = Int where 0 <= it <= 2

// The polynomials in x and y, up to a degree, over a field of some size.
pub data Surface { width: Int, height: Int, degree: Degree }

// The powers of x and y in each term, lowest degree first.
const powers: [(Int, Int); 6] = [(0, 0), (1, 0), (0, 1), (2, 0), (1, 1), (0, 2)]

pub fn Surface.term_count(self) -> Size { (@degree + 1) * (@degree + 2) / 2 }

pub fn Surface.place_of(self, x: Int, y: Int) -> (F64, F64) {
  (centered(x, @width), centered(y, @height))
}

pub fn Surface.terms_at(self, x: Int, y: Int) -> List<F64> {
  (u, v) = @place_of(x, y)
  powers[..@term_count()].map(((i, j)) => u.powi(i) * v.powi(j))
}

// Maps a coordinate into -1 to 1, where its powers are all of one size.
fn centered(coordinate: Int, size: Int) -> F64 { F64(2 * coordinate + 1 - size) / F64(size) }

// Each weight is a polynomial over the field, so there's a patch of coefficients for each term.
pub data Kernel { radius: Size, surface: Surface, coefficients: List<Patch> }

// The blurred pixel (x, y) is the sum of these weights times the pixels at the same offsets from
// it.
pub fn Kernel.at(self, x: Int, y: Int) -> Patch {
  blend(@radius, @coefficients, @surface.terms_at(x, y))
}

pub fn blend(radius: Size, patches: [Patch], amounts: [F64]) -> Patch {
  var total = Patch.filled_by(radius, (_, _) => 0.0)
  for i, part in patches { add_scaled(edit total.values, part.values, amounts[i]) }
  total
}

// Blurs with fixed weights. The result is narrower than the source by their radius.
pub fn blur(source: Patch, weights: Patch) -> Patch {
  radius = source.radius - weights.radius
  stride = source.side()

  // The sums keep the source's stride, so that each weight takes one long loop.
  var sums = List.filled(2 * radius * (stride + 1) + 1, 0.0)
  for row, part in weights.values.chunks(weights.side()) {
    add_shifted(edit sums, source.values[row * stride..], part)
  }

  Patch.filled_by(radius, (dx, dy) => sums[(dy + radius) * stride + dx + radius])
}

// Adds each weight times the values, shifted by that weight's index. Taking five at a time saves
// most of the stores, and adds them in the same order.
fn add_shifted(edit sums: [F64], values: [F64], weights: [F64]) {
  for at in 0..weights.size / 5 {
    add_five(edit sums, values[5 * at..][..sums.size + 4], weights[5 * at..][..5])
  }

  for at in weights.size / 5 * 5..weights.size {
    add_scaled(edit sums, values[at..][..sums.size], weights[at])
  }
}

simd fn add_five(edit sums: [F64], values: [F64], weights: [F64]) {
  require values.size == sums.size + 4, weights.size == 5

  (a, b, c, d, e) = (weights[0], weights[1], weights[2], weights[3], weights[4])
  for i in 0..sums.size {
    sums[i] = sums[i]
      + a * values[i]
      + b * values[i + 1]
      + c * values[i + 2]
      + d * values[i + 3]
      + e * values[i + 4]
  }
}

// The same as `blur`, and much faster, for weights that are one profile across times the same one
// down.
pub fn blur_both_ways(source: Patch, profile: [F64]) -> Patch {
  blur_across_and_down(source, profile, profile)
}

// The same, with a profile for each way.
pub fn blur_across_and_down(source: Patch, across: [F64], down: [F64]) -> Patch {
  require across.size == down.size

  radius = source.radius - down.size / 2
  stride = source.side()
  var columns = List.filled((2 * radius + 1) * stride, 0.0)
  for at, weight in down {
    add_scaled(edit columns, source.values[at * stride..][..columns.size], weight)
  }

  var sums = List.filled(2 * radius * (stride + 1) + 1, 0.0)
  add_shifted(edit sums, columns, across)
  Patch.filled_by(radius, (dx, dy) => sums[(dy + radius) * stride + dx + radius])
}

pub data BlurredRow { light: List<F64>, variance: List<F64> }

// This many columns are blurred at a time, so that their sums stay in the fastest cache.
const strip_width = 256

// Blurs row `y` of the image, less a constant `sky`, with each pixel's own kernel. Pixels whose
// kernel would leave the image sideways are left at zero.
pub fn Kernel.blur_row(self, image: Image, sky: F64, y: Int) -> BlurredRow {
  require @radius <= y < image.height - @radius

  weights = @quadratics_along_row(y)
  positions = List.filled_by(image.width, x => centered(x, image.width))
  var light = List.filled(image.width, 0.0), variance = List.filled(image.width, 0.0)
  for start in @radius..image.width - @radius by strip_width {
    end = min(start + strip_width, image.width - @radius)
    for dy in -@radius..=@radius {
      for dx in -@radius..=@radius {
        offset = (y + dy) * image.width + dx
        strip = Strip {
          positions: positions[start..end],
          pixels: image.pixels[offset + start..offset + end],
          noise: image.noise[offset + start..offset + end],
        }

        weight = weights[(dy + @radius) * (2 * @radius + 1) + dx + @radius]
        add_weighted(edit light[start..end], edit variance[start..end], strip, weight, sky)
      }
    }
  }

  BlurredRow { light, variance }
}

// Along one row, each weight is a quadratic in x. Returns their coefficients, lowest power first.
fn Kernel.quadratics_along_row(self, y: Int) -> List<[F64; 3]> {
  var quadratics = List.filled((2 * @radius + 1).pow(2), [0.0; 3])
  for term, part in @coefficients {
    (x_power, y_power) = powers[term]
    factor = centered(y, @surface.height).powi(y_power)
    for at, value in part.values { quadratics[at][x_power] += factor * value }
  }

  quadratics
}

data Strip { positions: [F64], pixels: [F32], noise: [F32] }

simd fn add_weighted(
  edit light: [F64],
  edit variance: [F64],
  strip: Strip,
  quadratic: [F64; 3],
  sky: F64,
) {
  require variance.size == light.size, strip.positions.size == light.size
  require strip.pixels.size == light.size, strip.noise.size == light.size

  Strip { positions, pixels, noise } = strip
  (constant, linear, square) = (quadratic[0], quadratic[1], quadratic[2])
  for i in 0..light.size {
    weight = constant + positions[i] * (linear + positions[i] * square)
    error = weight * F64(noise[i])
    light[i] += weight * (F64(pixels[i]) - sky)
    variance[i] += error * error
  }
}
