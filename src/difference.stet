// The exposure less the blurred reference, and the ways to read it.

import ./clearance { Clearance, is_clear }
import ./image { Pair }
import ./kernel { Kernel }
import ./patch { Patch }
import ./sky { remove_sky }
import ./wings { cover_halos }

// `pair` has the pictures that it came from. Where the mask is 1, the pixel and its noise are 0.
pub data Difference { pair: Pair, pixels: List<F32>, noise: List<F32>, mask: List<u8> }

// Whether `mask` is 1 where the kernel touches a bad pixel or leaves the field, and 0 elsewhere.
pub spec fn is_exact_mask(mask: [u8], pair: Pair, radius: Int) -> Bool {
  mask.size == pair.width * pair.height and every at, flag in mask {
    flag == if is_clear(pair, at % pair.width, at / pair.width, radius) { 0 } else { 1 }
  }
}

pub spec fn is_blank_under(values: [F32], mask: [u8]) -> Bool {
  values.size == mask.size and every at, flag in mask { flag == 0 or values[at] == 0.0 }
}

// `reference_sky` need only be rough. It's left out of the blur so that a bright sky doesn't
// magnify small errors in the kernel's sum.
pub fn Difference.new(
  pair: Pair,
  clearance: Clearance,
  fitted: Kernel,
  reference_sky: F64,
) -> Difference {
  from pair
  proved require clearance.describes(pair)
  claim identical(result.pair, pair)
  claim is_exact_mask(result.mask, pair, fitted.radius)
  claim is_blank_under(result.pixels, result.mask) and is_blank_under(result.noise, result.mask)

  mask = spread_mask(pair, clearance, fitted.radius)
  var pixels = List.filled(mask.size, F32(0)), noise = List.filled(mask.size, F32(0))
  for y in fitted.radius..pair.height - fitted.radius {
    invariant is_blank_under(pixels, mask) and is_blank_under(noise, mask)

    blurred = fitted.blur_row(pair.reference, reference_sky, y)
    for x in 0..pair.width {
      at = y * pair.width + x
      if mask[at] != 0 { continue }
      pixels[at] = F32(pair.exposure.pixel_at(x, y) - blurred.light[x])
      noise[at] = F32((pair.exposure.variance_at(x, y) + blurred.variance[x]).sqrt())
    }
  }

  remove_sky(edit pixels, mask, cover_halos(pair, mask, fitted.radius), pair.width, pair.height)
  Difference { pair, pixels, noise, mask }
}

pub fn Difference.is_finite(self) -> Bool {
  @pixels.all(value => value.is_finite()) and @noise.all(value => value.is_finite())
}

// Whether (x, y) is inside the field, and clear of the mask.
pub fn Difference.is_unmasked(self, x: Int, y: Int) -> Bool {
  0 <= x < @pair.width and 0 <= y < @pair.height and @mask[y * @pair.width + x] == 0
}

pub fn Difference.pixel_at(self, x: Int, y: Int) -> F64 { @pixels[y * @pair.width + x] }

pub fn Difference.noise_at(self, x: Int, y: Int) -> F64 { @noise[y * @pair.width + x] }

// A row's pixels and its mask, which are faster to loop over than the calls above.
pub fn Difference.row(self, y: Int) -> ([F32], [u8]) {
  (@pixels[y * @pair.width..][..@pair.width], @mask[y * @pair.width..][..@pair.width])
}

// Steady light is the exposure less the difference, which is the blurred reference on the
// exposure's sky.
pub fn Difference.steady_at(self, x: Int, y: Int) -> F64 {
  @pair.exposure.pixel_at(x, y) - @pixel_at(x, y)
}

// A value for each unmasked pixel around (x, y), and NaN for the others.
pub fn Difference.values_around(
  self,
  x: Int,
  y: Int,
  radius: Size,
  value_at: fn(Int, Int) -> F64,
) -> Patch {
  Patch.filled_by(radius, (dx, dy) => {
    if @is_unmasked(x + dx, y + dy) { value_at(x + dx, y + dy) } else { F64.nan() }
  })
}

pub fn Difference.pixels_around(self, x: Int, y: Int, radius: Size) -> Patch {
  @values_around(x, y, radius, (u, v) => @pixel_at(u, v))
}

pub fn Difference.noise_around(self, x: Int, y: Int, radius: Size) -> Patch {
  @values_around(x, y, radius, (u, v) => @noise_at(u, v))
}

pub fn Difference.steady_around(self, x: Int, y: Int, radius: Size) -> Patch {
  @values_around(x, y, radius, (u, v) => @steady_at(u, v))
}

fn spread_mask(pair: Pair, clearance: Clearance, radius: Size) -> List<u8> {
  proved require clearance.describes(pair)
  claim is_exact_mask(result, pair, radius)

  List.filled_by(pair.width * pair.height, at => {
    if clearance.is_clear_around(pair, at % pair.width, at / pair.width, radius) {
      u8(0)
    } else {
      1
    }
  })
}
