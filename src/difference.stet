// The exposure less the blurred reference.

import ./clearance { Clearance, is_clear }
import ./image { Pair }
import ./kernel { Kernel }
import ./sky { remove_sky }
import ./wings { cover_halos }

// Where the mask is 1, the pixel and its noise are 0.
pub data Difference { pixels: List<F32>, noise: List<F32>, mask: List<u8> }

// Whether `mask` is 1 where the kernel touches a bad pixel or leaves the field, and 0 elsewhere.
pub spec fn is_exact_mask(mask: [u8], pair: Pair, radius: Int) -> Bool {
  mask.size == pair.width * pair.height and every at, flag in mask {
    flag == if is_clear(pair, at % pair.width, at / pair.width, radius) { 0 } else { 1 }
  }
}

pub spec fn is_blank_under(values: [F32], mask: [u8]) -> Bool {
  values.size == mask.size and every at, flag in mask { flag == 0 or values[at] == 0.0 }
}

// `reference_sky` need only be rough. It's left out of the blur so that a bright sky doesn't
// magnify small errors in the kernel's sum.
pub fn Difference.new(
  pair: Pair,
  clearance: Clearance,
  fitted: Kernel,
  reference_sky: F64,
) -> Difference {
  proved require clearance.describes(pair)
  claim is_exact_mask(result.mask, pair, fitted.radius)
  claim is_blank_under(result.pixels, result.mask) and is_blank_under(result.noise, result.mask)

  mask = spread_mask(pair, clearance, fitted.radius)
  var pixels = List.filled(mask.size, F32(0)), noise = List.filled(mask.size, F32(0))
  for y in fitted.radius..pair.height - fitted.radius {
    invariant is_blank_under(pixels, mask) and is_blank_under(noise, mask)

    blurred = fitted.blur_row(pair.reference, reference_sky, y)
    for x in 0..pair.width {
      at = y * pair.width + x
      if mask[at] != 0 { continue }
      pixels[at] = F32(pair.exposure.pixel_at(x, y) - blurred.light[x])
      noise[at] = F32((pair.exposure.variance_at(x, y) + blurred.variance[x]).sqrt())
    }
  }

  remove_sky(edit pixels, mask, cover_halos(pair, mask, fitted.radius), pair.width, pair.height)
  Difference { pixels, noise, mask }
}

pub fn Difference.is_finite(self) -> Bool {
  @pixels.all(value => value.is_finite()) and @noise.all(value => value.is_finite())
}

fn spread_mask(pair: Pair, clearance: Clearance, radius: Size) -> List<u8> {
  proved require clearance.describes(pair)
  claim is_exact_mask(result, pair, radius)

  List.filled_by(pair.width * pair.height, at => {
    if clearance.is_clear_around(pair, at % pair.width, at / pair.width, radius) {
      u8(0)
    } else {
      1
    }
  })
}
