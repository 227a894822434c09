// The caller's pictures, and what makes one of their pixels bad.

import ./patch { Patch }

// One picture. Each slice has `width * height` items, and pixel (x, y) is at `y * width + x`.
pub data Image {
  width: Int,
  height: Int,
  // The light in each pixel, in any linear unit, with or without the sky.
  pixels: [F32],
  // One standard deviation of each pixel, in the same unit, including its own photon noise.
  noise: [F32],
  // Anything but 0 marks a bad pixel.
  mask: [u8],
  // A pixel at or above this is saturated. It may be infinity.
  saturation: F32,
}

// Archives write numbers of this size and up, such as FLT_MAX, to mean "no data".
const placeholder: F32 = 1e30

pub fn Image.has_shape(self, width: Int, height: Int) -> Bool {
  @width == width
    and @height == height
    and width > 0
    and height > 0
    and width.checked_mul(height) == @pixels.size
    and @noise.size == @pixels.size
    and @mask.size == @pixels.size
}

pub fn Image.pixel_at(self, x: Int, y: Int) -> F64 { @pixels[y * @width + x] }

pub fn Image.variance_at(self, x: Int, y: Int) -> F64 {
  noise = F64(@noise[y * @width + x])
  noise * noise
}

// Every reason for a pixel to be bad, as NOTES.md gives them. The claims about the mask rest on
// this alone, so it shares nothing with the code.
pub spec fn is_bad(flag: u8, value: F32, noise: F32, saturation: F32) -> Bool {
  flag != 0
    or value >= saturation
    or noise <= 0.0
    or value.is_nan()
    or noise.is_nan()
    or saturation.is_nan()
    or value >= 1e30
    or value <= -1e30
    or noise >= 1e30
}

// A pixel is good unless it's masked or saturated, or its value or its noise is no measurement.
pub fn Image.is_good(self, at: Int) -> Bool {
  require 0 <= at < @pixels.size, at < @noise.size, at < @mask.size
  claim result == not is_bad(@mask[at], @pixels[at], @noise[at], @saturation)
  claim if result { @mask[at] == 0 and @pixels[at] < @saturation }
  claim if result {
    @pixels[at].is_finite() and @noise[at].is_finite() and @noise[at] > 0.0
  }

  @mask[at] == 0
    and @pixels[at] < @saturation
    and @pixels[at].abs() < placeholder
    and 0.0 < @noise[at] < placeholder
}

// Two aligned pictures of one field.
pub data Pair { width: Int, height: Int, reference: Image, exposure: Image }
  where reference.has_shape(width, height) and exposure.has_shape(width, height)

// Returns none unless both pictures, and all of their slices, are of one size.
pub fn pair_up(reference: Image, exposure: Image) -> Pair? {
  claim if result is some(pair) {
    identical(pair.reference, reference) and identical(pair.exposure, exposure)
  }

  (width, height) = (reference.width, reference.height)
  if not (reference.has_shape(width, height) and exposure.has_shape(width, height)) { return none }
  Pair { width, height, reference, exposure }
}

pub spec fn is_good_pixel(pair: Pair, x: Int, y: Int) -> Bool {
  Pair { width, height, reference, exposure } = pair
  at = y * width + x
  0 <= x < width
    and 0 <= y < height
    and not is_bad(
      reference.mask[at],
      reference.pixels[at],
      reference.noise[at],
      reference.saturation,
    )
    and not is_bad(exposure.mask[at], exposure.pixels[at], exposure.noise[at], exposure.saturation)
}

// Whether (x, y) is inside the field, and good in both pictures.
pub fn Pair.is_good(self, x: Int, y: Int) -> Bool {
  claim result == is_good_pixel(self, x, y)

  0 <= x < @width
    and 0 <= y < @height
    and @reference.is_good(y * @width + x)
    and @exposure.is_good(y * @width + x)
}

// The variance that a pixel adds to a smooth sum over the difference, if the kernel sums to `gain`.
pub fn Pair.variance_at(self, x: Int, y: Int, gain: F64) -> F64 {
  @exposure.variance_at(x, y) + gain * gain * @reference.variance_at(x, y)
}

// One of the two pictures around (x, y), and its variance. Both are NaN at a bad pixel.
pub fn Pair.picture_around(self, picture: Image, x: Int, y: Int, radius: Size) -> (Patch, Patch) {
  pixels = Patch.filled_by(radius, (dx, dy) => {
    if @is_good(x + dx, y + dy) { picture.pixel_at(x + dx, y + dy) } else { F64.nan() }
  })

  variance = Patch.filled_by(radius, (dx, dy) => {
    if pixels.at(dx, dy).is_nan() { F64.nan() } else { picture.variance_at(x + dx, y + dy) }
  })

  (pixels, variance)
}
