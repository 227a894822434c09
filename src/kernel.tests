import random

expect Surface { width: 2, height: 4, degree: 2 }.terms_at(1, 0)
  == [1.0, 0.5, -0.75, 0.25, -0.375, 0.5625]

test "a weight picks up the pixel at its own offset" {
  source = Patch.filled_by(3, (dx, dy) => F64(10 * dy + dx))
  weights = Patch.filled_by(1, (dx, dy) => if (dx, dy) == (1, -1) { 2.0 } else { 0.0 })
  expect blur(source, weights) == Patch.filled_by(2, (dx, dy) => 2.0 * source.at(dx + 1, dy - 1))
}

test "a blurred row matches a plain sum over each pixel's own kernel" (seed: u32, degree: Degree) {
  var rng = random.new(seed)
  (width, height, y) = (strip_width + 15, 7, rng.between(2, 4))
  pixels = List.filled_by(width * height, _ => F32(rng.normal()))
  noise = List.filled_by(width * height, _ => F32(rng.float()))
  picture = Image { width, height, pixels, noise, mask: [], saturation: 9.0 }
  surface = Surface { width, height, degree }
  coefficients =
    List.filled_by(surface.term_count(), _ => Patch.filled_by(2, (_, _) => rng.normal()))
  kernel = Kernel { radius: 2, surface, coefficients }

  row = kernel.blur_row(picture, 0.5, y)
  for x in 2..width - 2 {
    weights = kernel.at(x, y)
    var light = 0.0, variance = 0.0
    for dy in -2..=2 {
      for dx in -2..=2 {
        light += weights.at(dx, dy) * (picture.pixel_at(x + dx, y + dy) - 0.5)
        variance += weights.at(dx, dy).powi(2) * picture.variance_at(x + dx, y + dy)
      }
    }

    expect (row.light[x] - light).abs() < 1e-10 and (row.variance[x] - variance).abs() < 1e-10
  }
}

test "blurring both ways is the same as blurring by the profile's square" {
  source = Patch.filled_by(6, (dx, dy) => F64(dx * dx * dx + 5 * dy + dx * dy))
  profile = [1.0, 2.0, 7.0]
  square = Patch.filled_by(1, (dx, dy) => profile[dx + 1] * profile[dy + 1])
  expect blur_both_ways(source, profile) == blur(source, square)

  down = [3.0, -1.0, 4.0]
  product = Patch.filled_by(1, (dx, dy) => profile[dx + 1] * down[dy + 1])
  expect blur_across_and_down(source, profile, down) == blur(source, product)
}
