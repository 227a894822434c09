import ./basis { kernel_basis }
import ./scenes { Night, height, photograph, sharp_night, soft_night, stamps_of, star_grid, width }

fn fit_night(night: Night, reference: Night = sharp_night) -> (Kernel, List<Stamp>) {
  stamps = stamps_of(photograph(star_grid(0), reference, 1), photograph(star_grid(0), night, 2))
  shapes = kernel_basis(5)
  evidence = stamps.map(stamp => weigh(stamp, shapes))
  fitted =
    fit_kernel(evidence, shapes, 5, Surface { width, height, degree: 2 }) else panic("no fit")
  (fitted.kernel, stamps)
}

test "the kernel recovers the clouds and the seeing in each part of the field" {
  (fitted, _) = fit_night(soft_night)
  for (x, y) in [(25, 25), (100, 85), (175, 145)] {
    expect (fitted.at(x, y).sum() - 0.8).abs() < 0.02

    sigma = 1.6 + 0.3 * F64(x + y) / F64(width + height)
    peak = 0.8 * (1.1 / sigma).powi(2)
    blurred = blur(Patch.gaussian(11, 1.1), fitted.at(x, y))
    for at, value in Patch.gaussian(6, sigma).values {
      expect (blurred.values[at] / peak - value).abs() < 0.02
    }
  }
}

test "stars match to within their noise, on a softer, shifted, equal or sharper night" {
  (night, reference) = each(
    (soft_night, sharp_night),
    (Night { ..soft_night, shift: 0.6 }, sharp_night),
    (sharp_night, sharp_night),
    // Sharpening amplifies the reference's noise, so it's only exact from a deep stack.
    (Night { seeing: 1.0 }, Night { ..sharp_night, frames: 16.0 }),
  )
  (fitted, stamps) = fit_night(night, reference)
  expect stamps.size == 30
  for stamp in stamps { expect 0.6 < misfit(stamp, fitted, 0.01) < 1.4 }
}

expect fit_kernel([], kernel_basis(1), 1, Surface { width, height, degree: 0 }) is none
