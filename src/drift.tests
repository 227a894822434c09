import ./kernel { blur }
import ./scenes { Night, Source, height, match_of, photograph, sharp_night, star_grid, width }

test "a kernel from faint stars follows the seeing to the corners, and doesn't follow their noise" {
  var sources = star_grid(0).map(source => Source { ..source, flux: 12_000.0 })
  sources[7].flux = 400_000.0

  // The drift takes 28% off a star's peak, and these stars are too faint to show its slight curve.
  (seeing_drift, limit) = each((0.0, 0.01), (0.3, 0.05))
  night = Night { seeing: 1.6, seeing_drift }
  seed = each(0..3)
  fitted =
    match_of(photograph(sources, sharp_night, seed), photograph(sources, night, 9 + seed)).kernel
  for (x, y) in [(190, 10), (190, 160)] {
    sigma = night.seeing + night.seeing_drift * F64(x + y) / F64(width + height)
    blurred = blur(Patch.gaussian(11, 1.1), fitted.at(x, y)).scaled((sigma / 1.1).powi(2))
    for at, value in Patch.gaussian(6, sigma).values {
      expect (blurred.values[at] - value).abs() < limit
    }
  }
}
