import ./kernel { Surface }
import ./scenes { Night, height, index, pair_of, photograph, sharp_night, star_grid, width }

test "the true kernel leaves only noise, and a bad pixel spoils only what's masked" {
  var reference = photograph(star_grid(0), sharp_night, 1)
  reference.pixels[index(70, 40)] = F32.nan()
  exposure =
    photograph(star_grid(0), Night { seeing: 1.1.hypot(1.0), sky: 300.0, sky_slope: 0.5 }, 2)
  pair = pair_of(reference, exposure)
  bell = Patch.gaussian(4, 1.0)
  coefficients: List<Patch> = [bell.map(value => value / bell.sum())]
  exact = Kernel { radius: 4, surface: Surface { width, height, degree: 0 }, coefficients }

  Difference { pixels, noise, mask, .. } = Difference(pair, Clearance(pair), exact, 100.0)
  unmasked = mask.count(flag => flag == 0)
  expect unmasked == (width - 8) * (height - 8) - 9 * 9

  var squares = 0.0
  for at, flag in mask {
    if flag == 0 {
      squares += F64(pixels[at] / noise[at]).powi(2)
    } else {
      expect pixels[at] == 0.0 and noise[at] == 0.0
    }
  }

  expect (squares / F64(unmasked) - 1.0).abs() < 0.03
}
