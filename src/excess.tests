import ./clearance { Clearance }
import ./scenes {
  Picture, Source, height, index, pair_of, photograph, plain_night, sharp_night, stamps_of,
  star_grid, true_kernel, width,
}

fn factors_between(reference: Picture, exposure: Picture) -> Factors {
  pair = pair_of(reference, exposure)
  kernel = true_kernel()
  difference = Difference(pair, Clearance(pair), kernel, 0.0)
  stamps =
    stamps_of(photograph(star_grid(0), sharp_night, 1), photograph(star_grid(0), plain_night, 2))
  Excess(difference, kernel, plain_night.seeing, stamps).at(pair, 20, 20)
}

fn restated(picture: Picture, scale: F64) -> Picture {
  Picture { ..picture, noise: picture.noise.map(sigma => F32(scale) * sigma) }
}

test "each picture's misstated noise is made up for, and a bright new star adds nothing" {
  (own, archived) = each((1.0, 1.0), (0.6, 1.0), (1.0, 0.6), (1.5, 1.5))
  exposure = photograph([Source { x: 90.0, y: 80.0, flux: 300_000.0 }], plain_night, 2)
  factors =
    factors_between(restated(photograph([], sharp_night, 1), archived), restated(exposure, own))
  expect (own * factors.exposure.sqrt() - 1.0).abs() < 0.15
  expect (archived * factors.reference.sqrt() - 1.0).abs() < 0.15
}

test "new stars all over the field add nothing" {
  gap = each(22, 30)
  stars =
    List.filled_by(80, n => Source { x: F64(gap * (n % 10)), y: F64(gap * (n / 10)), flux: 3000.0 })
  factors = factors_between(photograph([], sharp_night, 1), photograph(stars, plain_night, 2))
  expect (factors.exposure.sqrt() - 1.0).abs() < 0.15
}

test "a part that was filled in doesn't lower the errors of the rest" {
  var reference = photograph([], sharp_night, 1), exposure = photograph([], plain_night, 2)
  reference.pixels[index(0, height / 2)..].fill(100.0)
  exposure.pixels[index(0, height / 2)..].fill(100.0)
  factors = factors_between(reference, exposure)
  expect 0.75 * factors.exposure + 0.25 * factors.reference > 0.85
}

test "a field with too little room to measure is taken at its word" {
  var exposure = photograph([], plain_night, 2)
  exposure.noise.fill(1.0)
  exposure.mask[index(0, 22)..].fill(1)
  expect factors_between(photograph([], sharp_night, 1), exposure)
    == Factors { exposure: 1.0, reference: 1.0 }
}
