import ./clearance { Clearance }
import ./scenes {
  Picture, Source, index, pair_of, photograph, plain_night, sharp_night, true_detector,
}

fn excess_of(exposure: Picture) -> F64 {
  reference = photograph([], sharp_night, 1)
  pair = pair_of(reference, exposure)
  kernel = true_detector().kernel
  change = Difference(pair, Clearance(pair), kernel, 0.0)
  Excess(pair, change, kernel, plain_night.seeing).at(pair, 20, 20)
}

test "noise that's understated is made up for, and a bright new star adds nothing" {
  exposure = photograph([Source { x: 90.0, y: 80.0, flux: 300_000.0 }], plain_night, 2)
  (scale, low, high) = each((2.0, 1.0, 1.0), (1.0, 1.0, 1.2), (0.5, 1.6, 2.3))
  noise = exposure.noise.map(sigma => F32(scale) * sigma)
  expect low <= excess_of(Picture { ..exposure, noise }) <= high
}

test "a field with too little room to measure is taken at its word" {
  var exposure = photograph([], plain_night, 2)
  exposure.noise.fill(1.0)
  exposure.mask[index(0, 40)..].fill(1)
  expect excess_of(exposure) == 1.0
}
