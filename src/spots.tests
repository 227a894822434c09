import ./scenes {
  Night, Picture, Source, height, index, pair_of, photograph, plain_night, sharp_night, stamps_of,
  star_grid, true_detector, width,
}
import ./stars { exposure_sigma }

const night = plain_night
const sigma = night.seeing

fn spots_between(reference: Picture, exposure: Picture) -> List<Spot> {
  find_spots(true_detector(pair_of(reference, exposure)))
}

test "the stars' width is measured" {
  stamps = stamps_of(photograph(star_grid(0), sharp_night, 1), photograph(star_grid(0), night, 2))
  expect (exposure_sigma(stamps) - sigma).abs() < 0.03
}

test "a new star and a vanished one are each listed once, with their places and fluxes" {
  gone = Source { x: 120.0, y: 30.0, flux: 3000.0 }
  nova = Source { x: 50.3, y: 59.6, flux: 20_000.0 }
  spots = spots_between(photograph([gone], sharp_night, 1), photograph([nova], night, 2))
  expect spots.map(spot => (spot.x, spot.y, spot.is_near_mask))
    == [(50, 60, false), (120, 30, false)]
  expect (spots[0].x_offset - 0.3).abs() < 0.05 and (spots[0].y_offset + 0.4).abs() < 0.05
  expect (spots[0].flux - 20_000.0).abs() < 500.0 and (spots[1].flux + 3000.0).abs() < 300.0
}

test "a bright star has to change by more than the tolerance allows for" {
  star = Source { x: 50.0, y: 60.0, flux: 400_000.0 }
  (factor, count) = each((1.03, 0), (1.08, 1))
  exposure = photograph([Source { ..star, flux: star.flux * factor }], night, 2)
  expect spots_between(photograph([star], sharp_night, 1), exposure).size == count
}

test "a new star under the mask is at most listed beside it, with a flag" {
  var reference = photograph([], sharp_night, 1)
  reference.noise[index(50, 60)] = F32.nan()
  distance = each(0, 4, 5, 6, 8)
  exposure = photograph([Source { x: F64(50 + distance), y: 60.0, flux: 20_000.0 }], night, 2)
  spots = spots_between(reference, exposure)
  expect spots.size == Int(distance > 0)
  expect spots.all(spot => spot.x > 55 and spot.is_near_mask)
}

test "an empty sky's fluxes scatter by their errors, even from a noisy reference" {
  reference = photograph([], Night { ..sharp_night, sky: each(10.0, 2500.0) }, 1)
  exposure = photograph([], night, 2)
  pair = pair_of(reference, exposure)
  detector = true_detector(pair)
  difference = detector.difference
  var ratios = List<F64>()
  for y in 5..height - 5 by 7 {
    for x in 5..width - 5 by 7 {
      aperture = Aperture(difference, Patch.gaussian(5, sigma), x, y)
      variance = aperture.variance(pair.exposure) + aperture.reference_variance(detector)
      ratios.push(aperture.signal(difference) / variance.sqrt())
    }
  }

  expect ((dot(ratios, ratios) / F64(ratios.size)).sqrt() - 1.0).abs() < 0.1
}
