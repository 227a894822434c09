import ./scenes { Source, pair_of, photograph, plain_night, sharp_night, true_detector, width }

// The glow at (100, 80), on the side of a mound that's 40 times a pixel's noise.
fn glow_on_mound(edit detector: Detector) -> Glow {
  for at, edit level in detector.difference.pixels {
    away = F64(at % width - 106).hypot(F64(at / width - 83)) / 8.0
    level += F32(400.0 * (-0.5 * away * away).exp())
  }

  Glow(detector, smooth_shapes(10), Patch.filled_by(10, (_, _) => 0.0), 100, 80)
    else panic("no fit")
}

test "a smooth mound has nothing that stands clear of it" {
  (reference, exposure) = (photograph([], sharp_night, 1), photograph([], plain_night, 2))
  var detector = true_detector(pair_of(reference, exposure))
  glow = glow_on_mound(edit detector)
  expect glow.leads(detector, 4.0).is_empty() and glow.sighting(detector, 5.0) is none
}

test "a star that's fainter than the mound under it is found and measured" {
  nova = Source { x: 101.2, y: 78.8, flux: 3000.0 }
  (reference, exposure) = (photograph([], sharp_night, 1), photograph([nova], plain_night, 2))
  var detector = true_detector(pair_of(reference, exposure))
  glow = glow_on_mound(edit detector)
  best = try glow.leads(detector, 4.0).max_by(lead => lead.contrast)
  expect (best.x, best.y) == (101, 79)

  star = try glow.sighting(detector, 5.0)
  expect (star.x, star.y) == (101, 79) and star.lumpiness < 1.0
  expect (star.x_offset - 0.2).abs() < 0.15 and (star.y_offset + 0.2).abs() < 0.15

  // This star is a Gaussian, so it lacks the wings that are counted for it.
  expect 3000.0 < star.flux < 4000.0
}
