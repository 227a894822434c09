import ./scenes { Source, height, index, pair_of, photograph, sharp_night, star_grid, width }

expect (Patch.filled_by(60, (dx, dy) => halo_profile(dx, dy, 5)).sum() - 1.0).abs() < 0.01

test "a halo rings a bright star, and spares its middle and the empty sky" {
  picture = photograph([Source { x: 50.0, y: 60.0, flux: 400_000.0 }], sharp_night, 1)
  pair = pair_of(picture, picture)
  expect halo_at(pair, 57, 60, 7, 2.0, (_, _) => 0.0) > 50.0
  expect halo_at(pair, 50, 60, 7, 2.0, (_, _) => 0.0) < 2.0
  expect halo_at(pair, 150, 60, 7, 2.0, (_, _) => 0.0) < 0.1
  expect halo_at(pair, 57, 60, 7, 0.0, (_, _) => 0.0) == 0.0
}

test "light that's left out has no halo" {
  picture = photograph([Source { x: 50.0, y: 60.0, flux: 400_000.0 }], sharp_night, 1)
  pair = pair_of(picture, picture)
  expect halo_at(pair, 57, 60, 7, 2.0, (x, y) => pair.exposure.pixel_at(x, y) - 100.0) < 0.1
}

test "a star whose core is masked still has a halo" {
  var picture = photograph([Source { x: 50.0, y: 60.0, flux: 400_000.0 }], sharp_night, 1)
  whole = halo_at(pair_of(picture, picture), 58, 60, 7, 2.0, (_, _) => 0.0)
  picture.mask[index(50, 60)] = 1
  expect halo_at(pair_of(picture, picture), 58, 60, 7, 2.0, (_, _) => 0.0) > 0.93 * whole
}

fn halos_among(sources: [Source]) -> List<u8> {
  picture = photograph(sources, sharp_night, 1)
  cover_halos(pair_of(picture, picture), List.filled(width * height, u8(0)), 7)
}

test "the sky near a bright star is covered, whether or not it saturates" {
  covered = halos_among([Source { x: 56.0, y: 56.0, flux: each(400_000.0, 4e6) }])
  expect covered[index(80, 56)] == 1 and covered[index(120, 56)] == 0
}

test "a crowd's halos leave some sky" {
  expect halos_among(star_grid(0)).count(flag => flag == 0) > width * height / 8
}
