import ./patch { Patch }
import ./scenes { Source, pair_of, photograph, sharp_night }

expect (Patch.filled_by(60, (dx, dy) => halo_profile(dx, dy, 5)).sum() - 1.0).abs() < 0.01

test "a halo rings a bright star, and spares its middle and the empty sky" {
  picture = photograph([Source { x: 50.0, y: 60.0, flux: 400_000.0 }], sharp_night, 1)
  pair = pair_of(picture, picture)
  expect halo_at(pair, 57, 60, 7, 2.0) > 50.0
  expect halo_at(pair, 50, 60, 7, 2.0) < 2.0
  expect halo_at(pair, 150, 60, 7, 2.0) < 0.1
  expect halo_at(pair, 57, 60, 7, 0.0) == 0.0
}
