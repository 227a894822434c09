import ./scenes { Night, Source, index, pair_of, photograph, sharp_night, stamps_of, star_grid }
import ./stars { exposure_sigma }

// The light that the fitted profile finds in a lone star of 1 at (x, y), without noise.
fn light_found(sources: [Source], night: Night, x: Int, y: Int) -> F64 {
  (reference, exposure) = (photograph(sources, sharp_night, 1), photograph(sources, night, 2))
  stamps = stamps_of(reference, exposure)
  profile =
    Profile(pair_of(reference, exposure), stamps, exposure_sigma(stamps)) else panic("no fit")
  lone = Source { x: F64(x) + 0.3, y: F64(y) - 0.2, flux: 1.0 }
  truth = photograph([lone], Night { ..night, sky: 0.0, frames: 1e30 }, 3)
  star = profile.model_at(x, y, 6, 0.3, -0.2).light
  star.dot(Patch.filled_by(6, (dx, dy) => truth.pixels[index(x + dx, y + dy)])) / star.dot(star)
}

test "a star's whole light is found, whatever its wings, its stretch and its place" {
  night = Night {
    seeing: 1.4,
    seeing_drift: 0.3,
    elongation: each(1.0, 1.3),
    beta: each(none, 2.5, 4.0),
  }

  (x, y) = each((15, 15), (185, 155))
  expect (light_found(star_grid(0), night, x, y) - 1.0).abs() < 0.015
}

test "faint neighbors and close pairs aren't taken for a star's shape" {
  grid = star_grid(0)
  neighbors = grid.map(star => Source { x: star.x + 7.0, y: star.y + 4.0, flux: 0.03 * star.flux })
  twins = grid[..6].map(star => Source { ..star, x: star.x + 1.8 })
  night = Night { seeing: 1.5, beta: each(none, 3.0) }
  expect (light_found(grid + neighbors + twins, night, 100, 85) - 1.0).abs() < 0.03
}

test "a model's changes are its light's derivatives" {
  features = [0.4, 0.1, -0.15, each(0.0, 0.3)]
  at = each(0..feature_count)
  var moved = copy features
  moved[at] += 1e-3
  (before, after) = (Moffat(features).model(8, 0.2, -0.4), Moffat(moved).model(8, 0.2, -0.4))
  step = after.light.less(before.light)
  error = step.less(before.changes[at], 1e-3)
  expect error.dot(error) < 0.02 * step.dot(step)
}
