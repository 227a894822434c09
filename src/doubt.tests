import ./kernel { blur }
import ./scenes { Night, Source, match_of, photograph, sharp_night, star_grid }

test "a kernel from faint stars is wrong by about as much as it's doubted" {
  sources = star_grid(0).map(source => Source { ..source, flux: 4000.0 })
  archived = Night { ..sharp_night, frames: each(1.0, 16.0) }
  star = Patch.gaussian(11, 1.1)
  var squares = List<F64>()
  for seed in 0..3 {
    matched =
      match_of(photograph(sources, archived, seed), photograph(sources, sharp_night, 9 + seed))
    for (x, y) in [(25, 25), (100, 85), (190, 160)] {
      for offset in -6..=6 by 2 {
        // The nights are alike, so the true kernel changes nothing.
        light = blur(star, Patch.gaussian(6, 1.1, F64(offset)))
        error = matched.kernel.at(x, y).dot(light) - light.at(0, 0)
        squares.push(error * error / matched.doubt.variance_of(light, x, y))
      }
    }
  }

  expect 0.4 < (squares.sum() / F64(squares.size)).sqrt() < 1.3
}
