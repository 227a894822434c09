import ./scenes {
  Picture, Source, height, index, match_of, photograph, sharp_night, soft_night, stamps_of,
  star_grid, width,
}
import ./stars { Star }

const surface = Surface { width, height, degree: 2 }

fn match_exposure(exposure: Picture, min_stars: Int = 20) -> Match {
  match_of(photograph(star_grid(0), sharp_night, 1), exposure, min_stars)
}

test "a star that has varied is dropped, and its neighbors aren't" {
  var sources = star_grid(0)
  changed = each(0, 5, 14, 24, 29)
  sources[changed].flux *= each(0.3, 0.7, 1.15, 1.45)
  kept = match_exposure(photograph(sources, soft_night, 2)).stamps.map(stamp => stamp.star)
  expect not kept.has(Star { x: 25 + 30 * (changed % 6), y: 25 + 30 * (changed / 6) })
  expect kept.size == 29
}

test "a star that far outshines the rest is dropped if it has moved, and only then" {
  var sources = star_grid(0).map(source => Source { ..source, flux: 8000.0 })
  sources[7].flux = 400_000.0
  reference = photograph(sources, sharp_night, 1)
  shift = each(0.0, 0.2)
  sources[7].x += shift
  exposure = photograph(sources, soft_night, 2)
  kept = match_of(reference, exposure).stamps.map(stamp => stamp.star)
  expect kept.has(Star { x: 55, y: 55 }) == (shift == 0.0)
  expect kept.size == stamps_of(reference, exposure).size - Int(shift != 0.0)
}

test "a star that a cosmic ray hit doesn't count as good" {
  var exposure = photograph(star_grid(0), soft_night, 2)
  expect match_exposure(exposure, 30).stamps.size == 30
  expect match_exposure(exposure, 31) fails :too_few_stars(30)
  exposure.pixels[index(86, 85)] += 4000.0
  expect match_exposure(exposure, 30) fails :too_few_stars(29)
}

test "noise estimates that are far too small mean that nothing matches" {
  exposure = photograph(star_grid(0), soft_night, 2)
  noise = exposure.noise.map(sigma => sigma / 2.0)
  expect match_exposure(Picture { ..exposure, noise }, 5) fails :poor_fit
}

test "stars on one side of the field only determine a constant kernel" {
  sources = star_grid(0)[..each(6, 18)]
  stamps = stamps_of(photograph(sources, sharp_night, 1), photograph(sources, soft_night, 2))
  expect not covers(stamps, surface, [(100, 25), (100, 164)])
  expect covers(stamps, Surface { ..surface, degree: 0 }, [(100, 25), (100, 164)])
}

expect worst([1.0, 50.0, 9.0, 45.0, F64.nan()]) == [1, 3, 4]
