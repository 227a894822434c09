import ./scenes {
  Night, Picture, Source, index, photograph, sharp_night, soft_night, stamps_of, star_grid,
}

fn picked(reference: Picture, exposure: Picture) -> List<Star> {
  stamps_of(reference, exposure).map(stamp => stamp.star)
}

fn picked_among(sources: [Source]) -> List<Star> {
  picked(photograph(sources, sharp_night, 1), photograph(sources, soft_night, 2))
}

const lone = Source { x: 50.0, y: 60.0, flux: 50_000.0 }

test "every isolated star is picked, and nothing in an empty sky" {
  expect picked_among(star_grid(0)).size == 30
  expect picked_among([lone]) == [Star { x: 50, y: 60 }]
  expect picked_among([]).is_empty()
}

test "a star that's faint, saturated, crowded or at the edge is left out" {
  expect picked_among([Source { ..lone, flux: 1000.0 }]).is_empty()
  expect picked_among([Source { ..lone, flux: 500_000.0 }]).is_empty()
  expect picked_among([lone, Source { x: 57.0, y: 62.0, flux: 20_000.0 }]).is_empty()
  expect picked_among([Source { ..lone, x: 10.0 }]).is_empty()
}

test "a bump of noise on a wide star isn't a neighbor, but a pair of stars beside it are" {
  wide = Patch.gaussian(10, 4.0).scaled(1000.0)
  (bump, is_lone) = each((110.0, true), (200.0, false))
  light = Patch.filled_by(
    10,
    (dx, dy) => wide.at(dx, dy) + if dx.abs() == 8 and dy == 0 { bump } else { 0.0 },
  )
  cutout = Cutout { light, variance: light.map(_ => 900.0), sky: 0.0 }
  expect is_peak(1, (dx, dy) => light.at(8 + dx, dy))
  expect cutout.is_lone_star(10.0) == is_lone
}

test "a bad pixel in either picture rules a star out as far as the fit would read" {
  var pictures = [photograph([lone], sharp_night, 1), photograph([lone], soft_night, 2)]
  distance = each(-12, -11, 0, 11, 12)
  pictures[each(0, 1)].mask[index(50 + distance, 60 - distance)] = 4
  expect picked(pictures[0], pictures[1]).is_empty() == (distance.abs() <= 11)
}

test "a hot pixel isn't a star, and nor is what only one picture shows" {
  var hot = photograph([], sharp_night, 1)
  hot.pixels[index(90, 90)] = 9000.0
  expect picked(hot, hot).is_empty()
  expect picked(photograph([lone], sharp_night, 1), hot).is_empty()
}

test "a bright cluster doesn't crowd out the rest of the field" {
  candidates = [(10, 90.0), (20, 99.0), (700, 1.0)].map(((x, height)) => Candidate {
    star: Star { x, y: 0 },
    height,
  })

  expect spread_out(candidates, 800, 800) == [1, 2, 0]
}

test "a faint star's widths compare truly, even if one picture is far noisier" {
  sources = star_grid(0).map(source => Source { ..source, flux: 1800.0 })
  (archived, last) = each((1.0, 16.0), (16.0, 1.0))
  stamps = stamps_of(
    photograph(sources, Night { seeing: 1.1, frames: archived }, 1),
    photograph(sources, Night { seeing: 0.84 * 1.1, frames: last }, 2),
  )
  expect (median(stamps.map(stamp => stamp.width_ratio())) - 0.84).abs() < 0.03
}

test "a source that's far wider than most is a galaxy" {
  stars =
    stamps_of(photograph(star_grid(0), sharp_night, 1), photograph(star_grid(0), soft_night, 2))
  (ratio, count) = each((1.3, 31), (1.7, 30))
  wide = photograph([lone], Night { seeing: ratio * sharp_night.seeing }, 1)
  stamps = stars + stamps_of(wide, wide)
  expect stamps.size == 31 and without_galaxies(stamps).size == count
}

test "the stars are the narrowest group of sources, but for any that are too sharp" {
  stars: List<F64> = [1.35, 1.3, 1.25]
  expect star_width(List.filled(each(0, 2, 40), 2.5) + stars) == 1.3
  expect star_width(List.filled(each(1, 3), 0.56) + stars) == 1.3
  expect star_width([0.6, 0.7, 0.8]) == 0.8
}

test "light that's no more than its noise is as wide as one pixel" {
  light = Patch.filled_by(5, (_, _) => 3.0)
  expect Cutout { light, variance: light.times(light), sky: 0.0 }.sigma(5) == (1.0 / tau).sqrt()
}
