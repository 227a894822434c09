import math { tau }
import random
import ./src/scenes {
  Night, Picture, Source, height, index, pair_of, photograph, sharp_night, soft_night, star_grid,
  streak, width,
}

const small = Options { kernel_radius: 5, star_radius: 6 }

data Outputs { pixels: List<F32>, noise: List<F32>, mask: List<u8> }

fn unwritten() -> Outputs {
  area = width * height
  Outputs {
    pixels: List.filled(area, F32(7)),
    noise: List.filled(area, F32(8)),
    mask: List.filled(area, u8(9)),
  }
}

fn Outputs.receive(edit self, reference: Picture, exposure: Picture, options: Options) -> Report {
  subtract(reference.image(), exposure.image(), options, edit @pixels, edit @noise, edit @mask)
}

fn run(reference: Picture, exposure: Picture, options: Options = small) -> (Report, Outputs) {
  var outputs = unwritten()
  report = outputs.receive(reference, exposure, options)
  (report, outputs)
}

// Also checks that a refusal wrote nothing.
fn refusal_of(sources: [Source], options: Options = small, night: Night = soft_night) -> Refusal? {
  var outputs = unwritten()
  _ = outputs.receive(
    photograph(sources, sharp_night, 1),
    photograph(sources, night, 2),
    options,
  ) catch reason {
    expect outputs == unwritten()
    return reason
  }

  none
}

test "steady stars vanish without rings, and only what changed is listed" {
  var tonight = star_grid(0)
  tonight[8].flux *= 0.5
  tonight.push(Source { x: 130.0, y: 100.0, flux: 2500.0 })
  (report, outputs) =
    run(photograph(star_grid(0), sharp_night, 1), photograph(tonight, soft_night, 2))
  expect report.spots.map(spot => (spot.x, spot.y, spot.flux > 0.0))
    == [(85, 55, false), (130, 100, true)]
  expect report.stars.size == 29 and (report.flux_scale - 0.8).abs() < 0.01
  expect (report.fwhm - 4.1).abs() < 0.1 and (report.misfit - 1.0).abs() < 0.15

  for star in report.stars {
    for y in star.y - 8..=star.y + 8 {
      for x in star.x - 8..=star.x + 8 {
        expect outputs.pixels[index(x, y)].abs() < 5.0 * outputs.noise[index(x, y)]
      }
    }
  }
}

// The claim about this says nothing unless the second fit succeeds.
test "the reported stars alone give the same difference" {
  var tonight = star_grid(0)
  tonight[8].flux *= 0.8
  (reference, exposure) =
    (photograph(star_grid(0), sharp_night, 1), photograph(tonight, soft_night, 2))
  (report, outputs) = run(reference, exposure)
  pair = pair_of(reference, exposure)
  expect report.stars.size == 29
  expect difference_from(pair, report.stars, small).pixels == outputs.pixels
  expect difference_from(pair, report.stars[1..], small).pixels != outputs.pixels
}

test "too few stars are refused, and a saturated one doesn't count" {
  var sources = star_grid(0)
  expect refusal_of([]) == :too_few_stars(0)
  expect refusal_of(sources[..19]) == :too_few_stars(19)
  expect refusal_of(sources, Options { ..small, min_stars: 30 }) is none
  sources[3].flux = 600_000.0
  expect refusal_of(sources, Options { ..small, min_stars: 30 }) == :too_few_stars(29)
}

test "stars along one edge are refused, unless the kernel is constant" {
  sources = star_grid(0)[..12]
  expect refusal_of(sources, Options { ..small, min_stars: 10 }) == :poor_coverage
  expect refusal_of(sources, Options { ..small, min_stars: 10, degree: 0 }, Night { seeing: 1.6 })
    is none
}

test "a part of the field that's masked needs no stars" {
  sources = star_grid(0)[..18]
  var exposure = photograph(sources, soft_night, 2)
  exposure.mask[index(0, 100)..].fill(1)
  expect run(photograph(sources, sharp_night, 1), exposure, Options {
    ..small,
    min_stars: 18,
  }) succeeds
}

test "a kernel that's too small for the night is refused" {
  expect refusal_of(star_grid(0), Options { ..small, kernel_radius: 1 }) == :poor_fit
}

test "a star is matched at least as far as the kernel reaches" {
  tonight = star_grid(0) + [Source { x: 130.0, y: 100.0, flux: 2500.0 }]
  (reference, exposure) =
    (photograph(star_grid(0), sharp_night, 1), photograph(tonight, soft_night, 2))
  narrow = run(reference, exposure, Options { ..small, star_radius: each(2, 4) })
  expect narrow == run(reference, exposure, Options { ..small, star_radius: 5 })
  expect narrow != run(reference, exposure, Options { ..small, star_radius: 6 })
}

test "options out of range are refused" {
  options = each(
    Options { kernel_radius: 0 },
    Options { star_radius: 1 },
    Options { degree: -1 },
    Options { degree: 3 },
    Options { min_stars: 0 },
    Options { max_stars: 19 },
    Options { star_threshold: 0.0 },
    Options { max_misfit: F64.nan() },
    Options { spot_threshold: F64.infinity() },
    Options { tolerance: -0.01 },
  )
  expect refusal_of([], options) == :bad_option
}

test "radii larger than the field find no stars" {
  options = Options { kernel_radius: i32.max_value(), star_radius: i32.max_value() }
  expect refusal_of(star_grid(0), options) == :too_few_stars(0)
}

test "an output of the wrong size is refused" {
  var outputs = unwritten()
  match each(0, 1, 2) {
    0 => outputs.pixels.push(0.0)
    1 => outputs.noise.clear()
    else => outputs.mask.truncate(5)
  }

  picture = photograph(star_grid(0), sharp_night, 1)
  expect outputs.receive(picture, picture, small) fails :wrong_size
}

test "no more than max_stars are used" {
  (reference, exposure) =
    (photograph(star_grid(0), sharp_night, 1), photograph(star_grid(0), soft_night, 2))
  expect run(reference, exposure, Options { ..small, max_stars: 25 }).0.stars.size == 25
}

test "each threshold takes effect" {
  var sources = star_grid(0)
  sources[8].flux = 300_000.0
  reference = photograph(sources, sharp_night, 1)
  sources[8].flux *= 1.1
  exposure = photograph(sources + [Source { x: 130.0, y: 100.0, flux: 2500.0 }], soft_night, 2)
  (options, listed) = each(
    (small, "130 85"),
    (Options { ..small, spot_threshold: 12.0 }, "130"),
    (Options { ..small, tolerance: 0.04 }, "130"),
    (Options { ..small, tolerance: 0.002 }, "85 130"),
  )
  expect run(reference, exposure, options).0.spots.map(spot => "{spot.x}").join(" ") == listed
}

test "stars that miss either limit aren't good" {
  expect refusal_of(star_grid(0), Options { ..small, star_threshold: 1000.0 }) == :too_few_stars(0)
  expect refusal_of(star_grid(0), Options { ..small, max_misfit: 0.5 }) == :poor_fit
}

test "a picture less itself is blank" {
  picture = photograph(star_grid(0), sharp_night, 1)
  (report, outputs) = run(picture, picture)
  expect report.spots.is_empty() and outputs.pixels.all(value => value.abs() < 0.1)
}

test "the pictures' units don't matter" {
  tonight = star_grid(0) + [Source { x: 130.0, y: 100.0, flux: 2500.0 }]
  (reference, exposure) =
    (photograph(star_grid(0), sharp_night, 1), photograph(tonight, soft_night, 2))
  (before, after) = each((1e-25, 1e-25), (1e-25, 1e20), (1e20, 1.0))
  (report, _) = run(rescaled(reference, F32(before)), rescaled(exposure, F32(after)))
  expect report.spots.map(spot => (spot.x, spot.y)) == [(130, 100)]
}

fn rescaled(picture: Picture, unit: F32) -> Picture {
  Picture {
    pixels: picture.pixels.map(value => value * unit),
    noise: picture.noise.map(value => value * unit),
    mask: picture.mask,
    saturation: picture.saturation * unit,
  }
}

test "what a bad pixel holds changes nothing, and the mask covers just its kernel" {
  var rng = random.new(each(0..3))
  var pictures = [photograph(star_grid(0), sharp_night, 1), photograph(star_grid(0), soft_night, 2)]
  bad = List.filled_by(8, _ => (rng.below(width), rng.below(height))) + [(85, 85)]
  for (x, y) in bad { pictures[rng.below(2)].mask[index(x, y)] = 2 }
  (report, outputs) = run(pictures[0], pictures[1])

  for at, flag in outputs.mask {
    (x, y) = (at % width, at / width)
    is_inside = 5 <= x < width - 5 and 5 <= y < height - 5
    expect (flag == 1)
      == (not is_inside or bad.any(((u, v)) => max((u - x).abs(), (v - y).abs()) <= 5))
  }

  for (x, y) in bad {
    for edit picture in pictures {
      picture.pixels[index(x, y)] = try rng.choice([F32.nan(), F32.infinity(), -1e20, 50_000.0])
      picture.noise[index(x, y)] = try rng.choice([F32.nan(), 0.0, 1e-9])
    }
  }

  expect run(pictures[0], pictures[1]) == (report, outputs)
}

test "a kernel that matches the stars but cuts off the blur is refused" {
  expect refusal_of(star_grid(0), small, Night { seeing: 1.9 }) is none
  expect refusal_of(star_grid(0), small, Night { seeing: 2.1 }) == :kernel_too_small
}

test "a kernel that's narrower than the stars is refused, even if they need no blur" {
  options = Options { ..small, kernel_radius: 2, star_radius: each(2, 6) }
  expect refusal_of(star_grid(0), options, sharp_night) == :kernel_too_small
  expect refusal_of(star_grid(0), Options { ..options, kernel_radius: 3 }, sharp_night) is none
}

test "stars that are far from round are refused, in either picture and however faint they are" {
  flux = each(2500.0, 50_000.0)
  sources = star_grid(0).map(source => Source { ..source, flux })
  var nights = [Night { seeing: 1.2 }, Night { seeing: 1.5 }]
  (elongation, is_accepted) = each((1.3, true), (1.7, false))
  nights[each(0, 1)].elongation = elongation
  (reference, exposure) = (photograph(sources, nights[0], 1), photograph(sources, nights[1], 2))
  if is_accepted {
    expect run(reference, exposure).0.spots.is_empty()
  } else {
    expect run(reference, exposure) fails :too_stretched
  }
}

test "doubled stars are refused, unless their copies are too faint to list" {
  (share, is_refused) = each((0.05, true), (0.001, false))
  copies = star_grid(0).map(star => {
    Source { x: star.x + 9.0, y: star.y - 11.0, flux: share * star.flux }
  })

  nova = Source { x: 130.0, y: 100.0, flux: 2500.0 }
  (reference, exposure) = (
    photograph(star_grid(0), sharp_night, 1),
    photograph(star_grid(0) + copies + [nova], soft_night, 2),
  )
  if is_refused {
    expect run(reference, exposure) fails :doubled_stars
  } else {
    expect run(reference, exposure).0.spots.size == 1
  }
}

test "an exposure is refused if its stars are under 0.8 times as wide, however faint they are" {
  flux = each(1800.0, 50_000.0)
  sources = star_grid(0).map(source => Source { ..source, flux })
  expect refusal_of(sources, small, Night { seeing: 0.84 * 1.1 }) is none
  night = Night { seeing: each(0.6, 0.77) * 1.1, frames: each(1.0, 16.0) }
  expect refusal_of(sources, small, night) == :too_sharp
}

test "faint stars' width is reported truly, and doesn't get the job refused" {
  sources = star_grid(0).map(source => Source { ..source, flux: 1800.0 })
  reference = photograph(sources, Night { seeing: 1.0, frames: 9.0 }, 1)
  exposure = photograph(sources, Night { seeing: 1.2 }, 2)
  (report, _) = run(reference, exposure, Options { star_radius: each(7, 15) })
  expect (report.fwhm - 2.83).abs() < 0.15
}

test "the width and a new star's flux are right, for any brightness and star_radius" {
  set_time_limit(120s)
  var rng = random.new(each(0..8))
  seeing = 1.1 + 0.9 * rng.float()
  flux = tau * seeing * seeing * 220.0 * 10.0.pow(1.5 * rng.float().powi(3))
  sources = star_grid(0)[1..].map(source => Source { ..source, flux })
  archived = Night { seeing: seeing * (0.7 + 0.3 * rng.float()), frames: 1.0 + 8.0 * rng.float() }
  nova = Source { x: 25.0, y: 25.0, flux: 50_000.0 }
  reference = photograph(sources, archived, 1)
  var exposure = photograph(sources + [nova], Night { seeing }, 2)

  // An archive may overstate its noise, which mustn't make the stars look narrower.
  overstatement = F32(1.0 + 0.2 * rng.float())
  exposure.noise = exposure.noise.map(noise => overstatement * noise)
  options = Options { star_radius: i32(rng.between(2, 15)), star_threshold: 7.0 }
  (report, _) = run(reference, exposure, options)
  expect report.stars.size >= 28
  expect (report.fwhm / (2.3548 * seeing) - 1.0).abs() < 0.05
  expect (report.spots[0].flux / nova.flux - 1.0).abs() < 0.05
}

test "a new, a vanished and a variable star each get their whole light, to within their errors" {
  beta = each(none, 2.5)
  var before = star_grid(0), after = star_grid(0)
  before.push(Source { x: 70.0, y: 40.0, flux: 20_000.0 })
  after.push(Source { x: 130.3, y: 99.6, flux: 50_000.0 })
  after[20].flux *= 1.4
  reference = photograph(before, Night { ..sharp_night, beta }, 1)
  (report, _) = run(reference, photograph(after, Night { ..soft_night, beta }, 2), Options {})
  spots = report.spots.sorted_by(spot => spot.y)
  expect spots.size == 3
  for at, change in [-20_000.0, 50_000.0, 0.4 * before[20].flux] {
    truth = soft_night.transparency * change
    expect (spots[at].flux - truth).abs() < 2.0 * spots[at].flux_error
    expect spots[at].flux_error < 0.045 * truth.abs()
  }
}

test "stars only takes the spikes and the trails off the list, and changes nothing else" {
  novae = [Source { x: 130.0, y: 100.0, flux: 2500.0 }, Source { x: 40.0, y: 70.0, flux: 9000.0 }]
  var reference = photograph(star_grid(0), sharp_night, 1)
  var exposure =
    photograph(star_grid(0) + novae + streak((60.0, 130.0), (120.0, 131.0), 900.0), soft_night, 2)
  reference.pixels[index(100, 40)] += 5000.0
  exposure.pixels[index(160, 70)] += 2000.0
  (all, outputs) = run(reference, exposure)
  expect all.spots.sorted_by(spot => spot.y).map(spot => spot.kind.name).join(" ")
    == "spike star spike star trail"
  expect (all.spike_count, all.trail_count) == (2, 1)
  expect all.spots.all(spot => (spot.ends is not none) == (spot.kind == :trail))

  stars = Report { ..all, spots: all.spots.filter(spot => spot.kind == :star) }
  expect run(reference, exposure, Options { ..small, stars_only: true }) == (stars, outputs)
}

fn watching(places: [Place]) -> Options { Options { ..small, watch_list: places } }

fn watched_in(report: Report) -> List<Spot> { report.spots.filter(spot => spot.kind == :watched) }

test "each watched place gets a spot just there, after the others, and nothing else changes" {
  novae = [Source { x: 130.0, y: 100.0, flux: 9000.0 }, Source { x: 40.3, y: 69.6, flux: 500.0 }]
  reference = photograph(star_grid(0), sharp_night, 1)
  var exposure =
    photograph(star_grid(0) + novae + streak((60.0, 130.0), (120.0, 131.0), 900.0), soft_night, 2)
  exposure.pixels[index(160, 70)] += 2000.0
  faint = Place { x: 40.3, y: 69.6 }
  places = [
    faint,
    Place { x: 160.0, y: 70.0 },
    Place { x: 130.0, y: 100.0 },
    Place { x: 90.5, y: 130.5 },
    faint,
  ]
  stars_only = each(false, true)
  (plain, outputs) = run(reference, exposure, Options { ..small, stars_only })
  (report, written) = run(reference, exposure, Options { ..watching(places), stars_only })
  watched = watched_in(report)
  expect plain.spots.size == if stars_only { 1 } else { 3 }
  expect (report, written) == (Report { ..plain, spots: plain.spots + watched }, outputs)
  expect watched.size == places.size
  for number, spot in watched {
    expect spot.watch_number == number and spot.place() == (places[number].x, places[number].y)
    expect spot.significance == spot.flux.abs() / spot.flux_error and not spot.is_near_mask
  }

  expect watched[4] == Spot { ..watched[0], watch_number: 4 }
  expect (watched[0].flux - 400.0).abs() < 2.0 * watched[0].flux_error < 500.0
  expect (watched[2].flux / plain.spots[0].flux - 1.0).abs() < 0.01
}

test "a watched place is measured where it is, and not at a peak beside it" {
  tonight = star_grid(0) + [Source { x: 130.0, y: 100.0, flux: 50_000.0 }]
  (reference, exposure) =
    (photograph(star_grid(0), sharp_night, 1), photograph(tonight, soft_night, 2))
  places = [0.0, 0.4, 1.0, 2.0].map(miss => Place { x: 130.0 + miss, y: 100.0 })
  fluxes = watched_in(run(reference, exposure, watching(places)).0).map(spot => spot.flux)
  expect fluxes[0] > fluxes[1] > fluxes[2] > fluxes[3] and fluxes[3] < 0.8 * fluxes[0]
}

test "a watched place that's masked, outside the picture or not a number gets no spot" {
  reference = photograph(star_grid(0), sharp_night, 1)
  var exposure = photograph(star_grid(0), soft_night, 2)
  exposure.mask[index(100, 70)] = 1
  wild = [F64.nan(), F64.infinity(), -F64.infinity(), 1e300, 9e18, -9e18, -3.0, 0.0, 4.4, 200.0]
  places = [100.0, 105.4, 105.6, 4.6].map(x => Place { x, y: 70.0 })
    + wild.map(x => Place { x, y: 70.0 })
    + wild.map(y => Place { x: 70.0, y })
  (report, _) = run(reference, exposure, watching(places))
  expect report.spots.map(spot => (spot.watch_number else -1, spot.x, spot.is_near_mask))
    == [(2, 106, true), (3, 5, true)]
}

test "a difference that's too large for a float is refused" {
  var reference = rescaled(photograph(star_grid(0), sharp_night, 1), 1e-20)
  reference.pixels[index(40, 40)] = -1e29
  expect run(reference, photograph(star_grid(0), soft_night, 2)) fails :overflow
}

test "wild pixels that nobody masked give a refusal or sound numbers" {
  set_time_limit(120s)
  seed = each(0..32)
  var rng = random.new(seed)
  trail = if seed < 24 { [] } else { streak((10.0, 100.0), (190.0, 70.0), 900.0) }
  var pictures = [
    photograph(star_grid(0), sharp_night, 1),
    photograph(star_grid(0) + trail, soft_night, 2),
  ]
  var places = List<Place>()
  for _ in 0..rng.between(1, 40) {
    edit picture = pictures[rng.below(2)]
    picture.saturation = F32.infinity()
    start = rng.below(width * height - 3)
    end = start + rng.between(1, 3)
    (x, y) = (F64(start % width), F64(start / width))
    places.extend([Place { x, y }, Place { x: x + 5.5, y: y - 4.3 }])
    value = try rng.choice([F32(9e29), -9e29, 1e-44, 1e-20, 0.0, 1e9, -1e9])
    if rng.chance(0.5) {
      picture.pixels[start..end].fill(value)
    } else {
      picture.noise[start..end].fill(value)
    }
  }

  options = Options {
    ..small,
    min_stars: 1,
    degree: i32(rng.below(3)),
    max_misfit: try rng.choice([2.0, 1e300]),
    watch_list: places,
  }

  (report, _) = run(pictures[0], pictures[1], options) catch _ { return }
  expect report.flux_scale.is_finite() and report.fwhm.is_finite()
  for spot in report.spots {
    expect spot.flux.is_finite() and spot.significance.is_finite()
    expect spot.flux_error.is_finite() and spot.flux_error >= 0.0
    expect spot.x_offset.abs() <= 0.5 and spot.y_offset.abs() <= 0.5
  }
}

test "every unmasked place can be watched, for any radius and in a maze of bad pixels" {
  set_time_limit(120s)
  (kernel_radius, seeing) = each((2, 0.9), (3, 1.2), (5, 1.6), (9, 2.4))
  var rng = random.new(kernel_radius)
  stars = star_grid(0).map(star => Source { ..star, flux: 0.1 * seeing * star.flux })
  reference = photograph(stars, Night { seeing: 0.9 * seeing, frames: 9.0 }, 1)
  var exposure = photograph(stars, Night { seeing }, 2)
  for _ in 0..1000 / kernel_radius.pow(2) { exposure.mask[rng.below(width * 40)] = 1 }
  places = List.filled_by(200, _ => Place { x: 200.0 * rng.float(), y: 50.0 * rng.float() })
  options = Options {
    kernel_radius: i32(kernel_radius),
    degree: 0,
    min_stars: 5,
    watch_list: places,
  }

  (report, outputs) = run(reference, exposure, options)
  unmasked = places.filter(place => {
    (x, y) = (place.x.round().to_int_clamped(0, width - 1), place.y.round().to_int_clamped(0, 50))
    outputs.mask[index(x, y)] == 0
  })

  watched = watched_in(report)
  expect watched.map(spot => spot.place()) == unmasked.map(place => (place.x, place.y))
  expect 10 * watched.count(spot => spot.significance < 2.0) > 9 * watched.size
}

type Side = Int where 1 <= it <= 12

test "a tiny picture of anything is refused" (columns: Side, rows: Side, values: [F32; 7]) {
  var pixels = List.filled_by(columns * rows, at => values[at % 7])
  var noise = List.filled(pixels.size, F32(1)), mask = List.filled(pixels.size, u8(0))
  given = Picture { pixels, noise, mask }
  tiny = Image { ..given.image(), width: columns, height: rows }
  options = Options { kernel_radius: 1, star_radius: 2 }
  expect subtract(tiny, tiny, options, edit pixels, edit noise, edit mask) fails :too_few_stars(_)
}

expect explain(:too_few_stars(3)) == "too few good stars: found 3"
expect explain(:too_sharp) == "the exposure is too sharp for this reference"
expect explain(:patchy_cloud) == "neighboring stars have changed together, as under patchy cloud"
expect explain(:too_stretched) == "the stars are too far from round"

expect explain(:doubled_stars)
  == "the stars are doubled, as if the telescope jumped during the exposure"
