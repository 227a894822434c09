import ./scenes {
  Picture, Source, index, pair_of, photograph, plain_night, sharp_night, streak, true_detector,
}
import ./spots { Ends, find_spots }

// One spot for each trail in the exposure, and how many spots are no trail's pieces.
fn trails_in(exposure: Picture) -> (List<Spot>, Int) {
  reference = photograph([], sharp_night, 1)
  detector = true_detector(pair_of(reference, exposure))
  spots = find_spots(detector)
  trails = find_trails(spots, detector)
  listed = trails.filter_map(trail => {
    trail.spot(try spots.first_where(spot => trail.has_piece(spot)), detector.difference)
  })

  (listed, spots.count(spot => not trails.any(trail => trail.has_piece(spot))))
}

test "a trail is followed across a mask, and out of the field" {
  var exposure =
    photograph(streak((40.0, 50.0), (220.0, 140.0), each(300.0, 3000.0)), plain_night, 2)
  exposure.mask[index(100, 80)..][..20].fill(1)
  (trails, others) = trails_in(exposure)
  expect trails.size == 1 and others == 0 and trails[0].is_near_mask

  Ends { x1, y1, x2, y2 } = try trails[0].ends
  ends = [(x1, y1), (x2, y2)].sorted_by(((x, _)) => x)
  expect (ends[0].0 - 40.0).hypot(ends[0].1 - 50.0) < 2.0
  expect (ends[1].0 - 194.0).hypot(ends[1].1 - 127.0) < 2.0
}

test "a streak is one trail, however its light rises and falls" {
  kind = each(0..3)
  stars = streak((30.0, 60.0), (170.0, 110.0), 400.0).map(star => {
    rises = [
      star.x / 20.0,
      3.0 + 2.0 * (star.x / 4.0).sin(),
      if star.x < 100.0 { 1.0 } else { 9.0 },
    ]
    Source { ..star, flux: rises[kind] * star.flux }
  })

  (trails, others) = trails_in(photograph(stars, plain_night, 2))
  expect trails.size == 1 and others == 0
}

test "a star is no piece of a trail that ends before a mask, or breaks off around it" {
  star = Source { x: 120.0, y: 80.0, flux: each(4000.0, 100_000.0) }
  is_masked = each(true, false)
  beyond = if is_masked { [] } else { streak((132.0, 80.0), (180.0, 80.0), 1000.0) }
  var exposure =
    photograph(streak((20.0, 80.0), (108.0, 80.0), 1000.0) + beyond + [star], plain_night, 2)
  if is_masked { exposure.mask[index(90, 80)..][..23].fill(1) }
  (trails, others) = trails_in(exposure)
  expect trails.size == 1 and others == 1
}

test "a row of stars, a wide streak and a thin one are no trails" {
  row = List.filled_by(9, n => Source { x: 40.0 + 12.0 * F64(n), y: 40.0, flux: 5000.0 })
  wide = List.filled_by(12, n => 74.0 + F64(n)).flat_map(y => streak((40.0, y), (160.0, y), 300.0))
  var exposure = photograph(row + wide, plain_night, 2)
  for x in 40..160 { exposure.pixels[index(x, 130)] += 500.0 }
  expect trails_in(exposure).0.is_empty()
}
