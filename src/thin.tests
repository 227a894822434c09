const sigma = 1.15

fn found_in(picture: Patch) -> Patch { thin_light(picture, picture.map(_ => 100.0), sigma) }

fn star(height: F64, x: F64 = 0.0) -> Patch { Patch.moffat(10, sigma, x, 0.0).scaled(height) }

test "a hot pixel, a track, a staircase and a corner are found whole" {
  kind = each(0..5)
  track = Patch.filled_by(10, (x, y) => {
    is_on = [x == 0 and y == 0, y == 0, x == y, x == y or x == y + 1, max(x, y) == 0][kind]
    if is_on and max(x.abs(), y.abs()) <= 4 { 300.0 } else { 0.0 }
  })

  expect found_in(track.map(level => level + 500.0)) == track.cropped(10 - thin_margin)
}

test "no star is thin, however bright it is and wherever it lies" {
  expect found_in(star(each(50.0, 1e3, 1e7), each(0.0, 0.5))).is_blank()
}

test "nothing is thin on the brink of the pit that a star leaves" {
  width = each(0.9, 1.15, 1.6, 2.3)
  (x, y) = each((0.0, 0.0), (0.5, 0.0), (0.3, 0.5))
  pit = each(Patch.gaussian(12, width, x, y), Patch.moffat(12, width, x, y)).scaled(-each(1e3, 3e4))
  expect thin_light(pit, pit.map(_ => 100.0), width).is_blank()
}

test "a pixel that isn't known neither hides a hot pixel nor makes one" {
  hot = Patch.filled_by(10, (x, y) => if x > 0 {
    F64.nan()
  } else if (x, y) == (0, 0) {
    300.0
  } else {
    0.0
  })

  expect found_in(hot).sum() == 300.0
  expect found_in(star(1e4).plus(hot.scaled(0.0))).is_blank()
}

test "nothing is thin among stars that are nearly so themselves" {
  hot = Patch.gaussian(10, 0.1).scaled(1e4)
  expect thin_light(hot, hot.map(_ => 100.0), 0.8).is_blank()
}
