expect median([5.0, 1.0, 900.0]) == 5.0

test "a neighbor on the rim doesn't move the sky" {
  patch = Patch { radius: 1, values: [10.0, 10.0, 500.0, 10.0, 70.0, 10.0, 10.0, 10.0, 10.0] }
  expect patch.at(1, -1) == 500.0
  expect patch.sky() == 10.0 and patch.cropped(0).values == [70.0]
}

test "two equal pixels make one peak" {
  twin = (each(-2..3), each(-2..3))
  patch =
    Patch.filled_by(4, (dx, dy) => if (dx, dy) == (0, 0) or (dx, dy) == twin { 1.0 } else { 0.0 })
  var peaks = 0
  for y in -2..=2 {
    for x in -2..=2 {
      peaks += Int(is_peak(2, (dx, dy) => patch.at(x + dx, y + dy)))
    }
  }

  expect peaks == 1
}

expect not is_peak(1, (_, _) => F64.nan())
