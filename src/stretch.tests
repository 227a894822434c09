// A Gaussian whose variances are `long` and `short`, with the first at `angle`.
fn ellipse(long: F64, short: F64, angle: F64, shift: F64) -> Patch {
  Patch.filled_by(9, (dx, dy) => {
    (x, y) = (F64(dx) - shift, F64(dy))
    (along, across) = (x * angle.cos() + y * angle.sin(), y * angle.cos() - x * angle.sin())
    0.1 * (-0.5 * (along * along / long + across * across / short)).exp()
  })
}

test "a blur's stretch is measured in any direction, and a shift isn't one" {
  (size, angle) = (each(0.0, 0.3, 1.0), each(0.0, 0.4, 0.8, 2.0))
  stretch = Stretch(ellipse(3.0 + size, 3.0 - size, angle, each(0.0, 0.8)), 2.2, 3.0)
  expect (stretch.plus - size * (2.0 * angle).cos()).abs() < 0.03
  expect (stretch.cross - size * (2.0 * angle).sin()).abs() < 0.03
  expect (stretch.size() - size).abs() < 0.03
}
