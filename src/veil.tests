// A grid of stars that are 50 pixels apart, and each known to 0.5%.
fn veil_of(change_at: fn(Int, Int) -> F64, bend: F64 = 0.0) -> Veil {
  witnesses = List.filled_by(81, n => {
    (i, j) = (n % 9 - 4, n / 9 - 4)
    Witness { x: 50 * i, y: 50 * j, change: change_at(i, j), error: 0.005, is_listed: false }
  })

  Veil { witnesses, bend }
}

test "a cloud of any size is allowed for at its middle, and not far outside it" {
  (depth, size) = (each(-0.3, -0.06, 0.06), each(0.7, 1.2))
  veil = veil_of((i, j) => depth * (-0.5 * F64(i * i + j * j) / (size * size)).exp())
  Shade { change, error } = veil.shade_at(0, 0)
  expect (change - depth).abs() < 2.0 * error and error < depth.abs()
  expect veil.shade_at(200, 200) == clear_sky
}

test "four stars that change together are no cloud, and five are" {
  count = each(1, 4, 5)
  dimmed = [(0, 0), (1, 0), (0, 1), (-1, 0), (0, -1)][..count].map(place => place)
  veil = veil_of((i, j) => if dimmed.has((i, j)) { -0.1 } else { 0.0 })
  expect (veil.shade_at(0, 0) == clear_sky) == (count < 5)
}

test "stars that scatter both ways add to the error only if the kernel has bent" {
  bend = each(0.0, 0.05)
  shade = veil_of((i, j) => 0.03 * F64((i + 2 * j).floor_mod(3) - 1), bend).shade_at(0, 0)
  expect shade.change == 0.0 and (shade.error > 0.02) == (bend > 0.0)
}

expect Veil { witnesses: [], bend: 0.1 }.shade_at(0, 0) == clear_sky
