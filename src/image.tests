fn is_good_alone(value: F32, noise: F32, mask: u8, saturation: F32 = 100.0) -> Bool {
  Image { width: 1, height: 1, pixels: [value], noise: [noise], mask: [mask], saturation }.is_good(
    0
  )
}

test is_good_alone {
  99.9, 1.0, 0             => true
  -50.0, 1.0, 0            => true
  100.0, 1.0, 0            => false
  5.0, 1.0, 128            => false
  5.0, 0.0, 0              => false
  5.0, -1.0, 0             => false
  F32.nan(), 1.0, 0        => false
  5.0, F32.nan(), 0        => false
  -F32.max_value(), 1.0, 0 => false
  5.0, F32.infinity(), 0   => false
}

test "the limits on a pixel are exact" {
  expect is_good_alone(
    each(F32(0), -0.0, 1e-44, 9.9e29, -9.9e29),
    each(F32(1e-44), 9.9e29),
    0,
    F32.infinity(),
  )
  expect not is_good_alone(each(F32(1e30), -1e30), 1.0, 0, F32.infinity())
  expect not is_good_alone(5.0, each(F32(1e30), -0.0), 0)
  expect not is_good_alone(5.0, 1.0, 0, F32.nan())
}

test "pictures only pair up if all their sizes agree" {
  ones = [F32(1.0); 6]
  zeros = [u8(0); 6]
  wide = Image { width: 3, height: 2, pixels: ones, noise: ones, mask: zeros, saturation: 9.0 }
  expect pair_up(wide, wide) is not none
  expect pair_up(wide, Image { ..wide, width: 2, height: 3 }) is none
  expect pair_up(wide, Image { ..wide, noise: ones[..5] }) is none
  expect pair_up(Image { ..wide, mask: zeros[..5] }, wide) is none

  (width, height) = each((-3, -2), (0, 0), (Int.max_value(), 2))
  odd = Image { ..wide, width, height }
  expect pair_up(odd, odd) is none
}
