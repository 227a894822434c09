import ./image { pair_up }

type Column = Int where 0 <= it < 11
type Row = Int where 0 <= it < 8
type Radius = Int where 0 <= it <= 4

test "a square is clear unless it holds a bad pixel or leaves the field" (
  masked: List<(Column, Row)>,
  saturated: (Column, Row),
  radius: Radius,
) {
  ones = [F32(1.0); 88]
  zeros = [u8(0); 88]
  var mask = copy zeros, pixels = copy ones
  for (x, y) in masked { mask[y * 11 + x] = 1 }
  pixels[saturated.1 * 11 + saturated.0] = 9.0

  plain = Image { width: 11, height: 8, pixels: ones, noise: ones, mask: zeros, saturation: 9.0 }
  pair = try pair_up(Image { ..plain, mask }, Image { ..plain, pixels })
  clearance = Clearance(pair)
  bad = masked + [saturated]
  for y in -1..9 {
    for x in -1..12 {
      is_inside = radius <= x < 11 - radius and radius <= y < 8 - radius
      is_touched = bad.any(((u, v)) => (u - x).abs() <= radius and (v - y).abs() <= radius)
      expect clearance.is_clear_around(pair, x, y, radius) == (is_inside and not is_touched)
    }
  }
}
