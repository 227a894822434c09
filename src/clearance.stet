// Answers "is there a bad pixel near here?" in constant time, for a square of any size.

import ./image { Image, Pair, is_good_pixel }

// Whether the square that reaches `radius` pixels each way from (x, y) is inside the field, and
// good in both pictures.
pub spec fn is_clear(pair: Pair, x: Int, y: Int, radius: Int) -> Bool {
  is_good_square(pair, x + radius, y + radius, 2 * radius + 1)
}

// The harm, in the caller's own numbers: no pixel of a clear square is masked or saturated.
pub proof fn clear_means_sound(pair: Pair, x: Int, y: Int, radius: Int, u: Int, v: Int) {
  require is_clear(pair, x, y, radius), (u - x).abs() <= radius, (v - y).abs() <= radius

  spec at = v * pair.width + u
  claim pair.reference.mask[at] == 0 and pair.reference.pixels[at] < pair.reference.saturation
  claim pair.exposure.mask[at] == 0 and pair.exposure.pixels[at] < pair.exposure.saturation

  prove is_good_pixel(pair, u, v)
}

// The opposite harm: nothing is lost from a square of ordinary pixels.
pub proof fn ordinary_means_clear(pair: Pair, x: Int, y: Int, radius: Size) {
  require radius <= x < pair.width - radius, radius <= y < pair.height - radius
  require every v in y - radius..y + radius + 1 {
    every u in x - radius..x + radius + 1 {
      is_ordinary(pair.reference, v * pair.width + u)
        and is_ordinary(pair.exposure, v * pair.width + u)
    }
  }

  claim is_clear(pair, x, y, radius)
}

spec fn is_ordinary(image: Image, at: Int) -> Bool {
  0 <= at < min(image.mask.size, min(image.pixels.size, image.noise.size))
    and image.mask[at] == 0
    and -1e30 < image.pixels[at] < 1e30
    and image.pixels[at] < image.saturation
    and 0.0 < image.noise[at] < 1e30
}

spec fn is_good_square(pair: Pair, last_x: Int, last_y: Int, side: Int) -> Bool {
  every y in last_y - side + 1..last_y + 1 {
    every x in last_x - side + 1..last_x + 1 { is_good_pixel(pair, x, y) }
  }
}

// For each pixel, the side of the largest good square that ends there.
pub type Clearance { sides: List<List<u32>> }

pub spec fn Clearance.describes(self, pair: Pair) -> Bool {
  @sides.size == pair.height and every y, row in @sides { is_row_of_sides(row, pair, y) }
}

pub fn Clearance.new(pair: Pair) -> Clearance {
  claim result.describes(pair)

  var sides = List<List<u32>>(), row = List.filled(pair.width, u32(0))
  for y in 0..pair.height {
    row = next_row(pair, y, row)
    sides.push(row)
  }

  Clearance { sides }
}

fn next_row(pair: Pair, y: Int, above: [u32]) -> List<u32> {
  proved require is_row_of_sides(above, pair, y - 1)
  claim is_row_of_sides(result, pair, y)

  var row = List<u32>()
  for x in 0..pair.width {
    smallest = if x == 0 { u32(0) } else { min(row[x - 1], min(above[x], above[x - 1])) }
    row.push(if pair.is_good(x, y) { smallest + 1 } else { 0 })
  }

  row
}

pub fn Clearance.is_clear_around(self, pair: Pair, x: Int, y: Int, radius: Size) -> Bool {
  proved require @describes(pair)
  claim result == is_clear(pair, x, y, radius)

  (last_x, last_y) = (x + radius, y + radius)
  proof largest_side_is_right(pair, last_x, last_y, 2 * radius + 1)
  0 <= last_x < pair.width and 0 <= last_y < pair.height and @sides[last_y][last_x] > 2 * radius
}

spec fn is_row_of_sides(row: [u32], pair: Pair, y: Int) -> Bool {
  row.size == pair.width and every x, side in row { side == largest_side(pair, x, y) }
}

spec fn largest_side(pair: Pair, x: Int, y: Int) -> Int {
  decreases max(x + y + 2, 0)
  claim result >= 0

  if not is_good_pixel(pair, x, y) { return 0 }
  above = min(largest_side(pair, x, y - 1), largest_side(pair, x - 1, y - 1))
  1 + min(largest_side(pair, x - 1, y), above)
}

// A square is its last pixel and the three smaller squares that end beside that.
proof fn largest_side_is_right(pair: Pair, x: Int, y: Int, side: Int) {
  require side >= 0
  decreases side
  claim (largest_side(pair, x, y) >= side) == is_good_square(pair, x, y, side)

  if side > 0 {
    largest_side_is_right(pair, x - 1, y, side - 1)
    largest_side_is_right(pair, x, y - 1, side - 1)
    largest_side_is_right(pair, x - 1, y - 1, side - 1)
  }
}
