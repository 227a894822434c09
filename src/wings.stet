// Real stars have wide, faint wings, and a small kernel can't move light as far as the air does.
// That leaves a halo around a very bright star, just past the kernel's reach and so just outside
// its mask. This estimates such a halo's brightness and shape, so that it's neither listed as a
// change nor taken for sky.

import math { pi }
import ./image { Pair }
import ./kernel { blur_across_and_down, blur_both_ways }
import ./least_squares { add_scaled }
import ./patch { Patch, median }
import ./stretch { Stretch }

// Starlight is followed this far.
pub fn halo_reach(kernel_radius: Size) -> Int { 3 * kernel_radius }

// The size of the halos at (x, y), as light in each pixel. `blur_variance` is how much the squares
// of the two pictures' star widths differ. `gained_at` is the light to leave out of a good pixel.
pub fn halo_at(
  pair: Pair,
  x: Int,
  y: Int,
  kernel_radius: Size,
  blur_variance: F64,
  gained_at: fn(Int, Int) -> F64,
) -> F64 {
  require pair.is_good(x, y)

  reach = halo_reach(kernel_radius)
  var levels = List<F64>(), total = 0.0, total_share = 0.0
  for dy in -reach..=reach {
    for dx in -reach..=reach {
      (u, v) = last_good_toward(pair, x, y, dx, dy)
      level = pair.exposure.pixel_at(u, v) - gained_at(u, v)
      share = halo_profile(dx, dy, kernel_radius)
      if pair.is_good(x + dx, y + dy) { levels.push(level) }
      total += share * level
      total_share += share
    }
  }

  // By Chebyshev's inequality, a blur puts at most this much of its light past the kernel's radius.
  spilled = 2.0 * blur_variance / F64(kernel_radius * kernel_radius)

  // Smooth light, such as the sky or a large galaxy, leaves no ring.
  spilled * (total - total_share * median(levels)).abs()
}

// The pixel at an offset from the good pixel (x, y). Light that's hidden still makes a halo, so
// a bad pixel counts as the last good one on the way to it.
fn last_good_toward(pair: Pair, x: Int, y: Int, dx: Int, dy: Int) -> (Int, Int) {
  var u = dx, v = dy
  while not pair.is_good(x + u, y + v) { (u, v) = (u - u.sign(), v - v.sign()) }
  (x + u, y + v)
}

// A ring that's brightest at the kernel's radius, falls as the fourth power outside, and sums to 1.
fn halo_profile(dx: Int, dy: Int, kernel_radius: Size) -> F64 {
  area = F64(kernel_radius * kernel_radius)
  fourth = (F64(dx * dx + dy * dy) / area).powi(2)
  fourth / (1.0 + fourth).powi(2) * 4.0 / (pi * pi * area)
}

// The reference's rough sky, from the rim of the widest square around (x, y), up to `radius`, that
// has any good pixels.
pub fn sky_around(pair: Pair, x: Int, y: Int, radius: Size) -> F64 {
  require pair.is_good(x, y)

  var rim = List<F64>()
  for along in -radius..=radius {
    for (dx, dy) in [(along, -radius), (along, radius), (-radius, along), (radius, along)] {
      if pair.is_good(x + dx, y + dy) { rim.push(pair.reference.pixel_at(x + dx, y + dy)) }
    }
  }

  if rim.is_empty() { sky_around(pair, x, y, radius - 1) } else { median(rim) }
}

// The reference around (x, y), less its sky. A bad pixel counts as the last good one in its row.
pub fn starlight_around(pair: Pair, x: Int, y: Int, radius: Size) -> Patch {
  sky = sky_around(pair, x, y, radius)
  var last = 0.0
  Patch.filled_by(radius, (dx, dy) => {
    if dx == -radius { last = 0.0 }
    if pair.is_good(x + dx, y + dy) { last = pair.reference.pixel_at(x + dx, y + dy) - sky }
    last
  })
}

// The air's wings are taken to be a mixture of Gaussians this wide, as fractions of the kernel's
// radius.
const wing_widths = [0.5, 0.9]

// How much of the light that's seen each of them may misplace, inside the kernel's square and
// outside it. The second is so large because a saturated star hides most of its light.
const inner_spill = 0.05
const outer_spill = 0.7

// The wings are far more stretched than the core, since they fall as a high power of the distance.
const wing_stretch = 8.0

// A fitted kernel is about this stretched by noise alone.
const min_stretch = 0.02

// The shapes that the halos of `light` are a mixture of, each about as bright as it may be. They're
// narrower than `light` by the halos' reach. `stretch` is the blur's, as a fraction of a star's
// variance.
pub fn halo_shapes(light: Patch, kernel_radius: Size, gain: F64, stretch: Stretch) -> List<Patch> {
  reach = halo_reach(kernel_radius)
  near = light.cropped(light.radius - reach + kernel_radius)
  var shapes = List<Patch>()
  for fraction in wing_widths {
    width = fraction * F64(kernel_radius)
    whole = List.filled_by(2 * reach + 1, at => F64(at - reach) / width)
    middle = whole[reach - kernel_radius..reach + kernel_radius + 1]
    inner_total = middle.map(bell).sum().powi(2)
    outer_total = whole.map(bell).sum().powi(2) - inner_total
    outers = wings_of(light, whole, stretch)
    for at, inner in wings_of(near, middle, stretch) {
      var outer = copy outers[at]
      add_scaled(edit outer.values, inner.values, -1.0)
      shapes.push(inner.scaled(gain * inner_spill / inner_total))
      shapes.push(outer.scaled(gain * outer_spill / outer_total))
    }
  }

  shapes
}

// `light` blurred by a round Gaussian, and then what a stretch may add to that. `offsets` are those
// of the Gaussian's pixels, in units of its width.
fn wings_of(light: Patch, offsets: [F64], stretch: Stretch) -> List<Patch> {
  even = offsets.map(bell)
  round = blur_both_ways(light, even)
  if not (stretch.size() > min_stretch) { return [round] }

  square = offsets.map(u => 0.5 * u * u * bell(u))
  var lobes = blur_both_ways(light, offsets.map(u => u * bell(u))).scaled(stretch.cross)
  add_scaled(edit lobes.values, blur_across_and_down(light, square, even).values, stretch.plus)
  add_scaled(edit lobes.values, blur_across_and_down(light, even, square).values, -stretch.plus)
  [round, lobes.scaled(wing_stretch)]
}

fn bell(offset: F64) -> F64 { (-0.5 * offset * offset).exp() }

// A disk that a halo may fill. Only a wild pixel would give one that's wider than the limit.
data Halo { x: Int, y: Int, radius: F64 }

const max_halo_radius = 128.0

// A halo ends where it has faded to this much of a pixel's noise.
const faintest_halo = 0.1

// Starlight is added up in blocks of this many pixels each way.
const block_size = 16

// Returns `mask`, with a 1 also wherever there may be a halo.
pub fn cover_halos(pair: Pair, mask: [u8], kernel_radius: Size) -> List<u8> {
  require mask.size == pair.width * pair.height

  var halos = List<Halo>()
  for top in 0..pair.height by block_size {
    for left in 0..pair.width by block_size {
      if halo_of_block(pair, left, top, kernel_radius) is some(halo) { halos.push(halo) }
    }
  }

  // In a crowd the halos would leave no sky, so just their brighter parts are covered.
  crowding = halos.sum(halo => pi * halo.radius.powi(2)) / F64(mask.count(flag => flag == 0))
  shrinkage = if crowding > 1.0 { crowding.sqrt() } else { 1.0 }
  var covered = copy mask
  for halo in halos {
    radius = (halo.radius / shrinkage).to_int() else panic("a halo's radius is limited")
    for y in max(halo.y - radius, 0)..min(halo.y + radius + 1, pair.height) {
      half = (radius * radius - (y - halo.y).pow(2)).isqrt()
      covered[y * pair.width..][max(halo.x - half, 0)..min(halo.x + half + 1, pair.width)].fill(1)
    }
  }

  covered
}

// The halo of the starlight in one block, if it reaches past the kernel. A saturated star's light
// is mostly hidden, but its wings' is enough, since the radius only grows as the fourth root.
fn halo_of_block(pair: Pair, left: Int, top: Int, kernel_radius: Size) -> Halo? {
  var levels = List<F64>(), brightest = (-F64.infinity(), 0, 0), sky_variance = F64.infinity()
  levels.reserve(block_size * block_size)
  for y in top..top + block_size {
    for x in left..left + block_size {
      if not pair.is_good(x, y) { continue }
      level = pair.exposure.pixel_at(x, y)
      levels.push(level)
      if level > brightest.0 { brightest = (level, x, y) }
      sky_variance = min(sky_variance, pair.exposure.variance_at(x, y))
    }
  }

  if levels.is_empty() { return none }
  light = levels.sum() - F64(levels.size) * median(levels)

  // Far out, `halo_at` is this over the distance's fourth power, for the widest blur that's
  // accepted.
  tail = light * (2.0 / 9.0) * 4.0 * F64(kernel_radius).powi(2) / (pi * pi)
  radius = (tail / (faintest_halo * sky_variance.sqrt())).pow(0.25)
  if not (radius > F64(kernel_radius)) { return none }
  Halo { x: brightest.1, y: brightest.2, radius: min(radius, max_halo_radius) }
}
