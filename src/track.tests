import random
import ./thin { thin_light }

const sigma = 1.15

// Points one pixel apart through the middle, each shared among its four nearest pixels.
fn track(light: F64, angle: F64, offset: F64) -> Patch {
  Patch.filled_by(12, (dx, dy) => {
    List.filled_by(11, at => F64(at - 5)).sum(along => {
      (x, y) = (along * angle.cos(), along * angle.sin() + offset)
      light * max(1.0 - (F64(dx) - x).abs(), 0.0) * max(1.0 - (F64(dy) - y).abs(), 0.0)
    })
  })
}

fn star(height: F64, x: F64 = 0.0) -> Patch { Patch.moffat(12, sigma, x, 0.0).scaled(height) }

// The sky's noise is 10.
fn found_in(light: Patch) -> Patch {
  var rng = random.new(1)
  picture = light.map(level => 500.0 + level + 10.0 * rng.normal())
  variance = picture.map(_ => 100.0)
  shared_track_light(picture, variance, thin_light(picture, variance, sigma), sigma)
}

test "a shared track is found whole, and leaves a star under it" {
  ray = track(each(200.0, 2000.0), each(0.0, 0.3, 0.785, 1.9), each(0.25, 0.5))
  under = star(each(0.0, 150.0, -60.0))
  expect (found_in(ray.plus(under)).sum() - ray.sum()).abs() < 400.0
}

test "no star, pair of stars or trail is a track" {
  height = each(40.0, 1e3, 1e6)
  places = each(0..3)
  var light = Patch.blank(12)
  for x in [[0.0], [-2.0, 2.0], List.filled_by(25, at => F64(at - 12))][places] {
    light = light.plus(star(height, x))
  }

  expect found_in(light).is_blank()
}

test "a track of whole pixels is left to the search for thin light" {
  expect found_in(Patch.filled_by(12, (x, y) => if x == y { 500.0 } else { 0.0 })).is_blank()
}

test "a pixel that isn't known gets no light" {
  ray = track(500.0, 0.3, 0.5)
  holed = Patch.filled_by(12, (x, y) => if x > 3 { F64.nan() } else { ray.at(x, y) })
  found = shared_track_light(holed, holed.map(level => 100.0 + 0.0 * level), Patch.blank(8), sigma)
  expect found.at(0, 0) > 0.0 and found.at(4, 2) == 0.0 and found.sum().is_finite()
}
