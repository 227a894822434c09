// Reads the difference along a straight line, as the height of a ridge that's as wide as a star.

import ./detector { Detector }
import ./difference { Difference }
import ./least_squares { Equations }
import ./patch { median }

// It runs through (x, y), and (dx, dy) is a step of one pixel along it.
pub data Line { x: F64, y: F64, dx: F64, dy: F64 }

pub fn Line.through(x: F64, y: F64, angle: F64) -> Line {
  Line { x, y, dx: angle.cos(), dy: angle.sin() }
}

pub fn Line.point_at(self, along: F64, across: F64 = 0.0) -> (F64, F64) {
  (@x + along * @dx - across * @dy, @y + along * @dy + across * @dx)
}

// The pixel that holds a point. One that's far outside the field may come out nearer to it.
pub fn Line.pixel_at(self, along: F64, across: F64 = 0.0) -> (Int, Int) {
  (x, y) = @point_at(along, across)
  ((x + 1.5).to_int_clamped(0, 1 << 52) - 1, (y + 1.5).to_int_clamped(0, 1 << 52) - 1)
}

// How far a point is along the line, and across it.
pub fn Line.place_of(self, x: F64, y: F64) -> (F64, F64) {
  ((x - @x) * @dx + (y - @y) * @dy, (y - @y) * @dx - (x - @x) * @dy)
}

// A cut across the line, at a place where that's unmasked.
pub data Cut {
  along: Int,
  // The ridge's height above the sky on its two sides, and that one's variance.
  height: F64,
  variance: F64,
  // That sky's level, and the variance that each pixel adds to a smooth sum there.
  sky: F64,
  pixel_variance: F64,
  // The height of the same ridge in the blurred reference.
  steady: F64,
  // The height times the mean of the distance from the line, and of its square, in units of a
  // star's Gaussian width. The means are weighted by a star's profile.
  lean: F64,
  spread: F64,
  // None of it is masked.
  is_whole: Bool,
}

// The sky is read for this many pixels on each side of a cut, and at this many cuts each way.
const sky_width = 3
const sky_reach = 8

// This many cuts share a sky.
const sky_step = 5

// The cuts at each pixel along a part of the line, but for those whose middles are masked.
pub fn Line.cuts(self, first: Int, last: Int, detector: Detector) -> List<Cut> {
  difference = detector.difference
  radius = detector.bell().radius
  places = List.filled_by(last + 1 - first, at => first + at).filter(along => {
    (x, y) = @pixel_at(F64(along))
    difference.is_unmasked(x, y)
  })

  if places.is_empty() { return [] }
  (x, y) = @pixel_at(F64(places[places.size / 2]))
  (excess, gain) = (detector.excess_at(x, y), detector.gain_at(x, y))
  skies = places.map(along => @sky_beside(along, radius, difference))
  levels = List.filled_by(skies.size.ceil_div(sky_step), block => {
    middle = block * sky_step + sky_step / 2
    near = skies[max(middle - sky_reach, 0)..min(middle + sky_reach + 1, skies.size)].filter(
      sky => not sky.is_nan()
    )
    if near.is_empty() { 0.0 } else { median(near) }
  })

  List.filled_by(places.size, at => {
    sky = levels[at / sky_step]
    @cut_at(
      places[at],
      radius,
      sky,
      difference,
      detector.sigma,
      (u, v) => excess.variance_at(difference.pair, u, v, gain),
    )
  })
}

// The mean of the unmasked pixels just past a cut's ends, or NaN if there are none.
fn Line.sky_beside(self, along: Int, radius: Size, difference: Difference) -> F64 {
  var total = 0.0, count = 0.0
  for away in radius + 1..=radius + sky_width {
    for across in [-away, away] {
      (x, y) = @pixel_at(F64(along), F64(across))
      if not difference.is_unmasked(x, y) { continue }
      total += difference.pixel_at(x, y)
      count += 1.0
    }
  }

  total / count
}

fn Line.cut_at(
  self,
  along: Int,
  radius: Size,
  sky: F64,
  difference: Difference,
  sigma: F64,
  variance_at: fn(Int, Int) -> F64,
) -> Cut {
  var height = 0.0, lean = 0.0, spread = 0.0, variance = 0.0, squares = 0.0, count = 0
  var pixel_variance = F64.infinity(), first_steady = 0.0, last_steady = 0.0, top_steady = 0.0
  for across in -radius..=radius {
    (x, y) = @pixel_at(F64(along), F64(across))
    if not difference.is_unmasked(x, y) { continue }
    away = @place_of(F64(x), F64(y)).1 / sigma
    weight = (-0.5 * away * away).exp()
    level = difference.pixel_at(x, y)
    height += weight * (level - sky)
    lean += weight * (level - sky) * away
    spread += weight * (level - sky) * away * away
    squares += weight * weight
    own_variance = variance_at(x, y)
    variance += weight * weight * own_variance
    pixel_variance = min(pixel_variance, own_variance)
    last_steady = difference.steady_at(x, y)
    if count == 0 { first_steady = last_steady }
    if across == 0 { top_steady = last_steady }
    count += 1
  }

  Cut {
    along,
    height: height / squares,
    variance: variance / (squares * squares),
    sky,
    pixel_variance,
    steady: top_steady - 0.5 * (first_steady + last_steady),
    lean: lean / squares,
    spread: spread / squares,
    is_whole: count == 2 * radius + 1,
  }
}

// Each cut's height, averaged with those of the cuts next to it.
pub fn smooth_heights(cuts: [Cut]) -> List<F64> {
  List.filled_by(cuts.size, at => {
    near = cuts[max(at - 1, 0)..min(at + 2, cuts.size)].filter(
      cut => (cut.along - cuts[at].along).abs() <= 1
    )
    near.sum(cut => cut.height) / F64(near.size)
  })
}

// The noise of such a height.
pub fn Cut.smoothed_noise(self) -> F64 { (@variance / 3.0).sqrt() }

// A bright cut's lean is no surer than this much of its height.
const lean_error = 0.1

// The line that runs along the top of the ridge in these cuts.
pub fn Line.refitted(self, cuts: [Cut], sigma: F64) -> Line? {
  var equations = Equations(2)

  // Seen through a star's profile, a ridge seems half as far from the line as it is.
  for Cut { along, height, variance, lean, .. } in cuts {
    weight = 1.0 / (variance + (lean_error * height).powi(2))
    equations.observe([height, height * F64(along)], 2.0 * sigma * lean, weight)
  }

  [shift, slope] = try equations.solve() else return none
  (x, y) = @point_at(0.0, shift)
  Line.through(x, y, @dy.atan2(@dx) + slope.atan())
}

// At most this many cuts are needed for a ridge's profile.
const max_profile_cuts = 200

// The ridge's median level at each distance from the line, above that at the last one, `reach`.
// Each cut has a share of its usual light, and only those with all of it or more are read.
pub fn Line.profile(
  self,
  all: [Cut],
  share_of: fn(Cut) -> F64,
  reach: Size,
  difference: Difference,
) -> List<F64> {
  cuts = all.filter(cut => share_of(cut) >= 1.0)
  levels = List.filled_by(reach + 1, away => {
    var found = List<F64>()
    for at in 0..cuts.size by max(cuts.size.ceil_div(max_profile_cuts), 1) {
      for across in [-away, away] {
        (x, y) = @pixel_at(F64(cuts[at].along), F64(across))
        if difference.is_unmasked(x, y) {
          found.push(difference.pixel_at(x, y) / share_of(cuts[at]))
        }
      }
    }

    if found.is_empty() { 0.0 } else { median(found) }
  })

  levels.map(level => level - levels[reach])
}
