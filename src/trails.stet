// The straight streak that a satellite leaves: where it lies, which spots are its pieces, and how
// much light it adds. tracing.stet finds them.

import math { tau }
import ./difference { Difference }
import ./patch { Patch, median }
import ./ridge { Line }
import ./spots { Ends, Spot }
import ./streak { CutReading, Step }

pub data Trail {
  line: Line,
  // Its usual light at each distance from the line, and a star's Gaussian width.
  profile: List<F64>,
  sigma: F64,
  // The places along the line where it can be seen, in order. The mask may hide more of it, from
  // `start` to `end`.
  seen: List<Int>,
  start: Int,
  end: Int,
  // Its light at each place from the first that's seen to the last, as a share of the usual. It
  // varies too fast to follow by the fraction `flicker`.
  shares: List<F64>,
  flicker: F64,
  is_near_mask: Bool,
} where not seen.is_empty()

// The ends of what can be seen.
pub fn Trail.ends(self) -> [(F64, F64); 2] {
  [@line.point_at(F64(@seen[0])), @line.point_at(F64(@seen[@seen.size - 1]))]
}

// A point is near a place where a trail can be seen if it's under these many pixels from it: across
// the line, along it, and in all.
const max_across = 8.5
const max_beyond = 6.0
const max_distance = 9.5

pub fn Trail.is_seen_near(self, point: (F64, F64)) -> Bool {
  (along, across) = @line.place_of(point.0, point.1)
  next = @seen.partition_point(place => F64(place) < along)
  across.abs() < max_across and @seen[max(next - 1, 0)..].first_items(2).any(place => {
    beyond = (along - F64(place)).abs()
    beyond < max_beyond and beyond.hypot(across) < max_distance
  })
}

// Where the mask hides the line, the trail's wings may still show. A spot there is a piece if they
// have this much of its height.
const min_wing_share = 0.4

// Whether a spot is part of the trail: one that it's seen near, or one that its light explains.
pub fn Trail.has_piece(self, spot: Spot) -> Bool {
  (along, across) = @line.place_of(spot.place().0, spot.place().1)
  if not (across.abs() < max_across) { return false }
  height = spot.flux.abs() / (tau * @sigma * @sigma)
  @is_seen_near(spot.place()) or @light_at(along, across) >= min_wing_share * height
}

// Whether any of its light may reach the pixel (x, y). That takes in far more than its pieces, and
// the parts that the mask hides too.
pub fn Trail.has_in_wings(self, x: Int, y: Int) -> Bool {
  (along, across) = @line.place_of(F64(x), F64(y))
  reach = F64(@profile.size)
  across.abs() < reach and F64(@start) - reach < along < F64(@end) + reach
}

// The one spot that stands for the trail: its strongest piece, moved to the nearest unmasked place
// on its line.
pub fn Trail.spot(self, piece: Spot, difference: Difference) -> Spot {
  claim identical(result.significance, piece.significance) and result.kind == :trail
  claim result.x == piece.x and result.y == piece.y or difference.is_unmasked(result.x, result.y)

  [(x1, y1), (x2, y2)] = @ends()
  spot = Spot { ..piece, kind: :trail, ends: Ends { x1, y1, x2, y2 }, is_near_mask: @is_near_mask }
  (wanted, _) = @line.place_of(piece.place().0, piece.place().1)
  for along in @seen.map(place => F64(place)).sorted_by(along => (along - wanted).abs()) {
    ((x, y), (exact_x, exact_y)) = (@line.pixel_at(along), @line.point_at(along))
    if not difference.is_unmasked(x, y) { continue }
    return Spot { ..spot, x, y, x_offset: exact_x - F64(x), y_offset: exact_y - F64(y) }
  }

  spot
}

// A trail's light at one place may differ from its usual profile by this much.
pub const streak_error = 0.2

// Roughly the trails' light around (x, y).
pub fn trail_light(trails: [Trail], x: Int, y: Int, radius: Size) -> Patch {
  scaled_light(trails, x, y, radius, _ => 1.0)
}

// How wrong that may be, if an even trail's is off by the fraction `misfit`.
pub fn trail_error(trails: [Trail], x: Int, y: Int, radius: Size, misfit: F64) -> Patch {
  scaled_light(trails, x, y, radius, trail => misfit.hypot(trail.flicker))
}

fn scaled_light(
  trails: [Trail],
  x: Int,
  y: Int,
  radius: Size,
  scale_of: fn(Trail) -> F64,
) -> Patch {
  var light = Patch.blank(radius)
  for trail in trails {
    if trail.line.place_of(F64(x), F64(y)).1.abs() > F64(trail.profile.size + 2 * radius) {
      continue
    }

    scale = scale_of(trail)
    light = light.plus(Patch.filled_by(radius, (dx, dy) => {
      (along, across) = trail.line.place_of(F64(x + dx), F64(y + dy))
      scale * trail.light_at(along, across)
    }))
  }

  light
}

fn Trail.light_at(self, along: F64, across: F64) -> F64 {
  inner = across.abs().to_int(0, @profile.size - 2) else return 0.0
  level = @profile[inner] + (across.abs() - F64(inner)) * (@profile[inner + 1] - @profile[inner])
  share = @shares[(along - F64(@seen[0])).round().to_int_clamped(0, @shares.size - 1)]

  // An end is as soft as a star, and softer in the wings.
  softness = @sigma.hypot(0.5 * across)
  share * level * 0.5
    * (((along - F64(@start)) / softness).tanh() - ((along - F64(@end)) / softness).tanh())
}

// A trail counts as even if this share of it is within the noise and this fraction of its median.
const min_even = 0.9
const even_error = 0.03

// A trail's light at each place from its first step to its last, as a share of its median, and the
// fraction by which it flickers around that. It's followed over `reach` cuts each way, and not at
// all if it's even, so that little of a star on it is taken for the trail's. Some step is lit.
pub fn light_along(steps: [Step], reach: Size) -> (List<F64>, F64) {
  lit = steps.filter(step => step.sight == :lit).map(step => step.reading)
  usual = median(lit.map(reading => reading.height))
  var levels = List.filled_by(lit.size, at => {
    median(lit[max(at - reach, 0)..min(at + reach + 1, lit.size)].map(reading => reading.height))
  })

  noise = median(lit.map(reading => reading.cut.smoothed_noise()))
  if F64(levels.count(level => (level - usual).abs() < noise + even_error * usual))
      >= min_even * F64(lit.size) {
    levels.fill(usual)
  }

  first = steps[0].reading.cut.along
  var shares = List.filled_by(steps[steps.size - 1].reading.cut.along + 1 - first, at => {
    levels[min(lit.partition_point(reading => reading.cut.along < first + at), lit.size - 1)]
      / usual
  })

  for step in steps.filter(step => step.sight == :broken) {
    shares[step.reading.cut.along - first] = 0.0
  }

  (shares, flicker_of(lit, levels))
}

// A wave is within about this many times its root mean square for four fifths of the way.
const wave_reach = 1.15

// The fraction by which the heights scatter around their levels, beyond their noise. The worst
// fifth is left out, since stars may lie there. The noise counts twice, so that an even trail has
// none.
fn flicker_of(lit: [CutReading], levels: [F64]) -> F64 {
  squares = List.filled_by(lit.size, at => {
    miss = (lit[at].height - levels[at]) / wave_reach
    (miss * miss - 2.0 * lit[at].cut.smoothed_noise().powi(2)) / levels[at].powi(2)
  })

  squares.sorted_by(square => square)[4 * lit.size / 5].max_ignoring_nan(0.0).sqrt()
}
