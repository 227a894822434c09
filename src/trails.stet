// Finds the straight streaks that satellites leave, each of which gives a row of spots.

import math { pi, tau }
import ./detector { Detector }
import ./difference { Difference }
import ./patch { Patch, median }
import ./ridge { Cut, Line, smooth_heights }
import ./spots { Ends, Spot }
import ./streak { Step, is_as_wide_as_a_star, light_along, read_cuts, row_spacing, walk }

pub data Trail {
  line: Line,
  // Its usual light at each distance from the line, and a star's Gaussian width.
  profile: List<F64>,
  sigma: F64,
  // The places along the line where it can be seen, in order. The mask may hide more of it, from
  // `start` to `end`.
  seen: List<Int>,
  start: Int,
  end: Int,
  // Its light at each place from the first that's seen to the last, as a share of the usual. It
  // varies too fast to follow by the fraction `flicker`.
  shares: List<F64>,
  flicker: F64,
  is_near_mask: Bool,
} where not seen.is_empty()

// The ends of what can be seen.
fn Trail.ends(self) -> [(F64, F64); 2] {
  [@line.point_at(F64(@seen[0])), @line.point_at(F64(@seen[@seen.size - 1]))]
}

// Follows each spot that may be a piece of a trail, the most significant first.
pub fn find_trails(spots: [Spot], detector: Detector) -> List<Trail> {
  var trails = List<Trail>()
  for spot in spots {
    if spot.flux < 0.0 or trails.any(trail => trail.has(spot)) { continue }
    trail = trail_through(spot, detector) else continue

    // A star just past a trail may lead to it too.
    if not trail.has(spot) { continue }

    // A short piece may not have shown the way across a mask, which a longer one then does.
    trails.retain(piece => not piece.ends().all(end => trail.reaches(end)))
    trails.push(trail)
  }

  trails
}

// A spot is a piece of a trail if it's under these many pixels from a place where that can be seen:
// across the line, along it, and in all.
const max_across = 8.5
const max_beyond = 6.0
const max_distance = 9.5

// Where the mask hides the line, the trail's wings may still show. A spot there is a piece if they
// have this much of its height.
const min_wing_share = 0.4

pub fn Trail.has(self, spot: Spot) -> Bool {
  (along, across) = @line.place_of(spot.place().0, spot.place().1)
  if not (across.abs() < max_across) { return false }
  height = spot.flux.abs() / (tau * @sigma * @sigma)
  @reaches(spot.place()) or @light_at(along, across) >= min_wing_share * height
}

fn Trail.reaches(self, point: (F64, F64)) -> Bool {
  (along, across) = @line.place_of(point.0, point.1)
  next = @seen.partition_point(place => F64(place) < along)
  across.abs() < max_across and @seen[max(next - 1, 0)..].first_items(2).any(place => {
    beyond = (along - F64(place)).abs()
    beyond < max_beyond and beyond.hypot(across) < max_distance
  })
}

// The one spot that stands for the trail: its strongest piece, moved to the nearest unmasked place
// on its line.
pub fn Trail.spot(self, piece: Spot, difference: Difference) -> Spot {
  claim identical(result.significance, piece.significance) and result.kind == :trail
  claim result.x == piece.x and result.y == piece.y or difference.is_unmasked(result.x, result.y)

  [(x1, y1), (x2, y2)] = @ends()
  spot = Spot { ..piece, kind: :trail, ends: Ends { x1, y1, x2, y2 }, is_near_mask: @is_near_mask }
  (wanted, _) = @line.place_of(piece.place().0, piece.place().1)
  for along in @seen.map(place => F64(place)).sorted_by(along => (along - wanted).abs()) {
    ((x, y), (exact_x, exact_y)) = (@line.pixel_at(along), @line.point_at(along))
    if not difference.is_unmasked(x, y) { continue }
    return Spot { ..spot, x, y, x_offset: exact_x - F64(x), y_offset: exact_y - F64(y) }
  }

  spot
}

// Whether a spot is near enough for the trail's wings to have made it.
pub fn Trail.is_beside(self, spot: Spot) -> Bool {
  (along, across) = @line.place_of(F64(spot.x), F64(spot.y))
  reach = F64(@profile.size)
  across.abs() < reach and F64(@start) - reach < along < F64(@end) + reach
}

// A trail's light at one place may differ from its usual profile by this much.
pub const streak_error = 0.2

// Roughly the trails' light around (x, y).
pub fn trail_light(trails: [Trail], x: Int, y: Int, radius: Size) -> Patch {
  scaled_light(trails, x, y, radius, _ => 1.0)
}

// How wrong that may be, if an even trail's is off by the fraction `misfit`.
pub fn trail_error(trails: [Trail], x: Int, y: Int, radius: Size, misfit: F64) -> Patch {
  scaled_light(trails, x, y, radius, trail => misfit.hypot(trail.flicker))
}

fn scaled_light(
  trails: [Trail],
  x: Int,
  y: Int,
  radius: Size,
  scale_of: fn(Trail) -> F64,
) -> Patch {
  var light = Patch.blank(radius)
  for trail in trails {
    if trail.line.place_of(F64(x), F64(y)).1.abs() > F64(trail.profile.size + 2 * radius) {
      continue
    }

    scale = scale_of(trail)
    light = light.plus(Patch.filled_by(radius, (dx, dy) => {
      (along, across) = trail.line.place_of(F64(x + dx), F64(y + dy))
      scale * trail.light_at(along, across)
    }))
  }

  light
}

fn Trail.light_at(self, along: F64, across: F64) -> F64 {
  inner = across.abs().to_int(0, @profile.size - 2) else return 0.0
  level = @profile[inner] + (across.abs() - F64(inner)) * (@profile[inner + 1] - @profile[inner])
  share = @shares[(along - F64(@seen[0])).round().to_int_clamped(0, @shares.size - 1)]

  // An end is as soft as a star, and softer in the wings.
  softness = @sigma.hypot(0.5 * across)
  share * level * 0.5
    * (((along - F64(@start)) / softness).tanh() - ((along - F64(@end)) / softness).tanh())
}

// A trail is sought this far from a spot, which is enough to cross a mask.
const search_reach = 75

// Most of a trail's cuts are at least this many times as high as a pixel's noise.
const min_glimpse = 0.9

// A ridge that's more uneven than this, along the first guess at its line, isn't looked at again.
const max_rough_unevenness = 0.45

// A trail shows itself by a streak that's clear of the noise, or by a fainter stretch that's even.
fn trail_through(spot: Spot, detector: Detector) -> Trail? {
  rough = brightest_line(spot, detector.difference, detector.sigma)
  for at, (length_in_sigmas, min_height) in stretches {
    count = (length_in_sigmas * detector.sigma).to_int_clamped(min_stretch, search_reach)
    cuts = cuts_for(rough, count, detector)

    // Most spots are stars, with nothing along any line.
    if cuts.count(cut => cut.height > min_glimpse * cut.pixel_variance.sqrt()) < 2 * count / 3 {
      return none
    }

    if at == 0 and follow_streak(rough, cuts, detector) is some(trail) { return trail }

    first_look = evenest_stretch(cuts, count, min_height) else continue
    if not (first_look.unevenness() < max_rough_unevenness) { continue }
    line = rough.refitted(first_look.cuts, detector.sigma) else continue
    stretch = evenest_stretch(cuts_for(line, count, detector), count, min_height) else continue
    if stretch.is_even(detector.sigma)
        and are_like_a_trail(stretch.cuts)
        and follow(line, stretch.cuts, detector, is_even: true) is some(trail) {
      return trail
    }
  }

  none
}

// Follows any streak that the cuts show by the line's own point.
fn follow_streak(rough: Line, cuts: [Cut], detector: Detector) -> Trail? {
  streak = read_cuts(cuts, detector.sigma)
    .filter(reading => reading.is_streak())
    .map(reading => reading.cut)
  if not streak.any(cut => cut.along.abs() <= max_detour) { return none }
  follow(try rough.refitted(streak, detector.sigma), streak, detector, is_even: false)
}

// The cuts that a stretch of `count` of them may take in, around the line's own point.
fn cuts_for(line: Line, count: Size, detector: Detector) -> List<Cut> {
  reach = min(count + max_detour, search_reach)
  near = line.cuts(-reach, reach, detector)
  if near.count(cut => cut.is_whole) == 2 * reach + 1 { return near }
  line.cuts(-search_reach, search_reach, detector)
}

const direction_count = 90

// Each direction is judged by this many unmasked pixels each way, this far apart.
const direction_samples = 14
const direction_step = 1.5

// The line through a spot that has the most light on it. No pixel counts for more than the spot's
// own height, or a bright neighbor would decide.
fn brightest_line(spot: Spot, difference: Difference, sigma: F64) -> Line {
  noise = difference.noise_at(spot.x, spot.y)
  cap = (spot.flux / (tau * sigma * sigma)).max_ignoring_nan(2.0 * noise)
  (x, y) = spot.place()
  var best = Line.through(x, y, 0.0), top = -F64.infinity()
  for at in 0..direction_count {
    line = Line.through(x, y, pi * F64(at) / F64(direction_count))
    var total = 0.0
    for way in [-1.0, 1.0] {
      var along = 2.0 * sigma, count = 0
      while count < direction_samples and along < F64(search_reach) {
        (u, v) = line.pixel_at(way * along)
        along += direction_step
        if not difference.is_unmasked(u, v) { continue }
        total += min(difference.pixel_at(u, v), cap)
        count += 1
      }
    }

    if total > top { (best, top) = (line, total) }
  }

  best
}

// A trail has an even stretch that's this many times a star's Gaussian width, and this many times
// as high as a pixel's noise. That's longer than two stars, and high enough to show the dips
// between stars in a row. A fainter one has to be longer to show them.
const stretches = [(8.0, 1.7), (24.0, 1.2)]
const min_stretch = 14

// Some cuts in a row, their mean height, and the variance of their smoothed heights, with the part
// of that which noise should give.
data Stretch { cuts: List<Cut>, height: F64, variance: F64, noise_variance: F64 }

fn Stretch.new(cuts: [Cut], smoothed: [F64]) -> Stretch {
  count = F64(cuts.size)
  height = smoothed.sum() / count
  Stretch {
    cuts,
    height,
    variance: smoothed.sum(level => (level - height).powi(2)) / count,
    noise_variance: cuts.sum(cut => cut.variance) / 3.0 / count,
  }
}

// How far the true heights scatter, as a fraction.
fn Stretch.unevenness(self) -> F64 { max(@variance - @noise_variance, 0.0).sqrt() / @height }

// A spot may be this many pixels from the even stretch of its trail, as it is at an end.
const max_detour = 6

// Of the stretches of `count` whole cuts by the line's own point, the evenest one that's high
// enough.
fn evenest_stretch(all: [Cut], count: Size, min_height: F64) -> Stretch? {
  cuts = all.filter(cut => cut.is_whole)
  heights = smooth_heights(cuts)
  middle = cuts.partition_point(cut => cut.along < 0)
  var best: Stretch? = none
  for start in max(middle - count - max_detour, 0)
      ..min(middle + max_detour, cuts.size - count) + 1 {
    stretch = Stretch(cuts[start..][..count], heights[start..][..count])
    noise = (stretch.cuts.sum(cut => cut.pixel_variance) / F64(count)).sqrt()
    if not (stretch.height >= min_height * noise) { continue }
    if stretch.unevenness() < (best?.unevenness() else F64.infinity()) { best = stretch }
  }

  best
}

// A trail may be this uneven without the help of noise.
const usual_unevenness = 0.12

// Just under half as uneven as a row of stars, if they have wide wings.
fn max_unevenness(sigma: F64) -> F64 {
  0.42 * (-0.5 * (tau * sigma / F64(row_spacing)).powi(2)).exp()
}

fn Stretch.is_even(self, sigma: F64) -> Bool {
  by_chance = 4.0 * (6.0 / F64(@cuts.size)).sqrt() * @noise_variance / (@height * @height)
  @unevenness() <= min((usual_unevenness.powi(2) + by_chance).sqrt(), max_unevenness(sigma))
}

// What the kernel leaves of a thin galaxy is a ridge too, but under this much of the galaxy's own.
const min_novelty = 0.25

// Whether enough of the cuts are whole, and those show new light that's as wide as a star.
fn are_like_a_trail(cuts: [Cut]) -> Bool {
  whole = cuts.filter(cut => cut.is_whole)
  whole.size >= min_stretch
    and is_as_wide_as_a_star(whole)
    and whole.sum(cut => cut.height) / F64(whole.size)
      >= min_novelty * median(whole.map(cut => cut.steady))
}

// Follows some of a trail's cuts both ways until its light ends, and corrects the line as it goes.
// `is_even` says whether that `seed` was found as an even stretch.
fn follow(rough: Line, seed: [Cut], detector: Detector, is_even: Bool) -> Trail? {
  var line = rough, first = seed[0].along, last = seed[seed.size - 1].along
  (middle, height) = (seed[seed.size / 2].along, median(seed.map(cut => cut.height)))
  loop {
    reach = last - first + search_reach
    cuts = line.cuts(first - reach, last + reach, detector)
    readings = read_cuts(cuts, detector.sigma)
    split = cuts.partition_point(cut => cut.along < middle)
    before = walk(readings[..split].reversed(), height, detector.sigma)
    steps = before.reversed() + walk(readings[split..], height, detector.sigma)
    (low, high) = (split - before.size, split - before.size + steps.size)
    if low == high { return none }
    has_grown = cuts[high - 1].along - cuts[low].along > last - first
    (first, last) = (cuts[low].along, cuts[high - 1].along)
    lit = steps.filter(step => step.sight == :lit).map(step => step.reading.cut)
    if has_grown {
      line = try line.refitted(lit, detector.sigma)
      continue
    }

    is_long = steps.count(step => step.reading.is_streak()) >= min_streak_cuts
      or is_even and is_carried(steps, detector.sigma)
    if not (is_long and are_like_a_trail(lit)) { return none }

    // Past the last cut, the line is masked until it leaves the field. A trail that isn't seen
    // beyond a mask has ended too soon for its light to get there.
    radius = detector.bell().radius
    (shares, flicker) = light_along(steps, 2 * radius)
    return Trail {
      line,
      profile: line.profile(lit, cut => shares[cut.along - first], 3 * radius, detector.difference),
      sigma: detector.sigma,
      seen: steps.filter(step => step.sight != :broken).map(step => step.reading.cut.along),
      start: if low > 0 { min(cuts[low - 1].along + radius, first) } else { first - reach },
      end: if high < cuts.size { max(cuts[high].along - radius, last) } else { last + reach },
      shares,
      flicker,
      is_near_mask: cuts.count(cut => cut.is_whole and first - 1 <= cut.along <= last + 1)
        < last - first + 3,
    }
  }
}

// A trail has this many cuts of sure streak. Or else it's even, and its votes add up to the second
// number, which is more than two stars beside a mask can get.
const min_streak_cuts = 27
const min_votes = 21.0

// At most these shares of those votes are for darkness, and for doubt. In a row of unequal stars,
// the bright ones' wings may fill the dips.
const max_dark = 0.1
const max_doubtful = 0.3

// A trail fades over this many pixels inside each end.
const end_margin = 2

fn is_carried(steps: [Step], sigma: F64) -> Bool {
  if steps.sum(step => step.sight.vote) < min_votes
      or F64(steps.count(step => step.sight is :dark | :broken)) > max_dark * F64(steps.size)
      or F64(steps.count(step => step.sight == :doubtful)) > max_doubtful * F64(steps.size) {
    return false
  }

  // Noise can make a short part of a row look even, so all of it is judged again.
  inner =
    steps[end_margin..steps.size - end_margin].filter(step => step.sight is :lit | :dark | :broken)
  Stretch(inner.map(step => step.reading.cut), inner.map(step => step.reading.height)).unevenness()
    <= max_unevenness(sigma)
}
