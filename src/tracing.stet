// Searches for trails, each of which has given a row of spots. It finds a line through a spot, and
// follows the light along that. What counts as a trail is left to streak.stet.

import math { pi, tau }
import ./detector { Detector }
import ./difference { Difference }
import ./patch { median }
import ./ridge { Cut, Line, smooth_heights }
import ./spots { Spot }
import ./streak {
  Span, SpanSize, Step, is_even_trail, is_sure_trail, is_worth_a_look, lit_cuts, min_span,
  read_cuts, streak_in, walk,
}
import ./trails { Trail, light_along }

// Follows each spot that may be a piece of a trail, the most significant first.
pub fn find_trails(spots: [Spot], detector: Detector) -> List<Trail> {
  var trails = List<Trail>()
  for spot in spots {
    if spot.flux < 0.0 or trails.any(trail => trail.has_piece(spot)) { continue }
    trail = trail_through(spot, detector) else continue

    // A star just past a trail may lead to it too.
    if not trail.has_piece(spot) { continue }

    // A short piece may not have shown the way across a mask, which a longer one then does.
    trails.retain(piece => not piece.ends().all(end => trail.is_seen_near(end)))
    trails.push(trail)
  }

  trails
}

// A trail is sought this far from a spot, which is enough to cross a mask.
const search_reach = 75

// A spot may be this many pixels from the streak or the even span of its trail, as it is at an end.
const max_detour = 6

// A trail shows itself by a streak that's clear of the noise, or by a fainter span that's even.
fn trail_through(spot: Spot, detector: Detector) -> Trail? {
  rough = brightest_line(spot, detector.difference, detector.sigma)
  near = try promising_cuts(rough, :short, detector)
  course = follow_streak(rough, near, detector)
    else follow_even_span(rough, near, :short, detector)
    else follow_even_span(rough, try promising_cuts(rough, :long, detector), :long, detector)
  (try course).trail(detector)
}

const direction_count = 90

// Each direction is judged by this many unmasked pixels each way, this far apart.
const direction_samples = 14
const direction_step = 1.5

// The line through a spot that has the most light on it. No pixel counts for more than the spot's
// own height, or a bright neighbor would decide.
fn brightest_line(spot: Spot, difference: Difference, sigma: F64) -> Line {
  noise = difference.noise_at(spot.x, spot.y)
  cap = (spot.flux / (tau * sigma * sigma)).max_ignoring_nan(2.0 * noise)
  (x, y) = spot.place()
  var best = Line.through(x, y, 0.0), top = -F64.infinity()
  for at in 0..direction_count {
    line = Line.through(x, y, pi * F64(at) / F64(direction_count))
    var total = 0.0
    for way in [-1.0, 1.0] {
      var along = 2.0 * sigma, count = 0
      while count < direction_samples and along < F64(search_reach) {
        (u, v) = line.pixel_at(way * along)
        along += direction_step
        if not difference.is_unmasked(u, v) { continue }
        total += min(difference.pixel_at(u, v), cap)
        count += 1
      }
    }

    if total > top { (best, top) = (line, total) }
  }

  best
}

// How many cuts a span has.
fn count_of(size: SpanSize, sigma: F64) -> Size {
  (size.length * sigma).to_int_clamped(min_span, search_reach)
}

// The cuts that a span may take in, around the line's own point.
fn cuts_for(line: Line, size: SpanSize, detector: Detector) -> List<Cut> {
  reach = min(count_of(size, detector.sigma) + max_detour, search_reach)
  near = line.cuts(-reach, reach, detector)
  if near.count(cut => cut.is_whole) == 2 * reach + 1 { return near }
  line.cuts(-search_reach, search_reach, detector)
}

// Those cuts, unless they have too little light to be worth a look.
fn promising_cuts(line: Line, size: SpanSize, detector: Detector) -> List<Cut>? {
  cuts = cuts_for(line, size, detector)
  if is_worth_a_look(cuts, count_of(size, detector.sigma)) { cuts } else { none }
}

// Follows any streak that the cuts show by the line's own point, if it leads to a trail.
fn follow_streak(rough: Line, cuts: [Cut], detector: Detector) -> Course? {
  streak = streak_in(cuts, detector.sigma)
  if not streak.any(cut => cut.along.abs() <= max_detour) { return none }
  course = try follow(try rough.refitted(streak, detector.sigma), streak, detector)
  if is_sure_trail(course.steps) { course } else { none }
}

// The same for an even span, which is judged once it has corrected the line.
fn follow_even_span(rough: Line, cuts: [Cut], size: SpanSize, detector: Detector) -> Course? {
  sigma = detector.sigma
  first_look = try evenest_span(cuts, size, sigma)
  if not first_look.may_be_even() { return none }
  line = try rough.refitted(first_look.cuts, sigma)
  span = try evenest_span(cuts_for(line, size, detector), size, sigma)
  if not span.is_worth_following(sigma) { return none }
  course = try follow(line, span.cuts, detector)
  if is_sure_trail(course.steps) or is_even_trail(course.steps, sigma) { course } else { none }
}

// Of the spans of whole cuts by the line's own point, the evenest one that's high enough.
fn evenest_span(all: [Cut], size: SpanSize, sigma: F64) -> Span? {
  (cuts, count) = (all.filter(cut => cut.is_whole), count_of(size, sigma))
  heights = smooth_heights(cuts)
  middle = cuts.partition_point(cut => cut.along < 0)
  var best: Span? = none
  for start in max(middle - count - max_detour, 0)
      ..min(middle + max_detour, cuts.size - count) + 1 {
    span = Span(cuts[start..][..count], heights[start..][..count])
    if not span.is_high_enough(size) { continue }
    if span.unevenness() < (best?.unevenness() else F64.infinity()) { best = span }
  }

  best
}

// The light that was followed along a line. The `cuts` were sought for `reach` pixels past each end
// of it, and its `steps` are at those from the index `low` on.
data Course { line: Line, cuts: List<Cut>, reach: Int, low: Int, steps: List<Step> }

// Follows a `seed` of cuts both ways until its light ends, and corrects the line as it goes.
fn follow(rough: Line, seed: [Cut], detector: Detector) -> Course? {
  var line = rough, first = seed[0].along, last = seed[seed.size - 1].along
  (middle, height) = (seed[seed.size / 2].along, median(seed.map(cut => cut.height)))
  loop {
    reach = last - first + search_reach
    cuts = line.cuts(first - reach, last + reach, detector)
    readings = read_cuts(cuts, detector.sigma)
    split = cuts.partition_point(cut => cut.along < middle)
    before = walk(readings[..split].reversed(), height, detector.sigma)
    steps = before.reversed() + walk(readings[split..], height, detector.sigma)
    if steps.is_empty() { return none }

    course = Course { line, cuts, reach, low: split - before.size, steps }
    (start, end) = course.extent()
    if end - start <= last - first { return course }
    (first, last) = (start, end)
    line = try line.refitted(lit_cuts(course.steps), detector.sigma)
  }
}

// How far along the line its first and last steps are.
fn Course.extent(self) -> (Int, Int) { (@cuts[@low].along, @cuts[@low + @steps.size - 1].along) }

fn Course.trail(self, detector: Detector) -> Trail {
  Course { line, cuts, reach, low, steps } = self
  (first, last) = @extent()
  (high, radius) = (low + steps.size, detector.bell().radius)
  (shares, flicker) = light_along(steps, 2 * radius)
  profile =
    line.profile(lit_cuts(steps), cut => shares[cut.along - first], 3 * radius, detector.difference)

  // Past the last cut, the line is masked until it leaves the field. A trail that isn't seen beyond
  // a mask has ended too soon for its light to get there.
  Trail {
    line,
    profile,
    sigma: detector.sigma,
    seen: steps.filter(step => step.sight != :broken).map(step => step.reading.cut.along),
    start: if low > 0 { min(cuts[low - 1].along + radius, first) } else { first - reach },
    end: if high < cuts.size { max(cuts[high].along - radius, last) } else { last + reach },
    shares,
    flicker,
    is_near_mask: cuts.count(cut => cut.is_whole and first - 1 <= cut.along <= last + 1)
      < last - first + 3,
  }
}
