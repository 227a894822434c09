// The rules for what counts as a trail, from the smallest part to the whole:
//
// 1. Whether a streak can be seen at one place along a line (`read_cuts`).
// 2. How far it goes on from there (`walk`).
// 3. Whether a few cuts show enough to be followed (`is_worth_a_look`, `streak_in` and `Span`).
// 4. Whether all that was followed is a trail (`is_sure_trail` and `is_even_trail`).
//
// A trail's light may rise and fall, so in the first two each place is compared only with those
// near it.

import math { tau }
import ./patch { median, whole_pixels }
import ./ridge { Cut, smooth_heights }

// A cut, with its smoothed height.
pub data CutReading {
  cut: Cut,
  height: F64,
  // How surely it's in a run of light that's too long and smooth for a star, or for a row of them,
  // in standard deviations. It's 0 if it isn't.
  streakiness: F64 = 0.0,
  // How much of its height may be a peak's wing, and the least that the peak's own height may be.
  glare: F64 = 0.0,
  peak: F64 = 0.0,
}

// A streak is sure at this many, and is enough to carry a trail on at the second number.
const sure_streak = 3.0
const likely_streak = 1.0

fn CutReading.is_streak(self) -> Bool { @streakiness >= sure_streak }

// `sigma` is a star's Gaussian width.
pub fn read_cuts(cuts: [Cut], sigma: F64) -> List<CutReading> {
  heights = smooth_heights(cuts)
  var readings = List.filled_by(cuts.size, at => CutReading { cut: cuts[at], height: heights[at] })
  mark_streaks(edit readings, sigma)
  mark_glares(edit readings, sigma)
  readings
}

// A star's Gaussian width in the smoothed heights.
fn smoothed_width(sigma: F64) -> F64 { (sigma * sigma + 2.0 / 3.0).sqrt() }

// The height that's some steps from a reading, unless the mask is in the way.
fn height_beside(readings: [CutReading], at: Int, steps: Int) -> F64? {
  other = try readings.get(at + steps)
  if other.cut.along == readings[at].cut.along + steps { other.height } else { none }
}

// A star's wings are taken to fall as a Moffat profile with a beta of 2.5, whose core is this many
// times its variance, and to reach this many times its Gaussian width.
const wing_core = 4.3
const wing_reach = 8.0

// As a share of the star's height.
fn wing_at(away: Int, sigma: F64) -> F64 {
  (1.0 + F64(away * away) / (wing_core * smoothed_width(sigma).powi(2))).pow(-2.5)
}

fn mark_glares(edit readings: [CutReading], sigma: F64) {
  reach = whole_pixels(wing_reach * sigma)
  for at in 0..readings.size {
    (top, along) = (readings[at].height, readings[at].cut.along)
    peak = top - 2.0 * readings[at].cut.smoothed_noise()
    if not (peak > 0.0) { continue }
    if [-1, 1].any(step => (height_beside(readings, at, step) else 0.0) > top) { continue }
    for other in max(at - reach, 0)..min(at + reach + 1, readings.size) {
      away = readings[other].cut.along - along

      // A wing is no higher than the opposite one is a pixel further in.
      wing =
        min(top * wing_at(away, sigma), height_beside(readings, at, away.sign() - away) else top)
      if wing > readings[other].glare {
        readings[other].glare = wing
        readings[other].peak = peak
      }
    }
  }
}

// A streak is this many times as long as a star's width, which is more than one that's stretched.
const min_streak = 4.6

fn mark_streaks(edit readings: [CutReading], sigma: F64) {
  length = whole_pixels(min_streak * smoothed_width(sigma)) + 1
  bridges = List.filled_by(readings.size, at => bridge_at(readings, at, sigma))
  for start in 0..readings.size + 1 - length {
    var weakest = F64.infinity()
    for bridge in bridges[start..][..length] { weakest = min(weakest, bridge) }
    if not (weakest >= likely_streak) or height_beside(readings, start, length - 1) is none {
      continue
    }

    whole = readings[start..][..length].map(reading => reading.cut).filter(cut => cut.is_whole)
    if 2 * whole.size >= length and not is_as_wide_as_a_star(whole) { continue }
    for edit reading in readings[start..][..length] {
      reading.streakiness = max(reading.streakiness, weakest)
    }
  }
}

// Stars in a row are this many pixels apart at least.
const row_spacing = 12

// The light between two of them is under this many times one's wing, or this much of its height.
const wing_margin = 2.8
const least_dip = 0.25

// Stars that are closer still leave a dip to under this much of the light that's this far each way.
const narrow_dip = 0.65
const narrow_reach = 4

// By how many standard deviations there's more light here than there is between stars in a row.
fn bridge_at(readings: [CutReading], at: Int, sigma: F64) -> F64 {
  (height, noise) = (readings[at].height, readings[at].cut.smoothed_noise())
  var top = 0.0
  for steps in -row_spacing / 2..=row_spacing / 2 {
    top = max(top, height_beside(readings, at, steps) else 0.0)
  }

  dip = max(wing_margin * wing_at(row_spacing / 2, sigma), least_dip)
  flanks = min(
    height_beside(readings, at, -narrow_reach) else 0.0,
    height_beside(readings, at, narrow_reach) else 0.0,
  )
  if height + 2.0 * noise < narrow_dip * flanks { 0.0 } else { (height - dip * top) / noise }
}

// Through a star's profile, the mean square of the distance from the line is a half for a trail,
// about 0 for a cosmic ray's track, and nearly 1 for a comet or a glow.
const min_spread = 0.25
const max_spread = 0.74

fn is_as_wide_as_a_star(cuts: [Cut]) -> Bool {
  min_spread <= cuts.sum(cut => cut.spread) / cuts.sum(cut => cut.height) <= max_spread
}

// What a cut says for a trail going on. Darkness counts double, so that a trail doesn't run on
// along a row of stars. Something brighter or fainter may be on it or beyond it, which says little.
pub table Sight | vote: F64 {
  lit           | 1.0
  unknown       | 0.0
  doubtful      | -0.2
  dark          | -2.0
  // It's in a break of the trail, though a star may lie there.
  broken        | -2.0
}

// A faint trail goes on where its height is between these shares of its usual one.
const min_share = 0.5
const max_share = 1.6

// Light that's this much of that, beyond its noise, is no darkness.
const min_dim = 0.05

// The kernel may leave this much of a steady star that the trail crosses.
const steady_error = 0.03

// A sky that's this many times a pixel's noise is something that crosses the trail.
const max_sky = 2.5

fn CutReading.sight(self, usual: F64) -> Sight {
  if @streakiness >= likely_streak { return :lit }
  least = min_share * usual
  if @cut.smoothed_noise().hypot(steady_error * @cut.steady) > least { return :unknown }
  if @height > max_share * usual { return :doubtful }
  if @height >= least {
    return if @peak > max_share * usual and @height - @glare < least { :doubtful } else { :lit }
  }

  // A star under the trail may have faded.
  if @height + @cut.steady >= usual or @height < -least - 2.0 * @cut.smoothed_noise() {
    return :doubtful
  }

  // The trail may only have dimmed.
  own = if @peak > max_share * @height { @height - @glare } else { @height }
  if own > min_dim * usual + sure_streak * @cut.smoothed_noise() { return :doubtful }
  if @cut.sky > max(0.5 * least, max_sky * @cut.pixel_variance.sqrt()) { :doubtful } else { :dark }
}

// A trail's usual height is the median of this many lit cuts, but no less than this many times a
// pixel's noise.
const memory = 24
const min_usual = 1.1

// A star gets votes from no more cuts than this many times its width.
const max_star_votes = 3.2

// A trail has ended once the votes have fallen this far from their highest total.
const max_fall = 48.0

// This many dark cuts, before the trail goes on again, are a break and not just noise.
const min_break = 4

pub data Step { reading: CutReading, sight: Sight }

pub fn lit_cuts(steps: [Step]) -> List<Cut> {
  steps.filter(step => step.sight == :lit).map(step => step.reading.cut)
}

// Walks away from a part of a trail that's `height` high, up to its end. That's its last streak, or
// where the votes since then have their highest total. The mask counts against the trail, by up to
// what a star could make up.
pub fn walk(readings: [CutReading], height: F64, sigma: F64) -> List<Step> {
  var steps = List<Step>(), lit = List.filled(memory / 2, height), fall = 0.0, count = 0
  for at, reading in readings {
    usual = median(copy lit.last_items(memory))
    sight = reading.sight(max(usual, min_usual * reading.cut.pixel_variance.sqrt()))
    steps.push(Step { reading, sight })
    if sight == :lit { lit.push(reading.height) }
    hidden = if at == 0 { 0 } else { (reading.cut.along - readings[at - 1].cut.along).abs() - 1 }
    fall += min(F64(hidden), max_star_votes * smoothed_width(sigma)) - sight.vote
    if fall < 0.0 or reading.is_streak() {
      mark_break(edit steps[count..])
      (fall, count) = (0.0, at + 1)
    }

    if fall > max_fall { break }
  }

  steps[..count]
}

fn mark_break(edit gap: [Step]) {
  dark = List.filled_by(gap.size, at => at).filter(at => gap[at].sight == :dark)
  if dark.size < min_break { return }
  for edit step in gap[dark[0]..=dark[dark.size - 1]] { step.sight = :broken }
}

// Most of a trail's cuts are at least this many times as high as a pixel's noise.
const min_glimpse = 0.9

// Whether the cuts may have a span of `count` in them. Most spots are stars, with nothing along any
// line, and this rules those out quickly.
pub fn is_worth_a_look(cuts: [Cut], count: Size) -> Bool {
  cuts.count(cut => cut.height > min_glimpse * cut.pixel_variance.sqrt()) >= 2 * count / 3
}

// The cuts that are surely in a streak.
pub fn streak_in(cuts: [Cut], sigma: F64) -> List<Cut> {
  read_cuts(cuts, sigma).filter(reading => reading.is_streak()).map(reading => reading.cut)
}

// A trail that's too faint for a sure streak has an even span. That's `length` times a star's
// Gaussian width, and `min_height` times as high as a pixel's noise. A short one is longer than two
// stars, and high enough to show the dips between stars in a row. A fainter one has to be longer to
// show them.
pub table SpanSize | length: F64 | min_height: F64 {
  short            | 8.0         | 1.7
  long             | 24.0        | 1.2
}

// However narrow the stars are, a span has this many cuts.
pub const min_span = 14

// Some cuts in a row, their mean height, and the variance of their smoothed heights, with the part
// of that which noise should give.
pub data Span { cuts: List<Cut>, height: F64, variance: F64, noise_variance: F64 }

pub fn Span.new(cuts: [Cut], smoothed: [F64]) -> Span {
  count = F64(cuts.size)
  height = smoothed.sum() / count
  Span {
    cuts,
    height,
    variance: smoothed.sum(level => (level - height).powi(2)) / count,
    noise_variance: cuts.sum(cut => cut.variance) / 3.0 / count,
  }
}

pub fn Span.is_high_enough(self, size: SpanSize) -> Bool {
  @height >= size.min_height * (@cuts.sum(cut => cut.pixel_variance) / F64(@cuts.size)).sqrt()
}

// How far the true heights scatter, as a fraction.
pub fn Span.unevenness(self) -> F64 { max(@variance - @noise_variance, 0.0).sqrt() / @height }

// A ridge that's more uneven than this, along the first guess at its line, isn't looked at again.
const max_rough_unevenness = 0.45

pub fn Span.may_be_even(self) -> Bool { @unevenness() < max_rough_unevenness }

// A trail may be this uneven without the help of noise.
const usual_unevenness = 0.12

// Just under half as uneven as a row of stars, if they have wide wings.
fn max_unevenness(sigma: F64) -> F64 {
  0.42 * (-0.5 * (tau * sigma / F64(row_spacing)).powi(2)).exp()
}

fn Span.is_even(self, sigma: F64) -> Bool {
  by_chance = 4.0 * (6.0 / F64(@cuts.size)).sqrt() * @noise_variance / (@height * @height)
  @unevenness() <= min((usual_unevenness.powi(2) + by_chance).sqrt(), max_unevenness(sigma))
}

pub fn Span.is_worth_following(self, sigma: F64) -> Bool {
  @is_even(sigma) and are_like_a_trail(@cuts)
}

// What the kernel leaves of a thin galaxy is a ridge too, but under this much of the galaxy's own.
const min_novelty = 0.25

// Whether enough of the cuts are whole, and those show new light that's as wide as a star.
fn are_like_a_trail(cuts: [Cut]) -> Bool {
  whole = cuts.filter(cut => cut.is_whole)
  whole.size >= min_span
    and is_as_wide_as_a_star(whole)
    and whole.sum(cut => cut.height) / F64(whole.size)
      >= min_novelty * median(whole.map(cut => cut.steady))
}

// With this many cuts of sure streak, a trail needn't be even.
const min_streak_cuts = 27

pub fn is_sure_trail(steps: [Step]) -> Bool {
  steps.count(step => step.reading.is_streak()) >= min_streak_cuts
    and are_like_a_trail(lit_cuts(steps))
}

// An even trail's votes add up to this, which is more than two stars beside a mask can get.
const min_votes = 21.0

// At most these shares of those votes are for darkness, and for doubt. In a row of unequal stars,
// the bright ones' wings may fill the dips.
const max_dark = 0.1
const max_doubtful = 0.3

// A trail fades over this many pixels inside each end.
const end_margin = 2

// This is enough only for steps that were followed from an even span.
pub fn is_even_trail(steps: [Step], sigma: F64) -> Bool {
  if steps.sum(step => step.sight.vote) < min_votes
      or F64(steps.count(step => step.sight is :dark | :broken)) > max_dark * F64(steps.size)
      or F64(steps.count(step => step.sight == :doubtful)) > max_doubtful * F64(steps.size) {
    return false
  }

  // Noise can make a short part of a row look even, so all of it is judged again.
  inner =
    steps[end_margin..steps.size - end_margin].filter(step => step.sight is :lit | :dark | :broken)
  whole = Span(inner.map(step => step.reading.cut), inner.map(step => step.reading.height))
  whole.unevenness() <= max_unevenness(sigma) and are_like_a_trail(lit_cuts(steps))
}
