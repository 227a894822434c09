// Tells patchy cloud from real change. Variable stars are scattered among steady ones, but under a
// cloud a star's neighbors fade with it.

import math { dot }
import sorted
import ./aperture { Aperture }
import ./change { Change }
import ./detector { Detector }
import ./difference { Difference }
import ./hits { Hits }
import ./kernel { Surface }
import ./least_squares { Equations }
import ./patch { Patch, is_peak, median }
import ./spots { Spot }
import ./thin { thin_margin }
import ./trails { Trail, streak_error, trail_error, trail_light }

// A star of the reference, with the fraction of its light that it has gained, and that one's error.
pub data Witness { x: Int, y: Int, change: F64, error: F64, is_listed: Bool }

pub fn Witness.deviation(self) -> F64 { @change / @error }

// Looking for thin light is slow, so at first that's done only on stars that seem to have changed
// by this many standard deviations. Before a job is refused, it's done down to the second number.
const search_limits = [2.5, 1.0]

// Whether a listed star lies on one of the reference, and neighboring stars have changed together
// by more than chance would arrange. A small cloud shows around that star, and a wide one over the
// whole field. A very wide one shows in the kernel's gain.
pub fn is_patchy(detector: Detector, spots: [Spot], trails: [Trail]) -> Bool {
  stars = spots.filter(spot => spot.kind == :star)
  if stars.is_empty() { return false }
  peaks = reference_peaks(detector)
  search_limits.all(limit => {
    witnesses = peaks.filter_map(((x, y)) => {
      witness_at(x, y, limit, detector.tolerance, stars, trails, detector)
    })

    witnesses.any(witness => witness.is_listed)
      and (has_patch(witnesses, detector.tolerance)
        or is_mottled(witnesses, detector.tolerance)
        or is_followed_badly(witnesses, detector.kernel.surface, detector.doubt.consensus.bend()))
  })
}

// The stars of the reference that are measured well enough to show a cloud. None is listed.
// `scatter` is the fraction by which a steady one may seem to change, beyond its noise.
pub fn find_witnesses(detector: Detector, trails: [Trail], scatter: F64) -> List<Witness> {
  reference_peaks(detector).filter_map(((x, y)) => {
    witness_at(x, y, search_limits[0], scatter, [], trails, detector)
  })
}

// A witness's peak pixel, and all of its light, are these many standard deviations above the sky.
const min_peak = 4.0
const min_light = 10.0

// The fitted stars wouldn't do. They're too sparse in a large field, and leave out any that a thick
// cloud hides.
fn reference_peaks(detector: Detector) -> List<(Int, Int)> {
  pair = detector.difference.pair
  (reference, reach) = (pair.reference, detector.kernel.radius)
  var peaks = List<(Int, Int)>()
  for y in reach..pair.height - reach {
    for x in reach..pair.width - reach {
      rise = reference.pixel_at(x, y) - reference.pixel_at(x - reach, y)
      if rise * rise < min_peak * min_peak * reference.variance_at(x, y) { continue }
      if not detector.difference.is_unmasked(x, y) { continue }
      if is_peak(reach, (dx, dy) => reference.pixel_at(x + dx, y + dy)) { peaks.push((x, y)) }
    }
  }

  peaks
}

// Thin light is known to this much of itself, in the exposure and in the reference.
const new_hit_error = 0.03
const old_hit_error = 0.05

// A star that's listed has changed by this many standard deviations, or more.
const min_listed = 4.0

// Measures a star without the light of the trails, and without any thin light if it seems to have
// changed by `search_limit` standard deviations. A peak that's only thin light is no witness.
// `scatter` is added to its error, as a fraction of its light.
fn witness_at(
  x: Int,
  y: Int,
  search_limit: F64,
  scatter: F64,
  stars: [Spot],
  trails: [Trail],
  detector: Detector,
) -> Witness? {
  difference = detector.difference
  aperture = Aperture(difference, detector.bell(), x, y)
  (weights, radius) = (aperture.weights, aperture.weights.radius)
  excess = detector.excess_at(x, y)
  variance = excess.exposure * aperture.variance(difference.pair.exposure)
    + excess.reference * detector.gain_at(x, y).powi(2)
      * aperture.variance(difference.pair.reference)
  var light = aperture.steady_above_sky(difference)
  if not (light >= min_light * variance.sqrt()) { return none }

  streaks = trail_light(trails, x, y, radius)
  var gained = gain_without(streaks, aperture, difference)
  var unsure = weights.dot(trail_error(trails, x, y, radius, streak_error)), reach = radius / 2
  if gained.abs() > search_limit * variance.sqrt().hypot(scatter * light) {
    no_neighbors = Patch.blank(detector.square_radius() + thin_margin)
    hits = Hits(Change { x, y, flux: gained }, no_neighbors, detector)
    (fresh, net) = (hits.exposure.cropped(radius), hits.light.cropped(radius))
    old_light = weights.dot(fresh.less(net))
    light -= old_light
    gained = gain_without(streaks.plus(net), aperture, difference)
    unsure = unsure.hypot(new_hit_error * weights.dot(fresh)).hypot(old_hit_error * old_light)

    // A ray may have drawn the star's spot along itself.
    if not net.is_blank() and gained.abs() > min_listed * variance.sqrt().hypot(unsure) {
      reach = radius
    }
  }

  // One that's listed has to answer for its neighbors, however badly it's measured itself.
  is_listed = stars.any(spot => spot.steps_to(x, y) <= reach)
  error = variance.sqrt().hypot(unsure)
  if not (light >= min_light * if is_listed { variance.sqrt() } else { error }) { return none }
  Witness { x, y, change: gained / light, error: (error / light).hypot(scatter), is_listed }
}

// What an aperture has gained, less some `foreign` light that's centered on it.
fn gain_without(foreign: Patch, aperture: Aperture, difference: Difference) -> F64 {
  aperture.above_sky((x, y) => {
    difference.pixel_at(x, y) - foreign.at(x - aperture.x, y - aperture.y)
  })
}

// Clouds come in all sizes, so a star is compared with each of these numbers of its neighbors.
const group_sizes = [3, 6, 12, 24]

// About how often scattered variables may be taken for a patch.
const false_alarm_rate = 0.003

// Calibration errors are patchy too, so a patch has to be this many times the tolerance.
const min_patch_depth = 3.0

// Whether the nearest neighbors of any listed star have changed with it.
fn has_patch(witnesses: [Witness], tolerance: F64) -> Bool {
  field = witnesses.map(witness => witness.deviation()).sorted_by(deviation => deviation)
  suspects = witnesses.filter(witness => witness.is_listed)

  // Ranks mean little unless most of the stars are outside the group.
  sizes = group_sizes.filter(size => 5 * size < witnesses.size)
  largest = sizes.last() else return false
  max_chance = false_alarm_rate / F64(suspects.size * sizes.size)
  suspects.any(suspect => {
    near = nearest(witnesses, suspect.x, suspect.y, largest + 1)
    sizes.any(size => {
      depth = median(near[1..=size].map(witness => suspect.change.sign() * witness.change))
      depth > min_patch_depth * tolerance
        and chance_of(near[..=size].map(witness => witness.deviation()), field) < max_chance
    })
  })
}

// The `count` witnesses that are nearest to the pixel (x, y), nearest first.
pub fn nearest(witnesses: [Witness], x: Int, y: Int, count: Size) -> List<Witness> {
  var order = List.filled_by(witnesses.size, at => {
    ((witnesses[at].x - x).pow(2) + (witnesses[at].y - y).pow(2), at)
  })

  sorted.select_nth(edit order, count - 1, (a, b) => a < b)
  order[..count].sorted().map(((_, at)) => witnesses[at])
}

// The chance that stars picked at random would follow the first of the group as far as the rest of
// it do. Each counts by its rank among the field's other stars, so that it makes no difference how
// many of those vary. `field` is in order.
fn chance_of(group: [F64], field: [F64]) -> F64 {
  shares = group[1..].map(deviation => {
    rivals = if group[0] < 0.0 {
      field.partition_point(other => other <= deviation) - group.count(other => other <= deviation)
    } else {
      field.size
        - field.partition_point(other => other < deviation)
        - group.count(other => other >= deviation)
    }

    (F64(rivals) + 0.5) / F64(field.size - group.size + 1)
  })

  combined_chance(shares)
}

// The chance that this many random numbers from 0 to 1 have so small a product (Fisher's method).
fn combined_chance(shares: [F64]) -> F64 {
  surprise = -shares.sum(share => share.ln())
  var chance = 0.0, term = (-surprise).exp()
  for n in 1..=shares.size {
    chance += term
    term *= surprise / F64(n)
  }

  chance
}

// The whole field is judged by this many of its best stars, each paired with its nearest few.
const max_jurors = 400
const neighbor_count = 4

// No star counts for more standard deviations than this, or two variables could decide.
const max_deviation = 5.0

// What neighbors share has to be this significant, and this many times the tolerance.
const min_agreement = 3.0
const min_mottling = 1.5

// Whether neighboring stars' changes are correlated over the whole field (Moran's test).
fn is_mottled(witnesses: [Witness], tolerance: F64) -> Bool {
  jurors = copy witnesses.sorted_by(witness => witness.error).first_items(max_jurors)
  if jurors.size <= neighbor_count { return false }
  mean = jurors.sum(juror => juror.vote()) / F64(jurors.size)
  votes = jurors.map(juror => juror.vote() - mean)

  var pairs = Set<((Int, Int), (Int, Int))>(), agreement = 0.0, weight = 0.0
  for a in jurors {
    for b in nearest(jurors, a.x, a.y, neighbor_count + 1)[1..] {
      if pairs.has(((b.x, b.y), (a.x, a.y))) { continue }
      pairs.add(((a.x, a.y), (b.x, b.y)))
      agreement += (a.vote() - mean) * (b.vote() - mean)
      weight += 1.0 / (a.error * b.error)
    }
  }

  by_chance = dot(votes, votes) / F64(votes.size) * F64(pairs.size).sqrt()
  agreement > min_agreement * by_chance and agreement / weight > (min_mottling * tolerance).powi(2)
}

fn Witness.vote(self) -> F64 { @deviation().clamp(-max_deviation, max_deviation) }

// A cloud that bends the gain is no polynomial, so it has higher terms too. They go up to this
// degree, and each may be about this much of the bend.
const cloud_degree = 4
const higher_share = 0.4

// A change has to be this many times what those terms may have left.
const min_excess = 4.0

// Whether a listed star's change may be just the part of a cloud that the kernel can't follow. The
// steady stars show how much that may be, which is most where they're few, as in a corner.
fn is_followed_badly(witnesses: [Witness], surface: Surface, bend: F64) -> Bool {
  if bend == 0.0 { return false }
  var equations = Equations((cloud_degree + 1) * (cloud_degree + 2) / 2)
  for witness in witnesses.filter(witness => not witness.is_listed) {
    equations.observe(witness.cloud_terms(surface), witness.change, witness.error.powi(-2))
  }

  for at in 0..equations.target.size {
    equations.matrix[at][at] += if at < surface.term_count() {
      1.0
    } else {
      (higher_share * bend).powi(-2)
    }
  }

  factor = equations.factor() else return false
  amounts = factor.solve(equations.target)
  witnesses.filter(witness => witness.is_listed).any(suspect => {
    terms = suspect.cloud_terms(surface)
    suspect.change.abs() < min_excess * dot(amounts, terms).hypot(factor.variance_of(terms).sqrt())
  })
}

// The powers of its place, lowest degree first.
fn Witness.cloud_terms(self, surface: Surface) -> List<F64> {
  (u, v) = surface.place_of(@x, @y)
  var terms = List<F64>()
  for degree in 0..=cloud_degree {
    for j in 0..=degree { terms.push(u.powi(degree - j) * v.powi(j)) }
  }

  terms
}
