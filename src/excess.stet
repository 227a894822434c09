// Aligning a picture shares each pixel's noise among its neighbors, so a sum over a star may be
// twice as noisy as the pixels' own noise says. The archive's estimates may also be a little low.
// This measures how much noisier such sums are in the difference, most of which is empty sky.

import ./difference { Difference }
import ./image { Pair }
import ./kernel { Kernel, blur }
import ./patch { Patch, median }

// A picture's stated noise is lowest just where aligning has shared the most of it. So places are
// put in classes by their stated variance, lowest first, and each class is measured by itself.
pub type Excess { gain: F64, spacing: Size, classes: List<Class> }

data Class { max_stated: F64, factor: F64 }

// `square` is a probe's squared signal, over the variance that the pictures' noise would give it.
data Sample { stated: F64, square: F64 }

// This many samples measure a class's noise to about 4%. Under the second number measure nothing.
const class_size = 1000
const min_samples = 100

// A large field is sampled more thinly, to have no more than this many.
const max_samples = 30_000

// The median of a normal variable's square.
const median_square = 0.4549

// `sigma` is a star's Gaussian width in the exposure.
pub fn Excess.new(pair: Pair, change: Difference, kernel: Kernel, sigma: F64) -> Excess {
  gain = kernel.at(pair.width / 2, pair.height / 2).sum()
  probe = probe_for(sigma)
  spacing = probe.radius / 3
  samples = sample_field(
    pair,
    change,
    kernel,
    probe,
    (x, y) => stated_around(pair, gain, spacing, x, y),
  ).sorted_by(sample => sample.stated)
  count = if samples.size < min_samples { 0 } else { max(samples.size / class_size, 1) }
  classes = List.filled_by(count, at => {
    members = samples[at * samples.size / count..(at + 1) * samples.size / count]
    Class {
      max_stated: members[members.size - 1].stated,
      factor: (median(members.map(sample => sample.square)) / median_square).max_ignoring_nan(1.0),
    }
  })

  Excess { gain, spacing, classes }
}

// What to multiply the variance of a star's sum by, around the good pixel (x, y). It's at least 1.
pub fn Excess.at(self, pair: Pair, x: Int, y: Int) -> F64 {
  noisiest = @classes.last() else return 1.0
  stated = stated_around(pair, @gain, @spacing, x, y)
  @classes.first_where(class => stated <= class.max_stated)?.factor else noisiest.factor
}

// A bell less its mean, which is blind to smooth light. That also sharpens it, so it starts this
// many times as wide as a star.
const probe_width = 1.3

fn probe_for(sigma: F64) -> Patch {
  width = probe_width * sigma
  radius = (3.0 * width).ceil().to_int() else panic("a star is no wider than its stamp")
  bell = Patch.gaussian(radius, width)
  mean = bell.sum() / F64(bell.values.size)
  bell.map(weight => weight - mean)
}

// The median variance of a few pixels around the good pixel (x, y), so mostly the sky's.
fn stated_around(pair: Pair, gain: F64, spacing: Size, x: Int, y: Int) -> F64 {
  var variances = List<F64>()
  for v in -2..=2 {
    for u in -2..=2 {
      (column, row) = (x + u * spacing, y + v * spacing)
      if pair.is_good(column, row) { variances.push(pair.variance_at(column, row, gain)) }
    }
  }

  median(variances)
}

// The kernel is taken to be constant in each of this many regions each way.
const regions_per_side = 8

fn sample_field(
  pair: Pair,
  change: Difference,
  kernel: Kernel,
  probe: Patch,
  stated_at: fn(Int, Int) -> F64,
) -> List<Sample> {
  radius = probe.radius
  step = max(radius, (change.mask.size / max_samples).isqrt() + 1)
  var samples = List<Sample>(), shares = Map<(Int, Int), F64>()
  for y in radius..pair.height - radius by step {
    for x in radius..pair.width - radius by step {
      region = (x * regions_per_side / pair.width, y * regions_per_side / pair.height)
      share = shares.get_or_insert_by(region, () => reference_share(probe, kernel.at(x, y)))
      square = square_at(pair, change, probe, share, x, y) else continue
      samples.push(Sample { stated: stated_at(x, y), square })
    }
  }

  samples
}

// How much of the reference's variance reaches the probe through these weights.
fn reference_share(probe: Patch, weights: Patch) -> F64 {
  seen = blur(probe.padded(probe.radius + 2 * weights.radius), weights)
  seen.dot(seen) / probe.dot(probe)
}

// Returns none if the probe touches the mask.
fn square_at(pair: Pair, change: Difference, probe: Patch, share: F64, x: Int, y: Int) -> F64? {
  var signal = 0.0, variance = 0.0
  for dy in -probe.radius..=probe.radius {
    for column, weight in probe.row(dy) {
      (u, v) = (x - probe.radius + column, y + dy)
      if change.mask[v * pair.width + u] != 0 { return none }
      signal += weight * F64(change.pixels[v * pair.width + u])
      variance += weight * weight
        * (pair.exposure.variance_at(u, v) + share * pair.reference.variance_at(u, v))
    }
  }

  signal * signal / variance
}
