// Aligning a picture shares each pixel's noise among its neighbors, so a sum over a star may be
// twice as noisy as the pixels' own noise says. The archive's estimates may also be a little off.
// This measures how much noisier such sums are on the difference's empty sky.

import ./difference { Difference }
import ./image { Image, Pair }
import ./kernel { Kernel }
import ./patch { median, whole_pixels }
import ./probes { Sample, min_samples, sample_sky }
import ./stars { Cutout, Stamp }

// A picture's stated noise is lowest just where aligning has shared the most of it. So places are
// put in classes by their sky's stated variance, lowest first, and each class is measured by
// itself.
pub type Excess { ruler: Ruler, classes: List<Class> }

data Class { stated: F64, factors: Factors }

// What to multiply each picture's variance by, in a star's sum.
pub data Factors { exposure: F64, reference: F64 }

// The variance that a pixel truly adds to such a sum, if the kernel sums to `gain`.
pub fn Factors.variance_at(self, pair: Pair, x: Int, y: Int, gain: F64) -> F64 {
  @exposure * pair.exposure.variance_at(x, y)
    + @reference * gain * gain * pair.reference.variance_at(x, y)
}

// This many samples measure a class's noise to about 3%.
const class_size = 700

// `sigma` is a star's Gaussian width in the exposure, and `stamps` are the fitted stars'.
pub fn Excess.new(difference: Difference, kernel: Kernel, sigma: F64, stamps: [Stamp]) -> Excess {
  pair = difference.pair
  ruler = Ruler {
    gain: kernel.at(pair.width / 2, pair.height / 2).sum(),
    spacing: whole_pixels(sigma),
    reference: ShotNoise(stamps.map(stamp => stamp.reference)),
    exposure: ShotNoise(stamps.map(stamp => stamp.exposure)),
  }

  samples = sample_sky(difference, kernel, sigma)
  if samples.size < min_samples { return Excess { ruler, classes: [] } }

  (balance, least) = (balance_of(samples), least_square(pair, samples))
  ranked = samples
    .map(sample => (ruler.stated_around(pair, sample.x, sample.y), sample))
    .sorted_by(((stated, _)) => stated)
  count = max(samples.size / class_size, 1)
  classes = List.filled_by(count, at => {
    members = ranked[at * ranked.size / count..(at + 1) * ranked.size / count]
    Class {
      stated: members[members.size / 2].0,
      factors: factors_of(members.map(((_, sample)) => sample), balance, least),
    }
  })

  Excess { ruler, classes }
}

// The factors around the good pixel (x, y), which run straight between the classes' middles.
pub fn Excess.at(self, pair: Pair, x: Int, y: Int) -> Factors {
  noisiest = @classes.last() else return Factors { exposure: 1.0, reference: 1.0 }
  stated = @ruler.stated_around(pair, x, y)
  at = @classes.find_where(class => stated < class.stated) else return noisiest.factors
  if at == 0 { return @classes[0].factors }
  (low, high) = (@classes[at - 1], @classes[at])
  part = (stated - low.stated) / (high.stated - low.stated)
  Factors {
    exposure: (1.0 - part) * low.factors.exposure + part * high.factors.exposure,
    reference: (1.0 - part) * low.factors.reference + part * high.factors.reference,
  }
}

fn mean_square(samples: [Sample]) -> F64 {
  samples.sum(sample => sample.square) / F64(samples.size)
}

// Aligning multiplies a picture's variance by at most this much.
const max_sharing = 4.0

// Noise alone leaves half of the exposure's shares within 0.5 of their median. In a crowd that
// spreads them further than this, the pictures can't be told apart.
const max_spread = 0.7

// How many times the reference's factor the exposure's is. That matters for a bright spot, whose
// noise is nearly all the exposure's. The exposure alone still has its steady stars, so this goes
// by the places where the reference is darkest.
fn balance_of(samples: [Sample]) -> F64 {
  dark = copy samples
    .sorted_by(sample => sample.brightness)
    .first_items(max(samples.size / 4, min_samples))
  share = median(dark.map(sample => sample.exposure_share)).clamp(0.0, 1.0)
  if not (median(dark.map(sample => (sample.exposure_share - share).abs())) < max_spread) {
    return 1.0
  }

  stated = median(dark.map(sample => sample.stated_share))
  balance = share / (1.0 - share) * (1.0 - stated) / stated
  balance.max_ignoring_nan(1.0 / max_sharing).min_ignoring_nan(max_sharing)
}

// Neither factor is under `least`, so a balance that's wrong can't make an error too small.
fn factors_of(samples: [Sample], balance: F64, least: F64) -> Factors {
  stated = median(samples.map(sample => sample.stated_share))
  reference = mean_square(samples).max_ignoring_nan(least) / (balance * stated + 1.0 - stated)
  Factors { exposure: max(balance * reference, least), reference: max(reference, least) }
}

// A picture is taken to have at least half of the noise that it states.
const min_square = 0.25

// One that has more than this much of its stated variance is taken to have all of it.
const max_lowered = 0.85

const regions_per_side = 3

// The stated noise is lowered only as far as every part of the field bears out, so that a part
// which is deeper, or was filled in, doesn't set the errors of the rest.
fn least_square(pair: Pair, samples: [Sample]) -> F64 {
  regions = samples.group_by(sample => {
    (sample.x * regions_per_side / pair.width, sample.y * regions_per_side / pair.height)
  })

  var noisiest: F64? = none
  for _, members in regions {
    if members.size < min_samples / 2 { continue }

    // The noisiest of several is high by chance, by about this much.
    chance = 2.0 / F64(members.size).sqrt()
    noisiest = (noisiest else min_square).max_ignoring_nan(mean_square(members) / (1.0 + chance))
  }

  if noisiest is some(least) and least <= max_lowered { least } else { 1.0 }
}

// Reads the stated variance of the sky at a place, whatever light lies on it.
data Ruler { gain: F64, spacing: Size, reference: ShotNoise, exposure: ShotNoise }

// The median over a few pixels around the good pixel (x, y).
fn Ruler.stated_around(self, pair: Pair, x: Int, y: Int) -> F64 {
  var variances = List<F64>()
  for v in -2..=2 {
    for u in -2..=2 {
      (column, row) = (x + u * @spacing, y + v * @spacing)
      if not pair.is_good(column, row) { continue }
      variances.push(
        @exposure.sky_variance_at(pair.exposure, column, row)
          + @gain * @gain * @reference.sky_variance_at(pair.reference, column, row)
      )
    }
  }

  median(variances)
}

// A pixel's variance grows by the fraction `growth` with each unit of light above the sky.
data ShotNoise { sky: F64, growth: F64 }

// Compares each star's peak with the rim of its cutout.
fn ShotNoise.new(stars: [Cutout]) -> ShotNoise {
  growths = stars.map(star => {
    (peak, rim) = (star.variance.at(0, 0), star.variance.sky())
    ((peak - rim) / (rim * star.light.at(0, 0) - peak * star.light.sky())).max_ignoring_nan(0.0)
  })

  ShotNoise { sky: median(stars.map(star => star.sky)), growth: median(growths) }
}

fn ShotNoise.sky_variance_at(self, picture: Image, x: Int, y: Int) -> F64 {
  picture.variance_at(x, y) / (1.0 + @growth * max(picture.pixel_at(x, y) - @sky, 0.0))
}
