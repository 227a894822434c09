// Samples the noise of a star's sum on the difference's empty sky.
//
// Halos, glows and changes may cover most of a field. So a star's bell finds the places where the
// difference is flat, and a saddle measures the noise there. Flatness is judged by the part that's
// even from left to right, and a saddle is odd, so the choice of places doesn't bias the noise.

import ./difference { Difference }
import ./kernel { Kernel, blur }
import ./patch { Patch, whole_pixels }

// `square` is the saddle's squared signal, and `relief` is how far the bell's signal rises and
// falls around it. Both are in units of the noise that the pictures state.
pub data Sample {
  x: Int,
  y: Int,
  square: F64,
  relief: F64,
  // The exposure's part of the saddle's signal, and of its stated variance.
  exposure_share: F64,
  stated_share: F64,
  // The reference's mean under the saddle, and the stated noise of a pixel there.
  brightness: F64,
  pixel_noise: F64,
}

// Fewer samples than this measure nothing.
pub const min_samples = 200

// The mean square of the wavenumbers is 1 over the width's square for a bell, and 3 for a saddle.
// A saddle whose mean is this much above a star's misses at most 2% of the noise that aligning has
// shared. A wider one would take in more of the halos, and of the sky's curve.
const extra_sharpness = 0.16

// A crowd may leave no room for that one. One that's this much as wide fits in the gaps, but misses
// more of the shared noise, which the second number makes up for.
const narrow_width = 0.65
const narrow_allowance = 1.1

// `sigma` is a star's Gaussian width in the exposure.
pub fn sample_sky(difference: Difference, kernel: Kernel, sigma: F64) -> List<Sample> {
  width = (3.0 / (sigma.powi(-2) + extra_sharpness)).sqrt()
  samples = flattest(sample_field(difference, kernel, sigma, width), 0)
  if samples.size >= 2 * min_samples { return samples }
  flattest(sample_field(difference, kernel, sigma, narrow_width * width), min_samples)
    .map(sample => Sample { ..sample, square: narrow_allowance * sample.square })
}

// Noise alone seldom gives more relief than this many standard deviations.
const max_relief = 3.8

// The stated noise counts for this many samples, so that the first few don't decide.
const stated_votes = 20.0

// The noise is taken to have this much of its stated variance, however little they show, or a
// deeper part of the field would shut out the rest.
const min_variance = 0.35

// Takes the flattest `count` samples, and goes on up to one whose relief is more than the noise of
// those before it would give. So it doesn't matter how small a part of them is on empty sky.
fn flattest(samples: [Sample], count: Size) -> List<Sample> {
  var flat = List<Sample>(), total = stated_votes
  for sample in samples.sorted_by(sample => sample.relief) {
    noise = max(total / (F64(flat.size) + stated_votes), min_variance).sqrt()
    if flat.size >= count and sample.relief > max_relief * noise { break }
    flat.push(sample)
    total += sample.square
  }

  flat
}

// The field is sampled in tiles, which reach this many samples each way. A large field has gaps
// between them, so as to have no more than the second number across.
const tile_radius = 12
const max_tiles = 8

// `width` is the saddle's.
fn sample_field(difference: Difference, kernel: Kernel, sigma: F64, width: F64) -> List<Sample> {
  pair = difference.pair
  step = whole_pixels(1.5 * sigma)
  reach = whole_pixels(2.5 * width / F64(step))
  span = (2 * tile_radius + 1) * step
  saddle_weights = saddle_of(width)
  var samples = List<Sample>()
  for y in span / 2..pair.height + span / 2 by max(span, pair.height.ceil_div(max_tiles)) {
    for x in span / 2..pair.width + span / 2 by max(span, pair.width.ceil_div(max_tiles)) {
      blurring = kernel.at(min(x, pair.width - 1), min(y, pair.height - 1))
      bell = Probe(Patch.gaussian(whole_pixels(3.0 * sigma), sigma), blurring)
      saddle = Probe(saddle_weights, blurring)
      levels = Patch.filled_by(tile_radius + reach, (u, v) => {
        bell.read(difference, x + u * step, y + v * step).deviation()
      })

      var tile = List<Sample>()
      for v in -tile_radius..=tile_radius {
        // Neighboring saddles overlap so much that every other one will do.
        for u in v.floor_mod(2) - tile_radius..=tile_radius by 2 {
          sums = saddle.read(difference, x + u * step, y + v * step)
          if sums.count < saddle_weights.values.size or sums.is_filled_in() { continue }
          tile.push(Sample {
            x: x + u * step,
            y: y + v * step,
            square: sums.deviation().powi(2),
            relief: range_around(levels, u, v, reach),
            exposure_share: sums.exposure_signal / sums.signal,
            stated_share: sums.exposure_variance / sums.variance,
            brightness: sums.reference_light / F64(sums.count),
            pixel_noise: (sums.variance / saddle_weights.dot(saddle_weights)).sqrt(),
          })
        }
      }

      samples += unlit(tile)
    }
  }

  samples
}

// On a steady star, what the kernel leaves can pass for noise. So this keeps the samples that are
// within half of a pixel's noise of the darkest quarter.
fn unlit(tile: [Sample]) -> List<Sample> {
  if tile.is_empty() { return [] }
  dark = tile.sorted_by(sample => sample.brightness)[tile.size / 4].brightness
  tile.filter(sample => sample.brightness <= dark + 0.5 * sample.pixel_noise)
}

// A bell times x times y, less as much of plain x times y as leaves it blind to a sky that curves.
fn saddle_of(width: F64) -> Patch {
  bell = Patch.gaussian(whole_pixels(3.0 * width), width)
  twist = Patch.filled_by(bell.radius, (dx, dy) => F64(dx * dy))
  mean = bell.times(twist).dot(twist) / twist.dot(twist)
  bell.map(weight => weight - mean).times(twist)
}

// The highest level within `reach` of an offset, less the lowest. Each is averaged with its mirror
// image, which cancels a saddle. Otherwise a low range would pick out the weak saddles.
fn range_around(levels: Patch, u: Int, v: Int, reach: Size) -> F64 {
  var low = F64.infinity(), high = -F64.infinity()
  for dy in -reach..=reach {
    for dx in 0..=reach {
      level = 0.5 * (levels.at(u - dx, v + dy) + levels.at(u + dx, v + dy))
      low = low.min_ignoring_nan(level)
      high = high.max_ignoring_nan(level)
    }
  }

  high - low
}

// `reference_share` is how much of the reference's variance reaches the weights through the kernel.
data Probe { weights: Patch, reference_share: F64 }

fn Probe.new(weights: Patch, blurring: Patch) -> Probe {
  seen = blur(weights.padded(weights.radius + 2 * blurring.radius), blurring)
  Probe { weights, reference_share: seen.dot(seen) / weights.dot(weights) }
}

// A probe's sums over `count` unmasked pixels, in the difference and in the exposure alone. The
// reference's light is added without weights.
data ProbeSums {
  count: Int = 0,
  signal: F64 = 0.0,
  variance: F64 = 0.0,
  exposure_signal: F64 = 0.0,
  exposure_variance: F64 = 0.0,
  reference_light: F64 = 0.0,
}

// This is NaN if all of the pixels are masked.
fn ProbeSums.deviation(self) -> F64 { @signal / @variance.sqrt() }

// Whether a saddle finds no noise at all in the exposure, as where a gap was filled with one value.
fn ProbeSums.is_filled_in(self) -> Bool { @exposure_signal.powi(2) < 1e-12 * @exposure_variance }

fn Probe.read(self, difference: Difference, x: Int, y: Int) -> ProbeSums {
  pair = difference.pair
  radius = @weights.radius
  var sums = ProbeSums {}
  for v in max(y - radius, 0)..min(y + radius + 1, pair.height) {
    row = @weights.row(v - y)
    (levels, mask) = difference.row(v)
    for u in max(x - radius, 0)..min(x + radius + 1, pair.width) {
      if mask[u] != 0 { continue }
      weight = row[u - x + radius]
      own = pair.exposure.variance_at(u, v)
      sums.count += 1
      sums.signal += weight * F64(levels[u])
      sums.variance += weight * weight * (own + @reference_share * pair.reference.variance_at(u, v))
      sums.exposure_signal += weight * pair.exposure.pixel_at(u, v)
      sums.exposure_variance += weight * weight * own
      sums.reference_light += pair.reference.pixel_at(u, v)
    }
  }

  sums
}
