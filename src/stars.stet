// Picks the stars that the kernel is fitted to. The fit gets only their stamps, and never sees the
// pictures, so no other pixel can affect it.

import math { pi, tau }
import ./clearance { Clearance, is_clear }
import ./image { Image, Pair, is_good_pixel }
import ./patch { Patch, is_peak, median, yields }
import ./stretch { Stretch }

// A star's brightest pixel in the reference.
pub data Star { x: Int, y: Int }

// Whether each two of the stars are more than `distance` apart, across or down.
pub spec fn are_apart(stars: [Star], distance: Int) -> Bool {
  every i in 0..stars.size {
    every j in 0..i { is_far(stars[i], stars[j], distance) }
  }
}

pub spec fn is_far(a: Star, b: Star, distance: Int) -> Bool {
  (a.x - b.x).abs() > distance or (a.y - b.y).abs() > distance
}

// The pixels around a star, less the local sky. The reference's patches are wider than the
// exposure's by the kernel's radius, since blurring uses up that margin.
pub data Stamp { star: Star, reference: Cutout, exposure: Cutout }
pub data Cutout { light: Patch, variance: Patch, sky: F64 }

// A stamp that was narrower than the kernel would leave the kernel's outer weights a guess, with no
// misfit to show it.
pub data Search { star_radius: Size, kernel_radius: Size, threshold: F64, max_stars: Size }
  where star_radius >= kernel_radius

// How far from a star its stamp reads.
pub fn Search.reach(self) -> Int { @star_radius + @kernel_radius }

// A neighbor spoils a star if it has this much of the star's height, and stands this many standard
// deviations above the star's own light.
const neighbor_fraction = 0.1
const neighbor_threshold = 5.0

// The four pixels beside a star's peak have on average at least this much of its height. A hot
// pixel, which can be in the same place in both pictures, has less.
const min_shoulder = 0.15

// The field is cut into this many regions each way, which take turns to supply stars.
const regions_per_side = 8

// Returns the bright, isolated stars that have no bad pixel near them.
pub fn pick_stars(pair: Pair, clearance: Clearance, search: Search) -> List<Star> {
  proved require clearance.describes(pair)
  claim every star in result { is_clear(pair, star.x, star.y, search.reach()) }
  claim are_apart(result, search.reach())

  reach = search.reach()
  var found = List<Candidate>()
  peaks = find_peaks(pair.reference, reach)
  for at, star in peaks {
    invariant every i in 0..found.size {
      every j in 0..i { is_far(found[i].star, found[j].star, reach) }
    }

    // So whichever peak is taken next is far from those that have been.
    invariant every item in found {
      every later in at..peaks.size { is_far(peaks[later], item.star, reach) }
    }

    if not clearance.is_clear_around(pair, star.x, star.y, reach) { continue }
    stamp = cut_stamp(pair, star, search)
    if stamp.reference.is_lone_star(search.threshold)
        and stamp.exposure.is_lone_star(search.threshold) {
      found.push(Candidate { star, height: stamp.reference.height() })
    }
  }

  spread_out(found, pair.width, pair.height).first_items(search.max_stars).map(at => found[at].star)
}

data Candidate { star: Star, height: F64 }

// Two peaks can't be within reach of each other, since each would have to yield to the other.
fn find_peaks(image: Image, reach: Size) -> List<Star> {
  proved require image.has_shape(image.width, image.height)
  claim are_apart(result, reach)

  var peaks = List<Star>()
  for y in reach..image.height - reach {
    for x in reach..image.width - reach {
      invariant are_apart(peaks, reach)
      invariant every peak in peaks {
        (peak.y < y or peak.y == y and peak.x < x) and is_summit(image, peak, reach)
      }

      star = Star { x, y }
      if not is_highest(image, star, reach) { continue }
      peaks.push(star)
    }
  }

  peaks
}

inline fn is_highest(image: Image, star: Star, reach: Size) -> Bool {
  proved require image.has_shape(image.width, image.height)
  proved require reach <= star.x < image.width - reach, reach <= star.y < image.height - reach
  claim if result { is_summit(image, star, reach) }

  is_peak(reach, (dx, dy) => image.pixel_at(star.x + dx, star.y + dy))
}

spec fn is_summit(image: Image, star: Star, reach: Int) -> Bool {
  every dy in -reach..reach + 1 {
    every dx in -reach..reach + 1 {
      yields(level(image, star.x + dx, star.y + dy), level(image, star.x, star.y), dx, dy)
    }
  }
}

spec fn level(image: Image, x: Int, y: Int) -> F64 {
  at = y * image.width + x
  if 0 <= at < image.pixels.size { F64(image.pixels[at]) } else { 0.0 }
}

// Orders the candidates' indexes: the brightest of each region, then the second of each, and so on.
fn spread_out(candidates: [Candidate], width: Int, height: Int) -> List<Int> {
  claim result.all_distinct(at => at)

  by_height = List.filled_by(candidates.size, at => at).sorted_by(at => -candidates[at].height)
  var taken = Map<(Int, Int), Int>(), turns = List.filled(candidates.size, 0)
  for at in by_height {
    star = candidates[at].star
    region = (star.x * regions_per_side / width, star.y * regions_per_side / height)
    turns[at] = taken.get_or_insert(region, 0)
    taken.increment(region)
  }

  by_height.sorted_by(at => turns[at])
}

pub fn cut_stamps(pair: Pair, stars: [Star], search: Search) -> List<Stamp> {
  proved require every star in stars { is_clear(pair, star.x, star.y, search.reach()) }
  claim stars_of(result) == stars
  claim every stamp in result {
    cut_stamp(pair, stamp.star, search) returns _
      and identical(stamp, cut_stamp(pair, stamp.star, search))
  }

  stars.map(star => cut_stamp(pair, star, search))
}

pub fn stars_of(stamps: [Stamp]) -> List<Star> { stamps.map(stamp => stamp.star) }

pub proof fn cutting_again_changes_nothing(pair: Pair, stamps: [Stamp], search: Search) {
  require stamps.size <= 1 << 48
  require every stamp in stamps { is_clear(pair, stamp.star.x, stamp.star.y, search.reach()) }
  require every stamp in stamps {
    cut_stamp(pair, stamp.star, search) returns _
      and identical(stamp, cut_stamp(pair, stamp.star, search))
  }

  claim if cut_stamps(pair, stars_of(stamps), search) returns again { identical(again, stamps) }
}

pub fn cut_stamp(pair: Pair, star: Star, search: Search) -> Stamp {
  proved require is_clear(pair, star.x, star.y, search.reach())
  claim result.star == star

  // Every pixel that goes into a stamp is a good one.
  claim before Image.pixel_at(_, x, y) { is_good_pixel(pair, x, y) }
  claim before Image.variance_at(_, x, y) { is_good_pixel(pair, x, y) }

  reach = search.reach()
  Stamp {
    star,
    reference: cut_out(pair.reference, star, reach, sky_radius: reach),
    exposure: cut_out(pair.exposure, star, search.star_radius, sky_radius: reach),
  }
}

fn cut_out(image: Image, star: Star, radius: Size, sky_radius: Size) -> Cutout {
  pixels = Patch.filled_by(sky_radius, (dx, dy) => image.pixel_at(star.x + dx, star.y + dy))
  variance = Patch.filled_by(radius, (dx, dy) => image.variance_at(star.x + dx, star.y + dy))
  sky = pixels.sky()
  Cutout { light: pixels.cropped(radius).map(value => value - sky), variance, sky }
}

// The reference's light over just the pixels that the exposure's covers.
pub fn Stamp.reference_core(self) -> Patch { @reference.light.cropped(@exposure.light.radius) }

pub fn Stamp.flux_ratio(self) -> F64 {
  radius = @exposure.extent(@exposure.light.radius)
  @exposure.light.cropped(radius).sum() / @reference.light.cropped(radius).sum()
}

// The variance that each pixel adds to a smooth sum over the difference. Blurring only shares the
// reference's noise among neighbors, so such a sum gets all of it.
pub fn Stamp.variance(self) -> Patch {
  scale = @flux_ratio().powi(2)
  Patch.filled_by(@exposure.light.radius, (dx, dy) => {
    @exposure.variance.at(dx, dy) + scale * @reference.variance.at(dx, dy)
  })
}

// The variance of the error that all of its pixels share, since its skies are medians of its rim.
pub fn Stamp.sky_variance(self) -> F64 {
  pi / 2.0 * @variance().sky() / F64(8 * @reference.light.radius)
}

// The variance of the difference's sum, with these weights.
pub fn Stamp.variance_through(self, window: Patch) -> F64 {
  window.map(weight => weight * weight).dot(@variance()) + window.sum().powi(2) * @sky_variance()
}

// This star's Gaussian width in each picture.
fn Stamp.exposure_sigma(self) -> F64 { @exposure.sigma(@exposure.light.radius) }

fn Stamp.reference_sigma(self) -> F64 { @reference.sigma(@exposure.light.radius) }

pub fn exposure_sigma(stamps: [Stamp]) -> F64 {
  median(stamps.map(stamp => stamp.exposure_sigma()))
}

pub fn reference_sigma(stamps: [Stamp]) -> F64 {
  median(stamps.map(stamp => stamp.reference_sigma()))
}

pub fn reference_sky(stamps: [Stamp]) -> F64 { median(stamps.map(stamp => stamp.reference.sky)) }

// How many times as wide this star is in the exposure.
pub fn Stamp.width_ratio(self) -> F64 { @exposure_sigma() / @reference_sigma() }

// Stars that are 1.5 times as long as they're wide have a stretch of about this much of their
// variance. Longer ones leave more beside bright stars than the spots' errors allow for.
const max_stretch = 0.35

// Noise makes a faint star look stretched, so only this many of the brightest are judged.
const shape_witnesses = 15

pub fn are_round_enough(stamps: [Stamp]) -> Bool {
  bright = copy stamps.sorted_by(stamp => -stamp.exposure.height()).first_items(shape_witnesses)
  typical_stretch(bright.map(stamp => stamp.exposure.light), exposure_sigma(bright)) <= max_stretch
    and typical_stretch(bright.map(stamp => stamp.reference_core()), reference_sigma(bright))
      <= max_stretch
}

fn typical_stretch(stars: [Patch], sigma: F64) -> F64 {
  median(stars.map(star => Stretch(star, sigma, sigma * sigma).size())) / (sigma * sigma)
}

pub spec fn are_stamps_apart(stamps: [Stamp], distance: Int) -> Bool {
  every i in 0..stamps.size {
    every j in 0..i { is_far(stamps[i].star, stamps[j].star, distance) }
  }
}

pub spec fn is_among(stamp: Stamp, stamps: [Stamp]) -> Bool {
  any given in stamps { identical(given, stamp) }
}

// A source is a galaxy if it's this many times as wide as a star, in the reference.
const galaxy_width_ratio = 1.5

// A galaxy says so little about the kernel's detail that the fit could match a supernova on it.
pub fn without_galaxies(stamps: [Stamp]) -> List<Stamp> {
  claim every kept in result { is_among(kept, stamps) }
  claim if stamps.all_distinct(stamp => stamp.star) { result.all_distinct(stamp => stamp.star) }

  if stamps.is_empty() { return [] }
  limit = galaxy_width_ratio * star_width(stamps.map(stamp => stamp.reference_sigma()))
  stamps.filter(stamp => stamp.reference_sigma() < limit)
}

// A source with a Gaussian width under this may be a clump of hot pixels or a cosmic ray.
pub const min_star_sigma = 0.85

// Noise and the optics make stars up to about this many times as wide as the narrowest of them.
const star_spread = 1.25

// Galaxies may far outnumber stars, so the stars are the narrowest group of sources. A twentieth
// are passed over as flukes, and so are any that are too sharp, unless most are.
fn star_width(widths: [F64]) -> F64 {
  floor = min(median(widths), min_star_sigma)
  order = widths.filter(width => width >= floor).sorted_by(width => width)
  median(order.filter(width => width <= star_spread * order[order.size / 20]))
}

fn Cutout.sigma(self, max_radius: Size) -> F64 { @sigma_within(@extent(max_radius)) }

// A star is measured out to this many times its Gaussian width. The rest of a wide stamp would add
// enough noise to swamp a faint one.
const extent_sigmas = 3.0

fn Cutout.extent(self, max_radius: Size) -> Size {
  for radius in 2..max_radius {
    if F64(radius) >= extent_sigmas * @sigma_within(radius) { return radius }
  }

  max_radius
}

// For the squares of a Gaussian, this ratio of sums is 2 pi sigma^2, and for one pixel it's 1.
// Noise would make a faint star look wider, so its share of the squares is taken out.
fn Cutout.sigma_within(self, radius: Size) -> F64 {
  squares = Patch.filled_by(radius, (dx, dy) => @light.at(dx, dy).powi(2) - @variance.at(dx, dy))
  ((squares.sum().powi(2) / squares.dot(squares)).max_ignoring_nan(1.0) / tau).sqrt()
}

pub fn Cutout.height(self) -> F64 { @light.at(0, 0) }

fn Cutout.is_lone_star(self, threshold: F64) -> Bool {
  shoulder = (@light.at(-1, 0) + @light.at(1, 0) + @light.at(0, -1) + @light.at(0, 1)) / 4.0
  @height() >= threshold * @variance.at(0, 0).sqrt()
    and shoulder >= min_shoulder * @height()
    and not @has_neighbor()
}

// Noise makes peaks on a wide star's own wings, which the other three sides show the level of.
fn Cutout.stands_out_of_wings(self, dx: Int, dy: Int) -> Bool {
  wings = min(@light.at(-dx, -dy), min(@light.at(-dy, dx), @light.at(dy, -dx)))
  @light.at(dx, dy) - max(wings, 0.0) >= neighbor_threshold * @variance.at(dx, dy).sqrt()
}

fn Cutout.has_neighbor(self) -> Bool {
  inner = @light.radius - 1
  for y in -inner..=inner {
    for x in -inner..=inner {
      // Noise or a slight misalignment can move the star's own peak by a pixel.
      if max(x.abs(), y.abs()) <= 1 { continue }
      is_bright = @light.at(x, y) >= neighbor_fraction * @height() and @stands_out_of_wings(x, y)
      if is_bright and is_peak(1, (dx, dy) => @light.at(x + dx, y + dy)) { return true }
    }
  }

  false
}
