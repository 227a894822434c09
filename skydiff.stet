// Subtracts a reference star field from a new exposure, and lists what has changed.

import ./src/catalog { Catalog, describe_spots }
import ./src/clearance { Clearance, is_clear }
import ./src/cloud { is_patchy }
import ./src/copies { are_doubled }
import ./src/detector { Detector }
import ./src/difference { Difference, is_blank_under, is_exact_mask }
import ./src/excess { Excess }
import ./src/image { Image, Pair, pair_up }
import ./src/kernel { Surface }
import ./src/matching { Demands, Match, covers, fit_to, match_stars }
import ./src/refusal { Refusal }
import ./src/spots { Spot, find_spots }
import ./src/stars {
  Search, Star, are_apart, are_round_enough, are_stamps_apart, cut_stamp, cut_stamps,
  cutting_again_changes_nothing, exposure_sigma, is_among, pick_stars, reference_sigma,
  reference_sky, stars_of, without_galaxies,
}
import ./src/tracing { find_trails }
import ./src/watch { Findings, Place, are_in_order, is_rated, is_watching, measure_places }

// Start from `default_options`, and change what you need. Every number has to be finite, except in
// the watch list.
pub data Options {
  // The kernel reaches this many pixels each way, and so does the mask around a bad pixel. About
  // 1.5 times the exposure's FWHM suits. At least 1.
  kernel_radius: i32 = 7,
  // A star is matched out to this many pixels each way, or to `kernel_radius` if that's more. The
  // same size suits. At least 2.
  star_radius: i32 = 7,
  // The kernel varies across the field as a polynomial of this degree: 0, 1 or 2.
  degree: i32 = 2,
  // With fewer good stars than this, the job is refused. At least 1.
  min_stars: i32 = 20,
  // No more stars than this are tried. At least `min_stars`.
  max_stars: i32 = 400,
  // A good star's peak is this many standard deviations above the sky in both pictures. Above 0.
  star_threshold: F64 = 10.0,
  // A star isn't good if its residuals' mean chi-square is above this. Above 0.
  max_misfit: F64 = 2.0,
  // A spot is listed if its significance is at least this. Above 0.
  spot_threshold: F64 = 5.0,
  // The fraction of a steady star's light that calibration errors may leave behind, as one standard
  // deviation. It's added to the noise of stars and spots. At least 0.
  tolerance: F64 = 0.01,
  // Leaves the spikes and the trails off the list of spots, and changes nothing else.
  stars_only: Bool = false,
  // Each of these places gets a `watched` spot, however little has changed there, unless it can't
  // be measured, as when it's masked, outside the picture or not a number. Nothing else changes.
  watch_list: [Place] = [],
}

pub data Report {
  // What has changed, the most significant first, and then the watched places in their order.
  spots: List<Spot>,
  // The stars that the kernel was fitted to.
  stars: List<Star>,
  // The kernel's sum in the middle of the field: the exposure's light for one unit of the
  // reference's.
  flux_scale: F64,
  // The full width at half maximum of those stars in the exposure, in pixels.
  fwhm: F64,
  // The median of those stars' mean chi-squares, which is about 1 for a good match.
  misfit: F64,
  // How many spikes and trails were found, even if `stars_only` left them off the list.
  spike_count: Int,
  trail_count: Int,
}

export fn default_options() -> Options { Options {} }

// Says in English why a job was refused.
export fn explain(reason: Refusal) -> Text { "{reason}" }

// Blurs the reference to match the exposure, and writes the exposure less that to `pixels`, with
// each pixel's standard deviation in `noise`. `mask` gets 1 where the kernel touches a bad pixel of
// either picture or leaves the field, and there the other two get 0. Elsewhere it gets 0. The
// outputs are the size of the pictures, and mustn't overlap them or each other.
export fn subtract(
  reference: Image,
  exposure: Image,
  options: Options,
  edit pixels: [F32],
  edit noise: [F32],
  edit mask: [u8],
) -> Report fails Refusal {
  // A refusal leaves the outputs untouched.
  claim if fails {
    identical(pixels, old pixels) and identical(noise, old noise) and mask == old mask
  }

  spec reach = max(options.star_radius, options.kernel_radius) + options.kernel_radius

  // There were enough stars, and none has a bad pixel anywhere that the fit reads.
  claim if succeeds { result.stars.size >= options.min_stars }
  claim if succeeds {
    pair_up(reference, exposure) is some(field)
      and every star in result.stars { is_clear(field, star.x, star.y, reach) }
  }

  // No star is counted twice, even by another of its pixels.
  claim if succeeds { are_apart(result.stars, reach) }

  // The difference is the one that those stars give, with no help from any other.
  claim if succeeds {
    pair_up(reference, exposure) is some(field)
      and if difference_from(field, result.stars, options) returns alone {
        identical(pixels, alone.pixels) and identical(noise, alone.noise)
      }
  }

  // A pixel is masked exactly when its kernel touches a bad pixel, and no spot is centered on one.
  claim if succeeds {
    pair_up(reference, exposure) is some(field)
      and is_exact_mask(mask, field, options.kernel_radius)
  }

  claim if succeeds {
    pair_up(reference, exposure) is some(field)
      and every spot in result.spots { is_clear(field, spot.x, spot.y, options.kernel_radius) }
  }

  claim if succeeds {
    every spot in result.spots {
      spot.kind == :watched or spot.significance >= options.spot_threshold
    }
  }

  // A watched spot is at its own place in the list, and its significance is its flux over its
  // error.
  claim if succeeds {
    every spot in result.spots {
      if spot.kind == :watched { is_watching(spot, options.watch_list) and is_rated(spot) }
    }
  }

  // With or without `stars_only` or a watch list, the answer is that of the same survey, which is
  // never told of them. The one only takes the spikes and the trails off its list, and the other
  // only adds its own spots after the rest.
  spec everything = Options { ..options, stars_only: false, watch_list: [] }
  claim if succeeds {
    pair_up(reference, exposure) is some(field)
      and survey(field, everything) returns whole
      and identical(pixels, whole.detector.difference.pixels)
      and identical(noise, whole.detector.difference.noise)
      and mask == whole.detector.difference.mask
      and identical(result, Report { ..whole.report, spots: result.spots })
      and is_list_of(result.spots, whole.report.spots, options.stars_only)
  }

  // The watched spots come from that survey too, so `stars_only` doesn't change them.
  claim if succeeds {
    pair_up(reference, exposure) is some(field)
      and survey(field, everything) returns whole
      and if measure_places(options.watch_list, whole.detector, whole.findings) returns watched {
        identical(result.spots.last_items(watched.size), watched)
      }
  }

  // Neither option changes which jobs are refused.
  claim if pair_up(reference, exposure) is some(field) and everything.are_valid() {
    spec area = reference.pixels.size
    if (old pixels).size == area and (old noise).size == area and (old mask).size == area {
      succeeds == (survey(field, everything) returns _)
    }
  }

  // The counts are those of the full list.
  claim if succeeds and not options.stars_only {
    result.spike_count == result.spots.count(spot => spot.kind == :spike)
      and result.trail_count == result.spots.count(spot => spot.kind == :trail)
  }

  // What a bad pixel holds never leaks out as a NaN, or from under the mask.
  claim if succeeds {
    pixels.all(value => value.is_finite()) and noise.all(value => value.is_finite())
  }

  claim if succeeds { is_blank_under(pixels, mask) and is_blank_under(noise, mask) }

  pair = pair_up(reference, exposure) else fail :wrong_size
  area = reference.pixels.size
  if pixels.size != area or noise.size != area or mask.size != area { fail :wrong_size }
  if not options.are_valid() { fail :bad_option }

  Survey { report, detector, findings } =
    survey(pair, Options { ..options, stars_only: false, watch_list: [] })
  watched = measure_places(options.watch_list, detector, findings)
  prove every spot in watched { is_clear(pair, spot.x, spot.y, options.kernel_radius) }
  listed = Report { ..report, spots: full_list(report.spots, watched, options.stars_only) }
  prove survey(pair, everything) returns whole
    and if measure_places(options.watch_list, whole.detector, whole.findings) returns again {
      identical(again, watched)
    }

  // These come last, so that even running out of memory leaves the outputs untouched.
  pixels.copy_from(detector.difference.pixels)
  noise.copy_from(detector.difference.noise)
  mask.copy_from(detector.difference.mask)
  listed
}

// Whether the list has the spots that were found and asked for, and then only watched ones, in
// order.
spec fn is_list_of(list: [Spot], found: [Spot], stars_only: Bool) -> Bool {
  kept = if stars_only {
    found.filter(spot => spot.kind is not :spike and spot.kind is not :trail)
  } else {
    found
  }

  list.size >= kept.size
    and identical(list[..kept.size], kept)
    and kept.all(spot => spot.kind != :watched)
    and list[kept.size..].all(spot => spot.kind == :watched)
    and are_in_order(list[kept.size..])
}

fn full_list(found: [Spot], watched: [Spot], stars_only: Bool) -> List<Spot> {
  proved require found.all(spot => spot.kind != :watched)
  proved require watched.all(spot => spot.kind == :watched), are_in_order(watched)
  claim is_list_of(result, found, stars_only)
  claim identical(result.last_items(watched.size), watched)
  claim every kept in result {
    (any spot in found { identical(kept, spot) }) or any spot in watched { identical(kept, spot) }
  }

  claim if not stars_only {
    result.count(spot => spot.kind == :spike) == found.count(spot => spot.kind == :spike)
      and result.count(spot => spot.kind == :trail) == found.count(spot => spot.kind == :trail)
  }

  if stars_only { found.filter(spot => spot.kind == :star) + watched } else { found + watched }
}

data Survey { report: Report, detector: Detector, findings: Findings }

// Does the whole job but for the watch list, and lists every kind of spot that's found.
fn survey(pair: Pair, options: Options) -> Survey fails Refusal {
  proved require options.are_valid()
  claim if succeeds {
    every spot in result.report.spots {
      is_clear(pair, spot.x, spot.y, options.kernel_radius)
        and spot.significance >= options.spot_threshold
        and spot.kind != :watched
    }
  }

  claim if succeeds {
    identical(result.detector.difference.pair, pair)
      and is_exact_mask(result.detector.difference.mask, pair, options.kernel_radius)
  }

  claim if succeeds { are_apart(result.report.stars, options.search().reach()) }
  claim if succeeds {
    if difference_from(pair, result.report.stars, options) returns alone {
      identical(result.detector.difference.pixels, alone.pixels)
        and identical(result.detector.difference.noise, alone.noise)
    }
  }

  clearance = Clearance(pair)
  Match { kernel, doubt, stamps, misfit } = match_pictures(pair, clearance, options)
  sigma = exposure_sigma(stamps)
  blur_variance = sigma.powi(2) - reference_sigma(stamps).powi(2)
  if not is_wide_enough(options.kernel_radius, sigma, blur_variance) { fail :kernel_too_small }
  if not are_round_enough(stamps) { fail :too_stretched }

  difference = Difference(pair, clearance, kernel, reference_sky(stamps))
  if not difference.is_finite() { fail :overflow }

  excess = Excess(difference, kernel, sigma, stamps)
  detector = Detector {
    difference,
    kernel,
    doubt,
    excess,
    sigma,
    blur_variance,
    threshold: options.spot_threshold,
    tolerance: options.tolerance,
  }

  spots = find_spots(detector)
  trails = find_trails(spots, detector)
  Catalog { spots: described, changes } = describe_spots(detector, stamps, spots, trails)
  if are_doubled(detector, stamps, described, trails) { fail :doubled_stars }
  if is_patchy(detector, described, trails) { fail :patchy_cloud }

  report = Report {
    spike_count: described.count(spot => spot.kind == :spike),
    trail_count: described.count(spot => spot.kind == :trail),
    spots: described,
    stars: stars_of(stamps),
    flux_scale: detector.gain_at(pair.width / 2, pair.height / 2),
    fwhm: fwhm_per_sigma * sigma,
    misfit,
  }

  Survey { report, detector, findings: Findings { stamps, changes, trails } }
}

// Fits a kernel to the stamps of exactly these stars, and subtracts. Only claims and tests call
// this.
fn difference_from(pair: Pair, stars: [Star], options: Options) -> Difference fails Refusal {
  proved require options.are_valid()
  proved require every star in stars { is_clear(pair, star.x, star.y, options.search().reach()) }

  Match { kernel, stamps, .. } = match_at(pair, stars, options)
  Difference(pair, Clearance(pair), kernel, reference_sky(stamps))
}

fn match_at(pair: Pair, stars: [Star], options: Options) -> Match fails Refusal {
  proved require options.are_valid()
  proved require every star in stars { is_clear(pair, star.x, star.y, options.search().reach()) }

  stamps = cut_stamps(pair, stars, options.search())
  fit_to(stamps, options.kernel_radius, options.surface(pair), options.tolerance)
}

const fwhm_per_sigma = 2.3548

// A kernel has to reach this many times the blur's Gaussian width. A smaller one can still match
// the stars' cores, but the light that it misses makes false spots all over the field.
const min_blur_sigmas = 3.0

// It also has to reach this many times a star's, however little blur is needed. Otherwise a star's
// own change is taken for its halo, and a stamp may be too small to show how wide the star is.
const min_star_sigmas = 2.0

fn is_wide_enough(kernel_radius: Int, sigma: F64, blur_variance: F64) -> Bool {
  radius = F64(kernel_radius)
  blur_variance <= (radius / min_blur_sigmas).powi(2) and sigma <= radius / min_star_sigmas
}

fn Options.are_valid(self) -> Bool {
  @kernel_radius >= 1
    and @star_radius >= 2
    and 0 <= @degree <= 2
    and 1 <= @min_stars <= @max_stars
    and [@star_threshold, @max_misfit, @spot_threshold].all(
      limit => limit.is_finite() and limit > 0.0
    )
    and @tolerance.is_finite()
    and @tolerance >= 0.0
}

fn Options.search(self) -> Search {
  Search {
    star_radius: max(@star_radius, @kernel_radius),
    kernel_radius: @kernel_radius,
    threshold: @star_threshold,
    max_stars: @max_stars,
  }
}

fn Options.surface(self, pair: Pair) -> Surface {
  Surface { width: pair.width, height: pair.height, degree: @degree }
}

fn match_pictures(pair: Pair, clearance: Clearance, options: Options) -> Match fails Refusal {
  proved require clearance.describes(pair), options.are_valid()
  claim if succeeds { result.stamps.size >= options.min_stars }
  claim if succeeds { are_stamps_apart(result.stamps, options.search().reach()) }
  claim if succeeds { result.kernel.radius == options.kernel_radius }
  claim if succeeds {
    every stamp in result.stamps {
      is_clear(pair, stamp.star.x, stamp.star.y, options.search().reach())
    }
  }

  claim if succeeds {
    if match_at(pair, stars_of(result.stamps), options) returns alone { identical(result, alone) }
  }

  Options { kernel_radius, min_stars, max_misfit, tolerance, .. } = options
  (search, surface) = (options.search(), options.surface(pair))
  stamps = cut_stamps(pair, pick_stars(pair, clearance, search), search)
  matched = match_stars(without_galaxies(stamps), kernel_radius, surface, Demands {
    min_stars,
    max_misfit,
    tolerance,
  })

  prove every stamp in matched.stamps { is_among(stamp, stamps) }
  proof cutting_again_changes_nothing(pair, matched.stamps, search)
  if not covers(matched.stamps, surface, probe_points(pair, clearance, kernel_radius)) {
    fail :poor_coverage
  }

  matched
}

const probes_per_side = 64

// A grid of places where the kernel will be used. A part of the field that's masked needs no stars.
fn probe_points(pair: Pair, clearance: Clearance, radius: Size) -> List<(Int, Int)> {
  proved require clearance.describes(pair)

  var points = List<(Int, Int)>()
  for y in radius..pair.height by pair.height.ceil_div(probes_per_side) {
    for x in radius..pair.width by pair.width.ceil_div(probes_per_side) {
      if clearance.is_clear_around(pair, x, y, radius) { points.push((x, y)) }
    }
  }

  points
}
