// Lists the significant spots in a difference image, with a filter shaped like a star.

import math { dot, tau }
import ./aperture { Aperture }
import ./background { background }
import ./change { Change }
import ./detector { Detector }
import ./glow { Glow, Lead, Sighting, smooth_shapes }
import ./least_squares { add_scaled }
import ./patch { Patch, is_peak, vertex }

// What made a spot. C callers see these as numbers, so a new kind goes last.
pub type Kind =
  // Anything that isn't surely of another kind.
  | star
  // Light that's thinner than a star, in either picture: a hot pixel or a cosmic ray's track.
  | spike
  // A straight streak in the exposure that's as wide as a star, such as a satellite's. The spot is
  // on its line, and has the flux and the significance of its strongest piece.
  | trail
  // A place on the watch list, whether or not anything has changed there. It's no discovery.
  | watched

// The two ends of a trail's unmasked part, in either order.
pub data Ends { x1: F64, y1: F64, x2: F64, y2: F64 }

// Something that has changed, or a place that's watched.
pub data Spot {
  // The pixel that it's centered on, which is never masked.
  x: Int,
  y: Int,
  // From that pixel's middle to the spot's, at most half a pixel each way.
  x_offset: F64,
  y_offset: F64,
  // The light that was gained, or lost if it's negative, in the exposure's unit. For a star or a
  // watched place that's all of it, wings included. For a spike or a trail it's only what a star
  // there would roughly have.
  flux: F64,
  // The light in its core over that light's error, which includes what bright stars may leave
  // behind, and the noise that aligning has shared among pixels. For a watched place it's the size
  // of `flux` over `flux_error`.
  significance: F64,
  // Part of it is masked, so its flux and position are less sure.
  is_near_mask: Bool,
  // One standard deviation of `flux`.
  flux_error: F64,
  kind: Kind = :star,
  // Only a trail has these.
  ends: Ends? = none,
  // Only a watched spot has this: its place's number in the watch list, counted from 0.
  watch_number: Int? = none,
}

pub fn Spot.change(self) -> Change {
  Change { x: @x, y: @y, x_offset: @x_offset, y_offset: @y_offset, flux: @flux }
}

pub fn Spot.place(self) -> (F64, F64) { @change().place() }

pub fn Spot.steps_to(self, x: Int, y: Int) -> Int { @change().steps_to(x, y) }

// Returns the spots, the most significant first, with rough fluxes.
pub fn find_spots(detector: Detector) -> List<Spot> {
  claim every spot in result { detector.difference.is_unmasked(spot.x, spot.y) }
  claim every spot in result {
    spot.significance >= detector.threshold and spot.kind != :watched
  }

  difference = detector.difference
  pair = difference.pair
  bell = detector.bell()
  radius = bell.radius
  response = Response(difference.pixels, pair.width, pair.height, bell.row(0))

  // Measuring is slow, so it's kept for peaks that come near the threshold by the exposure's noise
  // alone. The margin allows for a peak's own pixel being noisier than those around it.
  screen = 0.5 * detector.threshold * dot(bell.values, bell.values).sqrt()
  var spots = List<Spot>()
  for y in 0..pair.height {
    for x in 0..pair.width {
      if not difference.is_unmasked(x, y) { continue }
      top = response.at(x, y)
      if top * top < screen * screen * pair.exposure.variance_at(x, y) { continue }
      if not is_peak(radius / 2, (dx, dy) => top.sign() * response.at(x + dx, y + dy)) { continue }

      if measure_peak(detector, response, radius, x, y) is some(spot) { spots.push(spot) }
    }
  }

  search_glows(detector, response, spots).sorted_by(spot => -spot.significance)
}

// A sky that's left in the difference has kinks, which add this much to the error of a spot on it.
const kink_allowance = 1.04

// Fits a star's shape to the peak at (x, y), and returns it if it's significant.
fn measure_peak(detector: Detector, response: Response, radius: Size, x: Int, y: Int) -> Spot? {
  claim if result is some(spot) {
    spot.x == x and spot.y == y and spot.significance >= detector.threshold and spot.kind == :star
  }

  difference = detector.difference
  x_offset = vertex(response.at(x - 1, y), response.at(x, y), response.at(x + 1, y))
  y_offset = vertex(response.at(x, y - 1), response.at(x, y), response.at(x, y + 1))
  bell = Patch.gaussian(radius, detector.sigma, x_offset, y_offset)
  aperture = Aperture(difference, bell, x, y)
  signal = aperture.signal(difference)
  own_variance = detector.excess_at(x, y).exposure * aperture.variance(difference.pair.exposure)

  // Most peaks are only noise, and can be told from that before the slower errors are worked out.
  if signal.abs() < detector.threshold * own_variance.sqrt() { return none }
  variance = aperture.noise_variance(detector)
    + (detector.tolerance * aperture.steady_above_sky(difference)).powi(2)
    + aperture.glow_variance(detector)
  halo = aperture.halo(detector, (_, _) => 0.0)
  if signal.abs() < detector.threshold * variance.sqrt().hypot(halo) { return none }

  // What's left of the sky, or a brilliant star's far wings, would lift noise over the threshold.
  level = background(aperture, difference)
  rise = signal - level
  error = variance.sqrt() * if level == 0.0 { 1.0 } else { kink_allowance }
  if signal.sign() * rise < detector.threshold * error.hypot(halo) { return none }

  // So it's no halo. Its own light leaves none either, and mustn't count against it.
  steady_halo = aperture.halo(detector, (u, v) => difference.pixel_at(u, v))
  significance = signal.sign() * rise / error.hypot(min(halo, steady_halo))
  if not (significance >= detector.threshold) { return none }

  weights = aperture.weights.values
  flux = rise * bell.sum() / dot(weights, weights)
  flux_error = flux.abs() / significance
  Spot { x, y, x_offset, y_offset, flux, significance, is_near_mask: weights.has(0.0), flux_error }
}

// `spots` have outshone any glow that might lie under them. This fits the glows, and adds the spots
// that stand clear of them.
fn search_glows(detector: Detector, take response: Response, take spots: List<Spot>) -> List<Spot> {
  proved require every spot in spots { is_listable(spot, detector) }
  claim every spot in result { is_listable(spot, detector) }

  bell = detector.bell()
  smooth = smooth_shapes(2 * bell.radius)

  // A spot whose error is mostly allowances may be measured far better against its glow.
  for at in 0..spots.size {
    Spot { x, y, significance, .. } = spots[at]
    noise = (bell.dot(bell) * detector.difference.pair.exposure.variance_at(x, y)).sqrt()
    if response.at(x, y).abs() < 2.0 * significance * noise { continue }
    others = spots[..at] + spots[at + 1..]
    spots[at] = measure_on_glow(detector, smooth, others, x, y, 1.5 * significance) else continue
  }

  for spot in spots { response.erase(spot.x, spot.y, bell.radius) }
  var leads = List<Lead>()
  for (x, y) in glowing_places(detector, response) {
    listed = spot_light(spots, detector.sigma, smooth[0].radius, x, y)
    glow = Glow(detector, smooth, listed, x, y) else continue

    // The margin allows for a star that's far from the middle of the fit.
    leads += glow.leads(detector, 0.8 * detector.threshold)
  }

  // A star bends the fit, which makes weaker leads around it, so the strongest go first.
  for Lead { x, y, .. } in leads.sorted_by(lead => -lead.contrast) {
    is_known = spots.any(spot => spot.steps_to(x, y) <= bell.radius / 2 + 1)
    if is_known or not detector.difference.is_unmasked(x, y) { continue }
    spots.push(measure_on_glow(detector, smooth, spots, x, y, detector.threshold) else continue)
  }

  spots
}

pub spec fn is_listable(spot: Spot, detector: Detector) -> Bool {
  detector.difference.is_unmasked(spot.x, spot.y)
    and spot.significance >= detector.threshold
    and spot.kind != :watched
}

// Cuts the field into tiles that fit inside the bell. Of each one where the response is more than
// noise, returns the unmasked pixel that's nearest its middle.
fn glowing_places(detector: Detector, response: Response) -> List<(Int, Int)> {
  difference = detector.difference
  pair = difference.pair
  bell = detector.bell()
  gain = detector.gain_at(pair.width / 2, pair.height / 2)
  limit = detector.threshold.powi(2) * bell.dot(bell)
  side = bell.side() - 2
  var corners = Set<(Int, Int)>()
  for y in 0..pair.height {
    for x in 0..pair.width {
      square = response.at(x, y).powi(2)
      if not (square >= limit * pair.variance_at(x, y, gain)) { continue }
      if not difference.is_unmasked(x, y) { continue }
      if square >= limit * detector.excess_at(x, y).variance_at(pair, x, y, gain) {
        corners.add((x - x % side, y - y % side))
      }
    }
  }

  corners.filter_map(((left, top)) => {
    List
      .filled_by(side * side, at => (left + at % side, top + at / side))
      .filter(((x, y)) => difference.is_unmasked(x, y))
      .min_by(((x, y)) => (x - left - side / 2).pow(2) + (y - top - side / 2).pow(2))
  })
}

// Roughly the size of the spots' light around (x, y).
fn spot_light(spots: [Spot], sigma: F64, radius: Size, x: Int, y: Int) -> Patch {
  var light = Patch.filled_by(radius, (_, _) => 0.0)
  for spot in spots.filter(spot => spot.steps_to(x, y) <= 2 * radius) {
    star = Patch.moffat(radius, sigma, F64(spot.x - x), F64(spot.y - y))
    add_scaled(edit light.values, star.values, spot.flux.abs() / (tau * sigma * sigma))
  }

  light
}

// Fits a star and the glow around an unmasked pixel, and returns the star if its significance
// reaches `limit` as well as the threshold.
fn measure_on_glow(
  detector: Detector,
  smooth: [Patch],
  others: [Spot],
  near_x: Int,
  near_y: Int,
  limit: F64,
) -> Spot? {
  claim if result is some(spot) { is_listable(spot, detector) }

  difference = detector.difference
  listed = spot_light(others, detector.sigma, smooth[0].radius, near_x, near_y)
  glow = try Glow(detector, smooth, listed, near_x, near_y)
  Sighting { x, y, x_offset, y_offset, flux, aperture, response, glow_variance, lumpiness } =
    try glow.sighting(detector, limit)
  if not difference.is_unmasked(x, y) { return none }
  variance = aperture.noise_variance(detector) + glow_variance

  // Where the light isn't smooth, as beside a trail, the star has to stand out from its lumps too.
  plain = Aperture(difference, detector.bell(), x, y)
  error = (variance * max(lumpiness, 1.0)).sqrt().hypot(response * plain.edge_error(detector))
  significance = aperture.signal(difference).abs() / error
  if significance < limit or not (significance >= detector.threshold) { return none }
  (is_near_mask, flux_error) = (plain.weights.values.has(0.0), flux.abs() / significance)
  Spot { x, y, x_offset, y_offset, flux, significance, is_near_mask, flux_error }
}

// An image after a filter that's the same across and down. It's 0 outside the field.
type Response { width: Int, height: Int, values: List<F32> }

fn Response.new(pixels: [F32], width: Int, height: Int, profile: [F64]) -> Response {
  radius = profile.size / 2
  var values = List.filled(pixels.size, F32(0)), line = List.filled(width + 2 * radius, F32(0))
  for y in 0..height {
    line.fill(0.0)
    for row in max(y - radius, 0)..min(y + radius + 1, height) {
      add_row(
        edit line[radius..][..width],
        pixels[row * width..][..width],
        F32(profile[row - y + radius]),
      )
    }

    for at, weight in profile {
      add_row(edit values[y * width..][..width], line[at..][..width], F32(weight))
    }
  }

  Response { width, height, values }
}

fn Response.at(self, x: Int, y: Int) -> F64 {
  if 0 <= x < @width and 0 <= y < @height { @values[y * @width + x] } else { 0.0 }
}

fn Response.erase(edit self, x: Int, y: Int, radius: Size) {
  for row in max(y - radius, 0)..min(y + radius + 1, @height) {
    @values[row * @width..][max(x - radius, 0)..min(x + radius + 1, @width)].fill(0.0)
  }
}

simd fn add_row(edit sums: [F32], values: [F32], weight: F32) {
  require sums.size == values.size

  for i in 0..sums.size { sums[i] += weight * values[i] }
}
