// Finds the thin light that each picture has around a change, and takes it out of the difference.
//
// These words are used throughout:
//
// - A ray is the cause: a cosmic ray, or a hot pixel, which can't be told from a short one.
// - Thin light is what a ray leaves in a picture. It's narrower than a star, since it didn't come
//   through the air. thin.stet finds what's one pixel wide, and buried.stet what a star hides.
// - A track is the thin light of one ray that crossed several pixels. If it's shared between the
//   pixels that it passes, it may be two or three wide, and then track.stet fits it as a line.
// - The hits around a place are all of the thin light that was found there, in either picture.
// - A spike is a kind of spot: one that has no real change under its hits. A star that a ray has
//   hit is no spike, and one long track may give several.

import ./buried { buried_light, buried_margin }
import ./change { Change }
import ./detector { Detector }
import ./kernel { blur }
import ./patch { Patch }
import ./stars { min_star_sigma }
import ./thin { is_beyond_noise, thin_light, thin_margin }
import ./track { shared_track_light }
import ./wings { sky_around }

// Each of these is centered on a change's pixel, and covers the detector's square.
pub data Hits {
  // The thin light in each picture. The reference's reaches further, by the kernel's radius at
  // least.
  exposure: Patch,
  reference: Patch,
  // The part of the exposure's that's in shared tracks, which were fitted and so hide nothing.
  shared_tracks: Patch,
  // What the two add to the difference.
  light: Patch,
  // The difference without that or the neighbors' light, which is NaN where it's masked.
  rest: Patch,
}

// A neighbor's fitted light may be off by this much in each pixel.
const neighbor_misfit = 0.04

pub fn neighbor_error(light: Patch) -> Patch { light.map(level => neighbor_misfit * level.abs()) }

// `neighbors` is the light of the other changes beside it, whose slopes would hide a faint ray. It
// reaches past the detector's square by `thin_margin` at least.
pub fn Hits.new(change: Change, neighbors: Patch, detector: Detector) -> Hits {
  (x, y, radius) = (change.x, change.y, detector.square_radius())
  var light = detector.difference.pixels_around(x, y, radius + thin_margin)

  // The reference's comes out first, since a kernel that sharpens leaves thin light beside it.
  reference = reference_hits(change, light.radius + detector.kernel.radius, detector)
  shadow = if reference.is_blank() {
    Patch.blank(light.radius)
  } else {
    blur(reference, detector.kernel.at(x, y))
  }

  others = neighbors.cropped(light.radius)
  light = light.plus(shadow).less(others)
  (exposure, shared_tracks) = exposure_hits(change, light, neighbor_error(others), detector)
  Hits {
    exposure,
    reference,
    shared_tracks,
    light: exposure.less(shadow.cropped(radius)),
    rest: light.cropped(radius).less(exposure),
  }
}

// The offsets in the detector's square that have thin light.
pub fn Hits.offsets(self) -> List<(Int, Int)> {
  var offsets = List<(Int, Int)>()
  for dy in -@exposure.radius..=@exposure.radius {
    for dx in -@exposure.radius..=@exposure.radius {
      if @exposure.at(dx, dy) != 0.0 or @reference.at(dx, dy) != 0.0 { offsets.push((dx, dy)) }
    }
  }

  offsets
}

// The exposure's thin light is sought in the difference, where the steady stars don't hide it. What
// was taken off that `light` may be wrong by `error`. Returns all of it, and the shared tracks'.
fn exposure_hits(change: Change, light: Patch, error: Patch, detector: Detector) -> (Patch, Patch) {
  difference = detector.difference
  Change { x, y, x_offset, y_offset, .. } = change
  excess = detector.excess_at(x, y).exposure
  noise = difference.noise_around(x, y, light.radius)
  rings = rings_around(change, light.radius, detector)
  variance = noise.times(noise).scaled(excess).plus(rings.times(rings)).plus(error.times(error))
  var (hits, tracks) = hits_in(light, variance, detector.sigma)

  // But a pixel that's beside the mask has all of its neighbors only in the exposure itself.
  if light.sum().is_nan() {
    (pixels, stated) = difference.pair.picture_around(difference.pair.exposure, x, y, light.radius)
    own = thin_light(pixels, stated.scaled(excess), detector.sigma)
    hits = Patch.filled_by(hits.radius, (dx, dy) => {
      if light.at(dx, dy).is_nan() { return 0.0 }
      if hits.at(dx, dy) != 0.0 or tracks.at(dx, dy) != 0.0 { return hits.at(dx, dy) }
      if own.at(dx, dy) != 0.0 and light.around(dx, dy, 1).sum().is_nan() {
        own.at(dx, dy)
      } else {
        0.0
      }
    })
  }

  radius = detector.bell().radius
  core = hits.cropped(radius)
  is_real = core.is_blank()
    or is_beyond_noise(
      core,
      light.cropped(radius).less(tracks.cropped(radius)),
      variance.cropped(radius),
      detector.sigma,
      x_offset,
      y_offset,
    )
  (tracks.plus(if is_real { hits } else { hits.less(core.padded(hits.radius)) }), tracks)
}

// The light that's one pixel wide, and that of the tracks which share theirs between pixels. Both
// are narrower than the picture by `thin_margin`.
fn hits_in(picture: Patch, variance: Patch, sigma: F64) -> (Patch, Patch) {
  thin = thin_light(picture, variance, sigma)
  tracks = shared_track_light(picture, variance, thin, sigma)
  rest = if tracks.is_blank() { thin } else { thin_light(picture.less(tracks), variance, sigma) }
  (rest, tracks.cropped(rest.radius))
}

// A kernel that has to sharpen the reference in some direction may miss this much of that.
const sharpening_error = 0.1

// The size of the rings which that leaves on a bright star. They can be as fine as thin light.
fn rings_around(change: Change, radius: Size, detector: Detector) -> Patch {
  sharpening = detector.stretch_at(change.x, change.y).size() - detector.blur_variance
  if not (sharpening > 0.0) { return Patch.blank(radius) }

  steady = detector.difference.steady_around(change.x, change.y, radius + 1)
  Patch.filled_by(radius, (dx, dy) => {
    sides =
      steady.at(dx - 1, dy) + steady.at(dx + 1, dy) + steady.at(dx, dy - 1) + steady.at(dx, dy + 1)
    (sharpening_error * sharpening * (4.0 * steady.at(dx, dy) - sides)).abs().max_ignoring_nan(0.0)
  })
}

// Thin light that's buried in a star is sought this far from a change.
const max_buried_radius = 5

fn reference_hits(change: Change, radius: Size, detector: Detector) -> Patch {
  pair = detector.difference.pair
  sigma = detector.reference_sigma()
  (pixels, stated) = pair.picture_around(pair.reference, change.x, change.y, radius + thin_margin)
  variance = stated.scaled(detector.excess_at(change.x, change.y).reference)
  (thin, tracks) = hits_in(pixels, variance, sigma)
  obvious = thin.plus(tracks)

  // All of these pixels are good, since the change's own is unmasked.
  near = min(max_buried_radius, detector.kernel.radius)
  core = obvious.cropped(near)
  if sigma < min_star_sigma or change.flux > 0.0 and core.is_blank() { return obvious }
  sky = sky_around(pair, change.x, change.y, radius)
  light = pixels.cropped(near + buried_margin).map(level => level - sky)
  buried = buried_light(light, obvious.cropped(light.radius), variance.cropped(near), sigma)
  obvious.plus(buried.less(core).padded(radius))
}
