// Galaxies and bright stars leave a smooth glow in the difference, mostly from the light that the
// kernel can't move far enough. This fits the glow in a small square, so that a star can be
// measured against it.

import math { dot }
import ./aperture { Aperture }
import ./detector { Detector }
import ./kernel { blur, blur_both_ways }
import ./least_squares { Equations, Factor, add_scaled }
import ./patch { Patch, vertex }
import ./wings { halo_reach, halo_shapes, starlight_around }

// The glow is a mixture of `shapes`. Each is about as bright as it may turn out to be, so the fit
// holds their amounts to about 1.
pub type Glow {
  x: Int,
  y: Int,
  // The difference, and one over its variance. Both are 0 where it's masked.
  pixels: Patch,
  precision: Patch,
  listed: Patch,
  // The blurred reference, less its sky.
  steady: Patch,
  shapes: List<Patch>,
  factor: Factor,
}

// The wings of a saturated star are steep enough to need this.
const max_degree = 6

// The polynomials over a square, each of which reaches 1 at its edge.
pub fn smooth_shapes(radius: Size) -> List<Patch> {
  var shapes = List<Patch>()
  for i in 0..=max_degree {
    for j in 0..=max_degree - i {
      shapes.push(Patch.filled_by(radius, (dx, dy) => {
        (F64(dx) / F64(radius)).powi(i) * (F64(dy) / F64(radius)).powi(j)
      }))
    }
  }

  shapes
}

// Light around a glow's middle that's to be taken out of the difference, and out of the reference.
pub data LeftOut { difference: Patch, reference: Patch }

// Fits the square that `smooth` covers, around the unmasked pixel (x, y). `listed` is roughly the
// light of the known spots there, which mustn't be taken for glow. Only wild pixels leave no fit.
pub fn Glow.new(
  detector: Detector,
  smooth: [Patch],
  listed: Patch,
  x: Int,
  y: Int,
  left_out: LeftOut? = none,
) -> Glow? {
  Detector { difference, kernel, sigma, tolerance, .. } = detector
  radius = listed.radius
  weights = kernel.at(x, y)
  gain = weights.sum()
  pixels = Patch.filled_by(radius, (dx, dy) => {
    if not difference.is_unmasked(x + dx, y + dy) { return 0.0 }
    difference.pixel_at(x + dx, y + dy) - (left_out?.difference.at(dx, dy) else 0.0)
  })

  excess = detector.excess_at(x, y)
  precision = Patch.filled_by(radius, (dx, dy) => {
    if not difference.is_unmasked(x + dx, y + dy) { return 0.0 }
    1.0 / (
      excess.variance_at(difference.pair, x + dx, y + dy, gain)
        + (sigma * listed.at(dx, dy)).powi(2)
    )
  })

  // The polynomials grow with the difference itself, so a faint glow gets little of the higher
  // ones, which would take the most from a star.
  brightness = 2.0 * (pixels.dot(pixels) / F64(pixels.values.size)).sqrt()
  var light = starlight_around(difference.pair, x, y, radius + halo_reach(kernel.radius))
  if left_out is some(out) { light = light.less(out.reference.padded(light.radius)) }
  steady = blur(light.cropped(radius + kernel.radius + 1), weights)
  stretch = detector.stretch_at(x, y).scaled(1.0 / (sigma * sigma))
  shapes = smooth.map(shape => shape.scaled(brightness))
    + halo_shapes(light, kernel.radius, gain, stretch)
    + calibration_shapes(steady.scaled(tolerance), sigma)

  var equations = Equations(shapes.size)
  for i, shape in shapes {
    weighted = shape.times(precision)
    equations.matrix[i] = shapes[..i + 1].map(other => other.dot(weighted))
    equations.matrix[i][i] += 1.0
  }

  Glow { x, y, pixels, precision, listed, steady, shapes, factor: try equations.factor() }
}

// What steady light leaves if its brightness is off by `error`, or its place or its width is off by
// a like fraction of a star's width. The shapes are a pixel narrower than `error`.
fn calibration_shapes(error: Patch, sigma: F64) -> List<Patch> {
  radius = error.radius - 1
  var shapes: List<Patch> = [error.cropped(radius)]
  for (u, v) in [(1, 0), (0, 1)] {
    shapes.push(Patch.filled_by(radius, (dx, dy) => {
      sigma * (error.at(dx + u, dy + v) - error.at(dx - u, dy - v))
    }))

    shapes.push(Patch.filled_by(radius, (dx, dy) => {
      sigma * sigma * (error.at(dx + u, dy + v) + error.at(dx - u, dy - v) - 2.0 * error.at(dx, dy))
    }))
  }

  shapes
}

// What the fit leaves of `light`, over each pixel's variance. For a star's profile, those are the
// weights that best tell that star from the glow.
fn Glow.weigh(self, light: Patch) -> Patch {
  weighted = light.times(@precision)
  var rest = copy light
  for i, amount in @factor.solve(@shapes.map(shape => shape.dot(weighted))) {
    add_scaled(edit rest.values, @shapes[i].values, -amount)
  }

  rest.times(@precision)
}

// The weights that give the amount of `star`, and the variance that the glow and the listed spots
// add to that.
pub fn Glow.weights_for(self, star: Patch) -> (Patch, F64) {
  rough = @weigh(star)
  weights = rough.scaled(1.0 / rough.dot(star))
  (weights, @variance_through(weights))
}

fn Glow.variance_through(self, weights: Patch) -> F64 {
  @shapes.sum(shape => shape.dot(weights).powi(2)) + @listed.dot(weights).powi(2)
}

// How many standard deviations a star at this offset stands clear of the glow.
fn Glow.contrast_at(self, dx: Int, dy: Int, sigma: F64) -> F64 {
  star = Patch.moffat(@pixels.radius, sigma, F64(dx), F64(dy))
  weights = @weigh(star)
  weights.dot(@pixels).abs() / weights.dot(star).sqrt()
}

// The contrast of a bell at every offset in `light`. It comes out low, since it doesn't make up for
// what the fit takes from a star, and it's NaN deep in the mask.
fn Glow.rough_contrasts(self, light: Patch, bell: Patch) -> Patch {
  reach = light.radius + bell.radius
  signals = blur_both_ways(@weigh(light).padded(reach), bell.row(0))
  variances = blur_both_ways(@precision.padded(reach), bell.row(0).map(weight => weight * weight))
  Patch.filled_by(light.radius, (dx, dy) => signals.at(dx, dy).abs() / variances.at(dx, dy).sqrt())
}

// A pixel where something stands clear of the glow, by this many standard deviations.
pub data Lead { x: Int, y: Int, contrast: F64 }

// Searches quickly for contrasts that reach `limit`, within the bell's radius of the middle.
pub fn Glow.leads(self, detector: Detector, limit: F64) -> List<Lead> {
  bell = detector.bell()
  @rough_contrasts(@pixels, bell)
    .cropped(bell.radius + 1)
    .peaks(0.5 * limit)
    .map(((u, v)) => Lead { x: @x + u, y: @y + v, contrast: @contrast_at(u, v, detector.sigma) })
    .filter(lead => lead.contrast >= limit)
}

// A star that's been fitted together with the glow, and the aperture that measures it.
pub data Sighting {
  x: Int,
  y: Int,
  x_offset: F64,
  y_offset: F64,
  flux: F64,
  aperture: Aperture,
  // The aperture's signal from such a star, if its peak were 1.
  response: F64,
  // What the glow, the listed spots and a core's tolerance add to the aperture's variance.
  glow_variance: F64,
  // The mean square of the contrasts that the star leaves, which is under 1 for noise alone.
  lumpiness: F64,
}

// A lead may be this many pixels from its star.
const max_lead_error = 2

// Fits the star that stands clearest near the middle, if any reaches `limit`. It has wings,
// since the glow would take a real star's from a Gaussian, and some of its core with them.
pub fn Glow.sighting(self, detector: Detector, limit: F64) -> Sighting? {
  if @contrast_at(0, 0, detector.sigma) < 0.75 * limit { return none }
  contrasts = Patch.filled_by(max_lead_error + 1, (dx, dy) => @contrast_at(dx, dy, detector.sigma))
  (u, v) = try contrasts.peaks(limit).max_by(((dx, dy)) => contrasts.at(dx, dy))
  x_offset = vertex(contrasts.at(u - 1, v), contrasts.at(u, v), contrasts.at(u + 1, v))
  y_offset = vertex(contrasts.at(u, v - 1), contrasts.at(u, v), contrasts.at(u, v + 1))
  star = Patch.moffat(@pixels.radius, detector.sigma, F64(u) + x_offset, F64(v) + y_offset)
  weights = @weigh(star)
  height = weights.dot(@pixels) / weights.dot(star)
  if @is_borrowed(star, height, u, v) { return none }

  var rest = copy @pixels
  add_scaled(edit rest.values, star.values, -height)
  lumps = @rough_contrasts(rest, detector.bell()).values.filter(contrast => not contrast.is_nan())
  Sighting {
    x: @x + u,
    y: @y + v,
    x_offset,
    y_offset,
    flux: height * star.sum(),
    aperture: Aperture { x: @x, y: @y, weights },
    response: weights.dot(star),
    glow_variance: @variance_through(weights)
      + (detector.tolerance * @core_at(u, v) * weights.dot(star)).powi(2),
    lumpiness: dot(lumps, lumps) / F64(lumps.size),
  }
}

// The fit gives all of the steady light one calibration, which may have followed another star's
// change. So unless a core has vanished, its change has to show without the fit too. This says
// whether a `star` of this height, at an offset, fails to.
pub fn Glow.is_borrowed(self, star: Patch, height: F64, u: Int, v: Int) -> Bool {
  core = @core_at(u, v)
  -0.5 * core < height < 2.0 * core and @plain_height(star, u, v) / height < 0.5
}

// The steady light at an offset, or 0 if that's no star's core.
fn Glow.core_at(self, u: Int, v: Int) -> F64 {
  steady = @around(@steady, u, v)
  if steady.at(0, 0) > 2.0 * steady.sky().abs() { steady.at(0, 0) } else { 0.0 }
}

// The part of a patch that's within about a star's FWHM of an offset.
fn Glow.around(self, patch: Patch, u: Int, v: Int) -> Patch {
  Patch.filled_by(@pixels.radius / 3, (dx, dy) => patch.at(u + dx, v + dy))
}

// The height of the star at an offset, if the glow were level there.
fn Glow.plain_height(self, star: Patch, u: Int, v: Int) -> F64 {
  light = @around(@pixels, u, v)
  weights = @around(star.times(@precision), u, v)
  (weights.dot(light) - weights.sum() * light.sky()) / weights.dot(@around(star, u, v))
}
