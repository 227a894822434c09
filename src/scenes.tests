// Draws star fields for the tests.

import math { pi }
import random
import ./clearance { Clearance }
import ./detector { Detector }
import ./difference { Difference }
import ./excess { Excess }
import ./image { Image, Pair, pair_up }
import ./kernel { Kernel, Surface }
import ./matching { Demands, Match, match_stars }
import ./patch { Patch }
import ./stars { Search, Stamp, cut_stamp, pick_stars }

pub const width = 200
pub const height = 170

pub data Source { x: F64, y: F64, flux: F64 }

// A star's Gaussian width is `seeing` at the first pixel, and grows by `seeing_drift` toward the
// far corner.
pub data Night {
  seeing: F64,
  seeing_drift: F64 = 0.0,
  transparency: F64 = 1.0,
  sky: F64 = 100.0,
  sky_slope: F64 = 0.0,
  shift: F64 = 0.0,
  // How many times as long as they're wide its stars are, along a diagonal.
  elongation: F64 = 1.0,
  // How many frames were averaged.
  frames: F64 = 1.0,
  // Its stars have a Moffat profile with this beta, and the FWHM that `seeing` gives a Gaussian.
  beta: F64? = none,
}

pub const sharp_night = Night { seeing: 1.1 }

pub const soft_night = Night {
  seeing: 1.6,
  seeing_drift: 0.3,
  transparency: 0.8,
  sky: 400.0,
  sky_slope: 0.3,
}

pub data Picture { pixels: List<F32>, noise: List<F32>, mask: List<u8>, saturation: F32 = 60_000.0 }

pub fn Picture.image(self) -> Image {
  Image { width, height, pixels: @pixels, noise: @noise, mask: @mask, saturation: @saturation }
}

pub fn index(x: Int, y: Int) -> Int { y * width + x }

// Thirty stars, within half a pixel of (25, 25), (55, 25) and so on to (175, 145).
pub fn star_grid(seed: Int) -> List<Source> {
  var rng = random.new(seed)
  List.filled_by(30, n => Source {
    x: F64(25 + 30 * (n % 6)) + 0.6 * (rng.float() - 0.5),
    y: F64(25 + 30 * (n / 6)) + 0.6 * (rng.float() - 0.5),
    flux: 30_000.0 * 10.0.pow(rng.float()),
  })
}

// A star that moves evenly from one place to another, and leaves `light` in each pixel of the way.
pub fn streak(from: (F64, F64), to: (F64, F64), light: F64) -> List<Source> {
  (dx, dy) = (to.0 - from.0, to.1 - from.1)
  List.filled_by(200, step => {
    share = (F64(step) + 0.5) / 200.0
    Source { x: from.0 + share * dx, y: from.1 + share * dy, flux: light * dx.hypot(dy) / 200.0 }
  })
}

pub fn photograph(sources: [Source], night: Night, seed: Int) -> Picture {
  var light = List.filled_by(width * height, at => night.sky + night.sky_slope * F64(at % width))
  for source in sources { draw(edit light, source, night) }

  var rng = random.new(seed)
  Picture {
    pixels: light.map(mean => F32(mean + (mean / night.frames).sqrt() * rng.normal())),
    noise: light.map(mean => F32((mean / night.frames).sqrt())),
    mask: List.filled(light.size, u8(0)),
  }
}

fn draw(edit light: [F64], source: Source, night: Night) {
  sigma = night.seeing + night.seeing_drift * (source.x + source.y) / F64(width + height)
  peak = source.flux * night.transparency / (2.0 * pi * sigma * sigma)
  reach = if night.beta is none { 14 } else { 40 }
  (column, row) = (source.x.to_int_clamped(0, width), source.y.to_int_clamped(0, height))
  for y in max(row - reach, 0)..min(row + reach + 1, height) {
    for x in max(column - reach, 0)..min(column + reach + 1, width) {
      (dx, dy) = ((F64(x) - source.x - night.shift) / sigma, (F64(y) - source.y) / sigma)
      square = (dx + dy).powi(2) / night.elongation + (dx - dy).powi(2) * night.elongation
      light[index(x, y)] += peak * falloff(0.5 * square, night.beta)
    }
  }
}

// A star's light at this square of the distance, in units of its width. It adds up to 2 pi.
fn falloff(square: F64, moffat_beta: F64?) -> F64 {
  beta = moffat_beta else return (-0.5 * square).exp()
  core = 4.0.ln() / (2.0.pow(1.0 / beta) - 1.0)
  2.0 * (beta - 1.0) / core * (1.0 + square / core).pow(-beta)
}

pub fn pair_of(reference: Picture, exposure: Picture) -> Pair {
  pair_up(reference.image(), exposure.image()) else panic("scenes are of one size")
}

pub fn stamps_of(reference: Picture, exposure: Picture) -> List<Stamp> {
  pair = pair_of(reference, exposure)
  search = Search { star_radius: 6, kernel_radius: 5, threshold: 10.0, max_stars: 100 }
  pick_stars(pair, Clearance(pair), search).map(star => cut_stamp(pair, star, search))
}

pub fn match_of(reference: Picture, exposure: Picture, min_stars: Int = 20) -> Match {
  demands = Demands { min_stars, max_misfit: 2.0, tolerance: 0.01 }
  match_stars(stamps_of(reference, exposure), 5, Surface { width, height, degree: 2 }, demands)
}

pub const plain_night = Night { seeing: 1.6 }

// The kernel that turns `sharp_night` into `plain_night`.
pub fn true_kernel() -> Kernel {
  bell = Patch.gaussian(5, true_blur_variance.sqrt())
  coefficients: List<Patch> = [bell.map(value => value / bell.sum())]
  Kernel { radius: 5, surface: Surface { width, height, degree: 0 }, coefficients }
}

const true_blur_variance = plain_night.seeing * plain_night.seeing - 1.1 * 1.1

// Subtracts the pair with that kernel, which is given the small errors of a good fit to a grid of
// stars.
pub fn true_detector(pair: Pair) -> Detector {
  (kernel, sigma) = (true_kernel(), plain_night.seeing)
  (reference, exposure) =
    (photograph(star_grid(0), sharp_night, 1), photograph(star_grid(0), plain_night, 2))
  Match { doubt, stamps, .. } = match_of(reference, exposure)
  grid = pair_of(reference, exposure)
  excess = Excess(Difference(grid, Clearance(grid), kernel, 0.0), kernel, sigma, stamps)
  Detector {
    difference: Difference(pair, Clearance(pair), kernel, 0.0),
    kernel,
    doubt,
    excess,
    sigma,
    blur_variance: true_blur_variance,
    threshold: 5.0,
    tolerance: 0.01,
  }
}
