// A simulated telescope, which stands in for the archive's files in the demo and the tests.
#ifndef TELESCOPE_H
#define TELESCOPE_H

#include "skydiff.h"

// A galaxy as it is above the air. `fwhm` is along its long axis, which lies at `angle`, and the
// short one is less by the fraction `flattening`. A disk is exponential, and any other is Gaussian.
typedef struct { double fwhm, flattening, angle; bool is_disk; } Shape;

// A star, unless its shape has a width. All of a spike's light is in one pixel, unless it's shared
// among the four nearest. A star that moves evenly by (dx, dy) leaves a trail, and its flux is then
// for each pixel of that.
typedef struct { double x, y, flux, dx, dy; Shape shape; bool is_spike, is_shared; } Source;

// `fwhm` is in pixels, and grows by the fraction `drift` across the field. `cloud` is the fraction
// of light that's lost at the far corner. `frames` is how many exposures were averaged. If
// `is_averaged`, a star's profile is averaged over each pixel, and not taken at its middle. Stars
// are longer than they're wide by the fraction `stretch`, along `angle`, and keep their area. The
// camera is off by `shift` pixels each way and turned by `turn` radians, which bilinear resampling
// undoes. The noise that's stated is too low by the fraction `understatement`. The sky rises and
// falls by `wave`, every `wavelength` pixels along `wave_angle`. Past the column `seam`, which is
// masked, `step` is added to every pixel. Stars have a Moffat profile with `beta`, for which 0
// stands for 3, and infinity for a Gaussian. The telescope's `jump` moves a share of all light.
typedef struct {
  double fwhm, drift, transparency, cloud, sky, sky_slope, frames, read_variance, stretch, angle;
  double shift, turn, understatement, wave, wavelength, wave_angle, step, beta;
  struct { double dx, dy, share; } jump;
  int seam;
  bool is_averaged;
} Night;

typedef struct { int width, height; size_t area; float *pixels, *noise; uint8_t *mask; } Frame;

// A random number between 0 and 1.
double uniform(uint64_t *state);

Frame new_frame(int width, int height);
void free_frame(Frame *frame);

// Describes a frame to the library, which reads it in place.
skydiff_Image image_of(const Frame *frame);

// Scatters stars at random: mostly faint ones, and a few that saturate.
void scatter_stars(Source *stars, int count, int width, int height, uint64_t seed);

// Draws the sources, and adds the night's sky and noise.
Frame photograph(const Source *stars, int count, int width, int height, Night night, uint64_t seed);

// The light in a star's brightest pixel, above the sky.
double star_peak(Source star, int width, int height, Night night);

#define SATURATION 60000.0f

#endif
