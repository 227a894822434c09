#include "telescope.h"

#include <math.h>
#include <stdlib.h>

double uniform(uint64_t *state) {
  *state = *state * 6364136223846793005u + 1442695040888963407u;
  return ((*state >> 12) + 0.5) / 0x1p52;
}

static double normal(uint64_t *state) {
  double length = sqrt(-2 * log(uniform(state)));
  return length * cos(2 * M_PI * uniform(state));
}

Frame new_frame(int width, int height) {
  size_t area = (size_t)width * height;
  Frame frame = {width, height, area, calloc(area, sizeof(float)), calloc(area, sizeof(float)),
                 calloc(area, 1)};
  if (!frame.pixels || !frame.noise || !frame.mask) abort();
  return frame;
}

void free_frame(Frame *frame) {
  free(frame->pixels);
  free(frame->noise);
  free(frame->mask);
}

skydiff_Image image_of(const Frame *frame) {
  return (skydiff_Image){.width = frame->width,
                         .height = frame->height,
                         .pixels = {frame->pixels, frame->area},
                         .noise = {frame->noise, frame->area},
                         .mask = {frame->mask, frame->area},
                         .saturation = SATURATION};
}

void scatter_stars(Source *stars, int count, int width, int height, uint64_t seed) {
  for (int i = 0; i < count; i++) {
    stars[i] = (Source){0};
    stars[i].x = width * uniform(&seed);
    stars[i].y = height * uniform(&seed);
    stars[i].flux = 1000 * pow(0.005 + uniform(&seed), -1.6);
  }
}

// A star's light falls with `xx`, `xy` and `yy` times those products of its offsets, over `core`.
typedef struct { double peak, core, xx, xy, yy, beta; } Profile;

// The mean of a profile over a grid of points in the pixel at offset (dx, dy).
static double moffat(Profile profile, double dx, double dy, int points) {
  double total = 0;
  for (int i = 0; i < points * points; i++) {
    double u = dx + (i % points + 0.5) / points - 0.5, v = dy + (i / points + 0.5) / points - 0.5;
    double fall = 1 + (profile.xx * u * u + profile.xy * u * v + profile.yy * v * v) / profile.core;
    total += profile.beta == 3 ? 1 / (fall * fall * fall) : pow(fall, -profile.beta);
  }
  return profile.peak * (total / (points * points));
}

static double galaxy_profile(Shape shape, double dx, double dy) {
  double along = dx * cos(shape.angle) + dy * sin(shape.angle);
  double across = (dy * cos(shape.angle) - dx * sin(shape.angle)) / (1 - shape.flattening);
  double radius = hypot(along, across) / (shape.fwhm / 2);
  return exp2(shape.is_disk ? -radius : -radius * radius);
}

// Draws a faint star on each of the galaxy's pixels. `profile` is a star with all its light.
static void draw_galaxy(Frame *frame, Source galaxy, Profile profile) {
  enum { REACH = 40, SIDE = 2 * REACH + 1 };
  float star[SIDE][SIDE];
  for (int at = 0; at < SIDE * SIDE; at++) {
    star[at / SIDE][at % SIDE] = moffat(profile, at % SIDE - REACH, at / SIDE - REACH, 5);
  }

  int extent = ceil(galaxy.shape.fwhm * (galaxy.shape.is_disk ? 8 : 2)), side = 2 * extent + 1;
  int left = round(galaxy.x) - extent, top = round(galaxy.y) - extent;
  double total = 0;
  for (int at = 0; at < side * side; at++) {
    total += galaxy_profile(galaxy.shape, left + at % side - galaxy.x, top + at / side - galaxy.y);
  }
  for (int at = 0; at < side * side; at++) {
    int u = left + at % side, v = top + at / side;
    float share = galaxy_profile(galaxy.shape, u - galaxy.x, v - galaxy.y) / total;
    int first = fmax(u - REACH, 0), last = fmin(u + REACH, frame->width - 1);
    for (int y = fmax(v - REACH, 0); y <= v + REACH && y < frame->height; y++) {
      for (int x = first; x <= last; x++) {
        frame->pixels[(size_t)y * frame->width + x] += share * star[y - v + REACH][x - u + REACH];
      }
    }
  }
}

static Profile profile_of(Source star, int width, int height, Night night) {
  double along = (star.x + star.y) / (width + height);
  double fwhm = night.fwhm * (1 + night.drift * along);
  double beta = night.beta == 0 ? 3 : fmin(night.beta, 1e6);
  double core = fwhm * fwhm / (4 * (pow(2, 1 / beta) - 1));
  double flux = star.flux * night.transparency * (1 - night.cloud * along * along);
  double ratio = 1 + night.stretch, c = cos(night.angle), s = sin(night.angle);
  return (Profile){.peak = flux * (beta - 1) / (M_PI * core),
                   .core = core,
                   .xx = c * c / ratio + s * s * ratio,
                   .xy = 2 * c * s * (1 / ratio - ratio),
                   .yy = s * s / ratio + c * c * ratio,
                   .beta = beta};
}

double star_peak(Source star, int width, int height, Night night) {
  Profile profile = profile_of(star, width, height, night);
  double dx = round(star.x) - star.x, dy = round(star.y) - star.y;
  return moffat(profile, dx, dy, night.is_averaged ? 5 : 1);
}

static void draw(Frame *frame, Source star, Night night) {
  if (star.flux == 0) return;
  if (star.is_shared) {
    for (int i = 0; i < 4; i++) {
      int x = floor(star.x) + i % 2, y = floor(star.y) + i / 2;
      frame->pixels[y * frame->width + x] +=
          star.flux * (1 - fabs(x - star.x)) * (1 - fabs(y - star.y));
    }
    return;
  }
  if (star.is_spike) {
    frame->pixels[lround(star.y) * frame->width + lround(star.x)] += star.flux;
    return;
  }

  double length = hypot(star.dx, star.dy), steps = ceil(length);
  for (double step = 0.5; step < steps; step++) {
    Source part = {.x = star.x + star.dx * step / steps, .y = star.y + star.dy * step / steps,
                   .flux = star.flux * length / steps};
    draw(frame, part, night);
  }
  if (length > 0) return;

  Profile profile = profile_of(star, frame->width, frame->height, night);
  if (star.shape.fwhm > 0) {
    draw_galaxy(frame, star, profile);
    return;
  }

  double fall = pow(profile.peak / 0.1, 1 / profile.beta) - (profile.beta > 3);
  int reach = fmax(40, sqrt((1 + night.stretch) * profile.core * fall));
  for (int y = fmax(star.y - reach, 0); y < fmin(star.y + reach, frame->height); y++) {
    for (int x = fmax(star.x - reach, 0); x < fmin(star.x + reach, frame->width); x++) {
      double dx = x - star.x, dy = y - star.y;
      int points = night.is_averaged && dx * dx + dy * dy < 150 ? 5 : 1;
      frame->pixels[(size_t)y * frame->width + x] += moffat(profile, dx, dy, points);
    }
  }
}

static void draw_with_copy(Frame *frame, Source star, Night night) {
  Source copy = star;
  copy.x += night.jump.dx;
  copy.y += night.jump.dy;
  copy.flux *= night.jump.share;
  star.flux -= copy.flux;
  draw(frame, star, night);
  draw(frame, copy, night);
}

// Where a place in the field falls on the camera.
static Source on_camera(Source place, int width, int height, Night night) {
  double dx = place.x - width / 2, dy = place.y - height / 2;
  place.x += night.shift + night.turn * dy;
  place.y += night.shift - night.turn * dx;
  return place;
}

// Each new pixel mixes four of the camera's, and is given its true noise.
static Frame aligned(const Frame *raw, Night night) {
  int width = raw->width, height = raw->height;
  Frame frame = new_frame(width, height);
  for (size_t at = 0; at < frame.area; at++) {
    Source place = on_camera((Source){.x = at % width, .y = at / width}, width, height, night);
    int left = floor(place.x), top = floor(place.y);
    frame.mask[at] = left < 0 || top < 0 || left >= width - 1 || top >= height - 1;
    for (int i = 0; i < 4 && !frame.mask[at]; i++) {
      int x = left + i % 2, y = top + i / 2;
      double weight = (1 - fabs(x - place.x)) * (1 - fabs(y - place.y));
      frame.pixels[at] += weight * raw->pixels[y * width + x];
      frame.noise[at] = hypot(frame.noise[at], weight * raw->noise[y * width + x]);
      frame.mask[at] = raw->pixels[y * width + x] >= SATURATION;
    }
  }
  return frame;
}

Frame photograph(const Source *stars, int count, int width, int height, Night night,
                 uint64_t seed) {
  Frame frame = new_frame(width, height);
  for (int i = 0; i < count; i++) {
    draw_with_copy(&frame, on_camera(stars[i], width, height, night), night);
  }
  for (size_t at = 0; at < frame.area; at++) {
    double light = frame.pixels[at] + night.sky + night.sky_slope * (at % width);
    if (night.wave != 0) {
      double along = at % width * cos(night.wave_angle) + at / width * sin(night.wave_angle);
      light += night.wave * sin(2 * M_PI * along / night.wavelength);
    }
    frame.noise[at] = sqrt((light + night.read_variance) / night.frames);
    frame.pixels[at] = fmin(light + frame.noise[at] * normal(&seed), SATURATION);
    frame.noise[at] *= 1 - night.understatement;
    if (night.seam == 0) continue;
    if ((int)(at % width) > night.seam) frame.pixels[at] += night.step;
    frame.mask[at] = (int)(at % width) == night.seam;
  }
  if (night.shift == 0 && night.turn == 0) return frame;

  Frame result = aligned(&frame, night);
  free_frame(&frame);
  return result;
}
