// Tests that steady stars leave only faint rings, on any night and with any radii.
#include <math.h>
#include <string.h>

#include "trial.h"

static bool is_clear_of_brighter(const Scene *scene, Source star) {
  for (int n = 0; n < scene->count; n++) {
    Source other = scene->after[n];
    if (other.flux > star.flux && hypot(other.x - star.x, other.y - star.y) < 35) return false;
  }
  return true;
}

// Whether the star is outside the smallest convex outline that holds all of the fitted ones. If so,
// they all lie to one side of the line from it to one of them.
static bool is_beyond(skydiff_Report report, Source star) {
  bool is_outside = false;
  for (size_t i = 0; i < report.stars.size; i++) {
    double dx = report.stars.data[i].x - star.x, dy = report.stars.data[i].y - star.y;
    if (hypot(dx, dy) < 2) return false;
    bool is_edge = true;
    for (size_t j = 0; j < report.stars.size; j++) {
      skydiff_Star other = report.stars.data[j];
      is_edge &= j == i || dx * (other.y - star.y) > dy * (other.x - star.x);
    }
    is_outside |= is_edge;
  }
  return is_outside;
}

// Checks LIMITS.md's limits for rings. No steady star that they cover leaves a pixel, within 10 of
// it, beyond five times its noise plus a fraction of the star's peak: `beyond` if it's beyond the
// fitted stars, and else `among`. That part counts as at least `floor` times the noise, which is 1
// in the limits.
static void check_rings_by_place(const Scene *scene, double among, double beyond, double floor) {
  Frame out = new_frame(scene->side, scene->side);
  Result result = subtract_into(out, scene);
  double brightest =
      is_accepted(result) ? scene->after[brightest_fitted(scene, result.ok, INFINITY)].flux : 0;
  for (int n = 0; n < scene->count; n++) {
    Source star = scene->after[n];
    if (star.flux > brightest || !is_clear_of_brighter(scene, star)) continue;
    double peak = star_peak(star, scene->side, scene->side, scene->last), worst = 0;
    for (int y = fmax(star.y - 10, 0); y <= star.y + 10 && y < scene->side; y++) {
      for (int x = fmax(star.x - 10, 0); x <= star.x + 10 && x < scene->side; x++) {
        double noise = out.noise[y * scene->side + x];
        double excess = fabs(out.pixels[y * scene->side + x]) - 5 * noise;
        if (hypot(x - star.x, y - star.y) <= 10 && excess > floor * noise) {
          worst = fmax(worst, excess / peak);
        }
      }
    }
    double fraction = is_accepted(result) && is_beyond(result.ok, star) ? beyond : among;
    CHECK(worst <= fraction, "(%.0f, %.0f) leaves a ring of %.1f%%", star.x, star.y, 100 * worst);
  }
  check_spots(scene, result);
  free_frame(&out);
}

// This asks as much of the stars beyond the fitted ones as of the rest, and so more than the rule.
static void check_rings(const Scene *scene, double fraction, double floor) {
  check_rings_by_place(scene, fraction, fraction, floor);
}

static void test_rings_on_a_soft_night(void) {
  Scene scene = trial.draw % 2 ? field_a() : field_b(2.8, 0);
  scene.last.fwhm = trial.draw / 2 % 2 ? 5 : 3.8;
  check_rings(&scene, 0.01, 0);
}

// The star is too near the edge to be fitted.
static void test_the_ring_of_a_bright_star_far_from_the_fitted_one(void) {
  Scene scene = field_a();
  scene.archived.frames = 1;
  add_star(&scene, 431, 500, 480000, 480000);
  check_rings(&scene, 0.01, 1);
}

// Scattered stars, or a grid with one bright star to fit and another that's too near the edge.
static Scene any_steady_field(Night archived, Night last) {
  Scene scene = trial.draw % 3 ? field_a() : scattered_field(300);
  scene.archived = archived;
  scene.last = last;
  draw_weather(&scene.last);
  if (trial.draw % 3) {
    double flux = between(0.4, 1) * 85000 * pow(fmin(archived.fwhm, last.fwhm), 2);
    int n = between(0, A_STARS);
    scene.before[A_BRIGHT].flux = scene.after[A_BRIGHT].flux = 20000;
    scene.before[n].flux = scene.after[n].flux = flux;
    add_star(&scene, 81 + 70 * (int)between(0, 6), 500, 0.95 * flux, 0.95 * flux);
  }
  return scene;
}

static void test_rings_on_any_soft_night(void) {
  double fwhm = between(2, 3.2);
  Night archived = night(fwhm, any_depth()), last = night(between(1.25 * fwhm, 4.6), 1);
  Scene scene = any_steady_field(archived, last);
  check_rings(&scene, 0.01, 1);
}

// The fit would gain most here by smoothing away the reference's noise.
static void test_rings_from_a_noisy_reference_on_a_barely_soft_night(void) {
  double fwhm = between(2.2, 3);
  Scene scene = any_steady_field(night(fwhm, 1), night(1.25 * fwhm, between(4, 9)));
  check_rings_by_place(&scene, 0.01, 0.05, 1);
}

// The kernel is least sure in a corner, above all if the seeing drifts.
static void check_corners(Night archived, Night last, double among) {
  Scene scene = any_steady_field(archived, last);
  scene.last.drift = between(0, 0.2);
  for (int corner = 0; corner < 4; corner++) {
    double flux = between(0.2, 0.6) * 85000 * archived.fwhm * archived.fwhm;
    add_star(&scene, corner % 2 ? 500 : 11, corner / 2 ? 500 : 11, flux, flux);
  }
  check_rings_by_place(&scene, among, 0.05, 1);
}

static void test_the_rings_of_bright_stars_in_the_corners(void) {
  double fwhm = between(2.2, 3);
  Night last = night(between(1.25, 1.4) * fwhm, 1);
  check_corners(night(fwhm, any_depth()), last, 0.01);
}

static void test_the_rings_in_the_corners_of_a_deeper_exposure(void) {
  double fwhm = between(2.2, 3);
  Night last = night(between(1.25, 1.4) * fwhm, between(2, 9));
  check_corners(night(fwhm, trial.draw % 2 ? 1 : between(1, last.frames)), last, 0.015);
}

static void test_rings_on_any_other_night(void) {
  double fwhm = between(2.2, 3.5), ratio = between(0.85, 1.25);
  Scene scene = any_steady_field(night(fwhm, any_depth()), night(ratio * fwhm, 1));
  if (trial.draw < 2) scene = field_b(3, 2.45);
  check_rings(&scene, scene.last.fwhm < scene.archived.fwhm ? 0.15 : 0.05, 1);
}

// The root mean square of the unmasked pixels, in units of their noise.
static double scatter_of(Frame out) {
  double squares = 0, count = 0;
  for (size_t at = 0; at < out.area; at++) {
    if (out.mask[at]) continue;
    squares += pow(out.pixels[at] / out.noise[at], 2);
    count++;
  }
  return sqrt(squares / count);
}

static void test_a_star_radius_under_the_kernels(void) {
  Scene scene = {.side = 1024, .count = 900, .star_radius = 2 + trial.draw,
                 .archived = night(2.8, any_depth()), .last = night(3.8, 1)};
  scatter_stars(scene.before, scene.count, scene.side, scene.side, new_seed());
  memcpy(scene.after, scene.before, sizeof scene.after);
  check_rings(&scene, 0.01, 1);

  while (scene.count < 939) {
    double x = between(0, scene.side), y = between(0, scene.side);
    if (is_open_sky(&scene, x, y)) add_star(&scene, x, y, 0, 4000);
  }
  Frame out = new_frame(scene.side, scene.side);
  Result result = subtract_into(out, &scene);
  if (is_accepted(result)) {
    CHECK(fabs(result.ok.flux_scale - 1) < 0.04, "the flux scale is %.2f", result.ok.flux_scale);
    CHECK(fabs(scatter_of(out) - 1) < 0.06, "the scatter is %.2f", scatter_of(out));
  }
  check_spots(&scene, result);
  free_frame(&out);
}

static bool is_too_wide(Result result) {
  return is_refused_as(result, skydiff_Refusal_kernel_too_small) ||
         is_refused_as(result, skydiff_Refusal_poor_fit);
}

// A job may be refused only if its kernel is smaller than the header advises.
static void test_any_radii_on_any_night(void) {
  Scene scene = field_a();
  scene.kernel_radius = between(1, 10);
  scene.star_radius = between(2, scene.kernel_radius + 4);
  double fwhm = fmin(fmax(scene.kernel_radius * log_between(0.4, 2), 2), 8);
  scene.archived = night(fmax(fwhm / between(1, 1.4), 2), any_depth());
  scene.last.fwhm = fwhm;
  for (int n = 0; n < A_STARS; n++) {
    double flux = n == A_BRIGHT ? 60000 * pow(scene.archived.fwhm, 2) : 2000 * fwhm * fwhm;
    scene.before[n].flux = scene.after[n].flux = flux;
  }

  Scene changed = scene;
  changed.after[A_BRIGHT].flux *= 0.8;
  add_star(&changed, 291, 291, 0, 2500 * fwhm);
  Result result = subtract(&changed);
  if (is_too_wide(result) && scene.kernel_radius < 1.5 * fwhm) return;
  check_spots(&changed, result);

  // Noise could have the next job refused if this one only just passed.
  if (scene.kernel_radius < 1.3 * fwhm) return;
  check_rings(&scene, fwhm < 1.25 * scene.archived.fwhm ? 0.05 : 0.01, 1);
}

static double width_toward(Night night, double angle) {
  double ratio = 1 + night.stretch, along = pow(cos(angle - night.angle), 2);
  return night.fwhm * sqrt(along * ratio + (1 - along) / ratio);
}

// How many times as wide the exposure's stars are, in the direction where that's least.
static double least_width_ratio(Night archived, Night last) {
  double least = INFINITY;
  for (double angle = 0; angle < M_PI; angle += 0.01) {
    least = fmin(least, width_toward(last, angle) / width_toward(archived, angle));
  }
  return least;
}

static void test_rings_on_any_night(void) {
  double fwhm = between(2.2, 3.2);
  Night archived = night(fwhm, any_depth()), last = night(between(0.9 * fwhm, 4.6), 1);
  Scene scene = any_steady_field(archived, last);
  double ratio = least_width_ratio(archived, last);
  check_rings(&scene, ratio >= 1.25 ? 0.01 : ratio >= 1 ? 0.05 : 0.15, 1);
}

int main(int argc, char **argv) {
  read_arguments(argc, argv);
  RUN(test_rings_on_a_soft_night, 12);
  RUN(test_the_ring_of_a_bright_star_far_from_the_fitted_one, 5);
  RUN_SOME(test_rings_on_any_soft_night, 36);
  RUN_SOME(test_rings_from_a_noisy_reference_on_a_barely_soft_night, 30);
  RUN_SOME(test_the_rings_of_bright_stars_in_the_corners, 30);
  RUN_SOME(test_the_rings_in_the_corners_of_a_deeper_exposure, 30);
  RUN_SOME(test_rings_on_any_other_night, 24);
  RUN_SOME(test_a_star_radius_under_the_kernels, 5);
  RUN_SOME(test_any_radii_on_any_night, 150);
  RUN_STRETCHED(test_rings_on_any_night, 40);
  return has_any_failed();
}
