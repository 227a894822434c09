// Tests that galaxies and bright stars give no spots, and that faint changes near them are listed.
#include <math.h>

#include "trial.h"

static Scene field_g(double last_fwhm) {
  Scene scene = field_a();
  scene.last.fwhm = last_fwhm;
  add_galaxy(&scene, 291, 291, 1e6, (Shape){.fwhm = 15});
  return scene;
}

static Scene field_a_with_a_saturated_star(void) {
  Scene scene = field_a();
  scene.last.fwhm = 5;
  add_star(&scene, 291, 291, 3e7, 3e7);
  return scene;
}

// Checks field A with one more star, which is saturated.
static void check_saturated_star(const Scene *scene) {
  Result result = subtract(scene);
  static int near;  // Over all of the draws.
  for (size_t i = 0; is_accepted(result) && i < result.ok.spots.size; i++) {
    near += distance(result.ok.spots.data[i], scene->after[A_STARS]) <= 70;
  }
  CHECK(near <= 2, "%d spots near the star so far", near);
  check_spots(scene, result);
}

static void test_a_saturated_star(void) {
  Scene scene = field_a_with_a_saturated_star();
  check_saturated_star(&scene);
}

static void test_a_new_star_near_a_saturated_one(void) {
  Scene scene = field_a_with_a_saturated_star();
  add_star(&scene, 341, 291, 0, 5000);
  check_scene(&scene);
}

// The brilliant star may lie just outside the field.
static void test_the_sky_around_any_brilliant_star(void) {
  Scene scene = field_a();
  scene.last.fwhm = between(3, 5);
  scene.last.sky_slope = between(-0.2, 0.2);
  double flux = log_between(1e7, 5e8), x, y, nova_x, nova_y;
  do {
    double angle = between(0, 2 * M_PI), away = between(50, 70);
    x = between(-15, scene.side + 15);
    y = between(-15, scene.side + 15);
    nova_x = x + away * cos(angle);
    nova_y = y + away * sin(angle);
  } while (!is_open_sky(&scene, nova_x, nova_y));
  add_star(&scene, x, y, flux, flux);
  add_star(&scene, nova_x, nova_y, 0, 5000);
  check_scene(&scene);
}

// Noise gives a spot in these wings in about one draw of 300.
static void test_the_far_wings_of_any_brilliant_star(void) {
  Scene scene = field_a();
  scene.last.fwhm = between(4, 5);
  double flux = log_between(2e8, 5e8);
  add_star(&scene, between(285, 297), between(285, 297), flux, flux);
  Result result = subtract(&scene);
  static int near;  // Over all of the draws.
  for (size_t i = 0; is_accepted(result) && i < result.ok.spots.size; i++) {
    near += distance(result.ok.spots.data[i], scene.after[A_STARS]) <= 55;
  }
  CHECK(near <= 2, "%d spots in the star's wings so far", near);
  check_spots(&scene, result);
}

static void test_a_steady_galaxy(void) {
  double widths[] = {15, 4, 25}, fluxes[] = {1e6, 3e5, 3e6};
  Scene scene = field_a();
  scene.last.fwhm = trial.draw % 2 ? 5 : 3.8;
  add_galaxy(&scene, 291, 291, fluxes[trial.draw % 3], (Shape){.fwhm = widths[trial.draw % 3]});
  check_scene(&scene);
}

static void test_a_supernova(void) {
  double gained = check_with_star(field_g(5), 303, 291, 0, 15000);
  CHECK(10000 < gained && gained < 18000, "a new star of 15000 is listed as %.0f", gained);
  double lost = -check_with_star(field_g(5), 303, 291, 15000, 0);
  CHECK(10000 < lost && lost < 18000, "a vanished star of 15000 is listed as %.0f", lost);
  check_with_star(field_g(5), 291, 291, 0, 30000);
  check_with_star(field_g(3.8), 303, 291, 0, 8000);
}

static void test_a_new_star_in_the_brightest_ones_wings(void) {
  Scene scene = field_a();
  scene.last.fwhm = 5;
  check_with_star(scene, 128, 116, 0, 15000);
}

// Field A's grid on any night that's no sharper than its reference.
static Scene any_grid_no_sharper(void) {
  Scene scene = field_a();
  scene.archived.frames = any_depth();
  scene.last.fwhm = between(2.8, 5);
  return scene;
}

// The share of a star's light in a pixel at this distance from it.
static double star_share(double fwhm, double away) {
  double core = fwhm * fwhm / (4 * (cbrt(2) - 1));
  return 2 / (M_PI * core) / pow(1 + away * away / core, 3);
}

// Adds a star that appears or vanishes, and is this many sigma by the noise of the two pictures.
static void add_change_at(Scene *scene, Frame old, Frame new, double x, double y, double sigmas) {
  int side = scene->side;
  double precision = 0;
  for (int at = 0; at < side * side; at++) {
    double share = star_share(scene->last.fwhm, hypot(at % side - x, at / side - y));
    precision += share * share / (pow(old.noise[at], 2) + pow(new.noise[at], 2));
  }
  double flux = sigmas / sqrt(precision);
  bool is_new = between(0, 1) < 0.5;
  add_star(scene, x, y, is_new ? 0 : flux, is_new ? flux : 0);
}

// Adds a star that appears or vanishes, `away` from the host or from its mask if it has one. It's
// 16 sigma by the pictures' noise, which leaves 12 at most once a smooth glow has been fitted.
static void add_faint_change(Scene *scene, Source host, double away) {
  int side = scene->side;
  Frame old = photograph(scene->before, scene->count, side, side, scene->archived, new_seed());
  Frame new = photograph(scene->after, scene->count, side, side, scene->last, new_seed());
  double angle = between(0, 2 * M_PI), masked = 0;
  for (int at = 0; at < side * side; at++) {
    if (fmax(old.pixels[at], new.pixels[at]) < SATURATION) continue;
    double along = (at % side - host.x) * cos(angle) + (at / side - host.y) * sin(angle);
    masked = fmax(masked, along + 7 * (fabs(cos(angle)) + fabs(sin(angle))));
  }

  double x = host.x + (masked + away) * cos(angle), y = host.y + (masked + away) * sin(angle);
  add_change_at(scene, old, new, x, y, 16);
  free_frame(&old);
  free_frame(&new);
}

// Half of the nights are about as sharp as the reference, so that little glow is expected.
static void test_any_steady_galaxy(void) {
  Scene scene = any_grid_no_sharper();
  if (trial.draw % 2) scene.last.fwhm = between(2.6, 3.1);
  add_any_galaxy(&scene, trial.draw % 3 ? 10 : 2);
  check_scene(&scene);
}

static void test_a_faint_change_on_any_galaxy(void) {
  Scene scene = any_grid_no_sharper();
  Source host = add_any_galaxy(&scene, 2 * scene.last.fwhm);
  add_faint_change(&scene, host, between(0, 1.2) * fmin(host.shape.fwhm, 25));
  check_scene(&scene);
}

static void test_a_faint_change_in_any_bright_stars_wings(void) {
  Scene scene = any_grid_no_sharper();
  int n = between(0, A_STARS);
  scene.before[A_BRIGHT].flux = scene.after[A_BRIGHT].flux = 20000;
  scene.before[n].flux = scene.after[n].flux = between(100000, 700000);
  add_faint_change(&scene, scene.after[n], between(10, 20));
  check_scene(&scene);
}

static void test_a_faint_change_in_any_saturated_stars_wings(void) {
  Scene scene = any_grid_no_sharper();
  double flux = log_between(1e6, 3e7), x = between(285, 297), y = between(285, 297);
  add_star(&scene, x, y, flux, flux);
  add_faint_change(&scene, scene.after[A_STARS], between(3, 15));
  check_scene(&scene);
}

// Field A's grid with a saturated star, and a change that's `away` from the nearest masked pixel.
// It's 16 sigma by the pictures' noise, like a faint change.
static Scene change_beside_a_mask(double flux, double away) {
  Scene scene = any_grid_no_sharper();
  double x = between(285, 297), y = between(285, 297), angle = between(0, 2 * M_PI);
  add_star(&scene, x, y, flux, flux);
  int side = scene.side;
  Frame old = photograph(scene.before, scene.count, side, side, scene.archived, new_seed());
  Frame new = photograph(scene.after, scene.count, side, side, scene.last, new_seed());
  for (double nearest = 0; nearest < away;) {
    x += 0.1 * cos(angle);
    y += 0.1 * sin(angle);
    nearest = INFINITY;
    for (int v = 260; v < 322; v++) {
      for (int u = 260; u < 322; u++) {
        if (fmax(old.pixels[v * side + u], new.pixels[v * side + u]) < SATURATION) continue;
        nearest = fmin(nearest, hypot(fmax(fabs(u - x) - 7, 0), fmax(fabs(v - y) - 7, 0)));
      }
    }
  }
  add_change_at(&scene, old, new, x, y, 16);
  free_frame(&old);
  free_frame(&new);
  return scene;
}

// Whether the scene's last star, which has changed, is listed within 2.5 pixels of its place.
static bool is_last_listed(const Scene *scene) {
  Result result = subtract(scene);
  if (!is_ok(result)) return false;
  Source before = scene->before[scene->count - 1], after = scene->after[scene->count - 1];
  bool is_listed = false;
  for (size_t i = 0; i < result.ok.spots.size; i++) {
    skydiff_Spot spot = result.ok.spots.data[i];
    is_listed |= distance(spot, after) <= 2.5 && spot.flux * (after.flux - before.flux) > 0;
  }
  drop_result(result);
  return is_listed;
}

static void test_a_faint_change_ten_pixels_from_any_mask(void) {
  Scene scene =
      change_beside_a_mask(log_between(1.2e6, 3e8), trial.draw % 2 ? 10 : between(10, 20));
  CHECK(is_last_listed(&scene), "it isn't listed");
}

// Nothing is promised this near, but the rate mustn't fall.
static void test_a_faint_change_nearer_to_any_mask(void) {
  Scene scene = change_beside_a_mask(log_between(1.2e6, 3e7), between(3, 10));
  static int misses;  // Over all of the draws.
  misses += !is_last_listed(&scene);
  CHECK(misses <= 1 + trial.draw / 30, "%d have been missed", misses);
}

// These outshine the most glow that the galaxy might leave, some of them only just.
static void test_a_bright_supernova_is_highly_significant(void) {
  Scene scene = field_g(3.8);
  add_star(&scene, 303, 291, 0, 12000 + 3000 * trial.draw);
  Result result = subtract(&scene);
  bool is_listed = is_accepted(result) && result.ok.spots.size > 0;
  CHECK(is_listed && result.ok.spots.data[0].significance > 15, "it's under 15 sigma");
  check_spots(&scene, result);
}

static void test_two_supernovae_on_one_galaxy(void) {
  Scene scene = field_g(5);
  add_star(&scene, 299, 291, 0, trial.draw % 2 ? 12000 : 100000);
  check_with_star(scene, 289, 283, 0, 12000);
}

// Each of these stands well clear of the noise.
static void test_a_core_still_has_to_pass_the_tolerance(void) {
  Scene steady = field_a();
  steady.last.fwhm = trial.draw % 2 ? 5 : 3.8;
  add_galaxy(&steady, 291, 291, 1e6, (Shape){.fwhm = 4});
  Scene scene = steady;
  if (trial.draw % 3 == 0) scene.after[A_BRIGHT].flux *= 1.03;
  if (trial.draw % 3 == 1) scene.after[A_BRIGHT].x += 0.1;
  if (trial.draw % 3 == 2) add_star(&scene, 291, 291, 0, 15000);
  check_spots(&steady, subtract(&scene));
}

// The first star's change is either too small to list, or mostly under the mask at the edge.
static void test_a_steady_star_beside_an_unlisted_variable(void) {
  Scene scene = field_a();
  scene.last.fwhm = between(3.8, 5);
  bool is_masked = trial.draw % 2;
  double x = between(100, 400), y = is_masked ? between(3, 6) : 291, flux = between(2e5, 6e5);
  add_star(&scene, x, y, 6e5, is_masked ? 4e5 : 5.82e5);
  add_star(&scene, x + between(-5, 5), y + between(8, 12), flux, flux);
  Result result = subtract(&scene);
  if (!is_ok(result)) return;
  for (size_t i = 0; i < result.ok.spots.size; i++) {
    CHECK(distance(result.ok.spots.data[i], scene.after[A_STARS + 1]) > 3, "it's listed");
  }
  drop_result(result);
}

// New light that's neither a star nor smooth bends the glow's fit, which leaves dips beside it.
static void test_nothing_fades_beside_a_comet_or_a_saturated_nova(void) {
  Scene scene = field_a();
  scene.last.fwhm = between(3.8, 5);
  add_star(&scene, 291, 291, 0, trial.draw % 2 ? 3e5 : 1e7);
  if (trial.draw % 2) scene.after[A_STARS].shape.fwhm = 10;
  Result result = subtract(&scene);
  if (!is_ok(result)) return;
  for (size_t i = 0; i < result.ok.spots.size; i++) {
    skydiff_Spot spot = result.ok.spots.data[i];
    CHECK(spot.flux > 0 || spot.significance < 6, "a dip of %.1f sigma", spot.significance);
  }
  drop_result(result);
}

static void test_a_faint_change_near_bright_light_with_any_star_radius(void) {
  Scene scene = any_grid_no_sharper();
  scene.star_radius = between(2, 11);
  if (trial.draw % 2) {
    Source host = add_any_galaxy(&scene, 2 * scene.last.fwhm);
    add_faint_change(&scene, host, between(0, 1.2) * fmin(host.shape.fwhm, 25));
  } else {
    double flux = log_between(1e6, 3e7);
    add_star(&scene, between(285, 297), between(285, 297), flux, flux);
    add_faint_change(&scene, scene.after[A_STARS], between(3, 15));
  }
  check_scene(&scene);
}

static void test_a_saturated_star_on_a_stretched_night(void) {
  Scene scene = field_a();
  scene.last.fwhm = trial.draw % 2 ? 4.6 : 4.6 * sqrt(1.2);
  scene.last.stretch = 0.2;
  scene.last.angle = trial.draw / 2 % 2 ? M_PI / 4 : -M_PI / 4;
  add_star(&scene, between(290, 292), between(290, 292), 3e7, 3e7);
  check_saturated_star(&scene);
}

static void test_any_bright_star_on_any_stretched_night(void) {
  Scene scene = any_grid_no_sharper();
  scene.last.stretch = between(0.15, MAX_STRETCH);
  double flux = log_between(5e5, 3e8);
  add_star(&scene, between(290, 292), between(290, 292), flux, flux);
  check_scene(&scene);
}

// In half of the draws, the reference's stars have the same shape.
static void test_any_bright_star_on_a_badly_stretched_night(void) {
  Scene scene = any_grid_no_sharper();
  scene.last.stretch = between(MAX_STRETCH, 1.5);
  if (trial.draw % 2) {
    scene.archived.stretch = scene.last.stretch;
    scene.archived.angle = scene.last.angle;
  }
  double flux = log_between(5e5, 3e8);
  add_star(&scene, between(290, 292), between(290, 292), flux, flux);
  Result result = subtract(&scene);
  bool is_refused = is_refused_as(result, skydiff_Refusal_too_stretched);
  if (!is_refused || scene.last.stretch < 0.4) check_spots(&scene, result);
}

int main(int argc, char **argv) {
  read_arguments(argc, argv);
  RUN(test_a_saturated_star, 10);
  RUN(test_a_new_star_near_a_saturated_one, 3);
  RUN(test_the_sky_around_any_brilliant_star, 30);
  RUN_SOME(test_the_far_wings_of_any_brilliant_star, 80);
  RUN(test_a_steady_galaxy, 18);
  RUN(test_a_supernova, 4);
  RUN(test_a_new_star_in_the_brightest_ones_wings, 4);
  RUN_SOME(test_any_steady_galaxy, 40);
  RUN_SOME(test_a_faint_change_on_any_galaxy, 40);
  RUN_SOME(test_a_faint_change_in_any_bright_stars_wings, 30);
  RUN_SOME(test_a_faint_change_in_any_saturated_stars_wings, 30);
  RUN_SOME(test_a_faint_change_ten_pixels_from_any_mask, 30);
  RUN_SOME(test_a_faint_change_nearer_to_any_mask, 30);
  RUN(test_a_bright_supernova_is_highly_significant, 4);
  RUN(test_two_supernovae_on_one_galaxy, 4);
  RUN(test_a_core_still_has_to_pass_the_tolerance, 12);
  RUN_SOME(test_a_steady_star_beside_an_unlisted_variable, 24);
  RUN(test_nothing_fades_beside_a_comet_or_a_saturated_nova, 8);
  RUN_SOME(test_a_faint_change_near_bright_light_with_any_star_radius, 30);
  RUN_SOME(test_a_saturated_star_on_a_stretched_night, 60);
  RUN_STRETCHED(test_any_bright_star_on_any_stretched_night, 60);
  RUN_STRETCHED(test_any_bright_star_on_a_badly_stretched_night, 60);
  RUN_STRETCHED(test_the_sky_around_any_brilliant_star, 20);
  RUN_STRETCHED(test_a_supernova, 5);
  RUN_STRETCHED(test_any_steady_galaxy, 20);
  RUN_STRETCHED(test_a_faint_change_on_any_galaxy, 20);
  RUN_STRETCHED(test_a_faint_change_in_any_bright_stars_wings, 20);
  RUN_STRETCHED(test_a_faint_change_in_any_saturated_stars_wings, 20);
  RUN_STRETCHED(test_a_faint_change_ten_pixels_from_any_mask, 20);
  return has_any_failed();
}
