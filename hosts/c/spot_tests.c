// Tests that what has changed is listed, and nothing else, in fields of stars with realistic wings.
#include <math.h>
#include <string.h>

#include "trial.h"

static Scene field_g(double last_fwhm) {
  Scene scene = field_a();
  scene.last.fwhm = last_fwhm;
  add_galaxy(&scene, 291, 291, 1e6, (Shape){.fwhm = 15});
  return scene;
}

static Scene field_a_with_a_saturated_star(void) {
  Scene scene = field_a();
  scene.last.fwhm = 5;
  add_star(&scene, 291, 291, 3e7, 3e7);
  return scene;
}

// Checks field A with one more star, which is saturated.
static void check_saturated_star(const Scene *scene) {
  Result result = subtract(scene);
  static int near;  // Over all of the draws.
  for (size_t i = 0; is_accepted(result) && i < result.ok.spots.size; i++) {
    near += distance(result.ok.spots.data[i], scene->after[A_STARS]) <= 70;
  }
  CHECK(near <= 2, "%d spots near the star so far", near);
  check_spots(scene, result);
}

static void test_a_saturated_star(void) {
  Scene scene = field_a_with_a_saturated_star();
  check_saturated_star(&scene);
}

static void test_a_new_star_near_a_saturated_one(void) {
  Scene scene = field_a_with_a_saturated_star();
  add_star(&scene, 341, 291, 0, 5000);
  check_scene(&scene);
}

// The brilliant star may lie just outside the field.
static void test_the_sky_around_any_brilliant_star(void) {
  Scene scene = field_a();
  scene.last.fwhm = between(3, 5);
  scene.last.sky_slope = between(-0.2, 0.2);
  double flux = log_between(1e7, 5e8), x, y, nova_x, nova_y;
  do {
    double angle = between(0, 2 * M_PI), away = between(50, 70);
    x = between(-15, scene.side + 15);
    y = between(-15, scene.side + 15);
    nova_x = x + away * cos(angle);
    nova_y = y + away * sin(angle);
  } while (!is_open_sky(&scene, nova_x, nova_y));
  add_star(&scene, x, y, flux, flux);
  add_star(&scene, nova_x, nova_y, 0, 5000);
  check_scene(&scene);
}

// Noise gives a spot in these wings in about one draw of 300.
static void test_the_far_wings_of_any_brilliant_star(void) {
  Scene scene = field_a();
  scene.last.fwhm = between(4, 5);
  double flux = log_between(2e8, 5e8);
  add_star(&scene, between(285, 297), between(285, 297), flux, flux);
  Result result = subtract(&scene);
  static int near;  // Over all of the draws.
  for (size_t i = 0; is_accepted(result) && i < result.ok.spots.size; i++) {
    near += distance(result.ok.spots.data[i], scene.after[A_STARS]) <= 55;
  }
  CHECK(near <= 2, "%d spots in the star's wings so far", near);
  check_spots(&scene, result);
}

static void test_the_sky_in_any_crowd(void) {
  Scene scene = scattered_field(between(1000, 2000));
  scene.last.fwhm = between(4.2, 4.9);
  check_scene(&scene);
}

static void test_a_sky_that_rises_and_falls(void) {
  Scene scene = field_a();
  scene.last.wave = 100;
  scene.last.wavelength = 200;
  scene.last.wave_angle = 0.6;
  check_scene(&scene);
}

// Scattered light is smooth, but what's left of it is steepest at the edges of the field and of a
// mask. The sky may climb by up to a seventh of its noise with each pixel.
static void test_any_smooth_sky(void) {
  Scene scene = field_a();
  scene.last.fwhm = between(3, 5);
  scene.last.wavelength = between(130, 400);
  scene.last.wave = between(0.2, 0.5) * scene.last.wavelength;
  scene.last.wave_angle = between(0, 2 * M_PI);
  add_star(&scene, 151, 361, 3e6, 3e6);
  add_star(&scene, 291, 291, 0, 8000);
  double flux = check_scene(&scene);
  CHECK(5500 < flux && flux < 9500, "a new star of 8000 is listed as %.0f", flux);
}

static void test_no_change(void) {
  Scene scene = field_a();
  check_scene(&scene);
}

static void check_a_bright_change(double change, double low, double high) {
  Scene scene = field_a();
  scene.after[A_BRIGHT].flux += change;
  double flux = check_scene(&scene);
  CHECK(low < flux && flux < high, "a change of %.0f is listed as %.0f", change, flux);
}

static void test_the_brightest_star_changes(void) {
  check_a_bright_change(125000, 85000, 140000);
  check_a_bright_change(-100000, -115000, -60000);
  check_a_bright_change(50000, 0, INFINITY);
}

static void draw_weather(Night *night) {
  night->transparency = between(0.7, 1);
  night->drift = between(0, 1) < 0.5 ? 0 : between(0, 0.15);
  night->cloud = between(0, 1) < 0.5 ? 0 : between(0, 0.25);
}

// Changes a star by a tenth or more. One that might saturate can only fade.
static void vary(Scene *scene, int n) {
  double change = log_between(0.1, 0.45);
  double peak = 0.7 * scene->after[n].flux * (1 + change) / pow(scene->last.fwhm, 2);
  scene->after[n].flux *= peak < SATURATION && between(0, 1) < 0.5 ? 1 + change : 1 - change;
}

// Field A's grid, with one to three bright stars anywhere in it, most of which change.
static Scene grid_with_variables(Night archived, Night last) {
  Scene scene = field_a();
  scene.archived = archived;
  scene.last = last;
  double faint = between(15000, 40000), brightest = 85000 * pow(fmin(archived.fwhm, last.fwhm), 2);
  for (int n = 0; n < A_STARS; n++) scene.before[n].flux = scene.after[n].flux = faint;
  for (int count = between(1, 4); count > 0; count--) {
    int n = between(0, A_STARS);
    scene.before[n].flux = scene.after[n].flux = between(0.3, 1) * brightest;
    if (between(0, 1) < 0.75) vary(&scene, n);
  }
  return scene;
}

// Whether two stars that are side by side in field A's grid have changed in the same way.
static bool have_neighbors_changed_together(const Scene *scene) {
  for (int n = 0; n < A_STARS; n++) {
    for (int other = 0; other < n; other++) {
      Source a = scene->after[n], b = scene->after[other];
      double product = (a.flux - scene->before[n].flux) * (b.flux - scene->before[other].flux);
      if (product > 0 && hypot(a.x - b.x, a.y - b.y) <= 70) return true;
    }
  }
  return false;
}

static void test_bright_stars_change_anywhere(void) {
  Night last = night(between(3.4, 4.3), 1);
  draw_weather(&last);
  Scene scene = grid_with_variables(night(2.8, 9), last);
  Result result = subtract(&scene);
  static int refusals;  // Over all of the draws. README.md allows about one field in a hundred.
  if (is_cloudy(result) && have_neighbors_changed_together(&scene) && ++refusals <= 1) return;
  check_spots(&scene, result);
}

// The brightest of the fitted stars that are fainter than `limit`.
static int brightest_fitted(const Scene *scene, skydiff_Report report, double limit) {
  int best = -1;
  for (int n = 0; n < scene->count; n++) {
    Source star = scene->before[n];
    if (star.flux >= limit || (best >= 0 && star.flux < scene->before[best].flux)) continue;
    for (size_t i = 0; i < report.stars.size; i++) {
      if (hypot(report.stars.data[i].x - star.x, report.stars.data[i].y - star.y) < 1) best = n;
    }
  }
  return best;
}

static void test_a_fitted_star_changes_in_any_field(void) {
  Scene scene = scattered_field(300);
  draw_weather(&scene.last);
  Result steady = subtract(&scene);
  int n = -1;
  for (int rank = 0; is_accepted(steady) && rank <= trial.draw % 3; rank++) {
    n = brightest_fitted(&scene, steady.ok, rank == 0 ? INFINITY : scene.before[n].flux);
  }
  check_spots(&scene, steady);
  if (n < 0) return;
  vary(&scene, n);
  check_scene(&scene);
}

static bool is_too_sharp(Result result) { return is_refused_as(result, skydiff_Refusal_too_sharp); }

static void test_a_much_sharper_night(void) {
  Scene scene = trial.draw % 2 ? field_b(3.5, 2.5) : field_b(3, 2);
  Result result = subtract(&scene);
  if (!is_too_sharp(result)) check_spots(&scene, result);
}

static void test_a_slightly_sharper_night(void) {
  Scene scene = field_b(3, 2.7);
  add_star(&scene, 512, 512, 0, 5000);
  check_scene(&scene);
}

// A night may be refused only if it's more than slightly sharper.
static void check_unless_too_sharp(const Scene *scene) {
  Result result = subtract(scene);
  if (is_too_sharp(result) && scene->last.fwhm < 0.85 * scene->archived.fwhm) return;
  check_spots(scene, result);
}

static void test_steady_stars_on_any_sharp_night(void) {
  Scene scene = trial.draw % 8 ? scattered_field(300) : field_b(0, 0);
  scene.archived = night(between(2.2, 4), any_depth());
  scene.last = night(scene.archived.fwhm * between(0.6, 1.1), any_depth());
  draw_weather(&scene.last);
  check_unless_too_sharp(&scene);
}

static void test_bright_stars_change_on_any_sharp_night(void) {
  Night archived = night(between(2.5, 4), any_depth());
  Night last = night(archived.fwhm * between(0.7, 1.1), any_depth());
  draw_weather(&last);
  Scene scene = grid_with_variables(archived, last);
  check_unless_too_sharp(&scene);
}

static void test_a_new_star_beside_the_brightest(void) {
  Scene scene = field_a();
  add_star(&scene, 121, 116, 0, 25000);
  check_scene(&scene);
}

static void test_a_new_star_beside_any_bright_one(void) {
  Scene scene = field_a();
  scene.last.fwhm = between(2.8, 3.8);
  int n = between(0, A_STARS);
  scene.before[A_BRIGHT].flux = scene.after[A_BRIGHT].flux = 20000;
  scene.before[n].flux = scene.after[n].flux = between(200000, 650000);

  Source star = scene.after[n];
  double angle = between(0, 2 * M_PI), away = between(3, 6);
  add_star(&scene, star.x + away * cos(angle), star.y + away * sin(angle), 0,
           between(0.06, 0.1) * star.flux);
  check_scene(&scene);
}

static void test_a_steady_galaxy(void) {
  double widths[] = {15, 4, 25}, fluxes[] = {1e6, 3e5, 3e6};
  Scene scene = field_a();
  scene.last.fwhm = trial.draw % 2 ? 5 : 3.8;
  add_galaxy(&scene, 291, 291, fluxes[trial.draw % 3], (Shape){.fwhm = widths[trial.draw % 3]});
  check_scene(&scene);
}

// Field A, with all but `stars` of its sources made galaxies from `low` to `high` pixels wide.
static Scene field_of_galaxies(int stars, double low, double high) {
  Scene scene = field_a();
  for (int i = stars; i < A_STARS; i++) {
    int n = 19 * i % A_STARS;  // This scatters the stars over the grid.
    scene.before[n].flux = log_between(6e4, 3e5);
    scene.before[n].shape = (Shape){.fwhm = between(low, high), .flattening = between(0, 0.2),
                                    .angle = between(0, M_PI)};
    scene.after[n] = scene.before[n];
  }
  return scene;
}

static bool has_too_few_stars(Result result, int most) {
  return is_refused_as(result, skydiff_Refusal_too_few_stars) &&
         result.failed.too_few_stars <= most;
}

static void test_a_few_stars_among_many_galaxies(void) {
  Scene scene = field_of_galaxies(10, 6, 6);
  CHECK(has_too_few_stars(subtract(&scene), 10), "the galaxies counted as stars");
}

// Just the stars are fitted, counted and measured, however many galaxies there are.
static void test_any_share_of_galaxies(void) {
  int stars = trial.draw % 2 ? between(4, 20) : between(22, 30);
  Scene scene = field_of_galaxies(stars, 5, between(5, 9));
  scene.last.fwhm = between(3, 4.6);
  add_star(&scene, 291, 291, 0, 10000);
  Result result = subtract(&scene);
  if (stars < 20) {
    CHECK(has_too_few_stars(result, stars), "%d stars weren't too few", stars);
    return;
  }

  if (is_accepted(result)) {
    CHECK(result.ok.stars.size <= (size_t)stars, "a galaxy was fitted");
    CHECK(result.ok.fwhm < 1.15 * scene.last.fwhm, "the FWHM is %.1f", result.ok.fwhm);
  }
  check_spots(&scene, result);
}

static double check_with_star(Scene scene, double x, double y, double before, double after) {
  add_star(&scene, x, y, before, after);
  return check_scene(&scene);
}

static void test_a_supernova(void) {
  double gained = check_with_star(field_g(5), 303, 291, 0, 15000);
  CHECK(10000 < gained && gained < 18000, "a new star of 15000 is listed as %.0f", gained);
  double lost = -check_with_star(field_g(5), 303, 291, 15000, 0);
  CHECK(10000 < lost && lost < 18000, "a vanished star of 15000 is listed as %.0f", lost);
  check_with_star(field_g(5), 291, 291, 0, 30000);
  check_with_star(field_g(3.8), 303, 291, 0, 8000);
}

static void test_a_new_star_in_the_brightest_ones_wings(void) {
  Scene scene = field_a();
  scene.last.fwhm = 5;
  check_with_star(scene, 128, 116, 0, 15000);
}

// Field A's grid on any night that's no sharper than its reference.
static Scene any_grid_no_sharper(void) {
  Scene scene = field_a();
  scene.archived.frames = any_depth();
  scene.last.fwhm = between(2.8, 5);
  return scene;
}

// The share of a star's light in a pixel at this distance from it.
static double star_share(double fwhm, double away) {
  double core = fwhm * fwhm / (4 * (cbrt(2) - 1));
  return 2 / (M_PI * core) / pow(1 + away * away / core, 3);
}

// Adds a star that appears or vanishes, and is this many sigma by the noise of the two pictures.
static void add_change_at(Scene *scene, Frame old, Frame new, double x, double y, double sigmas) {
  int side = scene->side;
  double precision = 0;
  for (int at = 0; at < side * side; at++) {
    double share = star_share(scene->last.fwhm, hypot(at % side - x, at / side - y));
    precision += share * share / (pow(old.noise[at], 2) + pow(new.noise[at], 2));
  }
  double flux = sigmas / sqrt(precision);
  bool is_new = between(0, 1) < 0.5;
  add_star(scene, x, y, is_new ? 0 : flux, is_new ? flux : 0);
}

// Adds a star that appears or vanishes, `away` from the host or from its mask if it has one. It's
// 16 sigma by the pictures' noise, which leaves 12 at most once a smooth glow has been fitted.
static void add_faint_change(Scene *scene, Source host, double away) {
  int side = scene->side;
  Frame old = photograph(scene->before, scene->count, side, side, scene->archived, new_seed());
  Frame new = photograph(scene->after, scene->count, side, side, scene->last, new_seed());
  double angle = between(0, 2 * M_PI), masked = 0;
  for (int at = 0; at < side * side; at++) {
    if (fmax(old.pixels[at], new.pixels[at]) < SATURATION) continue;
    double along = (at % side - host.x) * cos(angle) + (at / side - host.y) * sin(angle);
    masked = fmax(masked, along + 7 * (fabs(cos(angle)) + fabs(sin(angle))));
  }

  double x = host.x + (masked + away) * cos(angle), y = host.y + (masked + away) * sin(angle);
  add_change_at(scene, old, new, x, y, 16);
  free_frame(&old);
  free_frame(&new);
}

// Half of the nights are about as sharp as the reference, so that little glow is expected.
static void test_any_steady_galaxy(void) {
  Scene scene = any_grid_no_sharper();
  if (trial.draw % 2) scene.last.fwhm = between(2.6, 3.1);
  add_any_galaxy(&scene, trial.draw % 3 ? 10 : 2);
  check_scene(&scene);
}

static void test_a_faint_change_on_any_galaxy(void) {
  Scene scene = any_grid_no_sharper();
  Source host = add_any_galaxy(&scene, 2 * scene.last.fwhm);
  add_faint_change(&scene, host, between(0, 1.2) * fmin(host.shape.fwhm, 25));
  check_scene(&scene);
}

static void test_a_faint_change_in_any_bright_stars_wings(void) {
  Scene scene = any_grid_no_sharper();
  int n = between(0, A_STARS);
  scene.before[A_BRIGHT].flux = scene.after[A_BRIGHT].flux = 20000;
  scene.before[n].flux = scene.after[n].flux = between(100000, 700000);
  add_faint_change(&scene, scene.after[n], between(10, 20));
  check_scene(&scene);
}

static void test_a_faint_change_in_any_saturated_stars_wings(void) {
  Scene scene = any_grid_no_sharper();
  double flux = log_between(1e6, 3e7), x = between(285, 297), y = between(285, 297);
  add_star(&scene, x, y, flux, flux);
  add_faint_change(&scene, scene.after[A_STARS], between(3, 15));
  check_scene(&scene);
}

// Field A's grid with a saturated star, and a change that's `away` from the nearest masked pixel.
// It's 16 sigma by the pictures' noise, like a faint change.
static Scene change_beside_a_mask(double flux, double away) {
  Scene scene = any_grid_no_sharper();
  double x = between(285, 297), y = between(285, 297), angle = between(0, 2 * M_PI);
  add_star(&scene, x, y, flux, flux);
  int side = scene.side;
  Frame old = photograph(scene.before, scene.count, side, side, scene.archived, new_seed());
  Frame new = photograph(scene.after, scene.count, side, side, scene.last, new_seed());
  for (double nearest = 0; nearest < away;) {
    x += 0.1 * cos(angle);
    y += 0.1 * sin(angle);
    nearest = INFINITY;
    for (int v = 260; v < 322; v++) {
      for (int u = 260; u < 322; u++) {
        if (fmax(old.pixels[v * side + u], new.pixels[v * side + u]) < SATURATION) continue;
        nearest = fmin(nearest, hypot(fmax(fabs(u - x) - 7, 0), fmax(fabs(v - y) - 7, 0)));
      }
    }
  }
  add_change_at(&scene, old, new, x, y, 16);
  free_frame(&old);
  free_frame(&new);
  return scene;
}

// Whether the scene's last star, which has changed, is listed within 2.5 pixels of its place.
static bool is_last_listed(const Scene *scene) {
  Result result = subtract(scene);
  if (!is_ok(result)) return false;
  Source before = scene->before[scene->count - 1], after = scene->after[scene->count - 1];
  bool is_listed = false;
  for (size_t i = 0; i < result.ok.spots.size; i++) {
    skydiff_Spot spot = result.ok.spots.data[i];
    is_listed |= distance(spot, after) <= 2.5 && spot.flux * (after.flux - before.flux) > 0;
  }
  drop_result(result);
  return is_listed;
}

static void test_a_faint_change_ten_pixels_from_any_mask(void) {
  Scene scene = change_beside_a_mask(log_between(1.2e6, 3e8), trial.draw % 2 ? 10 : between(10, 20));
  CHECK(is_last_listed(&scene), "it isn't listed");
}

// Nothing is promised this near, but the rate mustn't fall.
static void test_a_faint_change_nearer_to_any_mask(void) {
  Scene scene = change_beside_a_mask(log_between(1.2e6, 3e7), between(3, 10));
  static int misses;  // Over all of the draws.
  misses += !is_last_listed(&scene);
  CHECK(misses <= 1 + trial.draw / 30, "%d have been missed", misses);
}

// These outshine the most glow that the galaxy might leave, some of them only just.
static void test_a_bright_supernova_is_highly_significant(void) {
  Scene scene = field_g(3.8);
  add_star(&scene, 303, 291, 0, 12000 + 3000 * trial.draw);
  Result result = subtract(&scene);
  bool is_listed = is_accepted(result) && result.ok.spots.size > 0;
  CHECK(is_listed && result.ok.spots.data[0].significance > 15, "it's under 15 sigma");
  check_spots(&scene, result);
}

static void test_two_supernovae_on_one_galaxy(void) {
  Scene scene = field_g(5);
  add_star(&scene, 299, 291, 0, trial.draw % 2 ? 12000 : 100000);
  check_with_star(scene, 289, 283, 0, 12000);
}

// Each of these stands well clear of the noise.
static void test_a_core_still_has_to_pass_the_tolerance(void) {
  Scene steady = field_a();
  steady.last.fwhm = trial.draw % 2 ? 5 : 3.8;
  add_galaxy(&steady, 291, 291, 1e6, (Shape){.fwhm = 4});
  Scene scene = steady;
  if (trial.draw % 3 == 0) scene.after[A_BRIGHT].flux *= 1.03;
  if (trial.draw % 3 == 1) scene.after[A_BRIGHT].x += 0.1;
  if (trial.draw % 3 == 2) add_star(&scene, 291, 291, 0, 15000);
  check_spots(&steady, subtract(&scene));
}

// The first star's change is either too small to list, or mostly under the mask at the edge.
static void test_a_steady_star_beside_an_unlisted_variable(void) {
  Scene scene = field_a();
  scene.last.fwhm = between(3.8, 5);
  bool is_masked = trial.draw % 2;
  double x = between(100, 400), y = is_masked ? between(3, 6) : 291, flux = between(2e5, 6e5);
  add_star(&scene, x, y, 6e5, is_masked ? 4e5 : 5.82e5);
  add_star(&scene, x + between(-5, 5), y + between(8, 12), flux, flux);
  Result result = subtract(&scene);
  if (!is_ok(result)) return;
  for (size_t i = 0; i < result.ok.spots.size; i++) {
    CHECK(distance(result.ok.spots.data[i], scene.after[A_STARS + 1]) > 3, "it's listed");
  }
  drop_result(result);
}

// New light that's neither a star nor smooth bends the glow's fit, which leaves dips beside it.
static void test_nothing_fades_beside_a_comet_or_a_saturated_nova(void) {
  Scene scene = field_a();
  scene.last.fwhm = between(3.8, 5);
  add_star(&scene, 291, 291, 0, trial.draw % 2 ? 3e5 : 1e7);
  if (trial.draw % 2) scene.after[A_STARS].shape.fwhm = 10;
  Result result = subtract(&scene);
  if (!is_ok(result)) return;
  for (size_t i = 0; i < result.ok.spots.size; i++) {
    skydiff_Spot spot = result.ok.spots.data[i];
    CHECK(spot.flux > 0 || spot.significance < 6, "a dip of %.1f sigma", spot.significance);
  }
  drop_result(result);
}

static void check_unless_cloudy(const Scene *cloudy) {
  Result result = subtract(cloudy);
  if (is_cloudy(result)) return;
  Scene steady = *cloudy;
  memcpy(steady.after, steady.before, sizeof steady.after);
  check_spots(&steady, result);
}

static void test_a_patch_of_cloud(void) {
  Scene scene = field_b(2.8, 3.8);
  add_cloud(&scene, 400, 600, trial.draw % 2 ? 200 : 100, 0.3);
  check_unless_cloudy(&scene);
}

// Checks the scene under cloud that thickens evenly from left to right.
static void check_under_even_cloud(const Scene *scene, double depth) {
  Scene cloudy = *scene;
  for (int n = 0; n < cloudy.count; n++) {
    Source *star = &cloudy.after[n];
    if (cloudy.before[n].flux > 0) star->flux *= 1 - depth * star->x / cloudy.side;
  }
  check_spots(scene, subtract(&cloudy));
}

static void test_even_cloud(void) {
  Scene scene = field_b(2.8, 3.8);
  add_star(&scene, 512, 512, 0, 5000);
  check_under_even_cloud(&scene, 0.3);
}

static void test_every_bright_star_changes(void) {
  Scene scene = field_b(2.8, 3.8);
  for (int n = 0; n < scene.count; n++) {
    if (scene.after[n].flux == 300000) scene.after[n].flux *= 1.2;
  }
  check_scene(&scene);
}

static void test_any_patch_of_cloud(void) {
  Scene clear = trial.draw % 3 ? scattered_field(300) : field_b(2.8, 0);
  clear.last.fwhm = between(3, 4.5);
  for (;;) {
    Scene scene = clear;
    double x = between(0, scene.side), y = between(0, scene.side), size = log_between(30, 250);
    if (add_cloud(&scene, x, y, size, between(0.1, 0.6)) < 10) continue;
    check_unless_cloudy(&scene);
    return;
  }
}

// The star in the corner is too near the edge to be fitted.
static void test_a_wide_cloud_and_a_star_in_the_corner(void) {
  Scene scene = field_a();
  add_star(&scene, 500, 500, 300000, 300000);
  add_cloud(&scene, 400, 380, 180, 0.25);
  check_unless_cloudy(&scene);
}

// The kernel follows most of such a cloud, and does worst beyond the fitted stars.
static void test_any_wide_cloud_and_stars_at_the_edge(void) {
  Scene scene = field_a();
  scene.last.fwhm = between(3, 4.5);
  for (int corner = 0; corner < 4; corner++) {
    double flux = log_between(3e4, 3e5);
    add_star(&scene, corner % 2 ? 500 : 11, corner / 2 ? 500 : 11, flux, flux);
  }
  add_cloud(&scene, between(50, 460), between(50, 460), between(140, 250), between(0.2, 0.4));
  check_unless_cloudy(&scene);
}

// Among so few stars, cloud can look just like a handful of variables. README.md gives the limit.
static void test_any_cloud_over_a_sparse_field(void) {
  Scene scene = field_a();
  scene.last.fwhm = between(3, 4.5);
  double x = between(0, scene.side), y = between(0, scene.side), size = log_between(30, 250);
  add_cloud(&scene, x, y, size, between(0.1, 0.6));
  Result result = subtract(&scene);
  if (is_cloudy(result)) return;
  if (!is_ok(result)) return;
  skydiff_Report report = result.ok;
  CHECK(report.spots.size <= 4 || report.spots.data[4].significance < 6, "five stars are listed");
  skydiff_drop_Report(&report);
}

// The stars under this one are too faint to be picked for the fit.
static void test_a_thick_cloud_with_a_sharp_edge(void) {
  Scene scene = field_b(2.8, 3.8);
  double x = between(100, 900), y = between(100, 900), clearness = between(0, 0.5);
  for (int n = 0; n < scene.count; n++) {
    if (hypot(scene.after[n].x - x, scene.after[n].y - y) < 100) scene.after[n].flux *= clearness;
  }
  check_unless_cloudy(&scene);
}

// Up to a quarter of the stars change, and in half of the draws they all fade.
static void test_any_scattered_variables(void) {
  Scene scene = trial.draw % 3 ? field_a() : field_b(2.8, 3.8);
  double share = between(0.05, 0.25);
  for (int n = 0; n < scene.count; n++) {
    if (between(0, 1) > share) continue;
    double change = between(0.35, 0.5);
    scene.after[n].flux *= trial.draw % 2 && between(0, 1) < 0.5 ? 1 + change : 1 - change;
  }
  check_under_even_cloud(&scene, between(0, 0.3));
}

static void test_a_variable_under_cloud_that_is_within_the_tolerance(void) {
  Scene scene = field_b(2.8, 3.8);
  for (int n = 0; n < scene.count; n++) scene.before[n].flux = scene.after[n].flux = 300000;
  int n = between(0, scene.count);
  scene.after[n].flux *= 0.8;
  Scene cloudy = scene;
  add_cloud(&cloudy, scene.after[n].x, scene.after[n].y, between(80, 200), 0.025);
  check_spots(&scene, subtract(&cloudy));
}

static bool is_clear_of_brighter(const Scene *scene, Source star) {
  for (int n = 0; n < scene->count; n++) {
    Source other = scene->after[n];
    if (other.flux > star.flux && hypot(other.x - star.x, other.y - star.y) < 35) return false;
  }
  return true;
}

// Whether the star is outside the smallest convex outline that holds all of the fitted ones. If so,
// they all lie to one side of the line from it to one of them.
static bool is_beyond(skydiff_Report report, Source star) {
  bool is_outside = false;
  for (size_t i = 0; i < report.stars.size; i++) {
    double dx = report.stars.data[i].x - star.x, dy = report.stars.data[i].y - star.y;
    if (hypot(dx, dy) < 2) return false;
    bool is_edge = true;
    for (size_t j = 0; j < report.stars.size; j++) {
      skydiff_Star other = report.stars.data[j];
      is_edge &= j == i || dx * (other.y - star.y) > dy * (other.x - star.x);
    }
    is_outside |= is_edge;
  }
  return is_outside;
}

// Checks that no steady star which rule 9 covers leaves a pixel, within 10 of it, beyond five times
// its noise plus a fraction of the star's peak: `beyond` if it's beyond the fitted stars, and else
// `among`. That part counts as at least `floor` times the noise, which is 1 in the rule.
static void check_rings_by_place(const Scene *scene, double among, double beyond, double floor) {
  Frame out = new_frame(scene->side, scene->side);
  Result result = subtract_into(out, scene);
  double brightest =
      is_accepted(result) ? scene->after[brightest_fitted(scene, result.ok, INFINITY)].flux : 0;
  for (int n = 0; n < scene->count; n++) {
    Source star = scene->after[n];
    if (star.flux > brightest || !is_clear_of_brighter(scene, star)) continue;
    double peak = star_peak(star, scene->side, scene->side, scene->last), worst = 0;
    for (int y = fmax(star.y - 10, 0); y <= star.y + 10 && y < scene->side; y++) {
      for (int x = fmax(star.x - 10, 0); x <= star.x + 10 && x < scene->side; x++) {
        double noise = out.noise[y * scene->side + x];
        double excess = fabs(out.pixels[y * scene->side + x]) - 5 * noise;
        if (hypot(x - star.x, y - star.y) <= 10 && excess > floor * noise) {
          worst = fmax(worst, excess / peak);
        }
      }
    }
    double fraction = is_accepted(result) && is_beyond(result.ok, star) ? beyond : among;
    CHECK(worst <= fraction, "(%.0f, %.0f) leaves a ring of %.1f%%", star.x, star.y, 100 * worst);
  }
  check_spots(scene, result);
  free_frame(&out);
}

// This asks as much of the stars beyond the fitted ones as of the rest, which is more than the rule.
static void check_rings(const Scene *scene, double fraction, double floor) {
  check_rings_by_place(scene, fraction, fraction, floor);
}

static void test_rings_on_a_soft_night(void) {
  Scene scene = trial.draw % 2 ? field_a() : field_b(2.8, 0);
  scene.last.fwhm = trial.draw / 2 % 2 ? 5 : 3.8;
  check_rings(&scene, 0.01, 0);
}

// The star is too near the edge to be fitted.
static void test_the_ring_of_a_bright_star_far_from_the_fitted_one(void) {
  Scene scene = field_a();
  scene.archived.frames = 1;
  add_star(&scene, 431, 500, 480000, 480000);
  check_rings(&scene, 0.01, 1);
}

// Scattered stars, or a grid with one bright star to fit and another that's too near the edge.
static Scene any_steady_field(Night archived, Night last) {
  Scene scene = trial.draw % 3 ? field_a() : scattered_field(300);
  scene.archived = archived;
  scene.last = last;
  draw_weather(&scene.last);
  if (trial.draw % 3) {
    double flux = between(0.4, 1) * 85000 * pow(fmin(archived.fwhm, last.fwhm), 2);
    int n = between(0, A_STARS);
    scene.before[A_BRIGHT].flux = scene.after[A_BRIGHT].flux = 20000;
    scene.before[n].flux = scene.after[n].flux = flux;
    add_star(&scene, 81 + 70 * (int)between(0, 6), 500, 0.95 * flux, 0.95 * flux);
  }
  return scene;
}

static void test_rings_on_any_soft_night(void) {
  double fwhm = between(2, 3.2);
  Night archived = night(fwhm, any_depth()), last = night(between(1.25 * fwhm, 4.6), 1);
  Scene scene = any_steady_field(archived, last);
  check_rings(&scene, 0.01, 1);
}

// The fit would gain most here by smoothing away the reference's noise.
static void test_rings_from_a_noisy_reference_on_a_barely_soft_night(void) {
  double fwhm = between(2.2, 3);
  Scene scene = any_steady_field(night(fwhm, 1), night(1.25 * fwhm, between(4, 9)));
  check_rings_by_place(&scene, 0.01, 0.05, 1);
}

// The kernel is least sure in a corner, above all if the seeing drifts.
static void check_corners(Night archived, Night last, double among) {
  Scene scene = any_steady_field(archived, last);
  scene.last.drift = between(0, 0.2);
  for (int corner = 0; corner < 4; corner++) {
    double flux = between(0.2, 0.6) * 85000 * archived.fwhm * archived.fwhm;
    add_star(&scene, corner % 2 ? 500 : 11, corner / 2 ? 500 : 11, flux, flux);
  }
  check_rings_by_place(&scene, among, 0.05, 1);
}

static void test_the_rings_of_bright_stars_in_the_corners(void) {
  double fwhm = between(2.2, 3);
  Night last = night(between(1.25, 1.4) * fwhm, 1);
  check_corners(night(fwhm, any_depth()), last, 0.01);
}

static void test_the_rings_in_the_corners_of_a_deeper_exposure(void) {
  double fwhm = between(2.2, 3);
  Night last = night(between(1.25, 1.4) * fwhm, between(2, 9));
  check_corners(night(fwhm, trial.draw % 2 ? 1 : between(1, last.frames)), last, 0.015);
}

static void test_rings_on_any_other_night(void) {
  double fwhm = between(2.2, 3.5), ratio = between(0.85, 1.25);
  Scene scene = any_steady_field(night(fwhm, any_depth()), night(ratio * fwhm, 1));
  if (trial.draw < 2) scene = field_b(3, 2.45);
  check_rings(&scene, scene.last.fwhm < scene.archived.fwhm ? 0.15 : 0.05, 1);
}

// The root mean square of the unmasked pixels, in units of their noise.
static double scatter_of(Frame out) {
  double squares = 0, count = 0;
  for (size_t at = 0; at < out.area; at++) {
    if (out.mask[at]) continue;
    squares += pow(out.pixels[at] / out.noise[at], 2);
    count++;
  }
  return sqrt(squares / count);
}

static void test_a_star_radius_under_the_kernels(void) {
  Scene scene = {.side = 1024, .count = 900, .star_radius = 2 + trial.draw,
                 .archived = night(2.8, any_depth()), .last = night(3.8, 1)};
  scatter_stars(scene.before, scene.count, scene.side, scene.side, new_seed());
  memcpy(scene.after, scene.before, sizeof scene.after);
  check_rings(&scene, 0.01, 1);

  while (scene.count < 939) {
    double x = between(0, scene.side), y = between(0, scene.side);
    if (is_open_sky(&scene, x, y)) add_star(&scene, x, y, 0, 4000);
  }
  Frame out = new_frame(scene.side, scene.side);
  Result result = subtract_into(out, &scene);
  if (is_accepted(result)) {
    CHECK(fabs(result.ok.flux_scale - 1) < 0.04, "the flux scale is %.2f", result.ok.flux_scale);
    CHECK(fabs(scatter_of(out) - 1) < 0.06, "the scatter is %.2f", scatter_of(out));
  }
  check_spots(&scene, result);
  free_frame(&out);
}

static void test_a_faint_change_near_bright_light_with_any_star_radius(void) {
  Scene scene = any_grid_no_sharper();
  scene.star_radius = between(2, 11);
  if (trial.draw % 2) {
    Source host = add_any_galaxy(&scene, 2 * scene.last.fwhm);
    add_faint_change(&scene, host, between(0, 1.2) * fmin(host.shape.fwhm, 25));
  } else {
    double flux = log_between(1e6, 3e7);
    add_star(&scene, between(285, 297), between(285, 297), flux, flux);
    add_faint_change(&scene, scene.after[A_STARS], between(3, 15));
  }
  check_scene(&scene);
}

static bool is_too_wide(Result result) {
  return is_refused_as(result, skydiff_Refusal_kernel_too_small) ||
         is_refused_as(result, skydiff_Refusal_poor_fit);
}

// A job may be refused only if its kernel is smaller than the header advises.
static void test_any_radii_on_any_night(void) {
  Scene scene = field_a();
  scene.kernel_radius = between(1, 10);
  scene.star_radius = between(2, scene.kernel_radius + 4);
  double fwhm = fmin(fmax(scene.kernel_radius * log_between(0.4, 2), 2), 8);
  scene.archived = night(fmax(fwhm / between(1, 1.4), 2), any_depth());
  scene.last.fwhm = fwhm;
  for (int n = 0; n < A_STARS; n++) {
    double flux = n == A_BRIGHT ? 60000 * pow(scene.archived.fwhm, 2) : 2000 * fwhm * fwhm;
    scene.before[n].flux = scene.after[n].flux = flux;
  }

  Scene changed = scene;
  changed.after[A_BRIGHT].flux *= 0.8;
  add_star(&changed, 291, 291, 0, 2500 * fwhm);
  Result result = subtract(&changed);
  if (is_too_wide(result) && scene.kernel_radius < 1.5 * fwhm) return;
  check_spots(&changed, result);

  // Noise could have the next job refused if this one only just passed.
  if (scene.kernel_radius < 1.3 * fwhm) return;
  check_rings(&scene, fwhm < 1.25 * scene.archived.fwhm ? 0.05 : 0.01, 1);
}

static void test_a_saturated_star_on_a_stretched_night(void) {
  Scene scene = field_a();
  scene.last.fwhm = trial.draw % 2 ? 4.6 : 4.6 * sqrt(1.2);
  scene.last.stretch = 0.2;
  scene.last.angle = trial.draw / 2 % 2 ? M_PI / 4 : -M_PI / 4;
  add_star(&scene, between(290, 292), between(290, 292), 3e7, 3e7);
  check_saturated_star(&scene);
}

static void test_any_bright_star_on_any_stretched_night(void) {
  Scene scene = any_grid_no_sharper();
  scene.last.stretch = between(0.15, MAX_STRETCH);
  double flux = log_between(5e5, 3e8);
  add_star(&scene, between(290, 292), between(290, 292), flux, flux);
  check_scene(&scene);
}

// In half of the draws, the reference's stars have the same shape.
static void test_any_bright_star_on_a_badly_stretched_night(void) {
  Scene scene = any_grid_no_sharper();
  scene.last.stretch = between(MAX_STRETCH, 1.5);
  if (trial.draw % 2) {
    scene.archived.stretch = scene.last.stretch;
    scene.archived.angle = scene.last.angle;
  }
  double flux = log_between(5e5, 3e8);
  add_star(&scene, between(290, 292), between(290, 292), flux, flux);
  Result result = subtract(&scene);
  bool is_refused = is_refused_as(result, skydiff_Refusal_too_stretched);
  if (!is_refused || scene.last.stretch < 0.4) check_spots(&scene, result);
}

static double width_toward(Night night, double angle) {
  double ratio = 1 + night.stretch, along = pow(cos(angle - night.angle), 2);
  return night.fwhm * sqrt(along * ratio + (1 - along) / ratio);
}

// How many times as wide the exposure's stars are, in the direction where that's least.
static double least_width_ratio(Night archived, Night last) {
  double least = INFINITY;
  for (double angle = 0; angle < M_PI; angle += 0.01) {
    least = fmin(least, width_toward(last, angle) / width_toward(archived, angle));
  }
  return least;
}

static void test_rings_on_any_night(void) {
  double fwhm = between(2.2, 3.2);
  Night archived = night(fwhm, any_depth()), last = night(between(0.9 * fwhm, 4.6), 1);
  Scene scene = any_steady_field(archived, last);
  double ratio = least_width_ratio(archived, last);
  check_rings(&scene, ratio >= 1.25 ? 0.01 : ratio >= 1 ? 0.05 : 0.15, 1);
}

static void test_an_exposure_that_was_shifted_by_half_a_pixel(void) {
  Scene scene = field_a();
  scene.last.shift = 0.5;
  check_with_star(scene, 291, 291, 0, 3000);
}

// One picture or both were aligned, or their noise is understated. A turn makes the noise that's
// shared come and go in stripes.
static void test_any_noise_that_is_shared_or_understated(void) {
  Scene scene = trial.draw % 3 ? field_a() : scattered_field(300);
  scene.archived.frames = any_depth();
  scene.last.fwhm = between(3, 4.6);
  Night *nights[] = {&scene.last, &scene.archived};
  for (int n = 0; n < 2; n++) {
    if (trial.draw % 4 == 3) nights[n]->understatement = between(0.1, 0.25);
    if (trial.draw % 4 != n && trial.draw % 4 != 2) continue;
    nights[n]->shift = between(0, 1);
    nights[n]->turn = log_between(2e-4, 2e-2);
  }

  double x, y;
  do {
    x = between(30, 480);
    y = between(30, 480);
  } while (!is_open_sky(&scene, x, y));
  check_with_star(scene, x, y, 0, 4000);
}

int main(int argc, char **argv) {
  read_arguments(argc, argv);
  RUN(test_a_saturated_star, 10);
  RUN(test_a_new_star_near_a_saturated_one, 3);
  RUN(test_the_sky_around_any_brilliant_star, 30);
  RUN_SOME(test_the_far_wings_of_any_brilliant_star, 80);
  RUN(test_the_sky_in_any_crowd, 6);
  RUN(test_a_sky_that_rises_and_falls, 1);
  RUN_SOME(test_any_smooth_sky, 15);
  RUN(test_no_change, 3);
  RUN(test_the_brightest_star_changes, 3);
  RUN(test_bright_stars_change_anywhere, 40);
  RUN(test_a_fitted_star_changes_in_any_field, 18);
  RUN(test_a_much_sharper_night, 4);
  RUN(test_a_slightly_sharper_night, 3);
  RUN(test_steady_stars_on_any_sharp_night, 32);
  RUN(test_bright_stars_change_on_any_sharp_night, 24);
  RUN(test_a_new_star_beside_the_brightest, 5);
  RUN(test_a_new_star_beside_any_bright_one, 20);
  RUN(test_a_steady_galaxy, 18);
  RUN(test_a_few_stars_among_many_galaxies, 1);
  RUN_SOME(test_any_share_of_galaxies, 20);
  RUN(test_a_supernova, 4);
  RUN(test_a_new_star_in_the_brightest_ones_wings, 4);
  RUN_SOME(test_any_steady_galaxy, 40);
  RUN_SOME(test_a_faint_change_on_any_galaxy, 40);
  RUN_SOME(test_a_faint_change_in_any_bright_stars_wings, 30);
  RUN_SOME(test_a_faint_change_in_any_saturated_stars_wings, 30);
  RUN_SOME(test_a_faint_change_ten_pixels_from_any_mask, 30);
  RUN_SOME(test_a_faint_change_nearer_to_any_mask, 30);
  RUN(test_a_bright_supernova_is_highly_significant, 4);
  RUN(test_two_supernovae_on_one_galaxy, 4);
  RUN(test_a_core_still_has_to_pass_the_tolerance, 12);
  RUN_SOME(test_a_steady_star_beside_an_unlisted_variable, 24);
  RUN(test_nothing_fades_beside_a_comet_or_a_saturated_nova, 8);
  RUN(test_a_patch_of_cloud, 6);
  RUN(test_even_cloud, 3);
  RUN(test_every_bright_star_changes, 3);
  RUN_SOME(test_any_patch_of_cloud, 36);
  RUN(test_a_wide_cloud_and_a_star_in_the_corner, 3);
  RUN_SOME(test_any_wide_cloud_and_stars_at_the_edge, 40);
  RUN_SOME(test_any_cloud_over_a_sparse_field, 40);
  RUN(test_a_thick_cloud_with_a_sharp_edge, 4);
  RUN_SOME(test_any_scattered_variables, 24);
  RUN(test_a_variable_under_cloud_that_is_within_the_tolerance, 3);
  RUN(test_rings_on_a_soft_night, 12);
  RUN(test_the_ring_of_a_bright_star_far_from_the_fitted_one, 5);
  RUN_SOME(test_rings_on_any_soft_night, 36);
  RUN_SOME(test_rings_from_a_noisy_reference_on_a_barely_soft_night, 30);
  RUN_SOME(test_the_rings_of_bright_stars_in_the_corners, 30);
  RUN_SOME(test_the_rings_in_the_corners_of_a_deeper_exposure, 30);
  RUN_SOME(test_rings_on_any_other_night, 24);
  RUN_SOME(test_a_star_radius_under_the_kernels, 5);
  RUN_SOME(test_a_faint_change_near_bright_light_with_any_star_radius, 30);
  RUN_SOME(test_any_radii_on_any_night, 150);
  RUN(test_an_exposure_that_was_shifted_by_half_a_pixel, 2);
  RUN_SOME(test_any_noise_that_is_shared_or_understated, 40);
  RUN_SOME(test_a_saturated_star_on_a_stretched_night, 60);
  RUN_STRETCHED(test_any_bright_star_on_any_stretched_night, 60);
  RUN_STRETCHED(test_any_bright_star_on_a_badly_stretched_night, 60);
  RUN_STRETCHED(test_rings_on_any_night, 40);
  RUN_STRETCHED(test_the_sky_around_any_brilliant_star, 20);
  RUN_STRETCHED(test_the_sky_in_any_crowd, 5);
  RUN_STRETCHED(test_bright_stars_change_anywhere, 20);
  RUN_STRETCHED(test_a_fitted_star_changes_in_any_field, 10);
  RUN_STRETCHED(test_steady_stars_on_any_sharp_night, 15);
  RUN_STRETCHED(test_a_new_star_beside_any_bright_one, 15);
  RUN_STRETCHED(test_a_supernova, 5);
  RUN_STRETCHED(test_any_steady_galaxy, 20);
  RUN_STRETCHED(test_a_faint_change_on_any_galaxy, 20);
  RUN_STRETCHED(test_a_faint_change_in_any_bright_stars_wings, 20);
  RUN_STRETCHED(test_a_faint_change_in_any_saturated_stars_wings, 20);
  RUN_STRETCHED(test_a_faint_change_ten_pixels_from_any_mask, 20);
  return has_any_failed();
}
