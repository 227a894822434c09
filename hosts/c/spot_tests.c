// Tests that what has changed is listed, and nothing else, in fields of stars with realistic wings.
#include <math.h>

#include "trial.h"

static void test_the_sky_in_any_crowd(void) {
  Scene scene = scattered_field(between(1000, 2000));
  scene.last.fwhm = between(4.2, 4.9);
  check_scene(&scene);
}

static void test_a_sky_that_rises_and_falls(void) {
  Scene scene = field_a();
  scene.last.wave = 100;
  scene.last.wavelength = 200;
  scene.last.wave_angle = 0.6;
  check_scene(&scene);
}

// Scattered light is smooth, but what's left of it is steepest at the edges of the field and of a
// mask. The sky may climb by up to a seventh of its noise with each pixel.
static void test_any_smooth_sky(void) {
  Scene scene = field_a();
  scene.last.fwhm = between(3, 5);
  scene.last.wavelength = between(130, 400);
  scene.last.wave = between(0.2, 0.5) * scene.last.wavelength;
  scene.last.wave_angle = between(0, 2 * M_PI);
  add_star(&scene, 151, 361, 3e6, 3e6);
  add_star(&scene, 291, 291, 0, 8000);
  double flux = check_scene(&scene);
  CHECK(5500 < flux && flux < 9500, "a new star of 8000 is listed as %.0f", flux);
}

static void test_no_change(void) {
  Scene scene = field_a();
  check_scene(&scene);
}

static void check_a_bright_change(double change, double low, double high) {
  Scene scene = field_a();
  scene.after[A_BRIGHT].flux += change;
  double flux = check_scene(&scene);
  CHECK(low < flux && flux < high, "a change of %.0f is listed as %.0f", change, flux);
}

static void test_the_brightest_star_changes(void) {
  check_a_bright_change(125000, 85000, 140000);
  check_a_bright_change(-100000, -115000, -60000);
  check_a_bright_change(50000, 0, INFINITY);
}

// Changes a star by a tenth or more. One that might saturate can only fade.
static void vary(Scene *scene, int n) {
  double change = log_between(0.1, 0.45);
  double peak = 0.7 * scene->after[n].flux * (1 + change) / pow(scene->last.fwhm, 2);
  scene->after[n].flux *= peak < SATURATION && between(0, 1) < 0.5 ? 1 + change : 1 - change;
}

// Field A's grid, with one to three bright stars anywhere in it, most of which change.
static Scene grid_with_variables(Night archived, Night last) {
  Scene scene = field_a();
  scene.archived = archived;
  scene.last = last;
  double faint = between(15000, 40000), brightest = 85000 * pow(fmin(archived.fwhm, last.fwhm), 2);
  for (int n = 0; n < A_STARS; n++) scene.before[n].flux = scene.after[n].flux = faint;
  for (int count = between(1, 4); count > 0; count--) {
    int n = between(0, A_STARS);
    scene.before[n].flux = scene.after[n].flux = between(0.3, 1) * brightest;
    if (between(0, 1) < 0.75) vary(&scene, n);
  }
  return scene;
}

// Whether two stars that are side by side in field A's grid have changed in the same way.
static bool have_neighbors_changed_together(const Scene *scene) {
  for (int n = 0; n < A_STARS; n++) {
    for (int other = 0; other < n; other++) {
      Source a = scene->after[n], b = scene->after[other];
      double product = (a.flux - scene->before[n].flux) * (b.flux - scene->before[other].flux);
      if (product > 0 && hypot(a.x - b.x, a.y - b.y) <= 70) return true;
    }
  }
  return false;
}

static void test_bright_stars_change_anywhere(void) {
  Night last = night(between(3.4, 4.3), 1);
  draw_weather(&last);
  Scene scene = grid_with_variables(night(2.8, 9), last);
  Result result = subtract(&scene);
  static int refusals;  // Over all of the draws. LIMITS.md allows about one field in a hundred.
  if (is_cloudy(result) && have_neighbors_changed_together(&scene) && ++refusals <= 1) return;
  check_spots(&scene, result);
}

static void test_a_fitted_star_changes_in_any_field(void) {
  Scene scene = scattered_field(300);
  draw_weather(&scene.last);
  Result steady = subtract(&scene);
  int n = -1;
  for (int rank = 0; is_accepted(steady) && rank <= trial.draw % 3; rank++) {
    n = brightest_fitted(&scene, steady.ok, rank == 0 ? INFINITY : scene.before[n].flux);
  }
  check_spots(&scene, steady);
  if (n < 0) return;
  vary(&scene, n);
  check_scene(&scene);
}

static bool is_too_sharp(Result result) { return is_refused_as(result, skydiff_Refusal_too_sharp); }

static void test_a_much_sharper_night(void) {
  Scene scene = trial.draw % 2 ? field_b(3.5, 2.5) : field_b(3, 2);
  Result result = subtract(&scene);
  if (!is_too_sharp(result)) check_spots(&scene, result);
}

static void test_a_slightly_sharper_night(void) {
  Scene scene = field_b(3, 2.7);
  add_star(&scene, 512, 512, 0, 5000);
  check_scene(&scene);
}

// A night may be refused only if it's more than slightly sharper.
static void check_unless_too_sharp(const Scene *scene) {
  Result result = subtract(scene);
  if (is_too_sharp(result) && scene->last.fwhm < 0.85 * scene->archived.fwhm) return;
  check_spots(scene, result);
}

static void test_steady_stars_on_any_sharp_night(void) {
  Scene scene = trial.draw % 8 ? scattered_field(300) : field_b(0, 0);
  scene.archived = night(between(2.2, 4), any_depth());
  scene.last = night(scene.archived.fwhm * between(0.6, 1.1), any_depth());
  draw_weather(&scene.last);
  check_unless_too_sharp(&scene);
}

static void test_bright_stars_change_on_any_sharp_night(void) {
  Night archived = night(between(2.5, 4), any_depth());
  Night last = night(archived.fwhm * between(0.7, 1.1), any_depth());
  draw_weather(&last);
  Scene scene = grid_with_variables(archived, last);
  check_unless_too_sharp(&scene);
}

static void test_a_new_star_beside_the_brightest(void) {
  Scene scene = field_a();
  add_star(&scene, 121, 116, 0, 25000);
  check_scene(&scene);
}

static void test_a_new_star_beside_any_bright_one(void) {
  Scene scene = field_a();
  scene.last.fwhm = between(2.8, 3.8);
  int n = between(0, A_STARS);
  scene.before[A_BRIGHT].flux = scene.after[A_BRIGHT].flux = 20000;
  scene.before[n].flux = scene.after[n].flux = between(200000, 650000);

  Source star = scene.after[n];
  double angle = between(0, 2 * M_PI), away = between(3, 6);
  add_star(&scene, star.x + away * cos(angle), star.y + away * sin(angle), 0,
           between(0.06, 0.1) * star.flux);
  check_scene(&scene);
}

// Field A, with all but `stars` of its sources made galaxies from `low` to `high` pixels wide.
static Scene field_of_galaxies(int stars, double low, double high) {
  Scene scene = field_a();
  for (int i = stars; i < A_STARS; i++) {
    int n = 19 * i % A_STARS;  // This scatters the stars over the grid.
    scene.before[n].flux = log_between(6e4, 3e5);
    scene.before[n].shape = (Shape){.fwhm = between(low, high), .flattening = between(0, 0.2),
                                    .angle = between(0, M_PI)};
    scene.after[n] = scene.before[n];
  }
  return scene;
}

static bool has_too_few_stars(Result result, int most) {
  return is_refused_as(result, skydiff_Refusal_too_few_stars) &&
         result.failed.too_few_stars <= most;
}

static void test_a_few_stars_among_many_galaxies(void) {
  Scene scene = field_of_galaxies(10, 6, 6);
  CHECK(has_too_few_stars(subtract(&scene), 10), "the galaxies counted as stars");
}

// Just the stars are fitted, counted and measured, however many galaxies there are.
static void test_any_share_of_galaxies(void) {
  int stars = trial.draw % 2 ? between(4, 20) : between(22, 30);
  Scene scene = field_of_galaxies(stars, 5, between(5, 9));
  scene.last.fwhm = between(3, 4.6);
  add_star(&scene, 291, 291, 0, 10000);
  Result result = subtract(&scene);
  if (stars < 20) {
    CHECK(has_too_few_stars(result, stars), "%d stars weren't too few", stars);
    return;
  }

  if (is_accepted(result)) {
    CHECK(result.ok.stars.size <= (size_t)stars, "a galaxy was fitted");
    CHECK(result.ok.fwhm < 1.15 * scene.last.fwhm, "the FWHM is %.1f", result.ok.fwhm);
  }
  check_spots(&scene, result);
}

static void test_an_exposure_that_was_shifted_by_half_a_pixel(void) {
  Scene scene = field_a();
  scene.last.shift = 0.5;
  check_with_star(scene, 291, 291, 0, 3000);
}

// One picture or both were aligned, or their noise is understated. A turn makes the noise that's
// shared come and go in stripes.
static void test_any_noise_that_is_shared_or_understated(void) {
  Scene scene = trial.draw % 3 ? field_a() : scattered_field(300);
  scene.archived.frames = any_depth();
  scene.last.fwhm = between(3, 4.6);
  Night *nights[] = {&scene.last, &scene.archived};
  for (int n = 0; n < 2; n++) {
    if (trial.draw % 4 == 3) nights[n]->understatement = between(0.1, 0.25);
    if (trial.draw % 4 != n && trial.draw % 4 != 2) continue;
    nights[n]->shift = between(0, 1);
    nights[n]->turn = log_between(2e-4, 2e-2);
  }

  double x, y;
  do {
    x = between(30, 480);
    y = between(30, 480);
  } while (!is_open_sky(&scene, x, y));
  check_with_star(scene, x, y, 0, 4000);
}

int main(int argc, char **argv) {
  read_arguments(argc, argv);
  RUN(test_the_sky_in_any_crowd, 6);
  RUN(test_a_sky_that_rises_and_falls, 1);
  RUN_SOME(test_any_smooth_sky, 15);
  RUN(test_no_change, 3);
  RUN(test_the_brightest_star_changes, 3);
  RUN(test_bright_stars_change_anywhere, 40);
  RUN(test_a_fitted_star_changes_in_any_field, 18);
  RUN(test_a_much_sharper_night, 4);
  RUN(test_a_slightly_sharper_night, 3);
  RUN(test_steady_stars_on_any_sharp_night, 32);
  RUN(test_bright_stars_change_on_any_sharp_night, 24);
  RUN(test_a_new_star_beside_the_brightest, 5);
  RUN(test_a_new_star_beside_any_bright_one, 20);
  RUN(test_a_few_stars_among_many_galaxies, 1);
  RUN_SOME(test_any_share_of_galaxies, 20);
  RUN(test_an_exposure_that_was_shifted_by_half_a_pixel, 2);
  RUN_SOME(test_any_noise_that_is_shared_or_understated, 40);
  RUN_STRETCHED(test_the_sky_in_any_crowd, 5);
  RUN_STRETCHED(test_bright_stars_change_anywhere, 20);
  RUN_STRETCHED(test_a_fitted_star_changes_in_any_field, 10);
  RUN_STRETCHED(test_steady_stars_on_any_sharp_night, 15);
  RUN_STRETCHED(test_a_new_star_beside_any_bright_one, 15);
  return has_any_failed();
}
