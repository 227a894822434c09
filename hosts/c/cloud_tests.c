// Tests that patchy cloud gives no discoveries, and that variables, spikes and trails neither pass
// for cloud nor hide it.
#include <math.h>
#include <string.h>

#include "trial.h"

static void check_unless_cloudy(const Scene *cloudy) {
  Result result = subtract(cloudy);
  if (is_cloudy(result)) return;
  Scene steady = *cloudy;
  memcpy(steady.after, steady.before, sizeof steady.after);
  check_spots(&steady, result);
}

static void test_a_patch_of_cloud(void) {
  Scene scene = field_b(2.8, 3.8);
  add_cloud(&scene, 400, 600, trial.draw % 2 ? 200 : 100, 0.3);
  check_unless_cloudy(&scene);
}

// Checks the scene under cloud that thickens evenly from left to right.
static void check_under_even_cloud(const Scene *scene, double depth) {
  Scene cloudy = *scene;
  for (int n = 0; n < cloudy.count; n++) {
    Source *star = &cloudy.after[n];
    if (cloudy.before[n].flux > 0) star->flux *= 1 - depth * star->x / cloudy.side;
  }
  check_spots(scene, subtract(&cloudy));
}

static void test_even_cloud(void) {
  Scene scene = field_b(2.8, 3.8);
  add_star(&scene, 512, 512, 0, 5000);
  check_under_even_cloud(&scene, 0.3);
}

static void test_every_bright_star_changes(void) {
  Scene scene = field_b(2.8, 3.8);
  for (int n = 0; n < scene.count; n++) {
    if (scene.after[n].flux == 300000) scene.after[n].flux *= 1.2;
  }
  check_scene(&scene);
}

static void test_any_patch_of_cloud(void) {
  Scene clear = trial.draw % 3 ? scattered_field(300) : field_b(2.8, 0);
  clear.last.fwhm = between(3, 4.5);
  for (;;) {
    Scene scene = clear;
    double x = between(0, scene.side), y = between(0, scene.side), size = log_between(30, 250);
    if (add_cloud(&scene, x, y, size, between(0.1, 0.6)) < 10) continue;
    check_unless_cloudy(&scene);
    return;
  }
}

// The star in the corner is too near the edge to be fitted.
static void test_a_wide_cloud_and_a_star_in_the_corner(void) {
  Scene scene = field_a();
  add_star(&scene, 500, 500, 300000, 300000);
  add_cloud(&scene, 400, 380, 180, 0.25);
  check_unless_cloudy(&scene);
}

// The kernel follows most of such a cloud, and does worst beyond the fitted stars.
static void test_any_wide_cloud_and_stars_at_the_edge(void) {
  Scene scene = field_a();
  scene.last.fwhm = between(3, 4.5);
  for (int corner = 0; corner < 4; corner++) {
    double flux = log_between(3e4, 3e5);
    add_star(&scene, corner % 2 ? 500 : 11, corner / 2 ? 500 : 11, flux, flux);
  }
  add_cloud(&scene, between(50, 460), between(50, 460), between(140, 250), between(0.2, 0.4));
  check_unless_cloudy(&scene);
}

// Among so few stars, cloud can look just like a handful of variables. LIMITS.md gives the limit.
static void test_any_cloud_over_a_sparse_field(void) {
  Scene scene = field_a();
  scene.last.fwhm = between(3, 4.5);
  double x = between(0, scene.side), y = between(0, scene.side), size = log_between(30, 250);
  add_cloud(&scene, x, y, size, between(0.1, 0.6));
  Result result = subtract(&scene);
  if (is_cloudy(result)) return;
  if (!is_ok(result)) return;
  skydiff_Report report = result.ok;
  CHECK(report.spots.size <= 4 || report.spots.data[4].significance < 6, "five stars are listed");
  skydiff_drop_Report(&report);
}

// The stars under this one are too faint to be picked for the fit.
static void test_a_thick_cloud_with_a_sharp_edge(void) {
  Scene scene = field_b(2.8, 3.8);
  double x = between(100, 900), y = between(100, 900), clearness = between(0, 0.5);
  for (int n = 0; n < scene.count; n++) {
    if (hypot(scene.after[n].x - x, scene.after[n].y - y) < 100) scene.after[n].flux *= clearness;
  }
  check_unless_cloudy(&scene);
}

// Up to a quarter of the stars change, and in half of the draws they all fade.
static void test_any_scattered_variables(void) {
  Scene scene = trial.draw % 3 ? field_a() : field_b(2.8, 3.8);
  double share = between(0.05, 0.25);
  for (int n = 0; n < scene.count; n++) {
    if (between(0, 1) > share) continue;
    double change = between(0.35, 0.5);
    scene.after[n].flux *= trial.draw % 2 && between(0, 1) < 0.5 ? 1 + change : 1 - change;
  }
  check_under_even_cloud(&scene, between(0, 0.3));
}

static void test_a_variable_under_cloud_that_is_within_the_tolerance(void) {
  Scene scene = field_b(2.8, 3.8);
  for (int n = 0; n < scene.count; n++) scene.before[n].flux = scene.after[n].flux = 300000;
  int n = between(0, scene.count);
  scene.after[n].flux *= 0.8;
  Scene cloudy = scene;
  add_cloud(&cloudy, scene.after[n].x, scene.after[n].y, between(80, 200), 0.025);
  check_spots(&scene, subtract(&cloudy));
}

// Checks that the job succeeds, with this many spots of 6 sigma or more of each kind.
static void check_list(const Scene *scene, int stars, int spikes, int trails) {
  Result result = subtract(scene);
  if (!is_ok(result)) return;
  int counts[3] = {0};
  for (size_t i = 0; i < result.ok.spots.size; i++) {
    counts[result.ok.spots.data[i].kind] += result.ok.spots.data[i].significance >= 6;
  }
  CHECK(counts[skydiff_Kind_star] == stars && counts[skydiff_Kind_spike] == spikes &&
            counts[skydiff_Kind_trail] == trails,
        "%d stars, %d spikes and %d trails are listed", counts[skydiff_Kind_star],
        counts[skydiff_Kind_spike], counts[skydiff_Kind_trail]);
  for (int n = 0; n < scene->count; n++) {
    Source star = scene->after[n];
    if (star.flux == scene->before[n].flux || star.is_spike || star.dx != 0) continue;
    const skydiff_Spot *spot = spot_near(result.ok, star, 1.5);
    CHECK(spot && is_star(*spot), "(%.0f, %.0f) isn't listed as a star", star.x, star.y);
  }
  drop_result(result);
}

static Scene soft_field_b(void) { return deep_field_b(trial.draw % 2 ? 5 : 3.8); }

static Scene field_with_two_changes(void) {
  Scene scene = soft_field_b();
  add_star(&scene, 512, 712, 0, 4000);
  scene.after[16 * 20 + 4].flux += 10000;
  return scene;
}

static void test_a_trail_along_a_row_of_stars(void) {
  Scene scene = field_with_two_changes();
  add_trail(&scene, 112, 537, 912, 537, trial.draw / 2 % 2 ? 2000 : 600);
  check_list(&scene, 2, 0, 1);
}

static void test_hot_pixels_on_nine_neighbors(void) {
  Scene scene = field_with_two_changes();
  for (int n = 0; n < 9; n++) add_hot_pixel(&scene, 538 + 50 * (n % 3), 537 + 50 * (n / 3), 3000);
  check_list(&scene, 2, 9, 0);
}

static void test_a_trail_across_a_cloud(void) {
  Scene scene = soft_field_b();
  add_cloud(&scene, 400, 600, 80, 0.3);
  add_trail(&scene, 112, 587, 912, 587, 2000);
  CHECK(is_cloudy(subtract(&scene)), "it isn't refused as cloudy");
}

// A sparse grid, a large one, or a scattered field that may be a crowd.
static Scene any_clear_field(void) {
  Scene scene = trial.draw % 4 == 0   ? field_a()
                : trial.draw % 4 == 1 ? deep_field_b(0)
                                      : scattered_field(log_between(300, 1800));
  scene.last = night(between(3, 4.9), 1);
  scene.archived.frames = between(0, 1) < 0.7 ? 9 : 1;
  return scene;
}

// The index of a star that's bright enough to show a change, and too faint to saturate.
static int any_clear_star(const Scene *scene) {
  for (;;) {
    int n = between(0, scene->count);
    if (scene->before[n].flux >= 10000 && scene->before[n].flux <= 100000) return n;
  }
}

// In half of the draws, it runs along a row or a column of a grid, on the stars or beside them.
static void add_trail_through(Scene *scene, Source place) {
  double angle = between(0, 1) < 0.5 ? (int)between(0, 2) * M_PI / 2 : between(0, M_PI);
  double away = between(0, 1) < 0.6 ? between(0, 2) : between(2, 12);
  double x = place.x - away * sin(angle), y = place.y + away * cos(angle);
  double reach = between(100, 600), dx = reach * cos(angle), dy = reach * sin(angle);
  double faintest = 3 * sqrt(525) * 1.35 * scene->last.fwhm;
  add_trail(scene, x - dx, y - dy, x + dx, y + dy, faintest * log_between(1, 100));
}

static void add_uneven_trail_through(Scene *scene, Source place) {
  add_trail_through(scene, place);
  Source line = scene->after[--scene->count];
  add_uneven_trail(scene, line, any_flicker(fmin(line.flux, 5000)));
}

// Hits up to 12 of the stars around a place, all in one picture, and each with about the same share
// of its light. Some of those rays are too faint to be listed.
static void add_rays_around(Scene *scene, Source place) {
  bool is_in_reference = between(0, 1) < 0.5;
  double share = log_between(0.015, 0.4);
  int count = scene->count, left = between(5, 13);
  for (int away = 0; away < scene->side && left > 0; away++) {
    for (int n = 0; n < count && left > 0; n++) {
      Source star = scene->before[n];
      if (star.flux < 4000 || (int)hypot(star.x - place.x, star.y - place.y) != away) continue;
      if (fmin(star.x, star.y) < 25 || fmax(star.x, star.y) > scene->side - 25) continue;
      double light = fmin(share * star.flux * between(0.7, 1.4), 20000);
      add_ray(scene, any_ray(star, 1.5, fmax(light, 300), is_in_reference));
      left--;
    }
  }
}

// A night with a few real changes is cloudy with the intruder only if it is without.
static void check_a_clear_night(void (*add_intruder)(Scene *, Source)) {
  Scene scene = any_clear_field();
  for (int i = 0; i < 2; i++) scene.after[any_clear_star(&scene)].flux *= i ? 1.6 : 0.5;
  Scene hit = scene;
  add_intruder(&hit, scene.before[any_clear_star(&scene)]);
  Result result = preview(&hit);
  drop_result(result);
  CHECK(!is_cloudy(result) || is_cloudy(preview(&scene)), "it's refused as cloudy");
}

static void test_any_trail_on_a_clear_night(void) { check_a_clear_night(add_trail_through); }

static void test_any_uneven_trail_on_a_clear_night(void) {
  check_a_clear_night(add_uneven_trail_through);
}

static void test_any_rays_on_a_clear_night(void) { check_a_clear_night(add_rays_around); }

// How many stars of 6 sigma or more are listed on those that a cloud has dimmed.
static int count_dimmed(const Scene *scene, Result result) {
  if (!is_accepted(result)) return 0;
  int count = 0;
  for (size_t i = 0; i < result.ok.spots.size; i++) {
    skydiff_Spot spot = result.ok.spots.data[i];
    bool is_dimmed = false;
    for (int n = 0; n < scene->count; n++) {
      is_dimmed |= distance(spot, scene->before[n]) <= 6 &&
                   scene->after[n].flux < 0.97 * scene->before[n].flux;
    }
    count += is_star(spot) && spot.significance >= 6 && is_dimmed;
  }
  drop_result(result);
  return count;
}

// A cloud that takes a tenth from ten stars puts them on the list only if it does so by itself.
static void check_a_cloudy_night(void (*add_intruder)(Scene *, Source)) {
  Scene clear = any_clear_field(), scene;
  Source middle;
  do {
    scene = clear;
    middle = scene.before[any_clear_star(&scene)];
  } while (add_cloud(&scene, middle.x, middle.y, log_between(30, 200), between(0.1, 0.6)) < 10);
  Scene hit = scene;
  add_intruder(&hit, middle);
  int count = count_dimmed(&scene, preview(&hit));
  CHECK(count == 0 || count_dimmed(&scene, preview(&scene)) > 0, "%d stars are listed", count);
}

static void test_any_trail_across_a_cloud(void) { check_a_cloudy_night(add_trail_through); }

static void test_any_rays_under_a_cloud(void) { check_a_cloudy_night(add_rays_around); }

int main(int argc, char **argv) {
  read_arguments(argc, argv);
  RUN(test_a_patch_of_cloud, 6);
  RUN(test_even_cloud, 3);
  RUN(test_every_bright_star_changes, 3);
  RUN_SOME(test_any_patch_of_cloud, 36);
  RUN(test_a_wide_cloud_and_a_star_in_the_corner, 3);
  RUN_SOME(test_any_wide_cloud_and_stars_at_the_edge, 40);
  RUN_SOME(test_any_cloud_over_a_sparse_field, 40);
  RUN(test_a_thick_cloud_with_a_sharp_edge, 4);
  RUN_SOME(test_any_scattered_variables, 24);
  RUN(test_a_variable_under_cloud_that_is_within_the_tolerance, 3);
  RUN(test_a_trail_along_a_row_of_stars, 8);
  RUN(test_hot_pixels_on_nine_neighbors, 6);
  RUN(test_a_trail_across_a_cloud, 6);
  RUN_SOME(test_any_trail_on_a_clear_night, 120);
  RUN_SOME(test_any_uneven_trail_on_a_clear_night, 60);
  RUN_SOME(test_any_rays_on_a_clear_night, 120);
  RUN_SOME(test_any_trail_across_a_cloud, 120);
  RUN_SOME(test_any_rays_under_a_cloud, 120);
  return has_any_failed();
}
