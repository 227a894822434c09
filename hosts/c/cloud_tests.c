// Tests that spikes and trails are no sign of cloud, and hide none.
#include <math.h>

#include "trial.h"

// Checks that the job succeeds, with this many spots of 6 sigma or more of each kind.
static void check_list(const Scene *scene, int stars, int spikes, int trails) {
  Result result = subtract(scene);
  if (!is_ok(result)) return;
  int counts[3] = {0};
  for (size_t i = 0; i < result.ok.spots.size; i++) {
    counts[result.ok.spots.data[i].kind] += result.ok.spots.data[i].significance >= 6;
  }
  CHECK(counts[skydiff_Kind_star] == stars && counts[skydiff_Kind_spike] == spikes &&
            counts[skydiff_Kind_trail] == trails,
        "%d stars, %d spikes and %d trails are listed", counts[skydiff_Kind_star],
        counts[skydiff_Kind_spike], counts[skydiff_Kind_trail]);
  for (int n = 0; n < scene->count; n++) {
    Source star = scene->after[n];
    if (star.flux == scene->before[n].flux || star.is_spike || star.dx != 0) continue;
    const skydiff_Spot *spot = spot_near(result.ok, star, 1.5);
    CHECK(spot && is_star(*spot), "(%.0f, %.0f) isn't listed as a star", star.x, star.y);
  }
  drop_result(result);
}

static Scene soft_field_b(void) { return deep_field_b(trial.draw % 2 ? 5 : 3.8); }

static Scene field_with_two_changes(void) {
  Scene scene = soft_field_b();
  add_star(&scene, 512, 712, 0, 4000);
  scene.after[16 * 20 + 4].flux += 10000;
  return scene;
}

static void test_a_trail_along_a_row_of_stars(void) {
  Scene scene = field_with_two_changes();
  add_trail(&scene, 112, 537, 912, 537, trial.draw / 2 % 2 ? 2000 : 600);
  check_list(&scene, 2, 0, 1);
}

static void test_hot_pixels_on_nine_neighbors(void) {
  Scene scene = field_with_two_changes();
  for (int n = 0; n < 9; n++) add_hot_pixel(&scene, 538 + 50 * (n % 3), 537 + 50 * (n / 3), 3000);
  check_list(&scene, 2, 9, 0);
}

static void test_a_trail_across_a_cloud(void) {
  Scene scene = soft_field_b();
  add_cloud(&scene, 400, 600, 80, 0.3);
  add_trail(&scene, 112, 587, 912, 587, 2000);
  CHECK(is_cloudy(subtract(&scene)), "it isn't refused as cloudy");
}

// A sparse grid, a large one, or a scattered field that may be a crowd.
static Scene any_clear_field(void) {
  Scene scene = trial.draw % 4 == 0   ? field_a()
                : trial.draw % 4 == 1 ? deep_field_b(0)
                                      : scattered_field(log_between(300, 1800));
  scene.last = night(between(3, 4.9), 1);
  scene.archived.frames = between(0, 1) < 0.7 ? 9 : 1;
  return scene;
}

// The index of a star that's bright enough to show a change, and too faint to saturate.
static int any_clear_star(const Scene *scene) {
  for (;;) {
    int n = between(0, scene->count);
    if (scene->before[n].flux >= 10000 && scene->before[n].flux <= 100000) return n;
  }
}

// In half of the draws, it runs along a row or a column of a grid, on the stars or beside them.
static void add_trail_through(Scene *scene, Source place) {
  double angle = between(0, 1) < 0.5 ? (int)between(0, 2) * M_PI / 2 : between(0, M_PI);
  double away = between(0, 1) < 0.6 ? between(0, 2) : between(2, 12);
  double x = place.x - away * sin(angle), y = place.y + away * cos(angle);
  double reach = between(100, 600), dx = reach * cos(angle), dy = reach * sin(angle);
  double faintest = 3 * sqrt(525) * 1.35 * scene->last.fwhm;
  add_trail(scene, x - dx, y - dy, x + dx, y + dy, faintest * log_between(1, 100));
}

static void add_uneven_trail_through(Scene *scene, Source place) {
  add_trail_through(scene, place);
  Source line = scene->after[--scene->count];
  add_uneven_trail(scene, line, any_flicker(fmin(line.flux, 5000)));
}

// Hits up to 12 of the stars around a place, all in one picture, and each with about the same share
// of its light. Some of those rays are too faint to be listed.
static void add_rays_around(Scene *scene, Source place) {
  bool is_in_reference = between(0, 1) < 0.5;
  double share = log_between(0.015, 0.4);
  int count = scene->count, left = between(5, 13);
  for (int away = 0; away < scene->side && left > 0; away++) {
    for (int n = 0; n < count && left > 0; n++) {
      Source star = scene->before[n];
      if (star.flux < 4000 || (int)hypot(star.x - place.x, star.y - place.y) != away) continue;
      if (fmin(star.x, star.y) < 25 || fmax(star.x, star.y) > scene->side - 25) continue;
      double light = fmin(share * star.flux * between(0.7, 1.4), 20000);
      add_ray(scene, any_ray(star, 1.5, fmax(light, 300), is_in_reference));
      left--;
    }
  }
}

// A night with a few real changes is cloudy with the intruder only if it is without.
static void check_a_clear_night(void (*add_intruder)(Scene *, Source)) {
  Scene scene = any_clear_field();
  for (int i = 0; i < 2; i++) scene.after[any_clear_star(&scene)].flux *= i ? 1.6 : 0.5;
  Scene hit = scene;
  add_intruder(&hit, scene.before[any_clear_star(&scene)]);
  Result result = preview(&hit);
  drop_result(result);
  CHECK(!is_cloudy(result) || is_cloudy(preview(&scene)), "it's refused as cloudy");
}

static void test_any_trail_on_a_clear_night(void) { check_a_clear_night(add_trail_through); }

static void test_any_uneven_trail_on_a_clear_night(void) {
  check_a_clear_night(add_uneven_trail_through);
}

static void test_any_rays_on_a_clear_night(void) { check_a_clear_night(add_rays_around); }

// How many stars of 6 sigma or more are listed on those that a cloud has dimmed.
static int count_dimmed(const Scene *scene, Result result) {
  if (!is_accepted(result)) return 0;
  int count = 0;
  for (size_t i = 0; i < result.ok.spots.size; i++) {
    skydiff_Spot spot = result.ok.spots.data[i];
    bool is_dimmed = false;
    for (int n = 0; n < scene->count; n++) {
      is_dimmed |= distance(spot, scene->before[n]) <= 6 &&
                   scene->after[n].flux < 0.97 * scene->before[n].flux;
    }
    count += is_star(spot) && spot.significance >= 6 && is_dimmed;
  }
  drop_result(result);
  return count;
}

// A cloud that takes a tenth from ten stars puts them on the list only if it does so by itself.
static void check_a_cloudy_night(void (*add_intruder)(Scene *, Source)) {
  Scene clear = any_clear_field(), scene;
  Source middle;
  do {
    scene = clear;
    middle = scene.before[any_clear_star(&scene)];
  } while (add_cloud(&scene, middle.x, middle.y, log_between(30, 200), between(0.1, 0.6)) < 10);
  Scene hit = scene;
  add_intruder(&hit, middle);
  int count = count_dimmed(&scene, preview(&hit));
  CHECK(count == 0 || count_dimmed(&scene, preview(&scene)) > 0, "%d stars are listed", count);
}

static void test_any_trail_across_a_cloud(void) { check_a_cloudy_night(add_trail_through); }

static void test_any_rays_under_a_cloud(void) { check_a_cloudy_night(add_rays_around); }

int main(int argc, char **argv) {
  read_arguments(argc, argv);
  RUN(test_a_trail_along_a_row_of_stars, 8);
  RUN(test_hot_pixels_on_nine_neighbors, 6);
  RUN(test_a_trail_across_a_cloud, 6);
  RUN_SOME(test_any_trail_on_a_clear_night, 120);
  RUN_SOME(test_any_uneven_trail_on_a_clear_night, 60);
  RUN_SOME(test_any_rays_on_a_clear_night, 120);
  RUN_SOME(test_any_trail_across_a_cloud, 120);
  RUN_SOME(test_any_rays_under_a_cloud, 120);
  return has_any_failed();
}
