// Tests that a watched flux allows for thin cloud, and takes no variables for one.
#include <math.h>
#include <stdlib.h>

#include "watching.h"

// The grid's star at (587, 587).
enum { MIDDLE = 11 * 20 + 11 };

static Scene even_grid(double flux) {
  Scene scene = field_b_at_any_width();
  for (int n = 0; n < GRID_STARS; n++) scene.before[n].flux = scene.after[n].flux = flux;
  return scene;
}

// Measures the watched places, unless the job is refused as cloudy without its watch list too.
static void measure_under_cloud(Tally *tally, const Scene *scene, double change) {
  Scene plain = *scene;
  watch(&plain, NULL, 0);
  Result without = preview(&plain);
  drop_result(without);
  if (is_cloudy(without)) {
    CHECK(is_cloudy(subtract(scene)), "it's refused only without the watch list");
  } else {
    measure_watched(tally, scene, change);
  }
}

static void test_a_steady_star_under_a_thin_cloud(void) {
  Scene scene = even_grid(100000);
  add_cloud(&scene, 587, 587, 60, trial.draw % 2 ? 0.15 : 0.04);
  scene.spot_threshold = trial.draw % 2 ? 20 : 0;
  watch(&scene, (skydiff_Place[]){{587, 587}}, 1);
  Tally tally = {0};
  for (int job = 0; job < 2; job++) measure_under_cloud(&tally, &scene, 0);
  check_nine_in_ten(&tally, 2);
}

static void test_a_star_that_fades_on_a_clear_night(void) {
  Scene scene = even_grid(100000);
  scene.after[MIDDLE].flux -= 4000;
  watch(&scene, (skydiff_Place[]){{587, 587}}, 1);
  Tally tally = {0};
  for (int job = 0; job < 6; job++) measure_watched(&tally, &scene, 0);
  CHECK(-4500 <= mean_miss(&tally) && mean_miss(&tally) <= -3300, "the mean flux is %.0f",
        mean_miss(&tally));
  for (int i = 0; i < tally.count; i++) {
    CHECK(tally.errors[i] < 700, "the error is %.0f", tally.errors[i]);
  }
}

// A small grid or a large one, or scattered stars of any brightness.
static Scene any_starry_field(void) {
  if (trial.draw % 4 == 2) return any_field();
  Scene scene = trial.draw % 2 ? scattered_field(between(500, 1200))
                               : even_grid(log_between(20000, 200000));
  draw_nights(&scene);
  return scene;
}

// Whether a star is well measured, and has no other near it.
static bool is_clear_star(const Scene *scene, int n) {
  Source star = scene->before[n];
  for (int i = 0; i < scene->count; i++) {
    Source other = scene->before[i];
    double room = other.flux > 250000 ? 35 : other.flux > 0.1 * star.flux ? 14 : 0;
    if (i != n && hypot(star.x - other.x, star.y - other.y) < room) return false;
  }
  return star.flux >= 15000 && star.flux <= 250000 && fmin(star.x, star.y) > 20 &&
         fmax(star.x, star.y) < scene->side - 20;
}

// Watches the steady stars under one cloud or several, of any size and depth, which five stars or
// more show clearly. Most of these are too thin for the threshold, and so aren't refused.
static void test_steady_stars_under_any_cloud(void) {
  Scene clear = any_starry_field(), scene;
  skydiff_Place places[MAX_STARS];
  int count, shown;
  do {
    scene = clear;
    double size = log_between(30, 150), depth = log_between(0.02, 0.3);
    for (int left = trial.draw % 3 ? 1 : 5; left > 0; left--) {
      add_cloud(&scene, between(0, scene.side), between(0, scene.side), size, depth);
    }
    count = shown = 0;
    for (int n = 0; n < scene.count; n++) {
      double flux = scene.before[n].flux, lost = flux - scene.after[n].flux;
      if (lost < 0.3 * depth * flux || !is_clear_star(&clear, n)) continue;
      places[count++] = (skydiff_Place){scene.after[n].x, scene.after[n].y};
      shown += lost > 1500 + 0.01 * flux;
    }
  } while (shown < 5);
  scene.spot_threshold = trial.draw % 5 ? 50 : 0;
  watch(&scene, places, count);
  Tally tally = {0};
  measure_under_cloud(&tally, &scene, 0);

  // The stars under one cloud are often off together, so each draw counts once.
  static double within, draws;
  if (tally.count == 0) return;
  for (int i = 0; i < count; i++) {
    if (fabs(tally.misses[i]) <= 2 * tally.errors[i]) within += 1.0 / count;
  }
  draws++;
  CHECK(draws < 5 || within >= 0.9 * draws, "%.0f%% are within two errors", 100 * within / draws);
}

// Up to a tenth of the stars fade, and so do three of one star's nearest neighbors in
// the grid. The others' fluxes and errors are as they are without that.
static void test_variables_are_no_cloud(void) {
  Scene steady = any_starry_field(), scene = steady;
  skydiff_Place places[MAX_STARS];
  int count = 0;
  double share = between(0, 0.1);
  for (int n = 0; n < scene.count; n++) {
    bool is_neighbor = abs(n - MIDDLE) == 1 || n == MIDDLE + 20;
    if (!is_clear_star(&steady, n)) continue;
    if (is_neighbor || (n != MIDDLE && between(0, 1) < share)) {
      scene.after[n].flux *= 1 - log_between(0.03, 0.5);
    } else {
      places[count++] = (skydiff_Place){scene.after[n].x, scene.after[n].y};
    }
  }
  watch(&steady, places, count);
  watch(&scene, places, count);
  Tally with = {0}, without = {0};
  add_watched(&without, &steady, preview(&steady), 0);
  measure_under_cloud(&with, &scene, 0);
  int worse = 0;
  for (int i = 0; i < with.count; i++) {
    worse += with.errors[i] > 1.5 * without.errors[i] ||
             fabs(with.misses[i] - without.misses[i]) > without.errors[i];
  }
  CHECK(worse <= 1 + count / 50, "%d of %d are worse", worse, count);
}

int main(int argc, char **argv) {
  read_arguments(argc, argv);
  RUN(test_a_star_that_fades_on_a_clear_night, 3);
  RUN_SOME(test_variables_are_no_cloud, 30);
  RUN(test_a_steady_star_under_a_thin_cloud, 6);
  RUN_SOME(test_steady_stars_under_any_cloud, 75);
  return has_any_failed();
}
