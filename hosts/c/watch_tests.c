// Tests that each watched place gets its spot, and that its flux is right however faint it is.
#include <assert.h>
#include <math.h>
#include <stdlib.h>
#include <string.h>

#include "tally.h"

static_assert(skydiff_Kind_star == 0 && skydiff_Kind_spike == 1 && skydiff_Kind_trail == 2 &&
                  skydiff_Kind_watched == 3,
              "the kinds keep their numbers");

enum { GAPS = 361 };

static void watch(Scene *scene, const skydiff_Place *places, size_t count) {
  scene->watch_list = (skydiff_PlaceSlice){places, count};
}

static bool is_watched(skydiff_Spot spot) { return spot.kind == skydiff_Kind_watched; }

// How many spots come before the watched ones.
static size_t found_count(skydiff_Report report) {
  size_t count = 0;
  while (count < report.spots.size && !is_watched(report.spots.data[count])) count++;
  return count;
}

static void check_place(skydiff_Spot spot, skydiff_Place place, int number) {
  CHECK(is_watched(spot) && spot.watch_number.is_some && spot.watch_number.value == number,
        "number %d is out of order", number);
  CHECK(distance(spot, (Source){.x = place.x, .y = place.y}) < 1e-6, "number %d has moved", number);
  CHECK(spot.significance == fabs(spot.flux) / spot.flux_error, "number %d is misrated", number);
}

// Checks that the list ends with a spot for each watched place, and returns the first of those.
static const skydiff_Spot *watched_spots(const Scene *scene, skydiff_Report report) {
  size_t found = found_count(report), count = report.spots.size - found;
  CHECK(count == scene->watch_list.size, "%zu of %zu are listed", count, scene->watch_list.size);
  if (count != scene->watch_list.size) return NULL;
  for (size_t n = 0; n < count; n++) {
    check_place(report.spots.data[found + n], scene->watch_list.data[n], n);
  }
  return report.spots.data + found;
}

// Adds the watched places to the tally, each of which has gained `change`.
static void add_watched(Tally *tally, const Scene *scene, Result result, double change) {
  if (!is_ok(result)) return;
  const skydiff_Spot *spots = watched_spots(scene, result.ok);
  for (size_t n = 0; spots && n < scene->watch_list.size; n++) {
    add_flux(tally, spots[n].flux - change * scene->last.transparency, spots[n].flux_error);
  }
  drop_result(result);
}

static void measure(Tally *tally, const Scene *scene, double change) {
  add_watched(tally, scene, subtract(scene), change);
}

// Checks that the job without its watch list, and with the same noise, gives the same but for the
// watched spots. Returns the result with it.
static Result subtract_both_ways(const Scene *scene) {
  Scene plain = *scene;
  watch(&plain, NULL, 0);
  Frame outs[] = {new_frame(scene->side, scene->side), new_frame(scene->side, scene->side)};
  Result without = preview_into(outs[0], &plain);
  Result with = subtract_into(outs[1], scene);
  CHECK(are_same_frames(outs[0], outs[1]), "the outputs differ");
  for (int i = 0; i < 2; i++) free_frame(&outs[i]);
  if (!is_ok(without) || !is_ok(with)) return with;

  skydiff_Report a = without.ok, b = with.ok;
  bool are_same = a.spots.size == found_count(b) && a.stars.size == b.stars.size &&
                  !memcmp(a.stars.data, b.stars.data, a.stars.size * sizeof *a.stars.data) &&
                  a.flux_scale == b.flux_scale && a.fwhm == b.fwhm && a.misfit == b.misfit &&
                  a.spike_count == b.spike_count && a.trail_count == b.trail_count;
  for (size_t i = 0; are_same && i < a.spots.size; i++) {
    are_same = are_same_spots(a.spots.data[i], b.spots.data[i]) &&
               !b.spots.data[i].watch_number.is_some;
  }
  CHECK(are_same, "the reports differ");
  skydiff_drop_Report(&a);
  return with;
}

// Checks that what's listed at 6 sigma or more, apart from the watched spots, is `count` stars.
static void check_stars(skydiff_Report report, size_t count) {
  size_t clear = 0;
  for (size_t i = 0; i < found_count(report); i++) {
    if (report.spots.data[i].significance < 6) continue;
    CHECK(is_star(report.spots.data[i]), "spot %zu isn't a star", i);
    clear++;
  }
  CHECK(clear == count, "%zu stars are listed", clear);
}

// Watches the gaps in the grid, each of which has a new star of `flux`.
static Tally measure_gaps(double flux) {
  Scene scene = field_b_at_any_width();
  skydiff_Place gaps[GAPS];
  for (int n = 0; n < GAPS; n++) {
    gaps[n] = (skydiff_Place){.x = 62.3 + 50 * (n % 19), .y = 61.6 + 50 * (n / 19)};
    add_star(&scene, gaps[n].x, gaps[n].y, 0, flux);
  }
  watch(&scene, gaps, GAPS);
  Tally tally = {0};
  for (int job = 0; job < 3; job++) measure(&tally, &scene, flux);
  CHECK(fabs(mean_miss(&tally)) <= 50, "the mean flux is off by %.0f", mean_miss(&tally));
  check_nine_in_ten(&tally, 2);
  return tally;
}

static void test_empty_gaps(void) {
  Tally tally = measure_gaps(0);
  double error = median(tally.errors, tally.count), scatter = scatter_of(&tally);
  CHECK(error <= 1.3 * scatter, "errors of %.0f, for a scatter of %.0f", error, scatter);
}

static void test_faint_stars_in_the_gaps(void) { measure_gaps(400); }

static void test_steady_stars(void) {
  Scene scene = field_b_at_any_width();
  skydiff_Place stars[GRID_STARS];
  for (int n = 0; n < GRID_STARS; n++) {
    stars[n] = (skydiff_Place){.x = scene.after[n].x, .y = scene.after[n].y};
  }
  watch(&scene, stars, GRID_STARS);
  Tally tally = {0};
  for (int job = 0; job < 2; job++) measure(&tally, &scene, 0);
  check_nine_in_ten(&tally, 3);
  Result result = subtract_both_ways(&scene);
  if (is_ok(result)) drop_result(result);
}

static void test_places_that_are_listed_too(void) {
  Scene scene = field_b_at_any_width();
  add_star(&scene, 512, 512, 0, 60000);
  scene.after[13 * 20 + 13].flux -= 60000;
  watch(&scene, (skydiff_Place[]){{687, 687}, {512, 512}, {512, 512}}, 3);
  Result result = subtract_both_ways(&scene);
  if (!is_ok(result)) return;
  check_stars(result.ok, 2);
  const skydiff_Spot *spots = watched_spots(&scene, result.ok);
  if (spots) {
    CHECK(fabs(spots[0].flux + 60000) <= 6000, "the fading is %.0f", spots[0].flux);
    CHECK(fabs(spots[1].flux - 60000) <= 3000, "the new star has %.0f", spots[1].flux);
    CHECK(spots[2].flux == spots[1].flux, "a place has two fluxes");
  }
  drop_result(result);
}

static void check_one_watched(skydiff_Report report, skydiff_Place place, int number) {
  size_t found = found_count(report), count = report.spots.size - found;
  CHECK(count == 1, "%zu watched spots are listed", count);
  if (count == 1) check_place(report.spots.data[found], place, number);
}

static void test_places_that_cant_be_measured(void) {
  Scene scene = field_b_at_any_width();
  skydiff_Place places[] = {{-3, 500}, {512, 712}, {2000, 10}, {NAN, 40}};
  watch(&scene, places, 4);
  Result result = subtract_both_ways(&scene);
  if (!is_ok(result)) return;
  check_one_watched(result.ok, places[1], 1);
  drop_result(result);
}

static void test_a_place_that_saturates(void) {
  Scene scene = field_a_at_any_width();
  add_star(&scene, 291, 291, 0, 3e6);
  skydiff_Place places[] = {{291, 291}, {431, 81}};
  watch(&scene, places, 2);
  Result result = subtract(&scene);
  if (!is_ok(result)) return;
  check_stars(result.ok, 0);
  check_one_watched(result.ok, places[1], 1);
  drop_result(result);
}

static void test_stars_only(void) {
  Scene scene = field_b_at_any_width();
  add_star(&scene, 512, 512, 0, 60000);
  add_hot_pixel(&scene, 212, 212, 3000);
  add_trail(&scene, 112, 812, 912, 812, 2000);
  watch(&scene, (skydiff_Place[]){{312, 612}}, 1);
  scene.stars_only = true;
  Result result = subtract_both_ways(&scene);
  if (!is_ok(result)) return;
  check_stars(result.ok, 1);
  watched_spots(&scene, result.ok);
  CHECK(result.ok.spike_count == 1 && result.ok.trail_count == 1, "the counts are %d and %d",
        (int)result.ok.spike_count, (int)result.ok.trail_count);
  drop_result(result);
}

// A change that's too faint to list, on any night.
static double any_faint_change(void) { return (double[]){0, 400, -400}[(int)between(0, 3)]; }

static void add_change(Scene *scene, skydiff_Place place, double change) {
  add_star(scene, place.x, place.y, fmax(-change, 0), fmax(change, 0));
}

// Checks rule 16 of NOTES.md. The mean may be off by a fifth of an error, and by what chance adds.
static void check_mean_and_errors(const Tally *tally) {
  double total = 0;
  for (int i = 0; i < tally->count; i++) total += tally->misses[i] / tally->errors[i];
  double bias = total / tally->count;
  CHECK(fabs(bias) <= 0.2 + 3 / sqrt(tally->count), "the mean is off by %.2f errors", bias);
  check_errors_so_far(tally, 250);
}

static void check_lone_places(Scene field) {
  enum { COUNT = 40 };
  double change = any_faint_change();
  Tally tally = {0};
  for (int job = 0; job < 4; job++) {
    Scene scene = field;
    skydiff_Place places[COUNT];
    for (int n = 0; n < COUNT; n++) {
      Source place = lone_place(&scene);
      places[n] = (skydiff_Place){place.x, place.y};
      add_change(&scene, places[n], change);
    }
    watch(&scene, places, COUNT);
    measure(&tally, &scene, change);
  }
  check_mean_and_errors(&tally);
}

static void test_places_in_any_field(void) { check_lone_places(any_field()); }

static void test_places_on_any_sharper_night(void) {
  check_lone_places(any_field_on_a_sharper_night());
}

// A tenth of the stars change by too little to be listed or dropped from the fit.
static void test_faint_variables_among_the_fitted_stars(void) {
  enum { COUNT = 40 };
  Scene scene = field_b_at_any_width();
  double change = trial.draw % 2 ? 300 : -300;
  skydiff_Place places[COUNT];
  for (int n = 0; n < COUNT; n++) {
    Source *star = &scene.after[10 * n + n / 2 % 5 * 2];
    star->flux += change;
    places[n] = (skydiff_Place){star->x, star->y};
  }
  watch(&scene, places, COUNT);
  Tally tally = {0};
  for (int job = 0; job < 4; job++) measure(&tally, &scene, change);
  check_mean_and_errors(&tally);
}

// Several jobs, each of which has something at nine places between field A's stars, which
// `add_host` adds. A faint change is watched at the distance `away` from each.
static void check_beside(Scene field, void (*add_host)(Scene *, Source), double flux, double away) {
  enum { HOSTS = 9 };
  double change = any_faint_change();
  Tally tally = {0};
  for (int job = 0; job < 12; job++) {
    Scene scene = field;
    skydiff_Place places[HOSTS];
    for (int n = 0; n < HOSTS; n++) {
      double x = 151 + 140 * (n % 3) + between(-1, 1), y = 151 + 140 * (n / 3) + between(-1, 1);
      add_host(&scene, (Source){.x = x, .y = y, .flux = flux});
      double angle = between(0, 2 * M_PI);
      places[n] = (skydiff_Place){x + away * cos(angle), y + away * sin(angle)};
      add_change(&scene, places[n], change);
    }
    watch(&scene, places, HOSTS);
    measure(&tally, &scene, change);
  }
  check_mean_and_errors(&tally);
}

static void add_host_galaxy(Scene *scene, Source host) {
  Shape shape = {.fwhm = 10 + 2 * (trial.draw % 4), .is_disk = trial.draw % 4 == 0};
  shape.flattening = between(0, 0.3);
  shape.angle = between(0, M_PI);
  add_galaxy(scene, host.x, host.y, host.flux, shape);
}

static void test_places_on_any_galaxy(void) {
  Scene field = field_a_on_any_night();
  double flux = log_between(5e4, 3e6);
  check_beside(field, add_host_galaxy, flux, between(0, 16));
}

static void add_steady_star(Scene *scene, Source host) {
  add_star(scene, host.x, host.y, host.flux, host.flux);
}

// The stars saturate in half of the draws.
static void test_places_in_any_bright_stars_wings(void) {
  Scene field = field_a_on_any_night();
  double flux = trial.draw % 2 ? log_between(1e5, 4e5) : log_between(2e6, 3e7);
  check_beside(field, add_steady_star, flux, trial.draw % 2 ? between(8, 16) : between(22, 32));
}

static void add_bright_change(Scene *scene, Source host) {
  double before[] = {0, 1, 0.5}, after[] = {1, 0, 1};
  int way = trial.draw % 3;
  add_star(scene, host.x, host.y, before[way] * host.flux, after[way] * host.flux);
}

static void test_places_beside_any_change(void) {
  Scene field = field_a_on_any_night();
  double flux = log_between(10000, 300000);
  check_beside(field, add_bright_change, flux, between(7, 18));
}

static void add_new_star(Scene *scene, Source host) {
  add_star(scene, host.x, host.y, 0, host.flux);
}

// It's masked, so it has no spot.
static void test_places_beside_a_new_star_that_saturates(void) {
  Scene field = field_a_on_any_night();
  double flux = log_between(4e6, 3e7);
  check_beside(field, add_new_star, flux, between(20, 28));
}

static void add_any_ray(Scene *scene, Source host) {
  add_ray(scene, any_ray(host, 0, host.flux, trial.draw % 2));
}

// A ray in a resampled picture isn't one pixel wide.
static void test_places_under_any_ray(void) {
  Scene field = field_a_on_any_night();
  field.last.shift = 0;
  double light = log_between(500, 10000);
  check_beside(field, add_any_ray, light, between(0, 6));
}

static void measure_by_a_trail(Tally *tally, bool is_even) {
  enum { COUNT = 10 };
  Scene field = field_a_on_any_night();
  double change = any_faint_change(), light = log_between(800, 10000), away = between(0, 15);
  for (int job = 0; job < 8; job++) {
    Scene scene = field;
    double y = between(213, 219), slope = between(-0.02, 0.02);
    if (is_even) {
      add_trail(&scene, 0, y - 256 * slope, 512, y + 256 * slope, light);
    } else {
      Source line = {.y = y - 256 * slope, .dx = 512, .dy = 512 * slope};
      add_uneven_trail(&scene, line, any_flicker(light));
    }
    skydiff_Place places[COUNT];
    for (int n = 0; n < COUNT; n++) {
      double x = 50 + 45 * n;
      places[n] = (skydiff_Place){x, y + (x - 256) * slope + away};
      add_change(&scene, places[n], change);
    }
    watch(&scene, places, COUNT);
    measure(tally, &scene, change);
  }
}

static void test_places_by_any_trail(void) {
  Tally tally = {0};
  measure_by_a_trail(&tally, true);
  check_mean_and_errors(&tally);
}

// A short flash isn't taken off, so the mean may be high. The errors have to allow for the rest.
static void test_places_by_any_uneven_trail(void) {
  static Tally tally;  // Over all of the draws.
  measure_by_a_trail(&tally, false);
  if (tally.count >= 250) check_nine_in_ten(&tally, 2);
}

// Each is watched twice, and again from a little way off, and mustn't be taken off its neighbors
// more than once.
static void test_faint_stars_in_a_row(void) {
  enum { STARS = 150 };
  Scene scene = field_a();
  scene.last.fwhm = (double[]){3.8, 5}[trial.draw % 2];
  skydiff_Place places[3 * STARS];
  for (int n = 0; n < STARS; n++) {
    skydiff_Place place = {80.3 + 12 * (n % 30), 80.6 + 70 * (n / 30)};
    add_change(&scene, place, 700);
    places[3 * n] = places[3 * n + 1] = place;
    places[3 * n + 2] = (skydiff_Place){place.x + 0.2, place.y};
  }
  watch(&scene, places, 3 * STARS);
  Tally tally = {0};
  for (int job = 0; job < 4; job++) measure(&tally, &scene, 700);
  CHECK(fabs(mean_miss(&tally)) <= 50, "the mean flux is off by %.0f", mean_miss(&tally));
  check_nine_in_ten(&tally, 2);
  for (int i = 0; i < tally.count; i += 3) {
    CHECK(tally.misses[i] == tally.misses[i + 1], "a place has two fluxes");
  }
}

// The places fall on stars, in their wings and on each other.
static void test_a_long_list(void) {
  static skydiff_Place places[MAX_FLUXES];
  for (int n = 0; n < MAX_FLUXES; n++) {
    places[n].x = between(7, 1016);
    places[n].y = between(7, 1016);
  }
  Scene scene = deep_field_b(3.8);
  watch(&scene, places, MAX_FLUXES);
  Tally tally = {0};
  measure(&tally, &scene, 0);
  check_mean_and_errors(&tally);
}

// The grid's star at (587, 587).
enum { MIDDLE = 11 * 20 + 11 };

static Scene even_grid(double flux) {
  Scene scene = field_b_at_any_width();
  for (int n = 0; n < GRID_STARS; n++) scene.before[n].flux = scene.after[n].flux = flux;
  return scene;
}

// Like `measure`, but the job may be refused as cloudy, if it also is without its watch list.
static void measure_under_cloud(Tally *tally, const Scene *scene, double change) {
  Scene plain = *scene;
  watch(&plain, NULL, 0);
  Result without = preview(&plain);
  drop_result(without);
  if (is_cloudy(without)) {
    CHECK(is_cloudy(subtract(scene)), "it's refused only without the watch list");
  } else {
    measure(tally, scene, change);
  }
}

static void test_a_steady_star_under_a_thin_cloud(void) {
  Scene scene = even_grid(100000);
  add_cloud(&scene, 587, 587, 60, trial.draw % 2 ? 0.15 : 0.04);
  scene.spot_threshold = trial.draw % 2 ? 20 : 0;
  watch(&scene, (skydiff_Place[]){{587, 587}}, 1);
  Tally tally = {0};
  for (int job = 0; job < 2; job++) measure_under_cloud(&tally, &scene, 0);
  check_nine_in_ten(&tally, 2);
}

static void test_a_star_that_fades_on_a_clear_night(void) {
  Scene scene = even_grid(100000);
  scene.after[MIDDLE].flux -= 4000;
  watch(&scene, (skydiff_Place[]){{587, 587}}, 1);
  Tally tally = {0};
  for (int job = 0; job < 6; job++) measure(&tally, &scene, 0);
  CHECK(-4500 <= mean_miss(&tally) && mean_miss(&tally) <= -3300, "the mean flux is %.0f",
        mean_miss(&tally));
  for (int i = 0; i < tally.count; i++) {
    CHECK(tally.errors[i] < 700, "the error is %.0f", tally.errors[i]);
  }
}

// A small grid or a large one, or scattered stars of any brightness.
static Scene any_starry_field(void) {
  if (trial.draw % 4 == 2) return any_field();
  Scene scene = trial.draw % 2 ? scattered_field(between(500, 1200))
                               : even_grid(log_between(20000, 200000));
  draw_nights(&scene);
  return scene;
}

// Whether a star is well measured, and has no other near it.
static bool is_clear_star(const Scene *scene, int n) {
  Source star = scene->before[n];
  for (int i = 0; i < scene->count; i++) {
    Source other = scene->before[i];
    double room = other.flux > 250000 ? 35 : other.flux > 0.1 * star.flux ? 14 : 0;
    if (i != n && hypot(star.x - other.x, star.y - other.y) < room) return false;
  }
  return star.flux >= 15000 && star.flux <= 250000 && fmin(star.x, star.y) > 20 &&
         fmax(star.x, star.y) < scene->side - 20;
}

// Watches the steady stars under one cloud or several, of any size and depth, which five stars or
// more show clearly. Most of these are too thin for the threshold, and so aren't refused.
static void test_steady_stars_under_any_cloud(void) {
  Scene clear = any_starry_field(), scene;
  skydiff_Place places[MAX_STARS];
  int count, shown;
  do {
    scene = clear;
    double size = log_between(30, 150), depth = log_between(0.02, 0.3);
    for (int left = trial.draw % 3 ? 1 : 5; left > 0; left--) {
      add_cloud(&scene, between(0, scene.side), between(0, scene.side), size, depth);
    }
    count = shown = 0;
    for (int n = 0; n < scene.count; n++) {
      double flux = scene.before[n].flux, lost = flux - scene.after[n].flux;
      if (lost < 0.3 * depth * flux || !is_clear_star(&clear, n)) continue;
      places[count++] = (skydiff_Place){scene.after[n].x, scene.after[n].y};
      shown += lost > 1500 + 0.01 * flux;
    }
  } while (shown < 5);
  scene.spot_threshold = trial.draw % 5 ? 50 : 0;
  watch(&scene, places, count);
  Tally tally = {0};
  measure_under_cloud(&tally, &scene, 0);

  // The stars under one cloud are often off together, so each draw counts once.
  static double within, draws;
  if (tally.count == 0) return;
  for (int i = 0; i < count; i++) {
    if (fabs(tally.misses[i]) <= 2 * tally.errors[i]) within += 1.0 / count;
  }
  draws++;
  CHECK(draws < 5 || within >= 0.9 * draws, "%.0f%% are within two errors", 100 * within / draws);
}

// Up to a tenth of the stars fade, and so do three of one star's nearest neighbors in
// the grid. The others' fluxes and errors are as they are without that.
static void test_variables_are_no_cloud(void) {
  Scene steady = any_starry_field(), scene = steady;
  skydiff_Place places[MAX_STARS];
  int count = 0;
  double share = between(0, 0.1);
  for (int n = 0; n < scene.count; n++) {
    bool is_neighbor = abs(n - MIDDLE) == 1 || n == MIDDLE + 20;
    if (!is_clear_star(&steady, n)) continue;
    if (is_neighbor || (n != MIDDLE && between(0, 1) < share)) {
      scene.after[n].flux *= 1 - log_between(0.03, 0.5);
    } else {
      places[count++] = (skydiff_Place){scene.after[n].x, scene.after[n].y};
    }
  }
  watch(&steady, places, count);
  watch(&scene, places, count);
  Tally with = {0}, without = {0};
  add_watched(&without, &steady, preview(&steady), 0);
  measure_under_cloud(&with, &scene, 0);
  int worse = 0;
  for (int i = 0; i < with.count; i++) {
    worse += with.errors[i] > 1.5 * without.errors[i] ||
             fabs(with.misses[i] - without.misses[i]) > without.errors[i];
  }
  CHECK(worse <= 1 + count / 50, "%d of %d are worse", worse, count);
}

static void run_plain_fields(void) {
  RUN(test_empty_gaps, 3);
  RUN(test_faint_stars_in_the_gaps, 3);
  RUN(test_steady_stars, 3);
  RUN(test_places_that_are_listed_too, 3);
  RUN(test_places_that_cant_be_measured, 3);
  RUN(test_a_place_that_saturates, 3);
  RUN(test_stars_only, 3);
  RUN_SOME(test_places_in_any_field, 40);
  RUN_STRETCHED(test_places_in_any_field, 20);
  RUN_STRETCHED(test_places_on_any_sharper_night, 20);
  RUN(test_faint_stars_in_a_row, 2);
  RUN(test_a_long_list, 1);
  RUN(test_a_star_that_fades_on_a_clear_night, 3);
  RUN_SOME(test_variables_are_no_cloud, 30);
}

static void run_clouds_and_galaxies(void) {
  RUN_SOME(test_places_on_any_galaxy, 20);
  RUN_STRETCHED(test_places_on_any_galaxy, 10);
  RUN(test_a_steady_star_under_a_thin_cloud, 6);
  RUN_SOME(test_steady_stars_under_any_cloud, 75);
}

static void run_neighbours(void) {
  RUN_SOME(test_faint_variables_among_the_fitted_stars, 10);
  RUN_SOME(test_places_in_any_bright_stars_wings, 20);
  RUN_STRETCHED(test_places_in_any_bright_stars_wings, 10);
  RUN_SOME(test_places_beside_any_change, 30);
  RUN_STRETCHED(test_places_beside_any_change, 15);
  RUN_SOME(test_places_beside_a_new_star_that_saturates, 20);
  RUN_SOME(test_places_under_any_ray, 20);
  RUN_SOME(test_places_by_any_trail, 20);
  RUN_SOME(test_places_by_any_uneven_trail, 20);
}

// The gate runs each part from a script of its own, to keep them under a minute.
static bool wants_part(const char *part) { return wants_all || !strcmp(part, PART); }

int main(int argc, char **argv) {
  read_arguments(argc, argv);
  if (wants_part("plain")) run_plain_fields();
  if (wants_part("clouds")) run_clouds_and_galaxies();
  if (wants_part("neighbours")) run_neighbours();
  return has_any_failed();
}
