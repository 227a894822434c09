// Tests that each watched place gets its spot, and that its flux is right however faint it is.
#include <assert.h>
#include <math.h>
#include <string.h>

#include "watching.h"

static_assert(skydiff_Kind_star == 0 && skydiff_Kind_spike == 1 && skydiff_Kind_trail == 2 &&
                  skydiff_Kind_watched == 3,
              "the kinds keep their numbers");

enum { GAPS = 361 };

// Checks that the job without its watch list, and with the same noise, gives the same but for the
// watched spots. Returns the result with it.
static Result subtract_both_ways(const Scene *scene) {
  Scene plain = *scene;
  watch(&plain, NULL, 0);
  Frame outs[] = {new_frame(scene->side, scene->side), new_frame(scene->side, scene->side)};
  Result without = preview_into(outs[0], &plain);
  Result with = subtract_into(outs[1], scene);
  CHECK(are_same_frames(outs[0], outs[1]), "the outputs differ");
  for (int i = 0; i < 2; i++) free_frame(&outs[i]);
  if (!is_ok(without) || !is_ok(with)) return with;

  skydiff_Report a = without.ok, b = with.ok;
  bool are_same = a.spots.size == found_count(b) && a.stars.size == b.stars.size &&
                  !memcmp(a.stars.data, b.stars.data, a.stars.size * sizeof *a.stars.data) &&
                  a.flux_scale == b.flux_scale && a.fwhm == b.fwhm && a.misfit == b.misfit &&
                  a.spike_count == b.spike_count && a.trail_count == b.trail_count;
  for (size_t i = 0; are_same && i < a.spots.size; i++) {
    are_same = are_same_spots(a.spots.data[i], b.spots.data[i]) &&
               !b.spots.data[i].watch_number.is_some;
  }
  CHECK(are_same, "the reports differ");
  skydiff_drop_Report(&a);
  return with;
}

// Checks that what's listed at 6 sigma or more, apart from the watched spots, is `count` stars.
static void check_stars(skydiff_Report report, size_t count) {
  size_t clear = 0;
  for (size_t i = 0; i < found_count(report); i++) {
    if (report.spots.data[i].significance < 6) continue;
    CHECK(is_star(report.spots.data[i]), "spot %zu isn't a star", i);
    clear++;
  }
  CHECK(clear == count, "%zu stars are listed", clear);
}

// Watches the gaps in the grid, each of which has a new star of `flux`.
static Tally measure_gaps(double flux) {
  Scene scene = field_b_at_any_width();
  skydiff_Place gaps[GAPS];
  for (int n = 0; n < GAPS; n++) {
    gaps[n] = (skydiff_Place){.x = 62.3 + 50 * (n % 19), .y = 61.6 + 50 * (n / 19)};
    add_star(&scene, gaps[n].x, gaps[n].y, 0, flux);
  }
  watch(&scene, gaps, GAPS);
  Tally tally = {0};
  for (int job = 0; job < 3; job++) measure_watched(&tally, &scene, flux);
  CHECK(fabs(mean_miss(&tally)) <= 50, "the mean flux is off by %.0f", mean_miss(&tally));
  check_nine_in_ten(&tally, 2);
  return tally;
}

static void test_empty_gaps(void) {
  Tally tally = measure_gaps(0);
  double error = median(tally.errors, tally.count), scatter = scatter_of(&tally);
  CHECK(error <= 1.3 * scatter, "errors of %.0f, for a scatter of %.0f", error, scatter);
}

static void test_faint_stars_in_the_gaps(void) { measure_gaps(400); }

static void test_steady_stars(void) {
  Scene scene = field_b_at_any_width();
  skydiff_Place stars[GRID_STARS];
  for (int n = 0; n < GRID_STARS; n++) {
    stars[n] = (skydiff_Place){.x = scene.after[n].x, .y = scene.after[n].y};
  }
  watch(&scene, stars, GRID_STARS);
  Tally tally = {0};
  for (int job = 0; job < 2; job++) measure_watched(&tally, &scene, 0);
  check_nine_in_ten(&tally, 3);
  Result result = subtract_both_ways(&scene);
  if (is_ok(result)) drop_result(result);
}

static void test_places_that_are_listed_too(void) {
  Scene scene = field_b_at_any_width();
  add_star(&scene, 512, 512, 0, 60000);
  scene.after[13 * 20 + 13].flux -= 60000;
  watch(&scene, (skydiff_Place[]){{687, 687}, {512, 512}, {512, 512}}, 3);
  Result result = subtract_both_ways(&scene);
  if (!is_ok(result)) return;
  check_stars(result.ok, 2);
  const skydiff_Spot *spots = watched_spots(&scene, result.ok);
  if (spots) {
    CHECK(fabs(spots[0].flux + 60000) <= 6000, "the fading is %.0f", spots[0].flux);
    CHECK(fabs(spots[1].flux - 60000) <= 3000, "the new star has %.0f", spots[1].flux);
    CHECK(spots[2].flux == spots[1].flux, "a place has two fluxes");
  }
  drop_result(result);
}

static void check_one_watched(skydiff_Report report, skydiff_Place place, int number) {
  size_t found = found_count(report), count = report.spots.size - found;
  CHECK(count == 1, "%zu watched spots are listed", count);
  if (count == 1) check_place(report.spots.data[found], place, number);
}

static void test_places_that_cant_be_measured(void) {
  Scene scene = field_b_at_any_width();
  skydiff_Place places[] = {{-3, 500}, {512, 712}, {2000, 10}, {NAN, 40}};
  watch(&scene, places, 4);
  Result result = subtract_both_ways(&scene);
  if (!is_ok(result)) return;
  check_one_watched(result.ok, places[1], 1);
  drop_result(result);
}

static void test_a_place_that_saturates(void) {
  Scene scene = field_a_at_any_width();
  add_star(&scene, 291, 291, 0, 3e6);
  skydiff_Place places[] = {{291, 291}, {431, 81}};
  watch(&scene, places, 2);
  Result result = subtract(&scene);
  if (!is_ok(result)) return;
  check_stars(result.ok, 0);
  check_one_watched(result.ok, places[1], 1);
  drop_result(result);
}

static void test_stars_only(void) {
  Scene scene = field_b_at_any_width();
  add_star(&scene, 512, 512, 0, 60000);
  add_hot_pixel(&scene, 212, 212, 3000);
  add_trail(&scene, 112, 812, 912, 812, 2000);
  watch(&scene, (skydiff_Place[]){{312, 612}}, 1);
  scene.stars_only = true;
  Result result = subtract_both_ways(&scene);
  if (!is_ok(result)) return;
  check_stars(result.ok, 1);
  watched_spots(&scene, result.ok);
  CHECK(result.ok.spike_count == 1 && result.ok.trail_count == 1, "the counts are %d and %d",
        (int)result.ok.spike_count, (int)result.ok.trail_count);
  drop_result(result);
}

static void check_lone_places(Scene field) {
  enum { COUNT = 40 };
  double change = any_faint_change();
  Tally tally = {0};
  for (int job = 0; job < 4; job++) {
    Scene scene = field;
    skydiff_Place places[COUNT];
    for (int n = 0; n < COUNT; n++) {
      Source place = lone_place(&scene);
      places[n] = (skydiff_Place){place.x, place.y};
      add_change_of(&scene, places[n], change);
    }
    watch(&scene, places, COUNT);
    measure_watched(&tally, &scene, change);
  }
  check_mean_and_errors(&tally);
}

static void test_places_in_any_field(void) { check_lone_places(any_field()); }

static void test_places_on_any_sharper_night(void) {
  check_lone_places(any_field_on_a_sharper_night());
}

// A tenth of the stars change by too little to be listed or dropped from the fit.
static void test_faint_variables_among_the_fitted_stars(void) {
  enum { COUNT = 40 };
  Scene scene = field_b_at_any_width();
  double change = trial.draw % 2 ? 300 : -300;
  skydiff_Place places[COUNT];
  for (int n = 0; n < COUNT; n++) {
    Source *star = &scene.after[10 * n + n / 2 % 5 * 2];
    star->flux += change;
    places[n] = (skydiff_Place){star->x, star->y};
  }
  watch(&scene, places, COUNT);
  Tally tally = {0};
  for (int job = 0; job < 4; job++) measure_watched(&tally, &scene, change);
  check_mean_and_errors(&tally);
}

// Each is watched twice, and again from a little way off, and mustn't be taken off its neighbors
// more than once.
static void test_faint_stars_in_a_row(void) {
  enum { STARS = 150 };
  Scene scene = field_a();
  scene.last.fwhm = (double[]){3.8, 5}[trial.draw % 2];
  skydiff_Place places[3 * STARS];
  for (int n = 0; n < STARS; n++) {
    skydiff_Place place = {80.3 + 12 * (n % 30), 80.6 + 70 * (n / 30)};
    add_change_of(&scene, place, 700);
    places[3 * n] = places[3 * n + 1] = place;
    places[3 * n + 2] = (skydiff_Place){place.x + 0.2, place.y};
  }
  watch(&scene, places, 3 * STARS);
  Tally tally = {0};
  for (int job = 0; job < 4; job++) measure_watched(&tally, &scene, 700);
  CHECK(fabs(mean_miss(&tally)) <= 50, "the mean flux is off by %.0f", mean_miss(&tally));
  check_nine_in_ten(&tally, 2);
  for (int i = 0; i < tally.count; i += 3) {
    CHECK(tally.misses[i] == tally.misses[i + 1], "a place has two fluxes");
  }
}

// The places fall on stars, in their wings and on each other.
static void test_a_long_list(void) {
  static skydiff_Place places[MAX_FLUXES];
  for (int n = 0; n < MAX_FLUXES; n++) {
    places[n].x = between(7, 1016);
    places[n].y = between(7, 1016);
  }
  Scene scene = deep_field_b(3.8);
  watch(&scene, places, MAX_FLUXES);
  Tally tally = {0};
  measure_watched(&tally, &scene, 0);
  check_mean_and_errors(&tally);
}

int main(int argc, char **argv) {
  read_arguments(argc, argv);
  RUN(test_empty_gaps, 3);
  RUN(test_faint_stars_in_the_gaps, 3);
  RUN(test_steady_stars, 3);
  RUN(test_places_that_are_listed_too, 3);
  RUN(test_places_that_cant_be_measured, 3);
  RUN(test_a_place_that_saturates, 3);
  RUN(test_stars_only, 3);
  RUN_SOME(test_places_in_any_field, 40);
  RUN_STRETCHED(test_places_in_any_field, 20);
  RUN_STRETCHED(test_places_on_any_sharper_night, 20);
  RUN(test_faint_stars_in_a_row, 2);
  RUN(test_a_long_list, 1);
  RUN_SOME(test_faint_variables_among_the_fitted_stars, 10);
  return has_any_failed();
}
