// Tests that a watched flux leaves out the light of the changes, rays and trails beside it.
#include <math.h>

#include "watching.h"

static void add_bright_change(Scene *scene, Source host) {
  double before[] = {0, 1, 0.5}, after[] = {1, 0, 1};
  int way = trial.draw % 3;
  add_star(scene, host.x, host.y, before[way] * host.flux, after[way] * host.flux);
}

static void test_places_beside_any_change(void) {
  Scene field = field_a_on_any_night();
  double flux = log_between(10000, 300000);
  check_beside(field, add_bright_change, flux, between(7, 18));
}

static void add_new_star(Scene *scene, Source host) {
  add_star(scene, host.x, host.y, 0, host.flux);
}

// It's masked, so it has no spot.
static void test_places_beside_a_new_star_that_saturates(void) {
  Scene field = field_a_on_any_night();
  double flux = log_between(4e6, 3e7);
  check_beside(field, add_new_star, flux, between(20, 28));
}

static void add_any_ray(Scene *scene, Source host) {
  add_ray(scene, any_ray(host, 0, host.flux, trial.draw % 2));
}

// A ray in a resampled picture isn't one pixel wide.
static void test_places_under_any_ray(void) {
  Scene field = field_a_on_any_night();
  field.last.shift = 0;
  double light = log_between(500, 10000);
  check_beside(field, add_any_ray, light, between(0, 6));
}

static void measure_by_a_trail(Tally *tally, bool is_even) {
  enum { COUNT = 10 };
  Scene field = field_a_on_any_night();
  double change = any_faint_change(), light = log_between(800, 10000), away = between(0, 15);
  for (int job = 0; job < 8; job++) {
    Scene scene = field;
    double y = between(213, 219), slope = between(-0.02, 0.02);
    if (is_even) {
      add_trail(&scene, 0, y - 256 * slope, 512, y + 256 * slope, light);
    } else {
      Source line = {.y = y - 256 * slope, .dx = 512, .dy = 512 * slope};
      add_uneven_trail(&scene, line, any_flicker(light));
    }
    skydiff_Place places[COUNT];
    for (int n = 0; n < COUNT; n++) {
      double x = 50 + 45 * n;
      places[n] = (skydiff_Place){x, y + (x - 256) * slope + away};
      add_change_of(&scene, places[n], change);
    }
    watch(&scene, places, COUNT);
    measure_watched(tally, &scene, change);
  }
}

static void test_places_by_any_trail(void) {
  Tally tally = {0};
  measure_by_a_trail(&tally, true);
  check_mean_and_errors(&tally);
}

// A short flash isn't taken off, so the mean may be high. The errors have to allow for the rest.
static void test_places_by_any_uneven_trail(void) {
  static Tally tally;  // Over all of the draws.
  measure_by_a_trail(&tally, false);
  if (tally.count >= 250) check_nine_in_ten(&tally, 2);
}

int main(int argc, char **argv) {
  read_arguments(argc, argv);
  RUN_SOME(test_places_beside_any_change, 30);
  RUN_STRETCHED(test_places_beside_any_change, 15);
  RUN_SOME(test_places_beside_a_new_star_that_saturates, 20);
  RUN_SOME(test_places_under_any_ray, 20);
  RUN_SOME(test_places_by_any_trail, 20);
  RUN_SOME(test_places_by_any_uneven_trail, 20);
  return has_any_failed();
}
