// Tests that a star's flux is its whole light, and that its error is honest.
#include <math.h>
#include <stdlib.h>

#include "tally.h"

// Subtracts the scene, and adds each change that's listed at 10 sigma or more to the tally. Its
// miss and its error are fractions of the true change.
static void measure(Tally *tally, const Scene *scene) {
  Result result = subtract(scene);
  if (!is_ok(result)) return;
  for (int n = 0; n < scene->count; n++) {
    double change = (scene->after[n].flux - scene->before[n].flux) * scene->last.transparency;
    if (change == 0) continue;
    const skydiff_Spot *spot = spot_near(result.ok, scene->after[n], 2);
    if (!spot || spot->significance < 10) {
      tally->unlisted++;
      continue;
    }
    CHECK(is_star(*spot), "a change isn't called a star");
    add_flux(tally, spot->flux / change - 1, spot->flux_error / fabs(change));
  }
  drop_result(result);
}

static void check_median(Tally tally, double limit) {
  CHECK(tally.count > 0, "none is listed");
  if (tally.count == 0) return;
  double middle = median(tally.misses, tally.count);
  CHECK(fabs(middle) <= limit, "the median flux is off by %.1f%%", 100 * middle);
}

// Checks all of rule 14 of NOTES.md, for changes of one size on empty sky.
static void check_light(Tally tally) {
  CHECK(tally.unlisted == 0, "%d aren't listed", tally.unlisted);
  check_median(tally, 0.05);
  check_nine_in_ten(&tally, 2);
  double error = median(tally.errors, tally.count), scatter = scatter_of(&tally);
  CHECK(error <= 1.3 * scatter + 0.04, "errors of %.3f, for a scatter of %.3f", error, scatter);
}

static void check_new_stars(double beta) {
  Scene field = deep_field_b(trial.draw % 2 ? 5 : 3);
  field.archived.beta = field.last.beta = beta;
  Scene scene = with_new_stars(field, trial.draw / 2 % 2 ? 100000 : 4000);
  Tally tally = {0};
  for (int draw = 0; draw < 4; draw++) measure(&tally, &scene);
  check_light(tally);
}

static void test_new_gaussian_stars(void) { check_new_stars(INFINITY); }

static void test_new_stars_with_wings(void) { check_new_stars(3); }

static void test_new_stars_with_wide_wings(void) { check_new_stars(2.5); }

static void test_seeing_that_drifts(void) {
  Scene scene = with_new_stars(deep_field_b(3.6), 100000);
  scene.last.drift = 0.8 / 3.6;
  Tally tally = {0};
  measure(&tally, &scene);
  CHECK(tally.unlisted == 0, "%d aren't listed", tally.unlisted);
  for (int i = 0; i < tally.count; i++) {
    CHECK(fabs(tally.misses[i]) <= 0.06, "a flux is off by %.1f%%", 100 * tally.misses[i]);
  }
}

static void add_lone_star(Scene *scene, double before, double after) {
  Source place = lone_place(scene);
  add_star(scene, place.x, place.y, before, after);
}

static void check_median_and_errors(Tally tally, double limit) {
  check_median(tally, limit);
  check_errors_so_far(&tally, 150);
}

// Four jobs in one field, each with `count` more stars that `add_change` adds.
static void check_field(Scene field, void (*add_change)(Scene *), int count) {
  Tally tally = {0};
  for (int job = 0; job < 4; job++) {
    Scene scene = field;
    for (int n = 0; n < count; n++) add_change(&scene);
    measure(&tally, &scene);
  }
  check_median_and_errors(tally, 0.05);
}

static void add_new_star(Scene *scene) { add_lone_star(scene, 0, log_between(4000, 200000)); }

static void add_vanished_star(Scene *scene) { add_lone_star(scene, log_between(4000, 200000), 0); }

static void add_variable(Scene *scene) {
  double flux = log_between(50000, 250000), change = log_between(0.13, 0.4);
  add_lone_star(scene, flux, flux * (trial.draw % 2 ? 1 + change : 1 - change));
}

static void test_new_stars_in_any_field(void) { check_field(any_field(), add_new_star, 10); }

static void test_vanished_stars_in_any_field(void) {
  check_field(any_field(), add_vanished_star, 3);
}

static void test_variables_in_any_field(void) { check_field(any_field(), add_variable, 3); }

static void test_variables_on_any_sharper_night(void) {
  check_field(any_field_on_a_sharper_night(), add_variable, 3);
}

static void test_the_errors_of_bright_variables(void) {
  Scene scene = deep_field_b(trial.draw % 2 ? 5 : 3);
  scene.archived.beta = scene.last.beta = trial.draw / 2 % 2 ? 2.5 : INFINITY;
  for (int n = 0; n < PLACES; n += 2) {
    add_star(&scene, 112 + 200 * (n % 5), 112 + 200 * (n / 5), 250000, 290000);
  }
  Tally tally = {0};
  for (int draw = 0; draw < 4; draw++) measure(&tally, &scene);
  check_light(tally);
}

// Each faint star has one that's ten times as bright on both sides.
static void test_new_stars_in_a_row(void) {
  Scene scene = field_a();
  scene.last.fwhm = between(3, 5);
  for (int n = 0; n < 100; n++) {
    add_star(&scene, 100 + 12 * (n % 25), 81 + 70 * (n / 25), 0, n % 2 ? 10000 : 100000);
  }
  Tally tally = {0};
  measure(&tally, &scene);
  check_median_and_errors(tally, 0.05);
}

static void test_a_supernova(void) {
  Scene scene = deep_field_b(5);
  scene.archived.beta = scene.last.beta = trial.draw % 2 ? INFINITY : 3;
  add_galaxy(&scene, 512, 512, 1e6, (Shape){.fwhm = 15});
  add_star(&scene, 524, 512, 0, 30000);
  Tally tally = {0};
  for (int draw = 0; draw < 3; draw++) measure(&tally, &scene);
  CHECK(tally.unlisted == 0, "%d aren't listed", tally.unlisted);
  check_median(tally, 0.1);
}

// Seven jobs, each with a star that appears, vanishes or varies at some distance from the host.
static void check_near(const Scene *field, Source host, double nearest, double farthest) {
  Tally tally = {0};
  for (int job = 0; job < 7; job++) {
    Scene scene = *field;
    double angle = between(0, 2 * M_PI), away = between(nearest, farthest);
    double flux = log_between(10000, 80000);
    double before[] = {0, flux, 2 * flux}, after[] = {flux, 0, (job % 2 ? 3 : 1) * flux};
    add_star(&scene, host.x + away * cos(angle), host.y + away * sin(angle), before[trial.draw % 3],
             after[trial.draw % 3]);
    measure(&tally, &scene);
  }
  check_median_and_errors(tally, 0.1);
}

static void test_changes_on_any_galaxy(void) {
  Scene field = field_a_on_any_night();
  Source host = add_any_galaxy(&field, 2 * field.last.fwhm);
  check_near(&field, host, 0, 1.2 * fmin(host.shape.fwhm, 25));
}

// The star saturates in half of the draws.
static void test_changes_in_any_bright_stars_wings(void) {
  Scene field = field_a_on_any_night();
  double flux = trial.draw % 2 ? log_between(1e5, 4e5) : log_between(2e6, 3e7);
  add_star(&field, between(285, 297), between(285, 297), flux, flux);
  check_near(&field, field.after[A_STARS], trial.draw % 2 ? 8 : 22, trial.draw % 2 ? 16 : 32);
}

// The halo is brightest on a soft night with wide wings, and the change is only 10 to 20 sigma.
static void test_faint_changes_in_a_bright_halo(void) {
  Scene field = field_a();
  field.last.fwhm = 4.9;
  field.archived.beta = field.last.beta = 2.5;
  add_star(&field, 291, 291, 3e7, 3e7);
  Tally tally = {0};
  for (int job = 0; job < 9; job++) {
    Scene scene = field;
    double angle = job * M_PI / 2, away = between(24, 36);
    add_star(&scene, 291 + away * cos(angle), 291 + away * sin(angle), 0, 7000);
    measure(&tally, &scene);
  }
  check_median(tally, 0.1);
  CHECK(10 * count_within(&tally, 2) > 7 * tally.count, "the errors are too small");
}

int main(int argc, char **argv) {
  read_arguments(argc, argv);
  RUN(test_new_gaussian_stars, 4);
  RUN(test_new_stars_with_wings, 4);
  RUN(test_new_stars_with_wide_wings, 4);
  RUN(test_seeing_that_drifts, 3);
  RUN_SOME(test_new_stars_in_any_field, 30);
  RUN_STRETCHED(test_new_stars_in_any_field, 15);
  RUN_SOME(test_vanished_stars_in_any_field, 30);
  RUN_SOME(test_variables_in_any_field, 30);
  RUN_STRETCHED(test_variables_in_any_field, 15);
  RUN_STRETCHED(test_variables_on_any_sharper_night, 15);
  RUN_SOME(test_the_errors_of_bright_variables, 5);
  RUN_SOME(test_new_stars_in_a_row, 5);
  RUN(test_a_supernova, 2);
  RUN_SOME(test_changes_on_any_galaxy, 30);
  RUN_SOME(test_changes_in_any_bright_stars_wings, 30);
  RUN_SOME(test_faint_changes_in_a_bright_halo, 10);
  return has_any_failed();
}
