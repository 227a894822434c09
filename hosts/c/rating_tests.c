// Tests that a new star on empty sky gets the significance that the noise there allows.
#include <math.h>
#include <stdlib.h>

#include "trial.h"

static int compare(const void *a, const void *b) {
  return (*(const double *)a > *(const double *)b) - (*(const double *)a < *(const double *)b);
}

static double median(double *values, int count) {
  qsort(values, count, sizeof *values, compare);
  return values[count / 2];
}

static bool is_new_star_at(const Scene *scene, int n, skydiff_Spot spot) {
  return scene->before[n].flux == 0 && spot.flux > 0 && distance(spot, scene->after[n]) <= 2.5;
}

// Checks that the job succeeded, and that it's clean but for the new stars. Gives each source its
// significance, or 0 if it isn't listed, and returns how many are.
static int rate(const Scene *scene, Result result, double *ratings) {
  for (int n = 0; n < scene->count; n++) ratings[n] = 0;
  CHECK(result.kind == skydiff_ReportOrRefusal_ok, "refused, for reason %d", result.failed.kind);
  if (result.kind != skydiff_ReportOrRefusal_ok) return 0;

  int listed = 0, strays = 0;
  double top = 0;
  for (size_t i = 0; i < result.ok.spots.size; i++) {
    skydiff_Spot spot = result.ok.spots.data[i];
    int n = 0;
    while (n < scene->count && (ratings[n] > 0 || !is_new_star_at(scene, n, spot))) n++;
    if (n < scene->count) {
      ratings[n] = spot.significance;
      listed++;
    } else {
      strays++;
      top = fmax(top, spot.significance);
    }
  }
  CHECK(strays <= 3 && top < 6, "%d false spots, at up to %.1f sigma", strays, top);
  trial.strays += strays;
  skydiff_drop_Report(&result.ok);
  return listed;
}

static int count_listed(const Scene *scene) {
  double ratings[MAX_STARS];
  return rate(scene, subtract(scene), ratings);
}

enum { GRID_STARS = 400, PLACES = 25 };

static Scene deep_field_b(double fwhm) {
  Scene scene = field_b(2.8, fwhm);
  scene.archived.frames = 9;
  return scene;
}

static Scene field_d(double fwhm) {
  Scene scene = deep_field_b(fwhm);
  for (int n = 0; n < GRID_STARS; n++) scene.before[n].flux = scene.after[n].flux = 300000;
  return scene;
}

static Scene with_new_stars(Scene scene, double flux) {
  for (int n = 0; n < PLACES; n++) {
    add_star(&scene, 112 + 200 * (n % 5), 112 + 200 * (n / 5), 0, flux);
  }
  return scene;
}

static void test_faint_new_stars_among_bright_ones(void) {
  Scene scene = with_new_stars(field_d(5), 1800);
  int listed = 0;
  for (int draw = 0; draw < 4; draw++) listed += count_listed(&scene);
  CHECK(listed >= 92, "%d of 100 are listed", listed);
}

static void test_one_faint_new_star_among_bright_ones(void) {
  Scene scene = field_d(5);
  add_star(&scene, 512, 512, 0, 1800);
  int listed = 0;
  for (int draw = 0; draw < 20; draw++) listed += count_listed(&scene);
  CHECK(listed >= 18, "it's listed in %d of 20", listed);
}

static void check_median_rating(Scene field, double low, double high) {
  Scene scene = with_new_stars(field, 4000);
  double ratings[MAX_STARS];
  int listed = rate(&scene, subtract(&scene), ratings);
  double middle = median(ratings + GRID_STARS, PLACES);
  CHECK(listed == PLACES, "%d are listed", listed);
  CHECK(low <= middle && middle <= high, "the median is %.1f sigma", middle);
}

static void test_the_ratings_of_new_stars_among_bright_ones(void) {
  check_median_rating(field_d(5), 14, 18.5);
  check_median_rating(deep_field_b(5), 14, 18.5);
  check_median_rating(field_d(3.8), 18, 24);
}

// Adds a star of 4000 to fields B and D, on a night that `spoil` has changed.
static void check_both_fields(void (*spoil)(Night *)) {
  for (int n = 0; n < 2; n++) {
    Scene scene = n ? field_d(5) : deep_field_b(3.8);
    spoil(&scene.last);
    add_star(&scene, 512, 512, 0, 4000);
    CHECK(count_listed(&scene) == 1, "it isn't listed");
  }
}

static void resample(Night *night) { night->shift = 0.5; }

static void understate(Night *night) { night->understatement = 0.2; }

static void test_a_resampled_exposure(void) { check_both_fields(resample); }

static void test_understated_noise(void) { check_both_fields(understate); }

int main(int argc, char **argv) {
  read_arguments(argc, argv);
  RUN(test_faint_new_stars_among_bright_ones, 1);
  RUN(test_one_faint_new_star_among_bright_ones, 1);
  RUN_SOME(test_the_ratings_of_new_stars_among_bright_ones, 5);
  RUN_SOME(test_a_resampled_exposure, 5);
  RUN_SOME(test_understated_noise, 5);
  return has_any_failed();
}
