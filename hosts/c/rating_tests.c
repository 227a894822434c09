// Tests that a new star on empty sky gets the significance that the noise there allows.
#include <math.h>

#include "trial.h"

static bool is_new_star_at(const Scene *scene, int n, skydiff_Spot spot) {
  return scene->before[n].flux == 0 && spot.flux > 0 && distance(spot, scene->after[n]) <= 2.5;
}

// Checks that the job succeeded, and that it's clean but for the new stars. Gives each source its
// significance, or 0 if it isn't listed, and returns how many are.
static int rate(const Scene *scene, Result result, double *ratings) {
  for (int n = 0; n < scene->count; n++) ratings[n] = 0;
  if (!is_ok(result)) return 0;

  int listed = 0, strays = 0;
  for (size_t i = 0; i < result.ok.spots.size; i++) {
    skydiff_Spot spot = result.ok.spots.data[i];
    int n = 0;
    while (n < scene->count && (ratings[n] > 0 || !is_new_star_at(scene, n, spot))) n++;
    if (n < scene->count) {
      CHECK(is_star(spot), "a new star isn't called one");
      ratings[n] = spot.significance;
      listed++;
    } else {
      check_stray(spot, &strays);
    }
  }
  drop_result(result);
  return listed;
}

static int count_listed(const Scene *scene) {
  double ratings[MAX_STARS];
  return rate(scene, subtract(scene), ratings);
}

static Scene field_d(double fwhm) {
  Scene scene = deep_field_b(fwhm);
  for (int n = 0; n < GRID_STARS; n++) scene.before[n].flux = scene.after[n].flux = 300000;
  return scene;
}

static void test_faint_new_stars_among_bright_ones(void) {
  Scene scene = with_new_stars(field_d(5), 1800);
  int listed = 0;
  for (int draw = 0; draw < 4; draw++) listed += count_listed(&scene);
  CHECK(listed >= 92, "%d of 100 are listed", listed);
}

static void test_one_faint_new_star_among_bright_ones(void) {
  Scene scene = field_d(5);
  add_star(&scene, 512, 512, 0, 1800);
  int listed = 0;
  for (int draw = 0; draw < 20; draw++) listed += count_listed(&scene);
  CHECK(listed >= 18, "it's listed in %d of 20", listed);
}

static void check_median_rating(Scene field, double low, double high) {
  Scene scene = with_new_stars(field, 4000);
  double ratings[MAX_STARS];
  int listed = rate(&scene, subtract(&scene), ratings);
  double middle = median(ratings + GRID_STARS, PLACES);
  CHECK(listed == PLACES, "%d are listed", listed);
  CHECK(low <= middle && middle <= high, "the median is %.1f sigma", middle);
}

static void test_the_ratings_of_new_stars_among_bright_ones(void) {
  check_median_rating(field_d(5), 14, 18.5);
  check_median_rating(deep_field_b(5), 14, 18.5);
  check_median_rating(field_d(3.8), 18, 24);
}

// Adds a star of 4000 to fields B and D, on a night that `spoil` has changed.
static void check_both_fields(void (*spoil)(Night *)) {
  for (int n = 0; n < 2; n++) {
    Scene scene = n ? field_d(5) : deep_field_b(3.8);
    spoil(&scene.last);
    add_star(&scene, 512, 512, 0, 4000);
    CHECK(count_listed(&scene) == 1, "it isn't listed");
  }
}

static void resample(Night *night) { night->shift = 0.5; }

static void understate(Night *night) { night->understatement = 0.2; }

static void test_a_resampled_exposure(void) { check_both_fields(resample); }

static void test_understated_noise(void) { check_both_fields(understate); }

static void add_seam(Night *night) {
  night->seam = 312;
  night->step = 50;
}

static void test_a_masked_seam(void) { check_both_fields(add_seam); }

// The seam is in either picture, and the step is up to four times a pixel's noise, either way.
static void test_any_masked_seam(void) {
  Scene scene = field_a();
  scene.last.fwhm = between(3, 5);
  Night *night = trial.draw % 3 ? &scene.last : &scene.archived;
  night->seam = between(40, 470);
  night->step = (trial.draw % 2 ? 1 : -1) * between(23, 92);
  add_star(&scene, night->seam < 256 ? 361 : 151, 291, 0, 4000);
  CHECK(count_listed(&scene) == 1, "it isn't listed");
}

static void test_a_new_star_that_saturates(void) {
  Scene scene = deep_field_b(3.8);
  add_star(&scene, 512, 512, 0, 3e6);
  Frame out = new_frame(scene.side, scene.side);
  Result result = subtract_into(out, &scene);
  if (is_ok(result)) {
    CHECK(out.mask[512 * scene.side + 512] == 1, "it isn't masked");
    for (size_t i = 0; i < result.ok.spots.size; i++) {
      skydiff_Spot spot = result.ok.spots.data[i];
      CHECK(out.mask[spot.y * scene.side + spot.x] == 0, "a spot is on the mask");
    }
    drop_result(result);
  }
  free_frame(&out);
}

// The weighted sum of a difference through a star's bell at (x, y), and the variance that the light
// in it adds to that sum if it's from one frame.
typedef struct { double signal, shot_variance; } Sum;

static Sum sum_at(Frame out, double fwhm, double x, double y) {
  double sigma = fwhm / 2.3548;
  int radius = ceil(3 * sigma);
  Sum sum = {0, 0};
  for (int v = round(y) - radius; v <= round(y) + radius; v++) {
    for (int u = round(x) - radius; u <= round(x) + radius; u++) {
      double weight = exp(-((u - x) * (u - x) + (v - y) * (v - y)) / (2 * sigma * sigma));
      sum.signal += weight * out.pixels[v * out.width + u];
      sum.shot_variance += weight * weight * out.pixels[v * out.width + u];
    }
  }
  return sum;
}

// The same for a star, less what's left of the sky on its four sides.
static Sum sum_above_sky(Frame out, double fwhm, Source star) {
  Sum sum = sum_at(out, fwhm, star.x, star.y);
  for (int side = 0; side < 4; side++) {
    double dx = 3 * fwhm * cos(side * M_PI / 2), dy = 3 * fwhm * sin(side * M_PI / 2);
    sum.signal -= sum_at(out, fwhm, star.x + dx, star.y + dy).signal / 4;
  }
  return sum;
}

// The true variance of such a sum on the scene's nights, from a field that's almost all empty sky.
static double sky_variance(const Scene *scene, double fwhm) {
  Scene bare = field_a();
  bare.archived = scene->archived;
  bare.last = scene->last;
  bare.last.wave = 0;
  for (int n = 0; n < A_STARS; n++) bare.before[n].flux = bare.after[n].flux = 30000;
  Frame out = new_frame(bare.side, bare.side);
  check_spots(&bare, subtract_into(out, &bare));
  double squares = 0, count = 0;
  for (int y = 25; y < bare.side - 25; y += 4) {
    for (int x = 25; x < bare.side - 25; x += 4) {
      if (!is_open_sky(&bare, x, y)) continue;
      squares += pow(sum_at(out, fwhm, x, y).signal, 2);
      count++;
    }
  }
  free_frame(&out);
  return squares / count;
}

// Averaging frames lowers that variance. So does aligning, a little, since it blurs the noise.
static double shot_share(Night night, double fwhm) {
  double blur = night.turn != 0 ? 1.0 / 6 : night.shift * (1 - night.shift);
  return 1 / night.frames / (1 + blur / pow(fwhm / 2.3548, 2));
}

// The first sources of a scene are the new stars that are judged. Nothing else comes near them.
enum { JUDGED = 9, CLEARING = 40 };

static void add_elsewhere(Scene *scene, Source source, bool is_new) {
  for (int n = 0; n < JUDGED; n++) {
    Source star = scene->after[n];
    if (hypot(source.x - star.x, source.y - star.y) < CLEARING) return;
  }
  scene->before[scene->count] = scene->after[scene->count] = source;
  if (is_new) scene->before[scene->count].flux = 0;
  scene->count++;
}

// Fills the rest of the field with a grid of stars, and with galaxies, saturated stars or new stars
// in its gaps, or else with scattered stars.
static void crowd(Scene *scene, int kind) {
  if (kind == 4) {
    Scene scattered = scattered_field(between(200, 900));
    for (int n = 0; n < scattered.count; n++) add_elsewhere(scene, scattered.after[n], false);
    return;
  }

  double gap = kind == 0 ? between(30, 50) : between(44, 60);
  double flux = log_between(0.1, 1) * 60000 * pow(fmin(scene->archived.fwhm, scene->last.fwhm), 2);
  for (double y = 20; y < scene->side; y += gap) {
    for (double x = 20; x < scene->side; x += gap) {
      add_elsewhere(scene, (Source){.x = x, .y = y, .flux = flux}, false);
      Source other = {.x = x + gap / 2 + between(-3, 3), .y = y + gap / 2 + between(-3, 3)};
      if (kind == 0 || fmax(other.x, other.y) > scene->side - 20) continue;
      other.flux = kind == 1   ? log_between(1e5, 1e6)
                   : kind == 2 ? log_between(1e6, 4e6)
                               : log_between(1500, 50000);
      if (kind == 1) other.shape.fwhm = between(5, 10);
      add_elsewhere(scene, other, kind == 3);
    }
  }
}

// The noise is as stated or misstated, or one picture or both were aligned, or the sky curves.
static void spoil(Scene *scene, int kind) {
  Night *nights[] = {&scene->last, &scene->archived};
  double understatement = kind == 4 ? between(0.1, 0.25) : kind == 5 ? -between(0.1, 0.8) : 0;
  for (int n = 0; n < 2; n++) {
    nights[n]->understatement = understatement;
    if (kind != n + 1 && kind != 3) continue;
    nights[n]->shift = between(0, 1);
    nights[n]->turn = between(0, 1) < 0.5 ? 0 : log_between(2e-4, 2e-2);
  }
  if (kind == 6) draw_sky_wave(&scene->last);
}

// Checks the median of the new stars' significances, each over its signal over its true scatter.
static void check_any_night(double min_flux, double max_flux) {
  double fwhm = between(2.4, 3.4);
  Scene scene = {.side = 512, .archived = night(fwhm, any_depth()),
                 .last = night(between(0.9 * fwhm, 4.9), any_depth())};
  double flux = log_between(min_flux, max_flux);
  for (int n = 0; n < JUDGED; n++) {
    add_star(&scene, between(90, 120) + 150 * (n % 3), between(90, 120) + 150 * (n / 3), 0, flux);
  }
  crowd(&scene, trial.draw % 5);
  spoil(&scene, trial.draw % 7);

  Frame out = new_frame(scene.side, scene.side);
  Result result = subtract_into(out, &scene);
  double width = is_accepted(result) ? result.ok.fwhm : 0, ratings[MAX_STARS];

  // NOTES.md lets a sharper night be refused if its reference is noisy.
  if (is_refused_as(result, skydiff_Refusal_poor_fit) && scene.last.fwhm < fwhm) {
    free_frame(&out);
    return;
  }

  if (rate(&scene, result, ratings) > 0) {
    double sky = sky_variance(&scene, width);
    for (int n = 0; n < JUDGED; n++) {
      Sum sum = sum_above_sky(out, width, scene.after[n]);
      ratings[n] /= sum.signal / sqrt(sky + sum.shot_variance * shot_share(scene.last, width));
    }
  }
  double share = median(ratings, JUDGED);
  CHECK(fabs(share - 1) <= 0.15, "stars of %.0f get %.0f%% of their due", flux, 100 * share);
  free_frame(&out);
}

static void test_faint_new_stars_in_any_field(void) { check_any_night(2500, 10000); }

static void test_bright_new_stars_in_any_field(void) { check_any_night(10000, 350000); }

int main(int argc, char **argv) {
  read_arguments(argc, argv);
  RUN(test_faint_new_stars_among_bright_ones, 1);
  RUN(test_one_faint_new_star_among_bright_ones, 1);
  RUN_SOME(test_the_ratings_of_new_stars_among_bright_ones, 5);
  RUN_SOME(test_a_resampled_exposure, 5);
  RUN_SOME(test_understated_noise, 5);
  RUN_SOME(test_a_masked_seam, 5);
  RUN_SOME(test_any_masked_seam, 40);
  RUN_SOME(test_a_new_star_that_saturates, 5);
  RUN_SOME(test_faint_new_stars_in_any_field, 70);
  RUN_STRETCHED(test_faint_new_stars_in_any_field, 35);
  RUN_SOME(test_bright_new_stars_in_any_field, 70);
  return has_any_failed();
}
