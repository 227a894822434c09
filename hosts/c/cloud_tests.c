// Tests that spikes and trails are no sign of cloud, and hide none.
#include <math.h>

#include "trial.h"

// Checks that the job succeeds, with this many spots of 6 sigma or more of each kind.
static void check_list(const Scene *scene, int stars, int spikes, int trails) {
  Result result = subtract(scene);
  if (!is_ok(result)) return;
  int counts[3] = {0};
  for (size_t i = 0; i < result.ok.spots.size; i++) {
    counts[result.ok.spots.data[i].kind] += result.ok.spots.data[i].significance >= 6;
  }
  CHECK(counts[skydiff_Kind_star] == stars && counts[skydiff_Kind_spike] == spikes &&
            counts[skydiff_Kind_trail] == trails,
        "%d stars, %d spikes and %d trails are listed", counts[skydiff_Kind_star],
        counts[skydiff_Kind_spike], counts[skydiff_Kind_trail]);
  for (int n = 0; n < scene->count; n++) {
    Source star = scene->after[n];
    if (star.flux == scene->before[n].flux || star.is_spike || star.dx != 0) continue;
    const skydiff_Spot *spot = spot_near(result.ok, star, 1.5);
    CHECK(spot && is_star(*spot), "(%.0f, %.0f) isn't listed as a star", star.x, star.y);
  }
  skydiff_drop_Report(&result.ok);
}

static Scene soft_field_b(void) { return deep_field_b(trial.draw % 2 ? 5 : 3.8); }

static Scene field_with_two_changes(void) {
  Scene scene = soft_field_b();
  add_star(&scene, 512, 712, 0, 4000);
  scene.after[16 * 20 + 4].flux += 10000;
  return scene;
}

static void test_a_trail_along_a_row_of_stars(void) {
  Scene scene = field_with_two_changes();
  add_trail(&scene, 112, 537, 912, 537, trial.draw / 2 % 2 ? 2000 : 600);
  check_list(&scene, 2, 0, 1);
}

static void test_hot_pixels_on_nine_neighbors(void) {
  Scene scene = field_with_two_changes();
  for (int n = 0; n < 9; n++) add_hot_pixel(&scene, 538 + 50 * (n % 3), 537 + 50 * (n / 3), 3000);
  check_list(&scene, 2, 9, 0);
}

static void test_a_trail_across_a_cloud(void) {
  Scene scene = soft_field_b();
  add_cloud(&scene, 400, 600, 80, 0.3);
  add_trail(&scene, 112, 587, 912, 587, 2000);
  CHECK(is_cloudy(subtract(&scene)), "it isn't refused as cloudy");
}

int main(int argc, char **argv) {
  read_arguments(argc, argv);
  RUN(test_a_trail_along_a_row_of_stars, 8);
  RUN(test_hot_pixels_on_nine_neighbors, 6);
  RUN(test_a_trail_across_a_cloud, 6);
  return has_any_failed();
}
