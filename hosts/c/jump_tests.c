// Tests that a telescope's jump gives no discoveries, and that no steady night is taken for one.
#include <math.h>

#include "trial.h"

enum { DOUBLED_STARS = 10 };

static bool is_doubled(Result result) {
  return result.kind == skydiff_ReportOrRefusal_failed && (int)result.failed.kind == DOUBLED_STARS;
}

static void test_a_jump_of_twelve_pixels(void) {
  Scene scene = field_a_at_any_width();
  scene.last.jump.dx = 12;
  scene.last.jump.share = 0.1;
  CHECK(is_doubled(subtract(&scene)), "it isn't refused as doubled");
}

static void test_five_new_stars_at_one_offset(void) {
  Scene scene = field_a_at_any_width();
  for (int i = 0; i < 5; i++) add_star(&scene, 58 + 70 * i, 256, 0, 8000);
  check_scene(&scene);
}

int main(int argc, char **argv) {
  read_arguments(argc, argv);
  RUN(test_a_jump_of_twelve_pixels, 6);
  RUN(test_five_new_stars_at_one_offset, 6);
  return has_any_failed();
}
