// Tests that a telescope's jump gives no discoveries, and that no steady night is taken for one.
#include <math.h>

#include "trial.h"

static bool is_doubled(Result result) {
  return is_refused_as(result, skydiff_Refusal_doubled_stars);
}

static Scene with_a_jump_of_twelve_pixels(Scene scene) {
  scene.last.jump.dx = 12;
  scene.last.jump.share = 0.1;
  return scene;
}

static void test_a_jump_of_twelve_pixels(void) {
  Scene scene = with_a_jump_of_twelve_pixels(field_a_at_any_width());
  CHECK(is_doubled(subtract(&scene)), "it isn't refused as doubled");
}

static void test_a_jump_with_stars_only_and_a_watch_list(void) {
  Scene scene = with_a_jump_of_twelve_pixels(field_a_at_any_width());
  scene.stars_only = true;
  scene.watch_list = (skydiff_PlaceSlice){(skydiff_Place[]){{81, 81}}, 1};
  CHECK(is_doubled(subtract(&scene)), "it isn't refused as doubled");
}

static void test_a_jump_under_a_high_threshold(void) {
  Scene scene = with_a_jump_of_twelve_pixels(field_a_at_any_width());
  scene.spot_threshold = 1000;
  Result result = subtract(&scene);
  if (!is_ok(result)) return;
  CHECK(result.ok.spots.size == 0, "%zu spots are listed", result.ok.spots.size);
  drop_result(result);
}

// If there are both, the jump is the reason that's given.
static void test_a_jump_under_patchy_cloud(void) {
  Scene cloudy = field_b_at_any_width();
  add_cloud(&cloudy, 400, 600, 80, 0.3);
  CHECK(is_cloudy(subtract(&cloudy)), "it isn't refused as cloudy");
  Scene both = with_a_jump_of_twelve_pixels(cloudy);
  CHECK(is_doubled(subtract(&both)), "it isn't refused as doubled");
}

static void test_five_new_stars_at_one_offset(void) {
  Scene scene = field_a_at_any_width();
  for (int i = 0; i < 5; i++) add_star(&scene, 58 + 70 * i, 256, 0, 8000);
  check_scene(&scene);
}

static void add_any_jump(Scene *scene, double share) {
  double length = trial.draw % 5 ? between(2, 20) : 20, angle = between(0, 2 * M_PI);
  scene->last.jump.dx = length * cos(angle);
  scene->last.jump.dy = length * sin(angle);
  scene->last.jump.share = share;
}

// LIMITS.md's limit: the copy of a star that far outshines the rest may be the only one that shows.
static bool shows_only_the_brightest(const Scene *scene, skydiff_Report report) {
  Source brightest = scene->after[A_BRIGHT];
  return scene->count == A_STARS && brightest.flux > 10 * scene->after[0].flux &&
         report.spots.size == 1 && spot_near(report, brightest, 22);
}

// Nothing has changed, so a job that's accepted lists only noise. A jump can also spoil the fit or
// stretch the stars, but it's no cloud.
static void test_any_jump(void) {
  Scene scene = trial.draw % 4 ? any_field() : field_a_at_any_width();
  add_any_jump(&scene, log_between(0.015, 0.4));
  Result result = subtract(&scene);
  CHECK(!is_cloudy(result), "it's refused as cloudy");
  if (!is_accepted(result)) return;
  static int excused;  // Over all of the draws.
  if (shows_only_the_brightest(&scene, result.ok) && ++excused <= 1 + trial.draw / 50) {
    drop_result(result);
  } else {
    check_spots(&scene, result);
  }
}

// The copies are about 2 sigma each, which shows in all of them together. The new star is on one of
// them in some draws, and far outshines it.
static void test_any_jump_that_leaves_no_spots(void) {
  Scene scene = field_a();
  scene.before[A_BRIGHT].flux = scene.after[A_BRIGHT].flux = 20000;
  add_any_jump(&scene, between(0.01, 0.02));
  bool is_on_copy = trial.draw % 5 == 0;
  add_star(&scene, 256 + (is_on_copy ? scene.last.jump.dx : 35),
           256 + (is_on_copy ? scene.last.jump.dy : 35), 0, 8000);
  check_scene(&scene);
}

// Noise can arrange what looks like so faint a jump. So a bad pixel isn't enough to make a copy of
// the star beside it, but a star that saturates is.
static void test_a_faint_jump_from_bad_pixels(void) {
  Scene scene = field_a();
  scene.before[A_BRIGHT].flux = scene.after[A_BRIGHT].flux = 20000;
  scene.last.jump.dx = 18;
  scene.last.jump.share = 0.02;
  if (trial.draw % 2) {
    add_star(&scene, 291, 291, 3e6, 3e6);
    CHECK(is_doubled(subtract(&scene)), "it isn't refused as doubled");
  } else {
    scene.bad.x = 285, scene.bad.width = 10, scene.bad.height = scene.side;
    add_star(&scene, 309, 291, 0, 8000);
    check_scene(&scene);
  }
}

// Up to a third of the stars, and always the brightest, have a new one at the same offset and with
// the same share of their light.
static void test_any_new_stars_that_look_like_copies(void) {
  Scene scene = field_a_at_any_width();
  double length = between(12, 20), angle = between(0, 2 * M_PI), share = between(0.2, 0.4);
  for (int n = A_BRIGHT, left = between(1, 17); left > 0; n = (n + 10) % A_STARS, left--) {
    Source star = scene.after[n];
    add_star(&scene, star.x + length * cos(angle), star.y + length * sin(angle), 0,
             share * star.flux);
  }
  check_scene(&scene);
}

// Halos and rings are alike on all of the stars too. Here some of those have faint changes beside
// them.
static void test_changes_beside_stars_on_any_steady_night(void) {
  Scene scene = any_field();
  for (int n = 0, count = scene.count, left = 8; n < count && left > 0; n++) {
    Source star = scene.after[n];
    if (star.flux < 15000) continue;
    double length = between(3, 20), angle = between(0, 2 * M_PI);
    add_star(&scene, star.x + length * cos(angle), star.y + length * sin(angle), 0,
             log_between(1500, 10000));
    left--;
  }
  Result result = subtract(&scene);
  CHECK(!is_doubled(result), "it's refused as doubled");
  drop_result(result);
}

int main(int argc, char **argv) {
  read_arguments(argc, argv);
  RUN(test_a_jump_of_twelve_pixels, 6);
  RUN(test_a_jump_with_stars_only_and_a_watch_list, 3);
  RUN(test_a_jump_under_a_high_threshold, 3);
  RUN(test_a_jump_under_patchy_cloud, 3);
  RUN(test_five_new_stars_at_one_offset, 6);
  RUN(test_a_faint_jump_from_bad_pixels, 4);
  RUN_SOME(test_any_jump, 200);
  RUN_SOME(test_any_jump_that_leaves_no_spots, 30);
  RUN_SOME(test_any_new_stars_that_look_like_copies, 30);
  RUN_SOME(test_changes_beside_stars_on_any_steady_night, 60);
  RUN_STRETCHED(test_changes_beside_stars_on_any_steady_night, 60);
  return has_any_failed();
}
