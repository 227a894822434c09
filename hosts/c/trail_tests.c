// Tests that a trail is listed once, with its ends, and that no row of stars is taken for one.
#include <math.h>
#include <stdlib.h>

#include "trial.h"

static bool is_trail(Source source) { return source.dx != 0 || source.dy != 0; }

static Source point_on(Source trail, double share) {
  return (Source){.x = trail.x + share * trail.dx, .y = trail.y + share * trail.dy};
}

static double distance_to_trail(Source trail, double x, double y) {
  double length = hypot(trail.dx, trail.dy);
  double share = ((x - trail.x) * trail.dx + (y - trail.y) * trail.dy) / (length * length);
  Source nearest = point_on(trail, fmin(fmax(share, 0), 1));
  return hypot(x - nearest.x, y - nearest.y);
}

static bool is_unmasked(Frame out, Source point) {
  long x = lround(point.x), y = lround(point.y);
  return x >= 0 && y >= 0 && x < out.width && y < out.height && !out.mask[y * out.width + x];
}

// Whether the spot is centered on the trail, and gives the ends of its unmasked part.
static bool stands_for(skydiff_Spot spot, Source trail, Frame out) {
  double away = distance_to_trail(trail, spot.x + spot.x_offset, spot.y + spot.y_offset);
  if (!spot.ends.is_some || away > 2.5) return false;
  double first = 0, last = 1;
  while (first < 1 && !is_unmasked(out, point_on(trail, first))) first += 1e-4;
  while (last > 0 && !is_unmasked(out, point_on(trail, last))) last -= 1e-4;
  Source a = point_on(trail, first), b = point_on(trail, last);
  skydiff_Ends ends = spot.ends.value;
  return fmin(fmax(hypot(ends.x1 - a.x, ends.y1 - a.y), hypot(ends.x2 - b.x, ends.y2 - b.y)),
              fmax(hypot(ends.x1 - b.x, ends.y1 - b.y), hypot(ends.x2 - a.x, ends.y2 - a.y))) <= 5;
}

static bool shows(const Scene *scene, int n, skydiff_Spot spot, Frame out) {
  Source source = scene->after[n];
  if (source.flux == scene->before[n].flux) return false;
  if (is_trail(source)) return spot.kind == skydiff_Kind_trail && stands_for(spot, source, out);
  skydiff_Kind kind = source.is_spike ? skydiff_Kind_spike : skydiff_Kind_star;
  return spot.kind == kind && !spot.ends.is_some && distance(spot, source) <= 2;
}

// Subtracts the `real` scene. Checks that each change of the other is listed once, as what it is,
// and that any other spots are stars that noise has made.
static void check_listed_as(const Scene *real, const Scene *scene) {
  Frame out = new_frame(scene->side, scene->side);
  Result result = subtract_into(out, real);
  if (is_ok(result)) {
    int listings[MAX_STARS] = {0}, strays = 0;
    for (size_t i = 0; i < result.ok.spots.size; i++) {
      skydiff_Spot spot = result.ok.spots.data[i];
      CHECK(!out.mask[spot.y * out.width + spot.x], "a spot is on the mask");
      CHECK(i == 0 || spot.significance <= result.ok.spots.data[i - 1].significance,
            "the spots are out of order");
      int n = 0;
      while (n < scene->count && !shows(scene, n, spot, out)) n++;
      if (n < scene->count) {
        listings[n]++;
        continue;
      }
      check_stray(spot, &strays);
      CHECK(is_star(spot), "(%d, %d) is of kind %d", (int)spot.x, (int)spot.y, spot.kind);
    }
    for (int n = 0; n < scene->count; n++) {
      Source source = scene->after[n];
      if (source.flux == scene->before[n].flux) continue;
      CHECK(listings[n] == 1, "(%.0f, %.0f) is listed %d times", source.x, source.y, listings[n]);
    }
    drop_result(result);
  }
  free_frame(&out);
}

static void check_kinds(const Scene *scene) { check_listed_as(scene, scene); }

static void test_a_long_trail_among_new_stars(void) {
  Scene scene = with_new_stars(deep_field_b(3.8), 4000);
  add_star(&scene, 712, 550, 0, 8000);
  add_trail(&scene, 100, 230, 900, 630, trial.draw % 2 ? 30000 : 600);
  scene.bad.x = 500, scene.bad.y = 430, scene.bad.width = scene.bad.height = 1;
  if (trial.draw < 2) check_stars_only(&scene);
  check_kinds(&scene);
}

static void test_a_short_trail_and_a_row_of_stars(void) {
  Scene scene = deep_field_b(3.8);
  add_trail(&scene, 497, 512, 527, 512, 1000);
  for (int k = 0; k < 5; k++) add_star(&scene, 488 + 12 * k, 712, 0, 4000);
  check_kinds(&scene);
}

static void test_trails_that_cross_at_five_degrees(void) {
  Scene scene = field_a_at_any_width();
  add_trail(&scene, 20, 211, 490, 231, 2000);
  add_trail(&scene, 20, 231, 490, 211, 2000);
  check_kinds(&scene);
}

static void test_dashes_with_short_breaks(void) {
  Scene dashed = field_a_at_any_width(), whole = dashed;
  for (int k = 0; k < 7; k++) add_trail(&dashed, 20 + 70 * k, 221, 80 + 70 * k, 221, 2000);
  add_trail(&whole, 20, 221, 500, 221, 2000);
  check_listed_as(&dashed, &whole);
}

static void test_dashes_with_a_long_break(void) {
  Scene scene = field_a_at_any_width();
  add_trail(&scene, 100, 221, 220, 221, 2000);
  add_trail(&scene, 280, 221, 400, 221, 2000);
  check_kinds(&scene);
}

// A gap between chips, or one bad column.
static Scene field_with_masked_columns(int width) {
  Scene scene = field_a_at_any_width();
  scene.bad.x = 255, scene.bad.width = width, scene.bad.height = scene.side;
  return scene;
}

static void test_a_new_star_beyond_a_trail_and_a_mask(void) {
  Source star = (Source[]){{.x = 365, .y = 221}, {.x = 365, .y = 226}, {.x = 266, .y = 221}}
      [trial.draw / 3 % 3];
  Scene scene = field_with_masked_columns(star.x == 365 ? 100 : 1);
  add_trail(&scene, 100, 221, 250, 221, 2000);
  add_star(&scene, star.x, star.y, 0, 100000);
  Result result = subtract(&scene);
  if (!is_ok(result)) return;
  const skydiff_Spot *spot = spot_near(result.ok, star, 2);
  CHECK(spot && is_star(*spot), "the star isn't listed");
  CHECK(!spot || fabs(spot->flux - 100000) <= 10000, "its flux is %.0f", spot->flux);
  drop_result(result);
  check_kinds(&scene);
}

static void test_a_trail_that_goes_on_beyond_a_mask(void) {
  Scene scene = field_with_masked_columns(trial.draw / 3 % 2 ? 1 : 100);
  add_trail(&scene, 100, 221, 450, 221, 2000);
  check_kinds(&scene);
}

// Checks that the only spots of 6 sigma or more are from one to `max_trails` trails on this one's
// line, and stars at the `changes`, none of which has to be listed.
static void check_streak(const Scene *scene, Source trail, int max_trails, const Source *changes,
                         int count) {
  Result result = subtract(scene);
  if (!is_ok(result)) return;
  int trails = 0, strays = 0;
  for (size_t i = 0; i < result.ok.spots.size; i++) {
    skydiff_Spot spot = result.ok.spots.data[i];
    bool is_right = spot.significance < 6;
    if (spot.kind == skydiff_Kind_trail) {
      trails++;
      is_right = distance_to_trail(trail, spot.x + spot.x_offset, spot.y + spot.y_offset) <= 2.5;
    }
    for (int n = 0; n < count; n++) is_right |= is_star(spot) && distance(spot, changes[n]) <= 2;
    strays += !is_right;
  }
  CHECK(1 <= trails && trails <= max_trails && strays == 0, "%d trails and %d false spots", trails,
        strays);
  drop_result(result);
}

static void test_a_trail_that_brightens(void) {
  Scene scene = field_a_at_any_width();
  Source trail = {.x = 20, .y = 221, .dx = 470};
  add_uneven_trail(&scene, trail, (Flicker){RAMP, 2000, 6000, 470});
  check_streak(&scene, trail, 1, NULL, 0);
}

static void test_a_faint_trail_over_two_changes(void) {
  Scene scene = field_a_at_any_width();
  add_trail(&scene, 20, 256, 490, 256, 700);
  scene.after[3 * 7 + 3].flux = 0;
  add_star(&scene, 278, 256, 0, 30000);
  Source changes[] = {{.x = 256, .y = 256}, {.x = 278, .y = 256}};
  check_streak(&scene, scene.after[A_STARS], 3, changes, 2);
}

// Field A on any night, with a reference that's at least as deep as the exposure.
static Scene any_grid_for_trails(void) {
  Scene scene = field_a();
  double fwhm = between(2.5, 3.2), betas[] = {2.5, 3, INFINITY};
  scene.archived = night(fwhm, between(0, 1) < 0.25 ? 1 : 9);
  scene.last = night(between(0, 1) < 0.25 ? 4.9 : between(fwhm, 4.9),
                     between(0, 1) < 0.7 ? 1 : scene.archived.frames);
  scene.archived.beta = scene.last.beta = betas[(int)between(0, 3)];
  if (between(0, 1) < 0.15) draw_sky_wave(&scene.last);
  return scene;
}

// The same without LIMITS.md's limit for a sky that curves, where a trail may leave a faint star.
static Scene any_flat_grid(void) {
  Scene scene = any_grid_for_trails();
  scene.last.wave = 0;
  return scene;
}

// The light in each pixel of a trail's length, if its ridge is at least this many times a pixel's
// noise.
static double light_for(const Scene *scene, double ridge) {
  double beta = scene->last.beta, breadth = beta == 2.5 ? 1.4 : beta == 3 ? 1.35 : 1.12;
  double width = scene->last.fwhm * sqrt(1 + scene->last.stretch);
  return ridge * sqrt(525 / scene->last.frames) * breadth * width;
}

// Adds a trail through a random place, which it returns. Half of them are as faint as the rule
// allows.
static Source add_any_trail(Scene *scene, double length) {
  double x = between(60, 450), y = between(60, 450), back = between(0.3, 0.7) * length;
  double angle = any_angle(0.3);
  double x1 = x - back * cos(angle), y1 = y - back * sin(angle);
  add_trail(scene, x1, y1, x1 + length * cos(angle), y1 + length * sin(angle),
            light_for(scene, between(0, 1) < 0.5 ? 3 : log_between(3, 300)));
  return (Source){.x = x, .y = y};
}

static void test_any_trail(void) {
  Scene scene = any_grid_for_trails();
  add_any_trail(&scene, trial.draw % 2 ? 30 : log_between(30, 1000));
  check_kinds(&scene);
}

// The bad pixels hide up to 50 pixels of the trail, once the kernel has spread them.
static void test_any_trail_under_a_mask(void) {
  Scene scene = any_grid_for_trails();
  Source place = add_any_trail(&scene, log_between(90, 600));
  int side = between(1, 22);
  scene.bad.x = place.x + between(-10, 10) - side / 2;
  scene.bad.y = place.y + between(-10, 10) - side / 2;
  scene.bad.width = scene.bad.height = side;
  check_kinds(&scene);
}

// Three stars and a hot pixel are 10 to 14 pixels from the line, and a star is just past the end.
static void test_changes_beside_any_trail(void) {
  Scene scene = any_grid_for_trails();
  double y = 81 + 70 * (int)between(0, 6), slope = between(-0.03, 0.03);
  add_trail(&scene, 100, y - 150 * slope, 400, y + 150 * slope,
            light_for(&scene, log_between(3, 30)));
  Source trail = scene.after[scene.count - 1];
  double flux = 150 * sqrt(525 / scene.last.frames + 525 / scene.archived.frames) * scene.last.fwhm;
  for (int n = 0; n < 4; n++) {
    Source place = point_on(trail, 0.2 + 0.2 * n);
    place.y += (n % 2 ? 1 : -1) * between(10, 14);
    add_star(&scene, round(place.x), place.y, n == 1 ? flux : 0, n == 1 ? 0 : flux);
  }
  scene.after[scene.count - 1].is_spike = true;
  add_star(&scene, 400 + between(12, 14), y + 163 * slope, 0, flux);
  check_kinds(&scene);
}

// A star that appears with anything from 15 sigma to most of what would saturate it.
static void add_any_new_star(Scene *scene, double x, double y) {
  double noise = sqrt(525 / scene->last.frames + 525 / scene->archived.frames);
  double fwhm = scene->last.fwhm;
  add_star(scene, x, y, 0, log_between(40 * noise * fwhm, 20000 * fwhm * fwhm));
}

// The trail ends before some masked columns or under them. The star is on its line or near it, and
// from 2 to 15 pixels past the mask's far edge.
static void test_a_star_beyond_any_trail_and_mask(void) {
  Scene scene = any_grid_for_trails();
  scene.bad.x = 240, scene.bad.width = log_between(1, 100), scene.bad.height = scene.side;
  double y = 81 + 70 * (int)between(0, 6), slope = between(-0.08, 0.08);
  double end = between(220, 236 + scene.bad.width), x = 246 + scene.bad.width + log_between(2, 15);
  add_trail(&scene, 100, y + (100 - x) * slope, end, y + (end - x) * slope,
            light_for(&scene, log_between(3, 30)));
  add_any_new_star(&scene, x, y + (trial.draw % 2 ? between(-8, 8) : 0));
  check_kinds(&scene);
}

// One star is 10 to 13 pixels past each end, and one is just outside a mask that hides the line.
static void test_stars_just_clear_of_any_trail(void) {
  Scene scene = any_flat_grid();
  double y = 81 + 70 * (int)between(0, 6);
  add_trail(&scene, 100, y, 400, y, light_for(&scene, log_between(3, 30)));
  add_any_new_star(&scene, 100 - between(10, 13), y);
  add_any_new_star(&scene, 400 + between(10, 13), y);
  scene.bad.x = 240, scene.bad.y = y - 3, scene.bad.width = 30, scene.bad.height = 1;
  add_any_new_star(&scene, between(250, 260), y + between(7.5, 10));
  check_kinds(&scene);
}

// The trail can be seen for 12 pixels or more beyond the mask.
static void test_any_trail_that_ends_just_beyond_a_mask(void) {
  Scene scene = any_flat_grid();
  scene.bad.x = 240, scene.bad.width = between(1, 36), scene.bad.height = scene.side;
  double y = 81 + 70 * (int)between(0, 6), end = 246.5 + scene.bad.width + between(12, 20);
  add_trail(&scene, 100, y + between(-15, 15), end, y, light_for(&scene, log_between(3, 100)));
  check_kinds(&scene);
}

static Source any_long_line(void) {
  double angle = between(0, 1) < 0.3 ? (int)between(0, 8) * M_PI / 4 : between(0, 2 * M_PI);
  double length = between(100, 400), dx = length * cos(angle), dy = length * sin(angle);
  double x = between(220, 290), y = between(220, 290);
  return (Source){.x = x - dx / 2, .y = y - dy / 2, .dx = dx, .dy = dy};
}

static void test_any_uneven_trail(void) {
  Scene scene = any_flat_grid();
  Source trail = any_long_line();
  add_uneven_trail(&scene, trail, any_flicker(light_for(&scene, log_between(3, 10))));
  check_streak(&scene, trail, 1, NULL, 0);
}

// Its light fades to nothing at one end, or in places along it.
static void test_any_trail_that_breaks_off(void) {
  Scene scene = any_flat_grid();
  Source trail = any_long_line();
  double length = hypot(trail.dx, trail.dy), flashes = round(length / log_between(30, 100));
  Flicker flicker = {(int[]){RAMP, WAVE, STEPS}[trial.draw % 3], 0,
                     light_for(&scene, log_between(6, 100)),
                     trial.draw % 3 ? length / flashes : length};
  add_uneven_trail(&scene, trail, flicker);
  check_streak(&scene, trail, flashes, NULL, 0);
}

// The trail runs along a row of the grid, or beside it. Two of those stars fade or vanish, and two
// new ones lie anywhere on it.
static void test_any_changes_under_a_trail(void) {
  Scene scene = any_flat_grid();
  double y = 256 + (trial.draw % 2 ? between(-6, 6) : 0);
  add_trail(&scene, 20, y, 490, y, light_for(&scene, log_between(3, 30)));
  Source changes[4];
  for (int n = 0; n < 2; n++) {
    int at = 3 * 7 + 1 + 3 * n + (int)between(0, 2);
    scene.before[at].flux = log_between(5000, 150000);
    scene.after[at].flux = n ? 0 : between(0, 0.7) * scene.before[at].flux;
    add_any_new_star(&scene, scene.after[at].x + between(-30, 30), y + between(-4, 4));
    changes[2 * n] = scene.after[at];
    changes[2 * n + 1] = scene.after[scene.count - 1];
  }
  check_streak(&scene, scene.after[A_STARS], 1, changes, 4);
}

static void test_a_star_in_any_break_of_a_trail(void) {
  Scene scene = any_flat_grid();
  double y = 81 + 70 * (int)between(0, 6), light = light_for(&scene, log_between(3, 30));
  add_trail(&scene, 100, y, 250 - between(11, 16), y, light);
  add_trail(&scene, 250 + between(11, 16), y, 400, y, light);
  add_star(&scene, 250, y, 0, light * scene.last.fwhm * log_between(1, 20));
  Result result = subtract(&scene);
  if (!is_ok(result)) return;
  const skydiff_Spot *spot = spot_near(result.ok, scene.after[scene.count - 1], 2);
  CHECK(spot && is_star(*spot), "the star isn't listed");
  drop_result(result);
  check_streak(&scene, (Source){.x = 100, .y = y, .dx = 300}, 2, &scene.after[scene.count - 1], 1);
}

static void test_any_trails_that_cross(void) {
  Scene scene = any_grid_for_trails();
  double x = between(200, 300), y = between(200, 300), angle = between(0, M_PI);
  for (int n = 0; n < 2; n++, angle += between(0.5, M_PI - 0.5)) {
    double dx = 150 * cos(angle), dy = 150 * sin(angle);
    add_trail(&scene, x - dx, y - dy, x + dx, y + dy, light_for(&scene, log_between(3, 100)));
  }
  check_kinds(&scene);
}

// Six rows of stars that are as close as the rule allows, and often too faint for all to be listed.
// A bad column runs through them.
static void test_any_rows_of_stars(void) {
  Scene scene = any_grid_for_trails();
  double noise = sqrt(525 / scene.last.frames + 525 / scene.archived.frames);
  double sigma = 2.3 * noise * scene.last.fwhm;
  for (int row = 0; row < 6; row++) {
    double flux = sigma * (row % 2 ? log_between(5, 15) : log_between(15, 500));
    double angle = between(-0.1, 0.1), x = between(60, 80), y = 81 + 70 * row;
    for (int n = 0; n < 32; n++) {
      double spread = row % 4 == 0 ? log_between(0.03, 1) : 1;
      add_star(&scene, x + 12 * n * cos(angle), y + 12 * (n - 16) * sin(angle), 0, spread * flux);
    }
  }
  scene.bad.x = between(100, 400), scene.bad.width = between(1, 10), scene.bad.height = scene.side;

  Result result = subtract(&scene);
  if (!is_ok(result)) return;
  for (size_t i = 0; i < result.ok.spots.size; i++) {
    skydiff_Spot spot = result.ok.spots.data[i];
    CHECK(is_star(spot), "(%d, %d) is of kind %d", (int)spot.x, (int)spot.y, spot.kind);
  }
  drop_result(result);
}

// What the kernel leaves of the galaxy is a straight ridge.
static void test_a_supernova_on_a_galaxy_seen_edge_on(void) {
  Scene scene = any_grid_for_trails();
  double angle = between(0, M_PI), away = between(-10, 10);
  add_galaxy(&scene, 291, 291, log_between(5e5, 5e6), (Shape){40, 0.92, angle, false});
  add_star(&scene, 291 + away * cos(angle), 291 + away * sin(angle), 0,
           scene.after[A_STARS].flux / 25);
  check_kinds(&scene);
}

int main(int argc, char **argv) {
  read_arguments(argc, argv);
  RUN(test_a_long_trail_among_new_stars, 6);
  RUN(test_a_short_trail_and_a_row_of_stars, 3);
  RUN(test_trails_that_cross_at_five_degrees, 3);
  RUN(test_dashes_with_short_breaks, 3);
  RUN(test_dashes_with_a_long_break, 3);
  RUN(test_a_new_star_beyond_a_trail_and_a_mask, 9);
  RUN(test_a_trail_that_goes_on_beyond_a_mask, 6);
  RUN(test_a_trail_that_brightens, 6);
  RUN(test_a_faint_trail_over_two_changes, 6);
  RUN_SOME(test_any_trail, 100);
  RUN_STRETCHED(test_any_trail, 30);
  RUN_SOME(test_any_trail_under_a_mask, 60);
  RUN_SOME(test_changes_beside_any_trail, 40);
  RUN_SOME(test_a_star_beyond_any_trail_and_mask, 60);
  RUN_SOME(test_stars_just_clear_of_any_trail, 40);
  RUN_SOME(test_any_trail_that_ends_just_beyond_a_mask, 30);
  RUN_SOME(test_any_uneven_trail, 100);
  RUN_STRETCHED(test_any_uneven_trail, 20);
  RUN_SOME(test_any_trail_that_breaks_off, 60);
  RUN_SOME(test_any_changes_under_a_trail, 60);
  RUN_SOME(test_a_star_in_any_break_of_a_trail, 30);
  RUN_SOME(test_any_trails_that_cross, 20);
  RUN_SOME(test_any_rows_of_stars, 60);
  RUN_SOME(test_a_supernova_on_a_galaxy_seen_edge_on, 20);
  return has_any_failed();
}
