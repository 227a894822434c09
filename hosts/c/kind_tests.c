// Tests that spikes are told from stars, and that no star is taken for one.
#include <math.h>
#include <stdlib.h>

#include "trial.h"

static bool is_spike(skydiff_Spot spot) { return spot.kind == skydiff_Kind_spike; }

static Scene with_rays(Scene scene, bool is_in_reference) {
  for (int n = 0; n < PLACES; n++) {
    int i = n % 5, j = n / 5;
    Ray ray = {162 + 200 * i, 162 + 200 * j, j % 2 * M_PI / 4, 2000, i + 1, is_in_reference};
    add_ray(&scene, ray);
  }
  return scene;
}

static double change_of(const Scene *scene, int n) {
  return scene->after[n].flux - scene->before[n].flux;
}

// Whether a star that changed, or else a spike, is within `limit` of the spot and has its sign.
static bool is_on(const Scene *scene, skydiff_Spot spot, bool is_on_spike, double limit) {
  for (int n = 0; n < scene->count; n++) {
    if (scene->after[n].is_spike != is_on_spike || change_of(scene, n) * spot.flux <= 0) continue;
    if (distance(spot, scene->after[n]) <= limit) return true;
  }
  return false;
}

// Checks how many spots of each kind are where they should be, and that the others are only noise.
static void check_counts(const Scene *scene, skydiff_Report report, int stars, int spikes) {
  int strays = 0;
  for (size_t i = 0; i < report.spots.size; i++) {
    skydiff_Spot spot = report.spots.data[i];
    if (is_star(spot) && is_on(scene, spot, false, 1.5)) {
      stars--;
    } else if (is_spike(spot) && is_on(scene, spot, true, 1.5)) {
      spikes--;
    } else {
      check_stray(spot, &strays);
    }
  }
  CHECK(stars == 0 && spikes == 0, "%d stars and %d spikes are missing", stars, spikes);
}

static void test_new_stars_and_cosmic_rays(void) {
  Scene scene = with_rays(with_new_stars(field_b_at_any_width(), 4000), false);
  if (trial.draw < 3) check_stars_only(&scene);
  Result result = subtract(&scene);
  if (!is_ok(result)) return;
  check_counts(&scene, result.ok, PLACES, PLACES);
  CHECK(result.ok.spike_count == PLACES && result.ok.trail_count == 0, "the counts are wrong");
  drop_result(result);
}

static double flux_near(skydiff_Report report, double x, double y) {
  const skydiff_Spot *spot = spot_near(report, (Source){.x = x, .y = y}, 1.5);
  return spot ? spot->flux : 0;
}

static void test_cosmic_rays_in_the_reference(void) {
  Scene scene = with_rays(deep_field_b(3.8), true);
  scene.after[10 * 20 + 10].flux = 0;
  double lost[3];
  for (int draw = 0; draw < 3; draw++) {
    Result result = subtract(&scene);
    if (!is_ok(result)) return;
    check_counts(&scene, result.ok, 1, PLACES);
    lost[draw] = -flux_near(result.ok, 537, 537);
    drop_result(result);
  }
  CHECK(fabs(median(lost, 3) - 10000) <= 500, "10000 is listed as %.0f", median(lost, 3));
}

static void test_hot_pixels_on_stars(void) {
  Scene scene = deep_field_b(3.8);
  add_star(&scene, 512, 512, 0, 4000);
  scene.after[13 * 20 + 13].flux += 60000;
  add_ray(&scene, (Ray){.x = 513, .y = 512, .light = 3000, .length = 1});
  add_ray(&scene, (Ray){.x = 338, .y = 337, .light = 3000, .length = 1});
  double hit[3] = {0}, gained[3] = {0};
  for (int draw = 0; draw < 3; draw++) {
    Result result = subtract(&scene);
    if (!is_ok(result)) return;
    check_counts(&scene, result.ok, 2, 1);
    hit[draw] = flux_near(result.ok, 512, 512);
    gained[draw] = flux_near(result.ok, 687, 687);
    drop_result(result);
  }
  CHECK(fabs(median(gained, 3) - 60000) <= 3000, "60000 is listed as %.0f", median(gained, 3));
  CHECK(fabs(median(hit, 3) - 4000) <= 600, "4000 is listed as %.0f", median(hit, 3));
}

// Checks that the changes are the only stars of 6 sigma or more, and that every other such spot is
// a spike. Returns how many of those there are, and gives the first star's flux.
static int check_only_stars(const Scene *scene, int stars, double *flux) {
  Result result = subtract(scene);
  if (!is_ok(result)) return 0;
  int spikes = 0;
  for (size_t i = result.ok.spots.size; i-- > 0;) {
    skydiff_Spot spot = result.ok.spots.data[i];
    if (spot.significance < 6) continue;
    if (is_star(spot) && is_on(scene, spot, false, 1.5)) {
      stars--;
      if (flux) *flux = spot.flux;
    } else {
      spikes++;
      CHECK(is_spike(spot), "(%d, %d) isn't a spike, at %.1f sigma", (int)spot.x, (int)spot.y,
            spot.significance);
    }
  }
  CHECK(stars == 0, "%d stars are missing", stars);
  drop_result(result);
  return spikes;
}

static void test_hot_pixels_beside_new_stars(void) {
  Scene scene = with_new_stars(field_b_at_any_width(), 60000);
  for (int n = GRID_STARS; n < GRID_STARS + PLACES; n++) {
    add_hot_pixel(&scene, scene.after[n].x + (trial.draw % 2 ? 12 : 9), scene.after[n].y, 3000);
  }
  check_only_stars(&scene, PLACES, NULL);
}

static void test_hot_pixels_beside_variables(void) {
  Scene scene = field_b_at_any_width();
  scene.after[13 * 20 + 13].flux -= 150000;
  scene.after[6 * 20 + 6].flux += 40000;
  add_hot_pixel(&scene, 687, 699, 8000);
  add_hot_pixel(&scene, 337, 347, 3000);
  check_only_stars(&scene, 2, NULL);
}

static void test_an_old_ray_beside_a_new_star(void) {
  Scene scene = field_b_at_any_width();
  add_star(&scene, 512, 512, 0, 60000);
  add_ray(&scene, (Ray){522, 512, M_PI / 4, 3000, 3, true});
  Result result = subtract(&scene);
  if (!is_ok(result)) return;
  check_counts(&scene, result.ok, 1, 1);
  drop_result(result);
}

static void test_a_track_beside_a_new_star(void) {
  Scene scene = field_b_at_any_width();
  add_star(&scene, 512, 512, 0, 60000);
  add_ray(&scene, (Ray){.x = 505, .y = 520, .light = 2000, .length = 15});
  double flux = 0;
  check_only_stars(&scene, 1, &flux);
  CHECK(fabs(flux - 60000) <= 3000, "60000 is listed as %.0f", flux);
}

static void test_a_hit_star_beside_a_brighter_one(void) {
  Scene scene = field_b_at_any_width();
  add_star(&scene, 512, 512, 0, 60000);
  add_star(&scene, 524, 512, 0, 8000);
  if (trial.draw % 2) add_hot_pixel(&scene, 525, 512, 3000);
  CHECK(check_only_stars(&scene, 2, NULL) == 0, "a spike is listed");
}

// Stars appear beside new rays, and vanish beside old ones. Each ray outshines its star so far that
// the search finds no peak there.
static void test_stars_whose_spots_rays_have_swallowed(void) {
  Scene scene = with_new_stars(deep_field_b(5), 6000);
  for (int n = GRID_STARS; n < GRID_STARS + PLACES; n++) {
    if (n % 2) scene.before[n].flux = 6000, scene.after[n].flux = 0;
    add_ray(&scene, (Ray){scene.after[n].x + 6, scene.after[n].y - 2, M_PI / 2, 20000, 5, n % 2});
  }
  check_only_stars(&scene, PLACES, NULL);
}

enum { GAPS = 36 };

// A place within a pixel of one of field A's gaps.
static Source in_gap(int n) {
  return (Source){.x = 81 + 70 * (n % 6) + between(-0.7, 0.7),
                  .y = 81 + 70 * (n / 6) + between(-0.7, 0.7)};
}

// How many tracks were listed at 10 sigma or more, and how many of those gave anything but spikes.
typedef struct { int listed, missed; } Tracks;

// Checks that at most one in `odds` does, over all of the draws so far, and that none is a trail.
static void check_tracks(Tracks *tracks, int odds, const Scene *scene, const Ray *rays, int count) {
  Result result = subtract(scene);
  if (!is_ok(result)) return;
  CHECK(result.ok.trail_count == 0, "a trail is listed");
  for (const Ray *ray = rays; ray < rays + count; ray++) {
    double half = (ray->length - 1) / 2.0;
    Source middle = {.x = ray->x + half * cos(ray->angle), .y = ray->y + half * sin(ray->angle)};
    bool is_listed = false, is_missed = false;
    for (size_t i = 0; i < result.ok.spots.size; i++) {
      skydiff_Spot spot = result.ok.spots.data[i];
      if (distance(spot, middle) > half + 10) continue;
      is_listed |= spot.significance >= 10;
      is_missed |= spot.significance >= 6 && !is_spike(spot);
    }
    tracks->listed += is_listed;
    tracks->missed += is_listed && is_missed;
  }
  CHECK(tracks->listed > 0 && odds * tracks->missed <= fmax(tracks->listed, 60),
        "%d of %d tracks give a star", tracks->missed, tracks->listed);
  drop_result(result);
}

static void test_tracks_that_share_their_light(void) {
  Tracks tracks = {0};
  for (int job = 0; job < 3; job++) {
    Scene scene = field_a_at_any_width();
    Ray rays[GAPS];
    for (int n = 0; n < GAPS; n++) {
      Source start = in_gap(n);
      rays[n] = (Ray){start.x, start.y, between(0, 2 * M_PI), 1000, 12, false};
      add_shared_ray(&scene, rays[n], 0);
    }
    check_tracks(&tracks, 20, &scene, rays, GAPS);
  }
}

static void test_a_new_star_in_each_gap(void) {
  Scene scene = field_a_at_any_width();
  for (int n = 0; n < GAPS; n++) {
    Source place = in_gap(n);
    add_star(&scene, place.x, place.y, 0, 4000);
  }
  CHECK(check_only_stars(&scene, GAPS, NULL) == 0, "a spike is listed");
}

// Field A's grid, of any brightness, on any night whose stars are at least 2.5 pixels wide.
static Scene any_grid_for_rays(void) {
  Scene scene = field_a();
  double fwhm = trial.draw % 2 ? 2.5 : between(2.5, 3.4), betas[] = {2.5, 3, INFINITY};
  scene.archived = night(fwhm, any_depth());
  scene.last =
      night(trial.draw % 4 == 1 ? fwhm : between(fmax(0.95 * fwhm, 2.5), 4.7), any_depth());

  // NOTES.md lets a sharper night be refused if its reference is noisy.
  if (scene.last.fwhm < fwhm) scene.archived.frames = 9;
  scene.archived.beta = scene.last.beta = betas[(int)between(0, 3)];
  scene.last.transparency = between(0.7, 1);
  double understatements[] = {0, 0, 0, 0.2, -0.5};
  scene.archived.understatement = scene.last.understatement = understatements[trial.draw % 5];
  for (int n = 0; n < A_STARS; n++) {
    scene.before[n].x += between(-0.5, 0.5);
    scene.before[n].y += between(-0.5, 0.5);
    scene.before[n].flux = log_between(20000, 250000);
    scene.after[n] = scene.before[n];
  }
  return scene;
}

// Rays on many of a few stars in the reference can make those so narrow that the others are taken
// for galaxies. So this is like `is_ok`, but a few refusals for too few stars don't fail the test.
// Each uses up some of that allowance.
static bool check_or_excuse_refusal(Result result) {
  static int excused;  // Over all of the draws.
  if (is_refused_as(result, skydiff_Refusal_too_few_stars) && ++excused <= 2 + trial.draw / 10) {
    return false;
  }
  return is_ok(result);
}

// Checks that a scene with no real change has only spikes at 10 sigma or more, and some of those.
static void check_spikes(const Scene *scene) {
  Result result = subtract(scene);
  if (!check_or_excuse_refusal(result)) return;
  int count = 0;
  for (size_t i = 0; i < result.ok.spots.size; i++) {
    skydiff_Spot spot = result.ok.spots.data[i];
    if (spot.significance < 10) continue;
    count++;
    CHECK(is_spike(spot), "(%d, %d) isn't a spike, at %.1f sigma", (int)spot.x, (int)spot.y,
          spot.significance);
  }
  CHECK(count > 0, "nothing is listed");
  drop_result(result);
}

// Some of them cross, and some lie beside the mask at the field's edge.
static void check_rays_on_empty_sky(bool is_in_reference) {
  Scene scene = any_grid_for_rays();
  for (int n = 0; n < 40; n++) {
    Source place = {.x = 81 + 70 * (n % 6), .y = 81 + 70 * (n / 6 % 6)};
    add_ray(&scene, any_ray(place, 10, log_between(100, n % 4 ? 1500 : 25000), is_in_reference));
  }
  for (int n = 0; n < 6; n++) {
    add_ray(&scene, (Ray){81 + 70 * n, 7, 0, log_between(300, 5000), 1 + 2 * n, is_in_reference});
  }
  check_spikes(&scene);
}

static void check_rays_on_steady_stars(bool is_in_reference) {
  Scene scene = any_grid_for_rays();
  for (int n = 0; n < A_STARS; n += 5) {
    double light = fmin(scene.before[n].flux * log_between(0.015, 0.15), 20000);
    add_ray(&scene, any_ray(scene.before[n], n % 2 ? 1 : 4, light, is_in_reference));
  }
  check_spikes(&scene);
}

// Gives the sources from `first` on their significances, or 0. The next job gets the same noise.
static void rate_before_rays(const Scene *scene, int first, double *ratings) {
  Result result = preview(scene);
  for (int n = first; n < scene->count; n++) {
    const skydiff_Spot *spot = NULL;
    if (is_accepted(result)) spot = spot_near(result.ok, scene->after[n], 2);
    ratings[n] = spot ? spot->significance : 0;
  }
  drop_result(result);
}

// The flux of a change of about 12 sigma.
static double faint_flux(const Scene *scene) {
  double noise = sqrt(525 / scene->last.frames + 525 / scene->archived.frames);
  return 12 * noise * 2.4 * scene->last.fwhm / scene->last.transparency;
}

// Adds a star that appears, vanishes, brightens or fades, by anything from `least` up to what would
// saturate it.
static Source add_any_change(Scene *scene, int n, double least) {
  double x = 81 + 70 * (n % 6) + between(-3, 3), y = 81 + 70 * (n / 6) + between(-3, 3);
  double most = 55000 * pow(fmin(scene->archived.fwhm, scene->last.fwhm), 2);
  double change = log_between(least, most), way = between(0, 1);
  double steady = way < 0.7 ? 0 : fmin(change * between(0.2, 3), most - change);
  bool has_faded = between(0, 1) < (steady > 0 ? 0.5 : 0.2);
  add_star(scene, x, y, steady + has_faded * change, steady + !has_faded * change);
  return scene->after[scene->count - 1];
}

static Source any_place_around(Source center, double away) {
  double angle = between(0, 2 * M_PI);
  return (Source){.x = center.x + away * cos(angle), .y = center.y + away * sin(angle)};
}

// Sends a ray through each of the sources from `first` on, and checks that those of 10 sigma stay
// stars. A bright ray draws the spot along itself.
static void check_hits_on(Scene scene, int first, bool is_in_reference) {
  Scene hit = scene;
  for (int n = first; n < scene.count; n++) {
    add_ray(&hit, any_ray(scene.after[n], 1.5, log_between(200, 30000), is_in_reference));
  }

  double ratings[MAX_STARS];
  rate_before_rays(&scene, first, ratings);
  Result result = subtract(&hit);
  if (!check_or_excuse_refusal(result)) return;
  for (int n = first; n < scene.count; n++) {
    if (ratings[n] < 10) continue;
    const skydiff_Spot *nearest = NULL;
    for (size_t i = 0; i < result.ok.spots.size; i++) {
      const skydiff_Spot *spot = &result.ok.spots.data[i];
      double away = distance(*spot, scene.after[n]);
      if (is_star(*spot) ? away <= 4.5 : away <= 3 && !nearest) nearest = spot;
    }
    CHECK(!nearest || is_star(*nearest), "(%.0f, %.0f) isn't a star", scene.after[n].x,
          scene.after[n].y);
  }
  drop_result(result);
}

// Adds stars that appear or vanish at about 10 sigma.
static void check_changes_that_were_hit(bool is_in_reference) {
  Scene scene = any_grid_for_rays();
  double flux = faint_flux(&scene);
  for (int n = 0; n < 18; n++) {
    double x = 81 + 70 * (n % 6) + between(-3, 3), y = 81 + 140 * (n / 6) + between(-3, 3);
    add_star(&scene, x, y, n % 6 == 5 ? flux : 0, n % 6 == 5 ? 0 : flux);
  }
  check_hits_on(scene, A_STARS, is_in_reference);
}

// The same, each with a brighter change 6 to 18 pixels away.
static void check_hit_changes_beside_brighter_ones(bool is_in_reference) {
  Scene scene = any_grid_for_rays();
  for (int n = 0; n < 36; n++) add_any_change(&scene, n, 5 * faint_flux(&scene));
  int first = scene.count;
  for (int n = 0; n < 36; n++) {
    Source place = any_place_around(scene.after[A_STARS + n], between(6, 18));
    double flux = faint_flux(&scene) * log_between(1, 3);
    add_star(&scene, place.x, place.y, n % 12 ? 0 : flux, n % 12 ? flux : 0);
  }
  check_hits_on(scene, first, is_in_reference);
}

// A track of 10 pixels or more that passes within `miss` of a place, each way.
static Ray any_long_ray(Source place, double miss, double light, bool is_in_reference) {
  Ray ray = {.angle = any_angle(0.2), .light = light, .is_in_reference = is_in_reference};
  ray.length = trial.draw % 2 ? 10 : log_between(10, 35);
  return aim_ray(ray, place, miss);
}

// Half of them are about as faint as the rule allows, and in a third of the draws they're uneven.
static void check_shared_tracks_on_empty_sky(bool is_in_reference) {
  static Tracks tracks;
  Scene scene = any_grid_for_rays();
  Ray rays[GAPS / 2];
  for (int n = 0; n < GAPS / 2; n++) {
    double light = faint_flux(&scene) / 9 * (n % 2 ? between(0.7, 1.5) : log_between(1.5, 80));
    rays[n] = any_long_ray(in_gap(2 * n + n / 3 % 2), 0, light, is_in_reference);
    add_shared_ray(&scene, rays[n], trial.draw % 3 ? 0 : 0.5);
  }
  check_tracks(&tracks, 20, &scene, rays, GAPS / 2);
}

static void check_shared_tracks_on_steady_stars(bool is_in_reference) {
  static Tracks tracks;
  Scene scene = any_grid_for_rays();
  Ray rays[10];
  for (int n = 0; n < 10; n++) {
    Source star = scene.before[5 * n];
    rays[n] = any_long_ray(star, n % 2 ? 1 : 6, log_between(300, 15000), is_in_reference);
    add_shared_ray(&scene, rays[n], 0);
  }

  // LIMITS.md's limit: on a star of the reference, a track may look like light that has gone.
  check_tracks(&tracks, is_in_reference ? 4 : 20, &scene, rays, 10);
}

// Each track passes a change of 10 to 20 sigma, or runs through it. Over all of the draws, no more
// than one in 200 of those may be lost, for LIMITS.md's limit under a bright track.
static void test_any_changes_under_shared_tracks(void) {
  static int count, lost;
  Scene scene = any_grid_for_rays();
  for (int n = 0; n < GAPS / 2; n++) {
    Source place = in_gap(2 * n + n / 3 % 2);
    double flux = faint_flux(&scene) * between(0.9, 1.7);
    add_star(&scene, place.x, place.y, n % 6 ? 0 : flux, n % 6 ? flux : 0);
  }
  Scene hit = scene;
  for (int n = A_STARS; n < scene.count; n++) {
    double light = log_between(200, 15000);
    add_shared_ray(&hit, any_long_ray(scene.after[n], n % 2 ? 1 : 5, light, trial.draw / 4 % 2), 0);
  }

  double ratings[MAX_STARS];
  rate_before_rays(&scene, A_STARS, ratings);
  Result result = subtract(&hit);
  if (!is_ok(result)) return;
  for (int n = A_STARS; n < scene.count; n++) {
    bool is_listed = false;
    for (size_t i = 0; i < result.ok.spots.size; i++) {
      skydiff_Spot spot = result.ok.spots.data[i];
      is_listed |= is_star(spot) && distance(spot, scene.after[n]) <= 12;
    }
    count += ratings[n] >= 10;
    lost += ratings[n] >= 10 && !is_listed;
  }
  CHECK(lost <= 2 + count / 200, "%d of %d changes are lost", lost, count);
  drop_result(result);
}

static void test_any_shared_tracks_on_empty_sky(void) { check_shared_tracks_on_empty_sky(false); }

static void test_any_old_shared_tracks_on_empty_sky(void) {
  check_shared_tracks_on_empty_sky(true);
}

static void test_any_shared_tracks_on_steady_stars(void) {
  check_shared_tracks_on_steady_stars(false);
}

static void test_any_old_shared_tracks_on_steady_stars(void) {
  check_shared_tracks_on_steady_stars(true);
}

static void test_any_rays_on_empty_sky(void) { check_rays_on_empty_sky(false); }

static void test_any_old_rays_on_empty_sky(void) { check_rays_on_empty_sky(true); }

static void test_any_rays_on_steady_stars(void) { check_rays_on_steady_stars(false); }

static void test_any_old_rays_on_steady_stars(void) { check_rays_on_steady_stars(true); }

static void test_any_changes_that_were_hit(void) { check_changes_that_were_hit(false); }

static void test_any_changes_that_an_old_ray_hit(void) { check_changes_that_were_hit(true); }

static void test_any_hit_changes_beside_brighter_ones(void) {
  check_hit_changes_beside_brighter_ones(trial.draw / 4 % 2);
}

// Adds a ray whose nearest pixel is 6 to 18 pixels from the change, and often barely 6.
static void add_ray_beside(Scene *scene, Source change, bool is_in_reference) {
  for (int first = scene->count;; scene->count = first) {
    Source place = any_place_around(change, between(6, between(0, 1) < 0.4 ? 8 : 18));
    add_ray(scene, any_ray(place, 0, log_between(300, 25000), is_in_reference));
    int n = first;
    while (n < scene->count &&
           hypot(scene->after[n].x - change.x, scene->after[n].y - change.y) >= 6) {
      n++;
    }
    if (n == scene->count) return;
  }
}

// No spot of 10 sigma is a star unless it's on a change, and no spot on a change is anything else.
static void check_rays_beside_changes(bool is_in_reference, bool has_companions) {
  Scene scene = any_grid_for_rays();
  for (int n = 0; n < 36; n++) {
    Source change = add_any_change(&scene, n, faint_flux(&scene));
    add_ray_beside(&scene, change, is_in_reference);
    if (!has_companions) continue;
    Source place = any_place_around(change, between(6, 16));
    double flux = log_between(5000, 100000);
    add_star(&scene, place.x, place.y, flux, flux);
  }

  // From a reference that's far noisier than the exposure, so many pairs can make a poor fit.
  if (has_companions) scene.archived.frames = fmax(scene.archived.frames, scene.last.frames / 2);
  Result result = subtract(&scene);
  if (!check_or_excuse_refusal(result)) return;
  for (size_t i = 0; i < result.ok.spots.size; i++) {
    skydiff_Spot spot = result.ok.spots.data[i];
    if (spot.significance < 10) continue;
    CHECK(is_on(&scene, spot, false, 3) ? is_star(spot) : is_spike(spot),
          "(%d, %d) is of kind %d, at %.1f sigma", (int)spot.x, (int)spot.y, spot.kind,
          spot.significance);
  }
  drop_result(result);
}

static void test_any_rays_beside_changes(void) { check_rays_beside_changes(false, false); }

static void test_any_old_rays_beside_changes(void) { check_rays_beside_changes(true, false); }

// A glow's fit can give a steady star some of its companion's change.
static void test_any_rays_beside_changes_with_steady_companions(void) {
  check_rays_beside_changes(trial.draw / 4 % 2, true);
}

// Such a star is masked, and its wings may be listed as stars. But no ray on them may.
static void test_any_rays_beside_changes_that_saturate(void) {
  Scene scene = any_grid_for_rays();
  for (int n = 0; n < 12; n++) {
    double x = 81 + 70 * (n % 6) + between(-3, 3), y = 151 + 210 * (n / 6) + between(-3, 3);
    double flux = log_between(1.5, 30) * SATURATION * pow(scene.last.fwhm, 2);
    add_star(&scene, x, y, n % 4 ? 0 : flux, n % 4 ? flux : 0);
    Source place = any_place_around((Source){.x = x, .y = y}, between(10, 18));
    add_ray(&scene, any_ray(place, 0, log_between(1000, 25000), trial.draw / 4 % 2));
  }

  Result result = subtract(&scene);
  if (!check_or_excuse_refusal(result)) return;
  for (size_t i = 0; i < result.ok.spots.size; i++) {
    skydiff_Spot spot = result.ok.spots.data[i];
    CHECK(spot.significance < 10 || !is_on(&scene, spot, true, 1.5) || is_spike(spot),
          "(%d, %d) isn't a spike, at %.1f sigma", (int)spot.x, (int)spot.y, spot.significance);
  }
  drop_result(result);
}

// A supernova is hit in half of the draws. In the others, there's only the ray.
static void check_a_ray_on_a_galaxy(bool is_in_reference) {
  Scene scene = any_grid_for_rays();
  Source host = add_any_galaxy(&scene, 2 * scene.last.fwhm);
  Source place = {.x = host.x + between(-1, 1) * host.shape.fwhm, .y = host.y};
  bool is_real = trial.draw / 4 % 2;
  if (is_real) add_star(&scene, place.x, place.y, 0, log_between(5000, 30000));
  Scene hit = scene;
  add_ray(&hit, (Ray){place.x - 1, place.y, 0, log_between(3000, 20000), 3, is_in_reference});

  double ratings[MAX_STARS];
  if (is_real) rate_before_rays(&scene, scene.count - 1, ratings);
  if (is_real && ratings[scene.count - 1] < 10) return;
  Result result = subtract(&hit);
  if (!is_ok(result)) return;
  const skydiff_Spot *spot = spot_near(result.ok, place, 2);
  CHECK(!spot || spot->significance < 10 || is_star(*spot) == is_real, "it's of the wrong kind");
  drop_result(result);
}

static void test_a_ray_on_any_galaxy(void) { check_a_ray_on_a_galaxy(false); }

static void test_an_old_ray_on_any_galaxy(void) { check_a_ray_on_a_galaxy(true); }

// A few of these nights are too sharp to match, and are refused.
static void check_all_stars(const Scene *scene) {
  Result result = subtract(scene);
  static int refusals;  // Over all of the draws.
  if (!is_accepted(result) && ++refusals <= 2 + trial.draw / 10) return;
  if (!is_ok(result)) return;
  for (size_t i = 0; i < result.ok.spots.size; i++) {
    skydiff_Spot spot = result.ok.spots.data[i];
    CHECK(is_star(spot), "(%d, %d) isn't a star, at %.1f sigma", (int)spot.x, (int)spot.y,
          spot.significance);
  }
  drop_result(result);
}

// The faintest and sharpest changes look most like spikes, and so does noise.
static void test_faint_changes_on_any_sharp_night(void) {
  Scene scene = any_grid_for_rays();
  scene.archived.fwhm = between(1.5, 2.6);
  scene.last.fwhm = between(0.9, 1.3) * scene.archived.fwhm;
  for (int n = 0; n < A_STARS; n++) {
    scene.before[n].flux *= 0.5;
    scene.after[n].flux = scene.before[n].flux * (n % 5 ? 1 : 1 - log_between(0.05, 0.12));
  }
  double noise = sqrt(525 / scene.last.frames + 525 / scene.archived.frames);
  for (int n = 0; n < 120; n++) {
    Source place = lone_place(&scene);
    double flux = log_between(4, 12) * noise * 2.4 * scene.last.fwhm;
    add_star(&scene, place.x, place.y, n % 10 ? 0 : flux, n % 10 ? flux : 0);
  }

  check_all_stars(&scene);
}

// A twentieth of such a star's light is less than its brightest pixel holds.
static void test_bright_sharp_stars_that_fade_a_little(void) {
  Scene scene = any_grid_for_rays();
  scene.archived.fwhm = between(1.9, 2.8);
  scene.archived.frames = trial.draw % 2 ? 30 : 9;
  scene.last.fwhm = between(1, 1.5) * scene.archived.fwhm;
  scene.archived.drift = scene.last.drift = between(0, 0.25);
  for (int n = 0; n < A_STARS; n += 5) {
    scene.before[n].flux = between(0.3, 1) * 60000 * pow(scene.archived.fwhm, 2);
    scene.after[n].flux = scene.before[n].flux * (1 - between(0.053, 0.08));
  }
  check_all_stars(&scene);
}

// A kernel that sharpens leaves rings on a bright star, and they make its change look narrower.
static void test_bright_variables_on_any_sharper_night(void) {
  Scene scene = any_grid_for_rays();
  scene.archived.fwhm = between(2.2, 3.2);
  scene.archived.frames = trial.draw % 2 ? 30 : 9;
  scene.last.fwhm = between(0.85, 1.05) * scene.archived.fwhm;
  for (int n = 0; n < 10; n++) {
    double flux = log_between(50000, 200000), change = log_between(0.06, 0.4);
    Source place = lone_place(&scene);
    add_star(&scene, place.x, place.y, flux, flux * (n % 3 ? 1 + change : 1 - change));
  }
  check_all_stars(&scene);
}

int main(int argc, char **argv) {
  read_arguments(argc, argv);
  RUN(test_new_stars_and_cosmic_rays, 6);
  RUN(test_cosmic_rays_in_the_reference, 1);
  RUN(test_hot_pixels_on_stars, 1);
  RUN(test_hot_pixels_beside_new_stars, 6);
  RUN(test_hot_pixels_beside_variables, 6);
  RUN(test_an_old_ray_beside_a_new_star, 6);
  RUN(test_a_track_beside_a_new_star, 6);
  RUN(test_a_hit_star_beside_a_brighter_one, 6);
  RUN(test_stars_whose_spots_rays_have_swallowed, 2);
  RUN(test_tracks_that_share_their_light, 3);
  RUN(test_a_new_star_in_each_gap, 3);
  RUN_SOME(test_any_rays_on_empty_sky, 60);
  RUN_SOME(test_any_rays_on_steady_stars, 100);
  RUN_SOME(test_any_changes_that_were_hit, 60);
  RUN_SOME(test_a_ray_on_any_galaxy, 40);
  RUN_SOME(test_any_old_rays_on_empty_sky, 60);
  RUN_SOME(test_any_old_rays_on_steady_stars, 100);
  RUN_SOME(test_any_changes_that_an_old_ray_hit, 60);
  RUN_SOME(test_an_old_ray_on_any_galaxy, 40);
  RUN_SOME(test_any_rays_beside_changes, 60);
  RUN_SOME(test_any_old_rays_beside_changes, 60);
  RUN_SOME(test_any_hit_changes_beside_brighter_ones, 60);
  RUN_SOME(test_any_rays_beside_changes_that_saturate, 60);
  RUN_SOME(test_any_rays_beside_changes_with_steady_companions, 60);
  RUN_SOME(test_any_shared_tracks_on_empty_sky, 60);
  RUN_SOME(test_any_old_shared_tracks_on_empty_sky, 40);
  RUN_SOME(test_any_shared_tracks_on_steady_stars, 40);
  RUN_SOME(test_any_old_shared_tracks_on_steady_stars, 40);
  RUN_SOME(test_any_changes_under_shared_tracks, 40);
  RUN_SOME(test_faint_changes_on_any_sharp_night, 60);
  RUN_SOME(test_bright_sharp_stars_that_fade_a_little, 60);
  RUN_STRETCHED(test_bright_sharp_stars_that_fade_a_little, 30);
  RUN_SOME(test_bright_variables_on_any_sharper_night, 60);
  RUN_STRETCHED(test_bright_variables_on_any_sharper_night, 100);
  return has_any_failed();
}
