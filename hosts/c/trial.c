#include "trial.h"

#include <math.h>
#include <stdlib.h>
#include <string.h>
#include <sys/wait.h>
#include <unistd.h>

enum { UNWRITTEN = 0x5a };

Trial trial;

double between(double low, double high) {
  return low + (high - low) * uniform(&trial.random);
}

double log_between(double low, double high) { return exp(between(log(low), log(high))); }

static int compare(const void *a, const void *b) {
  return (*(const double *)a > *(const double *)b) - (*(const double *)a < *(const double *)b);
}

double median(double *values, int count) {
  qsort(values, count, sizeof *values, compare);
  return values[count / 2];
}

uint64_t new_seed(void) { return between(0, 0x1p52); }

Night night(double fwhm, double frames) {
  Night night = {.fwhm = fwhm, .transparency = 1, .sky = 500, .frames = frames,
                 .read_variance = 25, .is_averaged = true};
  if (trial.max_stretch > 0) {
    night.stretch = between(0, trial.max_stretch);
    night.angle = between(0, M_PI);
  }
  return night;
}

void add_star(Scene *scene, double x, double y, double before, double after) {
  scene->before[scene->count] = (Source){.x = x, .y = y, .flux = before};
  scene->after[scene->count++] = (Source){.x = x, .y = y, .flux = after};
}

void add_galaxy(Scene *scene, double x, double y, double flux, Shape shape) {
  scene->before[scene->count] = scene->after[scene->count] =
      (Source){.x = x, .y = y, .flux = flux, .shape = shape};
  scene->count++;
}

Source add_any_galaxy(Scene *scene, double min_fwhm) {
  bool is_disk = between(0, 1) < 0.3;
  Shape shape = {.fwhm = log_between(min_fwhm, is_disk ? 20 : 40), .is_disk = is_disk};
  shape.flattening = between(0, fmin(0.6, 1 - min_fwhm / shape.fwhm));
  shape.angle = between(0, M_PI);
  double area = (is_disk ? 3.27 : 1.13) * shape.fwhm * shape.fwhm * (1 - shape.flattening);
  double x = between(285, 297), y = between(285, 297);
  add_galaxy(scene, x, y, area * log_between(300, 30000), shape);
  return scene->after[scene->count - 1];
}

void add_ray(Scene *scene, Ray ray) {
  double step = 1 / fmax(fabs(cos(ray.angle)), fabs(sin(ray.angle)));
  for (int i = 0; i < ray.length; i++) {
    add_star(scene, round(ray.x + i * step * cos(ray.angle)),
             round(ray.y + i * step * sin(ray.angle)),
             ray.is_in_reference ? ray.light : 0, ray.is_in_reference ? 0 : ray.light);
    scene->before[scene->count - 1].is_spike = scene->after[scene->count - 1].is_spike = true;
  }
}

void add_shared_ray(Scene *scene, Ray ray, double unevenness) {
  for (int i = 0; i < ray.length; i++) {
    Source point = {.x = ray.x + i * cos(ray.angle), .y = ray.y + i * sin(ray.angle),
                    .is_spike = true, .is_shared = true};
    scene->before[scene->count] = scene->after[scene->count] = point;
    (ray.is_in_reference ? scene->before : scene->after)[scene->count++].flux =
        ray.light * (1 + between(-unevenness, unevenness));
  }
}

void add_hot_pixel(Scene *scene, double x, double y, double light) {
  add_ray(scene, (Ray){.x = x, .y = y, .light = light, .length = 1});
}

double any_angle(double straight_share) {
  return between(0, 1) < straight_share ? (int)between(0, 4) * M_PI / 4 : between(0, M_PI);
}

Ray aim_ray(Ray ray, Source place, double miss) {
  double back = between(0, ray.length - 1);
  ray.x = place.x + between(-miss, miss) - back * cos(ray.angle);
  ray.y = place.y + between(-miss, miss) - back * sin(ray.angle);
  return ray;
}

Ray any_ray(Source place, double miss, double light, bool is_in_reference) {
  Ray ray = {.angle = any_angle(0.5), .light = light, .is_in_reference = is_in_reference};
  ray.length = between(0, 1) < 0.3 ? 1 : log_between(2, 20);
  return aim_ray(ray, place, miss);
}

void add_trail(Scene *scene, double x1, double y1, double x2, double y2, double light) {
  add_star(scene, x1, y1, 0, light);
  scene->after[scene->count - 1].dx = x2 - x1;
  scene->after[scene->count - 1].dy = y2 - y1;
}

static double light_at(Flicker flicker, double along) {
  double phase = fmod(along / flicker.period, 1), wave = pow(sin(M_PI * phase), 2);
  double rises[] = {phase, wave, fabs(phase - 0.5) < 0.35, pow(wave, 20)};
  return flicker.low + (flicker.high - flicker.low) * rises[flicker.shape];
}

void add_uneven_trail(Scene *scene, Source line, Flicker flicker) {
  double length = hypot(line.dx, line.dy), parts = ceil(length);
  for (double part = 0.5; part < parts; part++) {
    add_star(scene, line.x + line.dx * part / parts, line.y + line.dy * part / parts, 0,
             light_at(flicker, length * part / parts) * length / parts);
  }
}

Flicker any_flicker(double low) {
  Flicker flicker = {(int)between(0, 4), low, low * log_between(1.5, 10), 0};
  flicker.period = log_between(flicker.shape == GLINT ? 60 : 20, 500);
  return flicker;
}

int add_cloud(Scene *scene, double x, double y, double size, double depth) {
  int dimmed = 0;
  for (int n = 0; n < scene->count; n++) {
    Source *star = &scene->after[n];
    double loss = depth * exp(-pow(hypot(star->x - x, star->y - y) / size, 2) / 2);
    dimmed += loss >= 0.1 && star->flux >= 5000;
    star->flux *= 1 - loss;
  }
  return dimmed;
}

Scene field_a(void) {
  Scene scene = {.side = 512, .archived = night(2.8, 9), .last = night(3.8, 1)};
  for (int n = 0; n < A_STARS; n++) {
    double flux = n == A_BRIGHT ? 500000 : 20000;
    add_star(&scene, 46 + 70 * (n % 7), 46 + 70 * (n / 7), flux, flux);
  }
  return scene;
}

static double width_of_this_draw(void) { return (double[]){2.8, 3.8, 5}[trial.draw % 3]; }

Scene field_a_at_any_width(void) {
  Scene scene = field_a();
  scene.last.fwhm = width_of_this_draw();
  return scene;
}

Scene field_b(double archived_fwhm, double last_fwhm) {
  Scene scene = {.side = 1024, .archived = night(archived_fwhm, 1), .last = night(last_fwhm, 1)};
  for (int n = 0; n < 400; n++) {
    int i = n % 20, j = n / 20;
    double flux = i % 4 == 1 && j % 4 == 1 ? 300000 : 10000;
    add_star(&scene, 37 + 50 * i, 37 + 50 * j, flux, flux);
  }
  return scene;
}

Scene deep_field_b(double fwhm) {
  Scene scene = field_b(2.8, fwhm);
  scene.archived.frames = 9;
  return scene;
}

Scene field_b_at_any_width(void) { return deep_field_b(width_of_this_draw()); }

Scene with_new_stars(Scene scene, double flux) {
  for (int n = 0; n < PLACES; n++) {
    add_star(&scene, 112 + 200 * (n % 5), 112 + 200 * (n / 5), 0, flux);
  }
  return scene;
}

Scene scattered_field(int count) {
  Scene scene = {.side = 512, .count = count, .archived = night(2.8, 9), .last = night(3.8, 1)};
  scatter_stars(scene.before, count, scene.side, scene.side, new_seed());
  memcpy(scene.after, scene.before, sizeof scene.after);
  return scene;
}

static bool is_unwritten(const void *bytes, size_t size) {
  for (size_t at = 0; at < size; at++) {
    if (((const uint8_t *)bytes)[at] != UNWRITTEN) return false;
  }
  return true;
}

Result subtract_into(Frame out, const Scene *scene) {
  int side = scene->side;
  Frame old = photograph(scene->before, scene->count, side, side, scene->archived, new_seed());
  Frame new = photograph(scene->after, scene->count, side, side, scene->last, new_seed());
  for (int y = scene->bad.y; y < scene->bad.y + scene->bad.height; y++) {
    memset(new.mask + y * side + scene->bad.x, 1, scene->bad.width);
  }
  size_t size = out.area * sizeof(float);
  memset(out.pixels, UNWRITTEN, size);
  memset(out.noise, UNWRITTEN, size);
  memset(out.mask, UNWRITTEN, out.area);

  skydiff_Image before = image_of(&old), after = image_of(&new);
  skydiff_Options options = skydiff_default_options();
  if (scene->kernel_radius) options.kernel_radius = scene->kernel_radius;
  if (scene->star_radius) options.star_radius = scene->star_radius;
  if (scene->spot_threshold) options.spot_threshold = scene->spot_threshold;
  if (scene->stars_only) options.stars_only = true;
  if (scene->watch_list.size) options.watch_list = scene->watch_list;
  Result result = skydiff_subtract(&before, &after, &options,
                                   (skydiff_MutableF32Slice){out.pixels, out.area},
                                   (skydiff_MutableF32Slice){out.noise, out.area},
                                   (skydiff_MutableBytes){out.mask, out.area});
  if (!is_accepted(result)) {
    CHECK(is_unwritten(out.pixels, size) && is_unwritten(out.noise, size) &&
              is_unwritten(out.mask, out.area),
          "a refusal wrote to the output");
  }
  free_frame(&old);
  free_frame(&new);
  return result;
}

Result subtract(const Scene *scene) {
  Frame out = new_frame(scene->side, scene->side);
  Result result = subtract_into(out, scene);
  free_frame(&out);
  return result;
}

Result preview_into(Frame out, const Scene *scene) {
  uint64_t state = trial.random;
  Result result = subtract_into(out, scene);
  trial.random = state;
  return result;
}

Result preview(const Scene *scene) {
  Frame out = new_frame(scene->side, scene->side);
  Result result = preview_into(out, scene);
  free_frame(&out);
  return result;
}

bool is_accepted(Result result) { return result.kind == skydiff_ReportOrRefusal_ok; }

bool is_refused_as(Result result, int reason) {
  return !is_accepted(result) && (int)result.failed.kind == reason;
}

bool is_cloudy(Result result) { return is_refused_as(result, skydiff_Refusal_patchy_cloud); }

bool is_ok(Result result) {
  CHECK(is_accepted(result), "refused, for reason %d", result.failed.kind);
  return is_accepted(result);
}

void drop_result(Result result) {
  if (is_accepted(result)) skydiff_drop_Report(&result.ok);
}

double distance(skydiff_Spot spot, Source star) {
  return hypot(spot.x + spot.x_offset - star.x, spot.y + spot.y_offset - star.y);
}

bool is_star(skydiff_Spot spot) { return spot.kind == skydiff_Kind_star; }

const skydiff_Spot *spot_near(skydiff_Report report, Source star, double limit) {
  for (size_t i = 0; i < report.spots.size; i++) {
    if (distance(report.spots.data[i], star) <= limit) return &report.spots.data[i];
  }
  return NULL;
}

int brightest_fitted(const Scene *scene, skydiff_Report report, double limit) {
  int best = -1;
  for (int n = 0; n < scene->count; n++) {
    Source star = scene->before[n];
    if (star.flux >= limit || (best >= 0 && star.flux < scene->before[best].flux)) continue;
    for (size_t i = 0; i < report.stars.size; i++) {
      if (hypot(report.stars.data[i].x - star.x, report.stars.data[i].y - star.y) < 1) best = n;
    }
  }
  return best;
}

void check_stray(skydiff_Spot spot, int *strays) {
  trial.strays++;
  ++*strays;
  CHECK(*strays <= 3 && spot.significance < 6, "false spot %d, at (%d, %d), is of %.1f sigma",
        *strays, (int)spot.x, (int)spot.y, spot.significance);
}

// Whether the spot is on star `n`, and has the sign of its change.
static bool shows_change(const Scene *scene, int n, skydiff_Spot spot) {
  double change = scene->after[n].flux - scene->before[n].flux;
  return distance(spot, scene->after[n]) <= 1 && spot.flux * change > 0;
}

double check_spots(const Scene *scene, Result result) {
  if (!is_ok(result)) return NAN;
  skydiff_Report report = result.ok;

  int listings[MAX_STARS] = {0}, strays = 0;
  double flux = 0;
  for (size_t i = 0; i < report.spots.size; i++) {
    skydiff_Spot spot = report.spots.data[i];
    int n = 0;
    while (n < scene->count && !shows_change(scene, n, spot)) n++;
    if (n < scene->count) {
      CHECK(is_star(spot), "the change at (%d, %d) isn't called a star", (int)spot.x, (int)spot.y);
      listings[n]++;
      flux += spot.flux;
    } else {
      check_stray(spot, &strays);
    }
  }

  for (int n = 0; n < scene->count; n++) {
    Source star = scene->after[n];
    if (star.flux == scene->before[n].flux) continue;
    CHECK(listings[n] == 1, "(%.0f, %.0f) is listed %d times", star.x, star.y, listings[n]);
    for (size_t i = 0; i < report.stars.size; i++) {
      skydiff_Star fitted = report.stars.data[i];
      CHECK(hypot(fitted.x - star.x, fitted.y - star.y) > 7, "(%.0f, %.0f) was fitted", star.x,
            star.y);
    }
  }
  skydiff_drop_Report(&report);
  return flux;
}

double check_scene(const Scene *scene) { return check_spots(scene, subtract(scene)); }

double check_with_star(Scene scene, double x, double y, double before, double after) {
  add_star(&scene, x, y, before, after);
  return check_scene(&scene);
}

bool are_same_spots(skydiff_Spot a, skydiff_Spot b) {
  return a.x == b.x && a.y == b.y && a.x_offset == b.x_offset && a.y_offset == b.y_offset &&
         a.flux == b.flux && a.flux_error == b.flux_error && a.significance == b.significance &&
         a.is_near_mask == b.is_near_mask && a.kind == b.kind;
}

bool are_same_frames(Frame a, Frame b) {
  size_t size = a.area * sizeof(float);
  return !memcmp(a.pixels, b.pixels, size) && !memcmp(a.noise, b.noise, size) &&
         !memcmp(a.mask, b.mask, a.area);
}

static void check_lists(skydiff_Report all, skydiff_Report stars) {
  size_t count = 0;
  int64_t spikes = 0, trails = 0;
  for (size_t i = 0; i < all.spots.size; i++) {
    skydiff_Spot spot = all.spots.data[i];
    spikes += spot.kind == skydiff_Kind_spike;
    trails += spot.kind == skydiff_Kind_trail;
    if (!is_star(spot)) continue;
    CHECK(count < stars.spots.size && are_same_spots(spot, stars.spots.data[count]),
          "a star differs");
    count++;
  }
  CHECK(stars.spots.size == count, "%zu are listed, of %zu stars", stars.spots.size, count);
  CHECK(all.spike_count == spikes && stars.spike_count == spikes, "the spikes are miscounted");
  CHECK(all.trail_count == trails && stars.trail_count == trails, "the trails are miscounted");
}

void check_stars_only(const Scene *scene) {
  Frame outs[2];
  Result results[2];
  for (int i = 0; i < 2; i++) {
    Scene job = *scene;
    job.stars_only = i;
    outs[i] = new_frame(job.side, job.side);
    results[i] = preview_into(outs[i], &job);
  }

  CHECK(are_same_frames(outs[0], outs[1]), "the outputs differ");
  if (is_ok(results[0]) && is_ok(results[1])) check_lists(results[0].ok, results[1].ok);
  for (int i = 0; i < 2; i++) {
    drop_result(results[i]);
    free_frame(&outs[i]);
  }
}

bool is_open_sky(const Scene *scene, double x, double y) {
  for (int n = 0; n < scene->count; n++) {
    if (hypot(x - scene->after[n].x, y - scene->after[n].y) < 30) return false;
  }
  return fmin(x, y) > 15 && fmax(x, y) < scene->side - 15;
}

Source lone_place(const Scene *scene) {
  for (;;) {
    double x = between(22, scene->side - 22), y = between(22, scene->side - 22);
    bool is_alone = true;
    for (int n = 0; n < scene->count && is_alone; n++) {
      double flux = fmax(scene->before[n].flux, scene->after[n].flux);
      double room = flux > 1e6 ? 50 : flux > 30000 ? 30 : 15;
      is_alone = hypot(x - scene->after[n].x, y - scene->after[n].y) > room;
    }
    if (is_alone) return (Source){.x = x, .y = y};
  }
}

double any_depth(void) { return between(0, 1) < 0.6 ? 1 : between(1, 9); }

void draw_weather(Night *night) {
  night->transparency = between(0.7, 1);
  night->drift = between(0, 1) < 0.5 ? 0 : between(0, 0.15);
  night->cloud = between(0, 1) < 0.5 ? 0 : between(0, 0.25);
}

void draw_sky_wave(Night *night) {
  night->wavelength = between(130, 400);
  night->wave = between(0.2, 0.5) * night->wavelength / sqrt(night->frames);
  night->wave_angle = between(0, 2 * M_PI);
}

void draw_nights(Scene *scene) {
  double fwhm = between(2.4, 3.4), betas[] = {2.5, 3, 4.5, INFINITY};
  scene->archived = night(fwhm, any_depth());
  scene->last = night(between(fwhm, 4.9), any_depth());
  scene->archived.beta = scene->last.beta = betas[(int)between(0, 4)];
  if (between(0, 1) < 0.3 && scene->last.beta < 4) scene->archived.beta = between(2.5, 4.5);
  scene->last.transparency = between(0.7, 1);
  scene->last.drift = between(0, 1) < 0.5 ? 0 : between(0, 0.2);
  scene->last.fwhm = fmin(scene->last.fwhm, 4.9 / (1 + scene->last.drift));
  if (between(0, 1) < 0.2) scene->last.shift = between(0, 1);
  if (between(0, 1) < 0.2) draw_sky_wave(&scene->last);
}

Scene field_a_on_any_night(void) {
  Scene field = field_a();
  draw_nights(&field);
  return field;
}

Scene any_field(void) {
  Scene scene = trial.draw % 3 ? field_a() : scattered_field(between(300, 700));
  double flux = log_between(15000, 200000);
  for (int n = 0; trial.draw % 3 && n < A_STARS; n++) {
    scene.before[n].flux = scene.after[n].flux = flux;
  }
  draw_nights(&scene);
  return scene;
}

Scene any_field_on_a_sharper_night(void) {
  Scene field = any_field();
  field.archived.frames = 9;
  field.last = night(between(0.85, 1.05) * field.archived.fwhm, 1);
  field.last.beta = field.archived.beta;
  return field;
}

// If this isn't empty, only the tests that have it in their names are run.
static const char *wanted_name = "";
bool wants_all;

void read_arguments(int argc, char **argv) {
  wants_all = argc > 1 && !strcmp(argv[1], "--all");
  if (argc > 2) wanted_name = argv[2];
}

void run(const char *name, void (*test)(void), int draws, double max_stretch) {
  if (!strstr(name, wanted_name)) return;
  pid_t child = fork();
  if (child < 0) abort();
  if (child > 0) return;

  trial.name = name;
  trial.max_stretch = max_stretch;
  for (const char *letter = name; *letter; letter++) trial.random = 31 * trial.random + *letter;

  int failures = 0;
  for (trial.draw = 0; trial.draw < draws; trial.draw++) {
    trial.has_failed = false;
    test();
    failures += trial.has_failed;
  }
  printf("%s: %d of %d draws failed, with %d false spots\n", name, failures, draws, trial.strays);

  // Noise gives a spot in about one small field of six.
  exit(failures > 0 || trial.strays > 6 + draws / 3);
}

bool has_any_failed(void) {
  bool has_failed = false;
  for (int status; wait(&status) > 0;) has_failed |= status != 0;
  return has_failed;
}
