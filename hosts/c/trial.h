// What the tests of simulated fields share: scenes, checks of their spots, and a runner.
#ifndef TRIAL_H
#define TRIAL_H

#include <stdio.h>

#include "skydiff.h"
#include "telescope.h"

enum { MAX_STARS = 3072 };

// LIMITS.md's limits hold for stars that are up to this much longer than they're wide.
#define MAX_STRETCH 0.3

// A square field, with each star as it is in the reference and in the exposure. A radius or a
// threshold of 0 stands for the default. The exposure's pixels in `bad` are masked.
typedef struct {
  int side, count, kernel_radius, star_radius;
  double spot_threshold;
  bool stars_only;
  skydiff_PlaceSlice watch_list;
  struct { int x, y, width, height; } bad;
  Night archived, last;
  Source before[MAX_STARS], after[MAX_STARS];
} Scene;

// A cosmic ray's track in one of the pictures, with `light` in each of `length` pixels.
typedef struct { double x, y, angle, light; int length; bool is_in_reference; } Ray;

// A trail's light for each pixel of its length, which goes from `low` to `high` in each `period`.
// A wave, steps and a glint then come back down.
typedef struct { enum { RAMP, WAVE, STEPS, GLINT } shape; double low, high, period; } Flicker;

typedef skydiff_ReportOrRefusal Result;

// The state of the test that's running. `strays` counts spots where nothing changed, over its
// draws. Each night's stars are drawn out by up to the fraction `max_stretch`.
typedef struct {
  const char *name;
  int draw, strays;
  bool has_failed;
  double max_stretch;
  uint64_t random;
} Trial;

extern Trial trial;
extern bool wants_all;

#define CHECK(condition, ...)                                    \
  do {                                                           \
    if (condition) break;                                        \
    trial.has_failed = true;                                     \
    fprintf(stderr, "%s, draw %d: ", trial.name, trial.draw);    \
    fprintf(stderr, __VA_ARGS__);                                \
    fputc('\n', stderr);                                         \
  } while (0)

// In field A, the star at (116, 116) outshines the other 48.
enum { A_STARS = 49, A_BRIGHT = 8 };

// Field B has this many stars, and this many places for new ones.
enum { GRID_STARS = 400, PLACES = 25 };

double between(double low, double high);
double log_between(double low, double high);
double median(double *values, int count);
uint64_t new_seed(void);
Night night(double fwhm, double frames);
void add_star(Scene *scene, double x, double y, double before, double after);
void add_galaxy(Scene *scene, double x, double y, double flux, Shape shape);

// Adds a galaxy between field A's stars, with a peak of up to 30,000.
Source add_any_galaxy(Scene *scene, double min_fwhm);

void add_ray(Scene *scene, Ray ray);

// The same with points that are one pixel apart, each shared among its four nearest pixels. Each
// point's light is off by up to the fraction `unevenness`.
void add_shared_ray(Scene *scene, Ray ray, double unevenness);

void add_hot_pixel(Scene *scene, double x, double y, double light);

// A direction. This share of them run along the pixels' rows, columns or diagonals.
double any_angle(double straight_share);

// Moves the ray so that some part of it passes within `miss` of a place, each way.
Ray aim_ray(Ray ray, Source place, double miss);

// A hot pixel or a track of any length that passes within `miss` of a place, each way.
Ray any_ray(Source place, double miss, double light, bool is_in_reference);

void add_trail(Scene *scene, double x1, double y1, double x2, double y2, double light);

// Adds a trail along the line, as a star for each pixel of its length.
void add_uneven_trail(Scene *scene, Source line, Flicker flicker);

// Light of any shape, that rises up to tenfold from `low`.
Flicker any_flicker(double low);

// Dims the stars under a round cloud. Returns how many of them lose a tenth or more, among those
// that are bright enough to show it.
int add_cloud(Scene *scene, double x, double y, double size, double depth);

Scene field_a(void);

// Field A with an exposure of width 2.8, 3.8 or 5, by turns.
Scene field_a_at_any_width(void);

Scene field_b(double archived_fwhm, double last_fwhm);
Scene deep_field_b(double fwhm);

// The deep field B, at those three widths by turns.
Scene field_b_at_any_width(void);

Scene with_new_stars(Scene scene, double flux);
Scene scattered_field(int count);

// Photographs the scene on both nights, with new noise, and subtracts into `out`.
Result subtract_into(Frame out, const Scene *scene);

Result subtract(const Scene *scene);

// The same two jobs, after which the next one gets the same noise again.
Result preview_into(Frame out, const Scene *scene);
Result preview(const Scene *scene);

bool is_accepted(Result result);
bool is_refused_as(Result result, int reason);
bool is_cloudy(Result result);

// Like `is_accepted`, but a refusal fails the test.
bool is_ok(Result result);

// Frees the report, if there is one.
void drop_result(Result result);

double distance(skydiff_Spot spot, Source star);
bool is_star(skydiff_Spot spot);

// The most significant spot that's within `limit` of the star, if there is one.
const skydiff_Spot *spot_near(skydiff_Report report, Source star, double limit);

// The index of the brightest of the fitted stars that are fainter than `limit`, or -1.
int brightest_fitted(const Scene *scene, skydiff_Report report, double limit);

// Adds a spot where nothing changed to a job's `strays`. Noise may give three, all under 6 sigma.
void check_stray(skydiff_Spot spot, int *strays);

// Checks that the job succeeded, that each star that changed is listed once as a star and wasn't
// fitted, and that the other spots are only noise. Returns the flux of the changes.
double check_spots(const Scene *scene, Result result);

double check_scene(const Scene *scene);
double check_with_star(Scene scene, double x, double y, double before, double after);

bool are_same_spots(skydiff_Spot a, skydiff_Spot b);
bool are_same_frames(Frame a, Frame b);

// Checks that the report counts the spikes and the trails in the full list, and that asking for
// stars only takes them off it and changes nothing else. The next job gets the same noise.
void check_stars_only(const Scene *scene);

// Whether (x, y) is well inside the field, and away from every star.
bool is_open_sky(const Scene *scene, double x, double y);

// A random place that has no source within 15 pixels, and no bright one within 30.
Source lone_place(const Scene *scene);

double any_depth(void);

// Dims the night, and may make its seeing drift or a cloud thicken across it.
void draw_weather(Night *night);

// Makes the sky rise and fall, smoothly but steeply.
void draw_sky_wave(Night *night);

// A night within LIMITS.md's limits, with any wings and weather.
void draw_nights(Scene *scene);

Scene field_a_on_any_night(void);

// A grid of stars of any brightness, or scattered ones, on any night.
Scene any_field(void);

// The same from a deep reference, with an exposure that's about as sharp, or a little sharper.
Scene any_field_on_a_sharper_night(void);

void read_arguments(int argc, char **argv);

// Starts a test in a process of its own, with random numbers that depend only on its name.
void run(const char *name, void (*test)(void), int draws, double max_stretch);

bool has_any_failed(void);

#define RUN(test, draws) run(#test, test, draws, 0)

// Runs a fifth of the draws, unless the program was given --all. Part of a name may follow that.
#define RUN_SOME(test, draws) run(#test, test, wants_all ? draws : draws / 5, 0)

// The same, with the stars of each night stretched in a direction of their own.
#define RUN_STRETCHED(test, draws) \
  run(#test ", stretched", test, wants_all ? draws : draws / 5, MAX_STRETCH)

#endif
