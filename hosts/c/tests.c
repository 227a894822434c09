// Tests the library as the archive would call it.
#undef NDEBUG
#include <assert.h>
#include <math.h>
#include <pthread.h>
#include <stdlib.h>
#include <string.h>

#include "skydiff.h"
#include "telescope.h"

enum { NOVAE = 10, UNWRITTEN = 0x5a };

static_assert(skydiff_Refusal_wrong_size == 0 && skydiff_Refusal_bad_option == 1 &&
                  skydiff_Refusal_too_few_stars == 2 && skydiff_Refusal_poor_coverage == 3 &&
                  skydiff_Refusal_poor_fit == 4 && skydiff_Refusal_kernel_too_small == 5 &&
                  skydiff_Refusal_overflow == 6 && skydiff_Refusal_too_sharp == 7 &&
                  skydiff_Refusal_patchy_cloud == 8 && skydiff_Refusal_too_stretched == 9 &&
                  skydiff_Refusal_doubled_stars == 10,
              "the reasons keep their numbers");

typedef struct { Frame reference, exposure; Source novae[NOVAE]; } Field;
typedef struct { const Field *field; Frame out; skydiff_ReportOrRefusal result; } Job;

static Field new_field(int width, int height, int count) {
  Night sharp = {.fwhm = 2.6, .transparency = 1, .sky = 200, .frames = 4};
  Night soft = {.fwhm = 3.8, .drift = 0.15, .transparency = 0.85, .sky = 600, .sky_slope = 0.1,
                .frames = 1};
  Source *stars = calloc(count + NOVAE, sizeof *stars);
  assert(stars);
  scatter_stars(stars, count + NOVAE, width, height, 11);
  for (int i = 0; i < NOVAE; i++) stars[count + i].flux = 6000;

  Field field = {.reference = photograph(stars, count, width, height, sharp, 12),
                 .exposure = photograph(stars, count + NOVAE, width, height, soft, 13)};
  memcpy(field.novae, stars + count, sizeof field.novae);
  for (int y = 0; y < height / 2; y++) field.reference.mask[y * width + width / 3] = 64;
  for (int x = 0; x < width / 2; x++) field.exposure.pixels[height / 3 * width + x] = NAN;
  free(stars);
  return field;
}

static void free_field(Field *field) {
  free_frame(&field->reference);
  free_frame(&field->exposure);
}

static Job new_job(const Field *field) {
  Frame out = new_frame(field->reference.width, field->reference.height);
  memset(out.pixels, UNWRITTEN, out.area * sizeof(float));
  memset(out.noise, UNWRITTEN, out.area * sizeof(float));
  memset(out.mask, UNWRITTEN, out.area);
  return (Job){field, out, {.kind = skydiff_ReportOrRefusal_failed}};
}

static void free_job(Job *job) {
  if (job->result.kind == skydiff_ReportOrRefusal_ok) skydiff_drop_Report(&job->result.ok);
  free_frame(&job->out);
}

static void run_with(Job *job, skydiff_Options options) {
  Frame out = job->out;
  skydiff_Image before = image_of(&job->field->reference), after = image_of(&job->field->exposure);
  job->result = skydiff_subtract(&before, &after, &options,
                                 (skydiff_MutableF32Slice){out.pixels, out.area},
                                 (skydiff_MutableF32Slice){out.noise, out.area},
                                 (skydiff_MutableBytes){out.mask, out.area});
}

static void *run(void *job) {
  run_with(job, skydiff_default_options());
  return NULL;
}

static bool are_same(const Frame *a, const Frame *b) {
  return !memcmp(a->pixels, b->pixels, a->area * sizeof(float)) &&
         !memcmp(a->noise, b->noise, a->area * sizeof(float)) && !memcmp(a->mask, b->mask, a->area);
}

static void assert_untouched(const Job *job) {
  Job fresh = new_job(job->field);
  assert(are_same(&job->out, &fresh.out));
  free_job(&fresh);
}

static bool touches_bad(const Field *field, int x, int y, int radius) {
  const Frame *a = &field->reference, *b = &field->exposure;
  if (x < radius || y < radius || x + radius >= a->width || y + radius >= a->height) return true;
  for (int row = y - radius; row <= y + radius; row++) {
    for (int at = row * a->width + x - radius; at <= row * a->width + x + radius; at++) {
      if (a->mask[at] || b->mask[at]) return true;
      if (!(a->pixels[at] < SATURATION && b->pixels[at] < SATURATION)) return true;
    }
  }
  return false;
}

static void test_a_whole_chip(void) {
  enum { WIDTH = 2048, HEIGHT = 4096 };
  Field field = new_field(WIDTH, HEIGHT, 8000);
  Job job = new_job(&field);
  run(&job);
  assert(job.result.kind == skydiff_ReportOrRefusal_ok);
  skydiff_Report report = job.result.ok;

  for (int at = 0; at < WIDTH * HEIGHT; at++) {
    assert(job.out.mask[at] == touches_bad(&field, at % WIDTH, at / WIDTH, 7));
  }
  for (size_t i = 0; i < report.stars.size; i++) {
    assert(!touches_bad(&field, report.stars.data[i].x, report.stars.data[i].y, 14));
  }

  // Among this many pixels, noise alone reaches 5 sigma about three times, but not 6.
  int listings[NOVAE] = {0}, chance = 0;
  for (size_t i = 0; i < report.spots.size; i++) {
    skydiff_Spot spot = report.spots.data[i];
    assert(job.out.mask[spot.y * WIDTH + spot.x] == 0);
    double x = spot.x + spot.x_offset, y = spot.y + spot.y_offset;
    int n = 0;
    while (n < NOVAE && hypot(x - field.novae[n].x, y - field.novae[n].y) > 0.5) n++;
    if (n < NOVAE) {
      listings[n]++;
    } else {
      chance++;
      assert(spot.significance < 6);
    }
  }
  assert(chance <= 8);
  for (int n = 0; n < NOVAE; n++) {
    Source nova = field.novae[n];
    assert(listings[n] == !touches_bad(&field, round(nova.x), round(nova.y), 7));
  }
  free_job(&job);
  free_field(&field);
}

static void test_too_few_stars(void) {
  Field field = new_field(300, 200, 15);
  Job job = new_job(&field);
  run(&job);
  assert(job.result.kind == skydiff_ReportOrRefusal_failed);
  assert(job.result.failed.kind == skydiff_Refusal_too_few_stars);
  assert_untouched(&job);

  skydiff_Text why = skydiff_explain(&job.result.failed);
  assert(why.size > 18 && !memcmp(why.data, "too few good stars", 18));
  skydiff_drop_Text(&why);
  free_job(&job);
  free_field(&field);
}

static void test_a_wrong_size_outranks_a_bad_option(void) {
  Field field = new_field(512, 512, 300);
  field.exposure.height--;
  field.exposure.area -= field.exposure.width;
  skydiff_Options options = skydiff_default_options();
  options.degree = 3;
  Job job = new_job(&field);
  run_with(&job, options);
  assert(job.result.kind == skydiff_ReportOrRefusal_failed);
  assert(job.result.failed.kind == skydiff_Refusal_wrong_size);
  assert_untouched(&job);
  free_job(&job);
  free_field(&field);
}

static void assert_explained(int kind, const char *words) {
  skydiff_Text why = skydiff_explain(&(skydiff_Refusal){.kind = kind});
  assert(why.size == strlen(words) && !memcmp(why.data, words, why.size));
  skydiff_drop_Text(&why);
}

static void test_reasons_in_words(void) {
  assert_explained(skydiff_Refusal_wrong_size,
                   "the pictures and the outputs aren't all of one size");
  assert_explained(skydiff_Refusal_bad_option, "an option is out of range");
  assert_explained(skydiff_Refusal_poor_coverage, "the good stars don't cover the field");
  assert_explained(skydiff_Refusal_poor_fit, "no kernel matches most of the stars");
  assert_explained(skydiff_Refusal_kernel_too_small, "the blur is too wide for the kernel");
  assert_explained(skydiff_Refusal_overflow, "the difference is too large for a float");
}

static void test_running_out_of_memory(const Field *field) {
  Job job = new_job(field);
  skydiff_Heap heap = {.limit = 10 * job.out.area};
  assert(skydiff_TRY(&heap, run(&job)) != skydiff_RETURNED);
  assert_untouched(&job);
  free_job(&job);
}

static void test_threads_share_their_inputs(const Field *field) {
  Job alone = new_job(field), jobs[3];
  run(&alone);
  assert(alone.result.kind == skydiff_ReportOrRefusal_ok);

  pthread_t threads[3];
  for (int i = 0; i < 3; i++) {
    jobs[i] = new_job(field);
    assert(pthread_create(&threads[i], NULL, run, &jobs[i]) == 0);
  }
  for (int i = 0; i < 3; i++) {
    pthread_join(threads[i], NULL);
    assert(are_same(&jobs[i].out, &alone.out));
    assert(jobs[i].result.ok.spots.size == alone.result.ok.spots.size);
    free_job(&jobs[i]);
  }
  free_job(&alone);
}

int main(void) {
  test_a_whole_chip();
  test_too_few_stars();
  test_a_wrong_size_outranks_a_bad_option();
  test_reasons_in_words();

  Field field = new_field(700, 500, 500);
  test_running_out_of_memory(&field);
  test_threads_share_their_inputs(&field);
  free_field(&field);
}
