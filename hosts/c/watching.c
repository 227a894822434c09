#include "watching.h"

#include <math.h>

void watch(Scene *scene, const skydiff_Place *places, size_t count) {
  scene->watch_list = (skydiff_PlaceSlice){places, count};
}

static bool is_watched(skydiff_Spot spot) { return spot.kind == skydiff_Kind_watched; }

size_t found_count(skydiff_Report report) {
  size_t count = 0;
  while (count < report.spots.size && !is_watched(report.spots.data[count])) count++;
  return count;
}

void check_place(skydiff_Spot spot, skydiff_Place place, int number) {
  CHECK(is_watched(spot) && spot.watch_number.is_some && spot.watch_number.value == number,
        "number %d is out of order", number);
  CHECK(distance(spot, (Source){.x = place.x, .y = place.y}) < 1e-6, "number %d has moved", number);
  CHECK(spot.significance == fabs(spot.flux) / spot.flux_error, "number %d is misrated", number);
}

const skydiff_Spot *watched_spots(const Scene *scene, skydiff_Report report) {
  size_t found = found_count(report), count = report.spots.size - found;
  CHECK(count == scene->watch_list.size, "%zu of %zu are listed", count, scene->watch_list.size);
  if (count != scene->watch_list.size) return NULL;
  for (size_t n = 0; n < count; n++) {
    check_place(report.spots.data[found + n], scene->watch_list.data[n], n);
  }
  return report.spots.data + found;
}

void add_watched(Tally *tally, const Scene *scene, Result result, double change) {
  if (!is_ok(result)) return;
  const skydiff_Spot *spots = watched_spots(scene, result.ok);
  for (size_t n = 0; spots && n < scene->watch_list.size; n++) {
    add_flux(tally, spots[n].flux - change * scene->last.transparency, spots[n].flux_error);
  }
  drop_result(result);
}

void measure_watched(Tally *tally, const Scene *scene, double change) {
  add_watched(tally, scene, subtract(scene), change);
}

double any_faint_change(void) { return (double[]){0, 400, -400}[(int)between(0, 3)]; }

void add_change_of(Scene *scene, skydiff_Place place, double change) {
  add_star(scene, place.x, place.y, fmax(-change, 0), fmax(change, 0));
}

void check_mean_and_errors(const Tally *tally) {
  double total = 0;
  for (int i = 0; i < tally->count; i++) total += tally->misses[i] / tally->errors[i];
  double bias = total / tally->count;
  CHECK(fabs(bias) <= 0.2 + 3 / sqrt(tally->count), "the mean is off by %.2f errors", bias);
  check_errors_so_far(tally, 250);
}

void check_beside(Scene field, void (*add_host)(Scene *, Source), double flux, double away) {
  enum { HOSTS = 9 };
  double change = any_faint_change();
  Tally tally = {0};
  for (int job = 0; job < 12; job++) {
    Scene scene = field;
    skydiff_Place places[HOSTS];
    for (int n = 0; n < HOSTS; n++) {
      double x = 151 + 140 * (n % 3) + between(-1, 1), y = 151 + 140 * (n / 3) + between(-1, 1);
      add_host(&scene, (Source){.x = x, .y = y, .flux = flux});
      double angle = between(0, 2 * M_PI);
      places[n] = (skydiff_Place){x + away * cos(angle), y + away * sin(angle)};
      add_change_of(&scene, places[n], change);
    }
    watch(&scene, places, HOSTS);
    measure_watched(&tally, &scene, change);
  }
  check_mean_and_errors(&tally);
}
