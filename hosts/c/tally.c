#include "tally.h"

#include <assert.h>
#include <math.h>

void add_flux(Tally *tally, double miss, double error) {
  assert(tally->count < MAX_FLUXES);
  tally->misses[tally->count] = miss;
  tally->errors[tally->count++] = error;
}

double mean_miss(const Tally *tally) {
  double total = 0;
  for (int i = 0; i < tally->count; i++) total += tally->misses[i];
  return total / tally->count;
}

double scatter_of(const Tally *tally) {
  double mean = mean_miss(tally), squares = 0;
  for (int i = 0; i < tally->count; i++) squares += pow(tally->misses[i] - mean, 2);
  return sqrt(squares / (tally->count - 1));
}

int count_within(const Tally *tally, double errors) {
  int within = 0;
  for (int i = 0; i < tally->count; i++) {
    within += fabs(tally->misses[i]) <= errors * tally->errors[i];
  }
  return within;
}

void check_nine_in_ten(const Tally *tally, double errors) {
  int within = count_within(tally, errors), count = tally->count;
  CHECK(within >= 0.9 * count, "%d of %d are within %.0f errors", within, count, errors);
}

void check_errors_so_far(const Tally *tally, int min_count) {
  static int within, count;  // Each test has a process of its own.
  within += count_within(tally, 2);
  count += tally->count;
  CHECK(count < min_count || within >= 0.9 * count, "%d of %d are within two errors", within,
        count);
}
