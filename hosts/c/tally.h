// Collects measured fluxes, to judge them and their errors together.
#ifndef TALLY_H
#define TALLY_H

#include "trial.h"

enum { MAX_FLUXES = 8192 };

// How far each flux is from the truth, and its error, in any one unit. `unlisted` counts the
// changes that gave no flux.
typedef struct { int count, unlisted; double misses[MAX_FLUXES], errors[MAX_FLUXES]; } Tally;

void add_flux(Tally *tally, double miss, double error);
double mean_miss(const Tally *tally);
double scatter_of(const Tally *tally);

// How many fluxes are within this many errors of the truth.
int count_within(const Tally *tally, double errors);

void check_nine_in_ten(const Tally *tally, double errors);

// One draw has too few fluxes to judge their errors. This checks that nine in ten of those of all
// the draws so far are within two errors, once there are `min_count` of them.
void check_errors_so_far(const Tally *tally, int min_count);

#endif
