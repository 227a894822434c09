// What the tests of watched places share.
#ifndef WATCHING_H
#define WATCHING_H

#include "tally.h"

void watch(Scene *scene, const skydiff_Place *places, size_t count);

// How many spots come before the watched ones.
size_t found_count(skydiff_Report report);

// Checks that the spot is the watched one for the place that has this number.
void check_place(skydiff_Spot spot, skydiff_Place place, int number);

// Checks that the list ends with a spot for each watched place, and returns the first of those.
const skydiff_Spot *watched_spots(const Scene *scene, skydiff_Report report);

// Adds a job's watched places to the tally, each of which has gained `change`.
void add_watched(Tally *tally, const Scene *scene, Result result, double change);

// The same for a new job.
void measure_watched(Tally *tally, const Scene *scene, double change);

// A change that's too faint to list, on any night.
double any_faint_change(void);

// Adds a star that appears, or one that vanishes if the change is negative.
void add_change_of(Scene *scene, skydiff_Place place, double change);

// Checks rule 16 of NOTES.md. The mean may be off by a fifth of an error, and by what chance adds.
void check_mean_and_errors(const Tally *tally);

// Several jobs, each of which has something at nine places between field A's stars, which
// `add_host` adds. A faint change is watched at the distance `away` from each.
void check_beside(Scene field, void (*add_host)(Scene *, Source), double flux, double away);

#endif
