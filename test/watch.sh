#!/bin/sh
set -eu

# Builds the library for C, and checks the spots of a watch list. PART picks a third of the tests.
part=${PART:-plain}
out=dist/watch_$part
stet build --lib c skydiff.stet -o $out/c
cc -O3 -Wall -Wextra -DPART="\"$part\"" -iquote $out/c \
  hosts/c/watch_tests.c hosts/c/tally.c hosts/c/trial.c hosts/c/telescope.c \
  $out/c/skydiff_rt.c $out/c/libskydiff.a -pthread -lm -o $out/tests
$out/tests "$@"
