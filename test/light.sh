#!/bin/sh
set -eu

# Builds the library for C, and checks the fluxes of stars and their errors.
out=dist/light
stet build --lib c skydiff.stet -o $out/c
cc -O3 -Wall -Wextra -iquote $out/c hosts/c/light_tests.c \
  hosts/c/tally.c hosts/c/trial.c hosts/c/telescope.c \
  $out/c/skydiff_rt.c $out/c/libskydiff.a -pthread -lm -o $out/tests
$out/tests "$@"
