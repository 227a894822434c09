#!/bin/sh
set -eu

# Builds the library for C, and checks that trails are listed once, and nothing else is taken for
# one.
out=dist/trails
stet build --lib c skydiff.stet -o $out/c
cc -O3 -Wall -Wextra -iquote $out/c hosts/c/trail_tests.c hosts/c/trial.c hosts/c/telescope.c \
  $out/c/skydiff_rt.c $out/c/libskydiff.a -pthread -lm -o $out/tests
$out/tests "$@"
