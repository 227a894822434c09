#!/bin/sh
set -eu

# Builds the library and one file of tests, such as spot_tests, and runs them. After that name may
# come --all, for every draw, and then part of a test's name, for just the tests that have it.
name=$1
shift

# The gate runs its scripts side by side, so each builds in a folder of its own.
out=dist/$name
stet build --lib c skydiff.stet -o "$out/c"
cc -O3 -Wall -Wextra -iquote "$out/c" "hosts/c/$name.c" \
  hosts/c/watching.c hosts/c/tally.c hosts/c/trial.c hosts/c/telescope.c \
  "$out/c/skydiff_rt.c" "$out/c/libskydiff.a" -pthread -lm -o "$out/tests"
"$out/tests" "$@"
