#!/bin/sh
set -eu

# Builds the library for C, and checks which jobs are refused for doubled stars.
out=dist/jumps
stet build --lib c skydiff.stet -o $out/c
cc -O3 -Wall -Wextra -iquote $out/c hosts/c/jump_tests.c hosts/c/trial.c hosts/c/telescope.c \
  $out/c/skydiff_rt.c $out/c/libskydiff.a -pthread -lm -o $out/tests
$out/tests "$@"
