#!/bin/sh
set -eu

# Builds the library for C, and runs the demo and the C tests against it.
stet build --lib c skydiff.stet -o dist/c
for program in demo tests; do
  cc -O2 -Wall -Wextra -iquote dist/c hosts/c/$program.c hosts/c/telescope.c \
    dist/c/skydiff_rt.c dist/c/libskydiff.a -pthread -lm -o dist/$program
done

dist/tests

# The demo lists the star that faded, the one that appeared, the cosmic ray, the satellite, the
# watched place and nothing else.
dist/demo dist/demo.pgm > dist/demo.txt
grep -q '^(140\.0, 379\.9) flux -' dist/demo.txt
grep -q '^(300\.2, 200\.4) flux +' dist/demo.txt
grep -q '^(100\.., 1[12].\..) spike' dist/demo.txt
test "$(grep -c ') trail from' dist/demo.txt)" = 1
grep -q '^(380\.4, 290\.7) watched #0, flux +' dist/demo.txt
test "$(grep -c sigma dist/demo.txt)" = 5

# README.md shows just what it prints.
sed -n '/^```text$/,/^```$/p' README.md | grep -v '^```' | diff - dist/demo.txt
