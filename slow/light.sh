#!/bin/sh
set -eu

# Runs every draw of the light tests, which takes about three minutes. Given part of a name, it runs
# just the tests that have it.
sh test/light.sh --all "$@"
