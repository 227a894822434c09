#!/bin/sh
set -eu

# Runs every draw of the jump tests, which takes about a minute. Given part of a name, it runs
# just the tests that have it.
sh test/jumps.sh --all "$@"
