#!/bin/sh
set -eu

# Runs every draw of the trail tests, which takes about two minutes. Given part of a name, it runs
# just the tests that have it.
sh test/trails.sh --all "$@"
