#!/bin/sh
set -eu

# Runs every draw of the watch list's tests, which takes about four minutes. Given part of a name,
# it runs just the tests that have it.
sh test/watch.sh --all "$@"
