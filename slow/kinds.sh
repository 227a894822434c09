#!/bin/sh
set -eu

# Runs every draw of the kind tests, which takes a minute or two. Given part of a name, it runs
# just the tests that have it.
sh test/kinds.sh --all "$@"
