#!/bin/sh

# Checks the watched places on galaxies, and in bright stars' wings.
exec sh hosts/c/run.sh watch_glare_tests "$@"
