#!/bin/sh

# Checks the spots on galaxies, and near bright stars.
exec sh hosts/c/run.sh glare_tests "$@"
