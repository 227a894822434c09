#!/bin/sh
set -eu

# Checks the watched places under cloud and on galaxies.
PART=clouds sh test/watch.sh
