#!/bin/sh
set -eu

# Checks the watched places beside changes, bright stars, rays and trails.
PART=neighbours sh test/watch.sh
