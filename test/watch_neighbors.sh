#!/bin/sh

# Checks the watched places beside changes, rays and trails.
exec sh hosts/c/run.sh watch_neighbor_tests "$@"
