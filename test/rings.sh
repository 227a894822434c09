#!/bin/sh

# Checks the rings that steady stars leave, with any radii.
exec sh hosts/c/run.sh ring_tests "$@"
