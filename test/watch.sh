#!/bin/sh

# Checks that each watched place gets its spot and its flux.
exec sh hosts/c/run.sh watch_tests "$@"
