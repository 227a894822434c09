#!/bin/sh

# Checks that trails are listed once, and that nothing else is taken for one.
exec sh hosts/c/run.sh trail_tests "$@"
