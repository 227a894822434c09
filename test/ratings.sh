#!/bin/sh

# Checks the significances of new stars on empty sky.
exec sh hosts/c/run.sh rating_tests "$@"
