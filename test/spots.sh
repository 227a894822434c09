#!/bin/sh

# Checks that what has changed is listed, and nothing else.
exec sh hosts/c/run.sh spot_tests "$@"
