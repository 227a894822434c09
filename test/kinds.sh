#!/bin/sh

# Checks which spots are called spikes.
exec sh hosts/c/run.sh kind_tests "$@"
