#!/bin/sh

# Checks the fluxes of stars and their errors.
exec sh hosts/c/run.sh light_tests "$@"
