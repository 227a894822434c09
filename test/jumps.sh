#!/bin/sh

# Checks which jobs are refused for doubled stars.
exec sh hosts/c/run.sh jump_tests "$@"
