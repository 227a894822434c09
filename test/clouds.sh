#!/bin/sh

# Checks that patchy cloud gives no discoveries, and that nothing else passes for it or hides it.
exec sh hosts/c/run.sh cloud_tests "$@"
