#!/bin/sh
set -eu

# Runs every draw of the C tests, where the gate runs a fifth of most. That takes about 45 minutes
# on four cores. Given part of a name, it runs just the tests that have it. For one subject, give
# --all to its script in test/.
status=0
for file in hosts/c/*_tests.c; do
  sh hosts/c/run.sh "$(basename "$file" .c)" --all "$@" || status=1
done

exit $status
