#!/bin/sh

# Checks the watched places under cloud, and among variables.
exec sh hosts/c/run.sh watch_cloud_tests "$@"
