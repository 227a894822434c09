#!/bin/sh

# Checks that spikes and trails neither pass for cloud nor hide it.
exec sh hosts/c/run.sh cloud_tests "$@"
