#!/bin/sh
set -eu

# Runs every draw of the spot tests, which takes about two minutes.
sh test/spots.sh --all
