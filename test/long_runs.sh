#!/bin/sh
# The drawn builds take four times as long if they aren't optimized.
set -e
mkdir -p tmp
stet build bench/long_runs.stet -o tmp/long_runs
tmp/long_runs
