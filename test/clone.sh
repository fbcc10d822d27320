#!/bin/sh
# This has a limit on time, so it's optimized.
set -e
mkdir -p tmp
stet build bench/clone.stet -o tmp/clone
tmp/clone
