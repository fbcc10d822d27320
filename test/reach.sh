#!/bin/sh
# This takes five times as long if it isn't optimized.
set -e
mkdir -p tmp
stet build bench/reach.stet -o tmp/reach
tmp/reach
