#!/bin/sh
# This takes five times as long if it isn't optimized.
set -e
mkdir -p tmp
stet build bench/kept_costs.stet -o tmp/kept_costs
tmp/kept_costs
