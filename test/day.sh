#!/bin/sh
# Runs the whole of bench/day.stet, and holds its use and its work to exact numbers.
set -e
mkdir -p tmp
stet build bench/day.stet -o tmp/day
tmp/day > tmp/day.out
diff - tmp/day.out <<END
2145 files, Usage { logical_blocks: 268435456, logical_used: 2021108, physical_blocks: 1048576, physical_used: 601068, index_bytes: 4194176, index_blocks: 22128 }, Work { data_writes: 908791, comparisons: 7175996, index_writes: 26217, index_reads: 24639 }
END
